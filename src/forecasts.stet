// Works out which of a route's deliveries are late, and for how long that answer stays true.
import ./names { ParcelId }
import ./routes { Route }
import ./travel { TravelTimes }

pub data Forecast {
  late: List<ParcelId>,     // in the route's order
  made_at: Moment,          // This and the next are wall times.
  last_departure: Moment?,  // A courier who sets off after this makes another delivery late.
}

// An earlier time means that the clock has been set back, which can put a delivery on time again.
pub fn Forecast.holds_at(self, wall_time: Moment) -> Bool {
  @made_at <= wall_time and (@last_departure is not some(last) or wall_time <= last)
}

// Whether a parcel would be on time with a new window, and no other delivery would be both late and
// later than before. The two routes differ only in that window.
pub fn fits_new_window(
  travel: TravelTimes,
  before: Route,
  after: Route,
  wall_time: Moment,
  id: ParcelId,
) -> Bool {
  claim result == routes.fits_new_window(travel, before, after, wall_time, id)

  if make(travel, after, wall_time).late.has(id) { return false }
  old_times = stop_times(travel, before, wall_time)
  for i, time in stop_times(travel, after, wall_time) {
    if after.stops[i].task is :delivery(window) and time > window.closes and time > old_times[i] {
      return false
    }
  }

  true
}

// When each stop is done, as far as the first leg that has no travel time.
fn stop_times(travel: TravelTimes, route: Route, wall_time: Moment) -> List<Moment> {
  claim result.size <= route.stops.size and routes.is_reachable(travel, route, result.size)
  claim not routes.is_reachable(travel, route, result.size + 1)
  claim every i in 0..result.size { result[i] == routes.time_done(travel, route, wall_time, i) }

  var times = List<Moment>(), reached = max(wall_time, route.free_at)
  for i, stop in route.stops {
    invariant times.size == i and routes.is_reachable(travel, route, i)
    invariant reached == routes.time_done(travel, route, wall_time, i - 1)

    from = if i == 0 { route.place } else { route.stops[i - 1].place }
    seconds = travel.between(from, stop.place) else return times
    reached += Duration.from_seconds(seconds)
    if stop.task is :delivery(window) { reached = max(reached, window.opens) }
    times.push(reached)
  }

  times
}

pub fn make(travel: TravelTimes, route: Route, wall_time: Moment) -> Forecast {
  claim every id: ParcelId {
    result.late.has(id) == routes.is_late(travel, route, wall_time, id)
  }

  var forecast = Forecast { late: [], made_at: wall_time, last_departure: none }
  var reached = max(wall_time, route.free_at), driving = 0s, is_reachable = true
  for i, stop in route.stops {
    invariant reached
      == routes.time_after(travel, route.place, max(wall_time, route.free_at), route.stops, i)
    invariant is_reachable == routes.is_reachable(travel, route, i)
    invariant every id: ParcelId {
      forecast.late.has(id) == any j in 0..i {
        route.stops[j].parcel == id and routes.is_late_at(travel, route, wall_time, j)
      }
    }

    from = if i == 0 { route.place } else { route.stops[i - 1].place }
    if travel.between(from, stop.place) is some(seconds) {
      reached += Duration.from_seconds(seconds)
      driving += Duration.from_seconds(seconds)
    } else {
      is_reachable = false
    }

    :delivery(window) = stop.task else continue
    if is_reachable and reached <= window.closes {
      // Only the driving counts here, since a courier who sets off later waits that much less.
      last = window.closes - driving
      forecast.last_departure = min(last, forecast.last_departure else last)
    } else {
      forecast.late.push(stop.parcel)
    }

    reached = max(reached, window.opens)
  }

  forecast
}
