// Works out which of a route's deliveries are late, and for how long that answer stays true.
import ./names { ParcelId }
import ./routes { Route }
import ./timetables { Visit }
import ./travel { TravelTimes }

pub data Forecast {
  late: List<ParcelId>,     // in the route's order
  made_at: Moment,          // This and the next are wall times.
  last_departure: Moment?,  // A courier who sets off after this makes another delivery late.
}

// An earlier time means that the clock has been set back, which can put a delivery on time again.
pub fn Forecast.holds_at(self, wall_time: Moment) -> Bool {
  @made_at <= wall_time and (@last_departure is not some(last) or wall_time <= last)
}

// Whether a parcel would be on time with a new window, and no other delivery would be both late and
// later than before. The two routes differ only in that window.
pub fn fits_new_window(
  travel: TravelTimes,
  before: Route,
  after: Route,
  wall_time: Moment,
  id: ParcelId,
) -> Bool {
  claim result == routes.fits_new_window(travel, before, after, wall_time, id)

  old_visits = visits_along(travel, before, wall_time)
  visits = visits_along(travel, after, wall_time)
  for i, stop in after.stops {
    if stop.task is :pickup or on_time_visit(visits, i) is not none { continue }
    if stop.parcel == id { return false }
    if visits.get(i) is some(visit) and visit.done_at > old_visits[i].done_at { return false }
  }

  true
}

pub fn make(travel: TravelTimes, route: Route, wall_time: Moment) -> Forecast {
  claim every id: ParcelId {
    result.late.has(id) == routes.is_late(travel, route, wall_time, id)
  }

  var forecast = Forecast { late: [], made_at: wall_time, last_departure: none }
  visits = visits_along(travel, route, wall_time)
  for i, stop in route.stops {
    invariant every id: ParcelId {
      forecast.late.has(id) == any j in 0..i {
        route.stops[j].parcel == id and routes.is_late_at(travel, route, wall_time, j)
      }
    }

    :delivery(window) = stop.task else continue
    if on_time_visit(visits, i) is some(visit) {
      // Only the driving counts here, since a courier who sets off later waits that much less.
      last = window.closes - Duration.from_seconds(visit.driving_seconds)
      forecast.last_departure = min(last, forecast.last_departure else last)
    } else {
      forecast.late.push(stop.parcel)
    }
  }

  forecast
}

fn visits_along(travel: TravelTimes, route: Route, wall_time: Moment) -> List<Visit> {
  timetables.make(travel, route.place, max(wall_time, route.free_at), route.stops).visits
}

// Returns none if stop `i` is late, or can't be reached.
fn on_time_visit(visits: [Visit], i: Int) -> Visit? {
  visit = try visits.get(i)
  if visit.is_late { none } else { visit }
}
