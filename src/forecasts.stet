// Works out which of a route's deliveries are late, and for how long that answer stays true.
import ./names { ParcelId }
import ./routes { Route }
import ./travel { TravelTimes }

pub data Forecast {
  late: List<ParcelId>,  // in the route's order
  made_at: Moment,
  last_departure: Moment?,  // A courier who sets off after this makes another delivery late.
}

// An earlier time means that the clock has been set back, which can put a delivery on time again.
pub fn Forecast.holds_at(self, time: Moment) -> Bool {
  @made_at <= time and (@last_departure is not some(last) or time <= last)
}

// Whether a delivery that isn't late on one route is late on the route that would replace it.
pub fn makes_any_late(travel: TravelTimes, before: Route, after: Route, now: Moment) -> Bool {
  claim result == not routes.makes_none_late(travel, before, after, now)

  were_late = make(travel, before, now).late
  make(travel, after, now).late.any(id => not were_late.has(id))
}

pub fn make(travel: TravelTimes, route: Route, now: Moment) -> Forecast {
  claim every id: ParcelId {
    result.late.has(id) == routes.is_late(travel, route, now, id)
  }

  var forecast = Forecast { late: [], made_at: now, last_departure: none }
  var clock = max(now, route.free_at), driving = 0s, is_reachable = true
  for i, stop in route.stops {
    invariant clock
      == routes.time_after(travel, route.place, max(now, route.free_at), route.stops, i)
    invariant is_reachable == routes.is_reachable(travel, route, i)
    invariant every id: ParcelId {
      forecast.late.has(id) == any j in 0..i {
        route.stops[j].parcel == id and routes.is_late_at(travel, route, now, j)
      }
    }

    from = if i == 0 { route.place } else { route.stops[i - 1].place }
    if travel.between(from, stop.place) is some(seconds) {
      clock += Duration.from_seconds(seconds)
      driving += Duration.from_seconds(seconds)
    } else {
      is_reachable = false
    }

    :delivery(window) = stop.task else continue
    if is_reachable and clock <= window.closes {
      // Only the driving counts here, since a courier who sets off later waits that much less.
      last = window.closes - driving
      forecast.last_departure = min(last, forecast.last_departure else last)
    } else {
      forecast.late.push(stop.parcel)
    }

    clock = max(clock, window.opens)
  }

  forecast
}
