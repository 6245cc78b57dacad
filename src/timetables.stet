// Times a route. Bids, warnings and new windows all go by this.
import ./names { Place }
import ./routes { Stop }
import ./travel { TravelTimes }

pub data Visit {
  done_at: Moment,
  is_late: Bool,         // It's a delivery, and its window has closed by then.
  driving_seconds: Int,  // on the road so far, without any waiting
}

// If a leg has no travel time, the stops from there on have no visit, and there's no total.
pub data Timetable { visits: List<Visit>, driving_seconds: Int? }

// Follows a courier who leaves `start` at this time.
pub fn make(travel: TravelTimes, start: Place, sets_off: Moment, stops: [Stop]) -> Timetable {
  claim (result.driving_seconds is not none) == routes.is_drivable(travel, start, stops)
  claim if result.driving_seconds is some(total) {
    total == routes.total_of_legs(travel, start, stops) and result.visits.size == stops.size
  }

  claim are_first_visits(result.visits, travel, start, sets_off, stops)
  claim routes.leg(travel, start, stops, result.visits.size) is none

  var visits = List<Visit>(), done_at = sets_off, driving_seconds = 0
  visits.reserve(stops.size)
  for i, stop in stops {
    invariant visits.size == i and are_first_visits(visits, travel, start, sets_off, stops)
    invariant done_at == routes.time_after(travel, start, sets_off, stops, i)
    invariant driving_seconds == routes.total_of_legs(travel, start, stops[..i])

    seconds = travel.between(if i == 0 { start } else { stops[i - 1].place }, stop.place)
      else return Timetable { visits, driving_seconds: none }
    driving_seconds += seconds
    done_at += Duration.from_seconds(seconds)

    var is_late = false
    if stop.task is :delivery(window) {
      done_at = max(done_at, window.opens)  // A courier who is early waits.
      is_late = done_at > window.closes
    }

    visits.push(Visit { done_at, is_late, driving_seconds })
  }

  Timetable { visits, driving_seconds }
}

// ## What the claims mean

spec fn are_first_visits(
  visits: [Visit],
  travel: TravelTimes,
  start: Place,
  sets_off: Moment,
  stops: [Stop],
) -> Bool {
  visits.size <= stops.size and every i in 0..visits.size {
    routes.leg(travel, start, stops, i) is not none
      and visits[i].done_at == routes.time_after(travel, start, sets_off, stops, i + 1)
      and visits[i].is_late
        == (stops[i].task is :delivery(window) and visits[i].done_at > window.closes)
  }
}
