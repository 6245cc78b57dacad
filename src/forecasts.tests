import ./fixtures { at, job, town }
import ./parcels { Job }
import ./routes { Placement }

// A courier is at the depot from `free_at`, and does the jobs p1, p2 and so on, one after another.
fn route_of(jobs: [Job], free_at: Int = 0) -> Route {
  var route = Route { version: 1, place: "depot", free_at: at(free_at), stops: [] }
  for i, next in jobs {
    end = route.stops.size
    route.stops = route.stops_with("p{i + 1}", next, Placement { pickup: end, delivery: end })
  }

  route
}

test "a delivery is on time up to the last moment that its courier can set off" {
  route = route_of([job("mill", "park", 0, 700)])
  forecast = make(town(), route, each(at(0), at(100)))
  expect forecast.late.is_empty()
  expect forecast.holds_at(at(100)) and not forecast.holds_at(at(100) + 1ms)
  expect make(town(), route, at(100) + 1ms).late == ["p1"]
}

test "a courier who is on the road is timed from when they're due" {
  expect make(town(), route_of([job("mill", "park", 0, 700)], free_at: 101), at(0)).late == ["p1"]
}

test "waiting for one window can make the next delivery late, and otherwise gives time to spare" {
  first = job("mill", "park", 2_000, 9_000)
  expect make(town(), route_of([first, job("park", "quay", 0, 2_299)]), at(0)).late == ["p2"]

  forecast = make(town(), route_of([first, job("park", "quay", 0, 2_300)]), at(0))
  expect forecast.late.is_empty() and forecast.last_departure == at(1_400)
}

test "a late delivery doesn't make the next one late" {
  route = route_of([job("mill", "park", 0, 599), job("park", "quay", 0, 900)])
  expect make(town(), route, at(0)).late == ["p1"]
}

test "a leg with no travel time makes every delivery after it late, and none before it" {
  places: List<Str> = ["mill", "moon", "moon"]
  route = route_of(places.map(place => job(place, place, 0, 9_000)))
  expect make(town(), route, at(0)).late == ["p2", "p3"]
}

test "with nothing left to become late, a forecast holds until the clock is set back" {
  forecast = make(town(), route_of([job("mill", "park", 0, 599)]), at(0))
  expect forecast.holds_at(at(1_000_000_000)) and not forecast.holds_at(at(0) - 1ms)
}
