import ./fixtures { at, first_job, from_depot, job, town }
import ./routes { Placement }

fn driving_seconds(stops: [Stop]) -> Int? { make(town(), "depot", at(0), stops).driving_seconds }

fn is_on_time(sets_off: Moment, stops: [Stop]) -> Bool {
  make(town(), "depot", sets_off, stops).visits.count(visit => not visit.is_late) == stops.size
}

test "driving time follows each leg's direction, and leaves out waiting" {
  expect driving_seconds([]) == 0
  expect driving_seconds(first_job(job("quay", "depot", 5_000, 9_000))) == 1_900
}

test "a delivery at the last moment of its window is on time" {
  stops = first_job(job("mill", "park", 0, 600))
  expect is_on_time(at(0), stops)
  expect not is_on_time(at(0) + 1ms, stops)
}

test "waiting for one window to open can miss the next" {
  route = from_depot(first_job(job("mill", "park", 2_000, 3_000)))
  closes = each(2_299, 2_300)
  stops =
    route.stops_with("p2", job("mill", "quay", 0, closes), Placement { pickup: 0, delivery: 2 })
  expect is_on_time(at(0), stops) == (closes == 2_300)
}

test "a leg with no travel time can't be driven" {
  stops = first_job(job("mill", "moon", 0, 9_000))
  expect driving_seconds(stops) is none
  expect not is_on_time(at(0), stops)
}
