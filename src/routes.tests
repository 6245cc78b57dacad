import ./fixtures { at, job, town }

fn from_depot(take stops: List<Stop>) -> Route {
  Route { version: 1, place: "depot", free_at: at(0), stops }
}

fn first_job(first: Job) -> List<Stop> {
  from_depot([]).stops_with("p1", first, Placement { pickup: 0, delivery: 0 })
}

fn places_with_second_job(pickup: Size, delivery: Size) -> Text {
  route = from_depot(first_job(job("mill", "park", 0, 9_000)))
  stops = route.stops_with("p2", job("depot", "quay", 0, 9_000), Placement { pickup, delivery })
  stops.map(stop => copy stop.place).join(" ")
}

test places_with_second_job {
  0, 0 => "depot quay mill park"
  0, 1 => "depot mill quay park"
  0, 2 => "depot mill park quay"
  1, 1 => "mill depot quay park"
  2, 2 => "mill park depot quay"
}

test "driving time follows each leg's direction, and leaves out waiting" {
  expect driving_seconds(town(), "depot", []) == 0
  expect driving_seconds(town(), "depot", first_job(job("quay", "depot", 5_000, 9_000))) == 1_900
}

test "a delivery at the last moment of its window is on time" {
  stops = first_job(job("mill", "park", 0, 600))
  expect is_on_time(town(), "depot", at(0), stops)
  expect not is_on_time(town(), "depot", at(0) + 1ms, stops)
}

test "waiting for one window to open can miss the next" {
  route = from_depot(first_job(job("mill", "park", 2_000, 3_000)))
  closes = each(2_299, 2_300)
  stops =
    route.stops_with("p2", job("mill", "quay", 0, closes), Placement { pickup: 0, delivery: 2 })
  expect is_on_time(town(), "depot", at(0), stops) == (closes == 2_300)
}

test "a leg with no travel time can't be driven" {
  stops = first_job(job("mill", "moon", 0, 9_000))
  expect driving_seconds(town(), "depot", stops) is none
  expect not is_on_time(town(), "depot", at(0), stops)
}
