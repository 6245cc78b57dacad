import ./fixtures { first_job, from_depot, job }

fn places_with_second_job(pickup: Size, delivery: Size) -> Text {
  route = from_depot(first_job(job("mill", "park", 0, 9_000)))
  stops = route.stops_with("p2", job("depot", "quay", 0, 9_000), Placement { pickup, delivery })
  stops.map(stop => copy stop.place).join(" ")
}

test places_with_second_job {
  0, 0 => "depot quay mill park"
  0, 1 => "depot mill quay park"
  0, 2 => "depot mill park quay"
  1, 1 => "mill depot quay park"
  2, 2 => "mill park depot quay"
}
