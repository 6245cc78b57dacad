import ./firm { Firm }

test "a courier who sets off is due after the travel time, even from a trip that's under way" {
  var firm = Firm()
  expect firm.send("ann", "GOING mill") == "ERR no_position"
  for line in ["AT depot", "GOING mill", "GOING quay"] {
    expect firm.send("ann", line) == "OK"
    firm.wait(1m)
  }

  expect firm.send("ann", "AT quay") == "OK"
  expect firm.news("ann") == [
    "ROUTE 1 depot 09:00:00",
    "ROUTE 2 mill 09:06:00",
    "ROUTE 3 quay 09:16:00",
    "ROUTE 4 quay 09:03:00",
  ]
}

test "a report that says nothing new leaves the route alone" {
  var firm = Firm()
  for line in ["AT depot", "AT depot", "GOING mill", "GOING mill", "AT mill"] {
    expect firm.send("ann", line) == "OK"
    firm.wait(3m)
  }

  expect firm.news("ann") == ["ROUTE 1 depot 09:00:00", "ROUTE 2 mill 09:11:00"]
}

test "a courier can't be at a place that isn't known" {
  var firm = Firm()
  expect firm.send("ann", "AT depot") == "OK"
  expect firm.send("ann", each("AT moon", "GOING moon")) == "ERR unknown_place"
}
