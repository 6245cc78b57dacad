import ./firm { Firm, with_two_parcels }
import ./travel

// Ann has 100 s to spare for p1, and 280 s for p2.
fn with_tight_windows() -> Firm {
  with_two_parcels(p1_closes: "09:12:00", p2_closes: "09:20:00")
}

test "dispatchers are warned once each time that a change of route makes a delivery late" {
  var firm = with_tight_windows()
  for _ in 0..2 {
    firm.play(["ann: AT quay", "ann: GOING park"])
    expect firm.news("desk") == ["LATE p1 ann", "LATE p2 ann"]
    firm.play(["ann: AT depot", "ann: AT mill"])
    expect firm.news("desk") == ["ONTIME p1", "ONTIME p2"]
  }

  expect firm.news("ann").all(line => line.starts_with("ROUTE ")) and firm.news("bo").is_empty()
}

test "a dispatcher's briefing ends with the late deliveries" {
  var firm = with_tight_windows()
  firm.play(["ann: AT quay"])
  expect firm.connect("desk")
    == ["PARCEL p1 assigned ann", "PARCEL p2 assigned ann", "LATE p1 ann", "LATE p2 ann"]
}

test "recalling, canceling or delivering a late parcel ends its warning without ONTIME" {
  var firm = with_tight_windows()
  firm.wait(3m)
  firm.play(["ann: COLLECTED p2", "ann: AT quay"])
  expect firm.connect("desk")[2..] == ["LATE p1 ann", "LATE p2 ann"]

  // Without p1's stops, Ann is already where p2 is going.
  (step, news, warnings) = each(
    ("desk: RECALL p1 ann", "ONTIME p2,PARCEL p1 bidding", ""),
    ("desk: CANCEL p1", "ONTIME p2,PARCEL p1 canceled", ""),
    ("ann: DELIVERED p2", "PARCEL p2 delivered ann", "LATE p1 ann"),
  )
  firm.play([step])
  expect firm.news("desk").join(",") == news
  expect firm.connect("desk").filter(line => line.starts_with("LATE")).join(",") == warnings
}

test "a parcel that's rescued can become late again with its new courier" {
  var firm = with_tight_windows()
  firm.play(["ann: AT quay", "desk: RECALL p1 ann", "bo: BID p1 1 600 0 0"])
  firm.wait(10s)
  firm.play(["bo: CONFIRM p1 2"])
  firm.skip_news()
  firm.play(["bo: AT quay"])
  expect firm.news("desk") == ["LATE p1 bo"]
}

test "time alone makes each delivery late once, and changes nothing else" {
  var firm = with_tight_windows()
  firm.wait(100s)
  expect firm.news("desk").is_empty()

  before = copy firm.state
  for (time, news) in [(1ms, "LATE p1 ann"), (179s, ""), (1s, "LATE p2 ann"), (24h, "")] {
    firm.wait(time)
    expect firm.news("desk").join(",") == news
  }

  expect firm.news("ann").is_empty()
  expect firm.state.parcels.all().to_list() == before.parcels.all().to_list()
  expect firm.state.routes.all().to_list() == before.routes.all().to_list()
}

test "a late delivery only gets a window that it can meet, which ends its warning" {
  var firm = with_tight_windows()
  firm.wait(10m)
  firm.skip_news()
  expect firm.send("desk", "RESCHEDULE p1 09:00:00 09:20:19") == "ERR misses_window"
  firm.play(["desk: RESCHEDULE p1 09:00:00 09:20:20"])
  expect firm.news("desk") == ["RESCHEDULED p1 09:00:00 09:20:20", "ONTIME p1"]
  expect firm.connect("desk")[2..] == ["LATE p2 ann"]
}

test "a late delivery can't be put on time by making another late" {
  var firm = with_tight_windows()
  firm.wait(3m)
  expect firm.news("desk") == ["LATE p1 ann"]
  expect firm.send("desk", "RESCHEDULE p1 09:16:00 10:00:00") == "ERR misses_window"
}

test "a window that opens earlier can end the warning for a delivery that comes after it" {
  var firm = with_tight_windows()
  firm.play(["desk: RESCHEDULE p1 09:15:00 11:00:00"])
  firm.setup.travel =
    travel.parse("from,to,seconds\ndepot,mill,300\nmill,park,300\npark,quay,400\n")
  firm.play(["ann: AT mill"])
  expect firm.news("desk").last() == "LATE p2 ann"
  firm.play(["desk: RESCHEDULE p1 09:00:00 11:00:00"])
  expect firm.news("desk") == ["RESCHEDULED p1 09:00:00 11:00:00", "ONTIME p2"]
}

// p1 can be delivered at 09:15:01, and p2 is a second late, at 09:20:01.
fn reply_when_p2_is_late(arguments: Str) -> Text {
  var firm = with_tight_windows()
  firm.play(["desk: RESCHEDULE p1 09:00:00 10:00:00"])
  firm.wait(281s)
  firm.send("desk", "RESCHEDULE {arguments}")
}

test reply_when_p2_is_late {
  "p1 09:15:01 23:00:00"     => "OK"
  "p1 09:15:01.001 23:00:00" => "ERR misses_window"
  "p1 22:00:00 23:00:00"     => "ERR misses_window"
  "p2 09:00:00 09:20:01"     => "OK"
  "p2 09:00:00 09:20:00.999" => "ERR misses_window"
  "p2 09:00:00 09:20:00"     => "OK"
}

test "a delivery beyond a leg with no travel time can't get a new window, and holds up no other" {
  var firm = with_tight_windows()
  firm.setup.travel = travel.parse("from,to,seconds\ndepot,mill,300\nmill,park,300\n")
  expect firm.send("desk", "RESCHEDULE p2 09:00:00 23:00:00") == "ERR misses_window"
  expect firm.send("desk", "RESCHEDULE p1 22:00:00 23:00:00") == "OK"
}
