import ./bids
import ./firm { Firm, with_auction, with_bids }
import ./travel

fn reply_to_ann(line: Str) -> Text {
  var firm = with_auction()
  firm.send("ann", line)
}

test reply_to_ann {
  "BID p1 1 600 0 0"                  => "OK"
  "BID p2 1 600 0 0"                  => "ERR unknown_parcel"
  "BID p1 0 600 0 0"                  => "ERR stale_route"
  "BID p1 2 600 0 0"                  => "ERR stale_route"
  "BID p1 1 599 0 0"                  => "ERR wrong_cost"
  "BID p1 1 601 0 0"                  => "ERR wrong_cost"
  "BID p1 1 -9223372036854775808 0 0" => "ERR wrong_cost"
  "BID p1 1 600 0 1"                  => "ERR bad_placement"
  "BID p1 1 600 1 0"                  => "ERR bad_arguments"
  "BID p1 1 600 -1 0"                 => "ERR bad_arguments"
  "BID p1 1 six 0 0"                  => "ERR bad_arguments"
  "BID p,1 1 600 0 0"                 => "ERR bad_arguments"
  "BID p1 1 600 0"                    => "ERR bad_arguments"
}

test "a bid that would miss the window is refused" {
  var firm = with_auction(closes: "09:09:59")
  expect firm.send("ann", "BID p1 1 600 0 0") == "ERR misses_window"
  expect firm.send("bo", "BID p1 1 300 0 0") == "OK"
}

test "a courier who is on the road is timed from when they're due" {
  var firm = with_auction(closes: "09:09:59")
  firm.play(["ann: GOING mill"])
  expect firm.send("ann", "BID p1 2 300 0 0") == "ERR misses_window"
}

test "a leg that the operator gave no time for can't be bid on or driven" {
  var firm = with_auction()
  firm.setup.travel = travel.parse("from,to,seconds\nmill,park,300\ndepot,quay,900\n")
  expect firm.send("ann", each("BID p1 1 300 0 0", "GOING mill")) == "ERR no_travel_time"
}

test "bidding ends at its deadline" {
  var firm = with_auction()
  firm.wait(9_999ms)
  expect firm.send("ann", "BID p1 1 600 0 0") == "OK"
  firm.time += 1ms  // The server hasn't acted on the deadline yet.
  expect firm.send("bo", "BID p1 1 300 0 0") == "ERR bidding_closed"
  firm.wait(0s)
  expect firm.send("bo", "BID p1 1 300 0 0") == "ERR bidding_closed"
}

test "a change of route voids that courier's bids, and they can bid again" {
  var firm = with_auction()
  firm.play(["ann: BID p1 1 600 0 0", "bo: BID p1 1 300 0 0", "ann: AT mill"])
  expect firm.news("ann") == ["ROUTE 2 mill 09:00:00", "VOID p1"]
  expect firm.news("bo").is_empty()
  expect firm.send("ann", "BID p1 1 600 0 0") == "ERR stale_route"
  expect firm.send("ann", "BID p1 2 300 0 0") == "OK"
}

// ## Confirming

const p1_stops = "pickup,p1,mill delivery,p1,park,09:00:00,12:00:00"

test "a confirmation adds the stops to the route, once, and ends the auction" {
  var firm = with_bids()
  firm.skip_news()
  firm.wait(14_999ms)
  firm.play(["bo: CONFIRM p1 1", "bo: CONFIRM p1 1"])
  firm.wait(1h)
  firm.play(["bo: CONFIRM p1 1"])

  expect firm.news("bo") == ["CLOSED p1", "ROUTE 2 mill 09:00:00 {p1_stops}"]
  expect firm.news("ann") == ["CLOSED p1"]
  expect firm.news("desk") == ["PARCEL p1 assigned bo"]
  expect firm.connect("desk") == ["PARCEL p1 assigned bo"]
}

test "a late confirmation is refused, whatever has happened to the parcel since" {
  var firm = with_bids()
  firm.time += 15s  // The server hasn't acted on the deadline yet.
  expect firm.send("bo", "CONFIRM p1 1") == "ERR no_offer"
  firm.wait(0s)
  expect firm.send("bo", "CONFIRM p1 {each(1, 2)}") == "ERR no_offer"
  firm.play(["ann: CONFIRM p1 2"])
  expect firm.send("bo", "CONFIRM p1 1") == "ERR no_offer"
  expect firm.connect("bo") == ["ROUTE 1 mill 09:00:00"]
}

test "only the courier who has an offer can answer it, by its number" {
  var firm = with_bids()
  answer = each("CONFIRM", "DECLINE")
  expect firm.send("ann", "{answer} p1 1") == "ERR no_offer"
  expect firm.send("bo", "{answer} p1 2") == "ERR no_offer"
}

test "an offer passes on at once if it's declined, or if its route changes" {
  var firm = with_bids()
  firm.skip_news()
  firm.play([each("bo: DECLINE p1 1", "bo: GOING park")])
  expect firm.news("bo").last() == "WITHDRAWN p1 1"
  expect firm.news("desk") == ["PARCEL p1 offered ann"]
  expect firm.send("bo", "CONFIRM p1 1") == "ERR no_offer"
}

test "a confirmation that leaves too little time for the window passes the job on" {
  var firm = with_auction(closes: "09:05:12")
  firm.play(["bo: BID p1 1 300 0 0"])
  firm.wait(10s)
  firm.wait(3s)
  expect firm.send("bo", "CONFIRM p1 1") == "ERR misses_window"
  expect firm.news("desk") == ["PARCEL p1 offered bo", "PARCEL p1 unassigned"]
}

test "a courier who wins two parcels against one route gets only the first that they confirm" {
  var firm = with_auction()
  firm.play(["desk: SUBMIT p2 mill depot 09:00:00 12:00:00"])
  firm.play(["bo: BID p1 1 300 0 0", "bo: BID p2 1 300 0 0", "ann: BID p2 1 600 0 0"])
  firm.wait(10s)
  firm.skip_news()
  firm.play(["bo: CONFIRM p1 1"])
  expect firm.send("bo", "CONFIRM p2 1") == "ERR no_offer"
  expect firm.news("desk") == ["PARCEL p1 assigned bo", "PARCEL p2 offered ann"]
}

test "a new job can't make an existing promise late" {
  var firm = with_auction(closes: "09:10:00")
  firm.play(["bo: BID p1 1 300 0 0"])
  firm.wait(10s)
  firm.play(["bo: CONFIRM p1 1", "desk: SUBMIT p2 depot quay 09:00:00 12:00:00"])
  expect firm.send("bo", "BID p2 2 900 0 2") == "ERR misses_window"
  expect firm.send("bo", "BID p2 2 1500 2 2") == "OK"
}

test "a route has room for only so many stops" {
  var firm = Firm()
  firm.play(["bo: AT mill"])
  for n in 1..=bids.max_stops / 2 {
    firm.play(["desk: SUBMIT p{n} mill mill 09:00:00 12:00:00", "bo: BID p{n} {n} 0 0 0"])
    firm.wait(10s)
    firm.play(["bo: CONFIRM p{n} 1"])
  }

  firm.play(["desk: SUBMIT more mill mill 09:00:00 12:00:00"])
  expect firm.send("bo", "BID more 51 0 0 0") == "ERR route_full"
}
