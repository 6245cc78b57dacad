import ./firm { Firm }
import ./travel

// Ann is at the depot, Bo at the mill and Cy at the quay. The parcel p1 has just been announced,
// and goes from the mill to the park, which costs them 600, 300 and 900.
fn with_auction(closes: Str = "12:00:00") -> Firm {
  var firm = Firm()
  firm.play(["ann: AT depot", "bo: AT mill", "cy: AT quay"])
  firm.play(["desk: SUBMIT p1 mill park 09:00:00 {closes}"])
  firm.skip_news()
  firm
}

test "a parcel is announced once, to every courier" {
  var firm = Firm()
  for _ in 0..2 { firm.play(["desk: SUBMIT p1 mill park 10:00:00 11:00:00"]) }

  announcement = "AUCTION p1 mill park 10:00:00 11:00:00 09:00:10"
  expect firm.news("ann") == [announcement] and firm.news("bo") == [announcement]
  expect firm.news("desk") == ["PARCEL p1 bidding"]
  expect firm.connect("cy") == [announcement]
  expect firm.connect("desk") == ["PARCEL p1 bidding"]
}

test "a window has to be in order, and not over" {
  var firm = Firm()
  expect firm.send("desk", "SUBMIT p1 mill park 11:00:00 10:00:00") == "ERR bad_arguments"
  expect firm.send("desk", "SUBMIT p1 mill park 08:00:00 08:59:59") == "ERR misses_window"
}

fn reply_to_ann(line: Str) -> Text {
  var firm = with_auction()
  firm.send("ann", line)
}

test reply_to_ann {
  "BID p1 1 600 0 0"                  => "OK"
  "BID p2 1 600 0 0"                  => "ERR unknown_parcel"
  "BID p1 0 600 0 0"                  => "ERR stale_route"
  "BID p1 2 600 0 0"                  => "ERR stale_route"
  "BID p1 1 599 0 0"                  => "ERR wrong_cost"
  "BID p1 1 601 0 0"                  => "ERR wrong_cost"
  "BID p1 1 -9223372036854775808 0 0" => "ERR wrong_cost"
  "BID p1 1 600 0 1"                  => "ERR bad_placement"
  "BID p1 1 600 1 0"                  => "ERR bad_arguments"
  "BID p1 1 600 -1 0"                 => "ERR bad_arguments"
  "BID p1 1 600 0"                    => "ERR bad_arguments"
}

test "a bid that would miss the window is refused" {
  var firm = with_auction(closes: "09:09:59")
  expect firm.send("ann", "BID p1 1 600 0 0") == "ERR misses_window"
  expect firm.send("bo", "BID p1 1 300 0 0") == "OK"
}

test "a courier who is on the road is timed from when they're due" {
  var firm = with_auction(closes: "09:09:59")
  firm.play(["ann: GOING mill"])
  expect firm.send("ann", "BID p1 2 300 0 0") == "ERR misses_window"
}

test "bidding ends at its deadline" {
  var firm = with_auction()
  firm.wait(9_999ms)
  expect firm.send("ann", "BID p1 1 600 0 0") == "OK"
  firm.now += 1ms  // The server hasn't acted on the deadline yet.
  expect firm.send("bo", "BID p1 1 300 0 0") == "ERR bidding_closed"
  firm.wait(0s)
  expect firm.send("bo", "BID p1 1 300 0 0") == "ERR bidding_closed"
}

test "a change of route voids that courier's bids, and they can bid again" {
  var firm = with_auction()
  firm.play(["ann: BID p1 1 600 0 0", "bo: BID p1 1 300 0 0", "ann: AT mill"])
  expect firm.news("ann") == ["ROUTE 2 mill 09:00:00", "VOID p1"]
  expect firm.news("bo").is_empty()
  expect firm.send("ann", "BID p1 1 600 0 0") == "ERR stale_route"
  expect firm.send("ann", "BID p1 2 300 0 0") == "OK"
}

test "only so many auctions run at once" {
  var firm = Firm()
  for i in 0..max_auctions { firm.play(["desk: SUBMIT p{i} mill park 09:00:00 12:00:00"]) }
  expect firm.send("desk", "SUBMIT more mill park 09:00:00 12:00:00") == "ERR too_many_auctions"
  expect firm.send("desk", "SUBMIT p0 mill park 09:00:00 12:00:00") == "OK"
}

// ## Offers

// Everyone has bid on p1, and bidding has just ended.
fn with_bids(closes: Str = "12:00:00") -> Firm {
  var firm = with_auction(closes)
  firm.play(["ann: BID p1 1 600 0 0", "cy: BID p1 1 900 0 0", "bo: BID p1 1 300 0 0"])
  firm.wait(10s)
  firm
}

test "the cheapest bid gets the offer, and sees it again after reconnecting" {
  var firm = with_bids()
  offer = "OFFER p1 1 mill park 09:00:00 12:00:00 1 300 0 0 09:00:25"
  expect firm.news("bo") == [offer]
  expect firm.news("ann").is_empty() and firm.news("cy").is_empty()
  expect firm.news("desk") == ["PARCEL p1 offered bo"]
  expect firm.connect("bo") == ["ROUTE 1 mill 09:00:00", offer]
}

test "an unconfirmed job passes down the bids, and then the dispatcher is told" {
  var firm = with_bids()
  firm.skip_news()
  firm.wait(15s)
  expect firm.news("bo") == ["EXPIRED p1 1"]
  expect firm.news("ann") == ["OFFER p1 2 mill park 09:00:00 12:00:00 1 600 0 0 09:00:40"]

  firm.wait(30s)
  expect firm.news("desk")
    == ["PARCEL p1 offered ann", "PARCEL p1 offered cy", "PARCEL p1 unassigned"]
  expect firm.news("bo") == ["CLOSED p1"]
  expect firm.connect("desk") == ["PARCEL p1 unassigned"]
  expect firm.state.bids.size() == 0
}

test "the dispatcher is told when nobody bids" {
  var firm = with_auction()
  firm.wait(10s)
  expect firm.news("desk") == ["PARCEL p1 unassigned"]
}

test "a tie goes to the earlier bid, which a repeat doesn't delay, and then by name" {
  var firm = with_auction()
  gap = each(0ms, 1ms)
  firm.play(["cy: AT mill", "cy: BID p1 2 300 0 0"])
  firm.wait(gap)
  firm.play(["bo: BID p1 1 300 0 0"])
  firm.wait(1s)
  firm.play(["cy: BID p1 2 300 0 0"])
  firm.wait(9s)
  expect firm.news("desk")
    == [if gap == 0ms { "PARCEL p1 offered bo" } else { "PARCEL p1 offered cy" }]
}

test "a void bid is passed over, even if its courier has gone back to where they were" {
  var firm = with_bids()
  firm.play(["ann: AT mill", "ann: AT depot"])
  firm.wait(15s)
  expect firm.news("desk") == ["PARCEL p1 offered bo", "PARCEL p1 offered cy"]
}

test "a bid is passed over if it has become too late by its turn" {
  var firm = with_auction(closes: "09:10:24")
  firm.play(["ann: BID p1 1 600 0 0", "bo: BID p1 1 300 0 0"])
  firm.wait(25s)
  expect firm.news("desk") == ["PARCEL p1 offered bo", "PARCEL p1 unassigned"]
}

test "a bid is passed over if the server has restarted with travel times that change its cost" {
  var firm = with_bids()
  firm.setup.travel =
    travel.parse("from,to,seconds\ndepot,mill,301\nmill,park,300\nmill,quay,600\n")
  firm.wait(15s)
  expect firm.news("desk") == ["PARCEL p1 offered bo", "PARCEL p1 offered cy"]
}
