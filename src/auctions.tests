import ./firm { Firm, with_auction, with_bids, with_lost_turn }
import ./fixtures { town }
import ./travel

test "a parcel is announced once, to every courier" {
  var firm = Firm()
  for _ in 0..2 { firm.play(["desk: SUBMIT p1 mill park 10:00:00 11:00:00"]) }

  announcement = "AUCTION p1 mill park 10:00:00 11:00:00 09:00:10"
  expect firm.news("ann") == [announcement] and firm.news("bo") == [announcement]
  expect firm.news("desk") == ["PARCEL p1 bidding"]
  expect firm.connect("cy") == [announcement]
  expect firm.connect("desk") == ["PARCEL p1 bidding"]
}

test "a window has to be in order, and not over" {
  var firm = Firm()
  expect firm.send("desk", "SUBMIT p1 mill park 11:00:00 10:00:00") == "ERR bad_arguments"
  expect firm.send("desk", "SUBMIT p1 mill park {each("soon 10:00:00", "10:00:00 25:00:00")}")
    == "ERR bad_arguments"
  expect firm.send("desk", "SUBMIT p1 mill park 08:00:00 08:59:59") == "ERR misses_window"
}

test "only so many auctions run at once" {
  var firm = Firm()
  for i in 0..max_auctions { firm.play(["desk: SUBMIT p{i} mill park 09:00:00 12:00:00"]) }
  expect firm.send("desk", "SUBMIT more mill park 09:00:00 12:00:00") == "ERR too_many_auctions"
  expect firm.send("desk", "SUBMIT p0 mill park 09:00:00 12:00:00") == "OK"

  // One that's on offer still counts.
  firm.play(["bo: AT mill", "bo: BID p0 1 300 0 0"])
  firm.wait(10s)
  for i in 1..max_auctions { firm.play(["desk: RETRY p{i}"]) }
  expect firm.send("desk", "SUBMIT more mill park 09:00:00 12:00:00") == "ERR too_many_auctions"
}

// ## Offers

test "the cheapest bid gets the offer, and sees it again after reconnecting" {
  var firm = with_bids()
  offer = "OFFER p1 1 mill park 09:00:00 12:00:00 1 300 0 0 09:00:25"
  expect firm.news("bo") == [offer]
  expect firm.news("ann").is_empty() and firm.news("cy").is_empty()
  expect firm.news("desk") == ["PARCEL p1 offered bo"]
  expect firm.connect("bo") == ["ROUTE 1 mill 09:00:00", offer]
}

test "an unconfirmed job passes down the bids, and then the dispatcher is told" {
  var firm = with_bids()
  firm.skip_news()
  firm.wait(15s)
  expect firm.news("bo") == ["EXPIRED p1 1"]
  expect firm.news("ann") == ["OFFER p1 2 mill park 09:00:00 12:00:00 1 600 0 0 09:00:40"]

  firm.wait(30s)
  expect firm.news("desk")
    == ["PARCEL p1 offered ann", "PARCEL p1 offered cy", "PARCEL p1 unassigned"]
  expect firm.news("bo") == ["CLOSED p1"]
  expect firm.connect("desk") == ["PARCEL p1 unassigned"]
  expect firm.state.bids.size() == 0
}

test "the dispatcher is told when nobody bids" {
  var firm = with_auction()
  firm.wait(10s)
  expect firm.news("desk") == ["PARCEL p1 unassigned"]
}

test "a tie goes to the earlier bid, which a repeat doesn't delay, and then by name" {
  var firm = with_auction()
  gap = each(0ms, 1ms)
  firm.play(["cy: AT mill", "cy: BID p1 2 300 0 0"])
  firm.wait(gap)
  firm.play(["bo: BID p1 1 300 0 0"])
  firm.wait(1s)
  firm.play(["cy: BID p1 2 300 0 0"])
  firm.wait(9s)
  expect firm.news("desk")
    == [if gap == 0ms { "PARCEL p1 offered bo" } else { "PARCEL p1 offered cy" }]
}

test "a void bid is passed over, even if its courier has gone back to where they were" {
  var firm = with_bids()
  firm.play(["ann: AT mill", "ann: AT depot"])
  firm.wait(15s)
  expect firm.news("desk") == ["PARCEL p1 offered bo", "PARCEL p1 offered cy"]
}

test "a bid is passed over if it has become too late by its turn" {
  var firm = with_auction(closes: "09:10:24")
  firm.play(["ann: BID p1 1 600 0 0", "bo: BID p1 1 300 0 0"])
  firm.wait(25s)
  expect firm.news("desk") == ["PARCEL p1 offered bo", "PARCEL p1 unassigned"]
}

test "a bid is passed over if the server has restarted with travel times that change its cost" {
  var firm = with_bids()
  firm.setup.travel =
    travel.parse("from,to,seconds\ndepot,mill,301\nmill,park,300\nmill,quay,600\n")
  firm.wait(15s)
  expect firm.news("desk") == ["PARCEL p1 offered bo", "PARCEL p1 offered cy"]
}

// One write to the disk can carry many changes, and nobody can read their notices until it's done.
test "nobody misses a notice when several couriers give up every offer at the same moment" {
  var firm = Firm()
  couriers: List<Str> = ["ann", "bo", "cy", "di"]
  for i in 0..max_auctions { firm.play(["desk: SUBMIT p{i} mill park 09:00:00 12:00:00"]) }
  for name in couriers {
    firm.play(["{name}: AT depot"])
    for i in 0..max_auctions { firm.play(["{name}: BID p{i} 1 600 0 0"]) }
  }

  firm.wait(10s)
  firm.skip_news()
  for name in couriers { firm.play(["{name}: GOING mill"]) }
  expect firm.news("ann").count(line => line.starts_with("WITHDRAWN")) == max_auctions
  expect firm.news("desk").count(line => line.ends_with("bidding")) == max_auctions
  expect firm.news("bo").count(line => line.starts_with("AUCTION")) == max_auctions
}

// ## Reopening

test "an auction reopens for its whole time if someone lost their turn, and then starts afresh" {
  var firm = with_lost_turn()
  firm.wait(10s)
  announcement = "AUCTION p1 mill park 09:00:00 12:00:00 09:00:20"
  for name in ["ann", "bo"] { expect firm.news(name) == ["CLOSED p1", announcement] }
  expect firm.connect("cy") == ["ROUTE 1 quay 09:00:00", announcement]
  expect firm.news("desk") == ["PARCEL p1 bidding"]

  firm.wait(10s)
  expect firm.news("desk") == ["PARCEL p1 unassigned"]
}

// What the dispatcher hears of p1 after these steps, when nobody answers any more offers.
fn outcome_after(closes: Str, steps: Str) -> Text {
  var firm = with_auction(closes)
  for step in steps.split_text(", ") {
    match step.words().list()[..] {
      ["wait", seconds] => firm.wait(Duration.from_seconds(seconds.to_int() else panic("a number")))
      else => _ = firm.send("bo", step)
    }
  }

  firm.wait(1h)
  firm.news("desk").map(line => line.trim_prefix("PARCEL p1 ")).join(", ")
}

test outcome_after {
  "12:00:00", "BID p1 1 300 0 0, wait 10, AT park"          => "offered bo, bidding, unassigned"
  "12:00:00", "BID p1 1 300 0 0, AT park, BID p1 2 1 0 0"   => "bidding, unassigned"
  "12:00:00", "BID p1 1 300 0 0, AT park, BID p1 2 600 0 0" => "offered bo, unassigned"
  "12:00:00", "BID p1 1 300 0 0, AT park, BID p1 2 600 0 0, AT mill" => "bidding, unassigned"
  "12:00:00", "BID p1 1 300 0 0, wait 10, DECLINE p1 1, AT park" => "offered bo, unassigned"
  "12:00:00", "BID p1 1 300 0 0, AT mill"                   => "offered bo, unassigned"
  "12:00:00", "AT park"                                     => "unassigned"
  "09:05:05", "BID p1 1 300 0 0"                            => "unassigned"
  "09:05:05", "BID p1 1 300 0 0, wait 6, AT park"           => "bidding, unassigned"
}

test "an offer that has run out costs no turn, even if the route changes before the server acts" {
  var firm = with_auction()
  firm.play(["bo: BID p1 1 300 0 0"])
  firm.wait(10s)
  (delay, status) = each((14_999ms, "bidding"), (15s, "unassigned"))
  firm.time += delay
  firm.play(["bo: AT park"])
  expect firm.news("desk") == ["PARCEL p1 offered bo", "PARCEL p1 {status}"]
}

test "valid bids get their offers before a reopening, and no old offer or bid comes back" {
  var firm = with_lost_turn(closes: "09:15:05")
  firm.play(["ann: BID p1 1 600 0 0", "cy: BID p1 1 900 0 0"])  // Cy's is too late by its turn.
  firm.wait(25s)
  expect firm.news("desk") == ["PARCEL p1 offered ann", "PARCEL p1 bidding"]
  expect firm.state.bids.size() == 0

  firm.play(["ann: BID p1 1 600 0 0"])
  expect firm.send("ann", "CONFIRM p1 1") == "ERR no_offer"
  firm.wait(10s)
  expect firm.send("ann", "CONFIRM p1 1") == "ERR no_offer"
  firm.play(["ann: CONFIRM p1 2"])
}

test "a lost turn doesn't reopen a parcel that's confirmed or canceled" {
  var firm = with_lost_turn()
  firm.play(["ann: BID p1 1 600 0 0"])
  firm.wait(10s)
  (step, status) = each(("ann: CONFIRM p1 1", "assigned ann"), ("desk: CANCEL p1", "canceled"))
  firm.play([step])
  firm.wait(1h)
  expect firm.news("desk") == ["PARCEL p1 offered ann", "PARCEL p1 {status}"]
  expect firm.state.lost_turns.size() == 0
}

test "an auction reopens up to the last moment of its window" {
  var firm = Firm()
  (closes, status) = each(("09:00:10", "bidding"), ("09:00:09.999", "unassigned"))
  firm.play(["bo: AT mill", "desk: SUBMIT p1 mill mill 09:00:00 {closes}"])
  firm.play(["bo: BID p1 1 0 0 0", "bo: AT park"])
  firm.wait(10s)
  expect firm.news("desk") == ["PARCEL p1 bidding", "PARCEL p1 {status}"]
}

test "an auction doesn't reopen if one of its places has left the travel times" {
  var firm = with_lost_turn()
  firm.setup.travel = travel.parse("from,to,seconds\ndepot,{each("mill", "park")},300\n")
  firm.wait(10s)
  expect firm.news("desk") == ["PARCEL p1 unassigned"]

  // The lost turn doesn't carry over to a retry.
  firm.setup.travel = town()
  firm.play(["desk: RETRY p1"])
  firm.wait(1h)
  expect firm.news("desk") == ["PARCEL p1 bidding", "PARCEL p1 unassigned"]
}

test "an auction reopens 20 times, whatever the dispatcher repeats meanwhile" {
  var firm = with_auction()
  for round in 1..=21 {
    firm.play(["desk: RETRY p1", "desk: SUBMIT p1 mill park 09:00:00 12:00:00"])
    firm.play(["bo: BID p1 {2 * round - 1} 300 0 0", "bo: AT park", "bo: AT mill"])
    firm.wait(10s)
    expect firm.news("desk") == ["PARCEL p1 {if round <= 20 { "bidding" } else { "unassigned" }}"]
  }
}

test "an auction that reopens keeps its place when no more can start" {
  var firm = with_lost_turn()
  firm.wait(1s)
  for i in 1..max_auctions { firm.play(["desk: SUBMIT q{i} mill park 09:00:00 12:00:00"]) }
  firm.skip_news()
  firm.wait(9s)
  expect firm.news("desk") == ["PARCEL p1 bidding"]
  expect firm.send("desk", "SUBMIT more mill park 09:00:00 12:00:00") == "ERR too_many_auctions"
}

test "10 couriers take 60 parcels that come at once, with no help from the dispatcher" {
  var firm = Firm()
  vans = List.filled_by(10, n => "van{n}")
  for van in vans { firm.play(["{van}: AT mill"]) }
  for i in 0..60 { firm.play(["desk: SUBMIT p{i} mill mill 09:00:00 12:00:00"]) }

  for version in 1..=6 {
    for (id, _) in firm.state.parcels_with_status("bidding") {
      for van in vans { firm.play(["{van}: BID {id} {version} 0 0 0"]) }
    }

    firm.wait(10s)
    for van in vans {
      (id, parcel) = firm.state.parcels_offered_to(van)[0]
      firm.play(["{van}: CONFIRM {id} {parcel.offers_made}"])
    }
  }

  news = firm.news("desk")
  expect news.count(line => line.contains(" assigned ")) == 60
  expect not news.any(line => line.ends_with("unassigned"))
}

// ## Retrying

test "a retry starts a fresh auction, in which an old confirmation counts for nothing" {
  var firm = with_bids()
  firm.wait(45s)
  firm.skip_news()
  firm.play(["desk: RETRY p1", "desk: RETRY p1", "bo: BID p1 1 300 0 0"])
  expect firm.news("cy") == ["AUCTION p1 mill park 09:00:00 12:00:00 09:01:05"]

  firm.wait(10s)
  expect firm.send("bo", "CONFIRM p1 1") == "ERR no_offer"
  firm.play(["bo: CONFIRM p1 4"])
  expect firm.send("desk", "RETRY p1") == "ERR has_courier"
}
