import ./firm { with_auction, with_lost_turn, with_two_parcels }
import ./travel

// ## Canceling

test "a parcel that nobody owns can be canceled, for good" {
  var firm = with_auction()
  firm.play(["bo: BID p1 1 300 0 0"])
  (delay, notices) = each((0s, "CLOSED p1"), (10s, "WITHDRAWN p1 1,CLOSED p1"), (25s, ""))
  firm.wait(delay)
  firm.skip_news()
  firm.play(["desk: CANCEL p1", "desk: CANCEL p1"])
  expect firm.send("bo", "CONFIRM p1 1") == "ERR no_offer"
  expect firm.send("desk", "RETRY p1") == "ERR canceled"

  firm.wait(1m)
  expect firm.news("bo").join(",") == notices
  expect firm.news("desk") == ["PARCEL p1 canceled"]
}

test "submitting a canceled parcel again is refused, since nobody would come for it" {
  var firm = with_auction()
  firm.play(["desk: CANCEL p1"])
  expect firm.send("desk", "SUBMIT p1 mill park 09:00:00 12:00:00") == "ERR canceled"
}

// ## Taking a job back

const p2_stops = "pickup,p2,park delivery,p2,quay,09:00:00,13:00:00"

test "a recall takes just that parcel off the route, and auctions it at once" {
  var firm = with_two_parcels()
  firm.play(["desk: RECALL p1 ann"])
  announcement = "AUCTION p1 mill park 09:00:00 12:00:00 09:00:30"
  expect firm.news("ann") == ["RECALLED p1", "ROUTE 4 depot 09:00:00 {p2_stops}", announcement]
  expect firm.news("bo") == [announcement]
  expect firm.news("desk") == ["PARCEL p1 bidding"]
  expect firm.send("ann", each("COLLECTED p1", "DELIVERED p1")) == "ERR not_yours"
  expect firm.send("ann", "CONFIRM p1 1") == "ERR no_offer"

  firm.play(["bo: BID p1 1 600 0 0"])
  firm.wait(10s)
  firm.play(["bo: CONFIRM p1 2"])
  expect firm.send("desk", "RECALL p1 ann") == "ERR not_theirs"
}

// Ann has collected p2, and p1 has come this far.
fn reply_to_recall(p1_status: Str, line: Str) -> Text {
  var firm = with_two_parcels()
  firm.play(["ann: COLLECTED p2"])
  if p1_status == "delivered" { firm.play(["ann: COLLECTED p1", "ann: DELIVERED p1"]) }
  if p1_status == "bidding" { firm.play(["desk: RECALL p1 ann"]) }
  firm.send("desk", line)
}

test reply_to_recall {
  "assigned", "RECALL p9 bo moon"       => "ERR unknown_parcel"
  "assigned", "RECALL p2 bo moon"       => "ERR not_theirs"
  "assigned", "RECALL p2 bo"            => "ERR not_theirs"
  "delivered", "RECALL p1 ann park"     => "ERR not_theirs"
  "bidding", "RECALL p1 ann park"       => "ERR not_theirs"
  "assigned", "RECALL p1 ann moon"      => "ERR unknown_place"
  "assigned", "RECALL p2 ann moon"      => "ERR unknown_place"
  "assigned", "RECALL p2 ann"           => "ERR collected"
  "assigned", "RECALL p2 ann park"      => "OK"
  "assigned", "RECALL p1"               => "ERR bad_arguments"
  "assigned", "RECALL p1 ann mill park" => "ERR bad_arguments"
}

test "a recall's place becomes the pickup, whether or not the parcel had been collected" {
  var firm = with_two_parcels()
  if each(true, false) { firm.play(["ann: COLLECTED p1"]) }
  firm.play(["desk: RECALL p1 ann depot", "desk: SUBMIT p1 depot park 09:00:00 12:00:00"])
  expect firm.send("desk", "SUBMIT p1 mill park 09:00:00 12:00:00") == "ERR id_in_use"
  expect firm.news("bo") == ["AUCTION p1 depot park 09:00:00 12:00:00 09:00:30"]

  firm.play(["bo: BID p1 1 600 0 0"])
  firm.wait(10s)
  firm.play(["bo: CONFIRM p1 2"])
  expect firm.connect("bo")
    == ["ROUTE 2 depot 09:00:00 pickup,p1,depot delivery,p1,park,09:00:00,12:00:00"]
}

test "a recall voids its courier's bids and withdraws their offers, which loses those turns" {
  var firm = with_two_parcels()
  firm.play(["desk: SUBMIT p3 quay quay 09:00:00 13:00:00", "ann: BID p3 3 0 4 4"])
  firm.wait(10s)
  firm.play(["desk: SUBMIT p4 quay quay 09:00:00 13:00:00", "ann: BID p4 3 0 4 4"])
  firm.skip_news()
  firm.play(["desk: RECALL p1 ann"])
  expect firm.news("ann")[2..4] == ["VOID p4", "WITHDRAWN p3 1"]
  expect firm.news("desk") == ["PARCEL p3 bidding", "PARCEL p1 bidding"]
  firm.wait(10s)
  expect firm.news("desk").has("PARCEL p4 bidding")
}

test "a recalled parcel is unassigned if a retry would be refused" {
  var firm = with_two_parcels()
  refusal = each(Rejection.misses_window, :unknown_place, :too_many_auctions)
  match refusal {
    :misses_window => firm.wait(3h)
    :unknown_place => firm.setup.travel = travel.parse("from,to,seconds\npark,quay,300\n")
    else => for i in 0..auctions.max_auctions {
      firm.play(["desk: SUBMIT q{i} mill park 09:00:00 12:00:00"])
    }
  }

  firm.skip_news()
  firm.play(["desk: RECALL p1 ann"])
  expect firm.news("ann") == ["RECALLED p1", "ROUTE 4 depot 09:00:00 {p2_stops}"]
  expect firm.news("desk").filter(line => line.contains("p1")) == ["PARCEL p1 unassigned"]
  expect firm.send("desk", "RETRY p1") == "ERR {refusal.name}"
}

test "a recall's auction has 20 fresh reopenings" {
  var firm = with_lost_turn()
  firm.wait(10s)
  firm.play(["ann: BID p1 1 600 0 0"])
  firm.wait(10s)
  firm.play(["ann: CONFIRM p1 1", "desk: RECALL p1 ann"])
  firm.skip_news()
  for round in 1..=21 {
    firm.play(["bo: BID p1 {2 * round} 600 0 0", "bo: AT mill", "bo: AT park"])
    firm.wait(10s)
    expect firm.news("desk") == ["PARCEL p1 {if round <= 20 { "bidding" } else { "unassigned" }}"]
  }
}

test "a recall's auction is closed to that courier, even once it reopens, and a retry's isn't" {
  var firm = with_two_parcels()
  firm.play(["desk: RECALL p1 ann", "desk: RETRY p1", "bo: BID p1 1 600 0 0", "bo: AT mill"])
  for _ in 0..2 {
    for bid in ["4 0 0 0", "3 0 0 0", "4 1 0 0", "4 0 9 9"] {
      expect firm.send("ann", "BID p1 {bid}") == "ERR recalled"
    }

    firm.wait(10s)
  }

  expect firm.news("desk") == ["PARCEL p1 bidding", "PARCEL p1 bidding", "PARCEL p1 unassigned"]
  expect firm.send("ann", "BID p1 4 0 0 0") == "ERR bidding_closed"
  firm.play(["desk: RETRY p1", "ann: BID p1 4 0 0 0"])
}

test "a second recall's auction is only closed to the second courier" {
  var firm = with_two_parcels()
  firm.play(["desk: RECALL p1 ann", "bo: BID p1 1 600 0 0"])
  firm.wait(10s)
  firm.play(["bo: CONFIRM p1 2", "desk: RECALL p1 bo", "ann: BID p1 4 0 0 0"])
  expect firm.send("bo", "BID p1 3 600 0 0") == "ERR recalled"
}

test "canceling an assigned parcel takes it off the route, with no auction" {
  var firm = with_two_parcels()
  firm.play(["desk: SUBMIT p3 quay quay 09:00:00 13:00:00", "ann: BID p3 3 0 4 4"])
  firm.skip_news()
  firm.play(["desk: CANCEL p1", "desk: CANCEL p1"])
  expect firm.news("ann") == ["RECALLED p1", "ROUTE 4 depot 09:00:00 {p2_stops}", "VOID p3"]
  expect firm.news("desk") == ["PARCEL p1 canceled"] and firm.news("bo").is_empty()
  expect firm.send("ann", "COLLECTED p1") == "ERR not_yours"
  expect firm.send("ann", "CONFIRM p1 1") == "ERR no_offer"
  expect firm.send("desk", "RECALL p1 ann") == "ERR not_theirs"
}

test "a parcel can't be canceled once it's collected" {
  var firm = with_two_parcels()
  for step in ["ann: COLLECTED p1", "ann: DELIVERED p1"] {
    firm.play([step])
    expect firm.send("desk", "CANCEL p1") == "ERR has_courier"
  }
}

// ## Rescheduling

test "a new window changes just that delivery's stop, and repeating it changes nothing" {
  var firm = with_two_parcels()
  (opens, closes) = each(("10:00:00", "14:00:00"), ("08:00:00", "09:30:00"))
  for _ in 0..2 { firm.play(["desk: RESCHEDULE p1 {opens} {closes}"]) }
  expect firm.news("ann")
    == ["ROUTE 4 depot 09:00:00 pickup,p1,mill delivery,p1,park,{opens},{closes} {p2_stops}"]
  expect firm.news("desk") == ["RESCHEDULED p1 {opens} {closes}"] and firm.news("bo").is_empty()

  firm.play(["desk: RECALL p1 ann"])
  expect firm.news("bo") == ["AUCTION p1 mill park {opens} {closes} 09:00:30"]
}

test "a new window voids its courier's bids and withdraws their offers, which loses those turns" {
  var firm = with_two_parcels()
  firm.play(["desk: SUBMIT p3 quay quay 09:00:00 13:00:00", "ann: BID p3 3 0 4 4"])
  firm.wait(10s)
  firm.play(["desk: SUBMIT p4 quay quay 09:00:00 13:00:00", "ann: BID p4 3 0 4 4"])
  firm.skip_news()
  firm.play(["desk: RESCHEDULE p1 10:00:00 12:00:00"])
  expect firm.news("ann")[1..3] == ["VOID p4", "WITHDRAWN p3 1"]
  expect firm.news("desk") == ["RESCHEDULED p1 10:00:00 12:00:00", "PARCEL p3 bidding"]
  firm.wait(10s)
  expect firm.news("desk").has("PARCEL p4 bidding")
}

// It's 09:00:10, and p1 is unassigned. Its window was from 09:00:00 to 09:00:05.
fn reply_to_reschedule(arguments: Str) -> Text {
  var firm = with_auction("09:00:05")
  firm.wait(10s)
  firm.send("desk", "RESCHEDULE {arguments}")
}

test reply_to_reschedule {
  "p1 09:00:10 09:00:10"          => "OK"
  "p1 09:00:00 09:00:09.999"      => "ERR misses_window"
  "p1 09:00:00 09:00:05"          => "ERR misses_window"
  "p9 09:00:00 09:00:05"          => "ERR unknown_parcel"
  "p1 soon 10:00:00"              => "ERR bad_arguments"
  "p1 09:00:00 10:00:00 11:00:00" => "ERR bad_arguments"
}

// Ann can be at the park by 09:10:20, and has to leave it by 12:55:00 to deliver p2 in time.
fn reply_to_new_window(window: Str) -> Text {
  var firm = with_two_parcels()
  firm.send("desk", "RESCHEDULE p1 {window}")
}

test reply_to_new_window {
  "09:00:00 09:10:20"     => "OK"
  "09:00:00 09:10:19.999" => "ERR misses_window"
  "12:55:00 14:00:00"     => "OK"
  "12:55:00.001 14:00:00" => "ERR misses_window"
}
