import ./firm { Firm, with_two_parcels }

test "a courier who sets off is due after the travel time, even from a trip that's under way" {
  var firm = Firm()
  expect firm.send("ann", "GOING mill") == "ERR no_position"
  for line in ["AT depot", "GOING mill", "GOING quay"] {
    expect firm.send("ann", line) == "OK"
    firm.wait(1m)
  }

  expect firm.send("ann", "AT quay") == "OK"
  expect firm.news("ann") == [
    "ROUTE 1 depot 09:00:00",
    "ROUTE 2 mill 09:06:00",
    "ROUTE 3 quay 09:16:00",
    "ROUTE 4 quay 09:03:00",
  ]
}

test "a report that says nothing new leaves the route alone" {
  var firm = Firm()
  for line in ["AT depot", "AT depot", "GOING mill", "GOING mill", "AT mill"] {
    expect firm.send("ann", line) == "OK"
    firm.wait(3m)
  }

  expect firm.news("ann") == ["ROUTE 1 depot 09:00:00", "ROUTE 2 mill 09:11:00"]
}

test "a courier can't be at a place that isn't known" {
  var firm = Firm()
  expect firm.send("ann", "AT depot") == "OK"
  expect firm.send("ann", each("AT moon", "GOING moon")) == "ERR unknown_place"
}

test "each stop is finished once, even out of turn or late" {
  var firm = with_two_parcels(p1_closes: "10:00:00", p2_closes: "10:00:00")
  firm.wait(2h)
  firm.play(["ann: COLLECTED p2", "ann: COLLECTED p2", "ann: DELIVERED p2"])
  firm.play(["ann: DELIVERED p2", "ann: COLLECTED p2", "ann: CONFIRM p2 1"])

  p1_stops = "pickup,p1,mill delivery,p1,park,09:00:00,10:00:00"
  expect firm.news("ann") == [
    "ROUTE 4 park 11:00:20 {p1_stops} delivery,p2,quay,09:00:00,10:00:00",
    "ROUTE 5 quay 11:00:20 {p1_stops}",
  ]
  expect firm.news("desk")
    == ["LATE p1 ann", "LATE p2 ann", "PARCEL p2 collected ann", "PARCEL p2 delivered ann"]

  firm.play(["ann: COLLECTED p1"])
  expect firm.connect("desk") == ["PARCEL p1 collected ann", "LATE p1 ann"]
}

test "only its owner can collect a parcel, and then deliver it" {
  var firm = with_two_parcels()
  expect firm.send("bo", "COLLECTED p1") == "ERR not_yours"
  expect firm.send("ann", "DELIVERED p1") == "ERR not_collected"
  firm.play(["ann: COLLECTED p1"])
  expect firm.send("bo", "DELIVERED p1") == "ERR not_yours"
}

test "finishing a stop voids the courier's bids" {
  var firm = with_two_parcels()
  firm.play(["desk: SUBMIT p3 quay quay 09:00:00 10:00:00", "ann: BID p3 3 0 4 4"])
  firm.play(["ann: COLLECTED p1"])
  expect firm.news("ann").last() == "VOID p3"
  firm.wait(10s)
  expect firm.news("desk").last() == "PARCEL p3 bidding"
}

// ## Numbered reports

// Ann's highest number is 5.
fn reply_to_report(line: Str) -> Text {
  var firm = with_two_parcels()
  firm.play(["ann: AT depot 5", "bo: AT depot 9"])
  firm.send("ann", line)
}

test reply_to_report {
  "AT mill 5"                   => "OK old"
  "AT mill 6"                   => "OK"
  "GOING moon 5"                => "OK old"
  "COLLECTED p1 1"              => "OK old"
  "COLLECTED p9 1"              => "ERR unknown_parcel"
  "AT mill 1000000000000000000" => "OK"
  "AT mill 1000000000000000001" => "ERR bad_arguments"
  "GOING mill -1"               => "ERR bad_arguments"
  "DELIVERED p1 6 7"            => "ERR bad_arguments"
  "AT"                          => "ERR bad_arguments"
}

type Spot = depot | mill | park | quay
type Which = p1 | p2
type Step = at(Spot) | going(Spot) | collected(Which) | delivered(Which) | resend(from: u8) | wait

test "resending accepted reports, from any point on, changes nothing" (steps: List<Step>) {
  var firm = with_two_parcels(), accepted = List<Text>()
  for i, step in steps {
    line = match step {
      :at(spot) => "AT {spot.name} {i + 1}"
      :going(spot) => "GOING {spot.name} {i + 1}"
      :collected(which) => "COLLECTED {which.name} {i + 1}"
      :delivered(which) => "DELIVERED {which.name} {i + 1}"
      :resend(from) => {
        expect_no_effect(edit firm, accepted[Int(from) % (accepted.size + 1)..])
        continue
      }
      :wait => {
        firm.wait(4m)
        continue
      }
    }

    reply = firm.send("ann", line)
    if reply != "ERR not_collected" {
      expect reply == "OK"
      accepted.push(line)
    }
  }

  expect_no_effect(edit firm, accepted)
}

fn expect_no_effect(edit firm: Firm, reports: [Text]) {
  briefing = firm.connect("ann")
  firm.skip_news()
  for line in reports { expect firm.send("ann", line) == "OK old" }
  expect firm.news("ann").is_empty() and firm.news("desk").is_empty()
  expect firm.connect("ann") == briefing
}
