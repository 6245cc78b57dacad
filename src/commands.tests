// Plays random days against a plain model of the auction, which shares no code with the server.
// The model's times are in seconds from 09:00.
import random
import ./firm { Firm }
import ./fixtures { at }

const couriers: List<Str> = ["ann", "bo", "cy"]
const places: List<Str> = ["depot", "mill", "park", "quay"]

fn drive(from: Int, to: Int) -> Int {
  if from == 3 and to == 0 { 1_000 } else { 300 * (from - to).abs() }
}

data Visit { parcel: Int, place: Int, opens: Int = 0, closes: Int = Int.max_value() }
data Van { version: Int = 1, place: Int = 0, free_at: Int = 0, visits: List<Visit> = [] }
data Quote { van: Int, version: Int, cost: Int, terms: Text, placed: Int, visits: List<Visit> }

type Stage =
  | taking_bids(until: Int)
  | waiting_for(quote: Quote, until: Int)
  | nobody
  | called_off
  | with_van(Int)

data Lot {
  pickup: Visit,
  delivery: Visit,
  stage: Stage,
  quotes: List<Quote> = [],
  offers: Int = 0,
  lost_turns: Set<Int> = Set(),
  reopenings: Int = 0,
  closed_to: Int? = none,
}

data Model {
  now: Int = 0,
  vans: List<Van> = [Van {}, Van {}, Van {}],
  lots: List<Lot> = [],
  new_windows: List<Text> = [],
  highest_reports: List<Int> = [0, 0, 0],  // by van
}

fn Lot.is_at_auction(self) -> Bool { @stage is :taking_bids(_) | :waiting_for(_, _) }

fn length(start: Int, visits: [Visit]) -> Int {
  [first, ..] = visits else return 0
  drive(start, first.place) + length(first.place, visits[1..])
}

fn Model.is_workable(self, quote: Quote) -> Bool {
  van = @vans[quote.van]
  var time = max(@now, van.free_at), place = van.place
  for visit in quote.visits {
    time = max(time + drive(place, visit.place), visit.opens)
    place = visit.place
    if time > visit.closes { return false }
  }

  quote.version == van.version
}

// Each late delivery's parcel, with its van and when it will be made.
fn Model.late_deliveries(self) -> Map<Int, (Int, Int)> {
  var late = Map<Int, (Int, Int)>()
  for who, van in @vans {
    var time = max(@now, van.free_at), place = van.place
    for visit in van.visits {
      time = max(time + drive(place, visit.place), visit.opens)
      place = visit.place
      if time > visit.closes { late[visit.parcel] = (who, time) }
    }
  }

  late
}

fn Model.warning_lines(self) -> List<Text> {
  @late_deliveries().map((id, (who, _)) => "LATE {id} {couriers[who]}")
}

// Moves on each parcel whose time is up, or whose offer is for a route that has changed.
fn Model.settle(edit self) {
  for i in 0..@lots.size {
    @note_lost_turns(i)
    should_pass_on = match @lots[i].stage {
      :taking_bids(until) => until <= @now
      :waiting_for(quote, until) => until <= @now or quote.version != @vans[quote.van].version
      else => false
    }

    if should_pass_on { @pass_on(i) }
  }
}

fn Model.note_lost_turns(edit self, i: Int) {
  edit lot = @lots[i]
  var quotes = copy lot.quotes
  if lot.stage is :waiting_for(quote, _) { quotes.push(quote) }
  for quote in quotes {
    if quote.version != @vans[quote.van].version { lot.lost_turns.add(quote.van) }
  }
}

fn Lot.open(edit self, now: Int, reopenings: Int) {
  @stage = :taking_bids(now + 10)
  @quotes = []
  @lost_turns = Set()
  @reopenings = reopenings
}

fn Model.pass_on(edit self, i: Int) {
  workable = @lots[i].quotes.filter(quote => @is_workable(quote))
  edit lot = @lots[i]
  lot.stage = :nobody
  if workable.min_by(quote => (quote.cost, quote.placed, quote.van)) is some(best) {
    lot.quotes.retain(quote => quote.van != best.van)
    lot.stage = :waiting_for(best, @now + 15)
    lot.offers += 1
  } else if not lot.lost_turns.is_empty() and lot.reopenings < 20 and @now <= lot.delivery.closes {
    lot.open(@now, lot.reopenings + 1)
  }
}

// Each of these returns a request, and whether the server should accept it.

fn Model.submit(edit self, edit rng: random.Rng) -> (Text, Bool) {
  id = @lots.size
  opens = @now + 300 * rng.below(8)
  closes = opens + 300 * rng.below(12) + rng.below(40)
  pickup = Visit { parcel: id, place: rng.below(4) }
  delivery = Visit { parcel: id, place: rng.below(4), opens, closes }
  @lots.push(Lot { pickup, delivery, stage: :taking_bids(@now + 10) })
  window = firm.shorten("{at(opens)} {at(closes)}")
  ("SUBMIT {id} {places[pickup.place]} {places[delivery.place]} {window}", true)
}

fn Model.bid(edit self, edit rng: random.Rng, who: Int, id: Int) -> (Text, Bool) {
  van = @vans[who]
  second = rng.below(van.visits.size + 1)
  first = rng.below(second + 1)
  var visits = copy van.visits
  visits.insert(second, @lots[id].delivery)
  visits.insert(first, @lots[id].pickup)

  true_cost = length(van.place, visits) - length(van.place, van.visits)
  cost = if rng.below(10) == 0 { true_cost - 1 } else { true_cost }
  version = if rng.below(10) == 0 { van.version - 1 } else { van.version }
  terms = "{version} {cost} {first} {second}"
  quote = Quote { van: who, version, cost, terms, placed: @now, visits }
  is_accepted = @lots[id].stage is :taking_bids(_)
    and @lots[id].closed_to != who
    and cost == true_cost
    and @is_workable(quote)
  is_repeat = @lots[id].quotes.any(other => Quote { ..other, placed: @now } == quote)
  if is_accepted and not is_repeat {
    @lots[id].quotes.retain(other => other.van != who)
    @lots[id].quotes.push(quote)
    @lots[id].lost_turns.swap_remove(who)
  }

  ("BID {id} {terms}", is_accepted)
}

fn Model.answer(edit self, edit rng: random.Rng, who: Int, id: Int) -> (Text, Bool) {
  confirms = rng.below(4) > 0
  number = @lots[id].offers - if rng.below(6) == 0 { 1 } else { 0 }
  line = "{if confirms { "CONFIRM" } else { "DECLINE" }} {id} {number}"
  stage = @lots[id].stage
  :waiting_for(quote, _) = stage else return (line, confirms and stage == :with_van(who))
  if quote.van != who or number != @lots[id].offers { return (line, false) }
  if not confirms or not @is_workable(quote) {
    @pass_on(id)
    return (line, not confirms)
  }

  @lots[id].stage = :with_van(who)
  @vans[who].version += 1
  @vans[who].visits = quote.visits
  (line, true)
}

fn Model.travel(edit self, who: Int, place: Int) -> (Text, Bool) {
  edit van = @vans[who]
  if place != van.place {
    free_at = max(@now, van.free_at) + drive(van.place, place)
    van = Van { ..van, version: van.version + 1, place, free_at }
  }

  ("GOING {places[place]}", true)
}

fn Model.arrive(edit self, who: Int, place: Int) -> (Text, Bool) {
  edit van = @vans[who]
  if place != van.place or @now < van.free_at {
    van = Van { ..van, version: van.version + 1, place, free_at: @now }
  }

  ("AT {places[place]}", true)
}

// The parcel may be anyone's, and the stop may be out of turn or already done.
fn Model.finish_stop(edit self, who: Int, id: Int, is_pickup: Bool) -> (Text, Bool) {
  line = "{if is_pickup { "COLLECTED" } else { "DELIVERED" }} {id}"
  if @lots[id].stage != :with_van(who) { return (line, false) }

  edit van = @vans[who]
  stops_left = van.visits.count(visit => visit.parcel == id)
  if stops_left != if is_pickup { 2 } else { 1 } { return (line, stops_left < 2) }

  index = van.visits.find_where(visit => visit.parcel == id) else panic("it has a stop left")
  place = van.visits.remove(index).place
  van = Van { ..van, version: van.version + 1, place, free_at: @now }
  (line, true)
}

// The report may have no number, a new one or an old one. This also returns whether it's old.
fn Model.report(edit self, edit rng: random.Rng, who: Int) -> (Text, Bool, Bool) {
  was = copy @vans[who]
  (line, is_accepted) = match rng.below(6) {
    0..=1 if not was.visits.is_empty() =>
      @finish_stop(who, was.visits[rng.below(was.visits.size)].parcel, rng.below(2) == 0)
    0..=3 => @finish_stop(who, rng.below(@lots.size), rng.below(2) == 0)
    4 => @arrive(who, rng.below(4))
    else => @travel(who, rng.below(4))
  }

  if rng.below(3) == 0 { return (line, is_accepted, false) }
  number = max(1, @highest_reports[who] + rng.below(5) - 1)
  is_old = number <= @highest_reports[who]
  if is_accepted and not is_old { @highest_reports[who] = number }
  if is_old {
    edit van = @vans[who]
    version = if van.visits == was.visits { was.version } else { van.version }
    van = Van { ..was, version, visits: van.visits }
  }

  ("{line} {number}", is_accepted, is_old)
}

fn Model.retry(edit self, id: Int) -> (Text, Bool) {
  edit lot = @lots[id]
  if lot.stage is :nobody and @now <= lot.delivery.closes {
    lot.open(@now, 0)
    lot.closed_to = none
  }

  ("RETRY {id}", lot.is_at_auction())
}

fn Model.cancel(edit self, id: Int) -> (Text, Bool) {
  edit lot = @lots[id]
  if lot.stage is :with_van(who) {
    if @vans[who].visits.count(visit => visit.parcel == id) < 2 { return ("CANCEL {id}", false) }
    @vans[who].drop(id)
  }

  lot.stage = :called_off
  ("CANCEL {id}", true)
}

// The courier is usually the one who has the parcel.
fn Model.recall(edit self, edit rng: random.Rng, id: Int) -> (Text, Bool) {
  who = if @lots[id].stage is :with_van(van) and rng.below(4) > 0 { van } else { rng.below(3) }
  place = if rng.below(2) == 0 { some(rng.below(4)) } else { none }
  line = "RECALL {id} {couriers[who]} {place.map(it => places[it]) else ""}"
  stops_left = @vans[who].visits.count(visit => visit.parcel == id)
  if stops_left == 0 or (stops_left == 1 and place is none) { return (line, false) }

  @vans[who].drop(id)
  edit lot = @lots[id]
  if place is some(given) { lot.pickup.place = given }
  lot.stage = :nobody
  lot.closed_to = who
  if @now <= lot.delivery.closes { lot.open(@now, 0) }
  (line, true)
}

// The window is sometimes the one that the parcel has, and sometimes over.
fn Model.reschedule(edit self, edit rng: random.Rng, id: Int) -> (Text, Bool) {
  was = @lots[id].delivery
  opens = @now + 300 * (rng.below(12) - 2)
  closes = opens + 300 * rng.below(8) + rng.below(40)
  delivery = if rng.below(5) == 0 { was } else { Visit { ..was, opens, closes } }
  line = "RESCHEDULE {id} {time_of_day(delivery.opens)} {time_of_day(delivery.closes)}"
  carrier = @vans.find_where(van => van.visits.has(was))
  if carrier is none and @lots[id].stage is not :nobody { return (line, false) }
  if delivery.closes < @now { return (line, false) }

  if carrier is some(who) and delivery != was {
    var changed = copy self
    edit van = changed.vans[who]
    van.visits = van.visits.map(visit => if visit == was { delivery } else { visit })
    van.version += 1
    were_late = @late_deliveries()
    is_harmful = changed.late_deliveries().any((parcel, (_, time)) => {
      parcel == id or not (were_late.get(parcel) is some((_, earlier)) and time <= earlier)
    })

    if is_harmful { return (line, false) }
    self = changed
  }

  @lots[id].delivery = delivery
  if delivery != was { @new_windows.push(line.replace("RESCHEDULE", "RESCHEDULED")) }
  (line, true)
}

fn Van.drop(edit self, id: Int) {
  @visits.retain(visit => visit.parcel != id)
  @version += 1
}

fn Model.status(self, id: Int) -> Text {
  match @lots[id].stage {
    :taking_bids(_) => "bidding"
    :waiting_for(quote, _) => "offered {couriers[quote.van]}"
    :nobody => "unassigned"
    :called_off => "canceled"
    :with_van(who) => {
      stops_left = @vans[who].visits.count(visit => visit.parcel == id)
      "{["delivered", "collected", "assigned"][stops_left]} {couriers[who]}"
    }
  }
}

// ## What clients are told

fn time_of_day(seconds: Int) -> Text { firm.shorten("{at(seconds)}") }

fn Lot.job_words(self) -> Text {
  window = "{time_of_day(@delivery.opens)} {time_of_day(@delivery.closes)}"
  "{places[@pickup.place]} {places[@delivery.place]} {window}"
}

fn Van.route_line(self) -> Text {
  stops = @visits.map(visit => if visit.closes == Int.max_value() {
    " pickup,{visit.parcel},{places[visit.place]}"
  } else {
    " delivery,{visit.parcel},{places[visit.place]},{time_of_day(visit.opens)},{time_of_day(visit.closes)}"
  })

  "ROUTE {@version} {places[@place]} {time_of_day(@free_at)}{stops.join("")}"
}

fn Model.offer_lines(self, who: Int) -> List<Text> {
  var lines = List<Text>()
  for id, lot in @lots {
    if lot.stage is :waiting_for(quote, until) and quote.van == who {
      lines.push("OFFER {id} {lot.offers} {lot.job_words()} {quote.terms} {time_of_day(until)}")
    }
  }

  lines
}

fn Model.briefing(self, who: Int) -> List<Text> {
  var lines = [@vans[who].route_line()] + @offer_lines(who)
  for id, lot in @lots {
    if lot.stage is :taking_bids(until) {
      lines.push("AUCTION {id} {lot.job_words()} {time_of_day(until)}")
    }
  }

  lines
}

// What a courier's device knows from its notices and replies alone. The keys are parcel ids.
data Device {
  route: Text = "",
  auctions: Set<Text> = Set(),
  bids: Set<Text> = Set(),
  offers: Map<Text, Text> = Map(),
  recalled: Set<Text> = Set(),  // since the dispatcher's latest request
}

fn Device.hear(edit self, line: Str) {
  match line.words().list()[..] {
    ["ROUTE", ..] => @route = line
    ["RECALLED", id] => expect @route.contains(" delivery,{id},") and @recalled.add(id)
    ["AUCTION", id, ..] => expect @auctions.add(id)
    ["VOID", id] => expect @bids.swap_remove(id)
    ["OFFER", id, ..] => {
      expect @bids.swap_remove(id)
      @offers[id] = line
    }
    ["EXPIRED" | "WITHDRAWN", id, number] =>
      expect @offers.swap_remove(id) is some(offer) and offer.starts_with("OFFER {id} {number} ")
    ["CLOSED", id] => {
      expect @auctions.swap_remove(id)
      @bids.swap_remove(id)
    }
    else => panic("a courier was sent {line}")
  }
}

fn Device.note_accepted(edit self, request: Str) {
  match request.words().list()[..] {
    ["BID", id, ..] => _ = @bids.add(id)
    ["CONFIRM", id, _] => _ = @offers.swap_remove(id)
    else => {}
  }
}

fn Device.expect_agrees(self, model: Model, who: Int) {
  van = model.vans[who]
  expect @route == van.route_line()
  expect @offers.values().sorted() == model.offer_lines(who).sorted()
  for id, lot in model.lots {
    has_bid = lot.quotes.any(quote => quote.van == who and quote.version == van.version)
    expect @auctions.has("{id}") == lot.is_at_auction()
    expect @bids.has("{id}") == (lot.is_at_auction() and has_bid)
  }
}

// The lines that the dispatcher was last told of each parcel, by its id, and every RESCHEDULED.
data Desk {
  statuses: Map<Text, Text> = Map(),
  warnings: Map<Text, Text> = Map(),
  new_windows: List<Text> = [],
}

fn Desk.hear(edit self, line: Str) {
  match line.words().list()[..] {
    ["PARCEL", id, status, ..] => {
      @statuses[id] = line
      if status != "collected" { _ = @warnings.swap_remove(id) }
    }
    ["LATE", id, _] => {
      expect not @warnings.has(id)
      @warnings[id] = line
    }
    ["ONTIME", id] => expect @warnings.swap_remove(id) is not none
    ["RESCHEDULED", ..] => @new_windows.push(line)
    else => panic("a dispatcher was sent {line}")
  }
}

// ## Playing a day

fn catch_up(edit firm: Firm, edit devices: [Device]) {
  for who, name in couriers {
    for line in firm.news(name) { devices[who].hear(line) }
  }
}

// Couriers are told of just the parcels that the request takes from them.
fn dispatch(edit firm: Firm, edit model: Model, edit devices: [Device], edit rng: random.Rng) {
  id = rng.below(model.lots.size)
  stage = copy model.lots[id].stage
  (line, is_accepted) = match rng.below(12) {
    0..=1 => model.cancel(id)
    2..=4 => model.retry(id)
    5..=7 => model.recall(edit rng, id)
    else => model.reschedule(edit rng, id)
  }

  expect (firm.send("desk", line) == "OK") == is_accepted
  model.settle()
  catch_up(edit firm, edit devices)
  for who in 0..devices.size {
    is_taken = stage == :with_van(who) and model.lots[id].stage != stage
    expect replace(edit devices[who].recalled, Set()).keys() == if is_taken { ["{id}"] } else { [] }
  }
}

fn take_step(edit firm: Firm, edit model: Model, edit devices: [Device], edit rng: random.Rng) {
  who = rng.below(3)
  id = model.lots.size - 1 - rng.below(min(model.lots.size, 3))
  var is_old = false
  (line, is_accepted) = match rng.below(44) {
    0..=19 => model.bid(edit rng, who, id)
    20..=37 => model.answer(edit rng, who, id)
    else => {
      report = model.report(edit rng, who)
      is_old = report.2
      (report.0, report.1)
    }
  }

  reply = firm.send(couriers[who], line)
  expect reply.starts_with("OK") == is_accepted
  if is_accepted {
    expect reply == if is_old { "OK old" } else { "OK" }
  }

  if is_accepted { devices[who].note_accepted(line) }
  model.settle()
  catch_up(edit firm, edit devices)
}

test "the server agrees with a plain model of the auction" (seed: u32) {
  var firm = Firm(), model = Model {}, rng = random.new(u64(seed))
  var devices = List.filled(couriers.size, Device {})
  var desk = Desk {}
  for name in couriers { expect firm.send(name, "AT depot") == "OK" }

  for second in 0..120 {
    if second == 0 or rng.below(8) == 0 {
      expect firm.send("desk", model.submit(edit rng).0) == "OK"
    }

    if rng.below(8) < 3 { dispatch(edit firm, edit model, edit devices, edit rng) }
    catch_up(edit firm, edit devices)
    for _ in 0..3 { take_step(edit firm, edit model, edit devices, edit rng) }
    firm.wait(1s)
    model.now += 1
    model.settle()
    catch_up(edit firm, edit devices)

    for line in firm.news("desk") { desk.hear(line) }
    for id in 0..model.lots.size {
      expect desk.statuses["{id}"] == "PARCEL {id} {model.status(id)}"
    }

    expect desk.warnings.values().sorted() == model.warning_lines().sorted()
    expect desk.new_windows == model.new_windows
    for who, device in devices { device.expect_agrees(model, who) }

    // Someone who reconnects now is told the same.
    who = second % couriers.size
    expect firm.connect(couriers[who]).sorted() == model.briefing(who).sorted()
    unfinished = desk.statuses.values()
      .filter(line => not line.contains("delivered") and not line.contains("canceled"))
    expect firm.connect("desk").sorted() == (unfinished + model.warning_lines()).sorted()
  }
}
