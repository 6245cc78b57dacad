// Plays random days against a plain model of the auction, which shares no code with the server.
// The model's times are in seconds from 09:00.
import random
import ./firm { Firm }
import ./fixtures { at }

const couriers: List<Str> = ["ann", "bo", "cy"]
const places: List<Str> = ["depot", "mill", "park", "quay"]

fn drive(from: Int, to: Int) -> Int {
  if from == 3 and to == 0 { 1_000 } else { 300 * (from - to).abs() }
}

data Visit { parcel: Int, place: Int, opens: Int = 0, closes: Int = Int.max_value() }
data Van { version: Int = 1, place: Int = 0, free_at: Int = 0, visits: List<Visit> = [] }
data Quote { van: Int, version: Int, cost: Int, placed: Int, visits: List<Visit> }

type Stage =
  | taking_bids(until: Int)
  | waiting_for(quote: Quote, until: Int)
  | nobody
  | with_van(Int)

data Lot { pickup: Visit, delivery: Visit, stage: Stage, quotes: List<Quote> = [], offers: Int = 0 }

data Model { now: Int = 0, vans: List<Van> = [Van {}, Van {}, Van {}], lots: List<Lot> = [] }

fn length(start: Int, visits: [Visit]) -> Int {
  [first, ..] = visits else return 0
  drive(start, first.place) + length(first.place, visits[1..])
}

fn Model.is_workable(self, quote: Quote) -> Bool {
  van = @vans[quote.van]
  var time = max(@now, van.free_at), place = van.place
  for visit in quote.visits {
    time = max(time + drive(place, visit.place), visit.opens)
    place = visit.place
    if time > visit.closes { return false }
  }

  quote.version == van.version
}

// Moves on each parcel whose time is up, or whose offer is for a route that has changed.
fn Model.settle(edit self) {
  for i in 0..@lots.size {
    should_pass_on = match @lots[i].stage {
      :taking_bids(until) => until <= @now
      :waiting_for(quote, until) => until <= @now or quote.version != @vans[quote.van].version
      else => false
    }

    if should_pass_on { @pass_on(i) }
  }
}

fn Model.pass_on(edit self, i: Int) {
  workable = @lots[i].quotes.filter(quote => @is_workable(quote))
  edit lot = @lots[i]
  lot.stage = :nobody
  if workable.min_by(quote => (quote.cost, quote.placed, quote.van)) is some(best) {
    lot.quotes.retain(quote => quote.van != best.van)
    lot.stage = :waiting_for(best, @now + 15)
    lot.offers += 1
  }
}

// Each of these returns a request, and whether the server should accept it.

fn Model.submit(edit self, edit rng: random.Rng) -> (Text, Bool) {
  id = @lots.size
  opens = @now + 300 * rng.below(8)
  closes = opens + 300 * rng.below(12) + rng.below(40)
  pickup = Visit { parcel: id, place: rng.below(4) }
  delivery = Visit { parcel: id, place: rng.below(4), opens, closes }
  @lots.push(Lot { pickup, delivery, stage: :taking_bids(@now + 10) })
  window = firm.shorten("{at(opens)} {at(closes)}")
  ("SUBMIT {id} {places[pickup.place]} {places[delivery.place]} {window}", true)
}

fn Model.bid(edit self, edit rng: random.Rng, who: Int, id: Int) -> (Text, Bool) {
  van = @vans[who]
  second = rng.below(van.visits.size + 1)
  first = rng.below(second + 1)
  var visits = copy van.visits
  visits.insert(second, @lots[id].delivery)
  visits.insert(first, @lots[id].pickup)

  true_cost = length(van.place, visits) - length(van.place, van.visits)
  cost = if rng.below(10) == 0 { true_cost - 1 } else { true_cost }
  version = if rng.below(10) == 0 { van.version - 1 } else { van.version }
  quote = Quote { van: who, version, cost, placed: @now, visits }
  is_accepted = @lots[id].stage is :taking_bids(_) and cost == true_cost and @is_workable(quote)
  is_repeat = @lots[id].quotes.any(other => Quote { ..other, placed: @now } == quote)
  if is_accepted and not is_repeat {
    @lots[id].quotes.retain(other => other.van != who)
    @lots[id].quotes.push(quote)
  }

  ("BID {id} {version} {cost} {first} {second}", is_accepted)
}

fn Model.answer(edit self, edit rng: random.Rng, who: Int, id: Int) -> (Text, Bool) {
  confirms = rng.below(4) > 0
  number = @lots[id].offers - if rng.below(6) == 0 { 1 } else { 0 }
  line = "{if confirms { "CONFIRM" } else { "DECLINE" }} {id} {number}"
  stage = @lots[id].stage
  :waiting_for(quote, _) = stage else return (line, confirms and stage == :with_van(who))
  if quote.van != who or number != @lots[id].offers { return (line, false) }
  if not confirms or not @is_workable(quote) {
    @pass_on(id)
    return (line, not confirms)
  }

  @lots[id].stage = :with_van(who)
  @vans[who].version += 1
  @vans[who].visits = quote.visits
  (line, true)
}

fn Model.travel(edit self, who: Int, place: Int) -> (Text, Bool) {
  edit van = @vans[who]
  if place != van.place {
    free_at = max(@now, van.free_at) + drive(van.place, place)
    van = Van { ..van, version: van.version + 1, place, free_at }
  }

  ("GOING {places[place]}", true)
}

fn Model.finish_stop(edit self, who: Int) -> (Text, Bool) {
  edit van = @vans[who]
  visit = van.visits.remove(0)
  van = Van { ..van, version: van.version + 1, place: visit.place, free_at: @now }
  is_pickup = van.visits.any(other => other.parcel == visit.parcel)
  ("{if is_pickup { "COLLECTED" } else { "DELIVERED" }} {visit.parcel}", true)
}

fn Model.status(self, id: Int) -> Text {
  match @lots[id].stage {
    :taking_bids(_) => "bidding"
    :waiting_for(quote, _) => "offered {couriers[quote.van]}"
    :nobody => "unassigned"
    :with_van(who) => {
      stops_left = @vans[who].visits.count(visit => visit.parcel == id)
      "{["delivered", "collected", "assigned"][stops_left]} {couriers[who]}"
    }
  }
}

fn take_step(edit firm: Firm, edit model: Model, edit rng: random.Rng) {
  who = rng.below(3)
  id = model.lots.size - 1 - rng.below(min(model.lots.size, 3))
  (line, is_accepted) = match rng.below(40) {
    0..=19 => model.bid(edit rng, who, id)
    20..=37 => model.answer(edit rng, who, id)
    38 if not model.vans[who].visits.is_empty() => model.finish_stop(who)
    else => model.travel(who, rng.below(4))
  }

  expect (firm.send(couriers[who], line) == "OK") == is_accepted
  model.settle()
}

test "the server agrees with a plain model of the auction" (seed: u32) {
  var firm = Firm(), model = Model {}, rng = random.new(u64(seed))
  var last_told = Map<Text, Text>()  // what the dispatcher was last told of each parcel
  for name in couriers { expect firm.send(name, "AT depot") == "OK" }

  for second in 0..120 {
    if second == 0 or rng.below(8) == 0 {
      expect firm.send("desk", model.submit(edit rng).0) == "OK"
    }

    for _ in 0..3 { take_step(edit firm, edit model, edit rng) }
    firm.wait(1s)
    model.now += 1
    model.settle()

    for line in firm.news("desk") { last_told[line.words().list()[1]] = line }
    for id in 0..model.lots.size { expect last_told["{id}"] == "PARCEL {id} {model.status(id)}" }
    for who, van in model.vans {
      route = firm.state.route(couriers[who])
      expect route.stops.map(stop => "{stop.parcel} {stop.place}")
        == van.visits.map(visit => "{visit.parcel} {places[visit.place]}")
    }
  }
}
