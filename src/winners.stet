// Chooses among a parcel's bids.
import ./bids { Bid }
import ./names { Name, ParcelId }
import ./parcels { Job }
import ./state { PlacedBid, State }
import ./travel { TravelTimes }

pub data Winner { courier: Name, bid: Bid }

// Returns the cheapest bid that's valid now. A tie goes to the earlier bid, and then by name.
pub fn choose(state: State, travel: TravelTimes, now: Moment, id: ParcelId, job: Job) -> Winner? {
  claim match result {
    some(winner) => is_cheapest(state, travel, now, id, job, winner.courier, winner.bid)
    none => has_no_valid_bid(state, travel, now, id, job)
  }

  ranked = ranked_bids(state, id)
  for i, ((_, courier), placed) in ranked {
    invariant every j in 0..i {
      valid_cost(state, travel, now, id, job, ranked[j].0.1) is none
    }

    route = state.routes.get(courier) else continue
    _ = bids.check(placed.bid, id, job, route, travel, now) catch _ { continue }
    return Winner { courier, bid: placed.bid }
  }

  none
}

fn ranked_bids(state: State, id: ParcelId) -> List<((ParcelId, Name), PlacedBid)> {
  claim every entry in result { entry.0.0 == id and state.bids.row(entry.0) == entry.1 }
  claim every courier: Name {
    if state.bids.row((id, courier)) is some(placed) { result.has(((id, courier), placed)) }
  }

  claim every i in 0..result.size {
    every j in i..result.size { result[i].1.bid.cost <= result[j].1.bid.cost }
  }

  var ranked = state.bids.all().under(id).to_list()
  ranked.sort_by(((_, placed)) => (placed.bid.cost, placed.placed_at))
  ranked
}

// ## What the claims mean

// This is the winner's own bid, it's valid, and no valid bid is cheaper.
pub spec fn is_cheapest(
  state: State,
  travel: TravelTimes,
  now: Moment,
  id: ParcelId,
  job: Job,
  winner: Name,
  bid: Bid,
) -> Bool {
  state.bids.row((id, winner))?.bid == bid
    and valid_cost(state, travel, now, id, job, winner) == bid.cost
    and every courier: Name {
      if valid_cost(state, travel, now, id, job, courier) is some(cost) { bid.cost <= cost }
    }
}

pub spec fn has_no_valid_bid(
  state: State,
  travel: TravelTimes,
  now: Moment,
  id: ParcelId,
  job: Job,
) -> Bool {
  every courier: Name { valid_cost(state, travel, now, id, job, courier) is none }
}

// The cost of the courier's bid on the parcel, if they have one and it's valid.
pub spec fn valid_cost(
  state: State,
  travel: TravelTimes,
  now: Moment,
  id: ParcelId,
  job: Job,
  courier: Name,
) -> Int? {
  placed = try state.bids.row((id, courier))
  route = try state.routes.row(courier)
  if bids.is_valid(placed.bid, id, job, route, travel, now) { placed.bid.cost } else { none }
}
