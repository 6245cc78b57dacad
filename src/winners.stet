// Chooses among a parcel's bids.
import ./bids { Bid }
import ./names { Name, ParcelId }
import ./parcels { Job }
import ./state { PlacedBid, State }
import ./travel { TravelTimes }

pub data Winner { courier: Name, bid: Bid }

// Returns the cheapest bid that's valid now. A tie goes to the earlier bid, and then by name.
pub fn choose(
  state: State,
  travel: TravelTimes,
  store_time: Moment,
  id: ParcelId,
  job: Job,
) -> Winner? {
  claim match result {
    some(winner) => is_cheapest(state, travel, store_time, id, job, winner.courier, winner.bid)
    none => has_no_valid_bid(state, travel, store_time, id, job)
  }

  ranked = ranked_bids(state, id)
  for ((_, courier), placed) in ranked {
    state.check_bid(courier, placed.bid, id, job, travel, store_time) catch _ { continue }
    return Winner { courier, bid: placed.bid }
  }

  none
}

fn ranked_bids(state: State, id: ParcelId) -> List<((ParcelId, Name), PlacedBid)> {
  claim every entry in result { entry.0.0 == id and state.bids.row(entry.0) == entry.1 }
  claim every courier: Name {
    if state.bids.row((id, courier)) is some(placed) { result.has(((id, courier), placed)) }
  }

  claim every i in 0..result.size {
    every j in i..result.size {
      if i < j {
        goes_before(result[i].0.1, result[i].1, result[j].0.1, result[j].1)
      }
    }
  }

  var ranked = state.bids.all().under(id).to_list()
  ranked.sort_by(((_, placed)) => (placed.bid.cost, placed.placed_at))
  ranked
}

// ## What the claims mean

// The cheaper bid goes first, then the earlier one, and then the one whose courier's name sorts
// first.
pub spec fn goes_before(courier: Name, placed: PlacedBid, rival: Name, other: PlacedBid) -> Bool {
  if placed.bid.cost != other.bid.cost { return placed.bid.cost < other.bid.cost }
  if placed.placed_at != other.placed_at { return placed.placed_at < other.placed_at }
  courier < rival
}

// This is the winner's own bid, it's valid, and it goes before every other valid bid.
pub spec fn is_cheapest(
  state: State,
  travel: TravelTimes,
  store_time: Moment,
  id: ParcelId,
  job: Job,
  winner: Name,
  bid: Bid,
) -> Bool {
  placed = state.bids.row((id, winner)) else return false
  placed.bid == bid
    and has_valid_bid(state, travel, store_time, id, job, winner)
    and every rival: Name {
      if rival != winner and has_valid_bid(state, travel, store_time, id, job, rival) {
        state.bids.row((id, rival)) is some(other) and goes_before(winner, placed, rival, other)
      }
    }
}

pub spec fn has_no_valid_bid(
  state: State,
  travel: TravelTimes,
  store_time: Moment,
  id: ParcelId,
  job: Job,
) -> Bool {
  every courier: Name {
    not has_valid_bid(state, travel, store_time, id, job, courier)
  }
}

pub spec fn has_valid_bid(
  state: State,
  travel: TravelTimes,
  store_time: Moment,
  id: ParcelId,
  job: Job,
  courier: Name,
) -> Bool {
  placed = state.bids.row((id, courier)) else return false
  route = state.routes.row(courier) else return false
  bids.is_valid(placed.bid, id, job, route, travel, store_time)
}
