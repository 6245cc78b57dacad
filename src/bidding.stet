// A courier's part in an auction: bidding, and confirming or declining an offer.
import ./auctions
import ./bids { Bid }
import ./names { Name, ParcelId }
import ./promises { is_left_alone, is_passed_on }
import ./rejection { Rejection }
import ./route_changes { change_route }
import ./routes { Route }
import ./setup { Setup }
import ./state { PlacedBid, State }
import ./times { Now }

// A courier has one bid on a parcel, and a different one replaces it.
pub fn place_bid(
  edit state: State,
  setup: Setup,
  store_time: Moment,
  courier: Name,
  id: ParcelId,
  bid: Bid,
) {
  claim if succeeds {
    promises.are_kept(old state, state, setup.travel, store_time, :courier(courier))
  }

  claim succeeds == promises.may_bid(old state, setup.travel, store_time, id, courier, bid)
  claim if succeeds { state.bids.row((id, courier))?.bid == bid }

  parcel = state.parcel(id)
  :bidding(deadline) = parcel.status else fail Rejection.bidding_closed
  if not state.is_in_time(id, deadline, store_time) { fail Rejection.bidding_closed }
  if parcel.recalled_from == courier { fail Rejection.recalled }
  state.check_bid(courier, bid, id, parcel.job, setup.travel, store_time)

  if state.bids.get((id, courier))?.bid == bid { return }
  state.bids.put((id, courier), PlacedBid { bid, placed_at: store_time })
  state.lost_turns.remove((id, courier))
}

// `passed_on` isn't a failure, because the offer's ending has to be saved.
pub type Confirmation = confirmed | passed_on(Rejection)

// Gives the parcel to the courier. Time has gone by since the offer, so the bid is checked again.
// Confirming a parcel that's already theirs changes nothing.
pub fn confirm(
  edit state: State,
  setup: Setup,
  now: Now,
  courier: Name,
  id: ParcelId,
  number: Int,
) -> Confirmation {
  claim if succeeds {
    promises.are_kept(old state, state, setup.travel, now.store_time, :courier(courier))
  }

  // It's confirmed exactly when the courier has the parcel already, or may confirm it.
  claim (succeeds and result is :confirmed)
    == ((old state).parcels.row(id)?.owner() == courier
      or promises.may_confirm(old state, setup.travel, now.store_time, id, courier, number))
  claim if succeeds and result is :confirmed { state.parcels.row(id)?.owner() == courier }

  parcel = state.parcel(id)
  if parcel.owner() == courier { return :confirmed }

  offer = state.open_offer(id, courier, number, now.store_time)
  route = state.route(courier)
  stops = bids.check(offer.bid, id, parcel.job, route, setup.travel, now.store_time) catch reason {
    auctions.withdraw_offer(edit state, setup, now.store_time, id)
    return :passed_on(reason)
  }

  auctions.end_auction(edit state, now.store_time, id, parcel, :assigned(courier))
  change_route(edit state, setup, now, courier, Route { ..route, stops })

  prove promises.is_won_fairly(old state, state, setup.travel, now.store_time, id)
  prove if (old state).routes_match_parcels() {
    state.stops_planned(courier, id) == state.stops_owed(courier, id)
  }

  :confirmed
}

pub fn decline(
  edit state: State,
  setup: Setup,
  store_time: Moment,
  courier: Name,
  id: ParcelId,
  number: Int,
) {
  claim if succeeds {
    promises.are_kept(old state, state, setup.travel, store_time, :courier(courier))
  }

  claim if succeeds { is_passed_on(old state, state, setup.travel, store_time, id) }

  _ = state.open_offer(id, courier, number, store_time)
  auctions.withdraw_offer(edit state, setup, store_time, id)
}
