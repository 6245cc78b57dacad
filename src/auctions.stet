// Takes a parcel from its submission to a courier. Each function edits a draft of the State, which
// is discarded if it fails.
import ./bids { Bid }
import ./deadlines
import ./messages
import ./names { Name, ParcelId }
import ./parcels { Job, Offer, Parcel, Status }
import ./promises { has_lost_offers, is_left_alone, is_passed_on, touches_only }
import ./rejection { Rejection }
import ./routes { Route }
import ./setup { Setup }
import ./state { LostTurn, PlacedBid, State }
import ./times { Now }
import ./travel { TravelTimes }
import ./warnings
import ./winners

pub const max_auctions = 1_000
const max_reopenings = 20

// Submitting the same parcel again changes nothing, so it's safe after a lost reply.
pub fn submit(edit state: State, setup: Setup, store_time: Moment, id: ParcelId, job: Job) {
  if state.parcels.get(id) is some(known) {
    if known.job != job { fail Rejection.id_in_use }
    if known.status is :canceled(_) { fail Rejection.canceled }
    return
  }

  open_auction(edit state, setup, store_time, id, Parcel { job, status: :unassigned })
}

// Auctions an unassigned parcel again. It does nothing to one that's being auctioned.
pub fn retry(edit state: State, setup: Setup, store_time: Moment, id: ParcelId) {
  parcel = state.parcel(id)
  match parcel.status {
    :unassigned =>
      open_auction(edit state, setup, store_time, id, Parcel { ..parcel, recalled_from: none })
    :bidding(_) | :offered(_) => {}
    :assigned(_) | :collected(_) | :delivered(_, _) => fail Rejection.has_courier
    :canceled(_) => fail Rejection.canceled
  }
}

pub fn open_auction(
  edit state: State,
  setup: Setup,
  store_time: Moment,
  id: ParcelId,
  parcel: Parcel,
) {
  claim if fails { identical(state, old state) }
  claim identical(state, State {
    ..old state,
    parcels: state.parcels,
    unsent: state.unsent,
    notices: state.notices,
  })

  claim state.parcels.differs_only_at(old state.parcels, id)
  claim state.unsent.differs_only_at(old state.unsent, id)
  claim if succeeds { promises.is_unsent(state, id) }
  claim if succeeds {
    state.parcels.row(id)
      == Parcel { ..parcel, status: :bidding(store_time + setup.bid_time), times_reopened: 0 }
  }

  job = parcel.job
  if reason_not_to_auction(job, setup.travel, store_time) is some(reason) { fail reason }
  if state.auction_count() >= max_auctions { fail Rejection.too_many_auctions }

  deadline = store_time + setup.bid_time
  opened = Parcel { ..parcel, status: :bidding(deadline), times_reopened: 0 }
  state.set_parcel(store_time, id, opened)
  state.announce(store_time, id, :everyone(:courier), messages.auction(id, job, deadline))
}

fn reason_not_to_auction(job: Job, travel: TravelTimes, store_time: Moment) -> Rejection? {
  if not travel.has(job.pickup) or not travel.has(job.destination) { return :unknown_place }
  if job.window.closes < store_time { return :misses_window }
  none
}

// A courier has one bid on a parcel, and a different one replaces it.
pub fn place_bid(
  edit state: State,
  setup: Setup,
  store_time: Moment,
  courier: Name,
  id: ParcelId,
  bid: Bid,
) {
  claim if succeeds {
    promises.are_kept(old state, state, setup.travel, store_time, :courier(courier))
  }

  claim succeeds == promises.may_bid(old state, setup.travel, store_time, id, courier, bid)
  claim if succeeds { state.bids.row((id, courier))?.bid == bid }

  parcel = state.parcel(id)
  :bidding(deadline) = parcel.status else fail Rejection.bidding_closed
  if not state.is_in_time(id, deadline, store_time) { fail Rejection.bidding_closed }
  if parcel.recalled_from == courier { fail Rejection.recalled }
  _ = bids.check(bid, id, parcel.job, state.route(courier), setup.travel, store_time)

  if state.bids.get((id, courier))?.bid == bid { return }
  state.bids.put((id, courier), PlacedBid { bid, placed_at: store_time })
  state.lost_turns.remove((id, courier))
}

// `passed_on` isn't a failure, because the offer's ending has to be saved.
pub type Confirmation = confirmed | passed_on(Rejection)

// Gives the parcel to the courier. Time has gone by since the offer, so the bid is checked again.
// Confirming a parcel that's already theirs changes nothing.
pub fn confirm(
  edit state: State,
  setup: Setup,
  now: Now,
  courier: Name,
  id: ParcelId,
  number: Int,
) -> Confirmation {
  claim if succeeds {
    promises.are_kept(old state, state, setup.travel, now.store_time, :courier(courier))
  }

  // It's confirmed exactly when the courier has the parcel already, or may confirm it.
  claim (succeeds and result is :confirmed)
    == ((old state).parcels.row(id)?.owner() == courier
      or promises.may_confirm(old state, setup.travel, now.store_time, id, courier, number))
  claim if succeeds and result is :confirmed { state.parcels.row(id)?.owner() == courier }

  parcel = state.parcel(id)
  if parcel.owner() == courier { return :confirmed }

  offer = state.open_offer(id, courier, number, now.store_time)
  route = state.route(courier)
  stops = bids.check(offer.bid, id, parcel.job, route, setup.travel, now.store_time) catch reason {
    withdraw_offer(edit state, setup, now.store_time, id)
    return :passed_on(reason)
  }

  end_auction(edit state, now.store_time, id, parcel, :assigned(courier))
  change_route(edit state, setup, now, courier, Route {
    ..route,
    version: route.version + 1,
    stops,
  })

  prove every other: ParcelId {
    if other != id {
      is_left_alone(old state, state, now.store_time, other)
        or is_passed_on(old state, state, setup.travel, now.store_time, other)
    }
  }

  prove promises.is_won_fairly(old state, state, setup.travel, now.store_time, id)
  prove if (old state).routes_match_parcels() {
    state.stops_planned(courier, id) == state.stops_owed(courier, id)
  }

  :confirmed
}

pub fn decline(
  edit state: State,
  setup: Setup,
  store_time: Moment,
  courier: Name,
  id: ParcelId,
  number: Int,
) {
  claim if succeeds {
    promises.are_kept(old state, state, setup.travel, store_time, :courier(courier))
  }

  claim if succeeds { is_passed_on(old state, state, setup.travel, store_time, id) }

  _ = state.open_offer(id, courier, number, store_time)
  withdraw_offer(edit state, setup, store_time, id)
}

fn withdraw_offer(edit state: State, setup: Setup, store_time: Moment, id: ParcelId) {
  claim touches_only(old state, state, store_time, id)
  claim is_passed_on(old state, state, setup.travel, store_time, id)
  claim (old state).parcels.row(id)?.status is some(:offered(_))

  parcel = state.parcels.get(id) else panic("a parcel that's on offer is there")
  :offered(offer) = parcel.status else panic("the parcel is on offer")
  state.notices.post(store_time, :courier(offer.courier), messages.withdrawn(id, offer))
  offer_to_next(edit state, setup, store_time, id, parcel)
}

// Acts on a parcel whose time has come (see Parcel.due).
pub fn handle_due(edit state: State, setup: Setup, now: Now, id: ParcelId) {
  claim promises.are_kept(old state, state, setup.travel, now.store_time, :server)
  claim promises.leaves_time_to_answer(old state, state, setup, now.wall_time)
  claim if promises.is_overdue(old state, now.store_time, id) {
    is_passed_on(old state, state, setup.travel, now.store_time, id)
  }

  parcel = state.parcels.get(id) else panic("a parcel that's due is there")
  if parcel.due() is some(due) and now.store_time < due { return }  // as when the clock is set back

  match parcel.status {
    // A deadline is only acted on once it's on disk, so its notice is going out just now.
    :bidding(_) | :offered(_) if state.unsent.has(id) => deadlines.start(edit state, setup, now, id)
    :bidding(_) => offer_to_next(edit state, setup, now.store_time, id, parcel)
    :offered(offer) => {
      state.notices.post(now.store_time, :courier(offer.courier), messages.expired(id, offer))
      offer_to_next(edit state, setup, now.store_time, id, parcel)
    }
    :delivered(_, _) | :canceled(_) => state.parcels.remove(id)
    :unassigned | :assigned(_) | :collected(_) => panic("that parcel has no deadline")
  }
}

// Offers the parcel to the best valid bid that hasn't had its turn, if there is one.
fn offer_to_next(
  edit state: State,
  setup: Setup,
  store_time: Moment,
  id: ParcelId,
  parcel: Parcel,
) {
  proved require state.parcels.row(id) == parcel
  claim touches_only(old state, state, store_time, id)
  claim is_passed_on(old state, state, setup.travel, store_time, id)

  winner = winners.choose(state, setup.travel, store_time, id, parcel.job)
    else return reopen_or_give_up(edit state, setup, store_time, id, parcel)

  number = parcel.offers_made + 1
  offer = Offer {
    number,
    courier: winner.courier,
    bid: winner.bid,
    deadline: store_time + setup.confirm_time,
  }

  state.bids.remove((id, winner.courier))
  offered = Parcel { ..parcel, status: :offered(offer), offers_made: number }
  state.set_parcel(store_time, id, offered)
  state.announce(store_time, id, :courier(winner.courier), messages.offer(id, parcel.job, offer))
}

fn reopen_or_give_up(
  edit state: State,
  setup: Setup,
  store_time: Moment,
  id: ParcelId,
  parcel: Parcel,
) {
  proved require state.parcels.row(id) == parcel

  if not should_reopen(state, setup.travel, store_time, id, parcel) {
    return end_auction(edit state, store_time, id, parcel, :unassigned)
  }

  deadline = store_time + setup.bid_time
  reopened = Parcel { ..parcel, times_reopened: parcel.times_reopened + 1 }
  end_auction(edit state, store_time, id, reopened, :bidding(deadline))
  state.announce(store_time, id, :everyone(:courier), messages.auction(id, parcel.job, deadline))
}

fn should_reopen(
  state: State,
  travel: TravelTimes,
  store_time: Moment,
  id: ParcelId,
  parcel: Parcel,
) -> Bool {
  proved require state.parcels.row(id) == parcel
  claim result == promises.is_to_reopen(state, state, travel, store_time, id)

  state.lost_turns.count_under(id) > 0
    and parcel.times_reopened < max_reopenings
    and reason_not_to_auction(parcel.job, travel, store_time) is none
}

// No bid or lost turn outlasts its auction, even if the new status opens another.
pub fn end_auction(
  edit state: State,
  store_time: Moment,
  id: ParcelId,
  parcel: Parcel,
  status: Status,
) {
  claim touches_only(old state, state, store_time, id)
  claim state.parcels.row(id) == Parcel { ..parcel, status }
  claim identical(state.unsent, old state.unsent)
  claim every courier: Name {
    state.bids.row((id, courier)) is none and state.lost_turns.row((id, courier)) is none
  }

  remove_bids(edit state, state.bids.all().under(id).keys())
  set_lost_turns(edit state, state.lost_turns.all().under(id).keys(), none)
  state.set_parcel(store_time, id, Parcel { ..parcel, status })
  state.notices.post(store_time, :everyone(:courier), messages.closed(id))
}

// Every change of a route goes through here, since it voids the bids that were made against the old
// one, including those that are on offer, and can change which deliveries are late.
pub fn change_route(edit state: State, setup: Setup, now: Now, courier: Name, route: Route) {
  proved require state.routes.row(courier) != route
  claim state.routes.row(courier) == route
  claim state.routes.differs_only_at(old state.routes, courier)
  claim has_lost_offers(old state, state, setup.travel, now.store_time, courier)

  state.routes.put(courier, route)
  state.notices.post_route(now.store_time, courier, route)
  record_lost_turns(edit state, now.store_time, courier)
  void_bids(edit state, now.store_time, courier)
  withdraw_offers(edit state, setup, now.store_time, courier)
  warnings.update(edit state, setup.travel, now, courier)
}

fn record_lost_turns(edit state: State, store_time: Moment, courier: Name) {
  claim identical(state, State { ..old state, lost_turns: state.lost_turns })
  claim every id: ParcelId {
    every other: Name {
      (state.lost_turns.row((id, other)) is not none)
        == ((old state).lost_turns.row((id, other)) is not none
          or (other == courier and promises.has_turn(state, store_time, id, courier)))
    }
  }

  set_lost_turns(edit state, state.bids.all_with_key(it => it.courier, courier).keys(), LostTurn {})

  // An offer that's past its deadline has expired, even if the server hasn't acted on that yet.
  open_offers = state.parcels.all_with_key(it => it.offered_to, courier).keys().filter(id => {
    state.parcels.get(id)?.status is some(:offered(offer))
      and state.is_in_time(id, offer.deadline, store_time)
  })

  prove every id: ParcelId {
    open_offers.has(id)
      == (state.parcels.row(id)?.status is some(:offered(offer))
        and offer.courier == courier
        and (store_time < offer.deadline or promises.is_unsent(state, id)))
  }

  set_lost_turns(edit state, open_offers.map(id => (id, courier)), LostTurn {})
}

fn set_lost_turns(edit state: State, keys: [(ParcelId, Name)], row: LostTurn?) {
  claim identical(state, State { ..old state, lost_turns: state.lost_turns })
  claim every key: (ParcelId, Name) {
    state.lost_turns.row(key) == if keys.has(key) { row } else { (old state).lost_turns.row(key) }
  }

  for key in keys {
    if row is some(lost) { state.lost_turns.put(key, lost) } else { state.lost_turns.remove(key) }
  }
}

fn void_bids(edit state: State, store_time: Moment, courier: Name) {
  claim identical(state, State { ..old state, bids: state.bids, notices: state.notices })
  claim every id: ParcelId {
    every other: Name {
      state.bids.row((id, other))
        == if other == courier { none } else { (old state).bids.row((id, other)) }
    }
  }

  keys = state.bids.all_with_key(it => it.courier, courier).keys()
  remove_bids(edit state, keys)
  for (id, _) in keys {
    state.notices.post(store_time, :courier(courier), messages.void(id))
  }
}

fn remove_bids(edit state: State, keys: [(ParcelId, Name)]) {
  claim identical(state, State { ..old state, bids: state.bids })
  claim every key: (ParcelId, Name) {
    state.bids.row(key) == if keys.has(key) { none } else { (old state).bids.row(key) }
  }

  for key in keys { state.bids.remove(key) }
}

fn withdraw_offers(edit state: State, setup: Setup, store_time: Moment, courier: Name) {
  claim identical(state.routes, old state.routes)
  claim has_lost_offers(old state, state, setup.travel, store_time, courier)

  offered = state.parcels.all_with_key(it => it.offered_to, courier).keys()
  for done, id in offered {
    invariant every other: ParcelId {
      if offered[..done].has(other) {
        is_passed_on(old state, state, setup.travel, store_time, other)
      } else {
        is_left_alone(old state, state, store_time, other)
      }
    }

    withdraw_offer(edit state, setup, store_time, id)
  }
}
