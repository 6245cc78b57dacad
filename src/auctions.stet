// Opens a parcel's auction, offers the parcel to one bid after another, and reopens or ends it.
import ./messages
import ./names { Name, ParcelId }
import ./parcels { Job, Offer, Parcel, Status }
import ./promises { is_passed_on, touches_only }
import ./rejection { Rejection }
import ./setup { Setup }
import ./state { State }
import ./travel { TravelTimes }
import ./winners

pub const max_auctions = 1_000
const max_reopenings = 20

// Submitting the same parcel again changes nothing, so it's safe after a lost reply.
pub fn submit(edit state: State, setup: Setup, store_time: Moment, id: ParcelId, job: Job) {
  if state.parcels.get(id) is some(known) {
    if known.job != job { fail Rejection.id_in_use }
    if known.status is :canceled(_) { fail Rejection.canceled }
    return
  }

  open_auction(edit state, setup, store_time, id, Parcel { job, status: :unassigned })
}

// Auctions an unassigned parcel again. It does nothing to one that's being auctioned.
pub fn retry(edit state: State, setup: Setup, store_time: Moment, id: ParcelId) {
  parcel = state.parcel(id)
  match parcel.status {
    :unassigned =>
      open_auction(edit state, setup, store_time, id, Parcel { ..parcel, recalled_from: none })
    :bidding(_) | :offered(_) => {}
    :assigned(_) | :collected(_) | :delivered(_, _) => fail Rejection.has_courier
    :canceled(_) => fail Rejection.canceled
  }
}

pub fn open_auction(
  edit state: State,
  setup: Setup,
  store_time: Moment,
  id: ParcelId,
  parcel: Parcel,
) {
  claim if fails { identical(state, old state) }
  claim identical(state, State {
    ..old state,
    parcels: state.parcels,
    unsent: state.unsent,
    notices: state.notices,
  })

  claim state.parcels.differs_only_at(old state.parcels, id)
  claim state.unsent.differs_only_at(old state.unsent, id)
  claim if succeeds { promises.is_unsent(state, id) }
  claim if succeeds {
    state.parcels.row(id)
      == Parcel { ..parcel, status: :bidding(store_time + setup.bid_time), times_reopened: 0 }
  }

  job = parcel.job
  if reason_not_to_auction(job, setup.travel, store_time) is some(reason) { fail reason }
  if state.auction_count() >= max_auctions { fail Rejection.too_many_auctions }

  deadline = store_time + setup.bid_time
  opened = Parcel { ..parcel, status: :bidding(deadline), times_reopened: 0 }
  state.set_parcel(store_time, id, opened)
  state.announce(store_time, id, :everyone(:courier), messages.auction(id, job, deadline))
}

fn reason_not_to_auction(job: Job, travel: TravelTimes, store_time: Moment) -> Rejection? {
  if not travel.has(job.pickup) or not travel.has(job.destination) { return :unknown_place }
  if job.window.closes < store_time { return :misses_window }
  none
}

pub fn withdraw_offer(edit state: State, setup: Setup, store_time: Moment, id: ParcelId) {
  claim touches_only(old state, state, store_time, id)
  claim is_passed_on(old state, state, setup.travel, store_time, id)
  claim (old state).parcels.row(id)?.status is some(:offered(_))

  parcel = state.parcels.get(id) else panic("a parcel that's on offer is there")
  :offered(offer) = parcel.status else panic("the parcel is on offer")
  state.notices.post(store_time, :courier(offer.courier), messages.withdrawn(id, offer))
  offer_to_next(edit state, setup, store_time, id, parcel)
}

// Offers the parcel to the best valid bid that hasn't had its turn, if there is one.
pub fn offer_to_next(
  edit state: State,
  setup: Setup,
  store_time: Moment,
  id: ParcelId,
  parcel: Parcel,
) {
  proved require state.parcels.row(id) == parcel
  claim touches_only(old state, state, store_time, id)
  claim is_passed_on(old state, state, setup.travel, store_time, id)

  winner = winners.choose(state, setup.travel, store_time, id, parcel.job)
    else return reopen_or_give_up(edit state, setup, store_time, id, parcel)

  number = parcel.offers_made + 1
  offer = Offer {
    number,
    courier: winner.courier,
    bid: winner.bid,
    deadline: store_time + setup.confirm_time,
  }

  state.bids.remove((id, winner.courier))
  offered = Parcel { ..parcel, status: :offered(offer), offers_made: number }
  state.set_parcel(store_time, id, offered)
  state.announce(store_time, id, :courier(winner.courier), messages.offer(id, parcel.job, offer))
}

fn reopen_or_give_up(
  edit state: State,
  setup: Setup,
  store_time: Moment,
  id: ParcelId,
  parcel: Parcel,
) {
  proved require state.parcels.row(id) == parcel

  if not should_reopen(state, setup.travel, store_time, id, parcel) {
    return end_auction(edit state, store_time, id, parcel, :unassigned)
  }

  deadline = store_time + setup.bid_time
  reopened = Parcel { ..parcel, times_reopened: parcel.times_reopened + 1 }
  end_auction(edit state, store_time, id, reopened, :bidding(deadline))
  state.announce(store_time, id, :everyone(:courier), messages.auction(id, parcel.job, deadline))
}

fn should_reopen(
  state: State,
  travel: TravelTimes,
  store_time: Moment,
  id: ParcelId,
  parcel: Parcel,
) -> Bool {
  proved require state.parcels.row(id) == parcel
  claim result == promises.is_to_reopen(state, state, travel, store_time, id)

  state.lost_turns.count_under(id) > 0
    and parcel.times_reopened < max_reopenings
    and reason_not_to_auction(parcel.job, travel, store_time) is none
}

// No bid or lost turn outlasts its auction, even if the new status opens another.
pub fn end_auction(
  edit state: State,
  store_time: Moment,
  id: ParcelId,
  parcel: Parcel,
  status: Status,
) {
  claim touches_only(old state, state, store_time, id)
  claim state.parcels.row(id) == Parcel { ..parcel, status }
  claim identical(state.unsent, old state.unsent)
  claim every courier: Name {
    state.bids.row((id, courier)) is none and state.lost_turns.row((id, courier)) is none
  }

  state.remove_bids(state.bids.all().under(id).keys())
  state.set_lost_turns(state.lost_turns.all().under(id).keys(), none)
  state.set_parcel(store_time, id, Parcel { ..parcel, status })
  state.notices.post(store_time, :everyone(:courier), messages.closed(id))
}
