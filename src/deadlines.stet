// What happens when a parcel's time comes: its bidding ends, its offer expires or it's forgotten.
//
// A change sets a deadline before it's saved, and couriers only hear of it afterwards. So a
// deadline doesn't count until its notice has gone out, and is extended if that took too long.
import ./auctions
import ./messages
import ./names { ParcelId }
import ./parcels { Offer, Parcel }
import ./promises { is_passed_on }
import ./setup { Setup }
import ./state { State }
import ./times { Now }

// Couriers may lose two seconds of their time. The rest of that is for the notice to reach them.
const max_delay = 1500ms

// Acts on a parcel whose time has come (see Parcel.due).
pub fn handle_due(edit state: State, setup: Setup, now: Now, id: ParcelId) {
  claim promises.are_kept(old state, state, setup.travel, now.store_time, :server)
  claim promises.leaves_time_to_answer(old state, state, setup, now.wall_time)
  claim if promises.is_overdue(old state, now.store_time, id) {
    is_passed_on(old state, state, setup.travel, now.store_time, id)
  }

  parcel = state.parcels.get(id) else panic("a parcel that's due is there")
  if parcel.due() is some(due) and now.store_time < due { return }  // as when the clock is set back

  match parcel.status {
    // A deadline is only acted on once it's on disk, so its notice is going out just now.
    :bidding(_) | :offered(_) if state.unsent.has(id) => start(edit state, setup, now, id)
    :bidding(_) => auctions.offer_to_next(edit state, setup, now.store_time, id, parcel)
    :offered(offer) => {
      state.notices.post(now.store_time, :courier(offer.courier), messages.expired(id, offer))
      auctions.offer_to_next(edit state, setup, now.store_time, id, parcel)
    }
    :delivered(_, _) | :canceled(_) => state.parcels.remove(id)
    :unassigned | :assigned(_) | :collected(_) => panic("that parcel has no deadline")
  }
}

// The notices up to this number have gone out.
pub fn note_sent(edit state: State, setup: Setup, now: Now, last_sent: Int) {
  claim promises.are_kept(old state, state, setup.travel, now.store_time, :server)
  claim promises.leaves_time_to_answer(old state, state, setup, now.wall_time)

  for id in state.unsent.all().keys() {
    invariant every other: ParcelId {
      is_started_or_waiting(old state, state, setup, now.wall_time, other)
    }

    if state.unsent.get(id) is some(number) and number <= last_sent {
      start(edit state, setup, now, id)
    }
  }
}

// Makes the parcel's deadline count. If it has to be extended, its notice is posted again. That one
// isn't waited for, or a disk that stays slow would keep the auction going for ever.
fn start(edit state: State, setup: Setup, now: Now, id: ParcelId) {
  proved require promises.is_unsent(state, id)
  claim identical(state, State {
    ..old state,
    parcels: state.parcels,
    unsent: state.unsent,
    notices: state.notices,
  })

  claim state.parcels.differs_only_at(old state.parcels, id)
  claim state.unsent.differs_only_at(old state.unsent, id)
  claim not promises.is_unsent(state, id)
    and is_started_or_waiting(old state, state, setup, now.wall_time, id)

  state.unsent.remove(id)
  parcel = state.parcels.get(id) else return
  match parcel.status {
    :bidding(was) if is_cut_short(was, setup.bid_time, now) => {
      deadline = now.store_time + setup.bid_time
      state.parcels.put(id, Parcel { ..parcel, status: :bidding(deadline) })
      notice = messages.auction(id, parcel.job, deadline)
      state.notices.post(now.store_time, :everyone(:courier), notice)
    }
    :offered(was) if is_cut_short(was.deadline, setup.confirm_time, now) => {
      offer = Offer { ..was, deadline: now.store_time + setup.confirm_time }
      state.parcels.put(id, Parcel { ..parcel, status: :offered(offer) })
      notice = messages.offer(id, parcel.job, offer)
      state.notices.post(now.store_time, :courier(offer.courier), notice)
    }
    else => {}
  }
}

fn is_cut_short(deadline: Moment, whole_time: Duration, now: Now) -> Bool {
  deadline <= now.store_time or deadline + max_delay < now.wall_time + whole_time
}

// ## What the claims mean

spec fn is_started_or_waiting(
  before: State,
  after: State,
  setup: Setup,
  wall_time: Moment,
  id: ParcelId,
) -> Bool {
  (after.parcels.row(id) == before.parcels.row(id) or promises.is_extended(before, after, id))
    and if after.unsent.row(id) != before.unsent.row(id) {
      not promises.is_unsent(after, id) and promises.has_time_to_answer(after, setup, wall_time, id)
    }
}
