// Takes a parcel from its submission to a courier. Each function edits a draft of the State, which
// is discarded if it fails.
import ./bids { Bid }
import ./messages
import ./names { Name, ParcelId }
import ./parcels { Job, Parcel }
import ./rejection { Rejection }
import ./routes { Route }
import ./setup { Setup }
import ./state { PlacedBid, State }

const max_auctions = 1_000

// Submitting the same parcel again changes nothing, so it's safe after a lost reply.
pub fn submit(edit state: State, setup: Setup, now: Moment, id: ParcelId, job: Job) {
  if state.parcels.get(id) is some(known) {
    if known.job != job { fail Rejection.id_in_use }
    return
  }

  if not setup.travel.has(job.pickup) or not setup.travel.has(job.destination) {
    fail Rejection.unknown_place
  }

  if job.window.closes < now { fail Rejection.misses_window }
  if state.auction_count() >= max_auctions { fail Rejection.too_many_auctions }

  deadline = now + setup.bid_time
  state.set_parcel(id, Parcel { job, status: :bidding(deadline) })
  state.notices.post(:everyone(:courier), messages.auction(id, job, deadline))
}

// A courier has one bid on a parcel, and a different one replaces it.
pub fn place_bid(
  edit state: State,
  setup: Setup,
  now: Moment,
  courier: Name,
  id: ParcelId,
  bid: Bid,
) {
  parcel = state.parcel(id)
  if not (parcel.status is :bidding(deadline) and now < deadline) { fail Rejection.bidding_closed }
  _ = bids.check(bid, id, parcel.job, state.route(courier), setup.travel, now)

  if state.bids.get((id, courier))?.bid == bid { return }
  state.bids.put((id, courier), PlacedBid { bid, placed_at: now })
}

// Every change of a route goes through here, since it voids the bids that were made against the old
// one.
pub fn change_route(edit state: State, courier: Name, route: Route) {
  state.routes.put(courier, route)
  state.notices.post(:courier(courier), messages.route(route))
  for key in state.bids.all_with_key(it => it.courier, courier).keys() {
    state.bids.remove(key)
    state.notices.post(:courier(courier), messages.void(key.0))
  }
}
