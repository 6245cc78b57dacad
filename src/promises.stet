// What's proved of every change, by comparing the State `before` it with the State `after` it. None
// of this runs.
import ./bids { Bid }
import ./commands { Change }
import ./names { Name, ParcelId, Place }
import ./parcels { Job, Offer, Parcel, Status, Window }
import ./requests { DispatcherCommand }
import ./routes { Route }
import ./setup { Setup }
import ./state { PlacedBid, State }
import ./times { Now }
import ./travel { TravelTimes }
import ./winners

// Who makes a change. The server makes its own as time passes.
pub type Actor = dispatcher | courier(Name) | server

// All the rules that hold of every write. `commands.apply` claims this, and so does each closure
// that changes.stet gives the store.
pub spec fn hold_of_write(
  before: State,
  after: State,
  setup: Setup,
  now: Now,
  change: Change,
) -> Bool {
  are_kept(before, after, setup.travel, now.store_time, change.actor())
    and (if change is :by_dispatcher(command) { is_done_for_dispatcher(before, after, command) })
    and new_windows_fit(before, after, setup.travel, now.wall_time)
    and goes_by_report_numbers(before, after, change)
    and leaves_time_to_answer(before, after, setup, now.wall_time)
}

// The rules that only depend on who makes the change, and on the store's time.
pub spec fn are_kept(
  before: State,
  after: State,
  travel: TravelTimes,
  store_time: Moment,
  actor: Actor,
) -> Bool {
  (every id: ParcelId { moves_in_order(before, after, id) })
    and (every id: ParcelId { is_won_fairly(before, after, travel, store_time, id) })
    and (every id: ParcelId { is_offered_fairly(before, after, travel, store_time, id) })
    and (every id: ParcelId {
      every courier: Name {
        bid_waits_its_turn(before, after, travel, store_time, id, courier)
      }
    })
    and (every id: ParcelId {
      every courier: Name {
        lost_turn_is_recorded(before, after, store_time, id, courier)
      }
    })
    and (every id: ParcelId { counts_go_on(before, after, id) })
    and (every id: ParcelId { deadline_waits_for_notice(before, after, actor, id) })
    and (every id: ParcelId { leaves_its_route(before, after, id) })
    and (every id: ParcelId { stays_closed_after_recall(before, after, id) })
    and (every id: ParcelId { route_takes_new_window(before, after, id) })
    and (every courier: Name { version_rises(before, after, courier) })
    and (every courier: Name { stops_stay_in_order(before, after, courier) })
    and (every id: ParcelId { is_moved_by_right(before, after, store_time, actor, id) })
    and (every courier: Name {
      actor == :courier(courier) or is_not_acted_for(before, after, courier)
    })
    and if before.routes_match_parcels() { after.routes_match_parcels() }
}

// ## Parcels and routes

// A parcel keeps its job, but for its pickup when it's taken back and its window when it's
// rescheduled. Its status only ever takes one of these steps.
spec fn moves_in_order(before: State, after: State, id: ParcelId) -> Bool {
  match (before.parcels.row(id), after.parcels.row(id)) {
    (none, none) => true
    (none, some(added)) => added.status is :bidding(_)
    (some(removed), none) => removed.status is :delivered(_, _) | :canceled(_)
    (some(was), some(is_now)) => is_now == was
      or (was.status is :unassigned | :assigned(_) | :collected(_)
        and is_now == Parcel { ..was, job: Job { ..was.job, window: is_now.job.window } })
      or (may_follow(is_now.status, was.status)
        and is_now.job.destination == was.job.destination
        and is_now.job.window == was.job.window
        and (is_now.job.pickup == was.job.pickup or is_taken_back(before, after, id)))
  }
}

spec fn may_follow(next: Status, status: Status) -> Bool {
  match status {
    :bidding(_) => next is :bidding(_) | :offered(_) | :unassigned | :canceled(_)
    :offered(offer) => next is :bidding(_) | :offered(_) | :unassigned | :canceled(_)
      or next == :assigned(offer.courier)
    :unassigned => next is :bidding(_) | :canceled(_)
    :assigned(courier) =>
      next == :collected(courier) or next is :bidding(_) | :unassigned | :canceled(_)
    :collected(courier) => (next is :delivered(deliverer, _) and deliverer == courier)
      or next is :bidding(_) | :unassigned
    :delivered(_, _) | :canceled(_) => false
  }
}

// If the parcel was won, that was before its offer's deadline and by a bid that was still valid.
// The winner's route gained just its stops, where they bid, and it meets every window.
pub spec fn is_won_fairly(
  before: State,
  after: State,
  travel: TravelTimes,
  store_time: Moment,
  id: ParcelId,
) -> Bool {
  parcel = before.parcels.row(id) else return true
  :offered(offer) = parcel.status else return true
  if after.parcels.row(id)?.owner() is none { return true }

  was = before.routes.row(offer.courier) else return false
  is_now = after.routes.row(offer.courier) else return false
  not has_run_out(before, store_time, id, offer.deadline)
    and bids.is_valid(offer.bid, id, parcel.job, was, travel, store_time)
    and is_now.place == was.place
    and is_now.free_at == was.free_at
    and routes.is_insertion(is_now.stops, was.stops, id, parcel.job, offer.bid.placement)
    and routes.keeps_every_window(travel, was.place, max(store_time, was.free_at), is_now.stops)
}

// The courier has this offer, it's still open, and its bid is still valid.
pub spec fn may_confirm(
  state: State,
  travel: TravelTimes,
  store_time: Moment,
  id: ParcelId,
  courier: Name,
  number: Int,
) -> Bool {
  parcel = state.parcels.row(id) else return false
  route = state.routes.row(courier) else return false
  parcel.status is :offered(offer)
    and offer.courier == courier
    and offer.number == number
    and not has_run_out(state, store_time, id, offer.deadline)
    and bids.is_valid(offer.bid, id, parcel.job, route, travel, store_time)
}

// The time for bids, or for a confirmation, has run out.
pub spec fn is_overdue(state: State, store_time: Moment, id: ParcelId) -> Bool {
  match state.parcels.row(id)?.status {
    some(:bidding(deadline)) => has_run_out(state, store_time, id, deadline)
    some(:offered(offer)) => has_run_out(state, store_time, id, offer.deadline)
    else => false
  }
}

// If the courier's route changed, its version went up.
spec fn version_rises(before: State, after: State, courier: Name) -> Bool {
  was = before.routes.row(courier) else return true
  after.routes.row(courier) is some(is_now) and (is_now == was or is_now.version > was.version)
}

// A route's stops only change by losing one, when its courier wins a parcel (see is_won_fairly), or
// when one is taken back (see leaves_its_route) or rescheduled (see route_takes_new_window).
spec fn stops_stay_in_order(before: State, after: State, courier: Name) -> Bool {
  was = before.routes.row(courier) else return true
  is_now = after.routes.row(courier) else return false
  is_now.stops == was.stops
    or (any i in 0..was.stops.size { is_now.stops == was.stops.without(i) })
    or has_lost_a_parcel(before, after, courier)
    or has_a_new_window(before, after, courier)
    or any id: ParcelId {
      before.parcels.row(id)?.status is some(:offered(_))
        and after.parcels.row(id)?.owner() == courier
    }
}

// ## Bids

// The parcel is taking bids from this courier, and this one is valid.
pub spec fn may_bid(
  state: State,
  travel: TravelTimes,
  store_time: Moment,
  id: ParcelId,
  courier: Name,
  bid: Bid,
) -> Bool {
  parcel = state.parcels.row(id) else return false
  route = state.routes.row(courier) else return false
  parcel.status is :bidding(deadline)
    and not has_run_out(state, store_time, id, deadline)
    and parcel.recalled_from != courier
    and bids.is_valid(bid, id, parcel.job, route, travel, store_time)
}

// A bid is only stored if it may be made, and a repeat keeps its place. It's gone if its courier's
// route changes or its auction ends, and otherwise stays until it's replaced or becomes the offer.
spec fn bid_waits_its_turn(
  before: State,
  after: State,
  travel: TravelTimes,
  store_time: Moment,
  id: ParcelId,
  courier: Name,
) -> Bool {
  was = standing_bid(before, after, id, courier)
  has_ended = has_closed(before, after, id)
  match after.bids.row((id, courier)) {
    some(placed) if was?.bid == placed.bid => placed == was and not has_ended
    some(placed) =>
      placed.placed_at == store_time and may_bid(after, travel, store_time, id, courier, placed.bid)
    none => was is none
      or has_ended
      or (after.parcels.row(id)?.status is some(:offered(offer))
        and offer.courier == courier
        and offer.bid == was?.bid)
  }
}

spec fn is_at_auction(state: State, id: ParcelId) -> Bool {
  state.parcels.row(id)?.status is some(:bidding(_) | :offered(_))
}

// The parcel's auction has ended, whether or not it has reopened.
spec fn has_closed(before: State, after: State, id: ParcelId) -> Bool {
  (is_at_auction(before, id) and not is_at_auction(after, id)) or has_reopened(before, after, id)
}

spec fn has_reopened(before: State, after: State, id: ParcelId) -> Bool {
  is_at_auction(before, id)
    and after.parcels.row(id)?.status is some(:bidding(_))
    and after.parcels.row(id) != before.parcels.row(id)
    and not is_extended(before, after, id)
}

// Unless it's taken back, a parcel only gets a new offer, reopens or becomes unassigned by being
// passed on. An offer doesn't outlast the route that it was made against.
spec fn is_offered_fairly(
  before: State,
  after: State,
  travel: TravelTimes,
  store_time: Moment,
  id: ParcelId,
) -> Bool {
  parcel = after.parcels.row(id) else return true
  if is_taken_back(before, after, id) or is_rescheduled(before, after, id) { return true }
  if parcel != before.parcels.row(id) and not is_extended(before, after, id) {
    if parcel.status is :offered(_) | :unassigned or has_reopened(before, after, id) {
      is_passed_on(before, after, travel, store_time, id)
    }
  } else if parcel.status is :offered(offer) {
    after.routes.row(offer.courier) == before.routes.row(offer.courier)
  }
}

// The courier's bid from before the change, unless the change made it void.
spec fn standing_bid(before: State, after: State, id: ParcelId, courier: Name) -> PlacedBid? {
  if after.routes.row(courier) != before.routes.row(courier) { return none }
  before.bids.row((id, courier))
}

// That bid, if it's valid.
spec fn valid_bid(
  before: State,
  after: State,
  travel: TravelTimes,
  store_time: Moment,
  id: ParcelId,
  courier: Name,
) -> PlacedBid? {
  parcel = try before.parcels.row(id)
  if not winners.has_valid_bid(before, travel, store_time, id, parcel.job, courier) { return none }
  standing_bid(before, after, id, courier)
}

// The parcel is as it was, and has just the bids that still stand and the turns that have been
// lost.
pub spec fn is_left_alone(before: State, after: State, store_time: Moment, id: ParcelId) -> Bool {
  if after.unsent.row(id) != before.unsent.row(id) { return false }
  after.parcels.row(id) == before.parcels.row(id) and every courier: Name {
    after.bids.row((id, courier)) == standing_bid(before, after, id, courier)
      and lost_turn_is_recorded(before, after, store_time, id, courier)
  }
}

// The parcel has been offered to the cheapest valid bid, and the others wait for their turn. Or no
// bid was valid, and its auction has reopened if it should, and otherwise it's unassigned.
pub spec fn is_passed_on(
  before: State,
  after: State,
  travel: TravelTimes,
  store_time: Moment,
  id: ParcelId,
) -> Bool {
  was = before.parcels.row(id) else return false
  is_now = after.parcels.row(id) else return false
  is_now.job == was.job
    and is_now.recalled_from == was.recalled_from
    and (is_now.status is :unassigned or is_unsent(after, id))
    and (every courier: Name {
      (after.lost_turns.row((id, courier)) is not none)
        == (is_now.status is :offered(_) and has_lost_turn(before, after, store_time, id, courier))
    })
    and is_now.offers_made == was.offers_made + (if is_now.status is :offered(_) { 1 } else { 0 })
    and is_now.times_reopened
      == was.times_reopened + (if is_now.status is :bidding(_) { 1 } else { 0 })
    and match is_now.status {
      :offered(offer) => valid_bid(before, after, travel, store_time, id, offer.courier)
          is some(best)
        and best.bid == offer.bid
        and offer.number == is_now.offers_made
        and after.bids.row((id, offer.courier)) is none
        and every rival: Name {
          if rival != offer.courier {
            after.bids.row((id, rival)) == standing_bid(before, after, id, rival)
              and if valid_bid(before, after, travel, store_time, id, rival) is some(other) {
                winners.goes_before(offer.courier, best, rival, other)
              }
          }
        }
      :bidding(_) | :unassigned => (is_now.status is :bidding(_))
          == is_to_reopen(before, after, travel, store_time, id)
        and every courier: Name {
          valid_bid(before, after, travel, store_time, id, courier) is none
            and after.bids.row((id, courier)) is none
        }
      else => false
    }
}

// Nothing has changed but this parcel, its bids and its lost turns.
pub spec fn touches_only(before: State, after: State, store_time: Moment, id: ParcelId) -> Bool {
  identical(after.routes, before.routes) and every other: ParcelId {
    if other != id { is_left_alone(before, after, store_time, other) }
  }
}

// Each parcel that was on offer to this courier has been passed on, and no other has changed.
pub spec fn has_lost_offers(
  before: State,
  after: State,
  travel: TravelTimes,
  store_time: Moment,
  courier: Name,
) -> Bool {
  every id: ParcelId {
    if before.parcels.row(id)?.status is some(:offered(offer)) and offer.courier == courier {
      is_passed_on(before, after, travel, store_time, id)
    } else {
      is_left_alone(before, after, store_time, id)
    }
  }
}

// ## Time to answer

// The parcel's AUCTION or OFFER isn't yet known to have gone out.
pub spec fn is_unsent(state: State, id: ParcelId) -> Bool { state.unsent.row(id) is not none }

spec fn has_run_out(state: State, store_time: Moment, id: ParcelId, deadline: Moment) -> Bool {
  deadline <= store_time and not is_unsent(state, id)
}

// The parcel's notice has just gone out, and nothing about it has changed but for a later deadline.
pub spec fn is_extended(before: State, after: State, id: ParcelId) -> Bool {
  was = before.parcels.row(id) else return false
  is_now = after.parcels.row(id) else return false
  is_unsent(before, id)
    and not is_unsent(after, id)
    and is_now == Parcel { ..was, status: is_now.status }
    and match (was.status, is_now.status) {
      (:bidding(earlier), :bidding(later)) => earlier <= later
      (:offered(earlier), :offered(later)) => earlier.deadline <= later.deadline
        and later == Offer { ..earlier, deadline: later.deadline }
      else => false
    }
}

// Each auction, reopening and offer begins as unsent, and only the server ends that. It's never
// unsent again, so it's extended once at most.
spec fn deadline_waits_for_notice(before: State, after: State, actor: Actor, id: ParcelId) -> Bool {
  if not is_at_auction(after, id) { return true }
  if is_extended(before, after, id) { return actor is :server }
  if after.parcels.row(id) != before.parcels.row(id) { return is_unsent(after, id) }
  is_unsent(after, id) == is_unsent(before, id) or (actor is :server and is_unsent(before, id))
}

// When a deadline begins to count, it leaves the whole time, less two seconds at most.
pub spec fn leaves_time_to_answer(
  before: State,
  after: State,
  setup: Setup,
  wall_time: Moment,
) -> Bool {
  every id: ParcelId {
    if is_unsent(before, id) and not is_unsent(after, id) {
      has_time_to_answer(after, setup, wall_time, id)
    }
  }
}

pub spec fn has_time_to_answer(
  state: State,
  setup: Setup,
  wall_time: Moment,
  id: ParcelId,
) -> Bool {
  match state.parcels.row(id)?.status {
    some(:bidding(deadline)) => wall_time + setup.bid_time <= deadline + 2s
    some(:offered(offer)) => wall_time + setup.confirm_time <= offer.deadline + 2s
    else => true
  }
}

// ## Reopening

// The courier has a bid waiting, or an offer that hasn't run out.
pub spec fn has_turn(state: State, store_time: Moment, id: ParcelId, courier: Name) -> Bool {
  state.bids.row((id, courier)) is not none
    or (state.parcels.row(id)?.status is some(:offered(offer))
      and offer.courier == courier
      and not has_run_out(state, store_time, id, offer.deadline))
}

// The courier had lost their turn already, or has just lost it to a change of their route.
spec fn has_lost_turn(
  before: State,
  after: State,
  store_time: Moment,
  id: ParcelId,
  courier: Name,
) -> Bool {
  before.lost_turns.row((id, courier)) is not none
    or (after.routes.row(courier) != before.routes.row(courier)
      and has_turn(before, store_time, id, courier))
}

// A lost turn is stored until its courier bids again or its auction ends, and no other is.
spec fn lost_turn_is_recorded(
  before: State,
  after: State,
  store_time: Moment,
  id: ParcelId,
  courier: Name,
) -> Bool {
  has_new_bid = after.bids.row((id, courier)) is some(placed)
    and standing_bid(before, after, id, courier) != placed
  (after.lost_turns.row((id, courier)) is not none)
    == (has_lost_turn(before, after, store_time, id, courier)
      and not has_new_bid
      and not has_closed(before, after, id))
}

// Someone has lost their turn, and the parcel is within the limits on reopening.
pub spec fn is_to_reopen(
  before: State,
  after: State,
  travel: TravelTimes,
  store_time: Moment,
  id: ParcelId,
) -> Bool {
  parcel = before.parcels.row(id) else return false
  (any courier: Name { has_lost_turn(before, after, store_time, id, courier) })
    and parcel.times_reopened < 20
    and store_time <= parcel.job.window.closes
    and travel.has(parcel.job.pickup)
    and travel.has(parcel.job.destination)
}

// An offer's number is never used again, and a dispatcher's auction starts with no reopenings.
spec fn counts_go_on(before: State, after: State, id: ParcelId) -> Bool {
  is_now = after.parcels.row(id) else return true
  is_new_auction = is_at_auction(after, id) and not is_at_auction(before, id)
  (if is_new_auction { is_now.times_reopened == 0 })
    and if before.parcels.row(id) is some(was) { was.offers_made <= is_now.offers_made }
}

// ## Taking a job back

// The courier who had the parcel assigned or collected.
spec fn carrier(state: State, id: ParcelId) -> Name? {
  :assigned(courier) | :collected(courier) = (try state.parcels.row(id)).status else return none
  courier
}

spec fn is_taken_back(before: State, after: State, id: ParcelId) -> Bool {
  carrier(before, id) is some(courier) and after.parcels.row(id)?.owner() != courier
}

pub spec fn has_lost_a_parcel(before: State, after: State, courier: Name) -> Bool {
  any id: ParcelId {
    carrier(before, id) == courier and is_taken_back(before, after, id)
  }
}

// A parcel that's taken back leaves its courier's route, whose start and other stops stay as they
// were.
spec fn leaves_its_route(before: State, after: State, id: ParcelId) -> Bool {
  courier = carrier(before, id) else return true
  if is_taken_back(before, after, id) { is_off_route(before, after, id, courier) }
}

pub spec fn is_off_route(before: State, after: State, id: ParcelId, courier: Name) -> Bool {
  was = before.routes.row(courier) else return false
  is_now = after.routes.row(courier) else return false
  is_now.version > was.version
    and is_now.place == was.place
    and is_now.free_at == was.free_at
    and is_now.stops == was.stops.filter(stop => stop.parcel != id)
}

// An auction that takes a parcel from a courier is closed to them for as long as it lasts. Any
// other is open to everyone.
spec fn stays_closed_after_recall(before: State, after: State, id: ParcelId) -> Bool {
  if not is_at_auction(after, id) { return true }
  closed_to = after.parcels.row(id)?.recalled_from
  if is_at_auction(before, id) {
    closed_to == before.parcels.row(id)?.recalled_from
  } else {
    closed_to == carrier(before, id)
  }
}

// ## Rescheduling

spec fn is_rescheduled(before: State, after: State, id: ParcelId) -> Bool {
  before.parcels.row(id) is some(was)
    and after.parcels.row(id) is some(is_now)
    and is_now.job.window != was.job.window
}

pub spec fn has_a_new_window(before: State, after: State, courier: Name) -> Bool {
  any id: ParcelId {
    carrier(before, id) == courier and is_rescheduled(before, after, id)
  }
}

// A rescheduled parcel's route keeps its start and its stops, but for that window.
spec fn route_takes_new_window(before: State, after: State, id: ParcelId) -> Bool {
  courier = carrier(before, id) else return true
  if not is_rescheduled(before, after, id) { return true }

  parcel = after.parcels.row(id) else return false
  was = before.routes.row(courier) else return false
  is_now = after.routes.row(courier) else return false
  is_now == Route { ..rescheduled_route(was, id, parcel.job.window), version: is_now.version }
}

// A rescheduled parcel isn't late, and no late delivery on its route is later than it was.
pub spec fn new_windows_fit(
  before: State,
  after: State,
  travel: TravelTimes,
  wall_time: Moment,
) -> Bool {
  every id: ParcelId {
    if is_rescheduled(before, after, id) and carrier(before, id) is some(courier) {
      before.routes.row(courier) is some(was)
        and after.routes.row(courier) is some(is_now)
        and routes.fits_new_window(travel, was, is_now, wall_time, id)
    }
  }
}

spec fn rescheduled_route(route: Route, id: ParcelId, window: Window) -> Route {
  Route { ..route, stops: routes.with_window(route.stops, id, window) }
}

// The window isn't over. The parcel is unassigned, or is on a route where it has that window
// already, or where that window fits.
pub spec fn may_reschedule(
  state: State,
  travel: TravelTimes,
  now: Now,
  id: ParcelId,
  window: Window,
) -> Bool {
  parcel = state.parcels.row(id) else return false
  now.store_time <= window.closes and match parcel.status {
    :unassigned => true
    :assigned(courier) | :collected(courier) => window == parcel.job.window
      or (state.routes.row(courier) is some(route)
        and routes.fits_new_window(
          travel,
          route,
          rescheduled_route(route, id, window),
          now.wall_time,
          id,
        ))
    else => false
  }
}

// ## Numbered reports

// A courier's highest number only changes by their own report with a higher one. Any other numbered
// report is old. It leaves the start of their route alone, and an old AT or GOING changes nothing.
pub spec fn goes_by_report_numbers(before: State, after: State, change: Change) -> Bool {
  was = before.highest_report_numbers
  is_now = after.highest_report_numbers
  :by_courier(courier, :report(report, some(number))) = change else return identical(is_now, was)
  if number > (was.row(courier) else 0) {
    return is_now.row(courier) == number and is_now.differs_only_at(was, courier)
  }

  match report {
    :arrive(_) | :set_off(_) => identical(after, before)
    :collect(_) | :deliver(_) => identical(is_now, was) and keeps_its_start(before, after, courier)
  }
}

pub spec fn keeps_its_start(before: State, after: State, courier: Name) -> Bool {
  after.routes.row(courier)?.place == before.routes.row(courier)?.place
    and after.routes.row(courier)?.free_at == before.routes.row(courier)?.free_at
}

// ## Who may do what

// A dispatcher only starts an auction, cancels a parcel, or takes one back or reschedules it, which
// ends its courier's offers. A courier only answers their own offer or carries their own parcel.
// The server only extends a deadline or acts on one that has run out, and assigns nothing. Any of
// them may reopen an auction, by passing its parcel on.
spec fn is_moved_by_right(
  before: State,
  after: State,
  store_time: Moment,
  actor: Actor,
  id: ParcelId,
) -> Bool {
  if after.parcels.row(id) == before.parcels.row(id) { return true }
  if is_extended(before, after, id) { return actor is :server }
  was = before.parcels.row(id)?.status
  is_now = after.parcels.row(id)?.status
  if is_taken_back(before, after, id) or is_rescheduled(before, after, id) {
    return actor is :dispatcher
  }

  if is_now is some(:bidding(_) | :canceled(_)) and not has_reopened(before, after, id) {
    return actor is :dispatcher
  }

  match was {
    some(:bidding(_)) => actor is :server and is_overdue(before, store_time, id)
    some(:offered(offer)) => actor == :courier(offer.courier)
      or (actor is :server
        and is_overdue(before, store_time, id)
        and is_now is not some(:assigned(_)))
      or (has_lost_a_parcel(before, after, offer.courier) and is_now is not some(:assigned(_)))
      or (has_a_new_window(before, after, offer.courier) and is_now is not some(:assigned(_)))
    some(:assigned(courier) | :collected(courier)) => actor == :courier(courier)
    some(:delivered(_, at) | :canceled(at)) => actor is :server and at + 30 * 24h <= store_time
    some(:unassigned) | none => false
  }
}

// The courier's route is as it was, unless a parcel of theirs has been taken back or rescheduled,
// and no bid has been made or changed in their name.
spec fn is_not_acted_for(before: State, after: State, courier: Name) -> Bool {
  is_route_kept = after.routes.row(courier) == before.routes.row(courier)
  is_by_dispatcher =
    has_lost_a_parcel(before, after, courier) or has_a_new_window(before, after, courier)
  (is_route_kept or is_by_dispatcher) and every id: ParcelId {
    if after.bids.row((id, courier)) is some(placed) { before.bids.row((id, courier)) == placed }
  }
}

// ## What OK means

// A submitted parcel is there as it was given, and hasn't been called off. A retried one is being
// auctioned, and a canceled one is canceled. A recalled one was that courier's, and is now taking
// bids or unassigned, to be fetched from the place that was given. No other parcel is taken back.
// A rescheduled one has the window that was given, and no other window changes.
pub spec fn is_done_for_dispatcher(
  before: State,
  after: State,
  command: DispatcherCommand,
) -> Bool {
  reschedules_only_as_asked(before, after, command) and match command {
    :submit(id, job) => takes_back_at_most(before, after, none)
      and after.parcels.row(id) is some(parcel)
      and parcel.job == job
      and parcel.status is not :canceled(_)
    :retry(id) => takes_back_at_most(before, after, none) and is_at_auction(after, id)
    :cancel(id) =>
      takes_back_at_most(before, after, id) and after.parcels.row(id)?.status is some(:canceled(_))
    :recall(id, courier, place) => takes_back_at_most(before, after, id)
      and carrier(before, id) == courier
      and before.parcels.row(id) is some(was)
      and after.parcels.row(id) is some(is_now)
      and is_now.status is :bidding(_) | :unassigned
      and is_now.job.pickup == (place else was.job.pickup)
    :reschedule(id, window) =>
      takes_back_at_most(before, after, none) and after.parcels.row(id)?.job.window == window
  }
}

spec fn reschedules_only_as_asked(before: State, after: State, command: DispatcherCommand) -> Bool {
  every id: ParcelId {
    if is_rescheduled(before, after, id) { command is :reschedule(named, _) and id == named }
  }
}

spec fn takes_back_at_most(before: State, after: State, named: ParcelId?) -> Bool {
  every id: ParcelId {
    if is_taken_back(before, after, id) { id == named }
  }
}

// The courier has the parcel, and any place is a known one. A collected parcel needs a place.
pub spec fn may_recall(
  state: State,
  travel: TravelTimes,
  id: ParcelId,
  courier: Name,
  place: Place?,
) -> Bool {
  carrier(state, id) == courier and match place {
    some(given) => travel.has(given)
    none => state.parcels.row(id)?.status is some(:assigned(_))
  }
}

// ## The harms that this rules out

// No two couriers are ever sent for one parcel.
pub proof fn no_parcel_is_on_two_routes(state: State, one: Name, other: Name, id: ParcelId) {
  require state.routes_match_parcels()
  require is_on_route(state, one, id), is_on_route(state, other, id)

  claim one == other
}

spec fn is_on_route(state: State, courier: Name, id: ParcelId) -> Bool {
  state.routes.row(courier) is some(route) and any stop in route.stops { stop.parcel == id }
}

// No courier can keep an auction going for ever. Unless a dispatcher starts it again, each step
// uses up one of its 20 reopenings, one of its bids or a notice's one extension, and no bid can be
// added once the offers begin.
pub proof fn an_auction_runs_out(
  before: State,
  after: State,
  travel: TravelTimes,
  store_time: Moment,
  actor: Actor,
  id: ParcelId,
  was: Parcel,
  is_now: Parcel,
) {
  require are_kept(before, after, travel, store_time, actor), actor is not :dispatcher
  require before.parcels.row(id) == was, after.parcels.row(id) == is_now, is_at_auction(after, id)

  claim is_now == was
    or (actor is :server and is_extended(before, after, id))
    or match is_now.status {
      :offered(offer) => is_now.times_reopened == was.times_reopened
        and before.bids.row((id, offer.courier)) is not none
        and after.bids.row((id, offer.courier)) is none
      else => was.times_reopened < is_now.times_reopened <= 20
    }

  claim if is_now.status is :offered(_) {
    every courier: Name {
      if before.bids.row((id, courier)) is none { after.bids.row((id, courier)) is none }
    }
  }
}

// A parcel that's taking bids wasn't canceled or delivered, and had no courier unless a dispatcher
// has just recalled it. If its auction has just reopened, no bid is left.
pub proof fn reopening_revives_nothing(
  before: State,
  after: State,
  travel: TravelTimes,
  store_time: Moment,
  actor: Actor,
  id: ParcelId,
  was: Parcel,
) {
  require are_kept(before, after, travel, store_time, actor)
  require before.parcels.row(id) == was, after.parcels.row(id)?.status is some(:bidding(_))

  claim was.status is not :canceled(_) | :delivered(_, _)
  claim was.owner() is none or actor is :dispatcher
  claim if has_reopened(before, after, id) {
    every courier: Name { after.bids.row((id, courier)) is none }
  }
}

// When a courier wins a parcel, their route takes every parcel that they hold, old or new, to the
// place that the dispatcher gave, inside the window that the dispatcher gave.
pub proof fn a_new_job_breaks_no_promise(
  before: State,
  after: State,
  travel: TravelTimes,
  store_time: Moment,
  actor: Actor,
  courier: Name,
  won: ParcelId,
  id: ParcelId,
  parcel: Parcel,
) {
  require before.routes_match_parcels(), are_kept(before, after, travel, store_time, actor)
  require before.parcels.row(won)?.status != :assigned(courier)
  require after.parcels.row(won)?.status == :assigned(courier)
  require after.parcels.row(id) == parcel
  require parcel.status == :assigned(courier) or parcel.status == :collected(courier)

  claim after.routes.row(courier) is some(route) and any i in 0..route.stops.size {
    route.stops[i] == routes.delivery_stop(id, parcel.job)
      and parcel.job.window.opens
        <= routes.time_after(
          travel,
          route.place,
          max(store_time, route.free_at),
          route.stops,
          i + 1,
        )
        <= parcel.job.window.closes
  }

  prove after.stops_planned(courier, id) == after.stops_owed(courier, id)

  route = after.routes.row(courier) else return
  prove route.stops.has(routes.delivery_stop(id, parcel.job))
}

// A parcel that a courier still has to deliver stays on their route, unless they deliver it or a
// dispatcher takes it back. Then it's on nobody's route, and it hasn't vanished.
pub proof fn no_parcel_is_dropped(
  before: State,
  after: State,
  travel: TravelTimes,
  store_time: Moment,
  actor: Actor,
  id: ParcelId,
  courier: Name,
) {
  require before.routes_match_parcels(), are_kept(before, after, travel, store_time, actor)
  require carrier(before, id) == courier

  claim match after.parcels.row(id)?.status {
    some(:assigned(_) | :collected(_)) => after.stops_planned(courier, id) != []
    some(:delivered(_, _)) => actor == :courier(courier)
    some(:bidding(_) | :unassigned | :canceled(_)) => actor is :dispatcher
      and every anyone: Name { after.stops_planned(anyone, id) == [] }
    some(:offered(_)) | none => false
  }
}

// A stranded van doesn't win its parcel straight back. The recall shuts it out, and it stays out
// until that auction ends, which can't be with the parcel as its own.
pub proof fn a_recalled_courier_stays_out(
  before: State,
  after: State,
  travel: TravelTimes,
  store_time: Moment,
  actor: Actor,
  id: ParcelId,
  courier: Name,
) {
  require are_kept(before, after, travel, store_time, actor)

  claim if is_at_auction(after, id)
      and (carrier(before, id) == courier or is_shut_out(before, id, courier)) {
    is_shut_out(after, id, courier)
  }

  claim if is_shut_out(before, id, courier) { carrier(after, id) != courier }
}

spec fn is_shut_out(state: State, id: ParcelId, courier: Name) -> Bool {
  parcel = state.parcels.row(id) else return false
  parcel.recalled_from == courier
    and state.bids.row((id, courier)) is none
    and match parcel.status {
      :bidding(_) => true
      :offered(offer) => offer.courier != courier
      else => false
    }
}

// A courier never drives to one window while the dispatcher sees another.
pub proof fn a_parcel_has_one_window(state: State, courier: Name, route: Route, i: Size) {
  require state.routes_match_parcels()
  require state.routes.row(courier) == route, i < route.stops.size

  claim if route.stops[i].task is :delivery(window) {
    state.parcels.row(route.stops[i].parcel)?.job.window == window
  }
}

// No courier can buy themselves time, and no window moves under a bid or an offer.
pub proof fn only_a_dispatcher_moves_a_window(
  before: State,
  after: State,
  travel: TravelTimes,
  store_time: Moment,
  actor: Actor,
  id: ParcelId,
) {
  require are_kept(before, after, travel, store_time, actor), is_rescheduled(before, after, id)

  claim actor is :dispatcher and not is_at_auction(before, id) and not is_at_auction(after, id)
}

// A new window costs no customer a delivery that was on time.
pub proof fn a_new_window_makes_none_late(
  before: State,
  after: State,
  travel: TravelTimes,
  wall_time: Moment,
  id: ParcelId,
  courier: Name,
  was: Route,
  is_now: Route,
) {
  require route_takes_new_window(before, after, id),
    new_windows_fit(before, after, travel, wall_time)
  require is_rescheduled(before, after, id), carrier(before, id) == courier
  require before.routes.row(courier) == was, after.routes.row(courier) == is_now

  claim routes.makes_none_late(travel, was, is_now, wall_time)
}
