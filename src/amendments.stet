// What a dispatcher can change about a parcel once it's submitted: canceling it, taking it back
// from its courier, or giving it a new window.
import ./auctions
import ./forecasts
import ./messages
import ./names { Name, ParcelId, Place }
import ./parcels { Job, Parcel, Window }
import ./promises { has_lost_offers, is_left_alone, is_passed_on }
import ./rejection { Rejection }
import ./route_changes { change_route }
import ./routes { Route }
import ./setup { Setup }
import ./state { State }
import ./times { Now }

pub fn cancel(edit state: State, setup: Setup, now: Now, id: ParcelId) {
  claim if succeeds {
    promises.are_kept(old state, state, setup.travel, now.store_time, :dispatcher)
      and promises.is_done_for_dispatcher(old state, state, :cancel(id))
  }

  parcel = state.parcel(id)
  match parcel.status {
    :unassigned =>
      state.set_parcel(now.store_time, id, Parcel { ..parcel, status: :canceled(now.store_time) })
    :bidding(_) =>
      auctions.end_auction(edit state, now.store_time, id, parcel, :canceled(now.store_time))
    :offered(offer) => {
      state.notices.post(now.store_time, :courier(offer.courier), messages.withdrawn(id, offer))
      auctions.end_auction(edit state, now.store_time, id, parcel, :canceled(now.store_time))
    }
    :assigned(courier) => {
      take_off_route(edit state, setup, now, id, courier)
      state.set_parcel(now.store_time, id, Parcel { ..parcel, status: :canceled(now.store_time) })
    }
    :collected(_) | :delivered(_, _) => fail Rejection.has_courier
    :canceled(_) => {}
  }
}

// Takes a parcel from its courier, and auctions it again. `place` is where it can now be fetched.
pub fn recall(
  edit state: State,
  setup: Setup,
  now: Now,
  id: ParcelId,
  courier: Name,
  place: Place?,
) {
  claim succeeds == promises.may_recall(old state, setup.travel, id, courier, place)
  claim if succeeds {
    promises.are_kept(old state, state, setup.travel, now.store_time, :dispatcher)
  }

  claim if succeeds {
    promises.is_done_for_dispatcher(old state, state, :recall(id, courier, place))
  }

  parcel = state.parcel(id)
  if parcel.carrier() != courier { fail Rejection.not_theirs }
  if place is some(given) and not setup.travel.has(given) { fail Rejection.unknown_place }
  if place is none and parcel.status is :collected(_) { fail Rejection.collected }

  take_off_route(edit state, setup, now, id, courier)
  job = Job { ..parcel.job, pickup: place else parcel.job.pickup }
  recalled = Parcel { ..parcel, job, status: :unassigned, recalled_from: courier }
  auctions.open_auction(edit state, setup, now.store_time, id, recalled) catch _ {
    state.set_parcel(now.store_time, id, recalled)
  }

  prove promises.has_lost_a_parcel(old state, state, courier)
}

fn take_off_route(edit state: State, setup: Setup, now: Now, id: ParcelId, courier: Name) {
  claim promises.is_off_route(old state, state, id, courier)
  claim every other: ParcelId {
    state.stops_planned(courier, other)
      == if other == id { [] } else { (old state).stops_planned(courier, other) }
  }

  claim state.routes.differs_only_at(old state.routes, courier)
  claim has_lost_offers(old state, state, setup.travel, now.store_time, courier)

  route = state.routes.get(courier) else panic("a parcel's courier has a route")
  stops = routes.without_parcel(route.stops, id)
  state.notices.post(now.store_time, :courier(courier), messages.recalled(id))
  change_route(edit state, setup, now, courier, Route { ..route, stops })
}

// Giving a parcel the window that it has changes nothing, so it's safe after a lost reply.
pub fn reschedule(edit state: State, setup: Setup, now: Now, id: ParcelId, window: Window) {
  claim succeeds == promises.may_reschedule(old state, setup.travel, now, id, window)
  claim if succeeds {
    promises.are_kept(old state, state, setup.travel, now.store_time, :dispatcher)
  }

  claim if succeeds {
    promises.new_windows_fit(old state, state, setup.travel, now.wall_time)
  }

  claim if succeeds {
    promises.is_done_for_dispatcher(old state, state, :reschedule(id, window))
  }

  parcel = state.parcel(id)
  match parcel.status {
    :unassigned | :assigned(_) | :collected(_) => {}
    :bidding(_) | :offered(_) => fail Rejection.at_auction
    :delivered(_, _) => fail Rejection.delivered
    :canceled(_) => fail Rejection.canceled
  }

  if window.closes < now.store_time { fail Rejection.misses_window }
  if window == parcel.job.window { return }

  state.parcels.put(id, Parcel { ..parcel, job: Job { ..parcel.job, window } })
  state.notices.post(now.store_time, :everyone(:dispatcher), messages.rescheduled(id, window))

  courier = parcel.carrier() else return
  route = state.routes.get(courier) else panic("a parcel's courier has a route")
  rescheduled = Route { ..route, stops: routes.with_window(route.stops, id, window) }
  if not forecasts.fits_new_window(setup.travel, route, rescheduled, now.wall_time, id) {
    fail Rejection.misses_window
  }

  change_route(edit state, setup, now, courier, rescheduled)

  prove promises.has_a_new_window(old state, state, courier)
}
