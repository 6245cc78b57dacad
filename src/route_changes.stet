// Every change of a route goes through here, since it voids the bids that were made against the old
// one, including those that are on offer, and can change which deliveries are late.
import ./auctions
import ./messages
import ./names { Name, ParcelId }
import ./promises { has_lost_offers, is_left_alone, is_passed_on }
import ./routes { Route }
import ./setup { Setup }
import ./state { LostTurn, State }
import ./times { Now }
import ./warnings

// Gives the courier this route, under the next version. `edited` still has the version that it
// replaces, which is 0 for their first.
pub fn change_route(edit state: State, setup: Setup, now: Now, courier: Name, take edited: Route) {
  proved require edited.version == (state.routes.row(courier)?.version else 0)
  claim state.routes.row(courier) == Route { ..edited, version: edited.version + 1 }
  claim state.routes.differs_only_at(old state.routes, courier)
  claim has_lost_offers(old state, state, setup.travel, now.store_time, courier)

  route = Route { ..edited, version: edited.version + 1 }
  state.routes.put(courier, route)
  state.notices.post_route(now.store_time, courier, route)
  record_lost_turns(edit state, now.store_time, courier)
  void_bids(edit state, now.store_time, courier)
  withdraw_offers(edit state, setup, now.store_time, courier)
  warnings.update(edit state, setup.travel, now, courier)
}

fn record_lost_turns(edit state: State, store_time: Moment, courier: Name) {
  claim identical(state, State { ..old state, lost_turns: state.lost_turns })
  claim every id: ParcelId {
    every other: Name {
      (state.lost_turns.row((id, other)) is not none)
        == ((old state).lost_turns.row((id, other)) is not none
          or (other == courier and promises.has_turn(state, store_time, id, courier)))
    }
  }

  state.set_lost_turns(state.bids.all_with_key(it => it.courier, courier).keys(), LostTurn {})

  // An offer that's past its deadline has expired, even if the server hasn't acted on that yet.
  open_offers = state.parcels.all_with_key(it => it.offered_to, courier).keys().filter(id => {
    state.parcels.get(id)?.status is some(:offered(offer))
      and state.is_in_time(id, offer.deadline, store_time)
  })

  prove every id: ParcelId {
    open_offers.has(id)
      == (state.parcels.row(id)?.status is some(:offered(offer))
        and offer.courier == courier
        and (store_time < offer.deadline or promises.is_unsent(state, id)))
  }

  state.set_lost_turns(open_offers.map(id => (id, courier)), LostTurn {})
}

fn void_bids(edit state: State, store_time: Moment, courier: Name) {
  claim identical(state, State { ..old state, bids: state.bids, notices: state.notices })
  claim every id: ParcelId {
    every other: Name {
      state.bids.row((id, other))
        == if other == courier { none } else { (old state).bids.row((id, other)) }
    }
  }

  keys = state.bids.all_with_key(it => it.courier, courier).keys()
  state.remove_bids(keys)
  for (id, _) in keys {
    state.notices.post(store_time, :courier(courier), messages.void(id))
  }
}

fn withdraw_offers(edit state: State, setup: Setup, store_time: Moment, courier: Name) {
  claim identical(state.routes, old state.routes)
  claim has_lost_offers(old state, state, setup.travel, store_time, courier)

  offered = state.parcels.all_with_key(it => it.offered_to, courier).keys()
  for done, id in offered {
    invariant every other: ParcelId {
      if offered[..done].has(other) {
        is_passed_on(old state, state, setup.travel, store_time, other)
      } else {
        is_left_alone(old state, state, store_time, other)
      }
    }

    auctions.withdraw_offer(edit state, setup, store_time, id)
  }
}
