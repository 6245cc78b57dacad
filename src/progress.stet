// What couriers report from the road.
import ./names { Name, ParcelId, Place }
import ./parcels { Parcel }
import ./promises
import ./rejection { Rejection }
import ./requests { Report, ReportNumber }
import ./route_changes { change_route }
import ./routes { Route }
import ./setup { Setup }
import ./state { State }
import ./times { Now }

// An outdated report was resent or overtaken, so it doesn't say where the courier is now.
pub type Age = current | outdated

pub fn record(
  edit state: State,
  setup: Setup,
  now: Now,
  courier: Name,
  report: Report,
  number: ReportNumber?,
) -> Age {
  claim if succeeds {
    promises.are_kept(old state, state, setup.travel, now.store_time, :courier(courier))
  }

  claim if succeeds {
    promises.goes_by_report_numbers(old state, state, :by_courier(courier, :report(report, number)))
  }

  highest = state.highest_report_numbers.get(courier) else 0
  age: Age = if number is some(given) and given <= highest { :outdated } else { :current }
  match report {
    :arrive(_) | :set_off(_) if age is :outdated => {}
    :arrive(place) => arrive(edit state, setup, now, courier, place)
    :set_off(place) => set_off(edit state, setup, now, courier, place)
    :collect(id) => collect(edit state, setup, now, courier, id, age)
    :deliver(id) => deliver(edit state, setup, now, courier, id, age)
  }

  if number is some(given) and age is :current { state.highest_report_numbers.put(courier, given) }
  age
}

// The courier is at this place now. Their first such report starts their route.
fn arrive(edit state: State, setup: Setup, now: Now, courier: Name, place: Place) {
  claim if succeeds {
    promises.are_kept(old state, state, setup.travel, now.store_time, :courier(courier))
  }

  if not setup.travel.has(place) { fail Rejection.unknown_place }
  moved = match state.routes.get(courier) {
    none => Route { version: 0, place, free_at: now.wall_time, stops: [] }
    some(route) if route.place == place and route.free_at <= now.wall_time => return
    some(route) => Route { ..route, place, free_at: now.wall_time }
  }

  change_route(edit state, setup, now, courier, moved)
}

// The courier is leaving for this place. Nobody knows where they are on the way, so their route
// starts from there, at the time that they're due.
fn set_off(edit state: State, setup: Setup, now: Now, courier: Name, place: Place) {
  claim if succeeds {
    promises.are_kept(old state, state, setup.travel, now.store_time, :courier(courier))
  }

  route = state.route(courier)
  if not setup.travel.has(place) { fail Rejection.unknown_place }
  if route.place == place { return }

  seconds = setup.travel.between(route.place, place) else fail Rejection.no_travel_time
  free_at = max(now.wall_time, route.free_at) + Duration.from_seconds(seconds)
  change_route(edit state, setup, now, courier, Route { ..route, place, free_at })
}

fn collect(edit state: State, setup: Setup, now: Now, courier: Name, id: ParcelId, age: Age) {
  claim if succeeds {
    promises.are_kept(old state, state, setup.travel, now.store_time, :courier(courier))
  }

  parcel = own_parcel(state, courier, id)
  if parcel.status is not :assigned(_) { return }
  collected = Parcel { ..parcel, status: :collected(courier) }
  finish_stop(edit state, setup, now, courier, id, collected, age)
}

fn deliver(edit state: State, setup: Setup, now: Now, courier: Name, id: ParcelId, age: Age) {
  claim if succeeds {
    promises.are_kept(old state, state, setup.travel, now.store_time, :courier(courier))
  }

  parcel = own_parcel(state, courier, id)
  if parcel.status is :delivered(_, _) { return }
  if parcel.status is not :collected(_) { fail Rejection.not_collected }
  delivered = Parcel { ..parcel, status: :delivered(courier, now.store_time) }
  finish_stop(edit state, setup, now, courier, id, delivered, age)
}

fn own_parcel(state: State, courier: Name, id: ParcelId) -> Parcel {
  parcel = state.parcel(id)
  if parcel.owner() != courier { fail Rejection.not_yours }
  parcel
}

// Saves the parcel, takes its next stop off the route, and puts the courier there unless the report
// is outdated. It has already happened, so it's recorded even if it was late, early or out of turn.
fn finish_stop(
  edit state: State,
  setup: Setup,
  now: Now,
  courier: Name,
  id: ParcelId,
  parcel: Parcel,
  age: Age,
) {
  // `change_route` only says this from after the parcel is saved. Most of the promises need it from
  // before that, and the prover would otherwise have to work it out again for each one.
  claim if succeeds {
    every other: ParcelId {
      if other != id {
        promises.is_left_alone(old state, state, now.store_time, other)
          or promises.is_passed_on(old state, state, setup.travel, now.store_time, other)
      }
    }
  }

  state.set_parcel(now.store_time, id, parcel)
  route = state.route(courier)
  var stops = copy route.stops
  place = routes.remove_next_stop(edit stops, id).place
  shortened = match age {
    :current => Route { version: route.version, place, free_at: now.wall_time, stops }
    :outdated => Route { ..route, stops }
  }

  change_route(edit state, setup, now, courier, shortened)
}
