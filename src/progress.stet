// What couriers report from the road. Repeating a report changes nothing.
import ./auctions
import ./names { Name, Place }
import ./rejection { Rejection }
import ./routes { Route }
import ./setup { Setup }
import ./state { State }

// The courier is at this place now. Their first such report starts their route.
pub fn arrive(edit state: State, setup: Setup, now: Moment, courier: Name, place: Place) {
  if not setup.travel.has(place) { fail Rejection.unknown_place }
  moved = match state.routes.get(courier) {
    none => Route { version: 1, place, free_at: now, stops: [] }
    some(route) if route.place == place and route.free_at <= now => return
    some(route) => Route { ..route, version: route.version + 1, place, free_at: now }
  }

  auctions.change_route(edit state, setup, now, courier, moved)
}

// The courier is leaving for this place. Nobody knows where they are on the way, so their route
// starts from there, at the time that they're due.
pub fn set_off(edit state: State, setup: Setup, now: Moment, courier: Name, place: Place) {
  route = state.route(courier)
  if not setup.travel.has(place) { fail Rejection.unknown_place }
  if route.place == place { return }

  seconds = setup.travel.between(route.place, place) else fail Rejection.no_travel_time
  free_at = max(now, route.free_at) + Duration.from_seconds(seconds)
  moved = Route { ..route, version: route.version + 1, place, free_at }
  auctions.change_route(edit state, setup, now, courier, moved)
}
