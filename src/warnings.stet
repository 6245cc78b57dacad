// Tells the dispatchers which deliveries are late. Their standing warnings are the late deliveries
// in the State's forecasts.
import ./forecasts
import ./names { Name }
import ./state { State }
import ./times { Now }
import ./travel { TravelTimes }

// The couriers whose forecast has run out, or who have had none since the server started.
pub fn couriers_to_update(state: State, wall_time: Moment) -> List<Name> {
  state.routes.all().keys().filter(courier => {
    state.forecasts.read(courier, forecast => forecast.holds_at(wall_time)) != true
  })
}

pub fn update_all(edit state: State, travel: TravelTimes, now: Now) {
  claim identical(state, State { ..old state, forecasts: state.forecasts, notices: state.notices })

  for courier in couriers_to_update(state, now.wall_time) {
    update(edit state, travel, now, courier)
  }
}

// Replaces a courier's forecast, and announces what's different. A delivery that has left the route
// needs no notice, since its new status ends the warning.
pub fn update(edit state: State, travel: TravelTimes, now: Now, courier: Name) {
  claim identical(state, State { ..old state, forecasts: state.forecasts, notices: state.notices })

  route = state.routes.get(courier) else panic("only a route has a forecast")
  were_late = state.forecasts.get(courier)?.late else []
  forecast = forecasts.make(travel, route, now.wall_time)

  on_time =
    were_late.filter(id => not forecast.late.has(id) and route.stops.any(stop => stop.parcel == id))
  late = forecast.late.filter(id => not were_late.has(id))
  if not on_time.is_empty() or not late.is_empty() {
    state.notices.post_warnings(now.store_time, courier, route, on_time, late)
  }

  state.forecasts.put(courier, forecast)
}
