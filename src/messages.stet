// The wording of each notice. README.md explains them.
import ./routes { Route }

pub fn route(current: Route) -> Text {
  var line = "ROUTE {current.version} {current.place} {current.free_at}"
  for stop in current.stops {
    line.add(match stop.task {
      :pickup => " pickup,{stop.parcel},{stop.place}"
      :delivery(window) => " delivery,{stop.parcel},{stop.place},{window.opens},{window.closes}"
    })
  }

  line
}
