// The wording of each notice. README.md explains them.
import ./names { ParcelId }
import ./parcels { Job, Status }
import ./routes { Route }

pub fn parcel(id: ParcelId, status: Status) -> Text { "PARCEL {id} {status.word()}" }

pub fn auction(id: ParcelId, job: Job, deadline: Moment) -> Text {
  "AUCTION {id} {job.pickup} {job.destination} {job.window.opens} {job.window.closes} {deadline}"
}

pub fn void(id: ParcelId) -> Text { "VOID {id}" }

pub fn route(current: Route) -> Text {
  var line = "ROUTE {current.version} {current.place} {current.free_at}"
  for stop in current.stops {
    line.add(match stop.task {
      :pickup => " pickup,{stop.parcel},{stop.place}"
      :delivery(window) => " delivery,{stop.parcel},{stop.place},{window.opens},{window.closes}"
    })
  }

  line
}
