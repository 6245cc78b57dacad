// The wording of each notice and rejection. README.md explains them.
import ./bids { Bid }
import ./names { Name, ParcelId }
import ./parcels { Job, Offer, Status, Window }
import ./rejection { Rejection }
import ./routes { Route }

pub fn rejection(reason: Rejection) -> Text { "ERR {reason.name}" }

pub fn parcel(id: ParcelId, status: Status) -> Text { "PARCEL {id} {describe_status(status)}" }

pub fn rescheduled(id: ParcelId, window: Window) -> Text {
  "RESCHEDULED {id} {window.opens} {window.closes}"
}

pub fn late(id: ParcelId, courier: Name) -> Text { "LATE {id} {courier}" }

pub fn on_time(id: ParcelId) -> Text { "ONTIME {id}" }

pub fn auction(id: ParcelId, job: Job, deadline: Moment) -> Text {
  "AUCTION {id} {describe_job(job)} {deadline}"
}

pub fn void(id: ParcelId) -> Text { "VOID {id}" }

pub fn offer(id: ParcelId, job: Job, offered: Offer) -> Text {
  Bid { route_version, cost, placement } = offered.bid
  terms = "{route_version} {cost} {placement.pickup} {placement.delivery}"
  "OFFER {id} {offered.number} {describe_job(job)} {terms} {offered.deadline}"
}

pub fn expired(id: ParcelId, offered: Offer) -> Text { "EXPIRED {id} {offered.number}" }

pub fn withdrawn(id: ParcelId, offered: Offer) -> Text { "WITHDRAWN {id} {offered.number}" }

pub fn closed(id: ParcelId) -> Text { "CLOSED {id}" }

pub fn recalled(id: ParcelId) -> Text { "RECALLED {id}" }

pub fn route(current: Route) -> Text { "ROUTE {describe_route(current)}" }

pub fn describe_route(current: Route) -> Text {
  var line = "{current.version} {current.place} {current.free_at}"
  for stop in current.stops {
    line.add(match stop.task {
      :pickup => " pickup,{stop.parcel},{stop.place}"
      :delivery(window) => " delivery,{stop.parcel},{stop.place},{window.opens},{window.closes}"
    })
  }

  line
}

pub fn describe_job(job: Job) -> Text {
  "{job.pickup} {job.destination} {job.window.opens} {job.window.closes}"
}

pub fn describe_status(status: Status) -> Text {
  match status {
    :offered(offered) => "{status.word()} {offered.courier}"
    :assigned(courier) | :collected(courier) | :delivered(courier, _) => "{status.word()} {courier}"
    :bidding(_) | :unassigned | :canceled(_) => status.word()
  }
}
