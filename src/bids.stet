// What makes a bid valid. The server takes nothing in a bid on trust.
import ./names { ParcelId }
import ./parcels { Job }
import ./rejection { Rejection }
import ./routes { Placement, Route, Stop }
import ./timetables
import ./travel { TravelTimes }

pub const max_stops = 100

pub data Bid {
  route_version: Int,
  cost: Int,  // extra seconds on the road, which is negative if the stops make a shortcut
  placement: Placement,
}

// Returns the route's stops with the job's added, or fails with the reason that the bid isn't
// valid.
pub fn check(
  bid: Bid,
  id: ParcelId,
  job: Job,
  route: Route,
  travel: TravelTimes,
  store_time: Moment,
) -> List<Stop> {
  claim succeeds == is_valid(bid, id, job, route, travel, store_time)
  claim if succeeds { result == route.stops_with(id, job, bid.placement) }

  if bid.route_version != route.version { fail Rejection.stale_route }
  if bid.placement.delivery > route.stops.size { fail Rejection.bad_placement }
  if route.stops.size + 2 > max_stops { fail Rejection.route_full }

  stops = route.stops_with(id, job, bid.placement)
  sets_off = max(store_time, route.free_at)
  without_job = timetables.make(travel, route.place, sets_off, route.stops)
  before = without_job.driving_seconds else fail Rejection.no_travel_time
  with_job = timetables.make(travel, route.place, sets_off, stops)
  after = with_job.driving_seconds else fail Rejection.no_travel_time
  if bid.cost != after - before { fail Rejection.wrong_cost }
  if with_job.visits.any(visit => visit.is_late) { fail Rejection.misses_window }

  stops
}

// The bid was made against this very route, it states the true cost, and every window is kept.
pub spec fn is_valid(
  bid: Bid,
  id: ParcelId,
  job: Job,
  route: Route,
  travel: TravelTimes,
  store_time: Moment,
) -> Bool {
  if bid.route_version != route.version { return false }
  if not (bid.placement.delivery <= route.stops.size <= max_stops - 2) { return false }

  stops = route.stops_with(id, job, bid.placement)
  routes.is_drivable(travel, route.place, route.stops)
    and routes.total_of_legs(travel, route.place, route.stops) + bid.cost
      == routes.total_of_legs(travel, route.place, stops)
    and routes.keeps_every_window(travel, route.place, max(store_time, route.free_at), stops)
}
