// A courier's route, and the ways to change its stops. The spec functions at the end define its
// times, which timetables.stet works out.
import ./names { ParcelId, Place }
import ./parcels { Job, Window }
import ./travel { TravelTimes }

pub type Task = pickup | delivery(Window)

pub data Stop { parcel: ParcelId, place: Place, task: Task }

pub data Route {
  version: Int,     // goes up with every change
  place: Place,     // where the courier is, or is on the way to
  free_at: Moment,  // the wall time when they got there, or will
  stops: List<Stop>,
}

// Where a job's stops go. Each number counts the route's present stops that come before the new
// one.
pub data Placement { pickup: Size, delivery: Size } where pickup <= delivery

// Returns the route's stops with the job's two among them.
pub fn Route.stops_with(self, id: ParcelId, job: Job, placement: Placement) -> List<Stop> {
  require placement.delivery <= @stops.size
  claim never panics
  claim is_insertion(result, @stops, id, job, placement)
  claim every other: ParcelId {
    if other != id { stops_for(result, other) == stops_for(@stops, other) }
  }

  claim if stops_for(@stops, id) == [] {
    stops_for(result, id) == [pickup_stop(id, job), delivery_stop(id, job)]
  }

  @stops[..placement.pickup]
    + [Stop { parcel: id, place: job.pickup, task: :pickup }]
    + @stops[placement.pickup..placement.delivery]
    + [Stop { parcel: id, place: job.destination, task: :delivery(job.window) }]
    + @stops[placement.delivery..]
}

// Takes a parcel's next stop off a list, and returns it.
pub fn remove_next_stop(edit stops: List<Stop>, id: ParcelId) -> Stop {
  claim any i in 0..(old stops).size { stops == (old stops).without(i) }
  claim stops_for(old stops, id) == [result] + stops_for(stops, id)
  claim every other: ParcelId {
    if other != id { stops_for(stops, other) == stops_for(old stops, other) }
  }

  index = stops.find_where(stop => stop.parcel == id) else panic("an owner's route has the stop")
  stops.remove(index)
}

pub fn without_parcel(stops: [Stop], id: ParcelId) -> List<Stop> {
  claim stops_for(result, id) == []
  claim every other: ParcelId {
    if other != id { stops_for(result, other) == stops_for(stops, other) }
  }

  stops.filter(stop => stop.parcel != id)
}

// Returns the same stops, with this window for the parcel's delivery.
pub fn with_window(stops: [Stop], id: ParcelId, window: Window) -> List<Stop> {
  claim result.size == stops.size and every i in 0..stops.size {
    result[i].parcel == stops[i].parcel
      and result[i].place == stops[i].place
      and if stops[i].parcel != id { result[i] == stops[i] }
  }

  claim every other: ParcelId {
    if other != id { stops_for(result, other) == stops_for(stops, other) }
  }

  claim stops_for(result, id) == stops_for(stops, id).map(stop => Stop {
    ..stop,
    task: if stop.task is :pickup { :pickup } else { :delivery(window) },
  })

  stops.map(stop => if stop.parcel == id and stop.task is :delivery(_) {
    Stop { ..stop, task: :delivery(window) }
  } else {
    copy stop
  })
}

// ## What the claims mean

// `after` has the job's pickup and then its delivery, where the placement says, and taking those
// two out leaves exactly `before`.
pub spec fn is_insertion(
  after: [Stop],
  before: [Stop],
  id: ParcelId,
  job: Job,
  placement: Placement,
) -> Bool {
  placement.pickup < placement.delivery + 1 < after.size
    and after[placement.pickup] == pickup_stop(id, job)
    and after[placement.delivery + 1] == delivery_stop(id, job)
    and after.without(placement.delivery + 1).without(placement.pickup) == before
}

pub spec fn stops_for(stops: [Stop], id: ParcelId) -> [Stop] {
  stops.filter(stop => stop.parcel == id)
}

pub spec fn pickup_stop(id: ParcelId, job: Job) -> Stop {
  Stop { parcel: id, place: job.pickup, task: :pickup }
}

pub spec fn delivery_stop(id: ParcelId, job: Job) -> Stop {
  Stop { parcel: id, place: job.destination, task: :delivery(job.window) }
}

// The travel time of the leg that ends at stop `i`.
pub spec fn leg(travel: TravelTimes, start: Place, stops: [Stop], i: Int) -> Int? {
  to = try stops.get(i)
  travel.between(if stops.get(i - 1) is some(from) { from.place } else { start }, to.place)
}

pub spec fn is_drivable(travel: TravelTimes, start: Place, stops: [Stop]) -> Bool {
  every i in 0..stops.size { leg(travel, start, stops, i) is not none }
}

pub spec fn total_of_legs(travel: TravelTimes, start: Place, stops: [Stop]) -> Int {
  range_list(0, stops.size).sum(i => leg(travel, start, stops, i) else 0)
}

// When the first `count` stops are done.
pub spec fn time_after(
  travel: TravelTimes,
  start: Place,
  sets_off: Moment,
  stops: [Stop],
  count: Int,
) -> Moment {
  stop = stops.get(count - 1) else return sets_off
  drive = Duration.from_seconds(leg(travel, start, stops, count - 1) else 0)
  arrival = time_after(travel, start, sets_off, stops, count - 1) + drive
  if stop.task is :delivery(window) and arrival < window.opens { window.opens } else { arrival }
}

pub spec fn keeps_every_window(
  travel: TravelTimes,
  start: Place,
  sets_off: Moment,
  stops: [Stop],
) -> Bool {
  is_drivable(travel, start, stops) and every i in 0..stops.size {
    if stops[i].task is :delivery(window) {
      window.opens <= time_after(travel, start, sets_off, stops, i + 1) <= window.closes
    }
  }
}

// Stop `i` is a delivery that the courier can't reach, or would reach after its window.
pub spec fn is_late_at(travel: TravelTimes, route: Route, wall_time: Moment, i: Int) -> Bool {
  route.stops.get(i)?.task is some(:delivery(window))
    and (not is_reachable(travel, route, i + 1)
      or time_after(travel, route.place, max(wall_time, route.free_at), route.stops, i + 1)
        > window.closes)
}

// The first `count` legs all have a travel time.
pub spec fn is_reachable(travel: TravelTimes, route: Route, count: Int) -> Bool {
  every i in 0..count { leg(travel, route.place, route.stops, i) is not none }
}

pub spec fn is_late(travel: TravelTimes, route: Route, wall_time: Moment, id: ParcelId) -> Bool {
  any i in 0..route.stops.size {
    route.stops[i].parcel == id and is_late_at(travel, route, wall_time, i)
  }
}

pub spec fn makes_none_late(
  travel: TravelTimes,
  before: Route,
  after: Route,
  wall_time: Moment,
) -> Bool {
  every id: ParcelId {
    if is_late(travel, after, wall_time, id) { is_late(travel, before, wall_time, id) }
  }
}

// On the route that gives this parcel a new window, it isn't late, and no late delivery is later
// than it was. One that the courier can't reach has no time to compare.
pub spec fn fits_new_window(
  travel: TravelTimes,
  before: Route,
  after: Route,
  wall_time: Moment,
  id: ParcelId,
) -> Bool {
  not is_late(travel, after, wall_time, id) and every i in 0..after.stops.size {
    if is_late_at(travel, after, wall_time, i) and is_reachable(travel, after, i + 1) {
      time_done(travel, after, wall_time, i) <= time_done(travel, before, wall_time, i)
    }
  }
}

// When stop `i` is done, following the route from this time.
pub spec fn time_done(travel: TravelTimes, route: Route, wall_time: Moment, i: Int) -> Moment {
  time_after(travel, route.place, max(wall_time, route.free_at), route.stops, i + 1)
}
