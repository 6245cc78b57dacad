// These tests break each rule in `State.rules` on purpose, which the commands never do.
import ./fixtures { at, job }
import ./parcels { Offer, Status }
import ./routes { Placement, Stop }

fn parcel_with(status: Status) -> Parcel { Parcel { job: job("mill", "park", 0, 900), status } }

fn offer_to_ann(route_version: Int, deadline: Int) -> Status {
  bid = Bid { route_version, cost: 0, placement: Placement { pickup: 0, delivery: 0 } }
  :offered(Offer { number: 1, courier: "ann", bid, deadline: at(deadline) })
}

fn route_with(version: Int, take stops: List<Stop>) -> Route {
  Route { version, place: "mill", free_at: at(0), stops }
}

// Whether the rules allow an edit at 09:00, when p1 has this status and Ann's route has version 2.
fn is_allowed(status: Status, make_edit: fn(edit State)) -> Bool {
  var before = State {}
  before.parcels.put("p1", parcel_with(status))
  before.routes.put("ann", route_with(2, []))

  var after = copy before, tx = saved_state.fake_tx("", at(0))
  make_edit(edit after)
  saved_state.run_rules(before, after, edit tx)
  tx.broken_rule is none
}

fn may_become(from: Status, to: Status) -> Bool {
  is_allowed(from, state => state.parcels.put("p1", parcel_with(to)))
}

test may_become {
  :assigned("ann"), :collected("ann")   => true
  :assigned("ann"), :assigned("bo")     => false
  :assigned("ann"), :unassigned         => true
  :collected("ann"), :bidding(at(10))   => true
  :assigned("ann"), :canceled(at(0))    => true
  :collected("ann"), :canceled(at(0))   => false
  :assigned("ann"), offer_to_ann(2, 1)  => false
  :delivered("ann", at(0)), :unassigned => false
  :unassigned, :assigned("ann")         => false
  offer_to_ann(2, 1), :assigned("ann")  => true
  offer_to_ann(2, 1), :assigned("bo")   => false
  offer_to_ann(2, 0), :assigned("ann")  => false
  offer_to_ann(1, 1), :assigned("ann")  => false
}

test "only a finished parcel can be removed" {
  expect is_allowed(:delivered("ann", at(0)), state => state.parcels.remove("p1"))
  expect not is_allowed(
    each(Status.unassigned, :collected("ann")),
    state => state.parcels.remove("p1"),
  )
}

test "a parcel can't be added with a courier, and a route can't be removed" {
  expect not is_allowed(
    :unassigned,
    state => state.parcels.put("p2", parcel_with(:assigned("ann"))),
  )
  expect not is_allowed(:assigned("ann"), state => state.routes.remove("ann"))
}

fn may_move_window(from: Status, to: Status) -> Bool {
  moved = Parcel { job: job("mill", "park", 0, 901), status: to }
  is_allowed(from, state => state.parcels.put("p1", moved))
}

test may_move_window {
  :unassigned, :unassigned                           => true
  :assigned("ann"), :assigned("ann")                 => true
  :collected("ann"), :collected("ann")               => true
  :collected("ann"), :unassigned                     => false
  :assigned("ann"), :collected("ann")                => false
  :bidding(at(10)), :bidding(at(10))                 => false
  offer_to_ann(2, 1), offer_to_ann(2, 1)             => false
  :delivered("ann", at(0)), :delivered("ann", at(0)) => false
  :canceled(at(0)), :canceled(at(0))                 => false
}

test "of its places, only the pickup can be moved, and only as the parcel is taken back" {
  fetched = Parcel { job: job("quay", "park", 0, 900), status: :unassigned }
  expect is_allowed(:collected("ann"), state => state.parcels.put("p1", fetched))
  expect not is_allowed(:unassigned, state => state.parcels.put("p1", fetched))

  diverted = Parcel { job: job("mill", "quay", 0, 900), status: :unassigned }
  expect not is_allowed(:collected("ann"), state => state.parcels.put("p1", diverted))
}

test "a parcel can't be taken back while it stays on its courier's route" {
  var before = State {}
  before.parcels.put("p1", parcel_with(:assigned("ann")))
  before.routes.put("ann", route_with(2, [Stop { parcel: "p1", place: "mill", task: :pickup }]))

  var after = copy before, tx = saved_state.fake_tx("", at(0))
  after.parcels.put("p1", parcel_with(:unassigned))
  saved_state.run_rules(before, after, edit tx)
  expect tx.broken_rule is not none
}

test "a route takes a stop only with a new version, and only for its own parcel" {
  stop = Stop { parcel: "p1", place: "mill", task: :pickup }
  expect is_allowed(:assigned("ann"), state => state.routes.put("ann", route_with(3, [stop])))
  expect not is_allowed(:assigned("ann"), state => state.routes.put("ann", route_with(2, [stop])))
  expect not is_allowed(:assigned("bo"), state => state.routes.put("ann", route_with(3, [stop])))
}
