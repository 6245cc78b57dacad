// A dispatcher gives a parcel a new window.
import tasks
import server/scenarios { kill, start, write_bytes }
import ./steps {
  all_day, assign_urgent_parcel, expect_no_notices, morning, receive, reconnect, route_start,
  run_auction, send, send_under_faults, send_verbatim, server_time, sign_everyone_in, submit, win,
  with_server,
}

with scenarios

const midday = "2027-03-01T10:00:00.000Z 2027-03-01T12:00:00.000Z"

// How a ROUTE gives a delivery to the park.
fn delivery(id: Str, window: Str) -> Text { "delivery,{id},park,{window.replace(" ", ",")}" }

// Ann is at the park, and has p1, whose two stops are there too. Her route has version 2.
fn give_ann_p1(window: Str) {
  _ = send("ann", "AT park")
  submit("p1", "park park {window}")
  win("ann", "p1", "1 0 0 0")
}

test "a parcel whose window is over can be retried once it has a new one" {
  with_server(() => {
    sign_everyone_in()
    now = server_time()
    old_window = "{now} {now + 15s}"
    give_ann_p1(old_window)
    scenarios.wait(5s)
    expect send("desk", "RECALL p1 ann") == ["LATE p1 ann", "PARCEL p1 unassigned", "OK"]
    _ = receive("ann")

    expect send("desk", "RETRY p1") == ["ERR misses_window"]
    expect send_verbatim("desk", "RESCHEDULE p1 {morning}") == ["RESCHEDULED p1 {morning}", "OK"]
    expect send_verbatim("desk", "STATUS p1") == ["OK park park {morning} unassigned"]
    expect send("desk", "SUBMIT p1 park park {old_window}") == ["ERR id_in_use"]
    expect send("desk", "SUBMIT p1 park park {morning}") == ["OK"]
    expect_no_notices()

    expect send("desk", "RETRY p1") == ["PARCEL p1 bidding", "OK"]
    for name in ["ann", "bo"] {
      expect write_bytes(name, "", 100ms).bytes().starts_with("AUCTION p1 park park {morning} ")
    }

    win("ann", "p1", "3 0 0 0", offer: 2)
    expect send_verbatim("desk", "WHERE ann")[0].ends_with(delivery("p1", morning))
  })
}

test "a window can't change while its parcel is taking bids or on offer" {
  with_server(() => {
    sign_everyone_in()
    _ = send("ann", "AT park")
    submit("p1", "park park {morning}")
    expect send("desk", "RESCHEDULE p1 {midday}") == ["ERR at_auction"]
    expect send("ann", "BID p1 1 0 0 0") == ["OK"]
    scenarios.wait(10s)
    expect send("desk", "RESCHEDULE p1 {midday}") == ["PARCEL p1 offered ann", "ERR at_auction"]

    route = send_verbatim("ann", "CONFIRM p1 1")[2]
    expect route.starts_with("ROUTE 2 ") and route.ends_with(delivery("p1", morning))
    expect receive("desk") == ["PARCEL p1 assigned ann"]
  })
}

test "a new window changes its courier's route and voids their bids, and a repeat does nothing" {
  with_server(() => {
    sign_everyone_in()
    give_ann_p1(morning)
    route = "ROUTE 3 park {route_start("ann")} pickup,p1,park {delivery("p1", midday)}"
    submit("p2", "mill park {all_day}")
    expect send("ann", "BID p2 2 600 2 2") == ["OK"]
    expect send_verbatim("desk", "RESCHEDULE p1 {midday}") == ["RESCHEDULED p1 {midday}", "OK"]
    expect send_verbatim("ann", "BID p2 2 600 2 2") == [route, "VOID p2", "ERR stale_route"]

    expect send("desk", "RESCHEDULE p1 {midday}") == ["OK"]
    expect_no_notices()
    expect send("desk", "CANCEL p2") == ["PARCEL p2 canceled", "OK"]
  })
}

test "a new window is given in UTC, and sending it again puts it back over a colleague's" {
  with_server(() => {
    sign_everyone_in()
    give_ann_p1(all_day)
    request = "RESCHEDULE p1 2027-03-01T09:00:00Z 2099-01-01T02:00:00+02:00"
    in_utc = "2027-03-01T09:00:00.000Z 2099-01-01T00:00:00.000Z"
    expect send_verbatim("desk", request) == ["RESCHEDULED p1 {in_utc}", "OK"]

    _ = send("laptop", "HELLO dispatcher token-that-is-for-desk")
    expect send("laptop", "RESCHEDULE p1 {morning}") == ["RESCHEDULED p1", "OK"]
    expect send_verbatim("desk", request)
      == ["RESCHEDULED p1 {morning}", "RESCHEDULED p1 {in_utc}", "OK"]
    expect send_verbatim("desk", "STATUS p1") == ["OK park park {in_utc} assigned ann"]
    expect receive("ann").last() == "ROUTE 5 park pickup,p1,park delivery,p1,park"
  })
}

test "each refusal of a new window has its reason, and changes nothing" {
  with_server(() => {
    sign_everyone_in()
    give_ann_p1(midday)
    for (id, bid) in [("canceled", "1 0 0 0"), ("delivered", "2 0 0 0")] {
      _ = send("bo", "AT park")
      submit(id, "park park {all_day}")
      win("bo", id, bid)
    }

    _ = send("desk", "CANCEL canceled")
    _ = send("bo", "COLLECTED delivered\nDELIVERED delivered")
    _ = receive("desk")

    now = server_time()
    over = "{now - 2h} {now - 1h}"
    for (arguments, refusal) in [
      ("p9 {morning}", "unknown_parcel"),
      ("canceled {morning}", "canceled"),
      ("delivered {morning}", "delivered"),
      ("canceled {over}", "canceled"),
      ("p1 {over}", "misses_window"),
      ("p1 {now + 2h} {now + 1h}", "bad_arguments"),
      ("p1 {now}", "bad_arguments"),
    ] {
      expect send("desk", "RESCHEDULE {arguments}") == ["ERR {refusal}"]
    }

    expect send("ann", "RESCHEDULE p1 {morning}") == ["ERR not_allowed"]
    expect_no_notices()
    route = send_verbatim("desk", "WHERE ann")[0]
    expect route.starts_with("OK 2 ") and route.ends_with(delivery("p1", midday))
  })
}

test "a window that the courier can't reach changes nothing, and the widest one is accepted" {
  with_server(() => {
    soon = assign_urgent_parcel()
    _ = receive("ann")
    before = send_verbatim("desk", "STATUS p1\nWHERE bo")
    expect send("desk", "RESCHEDULE p1 {soon} {soon}") == ["ERR misses_window"]
    expect_no_notices()
    expect send_verbatim("desk", "STATUS p1\nWHERE bo") == before

    widest = "0000-01-01T00:00:00.000Z 9999-12-31T23:59:59.999Z"
    expect send_verbatim("desk", "RESCHEDULE p1 {widest}") == ["RESCHEDULED p1 {widest}", "OK"]
  })
}

// ## Late parcels

// Bo is at the mill, and has collected p1 and p2, which he's to deliver to the park in that order.
// Both have just become late for the window that this returns. His route has version 5.
fn make_two_parcels_late() -> (Moment, Moment) {
  sign_everyone_in()
  _ = send("bo", "AT mill")
  opens = server_time()
  closes = opens + 6m
  for (id, bid) in [("p1", "1 300 0 0"), ("p2", "2 0 1 2")] {
    submit(id, "mill park {opens} {closes}")
    win("bo", id, bid)
  }

  _ = send("bo", "COLLECTED p1\nCOLLECTED p2")
  expect receive("desk") == ["PARCEL p1 collected bo", "PARCEL p2 collected bo"]
  scenarios.wait(40s)
  expect receive("desk") == ["LATE p1 bo", "LATE p2 bo"]
  (opens, closes)
}

test "a new window ends just its own warning, and reaches an offline courier after a restart" {
  with_server(() => {
    (opens, closes) = make_two_parcels_late()
    stops = "{delivery("p1", morning)} {delivery("p2", "{opens} {closes}")}"
    route = "ROUTE 6 mill {route_start("bo")} {stops}"
    scenarios.close("bo")
    expect send_verbatim("desk", "RESCHEDULE p1 {morning}")
      == ["RESCHEDULED p1 {morning}", "ONTIME p1", "OK"]

    kill()
    start([])
    expect reconnect("desk").filter(line => line.starts_with("LATE")) == ["LATE p2 bo"]
    expect send_verbatim("desk", "STATUS p1") == ["OK mill park {morning} collected bo"]
    expect send_verbatim("bo", "HELLO courier token-that-is-for-bo") == [route, "OK bo"]
  })
}

test "a late delivery may stay as late, but no new window makes it later or leaves its own late" {
  with_server(() => {
    (opens, closes) = make_two_parcels_late()
    expect send("desk", "RESCHEDULE p1 {morning}") == ["RESCHEDULED p1", "ONTIME p1", "OK"]
    _ = receive("bo")

    tomorrow = "{opens + 24h} {opens + 25h}"
    expect send("desk", "RESCHEDULE p1 {tomorrow}") == ["ERR misses_window"]
    expect send("desk", "RESCHEDULE p2 {opens} {closes + 1s}") == ["ERR misses_window"]
    expect send("desk", "RESCHEDULE p2 {opens} {closes}") == ["OK"]
    expect_no_notices()

    expect send("desk", "RESCHEDULE p1 {opens} {opens + 3h}") == ["RESCHEDULED p1", "OK"]
    expect reconnect("desk").has("LATE p2 bo")
    expect send("desk", "RESCHEDULE p2 {opens + 24h} {opens + 26h}")
      == ["RESCHEDULED p2", "ONTIME p2", "OK"]
    expect send("desk", "RESCHEDULE p1 {tomorrow}") == ["RESCHEDULED p1", "OK"]
    expect receive("bo").last() == "ROUTE 9 mill delivery,p1,park delivery,p2,park"
  })
}

// ## Races and failures

test "when two new windows race a pickup, the one that's announced last is the only one left" {
  with_server(() => {
    _ = assign_urgent_parcel()
    for name in ["one", "two"] { _ = send(name, "HELLO dispatcher token-that-is-for-desk") }
    _ = simulate(
      only: [],
      () => tasks.all(
        () => send("one", "RESCHEDULE p1 {morning}"),
        () => send("two", "RESCHEDULE p1 {all_day}"),
        () => send("bo", "COLLECTED p1"),
      ),
    )

    announced = send_verbatim("desk", "PING").filter(line => line.starts_with("RESCHEDULED"))
    expect announced.sorted() == ["RESCHEDULED p1 {morning}", "RESCHEDULED p1 {all_day}"]
    window = announced[1].trim_prefix("RESCHEDULED p1 ")
    expect send_verbatim("desk", "STATUS p1\nWHERE bo") == [
      "OK mill park {window} collected bo",
      "OK 5 mill {route_start("bo")} {delivery("p1", window)}",
    ]
  })
}

test "whatever fails, a parcel and its route have one window, which is kept once it's announced" {
  with_server(() => {
    run_auction()
    _ = send("bo", "CONFIRM p1 1")
    received = send_under_faults("desk", "RESCHEDULE p1 {all_day}")

    _ = reconnect("desk")
    status = send_verbatim("desk", "STATUS p1")[0]
    (window, version) = if status.contains(all_day) { (all_day, 3) } else { (morning, 2) }
    expect status == "OK mill park {window} assigned bo"
    expect send_verbatim("desk", "WHERE bo")
      == ["OK {version} mill {route_start("bo")} pickup,p1,mill {delivery("p1", window)}"]
    if received.has("OK") or received.has("RESCHEDULED p1") { expect window == all_day }
  })
}
