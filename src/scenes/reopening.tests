// An auction reopens when a change of route has cost a courier their turn.
import server/scenarios { write_bytes }
import ./steps {
  all_day, long_deadlines, receive, reconnect, restart, run_long_auction, send, send_under_faults,
  server_time, sign_everyone_in, submit, with_server,
}

with scenarios

test "a courier who is offered two parcels at once wins the second when it reopens" {
  with_server(() => {
    sign_everyone_in()
    _ = send("ann", "AT depot")
    for id in ["p1", "p2"] {
      submit(id, "mill park {all_day}")
      expect send("ann", "BID {id} 1 600 0 0") == ["OK"]
    }

    scenarios.wait(10s)
    expect receive("ann") == ["OFFER p1 1 mill park 1 600 0 0", "OFFER p2 1 mill park 1 600 0 0"]
    expect send("ann", "CONFIRM p1 1") == [
      "CLOSED p1",
      "ROUTE 2 depot pickup,p1,mill delivery,p1,park",
      "WITHDRAWN p2 1",
      "CLOSED p2",
      "AUCTION p2 mill park",
      "OK",
    ]

    expect send("ann", "CONFIRM p2 1") == ["ERR no_offer"]
    expect send("ann", "BID p2 2 0 1 2") == ["OK"]
    scenarios.wait(10s)
    expect receive("ann") == ["OFFER p2 2 mill park 2 0 1 2"]
    expect send("ann", "CONFIRM p2 2").last() == "OK"
    expect receive("desk").filter(line => line.contains("p2")) == [
      "PARCEL p2 offered ann",
      "PARCEL p2 bidding",
      "PARCEL p2 offered ann",
      "PARCEL p2 assigned ann",
    ]
  })
}

test "a lost turn outlasts a restart, and reopens its auction once" {
  with_server(() => {
    sign_everyone_in()
    _ = send("ann", "AT mill")
    _ = send("bo", "AT depot")
    submit("p1", "mill park {all_day}")
    expect send("bo", "BID p1 1 600 0 0") == ["OK"] and send("ann", "BID p1 1 300 0 0") == ["OK"]
    scenarios.wait(10s)
    expect receive("ann") == ["OFFER p1 1 mill park 1 300 0 0"]
    expect send("bo", "GOING mill") == ["ROUTE 2 mill", "VOID p1", "OK"]
    expect receive("desk") == ["PARCEL p1 offered ann"]

    restart()
    expect send("ann", "DECLINE p1 1").last() == "OK"
    expect receive("desk") == ["PARCEL p1 bidding"]
    scenarios.wait(10s)
    expect receive("desk") == ["PARCEL p1 unassigned"]
  })
}

test "a courier who bids again and then declines has lost no turn" {
  with_server(() => {
    sign_everyone_in()
    _ = send("bo", "AT depot\nGOING mill")
    submit("p1", "mill park {all_day}")
    expect send("bo", "BID p1 2 300 0 0") == ["OK"]
    expect send("bo", "AT mill") == ["ROUTE 3 mill", "VOID p1", "OK"]
    expect send("bo", "BID p1 3 300 0 0") == ["OK"]
    scenarios.wait(10s)
    expect send("bo", "DECLINE p1 1")
      == ["OFFER p1 1 mill park 3 300 0 0", "WITHDRAWN p1 1", "CLOSED p1", "OK"]
    expect receive("desk") == ["PARCEL p1 offered bo", "PARCEL p1 unassigned"]
  })
}

test "a lost turn doesn't reopen an auction whose window has closed" {
  with_server(() => {
    sign_everyone_in()
    _ = send("bo", "AT mill")
    now = server_time()
    submit("p1", "mill mill {now} {now + 5s}")
    expect send("bo", "BID p1 1 0 0 0") == ["OK"]
    expect send("bo", "AT park") == ["ROUTE 2 park", "VOID p1", "OK"]
    scenarios.wait(10s)
    expect receive("desk") == ["PARCEL p1 unassigned"] and receive("bo") == ["CLOSED p1"]
  })
}

// Bo has just been sent p1's first AUCTION. His route has this version, and he's at the park when
// it's even and at the mill when it's odd.
fn lose_every_turn(first_version: Int) {
  for reopenings in 0..=20 {
    version = first_version + reopenings
    (cost, elsewhere) = if version % 2 == 0 { (600, "mill") } else { (300, "park") }
    expect send("bo", "BID p1 {version} {cost} 0 0\nAT {elsewhere}")
      == ["OK", "ROUTE {version + 1} {elsewhere}", "VOID p1", "OK"]
    if reopenings == 10 { restart() }

    news = write_bytes("desk", "", 10s).bytes()
    if reopenings < 20 {
      expect news == "PARCEL p1 bidding\n"
        and receive("bo") == ["CLOSED p1", "AUCTION p1 mill park"]
    } else {
      expect news == "PARCEL p1 unassigned\n" and receive("bo") == ["CLOSED p1"]
    }
  }
}

test "an auction reopens 20 times, even across a restart, and a retry gets 20 more" {
  with_server(() => {
    sign_everyone_in()
    _ = send("bo", "AT mill")
    submit("p1", "mill park {all_day}")
    lose_every_turn(first_version: 1)
    expect send("desk", "RETRY p1") == ["PARCEL p1 bidding", "OK"]
    expect receive("bo") == ["AUCTION p1 mill park"]
    lose_every_turn(first_version: 22)
  })
}

test "whatever fails, an offer that's lost to a change of route gets its parcel another auction" {
  with_server(long_deadlines, () => {
    run_long_auction()

    received = send_under_faults("bo", "AT park")
    briefing = reconnect("bo")
    has_reopened = briefing == ["ROUTE 2 park", "AUCTION p1 mill park", "OK bo"]
    expect has_reopened or briefing == ["ROUTE 1 mill", "OFFER p1 1 mill park 1 300 0 0", "OK bo"]
    if received.has("OK") or received.has("CLOSED p1") { expect has_reopened }
  })
}
