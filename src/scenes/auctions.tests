// A parcel's way from its submission to a courier, through deadlines, races and failures.
import tasks
import server/scenarios { kill, power_loss, start, write_bytes }
import ./steps {
  all_day, carriers_of_p1, morning, receive, reconnect, run_auction, send, send_under_faults,
  sign_everyone_in, sign_in, submit, win, with_server,
}

with scenarios

test "a parcel goes from submission to delivery, and only a dispatcher can look it up" {
  with_server(() => {
    run_auction()
    expect send("bo", "CONFIRM p1 1")
      == ["CLOSED p1", "ROUTE 2 mill pickup,p1,mill delivery,p1,park", "OK"]
    expect send("bo", "COLLECTED p1") == ["ROUTE 3 mill delivery,p1,park", "OK"]
    expect send("bo", "DELIVERED p1") == ["ROUTE 4 park", "OK"]
    expect receive("desk")
      == ["PARCEL p1 assigned bo", "PARCEL p1 collected bo", "PARCEL p1 delivered bo"]

    expect write_bytes("desk", "STATUS p1\n", 1s).bytes() == "OK mill park {morning} delivered bo\n"
    expect send("desk", "STATUS p2") == ["ERR unknown_parcel"]
    expect send("ann", "STATUS p1") == ["CLOSED p1", "ERR not_allowed"]
  })
}

// The drive from the quay to the depot takes 1000 s, but only 900 s by way of the park and the
// mill.
test "a job whose stops make a shortcut has a negative cost, which wins" {
  with_server(() => {
    sign_everyone_in()
    _ = send("bo", "AT park")
    submit("p1", "park park {all_day}")
    win("bo", "p1", "1 0 0 0")
    _ = send("ann", "AT quay")
    submit("r1", "quay depot {all_day}")
    win("ann", "r1", "1 1000 0 0")

    submit("r2", "park mill {all_day}")
    expect send("bo", "BID r2 2 600 0 0") == ["OK"]
    expect send("ann", "BID r2 2 0 1 1\nBID r2 2 -100 1 1") == ["ERR wrong_cost", "OK"]
    scenarios.wait(10s)
    expect send("ann", "CONFIRM r2 1") == [
      "OFFER r2 1 park mill 2 -100 1 1",
      "CLOSED r2",
      "ROUTE 3 quay pickup,r1,quay pickup,r2,park delivery,r2,mill delivery,r1,depot",
      "OK",
    ]
  })
}

test "a client can fetch the travel times, and can only use their places" {
  with_server(() => {
    _ = sign_in("desk")
    expect send("desk", "PLACES") == ["OK depot mill park quay"]
    expect send("desk", "TIMES quay") == ["OK depot=1000 mill=600 park=300 quay=0"]
    expect send("desk", "TIMES moon") == ["ERR unknown_place"]
    expect send("desk", "SUBMIT p1 moon park {morning}") == ["ERR unknown_place"]
    expect send("desk", "SUBMIT p1 mill moon {morning}") == ["ERR unknown_place"]
  })
}

// ## Deadlines

test "the server keeps its deadlines by itself, and across a power failure" {
  with_server(() => {
    run_auction()
    power_loss()
    start([])
    expect reconnect("bo") == ["ROUTE 1 mill", "OFFER p1 1 mill park 1 300 0 0", "OK bo"]
    expect reconnect("ann") == ["ROUTE 1 depot", "OK ann"]

    scenarios.wait(15s)
    expect receive("bo") == ["EXPIRED p1 1"]
    expect receive("ann") == ["OFFER p1 2 mill park 1 600 0 0"]
    scenarios.wait(15s)
    expect reconnect("desk") == ["PARCEL p1 unassigned", "OK desk"]
  })
}

test "an offer runs out while the server is down, and the next courier gets their whole time" {
  with_server(() => {
    run_auction()
    kill()
    scenarios.wait(1m)
    start([])
    _ = reconnect("bo")
    expect send("bo", "CONFIRM p1 1") == ["ERR no_offer"]
    expect reconnect("ann") == ["ROUTE 1 depot", "OFFER p1 2 mill park 1 600 0 0", "OK ann"]

    scenarios.wait(14s)
    expect send("ann", "CONFIRM p1 2").last() == "OK"
  })
}

test "a deadline that falls inside a millisecond is kept promptly" {
  with_server(["--bid-time", "1000500us"], () => {
    _ = sign_in("desk")
    _ = send("desk", "SUBMIT p1 mill park {morning}")
    scenarios.wait(1s)
    expect receive("desk") == ["PARCEL p1 unassigned"]
  })
}

test "the operator sets the time to confirm" {
  with_server(["--confirm-time", "40s"], () => {
    run_auction()
    scenarios.wait(38s)
    expect receive("bo").is_empty()
    scenarios.wait(2s)
    expect receive("bo") == ["EXPIRED p1 1"]
  })
}

test "an offer that has passed on stays closed when the clock is set back" {
  with_server(() => {
    run_auction()
    scenarios.wait(15s)
    scenarios.move_clock(-1h)
    expect send("bo", "CONFIRM p1 1") == ["EXPIRED p1 1", "ERR no_offer"]
  })
}

// ## Races and failures

test "a submitted parcel survives a power failure, and can be submitted again" {
  with_server(() => {
    _ = sign_in("desk")
    expect send("desk", "SUBMIT p1 mill park {morning}") == ["PARCEL p1 bidding", "OK"]
    power_loss()
    start([])
    expect reconnect("desk") == ["PARCEL p1 bidding", "OK desk"]
    expect send("desk", "SUBMIT p1 mill quay {morning}") == ["ERR id_in_use"]
    expect send("desk", "SUBMIT p1 mill park {morning}") == ["OK"]
  })
}

test "every kind of change survives a power failure that comes straight after its OK" {
  with_server(() => {
    run_auction()
    (steps, status, route) = each(
      ("bo: DECLINE p1 1", "offered ann", "ROUTE 1 mill"),
      ("bo: GOING park", "offered ann", "ROUTE 2 park"),
      ("desk: CANCEL p1", "canceled", "ROUTE 1 mill"),
      ("bo: DECLINE p1 1,ann: DECLINE p1 2,desk: RETRY p1", "bidding", "ROUTE 1 mill"),
      ("bo: CONFIRM p1 1,bo: COLLECTED p1", "collected bo", "ROUTE 3 mill delivery,p1,park"),
      ("bo: CONFIRM p1 1,bo: COLLECTED p1,bo: DELIVERED p1", "delivered bo", "ROUTE 4 park"),
    )

    for step in steps.split(',') {
      (name, request) = step.cut_text(": ")
      expect send(name, request else panic("a step begins with a name")).last() == "OK"
    }

    power_loss()
    start([])
    expect reconnect("bo").first() == route
    _ = reconnect("desk")
    expect send("desk", "STATUS p1") == ["OK mill park {status}"]
  })
}

test "when confirmations race a deadline, at most one succeeds, and that courier has the parcel" {
  with_server(() => {
    run_auction()
    delay = each(14_000ms, 14_500ms, 14_700ms, 14_800ms, 15_000ms)
    (from_bo, from_ann) = simulate(only: [], () => {
      scenarios.wait(delay)
      tasks.all(() => send("bo", "CONFIRM p1 1"), () => send("ann", "CONFIRM p1 2"))
    })

    winners =
      ["ann", "bo"].filter(name => (if name == "bo" { from_bo } else { from_ann }).has("OK"))
    expect winners.size <= 1 and carriers_of_p1() == winners
    if delay == 14_000ms { expect winners == ["bo"] }
    if delay == 15_000ms { expect winners == ["ann"] }
  })
}

test "when a confirmation races a cancellation, the parcel ends up canceled and on no route" {
  with_server(() => {
    run_auction()
    (from_bo, from_desk) = simulate(only: [], () => {
      tasks.all(() => send("bo", "CONFIRM p1 1"), () => send("desk", "CANCEL p1"))
    })

    heard = from_bo + receive("bo")
    expect from_desk[from_desk.size - 2..] == ["PARCEL p1 canceled", "OK"]
    expect heard.has("OK") != heard.has("ERR no_offer")
    expect heard.has("RECALLED p1") == heard.has("OK")
    expect carriers_of_p1().is_empty()
  })
}

test "whatever fails, a confirmation happens whole or not at all, and is kept once it's announced" {
  with_server(() => {
    run_auction()
    received = send_under_faults("bo", "CONFIRM p1 1")

    carriers = carriers_of_p1()
    expect carriers.is_empty() or carriers == ["bo"]
    expect reconnect("desk").has("PARCEL p1 assigned bo") == (carriers == ["bo"])
    if received.has("OK") or received.has("CLOSED p1") { expect carriers == ["bo"] }
  })
}

test "whatever fails as an offer expires, the dispatcher hears how the auction ended" {
  with_server(() => {
    run_auction()
    scenarios.wait(14s)
    simulate(() => scenarios.wait(2s))
    scenarios.wait(2m)
    expect reconnect("desk") == ["PARCEL p1 unassigned", "OK desk"]
  })
}
