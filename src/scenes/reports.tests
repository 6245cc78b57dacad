// Couriers' reports, and the numbers that make them safe to send again.
import tasks
import time
import server/scenarios { write_bytes }
import ./steps {
  all_day, expect_no_notices, receive, reconnect, restart, route_start, run_auction, send,
  send_under_faults, send_verbatim, server_time, sign_everyone_in, sign_in, submit, win,
  with_server,
}

with scenarios

// Whether the courier's route starts within a second after this time.
fn starts_at(courier: Str, moment: Moment) -> Bool {
  time.parse(route_start(courier)) is some(start) and moment <= start <= moment + 1s
}

test "only a dispatcher can ask where a courier is, and gets the words of their ROUTE" {
  with_server(() => {
    run_auction()
    notices = write_bytes("bo", "CONFIRM p1 1\n", 1s).bytes().utf8_lossy()
    route = notices.lines()[1].strip_prefix("ROUTE ") else panic("the route follows CLOSED")
    _ = receive("desk")
    expect write_bytes("desk", "WHERE bo\n", 1s).bytes() == "OK {route}\n"
    expect send("desk", "WHERE cy") == ["ERR no_position"]
    expect send("desk", "WHERE") == ["ERR bad_arguments"]
    expect send("bo", "WHERE bo\nWHERE cy") == ["ERR not_allowed", "ERR not_allowed"]
  })
}

test "reports that are resent after a restart leave their courier where they are" {
  with_server(() => {
    sign_everyone_in()
    _ = send("ann", "AT park")
    submit("p1", "mill quay {all_day}")
    win("ann", "p1", "1 900 0 0")
    reports = "AT mill 1\nCOLLECTED p1 2\nDELIVERED p1 3"
    expect send("ann", reports) == [
      "ROUTE 3 mill pickup,p1,mill delivery,p1,quay",
      "OK",
      "ROUTE 4 mill delivery,p1,quay",
      "OK",
      "ROUTE 5 quay",
      "OK",
    ]

    _ = receive("desk")
    route = send_verbatim("desk", "WHERE ann")
    restart()
    expect send("ann", reports) == ["OK old", "OK old", "OK old"]
    expect_no_notices()
    expect send_verbatim("desk", "WHERE ann") == route

    // She could only make this window from the mill.
    now = server_time()
    submit("p2", "mill park {now} {now + 7m}")
    expect send("ann", "BID p2 5 900 0 0") == ["ERR misses_window"]
    expect send("desk", "CANCEL p2") == ["PARCEL p2 canceled", "OK"]
    for name in ["ann", "bo"] { expect receive(name) == ["CLOSED p2"] }
  })
}

test "trips that are resent on a new connection add no travel, and each courier has their own numbers" {
  with_server(() => {
    sign_everyone_in()
    _ = send("ann", "AT quay 3")
    expect send("ann", "AT quay 4\nAT depot 4\nAT moon 9") == ["OK", "OK old", "ERR unknown_place"]
    left = server_time()
    trips = "GOING park 5\nGOING mill 6"
    expect send("ann", trips) == ["ROUTE 2 park", "OK", "ROUTE 3 mill", "OK"]
    expect starts_at("ann", left + 600s)

    route = send_verbatim("desk", "WHERE ann")
    _ = reconnect("ann")
    expect send("ann", trips) == ["OK old", "OK old"]
    expect send_verbatim("desk", "WHERE ann") == route
    for line in ["AT mill 0", "AT mill x", "AT mill 7 8"] {
      expect send("ann", line) == ["ERR bad_arguments"]
    }

    arrived = server_time()
    expect send("ann", "AT mill") == ["ROUTE 4 mill", "OK"] and starts_at("ann", arrived)
    expect send("bo", "AT park 1") == ["ROUTE 1 park", "OK"]
  })
}

test "a delivery that's reported out of order is recorded, and doesn't move its courier" {
  with_server(() => {
    sign_everyone_in()
    _ = send("ann", "AT mill 6")
    submit("p1", "mill park {all_day}")
    win("ann", "p1", "1 300 0 0")
    expect send("ann", "DELIVERED p1 2") == ["ERR not_collected"]
    expect send("ann", "COLLECTED p1 7\nAT depot 9")
      == ["ROUTE 3 mill delivery,p1,park", "OK", "ROUTE 4 depot delivery,p1,park", "OK"]
    expect receive("desk") == ["PARCEL p1 collected ann"]

    route = "ROUTE 5 depot {route_start("ann")}"
    expect send_verbatim("ann", "DELIVERED p1 8") == [route, "OK old"]
    expect receive("desk") == ["PARCEL p1 delivered ann"]
  })
}

test "after the largest number, only a report with no number is new" {
  with_server(() => {
    sign_everyone_in()
    _ = send("ann", "AT quay 10")
    submit("p1", "quay depot {all_day}")
    win("ann", "p1", "1 1000 0 0")
    largest = "1000000000000000000"
    expect send("ann", "COLLECTED p1 11") == ["ROUTE 3 quay delivery,p1,depot", "OK"]
    expect send("ann", "AT mill {largest}") == ["ROUTE 4 mill delivery,p1,depot", "OK"]
    expect send("ann", "AT park 12") == ["OK old"]
    expect send("ann", "DELIVERED p1") == ["ROUTE 5 depot", "OK"]
    expect send("ann", "AT park {largest}") == ["OK old"]
  })
}

// ## Races and failures

test "when two connections send the same reports at once, each one counts once" {
  with_server(() => {
    for name in ["ann", "desk"] { _ = sign_in(name) }
    _ = send("ann", "AT depot")
    _ = send("tablet", "HELLO courier token-that-is-for-ann")
    names: List<Str> = ["ann", "tablet"]
    replies = simulate(only: [], () => {
      tasks.map(names, name => send(name, "GOING mill 1\nGOING quay 2"))
    })

    heard = replies[0] + replies[1] + receive("ann") + receive("tablet")
    expect heard.count(line => line == "OK") == 2 and heard.count(line => line == "OK old") == 2
    expect send("desk", "WHERE ann") == ["OK 3 quay"]
  })
}

test "whatever fails, a report and its number are saved together" {
  with_server(() => {
    _ = sign_in("ann")
    _ = send("ann", "AT depot")
    trips = "GOING mill 1\nGOING quay 2"
    received = send_under_faults("ann", trips)

    had_arrived = reconnect("ann")[0].ends_with(" quay")
    expect had_arrived or received.count(line => line == "OK") < 2
    expect (send("ann", trips) == ["OK old", "OK old"]) == had_arrived
    expect reconnect("ann")[0].ends_with(" quay")
  })
}
