// Dispatchers are warned of late deliveries. clock.tests has a clock that jumps.
import server/scenarios { kill, start, write_bytes }
import ../fixtures { travel_csv }
import ./steps {
  assign_urgent_parcel, expect_warning, receive, reconnect, restart, send, server_time,
  sign_everyone_in, submit, win, with_server,
}

with scenarios

test "a delivery is announced each time that it becomes late, and its warning outlasts a restart" {
  with_server(() => {
    sign_everyone_in()
    _ = send("ann", "AT depot")
    now = server_time()
    submit("p1", "mill park {now} {now + 613s}")
    win("ann", "p1", "1 600 0 0")
    expect_warning("LATE p1 ann", now + 13s)
    expect write_bytes("desk", "", 5s).bytes().is_empty()

    restart()
    expect reconnect("desk") == ["PARCEL p1 assigned ann", "LATE p1 ann", "OK desk"]
    for (request, news) in [
      ("COLLECTED p1", "PARCEL p1 collected ann,ONTIME p1"),
      ("GOING quay", "LATE p1 ann"),
      ("DELIVERED p1", "PARCEL p1 delivered ann"),
    ] {
      expect send("ann", request).last() == "OK" and receive("desk").join(",") == news
    }

    expect send("desk", "RECALL p1 ann park") == ["ERR not_theirs"]
  })
}

test "canceling a late parcel ends its warning without ONTIME" {
  with_server(() => {
    last_departure = assign_urgent_parcel()
    scenarios.wait(last_departure - server_time() - 1s)
    expect_warning("LATE p1 bo", last_departure)
    expect send("desk", "CANCEL p1") == ["PARCEL p1 canceled", "OK"]
    expect write_bytes("desk", "", 5s).bytes().is_empty()
    expect send("bo", "AT quay 10") == ["RECALLED p1", "ROUTE 3 mill", "ROUTE 4 quay", "OK"]
  })
}

test "a briefing has a delivery that has only just become late, and it isn't announced again" {
  with_server(() => {
    last_departure = assign_urgent_parcel()
    scenarios.wait(last_departure - server_time() - 100ms + each(20ms, 100ms, 180ms))
    expect reconnect("desk") == ["PARCEL p1 assigned bo", "LATE p1 bo", "OK desk"]
    expect write_bytes("desk", "", 5s).bytes().is_empty()
  })
}

test "after a restart, the warnings go by the new travel times" {
  (row, warnings) =
    each(("mill,park,300", ""), ("mill,park,400", "LATE p1 bo"), ("mill,quay,300", "LATE p1 bo"))
  changed = "from,to,seconds\n{row}\n"
  files: List<(Str, [u8])> = [("travel.csv", travel_csv), ("changed.csv", changed)]
  with_server(files: files, () => {
    _ = assign_urgent_parcel()
    kill()
    start(["--listen", "127.0.0.1:8090", "--travel", "changed.csv"])
    briefing = reconnect("desk")
    expect briefing[1..briefing.size - 1].join(",") == warnings
  })
}

test "a full disk doesn't stop a warning" {
  with_server(() => {
    _ = assign_urgent_parcel()
    scenarios.set_disk_fault(:full)
    expect send("bo", "AT quay") == ["ERR try_again"]
    expect write_bytes("desk", "", 2m).bytes() == "LATE p1 bo\n"
  })
}

test "a stalled disk delays a warning, but doesn't keep a dispatcher out" {
  with_server(() => {
    last_departure = assign_urgent_parcel()
    scenarios.wait(last_departure - server_time() - 3s)
    scenarios.set_disk_fault(:slow(10s))
    expect send("ann", "AT mill") == ["CLOSED p1"]
    scenarios.wait(4s)
    briefing = write_bytes("laptop", "HELLO dispatcher token-that-is-for-desk\n", 2s).bytes()
    expect briefing == "PARCEL p1 assigned bo\nOK desk\n"
    expect write_bytes("laptop", "", 10s).bytes() == "LATE p1 bo\n"
  })
}
