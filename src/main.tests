// These tests run the real main, as those in scenes/ do.
import tasks
import server/scenarios { checkpoint, kill, send_sigterm, start, write_bytes }
import ./fixtures { travel_csv }
import ./scenes/steps {
  all_day, assign_urgent_parcel, carriers_of_p1, expect_warning, flags, long_deadlines, morning,
  receive, reconnect, restart, run_auction, run_long_auction, send, send_under_faults, server_time,
  sign_everyone_in, sign_in, submit, win, with_server,
}

with scenarios

test "a shutdown says goodbye to an idle client, and doesn't wait for it" {
  with_server(() => {
    _ = sign_in("desk")
    expect send("desk", "SUBMIT p1 mill park {morning}") == ["PARCEL p1 bidding", "OK"]
    since = checkpoint()
    send_sigterm()
    expect since.exit_codes() == [0]
    expect checkpoint().at - since.at < 1000
    expect write_bytes("desk", "", 1s).bytes() == "BYE shutting_down\n"
  })
}

test "the server doesn't start with bad travel times" {
  files: List<(Str, [u8])> = [("travel.csv", "from,to,seconds\na,b,1\na,b,2\n")]
  with_server(files: files, autostart: false, () => {
    since = checkpoint()
    _ = scenarios.run_command(flags.join(" "))
    expect since.exit_codes() == [2]
    expect since.was_logged("is given twice")
  })
}

// ## Warnings

test "a briefing has a delivery that has only just become late, and it isn't announced again" {
  with_server(() => {
    last_departure = assign_urgent_parcel()
    scenarios.wait(last_departure - server_time() - 100ms + each(20ms, 100ms, 180ms))
    expect reconnect("desk") == ["PARCEL p1 assigned bo", "LATE p1 bo", "OK desk"]
    expect write_bytes("desk", "", 5s).bytes().is_empty()
  })
}

test "after a restart, the warnings go by the new travel times" {
  (row, warnings) =
    each(("mill,park,300", ""), ("mill,park,400", "LATE p1 bo"), ("mill,quay,300", "LATE p1 bo"))
  changed = "from,to,seconds\n{row}\n"
  files: List<(Str, [u8])> = [("travel.csv", travel_csv), ("changed.csv", changed)]
  with_server(files: files, () => {
    _ = assign_urgent_parcel()
    kill()
    start(["--listen", "127.0.0.1:8090", "--travel", "changed.csv"])
    briefing = reconnect("desk")
    expect briefing[1..briefing.size - 1].join(",") == warnings
  })
}

test "a full disk doesn't stop a warning" {
  with_server(() => {
    _ = assign_urgent_parcel()
    scenarios.set_disk_fault(:full)
    expect send("bo", "AT quay") == ["ERR try_again"]
    expect write_bytes("desk", "", 2m).bytes() == "LATE p1 bo\n"
  })
}

test "a stalled disk delays a warning, but doesn't keep a dispatcher out" {
  with_server(() => {
    last_departure = assign_urgent_parcel()
    scenarios.wait(last_departure - server_time() - 3s)
    scenarios.set_disk_fault(:slow(10s))
    expect send("ann", "AT mill") == ["CLOSED p1"]
    scenarios.wait(4s)
    briefing = write_bytes("laptop", "HELLO dispatcher token-that-is-for-desk\n", 2s).bytes()
    expect briefing == "PARCEL p1 assigned bo\nOK desk\n"
    expect write_bytes("laptop", "", 10s).bytes() == "LATE p1 bo\n"
  })
}

// ## Taking a job back

fn find_the_van() {
  for name in ["ann", "bo"] { _ = send(name, "AT depot") }
  submit("p1", "mill park {all_day}")
  win("ann", "p1", "1 600 0 0", 1)
  expect send("desk", "WHERE ann") == ["OK 2 depot pickup,p1,mill delivery,p1,park"]
  expect send("desk", "WHERE cy") == ["ERR no_position"]
  expect send("bo", "WHERE ann\nRECALL p1 ann") == ["ERR not_allowed", "ERR not_allowed"]
  expect send("desk", "RECALL p1 bo\nRECALL p9 ann") == ["ERR not_theirs", "ERR unknown_parcel"]
}

fn recall_an_assigned_parcel() {
  submit("p2", "mill park {all_day}")
  expect send("ann", "BID p2 2 0 1 2") == ["OK"]
  expect send("desk", "RECALL p1 ann") == ["PARCEL p1 bidding", "OK"]
  expect receive("ann") == ["RECALLED p1", "ROUTE 3 depot", "VOID p2", "AUCTION p1 mill park"]
  expect receive("bo") == ["AUCTION p1 mill park"]
  expect send("desk", "CANCEL p2") == ["PARCEL p2 canceled", "OK"]
  expect send("ann", "BID p1 3 600 0 0\nCOLLECTED p1\nCONFIRM p1 1")
    == ["CLOSED p2", "ERR recalled", "ERR not_yours", "ERR no_offer"]

  win("bo", "p1", "1 600 0 0", 2)
  expect send("desk", "RECALL p1 ann\nSTATUS p1") == ["ERR not_theirs", "OK mill park assigned bo"]
}

fn recall_a_collected_parcel() {
  expect send("bo", "COLLECTED p1").last() == "OK"
  expect send("desk", "CANCEL p1\nRECALL p1 bo\nRECALL p1 bo nowhere")
    == ["PARCEL p1 collected bo", "ERR has_courier", "ERR collected", "ERR unknown_place"]
  expect send("desk", "RECALL p1 bo depot") == ["PARCEL p1 bidding", "OK"]
  for name in ["ann", "bo"] { expect receive(name).last() == "AUCTION p1 depot park" }

  restart()
  expect send("bo", "BID p1 4 900 0 0\nDELIVERED p1") == ["ERR recalled", "ERR not_yours"]
  scenarios.wait(10s)
  expect send("desk", "RETRY p1") == ["PARCEL p1 unassigned", "PARCEL p1 bidding", "OK"]
  win("bo", "p1", "4 900 0 0", 3)
}

fn cancel_an_assigned_parcel() {
  expect send("desk", "CANCEL p1") == ["PARCEL p1 canceled", "OK"]
  expect receive("bo") == ["RECALLED p1", "ROUTE 6 mill"] and receive("ann").is_empty()
}

fn become_late_twice() {
  now = server_time()
  submit("p3", "mill park {now} {now + 613s}")
  win("ann", "p3", "3 600 0 0", 1)
  expect_warning("LATE p3 ann", now + 13s)
  expect write_bytes("desk", "", 5s).bytes().is_empty()

  restart()
  expect reconnect("desk") == ["PARCEL p3 assigned ann", "LATE p3 ann", "OK desk"]
  for (request, news) in [
    ("COLLECTED p3", "PARCEL p3 collected ann,ONTIME p3"),
    ("GOING quay", "LATE p3 ann"),
    ("DELIVERED p3", "PARCEL p3 delivered ann"),
  ] {
    expect send("ann", request).last() == "OK" and receive("desk").join(",") == news
  }

  expect send("desk", "RECALL p3 ann park") == ["ERR not_theirs"]
}

// Returns p4's window.
fn recall_after_the_window() -> Text {
  now = server_time()
  window = "{now} {now + 13s}"
  submit("p4", "park park {window}")
  win("ann", "p4", "7 0 0 0", 1)
  scenarios.close("ann")
  expect_warning("LATE p4 ann", now + 13s)
  expect send("desk", "RECALL p4 ann") == ["PARCEL p4 unassigned", "OK"]
  expect receive("bo").is_empty() and receive("desk").is_empty()
  expect sign_in("ann") == ["ROUTE 9 park", "OK ann"]
  window
}

test "a dispatcher finds a late van, takes its jobs back, across restarts" {
  with_server(() => {
    sign_everyone_in()
    find_the_van()
    recall_an_assigned_parcel()
    recall_a_collected_parcel()
    cancel_an_assigned_parcel()
    become_late_twice()
    _ = recall_after_the_window()
  })
}

test "a recall goes ahead even if it leaves a leg with no travel time, and warns of that" {
  files: List<(Str, [u8])> = [("travel.csv", "from,to,seconds\na,b,100\nb,c,100\nc,d,100\n")]
  with_server(files: files, () => {
    sign_everyone_in()
    _ = send("ann", "AT a")
    submit("q1", "b b {all_day}")
    win("ann", "q1", "1 100 0 0", 1)
    submit("q2", "c d {all_day}")
    win("ann", "q2", "2 200 2 2", 1)

    expect send("desk", "RECALL q1 ann") == ["LATE q2 ann", "PARCEL q1 bidding", "OK"]
    expect send("ann", "AT b").last() == "OK" and receive("desk") == ["ONTIME q2"]
  })
}

test "a parcel can be recalled from a courier who has left the firm" {
  with_server(() => {
    _ = assign_urgent_parcel()
    kill()
    start(["COURIERS=ann:token-that-is-for-ann"])
    expect reconnect("bo") == ["ERR bad_token"]
    _ = reconnect("desk")
    expect send("desk", "RECALL p1 bo\nWHERE bo") == ["PARCEL p1 bidding", "OK", "OK 3 mill"]
  })
}

// ## Races and failures

test "when a pickup races a recall or a cancellation, exactly one succeeds" {
  with_server(() => {
    run_auction()
    _ = send("bo", "CONFIRM p1 1")
    _ = receive("desk")
    (request, refusal) = each(("RECALL p1 bo", "ERR collected"), ("CANCEL p1", "ERR has_courier"))
    (from_bo, from_desk) = simulate(only: [], () => {
      tasks.all(() => send("bo", "COLLECTED p1"), () => send("desk", request))
    })

    replies = [from_bo + receive("bo"), from_desk + receive("desk")].flat_map(
      lines => lines.filter(line => line == "OK" or line.starts_with("ERR"))
    )
    expect replies == ["OK", refusal] or replies == ["ERR not_yours", "OK"]
    expect carriers_of_p1().has("bo") == (replies[0] == "OK")
  })
}

test "whatever fails, a recall happens whole or not at all, and its warning stands until it does" {
  with_server(long_deadlines, () => {
    run_long_auction()
    _ = send("bo", "CONFIRM p1 1\nCOLLECTED p1")
    scenarios.move_clock(22h + 57m)
    expect write_bytes("bo", "", 1s).bytes().is_empty() and receive("desk").last() == "LATE p1 bo"

    received = send_under_faults("desk", "RECALL p1 bo quay")
    briefing = reconnect("desk")
    is_recalled = briefing == ["PARCEL p1 bidding", "OK desk"]
    expect is_recalled or briefing == ["PARCEL p1 collected bo", "LATE p1 bo", "OK desk"]
    expect reconnect("bo")
      == if is_recalled {
        ["ROUTE 4 mill", "AUCTION p1 quay park", "OK bo"]
      } else {
        ["ROUTE 3 mill delivery,p1,park", "OK bo"]
      }

    if received.has("OK") or received.has("PARCEL p1 bidding") { expect is_recalled }
  })
}

test "the server doesn't start with a shared token, a bad name or a wait of 0s" {
  (couriers, flag) = each(
    ("ann:token-that-is-for-desk", ""),
    ("ann b:token-that-is-for-ann", ""),
    ("ann:token-that-is-for-ann", " --confirm-time 0s"),
  )
  with_server(["COURIERS={couriers}"], autostart: false, () => {
    since = checkpoint()
    _ = scenarios.run_command(flags.join(" ") + flag)
    expect since.exit_codes() == [2]
  })
}

test "no mistake in the accounts puts a token in the log" {
  secret = "c2VjcmV0/dG9rZW4+dG9rZW4="
  mistaken = each(
    "TOKEN:ann",
    `{"ann":"TOKEN"}`,
    "TOKEN",
    "ann=TOKEN",
    "ann: TOKEN",
    "ann TOKEN:bo",
    "ann b:TOKEN",
    "ann:TOKEN,bo:TOKEN",
    "ann:TOKEN,bo:token-that-is-for-cy",
    `{"TOKEN":"ann"`,
  ).replace("TOKEN", secret)

  (variable, other) = each(("COURIERS", "DISPATCHERS"), ("DISPATCHERS", "COURIERS"))
  with_server(
    ["{variable}={mistaken}", "{other}=cy:token-that-is-for-cy"],
    autostart: false,
    () => {
      since = checkpoint()
      _ = scenarios.run_command(flags.join(" "))
      expect since.exit_codes() == [2]
      expect since.places_reached(secret).is_empty()
      expect since.places_reached("token-that-is-for-cy").is_empty()
    },
  )
}
