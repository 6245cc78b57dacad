// A dispatcher takes a parcel back from its courier, by RECALL or CANCEL.
import tasks
import server/scenarios { kill, start, write_bytes }
import ./steps {
  all_day, assign_urgent_parcel, carriers_of_p1, expect_warning, long_deadlines, receive, reconnect,
  restart, run_auction, run_long_auction, send, send_under_faults, server_time, sign_everyone_in,
  sign_in, submit, win, with_server,
}

with scenarios

// Ann and Bo are at the depot. Ann is to take p1 from the mill to the park, and her route has
// version 2.
fn give_ann_p1() {
  sign_everyone_in()
  for name in ["ann", "bo"] { _ = send(name, "AT depot") }
  submit("p1", "mill park {all_day}")
  win("ann", "p1", "1 600 0 0")
}

test "only a dispatcher can find a van and recall its parcel, and has to name both rightly" {
  with_server(() => {
    give_ann_p1()
    expect send("desk", "WHERE ann") == ["OK 2 depot pickup,p1,mill delivery,p1,park"]
    expect send("desk", "WHERE cy") == ["ERR no_position"]
    expect send("bo", "WHERE ann\nRECALL p1 ann") == ["ERR not_allowed", "ERR not_allowed"]
    expect send("desk", "RECALL p1 bo\nRECALL p9 ann") == ["ERR not_theirs", "ERR unknown_parcel"]
  })
}

test "an assigned parcel that's recalled goes to another courier" {
  with_server(() => {
    give_ann_p1()
    submit("p2", "mill park {all_day}")
    expect send("ann", "BID p2 2 0 1 2") == ["OK"]
    expect send("desk", "RECALL p1 ann") == ["PARCEL p1 bidding", "OK"]
    expect receive("ann") == ["RECALLED p1", "ROUTE 3 depot", "VOID p2", "AUCTION p1 mill park"]
    expect receive("bo") == ["AUCTION p1 mill park"]
    expect send("desk", "CANCEL p2") == ["PARCEL p2 canceled", "OK"]
    expect send("ann", "BID p1 3 600 0 0\nCOLLECTED p1\nCONFIRM p1 1")
      == ["CLOSED p2", "ERR recalled", "ERR not_yours", "ERR no_offer"]

    win("bo", "p1", "1 600 0 0", offer: 2)
    expect send("desk", "RECALL p1 ann\nSTATUS p1")
      == ["ERR not_theirs", "OK mill park assigned bo"]
  })
}

test "a collected parcel needs a place, and its courier is shut out until a retry, restart or not" {
  with_server(() => {
    give_ann_p1()
    expect send("ann", "COLLECTED p1").last() == "OK"
    expect send("desk", "CANCEL p1\nRECALL p1 ann\nRECALL p1 ann nowhere")
      == ["PARCEL p1 collected ann", "ERR has_courier", "ERR collected", "ERR unknown_place"]
    expect send("desk", "RECALL p1 ann depot") == ["PARCEL p1 bidding", "OK"]
    for name in ["ann", "bo"] { expect receive(name).last() == "AUCTION p1 depot park" }

    restart()
    expect send("ann", "BID p1 4 900 0 0\nDELIVERED p1") == ["ERR recalled", "ERR not_yours"]
    scenarios.wait(10s)
    expect send("desk", "RETRY p1") == ["PARCEL p1 unassigned", "PARCEL p1 bidding", "OK"]
    win("ann", "p1", "4 900 0 0", offer: 2)
  })
}

test "canceling an assigned parcel tells its courier, and no other" {
  with_server(() => {
    give_ann_p1()
    expect send("desk", "CANCEL p1") == ["PARCEL p1 canceled", "OK"]
    expect receive("ann") == ["RECALLED p1", "ROUTE 3 depot"] and receive("bo").is_empty()
  })
}

test "a parcel that's recalled after its window is unassigned, even if its courier is offline" {
  with_server(() => {
    sign_everyone_in()
    _ = send("ann", "AT park")
    now = server_time()
    submit("p1", "park park {now} {now + 13s}")
    win("ann", "p1", "1 0 0 0")
    scenarios.close("ann")
    expect_warning("LATE p1 ann", now + 13s)
    expect send("desk", "RECALL p1 ann") == ["PARCEL p1 unassigned", "OK"]
    expect receive("bo").is_empty() and receive("desk").is_empty()
    expect sign_in("ann") == ["ROUTE 3 park", "OK ann"]
  })
}

test "an offline courier only finds a shorter route, and the recall's place can't be corrected" {
  with_server(() => {
    give_ann_p1()
    submit("p2", "park mill {all_day}")
    win("ann", "p2", "2 300 2 2")
    scenarios.close("ann")
    expect send("desk", "RECALL p2 ann depot") == ["PARCEL p2 bidding", "OK"]
    scenarios.wait(10s)
    expect send("desk", "RECALL p2 ann park") == ["PARCEL p2 unassigned", "ERR not_theirs"]

    expect sign_in("ann") == ["ROUTE 4 depot pickup,p1,mill delivery,p1,park", "OK ann"]
    expect send("ann", "COLLECTED p2 11") == ["ERR not_yours"] and receive("desk").is_empty()
    expect send("desk", "STATUS p2") == ["OK depot mill unassigned"]

    // The refused report didn't use its number up.
    expect send("ann", "COLLECTED p1 11") == ["ROUTE 5 mill delivery,p1,park", "OK"]
  })
}

test "a recall goes ahead even if it leaves a leg with no travel time, and warns of that" {
  files: List<(Str, [u8])> = [("travel.csv", "from,to,seconds\na,b,100\nb,c,100\nc,d,100\n")]
  with_server(files: files, () => {
    sign_everyone_in()
    _ = send("ann", "AT a")
    submit("q1", "b b {all_day}")
    win("ann", "q1", "1 100 0 0")
    submit("q2", "c d {all_day}")
    win("ann", "q2", "2 200 2 2")

    expect send("desk", "RECALL q1 ann") == ["LATE q2 ann", "PARCEL q1 bidding", "OK"]
    expect send("ann", "AT b").last() == "OK" and receive("desk") == ["ONTIME q2"]
  })
}

test "a parcel can be recalled from a courier who has left the firm" {
  with_server(() => {
    _ = assign_urgent_parcel()
    kill()
    start(["COURIERS=ann:token-that-is-for-ann"])
    expect reconnect("bo") == ["ERR bad_token"]
    _ = reconnect("desk")
    expect send("desk", "RECALL p1 bo\nWHERE bo") == ["PARCEL p1 bidding", "OK", "OK 3 mill"]
  })
}

// ## Races and failures

test "when a pickup races a recall or a cancellation, exactly one succeeds" {
  with_server(() => {
    run_auction()
    _ = send("bo", "CONFIRM p1 1")
    _ = receive("desk")
    (request, refusal) = each(("RECALL p1 bo", "ERR collected"), ("CANCEL p1", "ERR has_courier"))
    (from_bo, from_desk) = simulate(only: [], () => {
      tasks.all(() => send("bo", "COLLECTED p1"), () => send("desk", request))
    })

    replies = [from_bo + receive("bo"), from_desk + receive("desk")].flat_map(
      lines => lines.filter(line => line == "OK" or line.starts_with("ERR"))
    )
    expect replies == ["OK", refusal] or replies == ["ERR not_yours", "OK"]
    expect carriers_of_p1().has("bo") == (replies[0] == "OK")
  })
}

test "whatever fails, a recall happens whole or not at all, and its warning stands until it does" {
  with_server(long_deadlines, () => {
    run_long_auction()
    _ = send("bo", "CONFIRM p1 1\nCOLLECTED p1")
    scenarios.move_clock(22h + 57m)
    expect write_bytes("bo", "", 1s).bytes().is_empty() and receive("desk").last() == "LATE p1 bo"

    received = send_under_faults("desk", "RECALL p1 bo quay")
    briefing = reconnect("desk")
    is_recalled = briefing == ["PARCEL p1 bidding", "OK desk"]
    expect is_recalled or briefing == ["PARCEL p1 collected bo", "LATE p1 bo", "OK desk"]
    expect reconnect("bo")
      == if is_recalled {
        ["ROUTE 4 mill", "AUCTION p1 quay park", "OK bo"]
      } else {
        ["ROUTE 3 mill delivery,p1,park", "OK bo"]
      }

    if received.has("OK") or received.has("PARCEL p1 bidding") { expect is_recalled }
  })
}
