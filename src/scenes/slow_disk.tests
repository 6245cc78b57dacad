// Couriers get their whole time to answer, even if a slow save holds up their AUCTION or OFFER.
import time
import server/scenarios { power_loss, start, write_bytes }
import ./steps {
  all_day, morning, receive, reconnect, run_auction, send, send_verbatim, sign_everyone_in, sign_in,
  with_server,
}

with scenarios

// The disk takes this long over the save that's begun during `cause`, and is then quick again.
fn with_slow_save(delay: Duration, cause: fn()) {
  scenarios.set_disk_fault(:slow(delay))
  cause()
  scenarios.set_disk_fault(:ok)
}

// Waits until Ann is sent a line that begins like this, and returns all that she's been sent.
fn await_notice(prefix: Str) -> Text {
  reply = scenarios.write_bytes_until("ann", "", 2m, so_far => so_far.bytes().contains(prefix))
  reply.bytes().utf8_lossy()
}

// Waits for that AUCTION or OFFER, which may come twice, and returns how long she has to answer it.
fn await_time_left(prefix: Str) -> Duration {
  heard = await_notice(prefix) + write_bytes("ann", "", 100ms).bytes().utf8_lossy()
  notices = heard.lines().filter(line => line.starts_with(prefix))
  expect 1 <= notices.size <= 2
  pong = send_verbatim("ann", "PING").filter(line => line.starts_with("OK "))[0]
  last_time_in(notices[notices.size - 1]) - last_time_in(pong)
}

fn last_time_in(line: Str) -> Moment {
  time.parse(line.cut_last(' ').1 else line) else panic("the line ends with a time")
}

test "an auction and its offer are both extended, and the dispatcher isn't told of that" {
  with_server(() => {
    sign_everyone_in()
    _ = send("ann", "AT depot")
    with_slow_save(11s, () => {
      expect send("desk", "SUBMIT p1 depot mill {all_day}").is_empty()
    })

    expect await_time_left("AUCTION p1 depot mill ") >= 8s
    scenarios.wait(7s)
    expect send("ann", "BID p1 1 300 0 0") == ["OK"]

    with_slow_save(16s, () => scenarios.wait(4s))
    expect await_time_left("OFFER p1 1 ") >= 13s
    scenarios.wait(12s)
    expect receive("bo").all(line => line == "AUCTION p1 depot mill")
    expect send("ann", "CONFIRM p1 1")
      == ["CLOSED p1", "ROUTE 2 depot pickup,p1,depot delivery,p1,mill", "OK"]
    expect receive("desk")
      == ["PARCEL p1 bidding", "OK", "PARCEL p1 offered ann", "PARCEL p1 assigned ann"]
  })
}

test "an extended deadline survives a power failure" {
  with_server(() => {
    run_auction()
    with_slow_save(16s, () => { expect send("bo", "DECLINE p1 1").is_empty() })
    _ = await_time_left("OFFER p1 2 ")
    power_loss()
    start([])
    _ = reconnect("ann")
    expect send("ann", "CONFIRM p1 2").last() == "OK"
  })
}

test "an offer that's held up behind its courier's own request is extended too" {
  with_server(() => {
    run_auction()
    with_slow_save(1s, () => _ = write_bytes("bo", "DECLINE p1 1\n", 100ms))
    with_slow_save(16s, () => _ = write_bytes("ann", "AT depot 1\n", 2s))
    expect await_time_left("OFFER p1 2 ") >= 13s
  })
}

test "a courier who moves while their offer is held up has lost their turn" {
  with_server(() => {
    run_auction()
    with_slow_save(30s, () => { expect send("bo", "DECLINE p1 1").is_empty() })
    scenarios.wait(20s)
    expect send("ann", "AT mill")[1..]
      == ["ROUTE 2 mill", "WITHDRAWN p1 2", "CLOSED p1", "AUCTION p1 mill park", "OK"]
  })
}

// The deadline of Bo's offer comes during the stall, and by then the auction's has passed too.
test "an auction that reopens as the disk stalls isn't extended until the stall is over" {
  with_server(() => {
    run_auction()
    _ = send("ann", "AT mill")
    with_slow_save(25s, () => { expect send("bo", "DECLINE p1 1").is_empty() })
    scenarios.set_disk_fault(:slow(10s), optional: true)  // A save then would end with the stall.
    scenarios.wait(20s)
    scenarios.set_disk_fault(:ok)
    expect await_time_left("AUCTION p1 ") >= 8s
  })
}

test "on a disk that stays slow, an auction is extended once, and then ends" {
  with_server(() => {
    for name in ["ann", "desk"] { _ = sign_in(name) }
    scenarios.set_disk_fault(:slow(11s))
    _ = send("desk", "SUBMIT p1 mill park {morning}")
    scenarios.wait(2m)
    expect receive("ann") == ["AUCTION p1 mill park", "AUCTION p1 mill park", "CLOSED p1"]
  })
}

// ## Any delay, before any notice

// Each way in which Ann can be asked for an answer, after `run_auction`. The last step asks her.
table Ask   | steps: Str                            | notice: Str                 | answer: Str {
  submitted | "desk: SUBMIT p2 mill park {morning}" | "AUCTION p2 "               | "BID p2 1 600 0 0"
  retried   | "bo: DECLINE p1 1,ann: DECLINE p1 2,desk: RETRY p1" | "AUCTION p1 " | "BID p1 1 600 0 0"
  recalled  | "bo: CONFIRM p1 1,desk: RECALL p1 bo" | "AUCTION p1 "               | "BID p1 1 600 0 0"
  reopened  | "ann: AT mill,bo: DECLINE p1 1"       | "AUCTION p1 "               | "BID p1 2 300 0 0"
  declined  | "bo: DECLINE p1 1"                    | "OFFER p1 2 "               | "CONFIRM p1 2"
  moved     | "bo: AT park"                         | "OFFER p1 2 "               | "CONFIRM p1 2"
  expired   | "time: passes"                        | "OFFER p1 2 "               | "CONFIRM p1 2"
}

// The last step's save takes this long.
fn take_steps(steps: [Str], delay: Duration) {
  for i, step in steps {
    (name, request) = step.cut_text(": ")
    if name == "time" { scenarios.wait(14s) }
    if i < steps.size - 1 {
      expect send(name, request else "").last() == "OK"
    } else if name == "time" {
      with_slow_save(delay, () => scenarios.wait(800ms))
    } else {
      _ = receive("ann")
      with_slow_save(delay, () => _ = write_bytes(name, "{request else ""}\n", 10ms))
    }
  }
}

test "however long a save takes, a courier can answer at once, or take their whole time" (
  ask: Ask,
  quarter_seconds: u8,
  answers_at_once: Bool,
) {
  set_time_limit(120s)
  with_server(() => {
    run_auction()
    take_steps(ask.steps.split(',').list(), 250ms * (Int(quarter_seconds) + 1))
    if answers_at_once {
      _ = await_notice(ask.notice)
    } else {
      left = await_time_left(ask.notice)
      expect left >= (if ask.notice.starts_with("OFFER") { 15s } else { 10s }) - 2s
      scenarios.wait(left - 200ms)
    }

    expect send("ann", ask.answer).has("OK")
  })
}
