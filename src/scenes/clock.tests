// Warnings and new windows go by the wall clock, even when it's set forward or back.
import server/scenarios { write_bytes }
import ./steps {
  all_day, assign_urgent_parcel, expect_warning, receive, reconnect, send, server_time,
  sign_everyone_in, submit, win, with_server,
}

with scenarios

test "the warnings follow the clock within a second, when it's set forward or back" {
  with_server(() => {
    _ = assign_urgent_parcel()
    for _ in 0..2 {
      scenarios.move_clock(1h)
      expect write_bytes("desk", "", 1s).bytes() == "LATE p1 bo\n"
      scenarios.move_clock(-1h)
      expect write_bytes("desk", "", 1s).bytes() == "ONTIME p1\n"
    }
  })
}

test "setting the clock back by under a minute ends a warning, until the clock catches up" {
  with_server(() => {
    sign_everyone_in()
    _ = send("ann", "AT depot")
    submit("p1", "depot mill {all_day}")
    win("ann", "p1", "1 300 0 0")

    now = server_time()
    last_departure = now + 1m
    expect send("desk", "RESCHEDULE p1 {now} {last_departure + 300s}") == ["RESCHEDULED p1", "OK"]
    scenarios.wait(55s)
    expect_warning("LATE p1 ann", last_departure)

    scenarios.wait(2s)
    scenarios.move_clock(-50s)
    expect write_bytes("desk", "", 1s).bytes() == "ONTIME p1\n"
    expect not reconnect("desk").any(line => line.starts_with("LATE"))

    scenarios.wait(40s)
    expect_warning("LATE p1 ann", last_departure)
    expect write_bytes("desk", "", 5s).bytes().is_empty()
  })
}

type Event = wait(seconds: u8) | set_back(seconds: u8) | arrive | collect | reschedule
type Events = List<Event> where it.size <= 8

// By the clock alone, Bo is late once he'd leave the mill after `last_departure`.
test "whatever the clock does, warnings and new windows go by it" (events: Events) {
  set_time_limit(120s)
  with_server(() => {
    last_departure = assign_urgent_parcel()
    scenarios.wait(last_departure - server_time() + 5s)
    expect receive("desk") == ["LATE p1 bo"]

    var start = last_departure - 70s, is_collected = false, is_warned = true
    for i, event in events {
      now = server_time()
      var news = List<Text>()
      match event {
        :wait(seconds) => scenarios.wait(1s * Int(seconds % 100))
        :set_back(seconds) => scenarios.move_clock(-1s * Int(seconds % 100))
        :arrive => {
          _ = send("bo", "AT mill")
          start = min(start, now)
        }
        :collect => {
          _ = send("bo", "COLLECTED p1")
          if not replace(edit is_collected, true) { start = now }
        }
        :reschedule =>
          news = send("desk", "RESCHEDULE p1 {now - 1h * (i + 1)} {last_departure + 300s}")
      }

      scenarios.wait(900ms)
      news += receive("desk")

      // A scene's steps take time, so this can't tell which side of a close call it's on.
      spare = last_departure - max(start, server_time())
      if -2s < spare < 2s { return }

      is_late = spare < 0s
      warnings = news.filter(line => line.starts_with("LATE") or line.starts_with("ONTIME"))
      expected = if is_late == is_warned {
        ""
      } else if is_late {
        "LATE p1 bo"
      } else {
        "ONTIME p1"
      }

      expect warnings.join(",") == expected
      if event is :reschedule { expect news.has("OK") == not is_late }
      is_warned = is_late
    }
  })
}
