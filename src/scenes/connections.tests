// Signing in, what a line may be, and how many connections a person keeps.
import tasks
import time
import server/scenarios { checkpoint, write_bytes }
import ./steps {
  morning, receive, reconnect, run_auction, send, send_verbatim, sign_everyone_in, sign_in,
  with_server,
}

with scenarios

// ## Signing in

test "a connection that doesn't sign in is closed before it can do anything" {
  with_server(() => {
    (hello, refusal) = each(
      ("PING", "sign_in_first"),
      ("HELLO dispatcher", "sign_in_first"),
      ("HELLO owner token-that-is-for-desk", "bad_arguments"),
      ("HELLO dispatcher a-guess", "bad_token"),
      ("HELLO dispatcher token-that-is-for-ann", "bad_token"),
      ("HELLO courier token-that-is-for-desk", "bad_token"),
    )
    reply = write_bytes("stranger", "{hello}\nSUBMIT p1 mill quay {morning}\n", 1s)
    expect reply.bytes() == "ERR {refusal}\n"
    expect reply.is_closed()

    _ = sign_in("desk")
    expect send("desk", "SUBMIT p1 mill park {morning}") == ["PARCEL p1 bidding", "OK"]
  })
}

test "each role has its own commands, and a token is never logged" {
  with_server(() => {
    since = checkpoint()
    expect sign_in("ann") == ["OK ann"]
    expect send("ann", "SUBMIT p1 mill park {morning}") == ["ERR not_allowed"]
    _ = sign_in("desk")
    expect send("desk", "AT mill") == ["ERR not_allowed"]
    expect since.places_reached("token-that-is-for-ann").is_empty()
  })
}

test "a connection can't become someone else's, or run on after a line that isn't text" {
  with_server(() => {
    _ = sign_in("ann")
    line = each(concat(["HELLO courier token-that-is-for-bo"]), concat(["AT ", [0xff]]))
    reply = write_bytes("ann", concat([line, "\nAT mill\n"]), 1s)
    expect reply.bytes() == "ERR unknown_command\n" and reply.is_closed()
    expect reconnect("ann") == ["OK ann"] and sign_in("bo") == ["OK bo"]
  })
}

test "a silent device stays connected, but a silent stranger doesn't" {
  with_server(() => {
    _ = sign_in("ann")
    expect write_bytes("stranger", "", 1m).bytes() == "BYE idle\n"
    scenarios.wait(1h)
    expect write_bytes("ann", "PING\n", 1s).bytes().starts_with("OK 2027-03-01T10:00")
  })
}

// ## Lines

test "a line that isn't a command closes the connection, and bad arguments don't" {
  with_server(() => {
    _ = sign_in("desk")
    expect send("desk", "SUBMIT p1") == ["ERR bad_arguments"]
    reply = write_bytes("desk", "EHLO there\nSUBMIT p1 mill park {morning}\n", 1s)
    expect reply.bytes() == "ERR unknown_command\n"
    expect reply.is_closed()
  })
}

test "every command refuses extra arguments from either role, and none is known in lower case" {
  with_server(() => {
    sign_everyone_in()
    for_dispatchers = "SUBMIT RETRY CANCEL RECALL RESCHEDULE STATUS WHERE"
    for_couriers = "AT GOING BID CONFIRM DECLINE COLLECTED DELIVERED"
    commands = "PING PLACES TIMES {for_dispatchers} {for_couriers}"
    for command in commands.words() {
      for name in ["desk", "ann"] {
        expect send(name, "{command} x x x x x x x") == ["ERR bad_arguments"]
      }
    }

    reply = write_bytes("desk", "ping\n", 1s)
    expect reply.bytes() == "ERR unknown_command\n" and reply.is_closed()
  })
}

test "a line may end with a carriage return, and may have 1,024 bytes but no more" {
  with_server(() => {
    _ = sign_in("ann")
    for line in ["PING\r", "PING".pad_end(1_024)] {
      replies = send_verbatim("ann", line)
      expect replies.size == 1
        and replies[0].strip_prefix("OK ") is some(rest)
        and time.parse(rest) is not none
    }

    reply = write_bytes("ann", "{"PING".pad_end(1_025)}\n", 1s)
    expect reply.bytes() == "BYE line_too_long\n" and reply.is_closed()
  })
}

test "a line that's too long closes the connection" {
  with_server(() => {
    _ = sign_in("ann")
    expect send("ann", "AT {"x".repeat(1_024)}") == ["BYE line_too_long"]
  })
}

// ## Replacing a person's oldest connection

// Signs this courier in on 16 new connections, which replace all that they had.
fn crowd_out(name: Str) {
  for n in 1..=16 {
    expect send("{name}{n}", "HELLO courier token-that-is-for-{name}").last() == "OK {name}"
  }
}

test "a 17th connection replaces the one that signed in first, and a failed HELLO replaces none" {
  with_server(() => {
    for n in 1..=16 {
      expect send("{n}", "HELLO courier token-that-is-for-ann") == ["OK ann"]
    }

    expect send("stranger", "HELLO courier a-guess") == ["ERR bad_token"]
    for n in 1..=16 { expect send("{n}", "PING") == ["OK"] }

    expect send("17", "HELLO courier token-that-is-for-ann") == ["OK ann"]
    goodbye = write_bytes("1", "", 100ms)
    expect goodbye.bytes() == "BYE replaced\n" and goodbye.is_closed()

    expect send("17", "AT depot") == ["ROUTE 1 depot", "OK"]
    for n in 2..=16 { expect receive("{n}") == ["ROUTE 1 depot"] }
  })
}

test "a connection that's stuck on its unread replies is closed when it's replaced" {
  with_server(() => {
    _ = sign_in("ann")
    _ = send("tablet", "HELLO courier token-that-is-for-ann")
    for _ in 0..5 { _ = write_bytes("ann", "AT mill\nAT park\n".repeat(250), 5s) }
    crowd_out("ann")

    backlog = write_bytes("tablet", "", 1s)
    expect backlog.is_closed() and not backlog.bytes().contains("ROUTE 2500 ")
  })
}

test "a replaced connection finishes the request that's being saved, and starts no other" {
  with_server(() => {
    _ = sign_in("ann")
    scenarios.set_disk_fault(:slow(10s))
    expect send("ann", each("AT mill", "AT mill\nAT park\nAT quay")).is_empty()
    crowd_out("ann")

    scenarios.wait(1m)
    expect receive("ann") == ["ROUTE 1 mill", "OK", "BYE replaced"]
    expect receive("ann1") == ["ROUTE 1 mill"]
  })
}

test "bids, offers and routes outlast a connection that's replaced" {
  with_server(() => {
    run_auction()
    for name in ["ann", "bo"] { crowd_out(name) }
    expect receive("ann") == ["BYE replaced"] and receive("bo") == ["BYE replaced"]
    expect send("bo1", "DECLINE p1 1") == ["WITHDRAWN p1 1", "OK"]
    expect receive("ann1") == ["OFFER p1 2 mill park 1 600 0 0"]
    expect send("ann1", "CONFIRM p1 2").last() == "OK"
  })
}

test "when many of one person's connections sign in at once, exactly 16 stay" {
  with_server(() => {
    names = List.filled_by(20, n => "{n}")
    replies = simulate(only: [], () => {
      tasks.map(names, name => send(name, "HELLO courier token-that-is-for-ann"))
    })

    heard = List.filled_by(names.size, i => replies[i] + receive(names[i]))
    expect heard.count(lines => lines == ["OK ann"]) == 16
    expect heard.count(lines => lines == ["OK ann", "BYE replaced"]) == 4
  })
}

// ## Each person's connections, against a plain list

// A dispatcher who is also called Ann is another person.
table Person | role: Str    | login: Str | token: Str {
  ann        | "courier"    | "ann"      | "token-that-is-for-ann"
  bo         | "courier"    | "bo"       | "token-that-is-for-bo"
  namesake   | "dispatcher" | "ann"      | "token-that-is-for-desk"
}

table Count | size: Int {
  one       | 1
  several   | 15
}

type Step =
  | sign_in(Person, Count)
  | give_wrong_token(Person)
  | hang_up(Person, which: u8)
  | get_thrown_out(Person, which: u8)

type Steps = List<Step> where it.size <= 8

// The connections that should be open, by Person, with the one that signed in first at the front.
data Switchboard { open: List<List<Text>> = [[], [], []], opened: Int = 0 }

fn Switchboard.sign_in(edit self, person: Person) {
  @opened += 1
  expect send("{@opened}", "HELLO {person.role} {person.token}") == ["OK {person.login}"]

  edit open = @open[Int(person)]
  open.push("{@opened}")
  if open.size > 16 {
    goodbye = write_bytes(open.remove(0), "", 100ms)
    expect goodbye.bytes() == "BYE replaced\n" and goodbye.is_closed()
  }
}

fn Switchboard.remove(edit self, person: Person, which: u8) -> Text? {
  edit open = @open[Int(person)]
  if open.is_empty() { none } else { open.remove(Int(which) % open.size) }
}

fn Switchboard.take_step(edit self, step: Step) {
  match step {
    :sign_in(person, count) => for _ in 0..count.size { @sign_in(person) }
    :give_wrong_token(person) => {
      expect send("stranger", "HELLO {person.role} a-guess") == ["ERR bad_token"]
      scenarios.close("stranger")
    }
    :hang_up(person, which) => if @remove(person, which) is some(name) { scenarios.close(name) }
    :get_thrown_out(person, which) => if @remove(person, which) is some(name) {
      expect send(name, "EHLO") == ["ERR unknown_command"]
    }
  }
}

test "each person keeps their 16 newest open connections, and no others" (steps: Steps) {
  set_time_limit(120s)
  with_server(["DISPATCHERS=ann:token-that-is-for-desk"], () => {
    var board = Switchboard {}
    for _ in 0..15 { board.sign_in(:ann) }
    for step in steps { board.take_step(step) }
    for open in board.open {
      for name in open { expect send(name, "PING") == ["OK"] }
    }
  })
}
