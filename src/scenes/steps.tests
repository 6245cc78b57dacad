// What the scenes in this folder share. A scene runs the real main on a simulated network, disk and
// clock, which starts just after 09:00 on 2027-03-01. Ann, Bo and Cy are the couriers, and "desk"
// is the dispatcher.
import time
import server/scenarios { kill, start, write_bytes }
import ../fixtures { travel_csv }
import ../main

pub const morning = "2027-03-01T09:00:00.000Z 2027-03-01T12:00:00.000Z"
pub const all_day = "2027-03-01T09:00:00.000Z 2027-03-02T09:00:00.000Z"

// ## The server

pub const flags: List<Str> = ["--listen", "127.0.0.1:8090", "--travel", "travel.csv"]

const tokens: List<Str> = [
  "COURIERS=ann:token-that-is-for-ann,bo:token-that-is-for-bo,cy:token-that-is-for-cy",
  "DISPATCHERS=desk:token-that-is-for-desk",
]

// `settings` are further flags, or variables that replace the usual ones.
pub fn with_server(
  settings: [Str] = [],
  files: [(Str, [u8])] = [("travel.csv", travel_csv)],
  autostart: Bool = true,
  scene: fn(),
) {
  scenarios.run(main.main, autostart, flags + tokens + settings, files, scene)
}

// Kills the server, starts it again and signs everyone back in.
pub fn restart() {
  kill()
  start([])
  for name in ["ann", "bo", "desk"] { _ = reconnect(name) }
}

// ## Connections

fn lines_after(connection: Str, text: Str, timeout: Duration) -> List<Text> {
  write_bytes(connection, text, timeout).bytes().utf8_lossy().lines().map(line => copy line)
}

// Sends a request on the named connection, which stays open, and returns the lines that arrive.
pub fn send_verbatim(connection: Str, request: Str) -> List<Text> {
  lines_after(connection, "{request}\n", 1s)
}

// The same, but the lines come without their times.
pub fn send(connection: Str, request: Str) -> List<Text> {
  send_verbatim(connection, request).map(without_times)
}

// Returns the lines that are waiting, without their times.
pub fn receive(connection: Str) -> List<Text> {
  lines_after(connection, "", 100ms).map(without_times)
}

// The times that the server gives depend on how long a scene's steps take. commands.tests has them.
fn without_times(line: Text) -> Text {
  words = line.words().list().filter(word => time.parse(word) is none)
  words
    .map(word => if word.starts_with("delivery,") { word.cut_text(",2027").0 } else { word })
    .join(" ")
}

// The faults may end partway through a slow save, so this waits for that before anything is
// checked.
pub fn send_under_faults(connection: Str, request: Str) -> List<Text> {
  received = simulate(() => send(connection, request))
  scenarios.wait(2s)
  received
}

// Signs in on a connection that has the caller's name, and returns the lines that arrive.
pub fn sign_in(name: Str) -> List<Text> {
  role = if name == "desk" { "dispatcher" } else { "courier" }
  send(name, "HELLO {role} token-that-is-for-{name}")
}

pub fn sign_everyone_in() {
  for name in ["ann", "bo", "desk"] { _ = sign_in(name) }
}

pub fn reconnect(name: Str) -> List<Text> {
  scenarios.close(name)
  sign_in(name)
}

// ## Looking at how things stand

pub fn server_time() -> Moment {
  pong = write_bytes("desk", "PING\n", 1s).bytes().utf8_lossy()
  time.parse(pong.trim().trim_prefix("OK ")) else panic("PING gives the time")
}

// The time that a courier's route starts from.
pub fn route_start(courier: Str) -> Text {
  send_verbatim("desk", "WHERE {courier}")[0].words().list()[3]
}

// The couriers who have p1 on their route, as new connections see it.
pub fn carriers_of_p1() -> List<Str> {
  ["ann", "bo"].filter(name => reconnect(name).any(line => line.contains("delivery,p1")))
}

pub fn expect_no_notices() {
  for name in ["ann", "bo", "desk"] { expect receive(name).is_empty() }
}

// Waits for the dispatcher's next notice, which has to come in the second after `due`.
pub fn expect_warning(line: Str, due: Moment) {
  expect write_bytes("desk", "", 10s).bytes() == "{line}\n"
  arrived = server_time() - 100ms  // A read returns that long after its last byte.
  expect due < arrived <= due + 1s
}

// ## Parcels

pub fn submit(id: Str, job: Str) {
  expect send("desk", "SUBMIT {id} {job}") == ["PARCEL {id} bidding", "OK"]
  for name in ["ann", "bo"] {
    expect receive(name).last()?.starts_with("AUCTION {id} ") == true
  }
}

// The bidding has just begun, and this courier makes the only bid.
pub fn win(name: Str, id: Str, bid: Str, offer: Int = 1) {
  expect send(name, "BID {id} {bid}").last() == "OK"
  heard = write_bytes("desk", "", 11s).bytes()
  expect heard == "PARCEL {id} offered {name}\n"
  expect send(name, "CONFIRM {id} {offer}").last() == "OK"
  expect receive("desk") == ["PARCEL {id} assigned {name}"]
  for other in ["ann", "bo"] { _ = receive(other) }
}

// ## Where a scene can begin

// Ann, at the depot, and Bo, at the mill, have bid on p1, which goes from the mill to the park in
// the morning. Bo, who is cheaper, has just been sent the offer.
pub fn run_auction() {
  sign_everyone_in()
  _ = send("ann", "AT depot")
  _ = send("bo", "AT mill")
  expect send("desk", "SUBMIT p1 mill park {morning}") == ["PARCEL p1 bidding", "OK"]
  expect send("ann", "BID p1 1 600 0 0") == ["AUCTION p1 mill park", "OK"]
  expect send("bo", "BID p1 1 300 0 0") == ["AUCTION p1 mill park", "OK"]

  scenarios.wait(9s)
  expect receive("bo").is_empty()
  scenarios.wait(1s)
  expect receive("bo") == ["OFFER p1 1 mill park 1 300 0 0"]
  expect receive("desk") == ["PARCEL p1 offered bo"]
}

// Bo has p1, and it becomes late if he's still at the mill after the time that this returns, which
// is about a minute away.
pub fn assign_urgent_parcel() -> Moment {
  sign_everyone_in()
  now = server_time()
  submit("p1", "mill park {now} {now + 370s}")
  _ = send("bo", "AT mill\nBID p1 1 300 0 0")
  scenarios.wait(10s)
  expect send("bo", "CONFIRM p1 1").last() == "OK"
  expect receive("desk") == ["PARCEL p1 offered bo", "PARCEL p1 assigned bo"]
  now + 70s
}

// With these settings, no deadline comes while a scene's faults last.
pub const long_deadlines: List<Str> = ["--bid-time", "1h", "--confirm-time", "1h"]

// Bo, at the mill, has the offer of p1, which goes from there to the park at any time of the day.
pub fn run_long_auction() {
  for name in ["bo", "desk"] { _ = sign_in(name) }
  _ = send("desk", "SUBMIT p1 mill park {all_day}")
  _ = send("bo", "AT mill\nBID p1 1 300 0 0")
  scenarios.move_clock(1h)
  expect write_bytes("desk", "", 5s).bytes() == "PARCEL p1 offered bo\n"
}
