// A whole firm for tests to play: the server's state and commands, with no sockets and no disk.
import ./access { Role }
import ./commands
import ./fixtures { at, town }
import ./notices { Reader }
import ./queries
import ./requests
import ./setup { Setup }
import ./state { State }
import ./times { Now }

pub data Firm {
  state: State = State {},
  setup: Setup,
  time: Moment,  // It never goes back, so it's both the store's time and the wall time.
  readers: Map<Text, Reader> = Map(),
}

// "desk" is the dispatcher, and the rest are couriers.
fn role_of(name: Str) -> Role {
  if name == "desk" { :dispatcher } else { :courier }
}

pub fn Firm.new() -> Firm {
  var firm = Firm { setup: Setup { travel: town(), bid_time: 10s, confirm_time: 15s }, time: at(0) }
  for name in ["desk", "ann", "bo", "cy"] { _ = firm.connect(name) }
  firm
}

pub fn Firm.now(self) -> Now { Now(@time, @time) }

// Returns the briefing.
pub fn Firm.connect(edit self, name: Str) -> List<Text> {
  @readers[name] = @state.notices.reader(role_of(name), name)
  queries.briefing(@state, role_of(name), name).map(line => shorten(line))
}

// Returns the notices that have been posted for a client since the last call.
pub fn Firm.news(edit self, name: Str) -> List<Text> {
  var lines = List<Text>()
  while @readers[name].has_news(@state.notices) {
    lines += @readers[name].take_news(@state.notices) else panic("the test fell behind")
  }

  lines.flat_map(notice => notice.lines().map(line => shorten(line)))
}

// Handles a request as talk.stet does, and returns the reply.
pub fn Firm.send(edit self, name: Str, line: Str) -> Text {
  var draft = copy @state
  reply = match requests.parse(lengthen(line)) {
    :dispatcher(command) => commands.apply(edit draft, @setup, @now(), :by_dispatcher(command))
    :courier(command) => commands.apply(edit draft, @setup, @now(), :by_courier(name, command))
    :ping | :query(_) => panic("the scenes cover these")
  } catch reason {
    return "ERR {reason.name}"
  }

  @state = draft
  @note_notices_sent()
  shorten(reply)
}

pub fn Firm.note_notices_sent(edit self) {
  _ = commands.apply(edit @state, @setup, @now(), :notices_sent(@state.notices.latest()))
}

// Sends requests such as "ann: AT mill", which all have to succeed.
pub fn Firm.play(edit self, steps: [Str]) {
  for step in steps {
    (name, line) = step.cut_text(": ")
    expect @send(name, line else panic("a step begins with a name")) == "OK"
  }
}

pub fn Firm.skip_news(edit self) {
  for name in @readers.keys() { _ = @news(name) }
}

// Lets time pass, and acts on each deadline as it comes. The warnings are updated at the end.
pub fn Firm.wait(edit self, duration: Duration) {
  end = @time + duration
  while next_due(@state) is some((id, due)) and due <= end {
    @time = max(@time, due)
    _ = commands.apply(edit @state, @setup, @now(), :deadline(id))
    @note_notices_sent()
  }

  @time = end
  _ = commands.apply(edit @state, @setup, @now(), :update_warnings)
}

// The tests write just the time of day, in place of a timestamp.
fn lengthen(line: Str) -> Text {
  line.words().map(word => if word.has(':') { "2027-03-01T{word}Z" } else { copy word }).join(" ")
}

pub fn shorten(line: Str) -> Text { line.replace("2027-03-01T", "").replace(".000Z", "") }

fn next_due(state: State) -> (Text, Moment)? {
  deadlines =
    state.parcels.all().to_list().filter_map(((id, parcel)) => (copy id, try parcel.due()))
  deadlines.min_by(((_, due)) => due)
}

// ## Where a test can begin

// Ann is at the depot, Bo at the mill and Cy at the quay. The parcel p1 has just been announced,
// and goes from the mill to the park, which costs them 600, 300 and 900.
pub fn with_auction(closes: Str = "12:00:00") -> Firm {
  var firm = Firm()
  firm.play(["ann: AT depot", "bo: AT mill", "cy: AT quay"])
  firm.play(["desk: SUBMIT p1 mill park 09:00:00 {closes}"])
  firm.skip_news()
  firm
}

// Everyone has bid on p1, and bidding has just ended.
pub fn with_bids() -> Firm {
  var firm = with_auction()
  firm.play(["ann: BID p1 1 600 0 0", "cy: BID p1 1 900 0 0", "bo: BID p1 1 300 0 0"])
  firm.wait(10s)
  firm
}

// Bo has bid on p1, and lost his turn by moving.
pub fn with_lost_turn(closes: Str = "12:00:00") -> Firm {
  var firm = with_auction(closes)
  firm.play(["bo: BID p1 1 300 0 0", "bo: AT park"])
  firm.skip_news()
  firm
}

// Ann is to take p1 from the mill to the park, and then p2 from the park to the quay. Both windows
// opened at 09:00. It's 09:00:20, everyone is at the depot, and her route has version 3.
pub fn with_two_parcels(p1_closes: Str = "12:00:00", p2_closes: Str = "13:00:00") -> Firm {
  var firm = Firm()
  firm.play(["desk: SUBMIT p1 mill park 09:00:00 {p1_closes}"])
  for name in ["ann", "bo", "cy"] { firm.play(["{name}: AT depot", "{name}: BID p1 1 600 0 0"]) }
  firm.wait(10s)
  firm.play(["ann: CONFIRM p1 1"])
  firm.play(["desk: SUBMIT p2 park quay 09:00:00 {p2_closes}", "ann: BID p2 2 300 2 2"])
  firm.wait(10s)
  firm.play(["ann: CONFIRM p2 1"])
  firm.skip_news()
  firm
}
