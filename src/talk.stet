// Handles one connection. A request gets its reply only once its change is safely on disk.
import net
import server/listener
import ./access { Accounts, Caller }
import ./changes
import ./messages
import ./notices { Reader }
import ./promises { Actor }
import ./queries
import ./rejection { Rejection }
import ./requests
import ./sessions { Session }
import ./setup { Setup }
import ./state { database, latest_saved_notice }

const max_line_size = 1_024

pub const options: listener.Options = listener.Options {
  files_per_connection: 0,
  idle_timeout: 30s,
  request_read_timeout: 30s,
  shutdown_timeout: 4s,
}

// The client read so slowly that some of its notices are gone.
data FellBehind {}

pub fn handle_connection(edit connection: listener.Connection, accounts: Accounts, setup: Setup) {
  // Each change is made as whoever signed in on this connection, and in their role.
  claim before changes.save(_, change) {
    last Accounts.sign_in returned caller and change.actor() == actor_of(caller)
  }

  connection.mark_idle()
  first_line = connection.read_line(max_line_size)
  caller = sign_in(connection.socket, accounts, first_line) catch reason {
    return connection.send("{messages.rejection(reason)}\n")
  }

  connection.evict_when_full = :never
  connection.idle_timeout = forever  // A device may only listen. TCP keepalive drops a dead one.
  session = sessions.open(caller)
  serve_session(edit connection, setup, caller, session) catch reason {
    if not session.is_replaced() { fail reason }
  }

  // The listener would hold this place for seconds more if the client is sending, or isn't reading.
  if session.is_replaced() { Net.close(connection.socket) }
}

spec fn actor_of(caller: Caller) -> Actor {
  match caller.role {
    :courier => :courier(caller.name)
    :dispatcher => :dispatcher
  }
}

fn serve_session(
  edit connection: listener.Connection,
  setup: Setup,
  caller: Caller,
  session: Session,
) {
  last_line = serve_caller(edit connection, setup, caller, session) catch FellBehind(_) {
    "BYE too_slow"
  }

  session.wait_on_client(() => send_lines(edit connection, [last_line]))
}

// Returns the line to close the connection with.
fn serve_caller(
  edit connection: listener.Connection,
  setup: Setup,
  caller: Caller,
  session: Session,
) -> Text {
  var reader = session.wait_on_client(() => send_briefing(edit connection, caller))
  session.wait_on_client(() => connection.send("OK {caller.name}\n"))
  while not session.is_replaced() {
    session.wait_on_client(() => send_news(edit connection, edit reader))
    line = read_request(edit connection, session, reader) else continue
    reply = respond(setup, caller, line) catch reason {
      // The client has lost its place, so its later lines mustn't run as commands.
      if reason is :unknown_command { return messages.rejection(reason) }
      messages.rejection(reason)
    }

    // The notices go first, so a client that has its reply has also seen what the request did.
    session.wait_on_client(() => {
      send_news(edit connection, edit reader)
      connection.send("{reply}\n")
    })
  }

  "BYE replaced"
}

// Returns none if there's news to send first, or if the session is replaced.
fn read_request(
  edit connection: listener.Connection,
  session: Session,
  reader: Reader,
) -> List<u8>? {
  news = database.watch(state => reader.has_news(state.notices)) catch _ {
    fail listener.EndReason.aborted
  }

  connection.mark_idle()

  // This read doesn't wait on the client, and a cancel would lose the replies that are held back.
  if connection.buffered().has('\n') {
    return connection.read_line_or(max_line_size, news.key, () => news.is_due())
  }

  session.wait_on_client(() => {
    connection.read_line_or(max_line_size, news.key, () => news.is_due() or session.is_replaced())
  }) catch reason {
    if session.is_replaced() { none } else { fail reason }
  }
}

fn send_briefing(edit connection: listener.Connection, caller: Caller) -> Reader {
  if caller.role is :dispatcher { changes.wait_for_warnings() }
  (lines, reader) = read_briefing(caller)
  send_lines(edit connection, lines)
  reader
}

// Sends all that has been posted so far. It doesn't chase what's posted meanwhile, which could keep
// a slow client's requests waiting for ever.
fn send_news(edit connection: listener.Connection, edit reader: Reader) {
  latest = latest_saved_notice()
  while reader.last_read < latest { send_lines(edit connection, read_news(edit reader)) }
}

// This and `read_briefing` let go of the State before anything is sent. Otherwise each client that
// stopped reading would keep an old one in memory.
fn read_news(edit reader: Reader) -> List<Text> {
  reader.take_news(database.state().notices) else fail FellBehind {}
}

// The briefing and the Reader come from one State, so no notice is missed or repeated.
fn read_briefing(caller: Caller) -> (List<Text>, Reader) {
  state = database.state()
  lines = queries.briefing(state, caller.role, caller.name)
  (lines, state.notices.reader(caller.role, caller.name))
}

// The listener holds output back while more requests are waiting, but an offer can't wait for
// those.
fn send_lines(edit connection: listener.Connection, lines: [Text]) {
  if lines.is_empty() { return }
  connection.send("{lines.join("\n")}\n")
  connection.flush()
}

fn sign_in(socket: net.Conn, accounts: Accounts, line: [u8]) -> Caller {
  hello = requests.parse_hello(line)
  accounts.sign_in(socket, hello.role, hello.token)
}

fn respond(setup: Setup, caller: Caller, line: [u8]) -> Text {
  match requests.parse(line) {
    :ping => "OK {Clock.now()}"
    :query(query) => queries.answer(database.state(), setup.travel, caller.role, query)
    :dispatcher(command) => {
      if caller.role is not :dispatcher { fail Rejection.not_allowed }
      changes.save(setup, :by_dispatcher(command))
    }
    :courier(command) => {
      if caller.role is not :courier { fail Rejection.not_allowed }
      changes.save(setup, :by_courier(caller.name, command))
    }
  }
}

pub fn send_goodbye(socket: net.Conn, reason: listener.EndReason) {
  match reason {
    :full => _ = Net.write(socket, "BYE full\n")
    :draining => _ = Net.write(socket, "BYE shutting_down\n")
    :idle => _ = Net.write(socket, "BYE idle\n")
    :too_long => _ = Net.write(socket, "BYE line_too_long\n")
    :stopped(_) | :closed | :aborted => {}
  }
}
