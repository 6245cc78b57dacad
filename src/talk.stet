// Handles one connection. A request gets its reply only once its change is safely on disk.
import error
import net
import server/listener
import server/rules
import server/saved_state
import ./access { Accounts, Caller }
import ./commands
import ./queries
import ./rejection { Rejection }
import ./requests
import ./setup { Setup }
import ./state { State, database }

const max_line_size = 1_024

pub const options: listener.Options = listener.Options {
  files_per_connection: 0,
  idle_timeout: 30s,
  request_read_timeout: 30s,
  shutdown_timeout: 4s,
}

pub fn handle_connection(edit connection: listener.Connection, accounts: Accounts, setup: Setup) {
  connection.mark_idle()
  first_line = connection.read_line(max_line_size)
  caller = sign_in(connection.socket, accounts, first_line) catch reason {
    return connection.send("ERR {reason.name}\n")
  }

  connection.evict_when_full = :never
  connection.idle_timeout = forever  // A device may only listen. TCP keepalive drops a dead one.
  connection.send("OK {caller.name}\n")
  loop {
    connection.mark_idle()
    line = connection.read_line(max_line_size)
    reply = respond(setup, caller, line) catch reason {
      // The client has lost its place, so its later lines mustn't run as commands.
      if reason is :unknown_command { return connection.send("ERR {reason.name}\n") }
      "ERR {reason.name}"
    }

    connection.send("{reply}\n")
  }
}

fn sign_in(socket: net.Conn, accounts: Accounts, line: [u8]) -> Caller {
  hello = requests.parse_hello(line)
  accounts.sign_in(socket, hello.role, hello.token)
}

fn respond(setup: Setup, caller: Caller, line: [u8]) -> Text {
  match requests.parse(line) {
    :ping => "OK {Clock.now()}"
    :query(query) => queries.answer(setup.travel, query)
    :dispatcher(command) => {
      if caller.role is not :dispatcher { fail Rejection.not_allowed }
      save((state, _) => commands.run_for_dispatcher(edit state, setup, command))
    }
  }
}

// Makes one change to the State, and returns its reply once it's on disk.
fn save(change: saved_state.Edit<State, Text, Rejection>) -> Text {
  database.change(rules.no_caller(), change) catch error.Error(failure) {
    Log.line("can't save a change: {failure}")
    fail Rejection.try_again
  }
}

pub fn send_goodbye(socket: net.Conn, reason: listener.EndReason) {
  match reason {
    :full => _ = Net.write(socket, "BYE full\n")
    :draining => _ = Net.write(socket, "BYE shutting_down\n")
    :idle => _ = Net.write(socket, "BYE idle\n")
    :too_long => _ = Net.write(socket, "BYE line_too_long\n")
    :stopped(_) | :closed | :aborted => {}
  }
}
