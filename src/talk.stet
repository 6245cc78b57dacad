// Handles one connection. A request gets its reply only once its change is safely on disk.
import error
import net
import server/listener
import server/rules
import ./auctions
import ./queries
import ./rejection { Rejection }
import ./requests
import ./setup { Setup }
import ./state { database }

const max_line_size = 1_024

pub const options: listener.Options = listener.Options {
  files_per_connection: 0,
  request_read_timeout: 30s,
  shutdown_timeout: 4s,
}

pub fn handle_connection(edit connection: listener.Connection, setup: Setup) {
  loop {
    connection.mark_idle()
    line = connection.read_line(max_line_size)
    reply = respond(setup, line) catch e {
      match e {
        // The client may be speaking another protocol, so its later lines mustn't run as commands.
        Rejection(:unknown_command) => return connection.send("ERR unknown_command\n")
        Rejection(reason) => "ERR {reason.name}"
        error.Error(failure) => {
          Log.line("can't save a change: {failure}")
          "ERR try_again"
        }
      }
    }

    connection.send("{reply}\n")
  }
}

fn respond(setup: Setup, line: [u8]) -> Text {
  match requests.parse(line) {
    :query(query) => queries.answer(setup.travel, query)
    :submit(id, job) => {
      database.change(rules.no_caller(), (state, _) => auctions.submit(edit state, setup, id, job))
      "OK"
    }
  }
}

pub fn send_goodbye(socket: net.Conn, reason: listener.EndReason) {
  match reason {
    :full => _ = Net.write(socket, "BYE full\n")
    :draining => _ = Net.write(socket, "BYE shutting_down\n")
    :idle => _ = Net.write(socket, "BYE idle\n")
    :too_long => _ = Net.write(socket, "BYE line_too_long\n")
    :stopped(_) | :closed | :aborted => {}
  }
}
