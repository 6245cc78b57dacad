// A dispatch server that auctions parcel pickups to couriers.
import cli
import io
import net
import system
import tasks
import server/config
import server/listener
import server/saved_state
import ./access { Accounts }
import ./changes
import ./sessions { Register, Sessions }
import ./setup { Setup, Wait }
import ./state { database }
import ./talk
import ./travel { TravelTimes }

data Options is cli.Cli {
  listen: net.Address,       // where devices and dispatchers connect
  travel: cli.File,          // a CSV file of travel times, with the columns from, to and seconds
  data: cli.File?,           // the folder for parcels, bids and routes (data by default)
  bid_time: Wait = 10s,      // how long an auction takes bids
  confirm_time: Wait = 15s,  // how long a courier has to confirm an offer
}

// A change of route can end every auction, and so remove every bid. The limit on auctions and the
// number of couriers bound that.
const store_options = saved_state.Options { max_change_bytes: system.no_limit }

fn read_travel_times(file: cli.File) -> TravelTimes {
  travel.parse(io.read_text(file.path())) catch e {
    fail config.exit_error(2, "can't use the travel times in {file}: {e}")
  }
}

fn keep_time(setup: Setup) {
  _ = tasks.all(
    () => changes.track_sent_notices(setup),
    () => changes.act_on_deadlines(setup),
    () => changes.refresh_warnings(setup),
  )
}

fn serve(address: net.Address, accounts: Accounts, setup: Setup) {
  // Nothing but changes.stet can write to the store, and only for the server or a signed-in caller.
  claim never uses saved_state.Store except [
    changes.save,
    changes.track_sent_notices,
    changes.act_on_deadlines,
    changes.refresh_warnings,
    saved_state.Database.state,
    saved_state.Database.watch,
  ]

  claim never uses changes.save except [talk.handle_connection]

  has_listened = listener.serve(
    address.host,
    address.port,
    talk.options,
    port => Console.line("listening on {address.line_with_port(port)}"),
    connection => talk.handle_connection(edit connection, accounts, setup),
    talk.send_goodbye,
    background: () => keep_time(setup),
  )
  if not has_listened { tasks.quit(1) }
}

fn main() {
  system.private_file_modes()  // so that this machine's other users can't read what it saves
  options = cli.read<Options>("dispatch")
  accounts = access.accounts_from_env()
  setup = Setup {
    travel: read_travel_times(options.travel),
    bid_time: options.bid_time,
    confirm_time: options.confirm_time,
  }

  data: Path = options.data?.path() else "data"
  with saved_state.Store = database.open_in(data, store_options), Sessions = Register() {
    database.upkeep().run(() => serve(options.listen, accounts, setup))
  }
}
