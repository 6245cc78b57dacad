// Carries out the requests and the deadlines that change something. Each edits a draft of the
// State, which is discarded if it fails.
import ./amendments
import ./auctions
import ./bidding
import ./deadlines
import ./messages
import ./names { Name, ParcelId }
import ./progress
import ./promises { Actor }
import ./requests { CourierCommand, DispatcherCommand }
import ./setup { Setup }
import ./state { State }
import ./times { Now }
import ./warnings

pub type Change =
  | by_dispatcher(DispatcherCommand)
  | by_courier(courier: Name, command: CourierCommand)
  | notices_sent(last: Int)
  | deadline(ParcelId)
  | update_warnings

pub spec fn Change.actor(self) -> Actor {
  match self {
    :by_dispatcher(_) => :dispatcher
    :by_courier(courier, _) => :courier(courier)
    :notices_sent(_) | :deadline(_) | :update_warnings => :server
  }
}

// Makes a change, and returns the reply.
pub fn apply(edit state: State, setup: Setup, now: Now, change: Change) -> Text {
  claim if succeeds { promises.hold_of_write(old state, state, setup, now, change) }

  match change {
    :by_dispatcher(command) => run_for_dispatcher(edit state, setup, now, command)
    :by_courier(courier, command) =>
      return run_for_courier(edit state, setup, now, courier, command)
    :notices_sent(last) => deadlines.note_sent(edit state, setup, now, last)
    :deadline(id) => deadlines.handle_due(edit state, setup, now, id)
    :update_warnings => warnings.update_all(edit state, setup.travel, now)
  }

  "OK"
}

fn run_for_dispatcher(edit state: State, setup: Setup, now: Now, command: DispatcherCommand) {
  claim if succeeds {
    promises.are_kept(old state, state, setup.travel, now.store_time, :dispatcher)
  }

  claim if succeeds { promises.is_done_for_dispatcher(old state, state, command) }
  claim if succeeds {
    promises.new_windows_fit(old state, state, setup.travel, now.wall_time)
  }

  match command {
    :submit(id, job) => auctions.submit(edit state, setup, now.store_time, id, job)
    :retry(id) => auctions.retry(edit state, setup, now.store_time, id)
    :cancel(id) => amendments.cancel(edit state, setup, now, id)
    :recall(id, courier, place) => amendments.recall(edit state, setup, now, id, courier, place)
    :reschedule(id, window) => amendments.reschedule(edit state, setup, now, id, window)
  }
}

fn run_for_courier(
  edit state: State,
  setup: Setup,
  now: Now,
  courier: Name,
  command: CourierCommand,
) -> Text {
  claim if succeeds {
    promises.are_kept(old state, state, setup.travel, now.store_time, :courier(courier))
  }

  claim if succeeds {
    promises.goes_by_report_numbers(old state, state, :by_courier(courier, command))
  }

  match command {
    :report(report, number) => {
      age = progress.record(edit state, setup, now, courier, report, number)
      if age is :outdated { return "OK old" }
    }
    :bid(id, bid) => bidding.place_bid(edit state, setup, now.store_time, courier, id, bid)
    :confirm(id, offer) => {
      outcome = bidding.confirm(edit state, setup, now, courier, id, offer)
      if outcome is :passed_on(reason) { return messages.rejection(reason) }
    }
    :decline(id, offer) => bidding.decline(edit state, setup, now.store_time, courier, id, offer)
  }

  "OK"
}
