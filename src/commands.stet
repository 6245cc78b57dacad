// Carries out the requests and the deadlines that change something.
import ./auctions
import ./deadlines
import ./messages
import ./names { Name, ParcelId }
import ./progress
import ./promises { Actor }
import ./requests { CourierCommand, DispatcherCommand }
import ./setup { Setup }
import ./state { State }
import ./warnings

pub type Change =
  | by_dispatcher(DispatcherCommand)
  | by_courier(courier: Name, command: CourierCommand)
  | notices_sent(last: Int)
  | deadline(ParcelId)
  | update_warnings

pub spec fn Change.actor(self) -> Actor {
  match self {
    :by_dispatcher(_) => :dispatcher
    :by_courier(courier, _) => :courier(courier)
    :notices_sent(_) | :deadline(_) | :update_warnings => :clock
  }
}

// Makes a change to a draft of the State, and returns the reply. `now` is the store's time, which
// deadlines and bids go by. It stands still if the clock is set back by up to a minute, so reports
// and lateness go by `clock`, which is otherwise the same.
pub fn apply(edit state: State, setup: Setup, now: Moment, clock: Moment, change: Change) -> Text {
  proved require clock <= now
  claim if succeeds {
    promises.are_kept(old state, state, setup.travel, now, change.actor())
  }

  claim if succeeds and change is :by_dispatcher(command) {
    promises.is_done_for_dispatcher(old state, state, command)
  }

  claim if succeeds {
    promises.new_windows_fit(old state, state, setup.travel, clock)
  }

  claim if succeeds { promises.goes_by_report_numbers(old state, state, change) }
  claim if succeeds {
    promises.leaves_time_to_answer(old state, state, setup, clock)
  }

  match change {
    :by_dispatcher(command) => run_for_dispatcher(edit state, setup, now, clock, command)
    :by_courier(courier, command) =>
      return run_for_courier(edit state, setup, now, clock, courier, command)
    :notices_sent(last) => deadlines.note_sent(edit state, setup, now, clock, last)
    :deadline(id) => auctions.handle_due(edit state, setup, now, clock, id)
    :update_warnings => warnings.update_all(edit state, setup.travel, now, clock)
  }

  "OK"
}

fn run_for_dispatcher(
  edit state: State,
  setup: Setup,
  now: Moment,
  clock: Moment,
  command: DispatcherCommand,
) {
  claim if succeeds {
    promises.are_kept(old state, state, setup.travel, now, :dispatcher)
  }

  claim if succeeds { promises.is_done_for_dispatcher(old state, state, command) }
  claim if succeeds {
    promises.new_windows_fit(old state, state, setup.travel, clock)
  }

  match command {
    :submit(id, job) => auctions.submit(edit state, setup, now, id, job)
    :retry(id) => auctions.retry(edit state, setup, now, id)
    :cancel(id) => auctions.cancel(edit state, setup, now, clock, id)
    :recall(id, courier, place) =>
      auctions.recall(edit state, setup, now, clock, id, courier, place)
    :reschedule(id, window) => auctions.reschedule(edit state, setup, now, clock, id, window)
  }
}

fn run_for_courier(
  edit state: State,
  setup: Setup,
  now: Moment,
  clock: Moment,
  courier: Name,
  command: CourierCommand,
) -> Text {
  claim if succeeds {
    promises.are_kept(old state, state, setup.travel, now, :courier(courier))
  }

  claim if succeeds {
    promises.goes_by_report_numbers(old state, state, :by_courier(courier, command))
  }

  match command {
    :report(report, number) => {
      age = progress.record(edit state, setup, now, clock, courier, report, number)
      if age is :outdated { return "OK old" }
    }
    :bid(id, bid) => auctions.place_bid(edit state, setup, now, courier, id, bid)
    :confirm(id, offer) => {
      outcome = auctions.confirm(edit state, setup, now, clock, courier, id, offer)
      if outcome is :passed_on(reason) { return messages.rejection(reason) }
    }
    :decline(id, offer) => auctions.decline(edit state, setup, now, courier, id, offer)
  }

  "OK"
}
