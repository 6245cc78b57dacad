// The only way into the store. The store runs these closures and no others, so what they
// claim is true of all that's ever saved.
import error
import tasks
import server/jobs
import server/rules
import ./commands { Change }
import ./promises
import ./rejection { Rejection }
import ./setup { Setup }
import ./state { database, latest_saved_notice }
import ./times { Now }
import ./warnings

// Warnings are due within a second. They're polled, and not scheduled as the deadlines are, so that
// this also holds when the clock is set forward or back.
const warning_interval = 250ms

const time_to_send = 10ms  // for the connections to get their turn
const retry_interval = 1s

// Makes a change, and returns its reply once it's on disk.
pub fn save(setup: Setup, change: Change) -> Text {
  claim before commands.apply(_, _, _, applied) { applied == change }

  database.change(rules.no_caller(), (state, tx) => {
    claim if succeeds {
      promises.are_kept(old state, state, setup.travel, tx.now, change.actor())
    }

    claim if succeeds and change is :by_dispatcher(command) {
      promises.is_done_for_dispatcher(old state, state, command)
    }

    claim if succeeds { promises.goes_by_report_numbers(old state, state, change) }

    commands.apply(edit state, setup, Now(tx.now, Clock.now()), change)
  }) catch error.Error(failure) {
    Log.line("can't save a change: {failure}")
    fail Rejection.try_again
  }
}

// Notes when each AUCTION and OFFER has gone out, until the server stops.
pub fn start_deadlines(setup: Setup) {
  while wait_for_unsent_notice() {
    note_notices_sent(setup) catch failure {
      Log.line("can't start the deadlines: {failure}")
      _ = tasks.sleep(retry_interval)
    }
  }
}

// Returns false once the server is stopping.
fn wait_for_unsent_notice() -> Bool {
  watch = database.watch(state => state.unsent.all().limit(1).count() > 0) catch failure {
    panic("a table in memory couldn't be read: {failure}")
  }

  watch.key.wait_until(test: () => watch.is_due()) and not tasks.is_canceled()
}

fn note_notices_sent(setup: Setup) {
  claim before commands.apply(_, _, _, applied) { applied is :notices_sent(_) }

  // A connection sends what's on disk as soon as it gets a turn, unless it's waiting for a request
  // of its own to be saved. An empty change returns once all of those have been.
  last_sent = latest_saved_notice()
  _ = tasks.sleep(time_to_send)
  database.change(rules.no_caller(), (_, _) => {})

  database.change(rules.no_caller(), (state, tx) => {
    claim promises.are_kept(old state, state, setup.travel, tx.now, :server)

    _ = commands.apply(
      edit state,
      setup,
      Now(tx.now, Clock.now()),
      :notices_sent(last_sent),
    ) catch reason {
      panic("the sent notices were refused with {reason.name}")
    }
  })
}

// Acts on each deadline as it comes, until the server stops.
pub fn keep_deadlines(setup: Setup) {
  claim before commands.apply(_, _, _, applied) { applied is :deadline(_) }

  jobs.when_due(
    database,
    state => state.parcels.times(it => it.due),
    (state, tx, id) => {
      claim promises.are_kept(old state, state, setup.travel, tx.now, :server)

      _ = commands.apply(edit state, setup, Now(tx.now, Clock.now()), :deadline(id)) catch reason {
        panic("a deadline was refused with {reason.name}")
      }
    },
  )
}

// Keeps the warnings up to date as time passes, until the server stops.
pub fn keep_warnings(setup: Setup) {
  claim before commands.apply(_, _, _, applied) { applied is :update_warnings }

  loop {
    if are_warnings_behind() {
      database.change(rules.no_caller(), (state, tx) => {
        claim promises.are_kept(old state, state, setup.travel, tx.now, :server)

        _ = commands.apply(
          edit state,
          setup,
          Now(tx.now, Clock.now()),
          :update_warnings,
        ) catch reason {
          panic("the warnings were refused with {reason.name}")
        }
      }) catch failure {
        Log.line("can't update the warnings: {failure}")
      }
    }

    if tasks.sleep(warning_interval) is not :woke { return }
  }
}

// Waits for `keep_warnings` to catch up. It gives up in the end, so that a stalled disk doesn't
// stop a dispatcher from signing in.
pub fn wait_for_warnings() {
  tasks.limit_waits(1s, () => {
    while are_warnings_behind() and tasks.sleep(10ms) is :woke {}
  })
}

fn are_warnings_behind() -> Bool {
  not warnings.couriers_to_update(database.state(), Clock.now()).is_empty()
}
