// The only way into the store. The store runs these closures and no others, and each one that edits
// anything claims `promises.hold_of_write`, so that's true of all that's ever saved.
import error
import tasks
import server/jobs
import server/rules
import server/saved_state { Tx }
import ./commands { Change }
import ./promises
import ./rejection { Rejection }
import ./setup { Setup }
import ./state { State, database, latest_saved_notice }
import ./times { Now }
import ./warnings

// Warnings are due within a second. They're polled, and not scheduled as the deadlines are, so that
// this also holds when the clock is set forward or back.
const warning_interval = 250ms

const time_to_send = 10ms  // for the connections to get their turn
const retry_interval = 1s

// Makes a caller's change, and returns its reply once it's on disk.
pub fn save(setup: Setup, change: Change) -> Text {
  claim before commands.apply(_, _, _, applied) { applied == change }

  database.change(rules.no_caller(), (state, tx) => {
    claim if succeeds {
      last Clock.now returned reading
        and promises.hold_of_write(old state, state, setup, Now(tx.now, reading), change)
    }

    commands.apply(edit state, setup, Now(tx.now, Clock.now()), change)
  }) catch error.Error(failure) {
    Log.line("can't save a change: {failure}")
    fail Rejection.try_again
  }
}

// ## The server's own changes

// It's inline so that the proof of its callers' claims can see which change they pass.
inline fn save_own(setup: Setup, change: Change) {
  database.change(rules.no_caller(), (state, tx) => {
    claim last Clock.now returned reading
      and promises.hold_of_write(old state, state, setup, Now(tx.now, reading), change)

    apply_own(edit state, tx, setup, change)
  })
}

// Nobody asked for this change, so only a bug can get it refused.
fn apply_own(edit state: State, tx: Tx, setup: Setup, change: Change) {
  _ = commands.apply(edit state, setup, Now(tx.now, Clock.now()), change) catch reason {
    panic("the server's own change was refused with {reason.name}")
  }
}

// Acts on each deadline as it comes, until the server stops.
pub fn act_on_deadlines(setup: Setup) {
  claim before commands.apply(_, _, _, applied) { applied is :deadline(_) }

  jobs.when_due(
    database,
    state => state.parcels.times(it => it.due),
    (state, tx, id) => {
      claim last Clock.now returned reading
        and promises.hold_of_write(old state, state, setup, Now(tx.now, reading), :deadline(id))

      apply_own(edit state, tx, setup, :deadline(id))
    },
  )
}

// Notes when each AUCTION and OFFER has gone out, until the server stops.
pub fn track_sent_notices(setup: Setup) {
  while wait_for_unsent_notice() {
    note_notices_sent(setup) catch failure {
      Log.line("can't start the deadlines: {failure}")
      _ = tasks.sleep(retry_interval)
    }
  }
}

// Returns false once the server is stopping.
fn wait_for_unsent_notice() -> Bool {
  watch = database.watch(state => state.unsent.all().limit(1).count() > 0) catch failure {
    panic("a table in memory couldn't be read: {failure}")
  }

  watch.key.wait_until(test: () => watch.is_due()) and not tasks.is_canceled()
}

fn note_notices_sent(setup: Setup) {
  claim before commands.apply(_, _, _, applied) { applied is :notices_sent(_) }

  // A connection sends what's on disk as soon as it gets a turn, unless it's waiting for a request
  // of its own to be saved. An empty change returns once all of those have been.
  last_sent = latest_saved_notice()
  _ = tasks.sleep(time_to_send)
  database.change(rules.no_caller(), (_, _) => {})

  save_own(setup, :notices_sent(last_sent))
}

// Keeps the warnings up to date as time passes, until the server stops.
pub fn refresh_warnings(setup: Setup) {
  claim before commands.apply(_, _, _, applied) { applied is :update_warnings }

  loop {
    if are_warnings_behind() {
      save_own(setup, :update_warnings) catch failure {
        Log.line("can't update the warnings: {failure}")
      }
    }

    if tasks.sleep(warning_interval) is not :woke { return }
  }
}

// Waits for `refresh_warnings` to catch up. It gives up in the end, so that a stalled disk doesn't
// stop a dispatcher from signing in.
pub fn wait_for_warnings() {
  tasks.limit_waits(1s, () => {
    while are_warnings_behind() and tasks.sleep(10ms) is :woke {}
  })
}

fn are_warnings_behind() -> Bool {
  not warnings.couriers_to_update(database.state(), wall_time: Clock.now()).is_empty()
}
