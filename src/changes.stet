// The only way into the store. Each change is one call of `commands.apply` and nothing else, so
// what's true of that function is true of all that's ever saved.
import error
import server/jobs
import server/rules
import ./commands { Change }
import ./rejection { Rejection }
import ./setup { Setup }
import ./state { database }

// Makes a change, and returns its reply once it's on disk.
pub fn save(setup: Setup, change: Change) -> Text {
  claim before commands.apply(_, _, _, applied) { applied == change }

  database.change(
    rules.no_caller(),
    (state, tx) => commands.apply(edit state, setup, tx.now, change),
  ) catch error.Error(failure) {
    Log.line("can't save a change: {failure}")
    fail Rejection.try_again
  }
}

// Acts on each deadline as it comes, until the server stops.
pub fn keep_deadlines(setup: Setup) {
  claim before commands.apply(_, _, _, applied) { applied is :deadline(_) }

  jobs.when_due(
    database,
    state => state.parcels.times(it => it.due),
    (state, tx, id) => {
      _ = commands.apply(edit state, setup, tx.now, :deadline(id)) catch reason {
        panic("a deadline was refused with {reason.name}")
      }
    },
  )
}
