// The only way into the store. The store runs these two closures and no others, so what they claim
// is true of all that's ever saved.
import error
import server/jobs
import server/rules
import ./commands { Change }
import ./promises
import ./rejection { Rejection }
import ./setup { Setup }
import ./state { database }

// Makes a change, and returns its reply once it's on disk.
pub fn save(setup: Setup, change: Change) -> Text {
  claim before commands.apply(_, _, _, applied) { applied == change }

  database.change(rules.no_caller(), (state, tx) => {
    claim if succeeds {
      promises.are_kept(old state, state, setup.travel, tx.now, change.actor())
    }

    claim if succeeds and change is :by_dispatcher(command) {
      promises.is_done_for_dispatcher(state, command)
    }

    commands.apply(edit state, setup, tx.now, change)
  }) catch error.Error(failure) {
    Log.line("can't save a change: {failure}")
    fail Rejection.try_again
  }
}

// Acts on each deadline as it comes, until the server stops.
pub fn keep_deadlines(setup: Setup) {
  claim before commands.apply(_, _, _, applied) { applied is :deadline(_) }

  jobs.when_due(
    database,
    state => state.parcels.times(it => it.due),
    (state, tx, id) => {
      claim promises.are_kept(old state, state, setup.travel, tx.now, :clock)

      _ = commands.apply(edit state, setup, tx.now, :deadline(id)) catch reason {
        panic("a deadline was refused with {reason.name}")
      }
    },
  )
}
