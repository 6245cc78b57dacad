// Carries out the requests that change something. Each function returns the reply.
import ./auctions
import ./requests { DispatcherCommand }
import ./setup { Setup }
import ./state { State }

pub fn run_for_dispatcher(edit state: State, setup: Setup, command: DispatcherCommand) -> Text {
  match command {
    :submit(id, job) => auctions.submit(edit state, setup, id, job)
  }

  "OK"
}
