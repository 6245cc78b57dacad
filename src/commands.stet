// Carries out the requests that change something. Each function returns the reply.
import ./auctions
import ./messages
import ./names { Name }
import ./progress
import ./requests { CourierCommand, DispatcherCommand }
import ./setup { Setup }
import ./state { State }

pub fn run_for_dispatcher(
  edit state: State,
  setup: Setup,
  now: Moment,
  command: DispatcherCommand,
) -> Text {
  match command {
    :submit(id, job) => auctions.submit(edit state, setup, now, id, job)
    :retry(id) => auctions.retry(edit state, setup, now, id)
    :cancel(id) => auctions.cancel(edit state, now, id)
  }

  "OK"
}

pub fn run_for_courier(
  edit state: State,
  setup: Setup,
  now: Moment,
  courier: Name,
  command: CourierCommand,
) -> Text {
  match command {
    :arrive(place) => progress.arrive(edit state, setup, now, courier, place)
    :set_off(place) => progress.set_off(edit state, setup, now, courier, place)
    :bid(id, bid) => auctions.place_bid(edit state, setup, now, courier, id, bid)
    :confirm(id, offer) => {
      outcome = auctions.confirm(edit state, setup, now, courier, id, offer)
      if outcome is :passed_on(reason) { return messages.rejection(reason) }
    }
    :decline(id, offer) => auctions.decline(edit state, setup, now, courier, id, offer)
    :collect(id) => progress.collect(edit state, setup, now, courier, id)
    :deliver(id) => progress.deliver(edit state, setup, now, courier, id)
  }

  "OK"
}
