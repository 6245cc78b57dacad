// The requests that only read.
import ./access { Role }
import ./messages
import ./names { Name }
import ./rejection { Rejection }
import ./requests { Query }
import ./state { State }
import ./travel { TravelTimes }

// Returns the reply.
pub fn answer(state: State, travel: TravelTimes, role: Role, query: Query) -> Text {
  var reply = "OK"
  match query {
    :places => for place in travel.places() { reply.add(" {place}") }
    :times(from) => {
      if not travel.has(from) { fail Rejection.unknown_place }
      for to in travel.places() {
        if travel.between(from, to) is some(seconds) { reply.add(" {to}={seconds}") }
      }
    }
    :status(id) => {
      if role is not :dispatcher { fail Rejection.not_allowed }
      parcel = state.parcel(id)
      reply.add(" {messages.describe_job(parcel.job)} {messages.describe_status(parcel.status)}")
    }
    :route(courier) => {
      if role is not :dispatcher { fail Rejection.not_allowed }
      reply.add(" {messages.describe_route(state.route(courier))}")
    }
  }

  reply
}

// The notices that bring a client who has just connected up to date.
pub fn briefing(state: State, role: Role, name: Name) -> List<Text> {
  match role {
    :dispatcher => dispatcher_briefing(state)
    :courier => courier_briefing(state, name)
  }
}

fn dispatcher_briefing(state: State) -> List<Text> {
  var lines = ["bidding", "offered", "unassigned", "assigned", "collected"]
    .flat_map(word => state.parcels_with_status(word))
    .map(((id, parcel)) => messages.parcel(id, parcel.status))
  for (courier, forecast) in state.forecasts.all().to_list() {
    for id in forecast.late { lines.push(messages.late(id, courier)) }
  }

  lines
}

fn courier_briefing(state: State, courier: Name) -> List<Text> {
  var lines = List<Text>()
  if state.routes.get(courier) is some(route) { lines.push(messages.route(route)) }
  for (id, parcel) in state.parcels_offered_to(courier) {
    if parcel.status is :offered(offer) { lines.push(messages.offer(id, parcel.job, offer)) }
  }

  for (id, parcel) in state.parcels_with_status("bidding") {
    if parcel.status is :bidding(deadline) {
      lines.push(messages.auction(id, parcel.job, deadline))
    }
  }

  lines
}
