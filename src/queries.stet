// The requests that only read.
import ./access { Role }
import ./messages
import ./names { Name }
import ./rejection { Rejection }
import ./requests { Query }
import ./state { State }
import ./travel { TravelTimes }

// Returns the reply.
pub fn answer(travel: TravelTimes, query: Query) -> Text {
  var reply = "OK"
  match query {
    :places => for place in travel.places() { reply.add(" {place}") }
    :times(from) => {
      if not travel.has(from) { fail Rejection.unknown_place }
      for to in travel.places() {
        if travel.between(from, to) is some(seconds) { reply.add(" {to}={seconds}") }
      }
    }
  }

  reply
}

// The notices that bring a client who has just connected up to date.
pub fn briefing(state: State, role: Role, name: Name) -> List<Text> {
  var lines = List<Text>()
  if role is :courier and state.routes.get(name) is some(route) {
    lines.push(messages.route(route))
  }

  lines
}
