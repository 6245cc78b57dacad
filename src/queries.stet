// The requests that only read.
import ./rejection { Rejection }
import ./requests { Query }
import ./travel { TravelTimes }

// Returns the reply.
pub fn answer(travel: TravelTimes, query: Query) -> Text {
  var reply = "OK"
  match query {
    :places => for place in travel.places() { reply.add(" {place}") }
    :times(from) => {
      if not travel.has(from) { fail Rejection.unknown_place }
      for to in travel.places() {
        if travel.between(from, to) is some(seconds) { reply.add(" {to}={seconds}") }
      }
    }
  }

  reply
}
