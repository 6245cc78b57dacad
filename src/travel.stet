// The operator's travel times between places.
import csv
import ./names { Place }

const max_seconds = 1_000_000

pub type Seconds = Int where 0 <= it <= max_seconds

data Leg { from: Place, to: Place, seconds: Seconds }
Leg is csv.Csv

pub type TravelTimes { from_place: Map<Text, Map<Text, Seconds>> = Map() }

pub type InvalidLeg = repeated(from: Place, to: Place) | not_zero(place: Place)

pub InvalidLeg is Shown {
  fn text(self) -> LogLine {
    match self {
      :repeated(from, to) => "the time from {from} to {to} is given twice"
      :not_zero(place) => "the time from {place} to itself has to be 0"
    }
  }
}

// Reads CSV with the columns from, to and seconds. A row also covers the way back, unless that has
// a row of its own.
pub fn parse(text: Str) -> TravelTimes {
  legs = csv.decode<Leg>(text, ',')
  var from_place = Map<Text, Map<Text, Seconds>>()
  for Leg { from, to, seconds } in legs {
    if from == to and seconds != 0 { fail InvalidLeg.not_zero(from) }
    edit outward = from_place.get_or_insert(from, Map())
    if outward.has(to) { fail InvalidLeg.repeated(from, to) }
    outward[to] = seconds
  }

  for Leg { from, to, seconds } in legs {
    edit back = from_place.get_or_insert(to, Map())
    if not back.has(from) { back[from] = seconds }
  }

  TravelTimes { from_place }
}

pub fn TravelTimes.has(self, place: Str) -> Bool { @from_place.has(place) }

pub fn TravelTimes.places(self) -> List<Text> { @from_place.keys() }

// Returns none if the operator gave no time between the two.
pub fn TravelTimes.between(self, from: Str, to: Str) -> Seconds? {
  if from == to { return 0 }
  (try @from_place.get(from)).get(to)
}
