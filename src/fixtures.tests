// What the tests share: the sample town, and times counted in seconds from 09:00.
import ./parcels { Job, Window }
import ./routes { Placement, Route, Stop }
import ./travel { TravelTimes }

pub const travel_csv: [u8] = embed "../sample/travel.csv"

// The depot, the mill, the park and the quay are along one road, 300 s apart. Only the drive from
// the quay to the depot is slower, at 1000 s.
pub fn town() -> TravelTimes {
  travel.parse(travel_csv.utf8_lossy()) catch _ { panic("the sample is valid") }
}

pub fn at(seconds: Int) -> Moment { Moment.from_seconds(1_803_891_600 + seconds) }

pub fn job(pickup: Str, destination: Str, opens: Int, closes: Int) -> Job {
  Job { pickup, destination, window: Window { opens: at(opens), closes: at(closes) } }
}

pub fn from_depot(take stops: List<Stop>) -> Route {
  Route { version: 1, place: "depot", free_at: at(0), stops }
}

pub fn first_job(first: Job) -> List<Stop> {
  from_depot([]).stops_with("p1", first, Placement { pickup: 0, delivery: 0 })
}

expect "{at(0)}" == "2027-03-01T09:00:00.000Z"
