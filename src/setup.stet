// What the operator sets up, which doesn't change while the server runs.
import ./travel { TravelTimes }

pub type Wait = Duration where 0s < it, "has to be more than 0s"

pub data Setup {
  travel: TravelTimes,
  bid_time: Wait,      // how long an auction takes bids
  confirm_time: Wait,  // how long a courier has to confirm an offer
}
