// What the operator sets up, which doesn't change while the server runs.
import ./travel { TravelTimes }

pub data Setup {
  travel: TravelTimes,
  bid_time: Duration,      // how long an auction takes bids
  confirm_time: Duration,  // how long a courier has to confirm an offer
}
