// A parcel, and what has been promised about it.
import ./bids { Bid }
import ./names { Name, Place }

const history_time = 30 * 24h  // A parcel is forgotten this long after it's delivered or canceled.

// The parcel is to be delivered between these times, which are both included.
pub data Window { opens: Moment, closes: Moment } where opens <= closes

pub data Job { pickup: Place, destination: Place, window: Window }

// The chance for one courier to confirm their bid. Each of a parcel's offers has its own number, so
// a late answer to one can't be taken for an answer to the next.
pub data Offer { number: Int, courier: Name, bid: Bid, deadline: Moment }

pub type Status =
  | bidding(deadline: Moment)
  | offered(Offer)
  | unassigned  // Nobody qualified.
  | assigned(courier: Name)
  | collected(courier: Name)
  | delivered(courier: Name, at: Moment)
  | canceled(at: Moment)

pub fn Status.word(self) -> Text {
  match self {
    :bidding(_) => "bidding"
    :offered(_) => "offered"
    :unassigned => "unassigned"
    :assigned(_) => "assigned"
    :collected(_) => "collected"
    :delivered(_, _) => "delivered"
    :canceled(_) => "canceled"
  }
}

pub data Parcel {
  job: Job,
  status: Status,
  offers_made: Int = 0,
  times_reopened: Size = 0,     // since a dispatcher last started its auction
  recalled_from: Name? = none,  // the courier who may not bid, if a recall started that auction
}

// The courier that the parcel belongs to. An offer doesn't count until it's confirmed.
pub fn Parcel.owner(self) -> Name? {
  match @status {
    :assigned(courier) | :collected(courier) | :delivered(courier, _) => courier
    :bidding(_) | :offered(_) | :unassigned | :canceled(_) => none
  }
}

// The courier who still has to deliver it.
pub fn Parcel.carrier(self) -> Name? {
  if @status is :assigned(courier) | :collected(courier) { courier } else { none }
}

// When the server has to act on this parcel, if nobody else has by then.
pub fn Parcel.due(self) -> Moment? {
  match @status {
    :bidding(deadline) => deadline
    :offered(offer) => offer.deadline
    :delivered(_, at) | :canceled(at) => at + history_time
    :unassigned | :assigned(_) | :collected(_) => none
  }
}
