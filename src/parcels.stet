// A parcel, and what has been promised about it.
import ./names { Place }

// The parcel is to be delivered between these times, which are both included.
pub data Window { opens: Moment, closes: Moment } where opens <= closes

pub data Job { pickup: Place, destination: Place, window: Window }

pub type Status = bidding(deadline: Moment)

pub fn Status.word(self) -> Text {
  match self {
    :bidding(_) => "bidding"
  }
}

pub data Parcel { job: Job, status: Status }
