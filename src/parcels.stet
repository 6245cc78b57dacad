// A parcel, and what has been promised about it.
import ./names { Place }

// The parcel is to be delivered between these times, which are both included.
pub data Window { opens: Moment, closes: Moment } where opens <= closes

pub data Job { pickup: Place, destination: Place, window: Window }

pub data Parcel { job: Job }
