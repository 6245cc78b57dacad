// Takes a parcel from its submission to a courier. Each function edits a draft of the State, which
// is discarded if it fails.
import ./names { ParcelId }
import ./parcels { Job, Parcel }
import ./rejection { Rejection }
import ./setup { Setup }
import ./state { State }

// Submitting the same parcel again changes nothing, so it's safe after a lost reply.
pub fn submit(edit state: State, setup: Setup, id: ParcelId, job: Job) {
  if state.parcels.get(id) is some(known) {
    if known.job != job { fail Rejection.id_in_use }
    return
  }

  if not setup.travel.has(job.pickup) or not setup.travel.has(job.destination) {
    fail Rejection.unknown_place
  }

  state.parcels.insert(id, Parcel { job })
}
