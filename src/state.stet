// The stored data, and the rules that every change to it has to follow.
import server/saved_state
import server/store
import ./bids { Bid }
import ./forecasts { Forecast }
import ./messages
import ./names { Name, ParcelId }
import ./notices { Audience, Notices }
import ./parcels { Job, Offer, Parcel }
import ./rejection { Rejection }
import ./routes { Route, Stop }
import ./travel { TravelTimes }

pub data PlacedBid { bid: Bid, placed_at: Moment }

// A change of route has cost a courier their bid or their offer, since the parcel's auction last
// opened, and they haven't bid on it again.
pub data LostTurn {}

pub data ParcelIndexes { status: store.Index<Text>, offered_to: store.Index<Name>, due: store.Due }

pub ParcelIndexes is store.Indexes<ParcelId, Parcel> {
  fn add_keys(edit self, _id: ParcelId, parcel: Parcel) {
    @status.add(parcel.status.word())
    if parcel.status is :offered(offer) { @offered_to.add(offer.courier) }
    @due.add(parcel.due())
  }
}

pub data BidIndexes { courier: store.Index<Name> }

pub BidIndexes is store.Indexes<(ParcelId, Name), PlacedBid> {
  fn add_keys(edit self, key: (ParcelId, Name), _bid: PlacedBid) { @courier.add(key.1) }
}

pub data State {
  parcels: store.Table<ParcelId, Parcel, store.InMemory, ParcelIndexes> = store.Table(),
  bids: store.Table<(ParcelId, Name), PlacedBid, store.InMemory, BidIndexes> = store.Table(),
  lost_turns: store.Table<(ParcelId, Name), LostTurn> = store.Table(),
  routes: store.Table<Name, Route> = store.Table(),                // by courier
  highest_report_numbers: store.Table<Name, Int> = store.Table(),  // by courier

  // By courier. They aren't saved, since the travel times may be different after a restart.
  forecasts: store.Table<Name, Forecast, store.Unsaved> = store.Table(),

  // By parcel, the number of an AUCTION or an OFFER that may not have gone out yet. They aren't
  // saved, since deadlines run on while the server is down.
  unsent: store.Table<ParcelId, Int, store.Unsaved> = store.Table(),
  notices: Notices = Notices(),
}

pub State is store.Tables

pub const database = saved_state.Database<State>.new()

// A caller that read the State itself would hold it, and all of its notices, while it waits.
pub fn latest_saved_notice() -> Int { database.state().notices.latest() }

pub State is saved_state.Stored {
  // This runs after every change, and nothing is saved if a rule is broken.
  fn rules(before: State, after: State, edit tx: saved_state.Tx) {
    store_time = tx.now

    // Once a parcel has a courier, it stays theirs until it's taken back, or has been delivered and
    // forgotten.
    owners_stay = after.parcels.all_changes(
      before.parcels,
      (_, was, is_now) => match (was, is_now) {
        (some(earlier), some(later)) => earlier.owner() is none
          or later.owner() == earlier.owner()
          or is_taken_back(earlier, later)
        (some(earlier), none) => earlier.status is :delivered(_, _) | :canceled(_)
        (none, _) => true
      },
    )
    kept_owners = tx.keeps_rule(
      "a parcel never goes straight to another courier, or vanishes unfinished",
      owners_stay,
    )
    proved require kept_owners

    offers_are_honored = after.parcels.all_changes(before.parcels, (id, was, is_now) => {
      owner = is_now?.owner() else return true
      earlier = was else return false
      if earlier.owner() is not none { return true }
      earlier.status is :offered(offer)
        and offer.courier == owner
        and before.is_in_time(id, offer.deadline, store_time)
        and before.routes.get(owner)?.version == offer.bid.route_version
    })

    kept_offers =
      tx.keeps_rule("only an open offer on a current route is taken", offers_are_honored)
    proved require kept_offers

    jobs_stay = after.parcels.all_changes(before.parcels, (_, was, is_now) => {
      earlier = was else return true
      later = is_now else return true
      pickup = if is_taken_back(earlier, later) { later.job.pickup } else { earlier.job.pickup }
      window = if may_get_new_window(earlier, later) {
        later.job.window
      } else {
        earlier.job.window
      }

      later.job == Job { ..earlier.job, pickup, window }
    })

    kept_jobs = tx.keeps_rule("a job only changes by a recall's pickup or a new window", jobs_stay)
    proved require kept_jobs

    versions_rise = after.routes.all_changes(before.routes, (_, was, is_now) => {
      earlier = was else return true
      is_now is some(later) and later.version > earlier.version
    })

    kept_versions = tx.keeps_rule("a route that changes gets a new version", versions_rise)
    proved require kept_versions

    stops_are_owned = after.routes.all_changes(before.routes, (courier, _, is_now) => {
      route = is_now else return true
      route.stops.all(stop => after.parcels.get(stop.parcel)?.owner() == courier)
    })

    tx.guard_rule("a route only has its own courier's parcels", stops_are_owned)

    stops_go_too = after.parcels.all_changes(before.parcels, (id, was, is_now) => {
      courier = was?.carrier() else return true
      if is_now?.owner() == courier { return true }
      route = after.routes.get(courier) else return true
      route.stops.all(stop => stop.parcel != id)
    })

    tx.guard_rule("a parcel that's taken back leaves its courier's route", stops_go_too)

    if not tx.skips_proof {
      proved require if before.routes_match_parcels() { after.routes_match_parcels() }
    }
  }
}

fn is_taken_back(earlier: Parcel, later: Parcel) -> Bool {
  match earlier.status {
    :assigned(_) => later.status is :bidding(_) | :unassigned | :canceled(_)
    :collected(_) => later.status is :bidding(_) | :unassigned
    else => false
  }
}

fn may_get_new_window(earlier: Parcel, later: Parcel) -> Bool {
  later.status == earlier.status and earlier.status is :unassigned | :assigned(_) | :collected(_)
}

// Each route has just the stops that its courier still has to make: once each, with the parcel's
// own places and window, and with a pickup before its delivery. So a check of a route's windows
// sees every promise.
pub spec fn State.routes_match_parcels(self) -> Bool {
  every courier: Name {
    every id: ParcelId { @stops_planned(courier, id) == @stops_owed(courier, id) }
  }
}

pub proof fn new_routes_match_parcels() { claim State {}.routes_match_parcels() }

pub spec fn State.stops_planned(self, courier: Name, id: ParcelId) -> [Stop] {
  route = @routes.row(courier) else return []
  routes.stops_for(route.stops, id)
}

pub spec fn State.stops_owed(self, courier: Name, id: ParcelId) -> [Stop] {
  parcel = @parcels.row(id) else return []
  match parcel.status {
    :assigned(owner) if owner == courier => [
      routes.pickup_stop(id, parcel.job),
      routes.delivery_stop(id, parcel.job),
    ]
    :collected(owner) if owner == courier => [routes.delivery_stop(id, parcel.job)]
    else => []
  }
}

pub fn State.parcel(self, id: ParcelId) -> Parcel {
  @parcels.get(id) else fail Rejection.unknown_parcel
}

// Saves a parcel, and tells the dispatchers how it stands.
pub fn State.set_parcel(edit self, store_time: Moment, id: ParcelId, parcel: Parcel) {
  @parcels.put(id, parcel)
  @notices.post(store_time, :everyone(:dispatcher), messages.parcel(id, parcel.status))
}

// Posts a parcel's AUCTION or OFFER. Its deadline only counts once that has gone out.
pub fn State.announce(edit self, store_time: Moment, id: ParcelId, audience: Audience, line: Str) {
  @notices.post(store_time, audience, line)
  @unsent.put(id, @notices.latest())
}

pub fn State.set_lost_turns(edit self, keys: [(ParcelId, Name)], row: LostTurn?) {
  claim identical(self, State { ..old self, lost_turns: @lost_turns })
  claim every key: (ParcelId, Name) {
    @lost_turns.row(key) == if keys.has(key) { row } else { (old self).lost_turns.row(key) }
  }

  for key in keys {
    if row is some(lost) { @lost_turns.put(key, lost) } else { @lost_turns.remove(key) }
  }
}

pub fn State.remove_bids(edit self, keys: [(ParcelId, Name)]) {
  claim identical(self, State { ..old self, bids: @bids })
  claim every key: (ParcelId, Name) {
    @bids.row(key) == if keys.has(key) { none } else { (old self).bids.row(key) }
  }

  for key in keys { @bids.remove(key) }
}

pub fn State.is_in_time(self, id: ParcelId, deadline: Moment, store_time: Moment) -> Bool {
  store_time < deadline or @unsent.has(id)
}

// Returns the offer that a courier is answering, if it's still theirs to answer.
pub fn State.open_offer(
  self,
  id: ParcelId,
  courier: Name,
  number: Int,
  store_time: Moment,
) -> Offer {
  :offered(offer) = @parcel(id).status else fail Rejection.no_offer
  if offer.courier != courier or offer.number != number { fail Rejection.no_offer }
  if not @is_in_time(id, offer.deadline, store_time) { fail Rejection.no_offer }
  offer
}

pub fn State.parcels_with_status(self, word: Str) -> List<(ParcelId, Parcel)> {
  @parcels.all_with_key(it => it.status, word).to_list()
}

pub fn State.parcels_offered_to(self, courier: Name) -> List<(ParcelId, Parcel)> {
  @parcels.all_with_key(it => it.offered_to, courier).to_list()
}

pub fn State.auction_count(self) -> Int {
  @parcels.count_by(it => it.status, "bidding") + @parcels.count_by(it => it.status, "offered")
}

pub fn State.route(self, courier: Name) -> Route {
  @routes.get(courier) else fail Rejection.no_position
}

// Fails unless the bid is valid for the courier's route, which this reads without copying it.
pub fn State.check_bid(
  self,
  courier: Name,
  bid: Bid,
  id: ParcelId,
  job: Job,
  travel: TravelTimes,
  store_time: Moment,
) {
  _ = @routes.read(courier, route => bids.check(bid, id, job, route, travel, store_time))
    else fail Rejection.no_position
}
