// The stored data, and the rules that every change to it has to follow.
import server/saved_state
import server/store
import ./bids { Bid }
import ./messages
import ./names { Name, ParcelId }
import ./notices { Notices }
import ./parcels { Parcel }
import ./rejection { Rejection }
import ./routes { Route }

pub data PlacedBid { bid: Bid, placed_at: Moment }

pub data ParcelIndexes { status: store.Index<Text>, offered_to: store.Index<Name>, due: store.Due }

pub ParcelIndexes is store.Indexes<ParcelId, Parcel> {
  fn add_keys(edit self, _id: ParcelId, parcel: Parcel) {
    @status.add(parcel.status.word())
    if parcel.status is :offered(offer) { @offered_to.add(offer.courier) }
    @due.add(parcel.due())
  }
}

pub data BidIndexes { courier: store.Index<Name> }

pub BidIndexes is store.Indexes<(ParcelId, Name), PlacedBid> {
  fn add_keys(edit self, key: (ParcelId, Name), _bid: PlacedBid) { @courier.add(key.1) }
}

pub data State {
  parcels: store.Table<ParcelId, Parcel, store.InMemory, ParcelIndexes> = store.Table(),
  bids: store.Table<(ParcelId, Name), PlacedBid, store.InMemory, BidIndexes> = store.Table(),
  routes: store.Table<Name, Route> = store.Table(),  // by courier
  notices: Notices = Notices(),
}

pub State is store.Tables

pub const database = saved_state.Database<State>.new()

pub State is saved_state.Stored {
  // This runs after every change, and nothing is saved if a rule is broken.
  fn rules(_before: State, _after: State, edit _tx: saved_state.Tx) {}
}

pub fn State.parcel(self, id: ParcelId) -> Parcel {
  @parcels.get(id) else fail Rejection.unknown_parcel
}

// Saves a parcel, and tells the dispatchers how it stands.
pub fn State.set_parcel(edit self, id: ParcelId, parcel: Parcel) {
  @parcels.put(id, parcel)
  @notices.post(:everyone(:dispatcher), messages.parcel(id, parcel.status))
}

pub fn State.parcels_with_status(self, word: Str) -> List<(ParcelId, Parcel)> {
  @parcels.all_with_key(it => it.status, word).to_list()
}

pub fn State.parcels_offered_to(self, courier: Name) -> List<(ParcelId, Parcel)> {
  @parcels.all_with_key(it => it.offered_to, courier).to_list()
}

pub fn State.auction_count(self) -> Int {
  @parcels.count_by(it => it.status, "bidding") + @parcels.count_by(it => it.status, "offered")
}

pub fn State.route(self, courier: Name) -> Route {
  @routes.get(courier) else fail Rejection.no_position
}
