// The stored data, and the rules that every change to it has to follow.
import server/saved_state
import server/store
import ./names { Name, ParcelId }
import ./notices { Notices }
import ./parcels { Parcel }
import ./rejection { Rejection }
import ./routes { Route }

pub data State {
  parcels: store.Table<ParcelId, Parcel> = store.Table(),
  routes: store.Table<Name, Route> = store.Table(),  // by courier
  notices: Notices = Notices(),
}

pub State is store.Tables

pub const database = saved_state.Database<State>.new()

pub State is saved_state.Stored {
  // This runs after every change, and nothing is saved if a rule is broken.
  fn rules(_before: State, _after: State, edit _tx: saved_state.Tx) {}
}

pub fn State.parcel(self, id: ParcelId) -> Parcel {
  @parcels.get(id) else fail Rejection.unknown_parcel
}

pub fn State.route(self, courier: Name) -> Route {
  @routes.get(courier) else fail Rejection.no_position
}
