// Why a request was rejected. The client gets "ERR" and the case's name.
pub type Rejection =
  | unknown_command    // There's no such command.
  | bad_arguments      // An argument is missing, extra, malformed or out of range.
  | sign_in_first      // The first line has to be HELLO.
  | bad_token          // Nobody in that role has that token.
  | not_allowed        // That command is for the other role.
  | try_again          // The server couldn't do it just now. A change may still have been saved.
  | unknown_parcel     // No parcel has that id.
  | unknown_place      // The travel times don't have that place.
  | no_position        // The courier hasn't yet said where they are.
  | no_travel_time     // The operator gave no time for a leg that this needs.
  | too_many_auctions  // Submit it again when some have ended.
  | bidding_closed     // The parcel isn't taking bids.
  | recalled           // This auction began with the parcel being taken from this courier.
  | stale_route        // The bid isn't against the route's current version.
  | bad_placement      // The route doesn't have that many stops.
  | route_full         // The route has no room for two more stops.
  | wrong_cost         // The cost isn't what the travel times give.
  | misses_window      // The new window, or one that's already promised, can't be met.
  | no_offer           // That offer has ended, or was never this courier's.
  | not_yours          // The parcel doesn't belong to this courier.
  | not_theirs         // That courier doesn't have the parcel assigned or collected.
  | collected          // The parcel has been collected, so a recall has to say where it is.
  | not_collected      // The parcel can't be delivered before it's collected.
  | has_courier        // It's too late, because the parcel belongs to a courier.
  | canceled           // The parcel has been canceled.
  | delivered          // The parcel has been delivered.
  | at_auction         // The parcel is taking bids or on offer, so its window can't change.
  | id_in_use          // A different parcel has that id.
