// Why a request was rejected. The client gets "ERR" and the case's name.
pub type Rejection =
  | unknown_command  // There's no such command.
  | bad_arguments    // An argument is missing, extra, malformed or out of range.
  | unknown_parcel   // No parcel has that id.
  | unknown_place    // The travel times don't have that place.
  | id_in_use        // A different parcel has that id.
