# Parcel dispatch
A TCP server that auctions parcel pickups to couriers. SPEC.md says what it's for.
