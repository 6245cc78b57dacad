# Notes

## Open questions
- **Should an auction reopen by itself when its bids have gone void?** SPEC.md says to tell the dispatcher if nobody qualifies, so it doesn't, and the dispatcher sends the parcel round again. It shows when more parcels are auctioned at once than there are couriers, since a courier's first confirmation voids all of their other bids.
- **Can a confirmed parcel be taken back,** as when a van breaks down? SPEC.md only reassigns unconfirmed jobs, so a confirmation is final.
- **Do stops take time, and do vans fill up?** SPEC.md gives only travel times, so neither is counted. The operator can add handling time to the travel times.

## Rules that must always hold
1. A parcel never belongs to two couriers, however late a confirmation arrives.
2. No courier is given a job that would miss its window, or make them miss one that's already promised.
3. A bid that was made against an older route never wins.
4. The cheapest workable bid wins, and nobody wins by understating a cost.
5. No parcel is left hanging. If its courier doesn't confirm in time, it passes to the next valid bid, and if there's none, the dispatcher is told.
6. What the server has acknowledged survives a lost connection, a crash or a power failure.
7. Nobody can act as another courier, or as a dispatcher.
