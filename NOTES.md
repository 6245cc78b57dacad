# Notes

## Open questions
- **Should an auction reopen by itself when its bids have gone void?** SPEC.md says to tell the dispatcher if nobody qualifies, so it doesn't, and the dispatcher sends the parcel round again. It shows when more parcels are auctioned at once than there are couriers, since a courier's first confirmation voids all of their other bids.
- **Can a confirmed parcel be taken back,** as when a van breaks down? SPEC.md only reassigns unconfirmed jobs, so a confirmation is final. If a courier leaves the firm and their token is removed, their parcels stay theirs for good, and have to be submitted under new ids. The alternative is to let a dispatcher release one.
- **Do stops take time, and do vans fill up?** SPEC.md gives only travel times, so neither is counted. The operator can add handling time to the travel times.
- **Should the dispatcher be warned when a promise can no longer be kept?** SPEC.md only checks windows before an award. So if a courier then reports from too far away, or the travel times change, nobody is told, and a late delivery looks like any other. The alternative is a notice when a report makes a route late.
- **How many connections may one person have?** There's no limit, so one faulty or hostile device can take every place, and then even a dispatcher gets `BYE full`. The alternative is a small limit, with the newest connection replacing the oldest.
- **Does the firm need 1,000 auctions at once, each with 1,000 bids?** A change of route passes all of its courier's offers on in one step. At that size it can hold up other couriers' confirmations past their deadlines (see Size in README.md). The alternatives are a lower limit on auctions, or passing offers on a few at a time.

## Rules that must always hold
1. A parcel never belongs to two couriers, however late a confirmation arrives.
2. No courier is given a job that would miss its window, or make them miss one that's already promised.
3. A bid that was made against an older route never wins.
4. The cheapest workable bid wins, and nobody wins by understating a cost.
5. No parcel is left hanging. If its courier doesn't confirm in time, it passes to the next valid bid, and if there's none, the dispatcher is told.
6. What the server has acknowledged survives a lost connection, a crash or a power failure.
7. Nobody can act as another courier, or as a dispatcher.

## Other rules
- An auction takes bids for its whole time, even if everyone has bid, and takes none once its offers have begun.
- Between bids of equal cost, the earlier wins, and then the courier whose name sorts first. A new bid replaces that courier's last one, but an identical one keeps its place.
- A bid is checked when it arrives, when its turn comes and when it's confirmed. One with the wrong cost is refused, not corrected.
- A bid gets one offer. A courier who declines it, lets it expire or changes route is out until the dispatcher retries.
- A courier may have several offers at once. Confirming one changes their route, so the others pass on.
- A window includes both of its ends, but a bid or a confirmation at exactly its deadline is late.
- A courier who would reach a delivery early is taken to wait for its window. A pickup has no window.
- A courier is taken to be where they last reported, so a device has to send `GOING` when it leaves. `AT` or `GOING` for the place that the route already starts from changes nothing, unless it's an early arrival.
- A courier who can no longer keep an existing promise can't win anything until that stop is finished.
- A pickup or a delivery is recorded even if it's late, early or out of turn, as long as the pickup comes first.
- Submitting the same parcel again starts no auction, so an unassigned one needs `RETRY`. It's refused if the parcel has been canceled, which then needs a new id.
- A parcel whose window is over can't be submitted or retried.
- A delivered or canceled parcel is forgotten after 30 days, and its id can then be used again. An unassigned one stays until it's retried or canceled.
- Deadlines go by the wall clock, and run on while the server is down.
- Every dispatcher sees and manages every parcel. One person may have several connections, which all get their notices.
- A connection is closed after a failed `HELLO`, a line that isn't a command or is too long, 30 s of silence before signing in or partway through a line, or once it has missed a notice by not reading. A signed-in client may stay silent.
- A notice waits at least a minute to be read, however many others come, unless 10,000 newer ones are for the same courier.
