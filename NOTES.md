# Notes

## Rules that must always hold
1. A parcel never belongs to two couriers, however late a confirmation arrives.
2. No courier is given a job that would miss its window, or make them miss one that's already promised.
3. A bid that was made against an older route never wins.
4. The cheapest workable bid wins, and nobody wins by understating a cost.
5. No parcel is left hanging. If its courier doesn't confirm in time, it passes to the next valid bid. If there's none, it reopens for a lost turn, within the limits below, or else the dispatcher is told that it's unassigned. Reopening revives no old bid or offer, never touches a parcel that has a courier or is canceled, and can't go on for ever.
6. What the server has acknowledged survives a lost connection, a crash or a power failure.
7. Nobody can act as another courier, or as a dispatcher.
8. One faulty device can't lock the firm out. Nobody has more than 16 signed-in connections, and one courier's reports can't get anyone else's changes refused.
9. Only a dispatcher's `RECALL` or `CANCEL` takes an undelivered parcel from its courier. It leaves their route in that same change, no other parcel does, and a recall loses none.
10. Apart from a second's delay, a dispatcher's standing warnings are exactly the late deliveries.
11. A parcel has one window, on which `STATUS` and its courier's route always agree. Only a dispatcher's `RESCHEDULE` of that parcel changes it. That parcel then isn't late, and no late delivery is later than before.
12. An old report never moves a courier.
13. If the server's own delay holds up an `AUCTION` or an `OFFER`, couriers are sent a deadline that leaves their whole time, less two seconds at most. That's done once for each notice.

## Other rules
**Bids and offers**
- An auction takes bids for its whole time, even if everyone has bid, and takes none once its offers have begun.
- Between bids of equal cost, the earlier wins, and then the courier whose name sorts first. A new bid replaces that courier's last one, but an identical one keeps its place.
- A bid is checked when it arrives, when its turn comes and when it's confirmed. One with the wrong cost is refused, not corrected.
- A bid gets one offer. A courier who declines it, lets it expire or changes route is out until the auction reopens or the dispatcher retries.
- A courier may have several offers at once. Confirming one changes their route, so the others pass on. They can't give a confirmed parcel back.
- A window includes both of its ends, but a bid or a confirmation at exactly its deadline is late.
- No answer is late until its `AUCTION` or `OFFER` has gone out. The deadline is extended if that took over 1.5 s or came after it, and dispatchers aren't told.

**Reopening**
- A courier has lost their turn if, since the auction last opened, a change of their route voided their bid or withdrew an offer that hadn't run out, and no new bid of theirs has been accepted. Declining doesn't count, and nor does a bid that's become too late, unless it's then voided.
- An auction reopens at once, with the whole bid time. Anyone may bid, offer numbers go on rising, and it keeps its place among the 1,000 auctions.
- It reopens at most 20 times after the `SUBMIT`, `RETRY` or `RECALL` that started it, and never once its window is over or one of its places has left the travel times. Lost turns and that count survive a restart, and a `RETRY` during the auction changes nothing.

**Parcels**
- Submitting the same parcel again starts no auction, and has to give the pickup and the window that it has now. It's refused if the parcel has been canceled.
- A parcel whose window is over can't be submitted, or retried until it's rescheduled.
- A delivered or canceled parcel is forgotten after 30 days, and its id can then be used again. An unassigned one never is.
- Every dispatcher sees and manages every parcel.
- Recalling, canceling or rescheduling a courier's parcel is a change of their route, even if they're offline or have left the firm. The route keeps its start and its other stops.
- A recall is refused with `unknown_parcel`, `not_theirs`, `unknown_place` or `collected`, in that order. It goes ahead even if the stops that remain become late, and whether it can be auctioned is decided after that change of route. Its place becomes the pickup, even if the parcel hadn't been collected.
- A recall's auction stays closed to that one courier through reopenings and restarts, but a later `RETRY` is open to them. Their bids get `recalled`, which comes straight after `bidding_closed`.
- A `RESCHEDULE` is refused with `unknown_parcel`, `canceled`, `delivered` or `at_auction` before `misses_window`. The window that the parcel already has gets `OK` and no notice, unless it's over. A delivery beyond a leg with no travel time doesn't count as made later.

**Routes and time**
- Stops take no time, and vans don't fill up. A courier who would reach a delivery early is taken to wait for its window. A pickup has no window.
- A courier is taken to be where they last reported, so a device has to send `GOING` when it leaves. `AT` or `GOING` for the place that the route already starts from changes nothing, unless it's an early arrival.
- A pickup or a delivery is recorded even if it's late, early or out of turn, as long as the pickup comes first.
- An old `AT` or `GOING` gets `OK old` even if its place is unknown or can't be reached. A report with no number leaves the highest number alone.
- A courier who can no longer keep an existing promise can't win anything meanwhile.
- Dispatchers are warned once each time that a delivery becomes late. A briefing waits up to a second for the warnings to catch up, and any that it misses follow as notices.
- If the clock is set back by up to a minute, deadlines, bids and whether a window is over go by a time that stands still until it catches up. Warnings, whether a new window fits, and the time of a report go by the clock at once.

**Connections**
- A person is one name in one role, and all of their connections get their notices. A connection counts from its successful `HELLO` until the server has seen it close.
- A replaced connection finishes a request that it has begun, and keeps its place until that's on disk. It waits a tenth of a second at most for a write, so a client that has left too much unread may never get its `BYE replaced`.
- A connection is closed after a failed `HELLO`, a line that isn't a command or is too long, 30 s of silence before signing in or partway through a line, or once it has missed a notice by not reading. A signed-in client may stay silent.
- A notice waits at least a minute to be read, however many others come, unless 10,000 newer ones are for the same courier, or it's a warning and that courier's warnings have changed 10,000 times since.
