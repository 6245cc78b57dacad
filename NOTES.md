# Notes

## Rules that must always hold
1. A parcel never belongs to two couriers, however late a confirmation arrives.
2. No courier is given a job that would miss its window, or make them miss one that's already promised.
3. A bid that was made against an older route never wins.
4. The cheapest workable bid wins, and nobody wins by understating a cost.
5. No parcel is left hanging. If its courier doesn't confirm in time, it passes to the next valid bid, and if there's none, the auction reopens or the dispatcher is told that it's unassigned.
6. What the server has acknowledged survives a lost connection, a crash or a power failure.
7. Nobody can act as another courier, or as a dispatcher.
8. A parcel on which someone lost their turn is auctioned again, within the limits below, and no courier can keep an auction going for ever.
9. Reopening never revives an old bid or offer, and never touches a parcel that has a courier or is canceled.
10. Nobody has more than 16 signed-in connections, so one faulty device can't lock the firm out.
11. Only a dispatcher's `RECALL` or `CANCEL` takes an undelivered parcel from its courier, and it leaves their route in that same change.
12. A recall loses no parcel, and takes no other parcel off a route.
13. Apart from a second's delay, a dispatcher's standing warnings are exactly the late deliveries.
14. A parcel has one window. `STATUS` and its courier's route always agree on it, after a crash too.
15. Only a dispatcher's `RESCHEDULE` changes a window, and only that of the parcel that it names.
16. After a `RESCHEDULE` changes a window, that parcel isn't late, and no late delivery is later than before.
17. An old report never moves a courier.
18. If the server's own delay holds up an `AUCTION` or an `OFFER`, couriers are sent a deadline that leaves their whole time, less two seconds at most. That's done once for each notice.
19. One courier's reports can't get anyone else's changes refused.

## Other rules
- An auction takes bids for its whole time, even if everyone has bid, and takes none once its offers have begun, unless it reopens.
- A deadline only counts once its notice has gone out. Until then, bids and answers are in time, and a change of route loses that turn. It's extended to the whole time if the notice took over 1.5 s, or went out after it. Dispatchers aren't told of that.
- Between bids of equal cost, the earlier wins, and then the courier whose name sorts first. A new bid replaces that courier's last one, but an identical one keeps its place.
- A bid is checked when it arrives, when its turn comes and when it's confirmed. One with the wrong cost is refused, not corrected.
- A bid gets one offer. A courier who declines it, lets it expire or changes route is out until the auction reopens or the dispatcher retries.
- A courier has lost their turn on a parcel if, since its auction last opened, a change of their route voided their bid or withdrew their offer, and no new bid of theirs on it has been accepted since. Declining, letting an offer expire and a bid that's become too late don't count, though such a bid does if it's then voided. An offer whose notice has gone out has expired at its deadline, even if the server hasn't yet said so.
- When no valid bid is left and someone has lost their turn, the auction reopens at once, with the whole bid time. No bid carries over, anyone may bid, offer numbers go on rising, and it keeps its place among the 1,000 auctions.
- An auction reopens at most 20 times after the `SUBMIT`, `RETRY` or `RECALL` that started it, and never once its window is over or one of its places has left the travel times. A `RETRY` or a repeated `SUBMIT` during the auction changes nothing, so it doesn't reset the count.
- Lost turns and that count survive a restart. In data that was saved before auctions could reopen, nobody has lost a turn.
- A courier may have several offers at once. Confirming one changes their route, so the others pass on.
- A courier can't give a confirmed parcel back. A dispatcher can recall it until it's delivered, or cancel it until it's collected, even if its courier is offline or has left the firm.
- A recall is refused with `unknown_parcel`, `not_theirs`, `unknown_place` or `collected`, in that order, and then changes nothing. It goes ahead even if the stops that remain become late.
- A recall's place becomes the parcel's pickup, even if it hadn't been collected, so a repeated `SUBMIT` has to give that place.
- Recalling or canceling a courier's parcel is a change of their route, which keeps its start and its other stops. It voids bids, withdraws offers and loses turns like any other.
- A recalled parcel is auctioned at once, or is unassigned if a `RETRY` would be refused just after that change of route.
- That auction is closed only to the courier that it was just taken from, through reopenings and restarts. Their bids get `recalled`, which comes straight after `bidding_closed`. An auction that `RETRY` starts is open to them again.
- A `RESCHEDULE` is refused with `unknown_parcel`, `canceled`, `delivered` or `at_auction`, and after those with `misses_window` if the window is over, even if the parcel already has it. A refusal changes nothing. Otherwise, the window that it already has gets `OK`, and no change or notice.
- A new window also gets `misses_window` if, following the route from now, that parcel would be late, or another would be both late and delivered later than before. One that's beyond a leg with no travel time doesn't count as later. Another that's already late may stay as late, and its warning then stands.
- A new window replaces the old one everywhere, so a repeated `SUBMIT` has to give it. The parcel keeps its places, status and courier, so an unassigned one still needs `RETRY`.
- Rescheduling a courier's parcel is a change of their route, even if they're offline, and keeps its start and its order of stops. It voids bids, withdraws offers, loses turns and ends warnings like any other.
- Stops take no time, and vans don't fill up.
- A window includes both of its ends, but a bid or a confirmation at exactly its deadline is late.
- A courier who would reach a delivery early is taken to wait for its window. A pickup has no window.
- A courier is taken to be where they last reported, so a device has to send `GOING` when it leaves. `AT` or `GOING` for the place that the route already starts from changes nothing, unless it's an early arrival.
- A courier who can no longer keep an existing promise can't win anything until that stop is finished or taken back.
- A delivery is late if its courier, following their route from now, would arrive after its window closes, reckoned as for bids, or if a leg on the way to it has no travel time.
- Dispatchers are warned once each time that a delivery becomes late, and within a second if time alone causes that. `ONTIME` ends the warning if the delivery is still on that route, even if it's because the clock was set back. Delivering, recalling or canceling it ends the warning silently.
- A dispatcher's briefing waits up to a second for the warnings to catch up. If the disk has stalled, it then goes without the newest, which follow as notices.
- A warning changes no parcel, route, bid or offer. After a restart, lateness goes by the travel times that were just loaded.
- A pickup or a delivery is recorded even if it's late, early or out of turn, as long as the pickup comes first.
- An old `AT` or `GOING` gets `OK old` even if its place is unknown or can't be reached. An old `COLLECTED` or `DELIVERED` that finishes a stop is a change of route like any other, but for keeping its start.
- A courier's highest report number is never forgotten or reset, and a report with no number leaves it alone. In data that was saved before reports had numbers, no number is old.
- Submitting the same parcel again starts no auction, so an unassigned one needs `RETRY`. It's refused if the parcel has been canceled, which then needs a new id.
- A parcel whose window is over can't be submitted, or retried until it's rescheduled.
- A delivered or canceled parcel is forgotten after 30 days, and its id can then be used again. An unassigned one stays until it's retried or canceled.
- Deadlines go by the wall clock, and run on while the server is down.
- If the clock is set back by up to a minute, deadlines, bids and whether a window is over go by a time that stands still until it catches up. Warnings, whether a new window fits, and the time of a report go by the clock at once.
- Every dispatcher sees and manages every parcel.
- One person, meaning one name in one role, may have 16 connections, which all get their notices. A further successful `HELLO` replaces the open one that signed in first. A connection counts until the server has seen it close.
- A replaced connection finishes a request that it has begun, and keeps its place until that's on disk. It waits a tenth of a second at most for a write, so a client that has left too much unread may never get its `BYE replaced`.
- A connection is closed after a failed `HELLO`, a line that isn't a command or is too long, 30 s of silence before signing in or partway through a line, or once it has missed a notice by not reading. A signed-in client may stay silent.
- A notice waits at least a minute to be read, however many others come, unless 10,000 newer ones are for the same courier, or it's a warning and that courier's warnings have changed 10,000 times since.
