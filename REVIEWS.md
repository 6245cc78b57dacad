# Reviews

## 2027-01-06, at d22391b
Three bugs turned up, each in a rare situation. None gave a parcel to two couriers or let a bad bid win.

**Tried, and found right**
- Eight couriers and two dispatchers made 130,000 random requests at once, with 12 kills and restarts. Notices, briefings, `STATUS` and routes agreed, and the warnings matched a separate calculation.
- Windows with years 0 and 9999, offsets, leap seconds and microseconds, across restarts. Lines at the size limit, unfinished or not text. Odd travel files.
- Strangers, wrong roles, other couriers' parcels, repeats, and a second server on the same data, directly and through a link.
- In the simulator, a full disk with a deadline and a warning both due.

### Bugs, worst first
**1. After a crash, a data file that's been cut short is accepted, and acknowledged parcels are lost.**
- Input: with `--bid-time 1h`, submit p0 to p49 and get 50 `OK`s. Wait 3 s and `kill -9` the server. Cut data/state.1 just after the first newline past byte 3,500, as an unfinished copy might, and start the server.
- Right answer: it refuses to start. README.md said that "the store refuses files that are damaged", and it does refuse this cut after a clean stop.
- What it did: it started with 14 parcels and logged nothing. `STATUS p49` got `ERR unknown_parcel`. Cut at 4,096 bytes, it started with 19, and only logged that it had removed 39 bytes. A crash alone lost nothing. README.md now names this gap.

**2. An offer or an auction can be over before anyone is told of it.**
- Input: slow/largest_change.py, with the default `--confirm-time` of 15s. Before the bidding ends, the second courier also sends `AT mill` and bids `2 300 0 0` on the second parcel. Once the first courier has confirmed, the second confirms as soon as its `OFFER` comes.
- Right answer: `OK`. It has the next valid bid, and SPEC.md gives that courier "a short time to confirm".
- What it did: the `OFFER` came after 16 s, at 16:33:08.4, with the deadline 16:33:07.3. `CONFIRM` got `ERR no_offer`, and the parcel went back to bidding.
- It also happens with one parcel, in the simulator, if the disk takes 11 s to save a `SUBMIT` (`set_disk_fault(:slow(11s))`). A courier at the pickup got `AUCTION` and `CLOSED` together, their bid got `ERR bidding_closed`, and the parcel was left unassigned. NOTES.md says that an auction takes bids for its whole time.

**3. If the clock is set back by under a minute, a warning stands for a delivery that's on time.**
- Input, in the simulator: after `assign_urgent_parcel()` in src/main.tests, bo has to leave by 09:01:10. Wait until 09:01:12, by when desk has `LATE p1 bo`, and call `move_clock(-50s)`.
- Right answer: `ONTIME p1` within a second. See rule 13 in NOTES.md, which also promises `ONTIME` "even if it's because the clock was set back".
- What it did: no `ONTIME` came in the next 45 s. With `PING` giving 09:00:27, a new briefing still had `LATE p1 bo`. A parcel submitted just then got the deadline 09:01:20, over 50 s away instead of 10.

### For the owner to decide
Each of these was tried, and looks deliberate, but could hurt someone.
- **A customer's new time can be refused.** ann is to deliver p1 and then p2, both within two hours. Moving p1 to three hours from now gets `ERR misses_window`, though she could deliver p2 first. The ticket has no such refusal, and the reply doesn't say that p2 is in the way. This is the open question in NOTES.md.
- **A late delivery can be made much later, with no new warning.** On that route, once p2 is a few seconds late, moving p1 to tomorrow gets `OK`, which puts p2 a day late. Giving p2 the next two hours then gets `OK` too, though her route can't meet that. The only sign is that no `ONTIME` comes.
- **A courier who is offline may fetch a parcel that's been recalled.** p1 is recalled from ann while she's offline, and bo wins it. When she's back, her briefing has no `RECALLED`, only a route without p1. Her `COLLECTED p1` and `DELIVERED p1` get `ERR not_yours`, no dispatcher hears of them, and bo is still sent for it.
- **Sending a request again can undo a colleague's change.** desk reschedules p1 and loses the reply, and another dispatcher gives p1 a newer window. desk's repeat, which README.md calls safe, puts the older one back. Dispatchers do get `RESCHEDULED`.
- **A van that breaks down on its last leg gets no warning until it's too late.** After `GOING` to the delivery's place, the courier is taken to have arrived when due, so `LATE` only comes once the window has closed.
