# Reviews

## 2027-01-06, at d22391b
Three bugs turned up, each in a rare situation. None gave a parcel to two couriers or let a bad bid win.

**Tried, and found right**
- Eight couriers and two dispatchers made 130,000 random requests at once, with 12 kills and restarts. Notices, briefings, `STATUS` and routes agreed, and the warnings matched a separate calculation.
- Windows with years 0 and 9999, offsets, leap seconds and microseconds, across restarts. Lines at the size limit, unfinished or not text. Odd travel files.
- Strangers, wrong roles, other couriers' parcels, repeats, and a second server on the same data, directly and through a link.
- In the simulator, a full disk with a deadline and a warning both due.

### Bugs, worst first
**1. After a crash, a data file that's been cut short is accepted, and acknowledged parcels are lost.**
- Input: with `--bid-time 1h`, submit p0 to p49 and get 50 `OK`s. Wait 3 s and `kill -9` the server. Cut data/state.1 just after the first newline past byte 3,500, as an unfinished copy might, and start the server.
- Right answer: it refuses to start. README.md said that "the store refuses files that are damaged", and it does refuse this cut after a clean stop.
- What it did: it started with 14 parcels and logged nothing. `STATUS p49` got `ERR unknown_parcel`. Cut at 4,096 bytes, it started with 19, and only logged that it had removed 39 bytes. A crash alone lost nothing. README.md now names this gap.

**2. An offer or an auction can be over before anyone is told of it.**
- Input: slow/largest_change.py, with the default `--confirm-time` of 15s. Before the bidding ends, the second courier also sends `AT mill` and bids `2 300 0 0` on the second parcel. Once the first courier has confirmed, the second confirms as soon as its `OFFER` comes.
- Right answer: `OK`. It has the next valid bid, and SPEC.md gives that courier "a short time to confirm".
- What it did: the `OFFER` came after 16 s, at 16:33:08.4, with the deadline 16:33:07.3. `CONFIRM` got `ERR no_offer`, and the parcel went back to bidding.
- It also happens with one parcel, in the simulator, if the disk takes 11 s to save a `SUBMIT` (`set_disk_fault(:slow(11s))`). A courier at the pickup got `AUCTION` and `CLOSED` together, their bid got `ERR bidding_closed`, and the parcel was left unassigned. NOTES.md says that an auction takes bids for its whole time.

**3. If the clock is set back by under a minute, a warning stands for a delivery that's on time.**
- Input, in the simulator: after `assign_urgent_parcel()` in src/main.tests, bo has to leave by 09:01:10. Wait until 09:01:12, by when desk has `LATE p1 bo`, and call `move_clock(-50s)`.
- Right answer: `ONTIME p1` within a second. See rule 13 in NOTES.md, which also promises `ONTIME` "even if it's because the clock was set back".
- What it did: no `ONTIME` came in the next 45 s. With `PING` giving 09:00:27, a new briefing still had `LATE p1 bo`. A parcel submitted just then got the deadline 09:01:20, over 50 s away instead of 10.

### For the owner to decide
Each of these was tried, and looks deliberate, but could hurt someone.
- **A customer's new time can be refused.** ann is to deliver p1 and then p2, both within two hours. Moving p1 to three hours from now gets `ERR misses_window`, though she could deliver p2 first. The ticket has no such refusal, and the reply doesn't say that p2 is in the way. This is the open question in NOTES.md.
- **A late delivery can be made much later, with no new warning.** On that route, once p2 is a few seconds late, moving p1 to tomorrow gets `OK`, which puts p2 a day late. Giving p2 the next two hours then gets `OK` too, though her route can't meet that. The only sign is that no `ONTIME` comes.
- **A courier who is offline may fetch a parcel that's been recalled.** p1 is recalled from ann while she's offline, and bo wins it. When she's back, her briefing has no `RECALLED`, only a route without p1. Her `COLLECTED p1` and `DELIVERED p1` get `ERR not_yours`, no dispatcher hears of them, and bo is still sent for it.
- **Sending a request again can undo a colleague's change.** desk reschedules p1 and loses the reply, and another dispatcher gives p1 a newer window. desk's repeat, which README.md calls safe, puts the older one back. Dispatchers do get `RESCHEDULED`.
- **A van that breaks down on its last leg gets no warning until it's too late.** After `GOING` to the delivery's place, the courier is taken to have arrived when due, so `LATE` only comes once the window has closed.

## 2027-01-07, at c9bc30b
This review looked where the last one didn't, and two more bugs turned up. Neither lost saved data or gave a parcel to two couriers. The code hasn't changed since the last review, and its three bugs weren't tried again.

**Tried, and found right**
- Upgrading from 85cbbd2 and 91d8fd3 and going back, after a clean stop and after a kill. An older release either showed the same briefings, or refused to start as README.md says.
- The data removed, moved, replaced or overwritten while in use. No further change got `OK`. Other files in the data folder were left alone.
- 900 requests from a client that then closes its sending side, a last line with no newline, and lines that arrive in pieces, among notices or after a long silence.
- Extreme numbers in a bid, extreme `--bid-time`s, and a route whose start is pushed past the year 9999, across restarts.
- The worst case in README.md with 98 stops on each of the 1,000 routes, which took 18 s. With no memory limit, a briefing of 600,000 parcels took 1 s.
- In the simulator: a repeat and a `STATUS` while the first request is still being saved, SIGTERM during a save, and a disk that's full or failing for three minutes over an offer's deadline.

### Bugs, worst first
**1. On a server with little memory, one faulty device can stop the whole firm's work, even after it has gone.**
- Input: start with `STET_MEMORY=256M`, and add two places A and B, with 64-letter names, to the travel times. bo wins one parcel. ann wins 50, from A to A, with 64-character ids. The server is now using 9 MB. For 20 s, ann sends `AT B` and `AT A` in turn, waiting for each reply, and then she disconnects. Wait 70 s.
- Right answer: desk's `SUBMIT` and bo's reports get `OK`. There are only 51 parcels, and rule 10 in NOTES.md is there "so one faulty device can't lock the firm out".
- What it did: after about 10,000 of her reports it was using 205 MB, and it still was when the trial ended, nearly four minutes after she left. 1,392 of desk's 1,400 `SUBMIT`s got `ERR try_again`, and so did every `AT` and `COLLECTED` from bo. The log said "memory is full, so nothing was saved".
- It also happens at 192M, and at 128M with sample/travel.csv as it is. At 512M, three such devices got everyone's changes refused, though a few a minute went through once they'd left. A restart brought that server back to 8 MB. README.md gives "under 200 MB" for a million bids, so an owner might well choose 256 MB.

**2. Sending unanswered reports again, which README.md calls safe, puts a courier back at a place that they've left.**
- Input, with sample/travel.csv: ann has p1, from mill to quay. Her device sends `AT mill`, `COLLECTED p1` and `DELIVERED p1` together, as after a spell with no signal, and loses its connection before it reads the replies. `WHERE ann` shows quay. The device reconnects and sends the same three lines. desk then submits p2, from mill to park, with a window that closes in 7 minutes.
- Right answer: she's still at quay, since README.md says that after a lost reply a request is "safe to send again". p2 would take her 15 minutes, so by rule 2 she can't win it. Without the repeat, her bid gets `ERR misses_window`.
- What it did: all three got `OK`, and her route then started from mill. `BID p2 6 300 0 0`, which is the true cost for the `ROUTE` that she was sent, got `OK`. She confirmed p2, and desk got no `LATE`.

### For the owner to decide
Each of these was tried, and looks deliberate, but could hurt someone.
- **Correcting a clock that was fast leaves its times behind.** In the simulator, with the clock an hour fast, bo collects p1 and desk submits p2. Then the clock is put right. p2's 10-second auction now has an hour to run, and was still `bidding` nine minutes later. bo's route starts an hour from now, so `LATE p1 bo` stands, though he's on time, until he sends `AT`.
- **A courier who has left can still be counted as there.** With only the rows depot to mill and mill to park, ann's `GOING park` from the depot gets `ERR no_travel_time`. The server keeps her at the depot, and lets her win work from there. A parcel from depot to park gets `OK` too, though she can't bid on it even by way of mill, and desk only hears `unassigned`.
- **A recall's place can't be corrected once nobody has bid.** On those rows, `RECALL p2 ann depot`, where mill was meant, leaves p2 unassigned. `RECALL p2 ann mill` then gets `ERR not_theirs`, and a `SUBMIT` from mill gets `ERR id_in_use`, even after `CANCEL`. So the parcel needs an id that doesn't match its label, which is what the last ticket set out to avoid for windows.
- **A stop that's reported late moves the courier back to it.** ann reports `AT depot`, and then sends a `DELIVERED` that she forgot at park. Her route now starts from park, which is ten minutes from where she is, and her bids and warnings go by that.
- **Unassigned parcels have no limit, and enough of them keep dispatchers out.** With `STET_MEMORY=256M` and 168,000 of them, with long ids, a dispatcher's `HELLO` got a reset connection and no `BYE`, while `SUBMIT` on the open connections went on adding more.
