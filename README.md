# Parcel dispatch
A TCP server that auctions parcel pickups to couriers. A dispatcher submits a parcel, each courier's device bids the extra travel time that it would take, and the cheapest workable bid gets a short time to confirm. Otherwise the job passes to the next valid bid. If there's none, and a change of route cost a courier their turn, the auction reopens, up to 20 times. Failing that, the dispatcher is told. Dispatchers are also warned when a delivery becomes late, and can change a parcel's window or take it back from its courier. Parcels, bids, offers and routes are saved, so a restart carries on from where it was.

## Running it
    stet build
    export COURIERS=ann:a-long-random-token-for-ann,bo:a-long-random-token-for-bo
    export DISPATCHERS=desk:a-long-random-token-for-desk
    tmp/main --listen 127.0.0.1:7000 --travel sample/travel.csv --bid-time 30s

- `--travel` is a CSV file with the columns `from`, `to` and `seconds`. A row also covers the way back, unless that has its own row. A pair with no row can't be driven directly. The file is read at startup.
- An older release won't start on data that has a numbered report or a recall in it, or a lost turn or a reopening if it's from before those, so take a backup before you upgrade.
- `--bid-time` (10s) and `--confirm-time` (15s) are the two deadlines, and `--data` (data) is where the state is saved.
- A token can't have a space in it, since `HELLO` reads it as one word.
- The connection isn't encrypted, so outside one machine, put it behind a VPN or a TLS proxy.

Here is one parcel, with a connection for each person. `>` marks what they send. The times that the server sends are shortened.

    bo    > HELLO courier a-long-random-token-for-bo
            OK bo
          > AT depot
            ROUTE 1 depot 09:00:00
            OK
    desk  > HELLO dispatcher a-long-random-token-for-desk
            OK desk
          > SUBMIT p1 mill park 2027-01-01T09:00:00Z 2037-01-01T12:00:00Z
            PARCEL p1 bidding
            OK
    bo      AUCTION p1 mill park 09:00:00 12:00:00 09:00:35
          > BID p1 1 600 0 0
            OK
            OFFER p1 1 mill park 09:00:00 12:00:00 1 600 0 0 09:00:50
          > CONFIRM p1 1
            CLOSED p1
            ROUTE 2 depot 09:00:00 pickup,p1,mill delivery,p1,park,09:00:00,12:00:00
            OK
    desk    PARCEL p1 offered bo
            PARCEL p1 assigned bo

test/fleet.py has a small device that works out its own bids.

## The protocol
Each message is a line of words. A request has up to 1,024 bytes. Times are RFC 3339, and costs are in seconds. Ids, places and names have 1 to 64 letters, digits, `-`, `_` and `.`.

Each request gets one reply, in order, which is `OK …` or `ERR reason` (src/rejection.stet explains each reason). Any other line is a notice. The notices that a request causes come before its reply.

| From | Request | Meaning |
|-|-|-|
| anyone | `HELLO courier\|dispatcher token` | Signs in. It has to be the first line. |
| anyone | `PING` | Returns the server's time, which deadlines go by. |
| anyone | `PLACES`, `TIMES place` | Return the places, and `place=seconds` for each one that can be reached from this one. |
| dispatcher | `SUBMIT id pickup destination opens closes` | Auctions a parcel, to be delivered inside that window. |
| dispatcher | `RETRY id` | Auctions an unassigned parcel again. |
| dispatcher | `CANCEL id` | Cancels a parcel that hasn't been collected. If it's assigned, it's taken off its courier's route. |
| dispatcher | `RECALL id courier [place]` | Takes an assigned or collected parcel from that courier, and auctions it again. `place` is where it can now be fetched, which a collected parcel needs. That courier can't bid in this auction. If a `RETRY` would be refused, the parcel is left unassigned. |
| dispatcher | `RESCHEDULE id opens closes` | Gives an unassigned, assigned or collected parcel that window. Its courier gets a new `ROUTE`, and an unassigned one still needs `RETRY`. It gets `ERR misses_window` if the window is over, if the parcel would be late, or if another delivery on that route would be both late and later than before. |
| dispatcher | `STATUS id` | Returns `pickup destination opens closes status [courier]`. |
| dispatcher | `WHERE courier` | Returns the words that follow `ROUTE` in that courier's notice. |
| courier | `AT place [number]` | "I'm here now." It's needed before a first bid. |
| courier | `GOING place [number]` | "I'm leaving for there." The route then starts from that place, at the time that they're due. |
| courier | `BID id version cost i j` | Bids against that version of the route. The pickup goes after `i` of its present stops, and the delivery after `j`, where `i` ≤ `j`. The cost is the new route's driving time less the old one's. |
| courier | `CONFIRM id offer`, `DECLINE id offer` | Answer an offer, by its number. |
| courier | `COLLECTED id [number]`, `DELIVERED id [number]` | Finish a stop, which puts the courier there. |

| To | Notice | Meaning |
|-|-|-|
| couriers | `AUCTION id pickup destination opens closes deadline` | Bid before the deadline. |
| couriers | `CLOSED id` | The auction is over, and its bids are gone. If it reopens, a new `AUCTION` follows. |
| a courier | `ROUTE version place time stop…` | Their whole route, which starts from that place, no earlier than that time. A stop is `pickup,id,place` or `delivery,id,place,opens,closes`. |
| a courier | `RECALLED id` | A dispatcher has taken the parcel back. A `ROUTE` without it follows. |
| a courier | `VOID id` | Their bid is void, since their route changed. They can bid again until the auction's deadline. |
| a courier | `OFFER id offer pickup destination opens closes version cost i j deadline` | Confirm before the deadline. |
| a courier | `EXPIRED id offer`, `WITHDRAWN id offer` | The offer ran out of time, or ended for another reason. |
| dispatchers | `PARCEL id status [courier]` | It's `bidding` (sent again if it reopens), `offered`, `unassigned` (nobody qualified, so it needs a dispatcher), `assigned`, `collected`, `delivered` or `canceled`. |
| dispatchers | `RESCHEDULED id opens closes` | It has this new window. |
| dispatchers | `LATE id courier` | Following their route from now, that courier would miss the window, or a leg on the way has no travel time. The warning stands until `ONTIME`, or until the parcel is delivered, recalled or canceled. |
| dispatchers | `ONTIME id` | It's no longer late, and is still on that route. |
| anyone | `BYE reason` | The server is closing the connection. |

**Deadlines.** If a slow disk or a long change holds up an `AUCTION` or an `OFFER`, it's sent again with a later deadline, which then stands, and leaves the whole time less two seconds at most. Bids and the offer's number stay, and it isn't a reopening. That's done once for each notice, so a second delay can still use the time up, and so can one that begins after the notice has gone out. Deadlines run on while the server is down.

**Reconnecting.** Bids and offers outlast a connection. One person may have 16 connections, and if they sign in on another, their oldest gets `BYE replaced`. After `HELLO`, and before its `OK`, a courier is sent their route, their open offers and the auctions that are taking bids, and a dispatcher is sent each unfinished parcel, and then a `LATE` for each late delivery. After `ERR try_again` or a lost reply, a request may or may not have been saved, and it's safe to send again, except for a report with no number, or where a colleague has changed that parcel since (see Limits). A parcel is a courier's only once it's in their `ROUTE`.

**Numbered reports.** `AT`, `GOING`, `COLLECTED` and `DELIVERED` may end with a number from 1 to 10^18, which a device should raise for each new report and keep when it resends one. A report is old if its number isn't above the highest that's been accepted from that courier, on any connection and across restarts. A number counts even if its report changed nothing, but not if it was refused.
- An old `AT` or `GOING` gets `OK old`, and changes nothing.
- An old `COLLECTED` or `DELIVERED` is refused or recorded as usual, but gets `OK old` in place of `OK`, and the route keeps its start.
- A report with no number is taken as new. So it isn't safe to resend one once a later report has been sent, or the courier has moved on: it can put them back at a place that they've left, or add a trip that they never made.

## Limits
- **A new window never reorders a route.** It's refused if it would hold up a later stop, even if the courier could have made that stop first, and the reply doesn't say which one is in the way.
- **Sending a request again can undo a colleague's change.** A repeated `RESCHEDULE` puts its window back over a newer one. Dispatchers do get `RESCHEDULED`.
- **A courier who was offline gets no `RECALLED`,** only a route without the parcel. If they fetch it anyway, their reports get `ERR not_yours`, and no dispatcher hears of them.
- **A recall's place can't be corrected once nobody has bid.** The parcel has to be canceled, and submitted with a new id.
- **After `GOING`, a courier is taken to arrive when due.** So a van that breaks down on its last leg only gets `LATE` once the window has closed.
- **A refused `GOING` leaves the courier where they were,** and they can still win work from there.
- **A leg needs its own travel time.** A parcel is accepted even if its two places have none, and nobody can bid on it with those stops next to each other. The dispatcher only hears `unassigned`.
- **A stop that's reported late moves the courier back to it,** unless the report's number makes it old.
- **Setting the clock back leaves its times behind.** Deadlines that were already set last that much longer, and so may those set in the next minute. A route that then starts in the future can keep a `LATE` until its courier sends `AT`.
- **Unassigned parcels have no limit,** and enough of them keep dispatchers from signing in. That took 168,000, with long ids and `STET_MEMORY=256M`.
- **After a crash, a data file that's been cut short is accepted,** and the server starts without the changes that were cut off. A crash alone loses nothing.

## What's proved
These hold for every request that changes something, and for every deadline, and src/promises.stet has their exact words.

- **Owners.** Once a parcel belongs to a courier, it stays theirs unless a dispatcher's `RECALL` or `CANCEL` names it, and it's never removed before it's delivered or canceled. Its destination never changes, and its pickup can only change when it's taken back. It's never on two routes.
- **Taking back.** A parcel that's recalled or canceled leaves its courier's route in that same change, and the route's start and other stops stay as they were. A collected parcel can't be canceled unless it's recalled first, and a delivered one is never taken back. The auction that a recall starts takes no bid from that courier, even once it reopens, so they can't win it. Any other auction shuts nobody out.
- **Windows.** Only a dispatcher's `RESCHEDULE` changes a window, and only that of the parcel that it names. That parcel has to be unassigned, assigned or collected, and nothing else about it changes. Its courier's route gets that window in the same change, and keeps its start and its other stops. That parcel isn't late afterwards, no delivery that was on time becomes late, and no late one is later than before, leaving aside those beyond a leg with no travel time.
- **Routes.** A route has exactly the stops that its courier still has to make: once each, with the parcel's own places and window, and each pickup before its delivery. Its stops keep their order, and every change to it raises its version.
- **Winning.** A parcel only goes to the courier who has its offer, before its time has run out, and while the bid is still valid. Its stops go where the bid said, and the new route delivers every parcel that the courier holds inside its window.
- **Bids.** A bid is valid exactly when it's against the current version, its stops fit the route, its cost is the true one, and every delivery on the new route is inside its window. A bid is only stored if it's valid when it arrives. It stays until it gets its offer, its courier replaces it or changes route, or its auction ends.
- **Offers.** Each offer goes to the cheapest valid bid that's waiting, with ties broken by time and then by name. Its number is higher than any that the parcel has had. A parcel only reopens or becomes unassigned if no waiting bid is valid. A change of route passes its courier's offers on.
- **Reopening.** A courier loses their turn exactly when a change of their route takes away their waiting bid or open offer. That's remembered until they bid again or the auction ends. When no valid bid is left, the auction reopens exactly if someone has lost their turn, it has reopened fewer than 20 times, its window isn't over and its places are known. No bid carries over, and a parcel that has a courier or is canceled never reopens. Only a dispatcher's new auction resets the count, so no courier can keep one going for ever.
- **Time to answer.** An auction's or an offer's time can't run out until the server has noted that its notice went out, or has restarted. When that's noted, the deadline leaves the whole time, less two seconds at most. A deadline is extended only then, so once for each notice. It's never shortened, and nothing else about the parcel or its bids changes.
- **Numbered reports.** An old report never changes the place or the time that its courier's route starts from, and an old `AT` or `GOING` changes nothing at all. A courier's highest number changes exactly when a report of theirs with a higher one is accepted.
- **Callers.** A change is made as whoever signed in on its connection, with a token for that role. Nobody can bid, confirm, collect or deliver for another courier. Only a dispatcher can cancel a parcel or start a new auction, and only canceling ends the bidding early. Nobody else can change a courier's route or end their offer early, except a dispatcher who takes back or reschedules one of their parcels, or cancels the one on offer.
- **A dispatcher's accepted requests.** After `SUBMIT`, the parcel is stored as it was given and isn't canceled. After `RETRY` it's being auctioned, and after `CANCEL` it's canceled. After `RESCHEDULE`, it has the window that was given. After `RECALL`, it has been taken from the courier who was named, has the pickup that was given, and is taking bids or unassigned. The choice between those two is only tested.

These are proved too, each of the function that does that job:
- A valid bid that's in time is accepted, unless the parcel was just recalled from that courier. So is the confirmation of an open offer whose bid is still valid.
- A `RECALL` is accepted exactly when that courier has the parcel, and it gives a known place. It may leave the place out if the parcel isn't collected.
- A `RESCHEDULE` is accepted exactly when the parcel is unassigned, assigned or collected, and the window isn't over and keeps the rule under Windows. The window that it already has is accepted unless it's over.
- The calculation of which deliveries on a route are late at a given time is exact.
- A decline, or a deadline once it's acted on, passes the parcel on.
- The list of signed-in connections has at most 16 for each person.

**Where the proofs stop**
- "True" and "inside its window" go by the loaded travel times and the courier's last report. Reading and looking up those times, and working out a courier's place and time from a report, are only tested.
- The proofs go by the time at which a change begins, and not by when a request arrives or a notice goes out. That a notice is noted promptly, and only once it has really gone out, is only tested, and so is sending it again with its new deadline. If the clock is set back by up to a minute, the time that deadlines and bids go by stands still until the clock catches up. That lateness and reports go by the clock itself is only tested.
- They cover what a change does, and not what clients are told. That `OK` is sent only for a change that was accepted and saved is only tested. A change that panics saves nothing.
- They take the libraries' word for the store's tables, and for whose token is whose. Reading each role's tokens from `COURIERS` and `DISPATCHERS` is only tested.
- The build lets only src/changes.stet write to the store. All four of its writes that change anything are proved to keep these rules, and one that's added there would need the same claims. The rules on lateness after a new window, report numbers and the time that's left are proved of `commands.apply`, which those writes call.
- That the routes have exactly the right stops is proved of a new store, and is kept by every change. Saved data isn't checked for it at startup.
- The proofs assume that the saved data is whole. The store refuses most damaged files, but not all (see Limits).

**Checked as it runs.** The store also refuses a change that:
- gives a parcel straight to another courier, or to one with no open offer
- alters a parcel's places or window in a way that the rules above don't allow
- changes a route without raising its version
- puts another courier's parcel on a route, or leaves one there that's been taken back

**Only tested**
- **Requests:** parsing one and handing it to the right function, the order of refusals, the wording of replies, and who may look a parcel or a route up.
- **Changes:** when `SUBMIT`, `RETRY` and `CANCEL` are accepted, that a dispatcher's request starts or cancels no other parcel's auction, that a repeated `RESCHEDULE` changes nothing, and that a courier's reports are accepted and recorded, and get `OK old` when they're old.
- **Time:** how long the deadlines are and that they fire, and that the warnings are kept up to date and reach dispatchers in time.
- **Connections:** that each signed-in one counts towards the 16 and the oldest is closed, that a silent client keeps its place, and that each notice and briefing reaches the right people.
- **Memory:** that one courier's reports can't fill it.
- **Crashes:** that acknowledged changes survive one.

The tests include a plain model of the auction and of what each client is told, and simulated races and disk faults.

## Size
Up to 1,000 auctions can run at once, and a route has up to 100 stops. On one core, with 1,000 couriers and 1,000 places, announcing a parcel took about 12 ms, and the server took about 30,000 bids a second. With a million bids waiting, it used under 200 MB, and its slowest confirmation took 0.2 s.

With 1,000 full routes, all 50,000 deliveries becoming late at once were announced within 0.4 s, and watching them took under 1% of a core. `test/late.py 1000` runs that case. Warnings wait their turn behind other changes, so a stalled disk or the case below delays them past their second.

A courier with a full route and the longest names who reports without a pause adds about 13 MB, however long they go on. slow/faulty_device.py and test/memory.py run such cases. That's for each such courier, so many at once can still fill a small `STET_MEMORY`.

The worst case is a change of route, which may be a recall or a new window, that ends or reopens every auction at once, because its courier had all the offers and every other bid has become too late. With a million bids and long ids, that took about 20 s and over 500 MB, and longer routes add to the time. Other changes wait meanwhile, and the auctions that it reopens are then announced again with their whole time. slow/largest_change.py runs that case. With 100 couriers and 300 auctions, it took 0.3 s.
