# Parcel dispatch
This is a TCP server for a local delivery firm. It decides which courier fetches each parcel, without breaking a delivery window that the firm has promised.

A dispatcher submits a parcel, and each courier's device bids the extra travel time that it would take. The cheapest workable bid gets a short time to confirm, and otherwise the job passes to the next. If none is left, and a change of route cost a courier their turn, the auction reopens. Failing that, the dispatcher is told. Dispatchers are also warned when a delivery becomes late, and can change a parcel's window or take it back. Parcels, bids, offers and routes are saved, so a restart carries on from where it was.

## Running it
Paste this into bash, in the project's folder. It builds and starts the server, and opens one connection for a courier called Bo and one for a dispatcher. Bo is at the depot, and wins a parcel that goes from the mill to the park. That adds 600 seconds to his empty route, whose version is 1.

    stet build
    export COURIERS=bo:a-long-random-token-for-bo
    export DISPATCHERS=desk:a-long-random-token-for-desk
    tmp/main --listen 127.0.0.1:7000 --travel sample/travel.csv --data "$(mktemp -d)" --bid-time 3s &
    sleep 2

    exec 3<>/dev/tcp/127.0.0.1/7000 4<>/dev/tcp/127.0.0.1/7000
    bo() { echo "$*" >&3; sleep 1; }
    desk() { echo "$*" >&4; sleep 1; }

    bo HELLO courier a-long-random-token-for-bo
    bo AT depot
    desk HELLO dispatcher a-long-random-token-for-desk
    desk SUBMIT p1 mill park 2027-01-01T09:00:00Z 2099-01-01T12:00:00Z
    bo BID p1 1 600 0 0
    sleep 3
    bo CONFIRM p1 1

    kill $!
    cat <&3
    cat <&4

After the server's own log, it prints what Bo was sent. Your run will have its own times in place of those on January 7.

    OK bo
    ROUTE 1 depot 2027-01-07T08:39:21.973Z
    OK
    AUCTION p1 mill park 2027-01-01T09:00:00.000Z 2099-01-01T12:00:00.000Z 2027-01-07T08:39:26.978Z
    OK
    OFFER p1 1 mill park 2027-01-01T09:00:00.000Z 2099-01-01T12:00:00.000Z 1 600 0 0 2027-01-07T08:39:41.990Z
    CLOSED p1
    ROUTE 2 depot 2027-01-07T08:39:21.973Z pickup,p1,mill delivery,p1,park,2027-01-01T09:00:00.000Z,2099-01-01T12:00:00.000Z
    OK
    BYE shutting_down

Then it prints what the dispatcher was sent.

    OK desk
    PARCEL p1 bidding
    OK
    PARCEL p1 offered bo
    PARCEL p1 assigned bo
    BYE shutting_down

To write a real device, start from the small one in test/fleet.py, which works out its own bids. To run a real server, you need to know these things:
- `COURIERS` and `DISPATCHERS` each hold `name:token` pairs, with commas between them. A token can't have a space in it.
- `--travel` is a CSV file with the columns `from`, `to` and `seconds`. A row also covers the way back, unless that has its own row. A pair with no row can't be driven directly. The file is read at startup, and bids and warnings then go by it.
- `--bid-time` (10s) and `--confirm-time` (15s) are the two deadlines, and `--data` (data) is the folder where the state is saved.
- The connection isn't encrypted, so outside one machine, put it behind a VPN or a TLS proxy.
- Take a backup before you upgrade. An older release won't start on data that has something it didn't know, such as a numbered report, a recall or a reopening.

## The protocol
Each message is a line of words. A request has up to 1,024 bytes. Times are RFC 3339, and costs are in seconds. Ids, places and names have 1 to 64 letters, digits, `-`, `_` and `.`.

Each request gets one reply, in order, which is `OK …` or `ERR reason` (src/rejection.stet explains each reason). Any other line is a notice. The notices that a request causes come before its reply.

| From | Request | Meaning |
|-|-|-|
| anyone | `HELLO courier\|dispatcher token` | Signs in. It has to be the first line. |
| anyone | `PING` | Returns the server's time, which deadlines go by. |
| anyone | `PLACES`, `TIMES place` | Return the places, and `place=seconds` for each one that can be reached from this one. |
| dispatcher | `SUBMIT id pickup destination opens closes` | Auctions a parcel, to be delivered inside that window. |
| dispatcher | `RETRY id` | Auctions an unassigned parcel again. |
| dispatcher | `CANCEL id` | Cancels a parcel that hasn't been collected. If it's assigned, it's taken off its courier's route. |
| dispatcher | `RECALL id courier [place]` | Takes an assigned or collected parcel from that courier, and auctions it again. `place` is where it can now be fetched, which a collected parcel needs. That courier can't bid in this auction. If a `RETRY` would be refused, the parcel is left unassigned. |
| dispatcher | `RESCHEDULE id opens closes` | Gives an unassigned, assigned or collected parcel that window. Its courier gets a new `ROUTE`, and an unassigned one still needs `RETRY`. It gets `ERR misses_window` if the window is over, if the parcel would be late, or if another delivery on that route would be both late and later than before. |
| dispatcher | `STATUS id` | Returns `pickup destination opens closes status [courier]`. |
| dispatcher | `WHERE courier` | Returns the words that follow `ROUTE` in that courier's notice. |
| courier | `AT place [number]` | "I'm here now." It's needed before a first bid. |
| courier | `GOING place [number]` | "I'm leaving for there." The route then starts from that place, at the time that they're due. |
| courier | `BID id version cost i j` | Bids against that version of the route. The pickup goes after `i` of its present stops, and the delivery after `j`, where `i` ≤ `j`. The cost is the new route's driving time less the old one's. |
| courier | `CONFIRM id offer`, `DECLINE id offer` | Answer an offer, by its number. |
| courier | `COLLECTED id [number]`, `DELIVERED id [number]` | Finish a stop, which puts the courier there. |

| To | Notice | Meaning |
|-|-|-|
| couriers | `AUCTION id pickup destination opens closes deadline` | Bid before the deadline. |
| couriers | `CLOSED id` | The auction is over, and its bids are gone. If it reopens, a new `AUCTION` follows. |
| a courier | `ROUTE version place time stop…` | Their whole route, which starts from that place, no earlier than that time. A stop is `pickup,id,place` or `delivery,id,place,opens,closes`. |
| a courier | `RECALLED id` | A dispatcher has taken the parcel back. A `ROUTE` without it follows. |
| a courier | `VOID id` | Their bid is void, since their route changed. They can bid again until the auction's deadline. |
| a courier | `OFFER id offer pickup destination opens closes version cost i j deadline` | Confirm before the deadline. |
| a courier | `EXPIRED id offer`, `WITHDRAWN id offer` | The offer ran out of time, or ended for another reason. |
| dispatchers | `PARCEL id status [courier]` | It's `bidding` (sent again if it reopens), `offered`, `unassigned` (nobody qualified, so it needs a dispatcher), `assigned`, `collected`, `delivered` or `canceled`. |
| dispatchers | `RESCHEDULED id opens closes` | It has this new window. |
| dispatchers | `LATE id courier` | Following their route from now, that courier would miss the window, or a leg on the way has no travel time. The warning stands until `ONTIME`, or until the parcel is delivered, recalled or canceled. |
| dispatchers | `ONTIME id` | It's no longer late, and is still on that route. |
| anyone | `BYE reason` | The server is closing the connection. |

**Deadlines.** If a slow disk or a long change holds up an `AUCTION` or an `OFFER`, it's sent again with a later deadline, which then stands, and leaves the whole time less two seconds at most. Bids and the offer's number stay, and it isn't a reopening. That's done once for each notice, so a second delay can still use the time up, and so can one that begins after the notice has gone out. Deadlines run on while the server is down.

**Reconnecting.** Bids and offers outlast a connection. One person may have 16 connections, and if they sign in on another, their oldest gets `BYE replaced`. After `HELLO`, and before its `OK`, a courier is sent their route, their open offers and the auctions that are taking bids, and a dispatcher is sent each unfinished parcel, and then a `LATE` for each late delivery. After `ERR try_again` or a lost reply, a request may or may not have been saved, and it's safe to send again, except for a report with no number, or where a colleague has changed that parcel since (see Limits). A parcel is a courier's only once it's in their `ROUTE`.

**Numbered reports.** `AT`, `GOING`, `COLLECTED` and `DELIVERED` may end with a number from 1 to 10^18, which a device should raise for each new report and keep when it resends one. A report is old if its number isn't above the highest that's been accepted from that courier, on any connection and across restarts. A number counts even if its report changed nothing, but not if it was refused.
- An old `AT` or `GOING` gets `OK old`, and changes nothing.
- An old `COLLECTED` or `DELIVERED` is refused or recorded as usual, but gets `OK old` in place of `OK`, and the route keeps its start.
- A report with no number is taken as new. So it isn't safe to resend one once a later report has been sent, or the courier has moved on: it can put them back at a place that they've left, or add a trip that they never made.
- The highest number belongs to the courier, and is never reset. So a device that replaces another has to go on above it, or all of its reports will be old. One way is to number each report by the time in milliseconds since 1970, adding 1 if that isn't above the last number.

## Limits
- **A new window never reorders a route.** It's refused if it would hold up a later stop, even if the courier could have made that stop first, and the reply doesn't say which one is in the way.
- **Sending a request again can undo a colleague's change.** A repeated `RESCHEDULE` puts its window back over a newer one. Dispatchers do get `RESCHEDULED`.
- **A courier who was offline gets no `RECALLED`,** only a route without the parcel. If they fetch it anyway, their reports get `ERR not_yours`, and no dispatcher hears of them.
- **A recall's place can't be corrected once nobody has bid.** The parcel has to be canceled, and submitted with a new id.
- **After `GOING`, a courier is taken to arrive when due.** So a van that breaks down on its last leg only gets `LATE` once the window has closed.
- **A refused `GOING` leaves the courier where they were,** and they can still win work from there.
- **A leg needs its own travel time.** A parcel is accepted even if its two places have none, and nobody can bid on it with those stops next to each other. The dispatcher only hears `unassigned`.
- **A stop that's reported late moves the courier back to it,** unless the report's number makes it old.
- **Setting the clock back leaves its times behind.** Deadlines that were already set last that much longer, and so may those set in the next minute. A route that then starts in the future can keep a `LATE` until its courier sends `AT`.
- **Unassigned parcels have no limit,** and enough of them keep dispatchers from signing in. That took 168,000, with long ids and `STET_MEMORY=256M`.
- **After a crash, a data file that's been cut short is accepted,** and the server starts without the changes that were cut off. A crash alone loses nothing.

## Size
Up to 1,000 auctions can run at once, and a route has up to 100 stops. On one core, with 1,000 couriers and 1,000 places, announcing a parcel took about 12 ms, and the server took about 30,000 bids a second. With a million bids waiting, it used under 200 MB, and its slowest confirmation took 0.2 s.

With 1,000 full routes, all 50,000 deliveries becoming late at once were announced within 0.4 s, and watching them took under 1% of a core. `test/late.py 1000` runs that case. Warnings wait their turn behind other changes, so a stalled disk or the case below delays them past their second.

A courier with a full route and the longest names who reports without a pause adds about 13 MB, however long they go on. slow/faulty_device.py and test/memory.py run such cases. That's for each such courier, so many at once can still fill a small `STET_MEMORY`.

The worst case is a change of route, which may be a recall or a new window, that ends or reopens every auction at once, because its courier had all the offers and every other bid has become too late. With a million bids and long ids, that took about 20 s and over 500 MB, and longer routes add to the time. Other changes wait meanwhile, and the auctions that it reopens are then announced again with their whole time. slow/largest_change.py runs that case. With 100 couriers and 300 auctions, it took 0.3 s.

## What's proved
These rules are proved of every change that the server saves. src/promises.stet has their exact words.
- A parcel is never on two routes, and stays with its courier unless a dispatcher recalls or cancels it. A route has exactly the stops that its courier still has to make, with each parcel's own places and window.
- A courier only wins a parcel by confirming its offer in time. Their bid has to be against their current route and state the true cost, and the new route has to meet every window.
- Each offer goes to the cheapest valid bid that's waiting. When none is left, the auction reopens or the parcel becomes unassigned, and no courier can keep an auction going for ever.
- A recalled parcel leaves its courier's route at once, and they can't win it back in that auction.
- Only a dispatcher can change a window. That parcel isn't late afterwards, no delivery that was on time becomes late, and no late one that can be reached is later than before.
- A deadline doesn't count until the server has noted that its notice went out, or has restarted. When that's noted, it leaves the whole time, less two seconds at most.
- An old numbered report never moves its courier.
- A change is made as whoever signed in on its connection. Nobody can act for another courier, and no courier can do a dispatcher's work.

A few more things are proved of the functions that do each job. They accept every bid, confirmation, recall and new window that the rules allow, and work out exactly which deliveries are late.

The proofs go by the loaded travel times, each courier's last report and the time at which a change begins. They trust the libraries that store the data and check tokens, and assume that the saved data is whole. The store also checks a few of the rules on owners and routes each time that it saves.

**The rest is only tested,** by a plain model of the auction, simulated races and disk faults, and scripts that load the built server. That includes:
- reading the settings, the travel times and each request, and who may look a parcel or a route up
- all that clients are told, including that `OK` is only sent once a change is saved
- when `SUBMIT`, `RETRY`, `CANCEL` and reports are accepted, and where a report puts its courier
- that deadlines fire, that a notice has really gone out when it's noted, and that warnings arrive in time
- that a person's oldest connection is replaced, and that one courier's reports can't fill the memory
- that acknowledged changes survive a crash
