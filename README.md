# Widening Courier Offers
A broker that offers each delivery to couriers in widening waves, starting with those whose routes need the smallest detour. Nobody is offered an order that would overfill their bag or make them miss a deadline, with all their waiting counted. The first valid claim wins, and everyone else who holds the offer gets a withdrawal.

## Running it
    stet build
    mkdir -p run
    echo '{"places":["square","quay","hill"],"seconds":[[0,120,400],[120,0,300],[240,180,0]]}' > run/city.json
    echo "luigi 0 $(od -An -N16 -tx1 /dev/urandom | tr -d ' ')" > run/restaurants.txt
    echo "ann 0 $(od -An -N16 -tx1 /dev/urandom | tr -d ' ')" > run/couriers.txt
    tmp/main --listen 127.0.0.1:9000 --city run/city.json \
      --restaurants run/restaurants.txt --couriers run/couriers.txt --data run/data

- In the city, `seconds[i][j]` is the travel time from place i to place j. Include any time that's spent at a stop.
- Each line of a token file is a name, a 0 and that member's token. These files and the city are read at startup.
- The first wave reaches 3 couriers, and every 10 seconds the audience grows by 3. Change those with `--wave-size` and `--wave-seconds`.
- An order's first wave is 600 seconds before its food is ready, or at once if that time has come. Change that with `--lead-seconds`, which takes 0 to 86,400. Orders that are already published keep their times until they're rescheduled.
- Orders, new ready times and their `sequence`, wins and declines are saved in the `--data` folder before they're confirmed.
- **Stop the broker before moving its data.** If the folder is moved or swapped while it runs, each `publish`, `reschedule`, `claim` and `decline` gets `down` until it's put back or the broker restarts. An older copy can lose confirmed wins, and so can a journal that's cut short after a crash. Those orders can then be won again.
- There's no TLS, so put a TLS proxy in front before tokens cross a network. Guesses that come through a local proxy aren't limited, so make each token from 16 random bytes, as above.

To watch Ann win an order, run this in bash, in a second terminal:

    exec 3<>/dev/tcp/127.0.0.1/9000 4<>/dev/tcp/127.0.0.1/9000
    ask() { echo "$2" >&$1; read -r reply <&$1; echo "$reply"; }
    ask 3 '{"type":"courier","token":"'$(cut -d' ' -f3 run/couriers.txt)'"}'
    ask 3 '{"type":"report","route":{"at":"square","space":2,"stops":[]}}'
    ask 4 '{"type":"restaurant","token":"'$(cut -d' ' -f3 run/restaurants.txt)'"}'
    ask 4 '{"type":"publish","id":"17","delivery":{"from":"quay","to":"hill","size":1,"deliver_by":'$(($(date +%s) + 1800))'}}'
    head -1 <&3  # the offer, with a detour of 420 seconds
    ask 3 '{"type":"claim","order":"luigi/17","max_detour":420}'
    head -1 <&4  # who won

## The protocol
Each message is one line of JSON over TCP, whose `type` says what it is. Times are Unix seconds. Each request gets one reply, in order, and pushes may come between replies.

A **route** is `{"at", "space", "stops"}`: the courier's place, the free space in their bag now, and their remaining stops in order. A **stop** is `{"place", "load", "by"}`, where `load` is what goes into the bag (negative for a drop-off) and `by` is its deadline. The stops that the broker adds also have an `order`. A **delivery** is `{"from", "to", "size", "deliver_by"}`.

A delivery or a stop may also have **`ready_at`**, a time that may be in the past. `null` is the same as leaving it out. A courier who reaches a stop sooner waits until then, and the stop still has to be done by its `by`. The pickup that the broker adds has the delivery's `ready_at`.

A **detour** is the travel time that an order adds, plus the wait at that order's own pickup, for a courier who sets out now. Waits at other stops count towards deadlines, but aren't part of a detour.

| A courier sends | With | The reply |
|-|-|-|
| `courier`, first | `token`, and optionally `showing` | `welcome`, with `name`, `wins` and, if they've ever won, the `route` just after their latest win |
| `report` | `route`, and `wins` if it isn't 0 | `ok`. Send one after signing in, and whenever the route or position changes |
| `claim` | `order`, and optionally `max_detour` in whole seconds, which may be negative | `won`, with `order`, the new count of `wins` and the new `route` |
| `decline` | `order` | `ok` |

| A courier is pushed | With |
|-|-|
| `offer` | `order`, `delivery`, `detour` in seconds and `claim_by`, the last second for setting out on the offered plan. If the delivery has a `ready_at`, `wait` is how much of the detour is the wait for it. A later offer for the same order replaces it |
| `withdrawn` | `order`, and a `reason`: `taken`, `declined`, `expired`, `no_longer_fits`, `rescheduled`, `disconnected` or `unknown_order` |

- **Send the `detour` that the courier saw as each claim's `max_detour`.** A detour can grow before the claim arrives, after another win or a reschedule, or once `claim_by` has passed, and a win can't be undone. If the smallest detour is then over the limit, the claim is refused, and the courier keeps the offer, is sent its new terms and may claim again. A claim with no limit wins on whatever detour it needs, and a winner who claims again gets `won` whatever the limit.
- A wait shrinks as time passes, and that alone sends no new offer. So an offer's `detour` is the most that it will cost up to `claim_by`, unless the offer is replaced or the broker's clock is set back. In that last case, a report brings the new terms.
- **Keep `ready_at` on the stops that you report,** or the broker won't count those waits, and may offer what would make the courier late.
- A report replaces the whole route. Its `wins` has to be the count from the latest `welcome` or `won`, so that a report which crosses a win can't erase that order's stops.
- Of a courier's connections, the one that reached the broker later counts, whichever sign-in is read first. Signing in on it ends an earlier one with `replaced`. While it's signed in, a sign-in on an earlier one gets `replaced`, and changes nothing.
- Offers end with their connection. After reconnecting, list the orders that are still on screen in `showing`, and each gets a `withdrawn` or a `won`.

| A restaurant sends | With | The reply |
|-|-|-|
| `restaurant`, first | `token` | `welcome`, with `name` |
| `publish` | `id` and `delivery` | the order's status |
| `reschedule` | `id`, `ready_at` and optionally `sequence`, none of which can be `null` | the order's status |
| `status` | `id` | the order's status |

A status is `open`, `assigned` (with `courier`) or `expired`. Each has the `order`, which is the restaurant's name and the id, as in `luigi/17`. An order that's held back for its first wave is `open` and counts towards the quotas. It can be declined, but not yet claimed. A restaurant may have several connections, and each is also pushed the status of every order that ends while that connection is open. A pushed status has `"pushed":true`, and a reply never has that field. A push may come just before a reply, so check for it.

**`reschedule`** gives an order an earlier or a later ready time, or its first, as in `{"type":"reschedule","id":"17","ready_at":1799350000,"sequence":2}`. The first of these that applies decides it:
1. The restaurant has no such order: `unknown_order`.
2. The order already has that `ready_at`: the reply is its status, and its waves and offers are left alone.
3. It has been won: `taken`. Its deadline has passed: `expired`.
4. The request has a `sequence` that's no higher than the order's: `superseded`.
5. The time is after its `deliver_by`: `ready_too_late`.
6. Otherwise the new time is saved. The rest of the delivery stays, and `publish` now compares against the new time.

The order then starts over. Its new first wave is `--lead-seconds` before the new time, or at once, and goes to the best placed couriers, whoever was asked before. Those who declined it still aren't asked. Every offer on the old time ends: a holder who is chosen again at once just gets the new `offer`, and the others get `withdrawn` with `rescheduled`.

**Send a `sequence` with every `reschedule`, and raise it with each new time.** It's a whole number from 0 to 2^53. An order starts with none, and keeps the highest that was answered with `open`, even in step 2. A request without one leaves that number alone, and **can undo a newer time**: one that was sent on a connection that has since closed may be handled after those on the next.

Any request may be answered by `refused`, which changes nothing:

| `reason` | Meaning |
|-|-|
| `bad_token`, `try_later` | The token is wrong, or this address has guessed too often. The connection closes |
| `replaced` | The courier has signed in on a later connection. This is pushed too, and the connection closes |
| `unknown_place`, `unknown_order` | There's no such place or order |
| `id_in_use`, `too_late`, `too_far`, `ready_too_late`, `too_many_orders` | That id has another delivery (even if only `ready_at` differs), the deadline has passed or is more than a day off, `ready_at` is after the deadline, or the restaurant is at its quota |
| `superseded` | The order has had a `reschedule` with the same `sequence` or a higher one |
| `stale_route` | The report's `wins` is wrong |
| `taken`, `expired`, `not_offered`, `no_longer_fits` | Why a claim lost. The first two also refuse a `reschedule` |
| `detour_too_long` | The claim would have won, but only with a detour of more than its `max_detour` |
| `already_won` | The winner can't decline |

An `error` closes the connection. Its `reason` is `bad_request` (with a `detail`), `too_long`, `full`, `shutting_down` or `down`. After `down` or a lost reply, the request may or may not have been saved. It's safe to send again, though a `reschedule` needs its `sequence` for that.

**Limits.** A line has up to 128 KiB, a route 64 stops, a place's name 64 bytes, and an id 64 letters, digits, `-` or `_`. Sizes go up to a million, and a travel time up to a week. A new order is due within 86,400 seconds, but a courier's own stops may be due later. A restaurant may have 1,000 open orders, and 100,000 that the broker still remembers.
- A tight order can miss a courier who is further from the pickup than `--lead-seconds`, since it's held back until they can no longer make it.
- A win is judged when the claim is handled, so a slow disk may confirm it after `claim_by`.
- An order that a fast clock expires stays expired, even once the clock is right.

**Memory.** Add these up, with 1,024 bytes to a KB and 1,024 KB to an MB:

| Allow | For |
|-|-|
| 32 MB | the broker itself |
| 32 bytes | each travel time in the city, which has the number of places squared |
| 1 byte | each byte of the city's file |
| 1 KB | each token in the two files |
| 128 KB | each connection that may be open at once |
| 6 KB | each offer that may be held at once |
| 2 KB | each order that's remembered, open or not, which it is until a week after its deadline |
| 512 bytes | each decline of those orders |
| 40 KB | each courier who has ever won, whose route is kept |

So with the city above, six members who are all connected, and 30,000 orders that each have a decline, allow 107 MB. A city of 1,000 places adds about 36 MB, and one of 2,000 about 142 MB.

These cover the longest routes, ids and places, and members' names of up to 64 bytes. The most that was measured was 25 bytes for a travel time, 0.3 KB for a token, 3.6 KB for an offer, 1 KB for an order, 370 bytes for a decline and 31 KB for a winner. The broker takes one connection for each 128 KB. If apps label their stops with something longer than an order's name, allow 256 KB for each connection and each winner.

The limit is the machine's or the container's, unless `STET_MEMORY` is set. While there's no room for more offers, or the disk is full, waves wait and a new order gets `down`. A new ready time needs the disk, but is saved even with no room for offers, and then its wave waits.

**Speed.** A wave looks at every courier. Publishing 1,000 orders took 2 seconds with 2,000 couriers who had 6 stops each, and 2 minutes with 5,000 who had 62. Rescheduling 1,000 took 38 seconds with 1,200 who had 62. If the broker falls behind, waves come late.

## What's proved
A *safe* way to take an order adds its pickup and then its drop-off to the courier's route, keeps their own stops in order and the total within 64, never overfills the bag, and meets every deadline once the waits at all of its stops are counted. Its pickup has the delivery's `ready_at`, and its drop-off has none. It starts from where the courier last reported, and the travel times are those in the operator's table.

The present time is rounded up to a whole second. So a claim made part of the way through the second `claim_by` is late, and a wave may be up to a second early.

**Of every change,** including any that's added later:
- Each offer is for an open order that the courier hasn't declined, and was made on that order's present ready time. There's a safe way to take it if they set out by `claim_by`.
- An offer's `detour` and `wait` are that way's, as of when the offer was made or last changed. No safe way had a smaller detour then. If the order has no `ready_at`, it's still the smallest at `claim_by`.
- Nobody is given an offer for an order that hasn't had its first wave. Once an order is saved, only a new ready time moves that wave's time, and the wave isn't made before it.
- Nobody joins an order's audience ahead of a courier who could safely take it with a shorter detour and hasn't declined it. After a new ready time, everyone joins afresh. Otherwise a holder isn't compared again, and may be sent a longer detour while someone better placed is still waiting.
- An order is only won by a courier who held an offer. Their new route is a safe way to take it from the time of the claim, on the ready time that the order has then. The win is recorded with that route and raises their `wins`, which never falls.
- A courier's shift never passes from a later connection to an earlier one.
- No new order is due more than a day after the present time.
- An order's ready time only changes while it's open, so never in or after a win. The rest of its delivery never changes, and its `sequence` never falls.
- An order's winner never changes. An order doesn't expire, and isn't forgotten, until its deadline has passed. A decline is kept for as long as its order.

**Of each request:**
- A claim with a `max_detour` either leaves the courier's route alone, or adds no more than that to it, in riding and the wait for that food together.
- A claim on the connection that's signed in wins just when they hold an offer that they can still safely take within any limit that it gives, or have already won that order. It gets `detour_too_long` just when the limit is all that stops it. A claim that loses changes nothing.
- A claim that's made by `claim_by`, with no limit or one of at least the offered detour, wins with no more than that detour, unless the offer has ended or been replaced. A report, a reschedule or another win can replace it before the courier has seen the new terms. If the order has a `ready_at` and the clock has gone back to before the offer was made, the claim may need a longer detour, but only its limit can stop it.
- A report with the wrong `wins` is refused. One with the right count, on the connection that's signed in and inside the city, replaces the route.
- A courier's sign-in gets `replaced` just when a later connection of theirs is signed in, and then it changes nothing. Nor does the end of any connection but the one that's signed in.
- Any other sign-in or sign-out clears the courier's route. Apart from that, only their own report or win changes it, and no wave, reschedule, expiry or renewal does.
- A courier can decline any order that the broker remembers and they haven't won.
- A new order that's inside the city, not late, due within a day, ready by its deadline and within the quotas is accepted, and one that's ready after its deadline is refused. Its first wave is set for the lead time before its `ready_at`, or made at once if that time has come or it has none. Publishing a saved order again gives its status and changes nothing, however far off its deadline is.
- A reschedule is decided by the six steps above. One that's refused changes nothing, and one that repeats the order's time can only raise its `sequence`. After a new time, the audience starts from nothing. The first wave is made at once if its time has come and there's room for offers. Otherwise it's set for the lead time before the new time, and nobody holds an offer. Other orders, their offers and all declines are left alone.
- Once a `sequence` is answered with `open`, the order's is at least that high, and a reschedule with that number or a lower one changes nothing. No other reschedule moves the order's number.
- A publish, a reschedule, a claim or a decline only reaches the store after its own check of the data folder has passed. That the check notices a swap is only tested.

**Of waves and the timer's steps:**
- The search finds the smallest detour whenever there's a safe way, and never panics.
- A wave adds the wave size to the audience, and fills each place with an offer that hasn't run out, unless nobody is left to ask. Those who hold such an offer keep it.
- The timer's step for renewing an offer changes nothing unless that offer has run out.
- The timer's lists have every wave, expiry and offer that's due. A step makes the wave or expires the order if that's due, and not before.

**Of the messages that are worked out for a courier:**
- An `offer` has the terms of an offer that they hold, and that order's delivery. So it fits, and they haven't declined it.
- They're shown each offer that they hold and that hasn't run out. An offer that this connection showed is withdrawn just when they no longer hold it, unless they won it.
- An offer that they were shown before a reschedule is replaced or withdrawn, unless they've won the order. If the new offer has already run out, that waits for the timer.
- A withdrawal says `taken` just when another courier has won, and `expired`, `declined` or `unknown_order` only when that's true.
- Any other reason means that the order is open and they haven't declined it. It's `disconnected` for an offer in `showing`, `rescheduled` if the order has had a new ready time since they were shown it, and otherwise `no_longer_fits`.
- Only an order's winner is told `won`, with their saved count and route. An `ok` means that the report or the decline was recorded.

**Of the messages that are worked out for a restaurant:** each status that's pushed has `pushed` set to true, and no status that's a reply has it set.

**Where the proofs stop.**
- It's only tested that a report, a win or a decline ends no more offers than it has to. So it isn't proved that an order withdrawn as `no_longer_fits` really doesn't fit.
- Reading a request and handing it to the proved code are only tested. That includes a claim's limit, a new ready time and its `sequence`, and that an id names the restaurant's own order.
- So are numbering connections in the order that they arrive, surviving a crash and sending a message once it's due.
- The proofs take the store library's word for its tables, for running the rules on each change, and for showing readers only whole changes.
- They're about calls that return. Outside the search, a panic isn't ruled out. It would undo its change, and end that connection or that step of the timer.
- Any request or wave also needs a disk that works, and memory to spare.
- A courier's report and the machine's clock are believed.

**Checked at run time too.** The store tests each change against the rules about winners, counts, new deadlines, ready times, sequences, expiry, declines, first waves, later connections and the time that an offer is worked out from, and saves nothing if one is broken. Each plan is checked against the bag and the deadlines. Startup checks that there are no offers yet.

## What's only tested
- How ties are broken, against riding every possible route and against a plain model of the broker. The model also compares who holds each offer through random shifts, with the timer's steps in any order.
- On a simulated machine: reading the files and flags, sign-in, sign-ins in any order or at once, swapped data, the limit on guesses, that tokens aren't sent back, logged or saved, reading requests, the reasons for refusals that aren't named above, writing and sending the messages, the rest of what a restaurant is told, that the timer runs on time, that a courier whose connection has ended is signed out, claims made at once or during a reschedule, that an earlier release's data opens, that a restart keeps a first wave's time, and that confirmed wins, declines, ready times and sequences survive crashes and bad disks.
- On real sockets: the longest routes and the most open orders, by test/rush.py, a full broker, by test/crowd.py, a stalled one, by test/stall.py, one whose data is swapped, by test/swap.py, and one that's short of memory, by test/memory.py. test/allowance.py runs it on just the memory that this page allows.

## The code
| In src/ | Job |
|-|-|
| city, clock, orders, routes | the values, and what makes a route possible |
| insertion, waves | where an order fits in a route, and who is best placed |
| proofs/routes, proofs/insertion | how waits bear on deadlines, and why the search is right |
| state | the tables, and the rules for every change |
| dispatch, couriers, refusal | the changes, none of which waits |
| data_folder | whether the data has been moved or swapped |
| memory | when there's no room for more offers |
| arrivals | which connection reached the broker later |
| presence | ending a shift when its connection ends |
| screen | which offers and withdrawals a connection is due |
| protocol, talk, courier_talk, restaurant_talk, timer, main | messages, connections and time |
