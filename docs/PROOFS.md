# What's proved, and what's only tested
These are the exact terms behind the summary in [README.md](../README.md). [PROTOCOL.md](PROTOCOL.md) explains the messages and fields that they name.

## What's proved
A *safe* way to take an order adds its pickup and then its drop-off to the courier's route, keeps their own stops in order and the total within 64, never overfills the bag, and meets every deadline once the waits at all of its stops are counted. Its pickup has the delivery's `ready_at`, and its drop-off has none. It starts from where the courier last reported, and the travel times are those in the operator's table.

The present time is rounded up to a whole second. So a claim made part of the way through the second `claim_by` is late, and a wave may be up to a second early.

### Of every change, including any that's added later
- Each offer is for an open order that the courier hasn't declined, and was made on that order's present ready time. There's a safe way to take it if they set out by `claim_by`.
- An offer's `detour` and `wait` are that way's, as of when the offer was made or last changed. No safe way had a smaller detour then. If the order has no `ready_at`, it's still the smallest at `claim_by`.
- Nobody is given an offer for an order that hasn't had its first wave. Once an order is saved, only a new ready time moves that wave's time, and the wave isn't made before it.
- Nobody joins an order's audience ahead of a courier who could safely take it with a shorter detour and hasn't declined it. After a new ready time, everyone joins afresh. Otherwise a holder isn't compared again, and may be sent a longer detour while someone better placed is still waiting.
- An order is only won by a courier who held an offer. Their new route is a safe way to take it from the time of the claim, on the ready time that the order has then. The win is recorded with that route and raises their `wins`, which never falls.
- A courier's shift never passes from a later connection to an earlier one.
- No new order is due more than a day after the present time.
- An order's ready time only changes while it's open, so never in or after a win. The rest of its delivery never changes, and its `sequence` never falls.
- An order's winner never changes. An order doesn't expire, and isn't forgotten, until its deadline has passed. A decline is kept for as long as its order.

### Of each request
- A claim with a `max_detour` either leaves the courier's route alone, or adds no more than that to it, in riding and the wait for that food together.
- A claim on the connection that's signed in wins just when they hold an offer that they can still safely take within any limit that it gives, or have already won that order. It gets `detour_too_long` just when the limit is all that stops it. A claim that loses changes nothing.
- A claim that's made by `claim_by`, with no limit or one of at least the offered detour, wins with no more than that detour, unless the offer has ended or been replaced. A report, a reschedule or another win can replace it before the courier has seen the new terms. If the order has a `ready_at` and the clock has gone back to before the offer was made, the claim may need a longer detour, but only its limit can stop it.
- A report with the wrong `wins` is refused. One with the right count, on the connection that's signed in and inside the city, replaces the route.
- A courier's sign-in gets `replaced` just when a later connection of theirs is signed in, and then it changes nothing. Nor does the end of any connection but the one that's signed in.
- Any other sign-in or sign-out clears the courier's route. Apart from that, only their own report or win changes it, and no wave, reschedule, expiry or renewal does.
- A courier can decline any order that the broker remembers and they haven't won.
- A new order that's inside the city, not late, due within a day, ready by its deadline and within the quotas is accepted if there's room for offers. No new order is accepted without that room, or if it's ready after its deadline. Its first wave is set for the lead time before its `ready_at`, or made at once if that time has come or it has none. Publishing a saved order again gives its status and changes nothing, however far off its deadline is.
- A reschedule is decided by [the protocol's six steps](PROTOCOL.md#rescheduling). One that's refused changes nothing, and one that repeats the order's time can only raise its `sequence`. After a new time, the audience starts from nothing. The first wave is made at once if its time has come and there's room for offers. Otherwise it's set for the lead time before the new time, and nobody holds an offer. Other orders, their offers and all declines are left alone.
- Once a `sequence` is answered with `open`, the order's is at least that high, and a reschedule with that number or a lower one changes nothing. No other reschedule moves the order's number.
- A publish, a reschedule, a claim or a decline only reaches the store after its own check of the data folder has passed. That the check notices a swap is only tested.

### Of waves and the timer's steps
- The search finds the smallest detour whenever there's a safe way, and never panics.
- A wave adds the wave size to the audience, and fills each place with an offer that hasn't run out, unless nobody is left to ask. Those who hold such an offer keep it.
- The timer's step for renewing an offer changes nothing unless that offer has run out.
- The timer's lists have every wave, expiry and offer that's due. A step makes the wave or expires the order if that's due, and not before. A wave also needs room for offers, and changes nothing without it.

### Of the messages that are worked out for a courier
- An `offer` has the terms of an offer that they hold, and that order's delivery. So it fits, and they haven't declined it.
- They're shown each offer that they hold and that hasn't run out. An offer that this connection showed is withdrawn just when they no longer hold it, unless they won it.
- An offer that they were shown before a reschedule is replaced or withdrawn, unless they've won the order. If the new offer has already run out, that waits for the timer.
- A withdrawal says `taken` just when another courier has won, and `expired`, `declined` or `unknown_order` only when that's true.
- Any other reason means that the order is open and they haven't declined it. It's `disconnected` for an offer in `showing`, `rescheduled` if the order has had a new ready time since they were shown it, and otherwise `no_longer_fits`.
- Only an order's winner is told `won`, with their saved count and route. An `ok` means that the report or the decline was recorded.

### Of the messages that are worked out for a restaurant
Each status that's pushed has `pushed` set to true, and no status that's a reply has it set.

## Where the proofs stop
- It's only tested that a report, a win or a decline ends no more offers than it has to. So it isn't proved that an order withdrawn as `no_longer_fits` really doesn't fit.
- Reading a request and handing it to the proved code are only tested. That includes a claim's limit, a new ready time and its `sequence`, and that an id names the restaurant's own order.
- So are numbering connections in the order that they arrive, surviving a crash and sending a message once it's due.
- The proofs take the store library's word for its tables, for running the rules on each change, and for showing readers only whole changes.
- They're about calls that return. Outside the search, a panic isn't ruled out. It would undo its change, and end that connection or that step of the timer.
- Any request or wave also needs a disk that works, and memory to spare. Measuring whether there's room for offers is only tested.
- A courier's report and the machine's clock are believed.

## What's checked at run time too
The store tests each change against the rules about winners, counts, new deadlines, ready times, sequences, expiry, declines, first waves, later connections and the time that an offer is worked out from, and saves nothing if one is broken. Each plan is checked against the bag and the deadlines. Startup checks that there are no offers yet.

## What's only tested
- How ties are broken, against riding every possible route and against a plain model of the broker. The model also compares who holds each offer through random shifts, with the timer's steps in any order.
- On a simulated machine, in src/scenes/: reading the files and flags, sign-in, sign-ins in any order or at once, swapped data, the limit on guesses, that tokens aren't sent back, logged or saved, reading requests, the reasons for refusals that aren't named above, writing and sending the messages, the rest of what a restaurant is told, that the timer runs on time, that a courier whose connection has ended is signed out, claims made at once or during a reschedule, that an earlier release's data opens, that a restart keeps a first wave's time, and that confirmed wins, declines, ready times and sequences survive crashes and bad disks.
- On real sockets: the longest routes and the most open orders, by test/rush.py, a full broker, by test/crowd.py, a stalled one, by test/stall.py, one whose data is swapped, by test/swap.py, and one that's short of memory, by test/memory.py. test/allowance.py runs it on just the memory that [OPERATING.md](OPERATING.md#memory) allows.
