# Notes

## Rules that must always hold
1. I'm never offered an order, and never win one, that would overfill my bag.
2. I'm never offered an order, and never win one, that would make me miss a deadline once all my waiting is counted, whether it's that order's or one that I've already promised.
3. An order has only one winner, who is the first to make a valid claim. A win that was confirmed stands, even after a crash, and even if the data folder was swapped before the claim. It can only be lost if the data is later replaced by an older copy, or its journal is cut short.
4. Once I've declined an order, I'm never asked about it again, even if I reconnect, it's rescheduled or the broker restarts.
5. If I saw an offer and someone else wins it, I get a withdrawal.
6. A wave never passes me over for a courier who needs a longer detour, and an order that nobody claims reaches more couriers as time passes, starting over if it's rescheduled.
7. If I give a limit with my claim, that claim never wins me a longer detour: my added riding and my wait for that food together are never more than my limit.
8. If I claim by `claim_by` with the detour of the offer that I still hold as my limit, I win, unless the clock was set back.
9. No new order is accepted with a deadline more than a day off.
10. No courier is offered an order before its first wave's time, which a new ready time sets afresh.
11. Once my new ready time is confirmed, nobody wins that order on the old one, unless another request of mine puts it back. If it was confirmed as `open` with a `sequence`, no request with that number or a lower one changes it. Both hold even after a crash.
12. An order's ready time never changes once I've won it.
13. An earlier connection of mine never throws me off a later one.

## Other rules
These are the ones that SPEC.md, README.md and the pages in docs/ don't give.

### Routes
- Travel times don't vary with the time of day.
- An order's only deadline is the drop-off's. A stop that's done exactly at its deadline is on time.
- Of equal detours in one route, the earliest pickup is taken, and then the earliest drop-off.
- A courier whose route can't be kept even with the order in it gets no offer, and isn't told why. A stop that's ready after its own deadline does that, and so does having more than 62 stops.
- A stop that a report leaves out is taken as done, even one that was won. So an app that takes `wins` from the `welcome` and reports an old route is offered orders that clash with its win.

### Orders
- A restaurant can't take an order back.
- Once an order is forgotten, so is its `sequence`, and its id can be used for a new one.
- An order may be rescheduled any number of times. One that gets a new time more often than `--wave-seconds` never gets past its first wave.
- If a restart takes one of an order's places out of the city, the order stays `open` and can be published again or rescheduled, but reaches nobody.

### Waves and offers
- Between couriers with equal detours, the one who has waited longest since signing in or winning goes first, and then the first by name.
- An offer that runs out in the second of a wave, and can't be renewed, has no place in it. A place that's freed later, and a courier who has just arrived, wait for the next wave.
- A courier keeps an offer for as long as it fits. One whose offer stopped fitting, or who was disconnected, may be offered that order again.
- A report or a win plans the courier's offers again from the present time, so even a report of the same route may bring a smaller detour.
- An offer that runs out is renewed if the order fits elsewhere in the route. The courier then just gets the new offer. Otherwise it's withdrawn. Either comes a moment after `claim_by`.

### Claims and declines
- A claim that's in time may win another place in the route than the one offered, if a shorter wait has made that cheaper. A limit covers the wait as it is at that claim, which a later win may change.
- A claim that crosses a reschedule can win if the courier was chosen again, and otherwise gets `not_offered`.
- A winner who claims again gets the count and the route from their latest win, even if that was another order.
- A courier who declines an offer gets their withdrawal at once, and no second one when the order is won. One who holds no offer just gets `ok`.

### Connections and requests
- A courier leaves the waves when their connection ends. If the disk is failing then, they leave within a few seconds of its working again, and until they do, their earlier connections are still shut out.
- Only a public address is told `try_later`, after 30 wrong tokens, and then it gets one more guess every 2 seconds. A token of 16 bytes or more is always checked.
- A `max_detour` or a `sequence` that's written as `120.0` or `1e2` is a `bad_request`. So is a `max_detour` that doesn't fit in 64 bits, or is `null`, so that an app which fails to work out its limit doesn't claim without one.
- A `deliver_by` past the year 9999, such as one in milliseconds, isn't a time, so it's a `bad_request` and not `too_far`.

### Restarts and the clock
- A restart keeps the time of each order's next wave, even if `--wave-seconds` has been lowered, and the order reaches nobody until then. A wave that falls due while the broker is down is made as it starts, and reaches only those who have reported by then.
- A clock that's set back ten minutes holds waves up for ten minutes.
- Since the present time is rounded up, the first wave's head start may be up to a second short, which leaves almost none with `--wave-seconds 1`.
