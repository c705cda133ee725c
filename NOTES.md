# Notes

## Open questions
None.

## Rules that must always hold
1. I'm never offered an order, and never win one, that would overfill my bag.
2. I'm never offered an order, and never win one, that would make me miss a deadline once all my waiting is counted, whether it's that order's or one that I've already promised.
3. An order has only one winner, who is the first to make a valid claim. A win that was confirmed stands, even after a crash, unless the data is replaced by an older copy or its journal is cut short.
4. Once I've declined an order, I'm never asked about it again, even if I reconnect, it's rescheduled or the broker restarts.
5. If I saw an offer and someone else wins it, I get a withdrawal.
6. A wave never passes me over for a courier who needs a longer detour, and an order that nobody claims reaches more couriers as time passes, starting over if it's rescheduled.
7. If I give a limit with my claim, that claim never wins me a longer detour: my added riding and my wait for that food together are never more than my limit.
8. If I claim by `claim_by` with the detour of the offer that I still hold as my limit, I win, unless the clock was set back.
9. No new order is accepted with a deadline more than a day off.
10. No courier is offered an order before its first wave's time, which a new ready time sets afresh.
11. Once my new ready time is confirmed, nobody wins that order on the old one, even after a crash, unless another request of mine puts it back. Rule 13 says which can't.
12. An order's ready time never changes once I've won it.
13. Once my numbered ready time is confirmed as `open`, no request with that number or a lower one changes it, even after a crash.
14. An earlier connection of mine never throws me off a later one.
15. If I claim after the data folder was swapped and get `won`, nobody else wins that order.

## Other rules
- Travel times come from the operator's one fixed table, and don't vary with the time of day.
- A courier is where they last reported, and is taken to set out now. One who rides on without reporting may be offered what would only fit from there.
- A win can't be undone. A restaurant can't take an order back, and a courier can't hand one back.
- An order with no `ready_at` is ready as soon as it's published. An order's only deadline is the drop-off's. A stop that's done exactly at its deadline is on time, and the present time is rounded up to a whole second.
- A detour is the travel time that an order adds to the whole route, plus the wait at its own pickup for a courier who sets out now. Waits at other stops count towards deadlines, but aren't part of a detour. The courier's own stops are never reordered. Of equal detours in one route, the earliest pickup is taken, and then the earliest drop-off.
- A wait that shrinks sends no new offer by itself. A report or a win plans the courier's offers again from the present time, so even a report of the same route may bring a smaller detour.
- Between couriers with equal detours, the one who has waited longest since signing in or winning goes first, and then the first by name.
- A first wave's time is set on publishing or rescheduling, by the `--lead-seconds` of that moment, and a restart keeps it. One that falls due while the broker is down is made as it starts, and reaches only those who have reported by then.
- An order may be rescheduled any number of times. One that gets a new time more often than `--wave-seconds` never gets past its first wave.
- A `sequence` that's written as `2.0` or `1e2` is a `bad_request`. An order's number is forgotten with the order.
- Rescheduling isn't held to the quotas or to the limit of a day. If there's no memory for more offers, the new time is still saved and the old offers end, but the new first wave waits.
- A claim that crosses a reschedule is judged on the new time. If the courier was chosen again it can win, within any limit that it gives, and otherwise it gets `not_offered`.
- A withdrawal only says `rescheduled` while the order is open and the courier hasn't declined it. An offer in `showing` ended with its connection, so it gets `disconnected` even if the order has a new time.
- Wave n tops the audience up to n times the wave size. A courier keeps an offer for as long as it fits, even if better couriers arrive. An offer that runs out in the second of a wave, and can't be renewed, has no place in it. A place that's freed later, and a courier who has just arrived, wait for the next wave.
- A courier whose route can't be kept even with the order in it gets no offer, such as one with a stop that's ready after its own deadline. Neither does one with more than 62 stops.
- A courier leaves the waves when their connection ends. If the disk is failing then, they leave within a few seconds of its working again.
- A later connection only shuts out an earlier one while it's signed in. Before that, or once the courier has left the waves, they can sign in on the earlier one.
- A courier whose offer stopped fitting, or who was disconnected, may be offered that order again.
- An offer that runs out is renewed if the order fits elsewhere in the route. The courier then just gets the new offer. Otherwise it's withdrawn. Either comes a moment after `claim_by`.
- A decline counts even if the courier holds no offer at the time. One who declines gets their withdrawal at once, and no second one when the order is won.
- A claim is planned again when it arrives, so one that comes just after `claim_by` may need a longer detour. One that's in time may win another place in the route than the one offered, if a shorter wait has made that cheaper. A limit covers the wait as it is at that claim, which a later win may change. A winner who claims again gets the route from their latest win.
- A `max_detour` of `null` is a `bad_request`, so that an app which fails to work out its limit doesn't claim without one. So is one that's written as `120.0` or `1e2`, or doesn't fit in 64 bits.
- A report with the right `wins` is believed. A stop that it leaves out is taken as done, even one that was won. So an app that takes `wins` from the `welcome` and reports an old route is offered orders that clash with its win.
- An order that was saved before deadlines had a limit keeps its deadline, however far off. A `deliver_by` past the year 9999, such as one in milliseconds, isn't a time, so it's a `bad_request` and not `too_far`.
- An order that nobody wins expires just after its deadline. Every order is forgotten a week after its deadline, and its id can then be used for a new one.
- Once the data has been moved or swapped, even a request that repeats an earlier one gets `down`. Sign-ins, reports and `status` still work, from what the broker has in memory. Moving a folder above the data counts as moving it.
- Only a public address is told `try_later`, after 30 wrong tokens, and then it gets one more guess every 2 seconds. A token of 16 bytes or more is always checked.
- Neither a restart nor a clock that's set back brings a wave forward. After a restart, an order reaches nobody until its next wave, which keeps its time even if `--wave-seconds` has been lowered. A clock that's set back ten minutes holds waves up for ten minutes. It also lengthens waits, so a claim may then be over its limit. The offer on screen keeps its old terms until the courier reports or wins, or it runs out.
- Deadlines and waves follow the machine's clock, in whole seconds. So the first wave's head start may be up to a second short, which leaves almost none with `--wave-seconds 1`. A first wave that was held back may come up to a second before the clock shows its time, since the present time is rounded up.
