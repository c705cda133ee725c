# Notes

## Open questions
- **Who supplies the travel times?** The operator does, as one table between named places, which is read at startup. They don't vary with the time of day.
- **Where is a courier between reports?** Still at the place that they last reported, and setting out now. A courier who rides on without reporting may be offered what would only fit from there.
- **Can a win be undone?** No. The spec has no cancellation, so a restaurant can't take an order back, and a courier can't hand one back.

## Rules that must always hold
1. I'm never offered an order, and never win one, that would overfill my bag.
2. I'm never offered an order, and never win one, that would make me miss a deadline, whether it's that order's or one that I've already promised.
3. An order has only one winner, who is the first to make a valid claim. A win that was confirmed stands, even after a crash.
4. Once I've declined an order, I'm never asked about it again, even if I reconnect or the broker restarts.
5. If I saw an offer and someone else wins it, I get a withdrawal.
6. A wave never passes me over for a courier who needs a longer detour, and an order that nobody claims reaches more couriers as time passes.
