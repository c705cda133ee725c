# Reviews

## 2027-01-07, at ec538ac
Two bugs, both to do with running the broker. None was found in how orders are planned, offered, rescheduled or claimed. The cases use README.md's city and couriers with space 1. T is the present time.

### Bugs
1. **An order gets two winners if the data folder is swapped just before a claim.**
   - Input: Luigi publishes square to quay, and Ann is offered it. While the broker runs, do `cp -a data new && mv data old && mv new data`. Ann claims at once. Stop the broker two seconds later and start it again. Bo signs in, reports, and claims after the next wave.
   - Right: Ann gets `down`, or her win stands. NOTES.md's rule 3 says that a confirmed win stands.
   - Seen: Ann gets `won` and Luigi `assigned`. Nothing is logged, and the exit code is 0. After the restart the order is `open`, Ann has 0 wins, and Bo gets `won`. The window is short: a claim half a second or more after the swap gets `down`, and the log says why.
2. **A broker that has the memory README.md asks for stops taking orders.**
   - Input: set `STET_MEMORY=33M`, which covers README.md's 32 MB, five connections and one offer. Four restaurants take turns to publish. Ann wins each order and reports an empty route before the next.
   - Right: each gets `open`, up to the quota of 100,000 for each restaurant.
   - Seen: after about 8,000 orders in all, with none open and no offer held, publishing gets `down`. It still does 30 seconds later, even for a restaurant that has published nothing. With `64M` it happens after about 188,000. In a run with `33M` and one restaurant, each restart let about 2,000 more through.
   - A large city does it too. With `33M` and 1,000 places, the very first order gets `down`. With 2,000 places the broker doesn't start.

### For the owner to decide
Each of these was seen, and could hurt a user. README.md or NOTES.md allows most of them.
- **Should a restaurant be able to tell a push from a reply?** Luigi reconnects to send a `reschedule` again, and the first line that he reads is `assigned`. If Ann won on the new time before he reconnected, that's the reply. If his first try was lost and she has just won on the old time, it's a push, and `taken` follows. The two lines are the same, so an app could show the new time as confirmed, and take the refusal as the reply to its next request.
- **Should a report be able to drop a win?** Ann wins square to quay, due at T+150. She reconnects, reports an empty route with the `wins` from her `welcome`, and wins square to hill, due at T+420. She can't do both. Leaving `ready_at` off a won pickup likewise brings an offer that would make her late.
- **Should a claim win on a ready time that the courier hasn't seen?** Ann is offered a detour of 120, ready at T. Luigi reschedules to T+600 just before her claim, which has no `max_detour`. She wins a ten-minute wait, and can't hand it back.
- **Should a new time undo a decline?** Ann declines a wait of 590 seconds, and isn't asked when the food is made ready at once, though she's the only courier. NOTES.md asks this too.
- **Should rescheduling be limited?** With waves of one courier every 3 seconds, and a new time every second, Ann was sent 11 offers in 10 seconds and Bo was never asked.
- **Should a claim win during the second `claim_by`?** One sent 0.05 seconds into it got `no_longer_fits`, since the present time is rounded up. README.md calls that "the last second for setting out".
- **Should anyone be told when no offer can come?** A courier who has one overdue stop, or 63 stops, is offered nothing and isn't told why. An order whose place was taken out of the city before a restart stays `open`, and can be rescheduled, but reaches nobody.
- **Should a wrong clock end orders for good?** With the clock an hour fast for 3 seconds, an order due in 30 minutes expired, and stayed so once the clock was right.
- **Is a damaged journal an accepted risk?** After `kill -9`, with the second half of state.1 cut off, the broker started, and an order that had been won was `open`. With that file empty or missing, it refused to start.

### What else was tried, with no fault found
- About 12,000 random publishes and reschedules on the built program, with declines, against a separate search of every insertion: who is asked, and each `detour`, `wait` and `claim_by`. Then 2,200 races of six claims, each of which had one winner.
- 30 kills and shutdowns while orders were being rescheduled and won, a second broker on the same folder, a folder reached through a link, and files removed or replaced one by one while in use.
- Split, joined, oversized and deeply nested lines, repeated fields, bad UTF-8, the edges of `ready_at`, a half-closed socket, odd `showing` lists and odd token files.
- A clock set back ten minutes under an idle courier. Both clock cases ran in the simulator.
- 300,000 offers held at once and then running out, 3,000 couriers with 1,000 open orders, and a city of 3,000 places. In the first two, another restaurant published every 10 seconds, and never waited more than 0.2 seconds.
