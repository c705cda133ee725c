# Reviews
The four bugs in the first two reviews have been fixed, and the owner has settled their questions.

## 2027-01-07, at ec538ac
Two bugs, both to do with running the broker. None was found in how orders are planned, offered, rescheduled or claimed. The cases use README.md's city and couriers with space 1. T is the present time.

### Bugs
1. **An order gets two winners if the data folder is swapped just before a claim.**
   - Input: Luigi publishes square to quay, and Ann is offered it. While the broker runs, do `cp -a data new && mv data old && mv new data`. Ann claims at once. Stop the broker two seconds later and start it again. Bo signs in, reports, and claims after the next wave.
   - Right: Ann gets `down`, or her win stands. NOTES.md's rule 3 says that a confirmed win stands.
   - Seen: Ann gets `won` and Luigi `assigned`. Nothing is logged, and the exit code is 0. After the restart the order is `open`, Ann has 0 wins, and Bo gets `won`. The window is short: a claim half a second or more after the swap gets `down`, and the log says why.
2. **A broker that has the memory README.md asks for stops taking orders.**
   - Input: set `STET_MEMORY=33M`, which covers README.md's 32 MB, five connections and one offer. Four restaurants take turns to publish. Ann wins each order and reports an empty route before the next.
   - Right: each gets `open`, up to the quota of 100,000 for each restaurant.
   - Seen: after about 8,000 orders in all, with none open and no offer held, publishing gets `down`. It still does 30 seconds later, even for a restaurant that has published nothing. With `64M` it happens after about 188,000. In a run with `33M` and one restaurant, each restart let about 2,000 more through.
   - A large city does it too. With `33M` and 1,000 places, the very first order gets `down`. With 2,000 places the broker doesn't start.

### For the owner to decide
Each of these was seen, and could hurt a user. README.md or NOTES.md allows most of them.
- **Should a restaurant be able to tell a push from a reply?** Luigi reconnects to send a `reschedule` again, and the first line that he reads is `assigned`. If Ann won on the new time before he reconnected, that's the reply. If his first try was lost and she has just won on the old time, it's a push, and `taken` follows. The two lines are the same, so an app could show the new time as confirmed, and take the refusal as the reply to its next request.
- **Should a report be able to drop a win?** Ann wins square to quay, due at T+150. She reconnects, reports an empty route with the `wins` from her `welcome`, and wins square to hill, due at T+420. She can't do both. Leaving `ready_at` off a won pickup likewise brings an offer that would make her late.
- **Should a claim win on a ready time that the courier hasn't seen?** Ann is offered a detour of 120, ready at T. Luigi reschedules to T+600 just before her claim, which has no `max_detour`. She wins a ten-minute wait, and can't hand it back.
- **Should a new time undo a decline?** Ann declines a wait of 590 seconds, and isn't asked when the food is made ready at once, though she's the only courier. NOTES.md asks this too.
- **Should rescheduling be limited?** With waves of one courier every 3 seconds, and a new time every second, Ann was sent 11 offers in 10 seconds and Bo was never asked.
- **Should a claim win during the second `claim_by`?** One sent 0.05 seconds into it got `no_longer_fits`, since the present time is rounded up. README.md calls that "the last second for setting out".
- **Should anyone be told when no offer can come?** A courier who has one overdue stop, or 63 stops, is offered nothing and isn't told why. An order whose place was taken out of the city before a restart stays `open`, and can be rescheduled, but reaches nobody.
- **Should a wrong clock end orders for good?** With the clock an hour fast for 3 seconds, an order due in 30 minutes expired, and stayed so once the clock was right.
- **Is a damaged journal an accepted risk?** After `kill -9`, with the second half of state.1 cut off, the broker started, and an order that had been won was `open`. With that file empty or missing, it refused to start.

### What else was tried, with no fault found
- About 12,000 random publishes and reschedules on the built program, with declines, against a separate search of every insertion: who is asked, and each `detour`, `wait` and `claim_by`. Then 2,200 races of six claims, each of which had one winner.
- 30 kills and shutdowns while orders were being rescheduled and won, a second broker on the same folder, a folder reached through a link, and files removed or replaced one by one while in use.
- Split, joined, oversized and deeply nested lines, repeated fields, bad UTF-8, the edges of `ready_at`, a half-closed socket, odd `showing` lists and odd token files.
- A clock set back ten minutes under an idle courier. Both clock cases ran in the simulator.
- 300,000 offers held at once and then running out, 3,000 couriers with 1,000 open orders, and a city of 3,000 places. In the first two, another restaurant published every 10 seconds, and never waited more than 0.2 seconds.

## 2027-01-07, at c5aac46
This looked where the review above didn't, and its two bugs weren't tried again. There are two more, both when a client gives up on a connection and opens another. The cases use the same city, couriers and T, unless they say otherwise.

### Bugs
1. **A confirmed ready time is undone by an earlier request, and the order is won on the old time.**
   - Input: Luigi has 50 open orders from square to quay, ready at T+100. Only the last fits Ann's bag. In one write he sends a `reschedule` to T+200 for each, and closes the connection with no reply read. He reconnects at once, sends order 50's again, and gets `open`. He then reschedules it to T+500, and gets `open`. Ann claims it a second later.
   - Right: her pickup has `ready_at` T+500, the last time that he sent and had confirmed. NOTES.md's rule 11 says that nobody then wins on the old one, and README.md says that it's safe to send again after a lost reply.
   - Seen, in 10 runs of 10: Ann is offered T+200, T+500 and then T+200 again, and wins on T+200. Luigi is only told `assigned`, and the time can no longer be changed. Five orders are enough if each sync of the disk takes a second. One is enough if the first copy is held up on its way, which I played by sending it last.
   - Each request taken alone follows the ticket's steps, so the owner may want a say in the cure.
2. **A courier's newest connection is thrown off by one that they've already closed.**
   - Input: stall the broker with `kill -STOP`. Forty couriers connect and send `courier`. After two seconds with no reply, each closes that connection, opens another and sends `courier` again. Then `kill -CONT`.
   - Right: all forty stay signed in. README.md gives `replaced` for a courier who "has signed in elsewhere", and it's the newest connection that counts.
   - Seen, in 5 runs of 5: one or two get `welcome` on the new connection, then `replaced`, and it closes. They're left with no connection, and an app that believes `replaced` wouldn't reconnect. With 200 couriers it hit up to 16, in 2 runs of 5. A live connection also got `replaced` once in the random shifts below, with no stall.

### For the owner to decide
- **Should an order be held back past the last moment that anyone could take it?** With `--lead-seconds 6`, Ann was idle 9 seconds from the pickup. The food was ready at T+12, and due at T+16 after a ride of 2. She was never asked, and it expired. With a longer lead she was offered it at once. So with the default lead, a tight order can miss anyone who's more than ten minutes away.
- **Should a win stand if it's confirmed too late to keep?** With the disk taking 8 seconds to sync, Ann claimed 3 seconds before `claim_by`. She got `won` 5 seconds after it, for an order that she could no longer deliver on time.

### What else was tried
- Half an hour of random shifts on real sockets, with 40 couriers, deadlines seconds away, split lines, dropped connections, 56 kills and 136 spells of a failing or slow disk. In about 27,000 orders and 21,000 wins, none had two winners, no offer was unsafe or followed a decline, and no confirmed win was lost. Three small things showed up:
  - About 30 times, an offer that had just run out was withdrawn as `no_longer_fits` right after the reply to a report or a win, though it fitted the new route.
  - Three times, with the disk faults on, a claim by the `claim_by` on screen got `no_longer_fits`. In the one that I timed, the route had changed 0.2 seconds before, which README.md allows for.
  - One win failed my check of its route and count, and I couldn't repeat it. It may be that a claim can still win up to a millisecond after `claim_by`, which I did see. None won later than that, even on a busy broker.
- Data from each of four earlier releases opens after `kill -9`, with its wins and declines. Going back to any of them after a reschedule is refused, with the reason.
- Failed writes and syncs on the built program during a claim, followed by recovery or by a kill. Nothing false was confirmed.
- A start with 100,000 orders that were due to be forgotten, saved by a scratch build whose clock was eight days behind. It held an expiry up for about 2 seconds, and the ids could be used again.
- Place names with NUL, emoji, line breaks or an HTTP request in them, members' names that contain a slash or begin with another's, order ids of 100,000 bytes, hashed tokens, and two tokens for one name.
- Up to 3,000 strangers holding unfinished lines on a broker with little memory, which kept no member out. Members who were silent for over two minutes were still served.
- Reports every 5 seconds, with 300 open orders. With 5,000 couriers and the default waves, no reply took over 0.1 seconds. With 500 who each held all 300 offers, one core was full and replies took 1.6 seconds.
