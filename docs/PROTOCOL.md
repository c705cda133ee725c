# The protocol
This page is for whoever writes a courier's or a restaurant's app. [README.md](../README.md) has an example to try first.

Each message is one line of JSON over TCP, whose `type` says what it is. Times are Unix seconds. Each request gets one reply, in order, and pushes may come between replies.

## Routes, deliveries and detours
A **route** is `{"at", "space", "stops"}`: the courier's place, the free space in their bag now, and their remaining stops in order. A **stop** is `{"place", "load", "by"}`, where `load` is what goes into the bag (negative for a drop-off) and `by` is its deadline. The stops that the broker adds also have an `order`. A **delivery** is `{"from", "to", "size", "deliver_by"}`.

A delivery or a stop may also have **`ready_at`**, a time that may be in the past. `null` is the same as leaving it out, which means that it's ready at once. A courier who reaches a stop sooner waits until then, and the stop still has to be done by its `by`. The pickup that the broker adds has the delivery's `ready_at`.

A **detour** is the travel time that an order adds, plus the wait at that order's own pickup, for a courier who sets out now. Waits at other stops count towards deadlines, but aren't part of a detour.

## Couriers
| A courier sends | With | The reply |
|-|-|-|
| `courier`, first | `token`, and optionally `showing` | `welcome`, with `name`, `wins` and, if they've ever won, the `route` just after their latest win |
| `report` | `route`, and `wins` if it isn't 0 | `ok`. Send one after signing in, and whenever the route or position changes |
| `claim` | `order`, and optionally `max_detour` in whole seconds, which may be negative | `won`, with `order`, the new count of `wins` and the new `route` |
| `decline` | `order` | `ok` |

| A courier is pushed | With |
|-|-|
| `offer` | `order`, `delivery`, `detour` in seconds and `claim_by`, the last second for setting out on the offered plan. If the delivery has a `ready_at`, `wait` is how much of the detour is the wait for it. A later offer for the same order replaces it |
| `withdrawn` | `order`, and a `reason`: `taken`, `declined`, `expired`, `no_longer_fits`, `rescheduled`, `disconnected` or `unknown_order` |

- **Send the `detour` that the courier saw as each claim's `max_detour`.** A detour can grow before the claim arrives, after another win or a reschedule, or once `claim_by` has passed, and a win can't be undone. If the smallest detour is then over the limit, the claim is refused, and the courier keeps the offer, is sent its new terms and may claim again. A claim with no limit wins on whatever detour it needs, and a winner who claims again gets `won` whatever the limit.
- A wait shrinks as time passes, and that alone sends no new offer. So an offer's `detour` is the most that it will cost up to `claim_by`, unless the offer is replaced or the broker's clock is set back. In that last case, a report brings the new terms.
- **Keep `ready_at` on the stops that you report,** or the broker won't count those waits, and may offer what would make the courier late.
- A courier is taken to be where they last reported. One who rides on without reporting may be offered what would only fit from there.
- A report replaces the whole route. Its `wins` has to be the count from the latest `welcome` or `won`, so that a report which crosses a win can't erase that order's stops.
- Of a courier's connections, the one that reached the broker later counts, whichever sign-in is read first. Signing in on it ends an earlier one with `replaced`. While it's signed in, a sign-in on an earlier one gets `replaced`, and changes nothing.
- Offers end with their connection. After reconnecting, list the orders that are still on screen in `showing`, and each gets a `withdrawn` or a `won`.

## Restaurants
| A restaurant sends | With | The reply |
|-|-|-|
| `restaurant`, first | `token` | `welcome`, with `name` |
| `publish` | `id` and `delivery` | the order's status |
| `reschedule` | `id`, `ready_at` and optionally `sequence`, none of which can be `null` | the order's status |
| `status` | `id` | the order's status |

A status is `open`, `assigned` (with `courier`) or `expired`. Each has the `order`, which is the restaurant's name and the id, as in `luigi/17`. An order that's held back for its first wave is `open` and counts towards the quotas. It can be declined, but not yet claimed. A restaurant may have several connections, and each is also pushed the status of every order that ends while that connection is open. A pushed status has `"pushed":true`, and a reply never has that field. A push may come just before a reply, so check for it.

### Rescheduling
`reschedule` gives an order an earlier or a later ready time, or its first, as in `{"type":"reschedule","id":"17","ready_at":1799350000,"sequence":2}`. The first of these that applies decides it:
1. The restaurant has no such order: `unknown_order`.
2. The order already has that `ready_at`: the reply is its status, and its waves and offers are left alone.
3. It has been won: `taken`. Its deadline has passed: `expired`.
4. The request has a `sequence` that's no higher than the order's: `superseded`.
5. The time is after its `deliver_by`: `ready_too_late`.
6. Otherwise the new time is saved. The rest of the delivery stays, and `publish` now compares against the new time.

The order then starts over. Its new first wave is `--lead-seconds` before the new time, or at once, and goes to the best placed couriers, whoever was asked before. Those who declined it still aren't asked. Every offer on the old time ends: a holder who is chosen again at once just gets the new `offer`, and the others get `withdrawn` with `rescheduled`.

**Send a `sequence` with every `reschedule`, and raise it with each new time.** It's a whole number from 0 to 2^53. An order starts with none, and keeps the highest that was answered with `open`, even in step 2. A request without one leaves that number alone, and **can undo a newer time**: one that was sent on a connection that has since closed may be handled after those on the next.

## Refusals and errors
Any request may be answered by `refused`, which changes nothing:

| `reason` | Meaning |
|-|-|
| `bad_token`, `try_later` | The token is wrong, or this address has guessed too often. The connection closes |
| `replaced` | The courier has signed in on a later connection. This is pushed too, and the connection closes |
| `unknown_place`, `unknown_order` | There's no such place or order |
| `id_in_use`, `too_late`, `too_far`, `ready_too_late`, `too_many_orders` | That id has another delivery (even if only `ready_at` differs), the deadline has passed or is more than a day off, `ready_at` is after the deadline, or the restaurant is at its quota |
| `superseded` | The order has had a `reschedule` with the same `sequence` or a higher one |
| `stale_route` | The report's `wins` is wrong |
| `taken`, `expired`, `not_offered`, `no_longer_fits` | Why a claim lost. The first two also refuse a `reschedule` |
| `detour_too_long` | The claim would have won, but only with a detour of more than its `max_detour` |
| `already_won` | The winner can't decline |

An `error` closes the connection. Its `reason` is `bad_request` (with a `detail`), `too_long`, `full`, `shutting_down` or `down`. After `down` or a lost reply, the request may or may not have been saved. It's safe to send again, though a `reschedule` needs its `sequence` for that.

## Limits
A line has up to 128 KiB, a route 64 stops, a place's name 64 bytes, and an id 64 letters, digits, `-` or `_`. Sizes go up to a million, and a travel time up to a week. A new order is due within 86,400 seconds, but a courier's own stops may be due later. A restaurant may have 1,000 open orders, and 100,000 that the broker still remembers.
- A tight order can miss a courier who is further from the pickup than `--lead-seconds`, since it's held back until they can no longer make it.
- A win is judged when the claim is handled, so a slow disk may confirm it after `claim_by`.
- An order that a fast clock expires stays expired, even once the clock is right.
