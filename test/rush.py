#!/usr/bin/env python3
"""Runs the built broker through a dinner rush, on real sockets.

Every courier has the longest route that can take an order. A restaurant publishes as many orders
as it may have open, and then everyone claims all that they were offered, at once. Half of the
orders and half of the stops have a ready time, and those orders are rescheduled before the claims.

Usage: rush.py [COURIERS [STOPS [SECONDS_BEFORE_CLAIMS]]], with PROGRAM and PORT set.
"""
import asyncio, collections, json, random, sys, time
from harness import AsyncClient, allow_many_connections, run_broker, write_files

arguments = [int(word) for word in sys.argv[1:]]
COURIERS, STOPS, PAUSE = arguments + [400, 62, 0][len(arguments):]
ORDERS = 1000

rng = random.Random(1)
places = [f"place-{n}" for n in range(300)]
seconds = {a: {b: rng.randrange(30, 600) for b in places} for a in places}
couriers = [f"courier-{n}" for n in range(COURIERS)]


def check_route(route, start):
    place, space, now = route["at"], route["space"], start
    for stop in route["stops"]:
        now = max(now + seconds[place][stop["place"]], stop.get("ready_at", 0))
        place = stop["place"]
        space -= stop["load"]
        assert space >= 0 and now <= stop["by"], route


class App(AsyncClient):
    """Keeps track of the offers or the winners that it has been told of."""

    def __init__(self, *connection):
        super().__init__(*connection)
        self.offers, self.outcomes, self.replies = set(), {}, asyncio.Queue()
        self.listener = asyncio.create_task(self.listen())

    async def listen(self):
        while line := await self.reader.readline():
            message = json.loads(line)
            if message["type"] == "offer":
                self.offers.add(message["order"])
            elif message["type"] == "withdrawn":
                self.offers.remove(message["order"])
            elif message["type"] == "assigned":
                self.outcomes[message["order"]] = message["courier"]
            else:
                if message["type"] == "won":
                    self.offers.remove(message["order"])
                self.replies.put_nowait(message)

    async def receive(self):
        return await self.replies.get()


async def start_shift(name, deadline):
    stops = [{"place": rng.choice(places), "load": 0, "by": deadline} for _ in range(STOPS)]
    for stop in stops[::2]:
        stop["ready_at"] = int(time.time()) + rng.randrange(20000)
    route = {"at": rng.choice(places), "space": 4, "stops": stops}
    return await App.start_shift(name, route)


async def claim_all(client, winners, ready_times):
    for order in list(client.offers):
        sent = time.time()
        reply = await client.ask(type="claim", order=order)
        if reply["type"] == "won":
            check_route(reply["route"], sent)
            pickup = next(stop for stop in reply["route"]["stops"] if stop.get("order") == order)
            assert pickup.get("ready_at") == ready_times.get(order), reply
            winners[order].append(client.name)
        else:
            assert reply["reason"] in ("taken", "not_offered"), reply


async def until(condition):
    while not condition():
        await asyncio.sleep(0.05)


async def rush():
    deadline = int(time.time()) + 86400
    clients = [await start_shift(name, deadline) for name in couriers]
    luigi = await App.sign_in("restaurant", "luigi")

    began = time.time()
    for n in range(ORDERS + 1):
        ends = {"from": rng.choice(places), "to": rng.choice(places)}
        delivery = {**ends, "size": 1, "deliver_by": deadline}
        if n % 2:
            delivery["ready_at"] = int(time.time()) + rng.randrange(605)  # A few are held back.
        reply = await luigi.ask(type="publish", id=str(n), delivery=delivery)
        if n < ORDERS:
            assert reply == {"type": "open", "order": f"luigi/{n}"}, reply
        else:
            assert reply == {"type": "refused", "reason": "too_many_orders"}, reply
    print(f"published {ORDERS} orders to {COURIERS} couriers in {time.time() - began:.1f} s")

    ready_times, began = {}, time.time()
    for n in range(1, ORDERS, 2):
        ready_at = ready_times[f"luigi/{n}"] = int(time.time()) + rng.randrange(605)
        reply = await luigi.ask(type="reschedule", id=str(n), ready_at=ready_at)
        assert reply == {"type": "open", "order": f"luigi/{n}"}, reply
    print(f"rescheduled {len(ready_times)} in {time.time() - began:.1f} s")

    await asyncio.sleep(PAUSE)
    await until(lambda: len(set().union(*(client.offers for client in clients))) == ORDERS)
    offers, began = sum(len(client.offers) for client in clients), time.time()
    winners = collections.defaultdict(list)
    await asyncio.gather(*(claim_all(client, winners, ready_times) for client in clients))
    print(f"claimed {offers} offers and won {len(winners)} in {time.time() - began:.1f} s")

    # The restaurant hears of each winner, and no offer for their order is left standing.
    assert winners and all(len(names) == 1 for names in winners.values())
    await until(lambda: luigi.outcomes == {order: names[0] for order, names in winners.items()})
    await until(lambda: all(client.offers.isdisjoint(winners) for client in clients))
    assert not any(client.listener.done() for client in clients + [luigi])


allow_many_connections()
write_files({"places": places, "seconds": [list(seconds[a].values()) for a in places]}, couriers)
with run_broker():
    asyncio.run(asyncio.wait_for(rush(), 240))
