#!/usr/bin/env python3
"""Runs the built broker through a dinner rush, on real sockets.

Every courier has the longest route that can take an order. A restaurant publishes as many orders
as it may have open, and then everyone claims all that they were offered, at once. Half of the
orders and half of the stops have a ready time, and those orders are rescheduled before the claims.

Usage: rush.py [COURIERS [STOPS [SECONDS_BEFORE_CLAIMS]]], with PROGRAM and PORT set.
"""
import asyncio, collections, json, os, random, resource, subprocess, sys, time

arguments = [int(word) for word in sys.argv[1:]]
COURIERS, STOPS, PAUSE = arguments + [400, 62, 0][len(arguments):]
ORDERS = 1000
PORT = int(os.environ["PORT"])

rng = random.Random(1)
places = [f"place-{n}" for n in range(300)]
seconds = {a: {b: rng.randrange(30, 600) for b in places} for a in places}
couriers = [f"courier-{n}" for n in range(COURIERS)]


def token(name):
    return f"{name}-0123456789abcdef"


def write_files():
    with open("city.json", "w") as file:
        json.dump({"places": places, "seconds": [list(seconds[a].values()) for a in places]}, file)
    for path, names in [("couriers.txt", couriers), ("restaurants.txt", ["luigi"])]:
        with open(path, "w") as file:
            file.writelines(f"{name} 0 {token(name)}\n" for name in names)


def check_route(route, start):
    place, space, now = route["at"], route["space"], start
    for stop in route["stops"]:
        now = max(now + seconds[place][stop["place"]], stop.get("ready_at", 0))
        place = stop["place"]
        space -= stop["load"]
        assert space >= 0 and now <= stop["by"], route


class Client:
    def __init__(self, name):
        self.name, self.offers, self.outcomes = name, set(), {}
        self.replies = asyncio.Queue()

    async def sign_in(self, kind):
        self.reader, self.writer = await asyncio.open_connection("127.0.0.1", PORT)
        self.listener = asyncio.create_task(self.listen())
        assert (await self.ask(type=kind, token=token(self.name)))["type"] == "welcome"

    async def listen(self):
        while line := await self.reader.readline():
            message = json.loads(line)
            if message["type"] == "offer":
                self.offers.add(message["order"])
            elif message["type"] == "withdrawn":
                self.offers.remove(message["order"])
            elif message["type"] == "assigned":
                self.outcomes[message["order"]] = message["courier"]
            else:
                if message["type"] == "won":
                    self.offers.remove(message["order"])
                self.replies.put_nowait(message)

    async def ask(self, **request):
        self.writer.write(json.dumps(request).encode() + b"\n")
        return await self.replies.get()


async def start_shift(name, deadline):
    client = Client(name)
    await client.sign_in("courier")
    stops = [{"place": rng.choice(places), "load": 0, "by": deadline} for _ in range(STOPS)]
    for stop in stops[::2]:
        stop["ready_at"] = int(time.time()) + rng.randrange(20000)
    route = {"at": rng.choice(places), "space": 4, "stops": stops}
    assert await client.ask(type="report", route=route) == {"type": "ok"}
    return client


async def claim_all(client, winners, ready_times):
    for order in list(client.offers):
        sent = time.time()
        reply = await client.ask(type="claim", order=order)
        if reply["type"] == "won":
            check_route(reply["route"], sent)
            pickup = next(stop for stop in reply["route"]["stops"] if stop.get("order") == order)
            assert pickup.get("ready_at") == ready_times.get(order), reply
            winners[order].append(client.name)
        else:
            assert reply["reason"] in ("taken", "not_offered"), reply


async def until(condition):
    while not condition():
        await asyncio.sleep(0.05)


async def rush():
    deadline = int(time.time()) + 86400
    clients = [await start_shift(name, deadline) for name in couriers]
    luigi = Client("luigi")
    await luigi.sign_in("restaurant")

    began = time.time()
    for n in range(ORDERS + 1):
        ends = {"from": rng.choice(places), "to": rng.choice(places)}
        delivery = {**ends, "size": 1, "deliver_by": deadline}
        if n % 2:
            delivery["ready_at"] = int(time.time()) + rng.randrange(605)  # A few are held back.
        reply = await luigi.ask(type="publish", id=str(n), delivery=delivery)
        if n < ORDERS:
            assert reply == {"type": "open", "order": f"luigi/{n}"}, reply
        else:
            assert reply == {"type": "refused", "reason": "too_many_orders"}, reply
    print(f"published {ORDERS} orders to {COURIERS} couriers in {time.time() - began:.1f} s")

    ready_times, began = {}, time.time()
    for n in range(1, ORDERS, 2):
        ready_at = ready_times[f"luigi/{n}"] = int(time.time()) + rng.randrange(605)
        reply = await luigi.ask(type="reschedule", id=str(n), ready_at=ready_at)
        assert reply == {"type": "open", "order": f"luigi/{n}"}, reply
    print(f"rescheduled {len(ready_times)} in {time.time() - began:.1f} s")

    await asyncio.sleep(PAUSE)
    await until(lambda: len(set().union(*(client.offers for client in clients))) == ORDERS)
    offers, began = sum(len(client.offers) for client in clients), time.time()
    winners = collections.defaultdict(list)
    await asyncio.gather(*(claim_all(client, winners, ready_times) for client in clients))
    print(f"claimed {offers} offers and won {len(winners)} in {time.time() - began:.1f} s")

    # The restaurant hears of each winner, and no offer for their order is left standing.
    assert winners and all(len(names) == 1 for names in winners.values())
    await until(lambda: luigi.outcomes == {order: names[0] for order, names in winners.items()})
    await until(lambda: all(client.offers.isdisjoint(winners) for client in clients))
    assert not any(client.listener.done() for client in clients + [luigi])


def main():
    _, most_files = resource.getrlimit(resource.RLIMIT_NOFILE)
    resource.setrlimit(resource.RLIMIT_NOFILE, (min(most_files, 65536), most_files))
    write_files()
    flags = ["--city", "city.json", "--couriers", "couriers.txt", "--restaurants", "restaurants.txt"]
    command = [os.environ["PROGRAM"], "--listen", f"127.0.0.1:{PORT}", *flags]
    broker = subprocess.Popen(command, stdout=subprocess.PIPE)
    try:
        assert broker.stdout.readline().startswith(b"listening on")
        asyncio.run(asyncio.wait_for(rush(), 240))
        broker.terminate()
        assert broker.wait(30) == 0
    finally:
        broker.kill()


main()
