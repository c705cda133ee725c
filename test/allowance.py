#!/usr/bin/env python3
"""Gives the built broker just the memory that docs/OPERATING.md allows, which has to be enough.

It fills the broker with each kind of thing that takes memory, and restarts it on those that are
saved. The figures are read from that page's table.

Usage: allowance.py [SCALE], with PROGRAM and PORT set.
"""
import hashlib, math, os, pathlib, re, sys, tempfile, time
from harness import Client, allow_many_connections, run_broker, write_files

SCALE = int(sys.argv[1]) if len(sys.argv) > 1 else 1
PAGE = (pathlib.Path(__file__).resolve().parent.parent / "docs/OPERATING.md").read_text()
UNITS = {"byte": 1, "bytes": 1, "KB": 1 << 10, "MB": 1 << 20}

# How the row for each count begins.
ROWS = {
    "brokers": "the broker",
    "travel_times": "each travel time",
    "city_bytes": "each byte of the city",
    "tokens": "each token",
    "connections": "each connection",
    "offers": "each offer",
    "orders": "each order",
    "declines": "each decline",
    "winners": "each courier who has ever won",
}


def allowance(counts):
    rows = re.findall(r"^\| (\d+) (bytes?|KB|MB) \| (.*)", PAGE, re.MULTILINE)
    return sum(
        count * int(number) * UNITS[unit]
        for kind, count in counts.items()
        for number, unit, purpose in rows
        if purpose.startswith(ROWS[kind])
    )


def expect(kind, client, **request):
    reply = client.ask(**request)
    while reply["type"] in ("offer", "withdrawn") or "pushed" in reply:
        reply = client.receive()
    assert reply["type"] == kind, (request, reply)
    return reply


class Town:
    def __init__(self, places=3, couriers=2, has_long_names=False):
        self.has_long_names = has_long_names
        self.places = [self.name(f"place-{n}") for n in range(places)]
        self.couriers = [self.name(f"courier-{n}") for n in range(couriers)]
        self.restaurants = [self.name(f"restaurant-{n}") for n in range(4)]
        self.data = tempfile.mkdtemp(dir=".")
        city = {"places": self.places, "seconds": [[120] * places] * places}
        write_files(city, self.couriers, self.restaurants)

    def name(self, short):
        return hashlib.sha256(short.encode()).hexdigest() if self.has_long_names else short

    def broker(self, wave_size=3, **counts):
        counts.update(brokers=1, tokens=len(self.couriers) + len(self.restaurants))
        counts.update(travel_times=len(self.places) ** 2, city_bytes=os.path.getsize("city.json"))
        megabytes = math.ceil(allowance(counts) / (1 << 20))
        print(f"{megabytes} MB for {counts}", flush=True)
        flags = [f"--data={self.data}", f"--wave-size={wave_size}"]
        return run_broker(*flags, megabytes=megabytes, ends_in_a_crash=True)

    def report(self, courier, wins=0, stops=0):
        times = {"ready_at": int(time.time()), "by": int(time.time()) + 86400}
        label = f"{self.restaurants[0]}/{self.name('earlier')}"
        stop = {"place": self.places[2], "load": 0, "order": label, **times}
        route = {"at": self.places[0], "space": 1, "stops": [stop] * stops}
        expect("ok", courier, type="report", wins=wins, route=route)

    def publish(self, till, number):
        times = {"ready_at": int(time.time()) + 100, "deliver_by": int(time.time()) + 3600}
        delivery = {"from": self.places[0], "to": self.places[1], "size": 1, **times}
        return expect("open", till, type="publish", id=self.name(str(number)), delivery=delivery)["order"]


def start_in(town, **counts):
    with town.broker(connections=1, **counts):
        town.publish(Client.sign_in("restaurant", town.restaurants[0]), "first")


def remember(town, orders):
    saved = {"orders": orders, "declines": orders * (len(town.couriers) - 1), "winners": 1}
    with town.broker(connections=4 + len(town.couriers), offers=2, **saved):
        tills = [Client.sign_in("restaurant", name) for name in town.restaurants]
        ann, *others = [Client.sign_in("courier", name) for name in town.couriers]
        town.report(others[0])
        for number in range(orders):
            town.report(ann, wins=number)
            order = town.publish(tills[number % 4], number)
            for other in others:
                expect("ok", other, type="decline", order=order)
            expect("won", ann, type="claim", order=order)
    start_in(town, **saved)


# Each courier wins an order on the longest route, and leaves.
def win_in_turn(town):
    saved = {"orders": len(town.couriers), "winners": len(town.couriers)}
    with town.broker(connections=3, offers=2, **saved):
        till = Client.sign_in("restaurant", town.restaurants[0])
        for number, name in enumerate(town.couriers):
            courier = Client.sign_in("courier", name)
            town.report(courier, stops=62)
            expect("won", courier, type="claim", order=town.publish(till, number))
            courier.close()
    start_in(town, **saved)


# Every courier is connected with the longest route, and is offered every order.
def offer_to_all(town, orders):
    size = len(town.couriers)
    with town.broker(wave_size=size, connections=size + 1, orders=orders, offers=orders * size):
        couriers = [Client.sign_in("courier", name) for name in town.couriers]
        for courier in couriers:
            town.report(courier, stops=62)
        till = Client.sign_in("restaurant", town.restaurants[0])
        for number in range(orders):
            order = town.publish(till, number)
            for courier in couriers:
                offer = courier.receive()
                assert (offer["type"], offer["order"]) == ("offer", order), offer


allow_many_connections()
Client.timeout = 60

remember(Town(), orders=30_000 * SCALE)
remember(Town(has_long_names=True), orders=4000 * SCALE)
remember(Town(couriers=50, has_long_names=True), orders=500 * SCALE)
win_in_turn(Town(couriers=600 * SCALE, has_long_names=True))
offer_to_all(Town(couriers=1000, has_long_names=True), orders=1)
offer_to_all(Town(couriers=30 * SCALE, has_long_names=True), orders=500)
start_in(Town(couriers=100_000 * SCALE, has_long_names=True))

# A row of the city has the most room to spare just past a power of two.
for places in [1000, 2000, 2049]:
    start_in(Town(places))
