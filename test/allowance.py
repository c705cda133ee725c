#!/usr/bin/env python3
"""Gives the built broker just the memory that README.md allows, which has to be enough."""
import contextlib, json, math, os, socket, subprocess, tempfile, time

PORT = int(os.environ["PORT"])


def allowance(connections, offers):
    return (32 << 20) + connections * (64 << 10) + offers * (4 << 10)


def token(name):
    return f"{name}-0123456789abcdef"


class Client:
    def __init__(self, kind, name):
        with socket.create_connection(("127.0.0.1", PORT), timeout=60) as connection:
            self.stream = connection.makefile("rwb")
        self.ask("welcome", type=kind, token=token(name))

    def ask(self, expected, **request):
        self.stream.write(json.dumps(request).encode() + b"\n")
        self.stream.flush()
        while True:
            reply = json.loads(self.stream.readline())
            if reply["type"] not in ("offer", "withdrawn") and "pushed" not in reply:
                assert reply["type"] == expected, (request, reply)
                return reply


class Town:
    def __init__(self, places=3, couriers=2):
        self.places = [f"place-{n}" for n in range(places)]
        self.couriers = [f"courier-{n}" for n in range(couriers)]
        self.restaurants = [f"restaurant-{n}" for n in range(4)]
        self.data = tempfile.mkdtemp(dir=".")
        with open("city.json", "w") as file:
            file.write(json.dumps({"places": self.places, "seconds": [[120] * places] * places}))
        for path, names in [("couriers.txt", self.couriers), ("restaurants.txt", self.restaurants)]:
            with open(path, "w") as file:
                file.writelines(f"{name} 0 {token(name)}\n" for name in names)

    @contextlib.contextmanager
    def broker(self, **counts):
        megabytes = math.ceil(allowance(**counts) / (1 << 20))
        flags = ["--city", "city.json", "--couriers", "couriers.txt", "--restaurants", "restaurants.txt"]
        broker = subprocess.Popen(
            [os.environ["PROGRAM"], "--listen", f"127.0.0.1:{PORT}", "--data", self.data, *flags],
            stdout=subprocess.PIPE,
            env={**os.environ, "STET_MEMORY": f"{megabytes}M"},
        )
        try:
            assert broker.stdout.readline().startswith(b"listening on")
            yield
        finally:
            broker.kill()
            broker.wait()

    def report(self, courier, wins=0):
        route = {"at": self.places[0], "space": 1, "stops": []}
        courier.ask("ok", type="report", wins=wins, route=route)

    def publish(self, till, number):
        times = {"ready_at": int(time.time()) + 100, "deliver_by": int(time.time()) + 3600}
        delivery = {"from": self.places[0], "to": self.places[1], "size": 1, **times}
        return till.ask("open", type="publish", id=str(number), delivery=delivery)["order"]


def remember(orders):
    town = Town()
    with town.broker(connections=6, offers=2):
        tills = [Client("restaurant", name) for name in town.restaurants]
        ann, bo = [Client("courier", name) for name in town.couriers]
        town.report(bo)
        for number in range(orders):
            town.report(ann, wins=number)
            order = town.publish(tills[number % 4], number)
            bo.ask("ok", type="decline", order=order)
            ann.ask("won", type="claim", order=order)


def start_in(town):
    with town.broker(connections=1, offers=0):
        town.publish(Client("restaurant", town.restaurants[0]), "first")


remember(orders=30_000)
for places in [1000, 2000]:
    start_in(Town(places))
