#!/usr/bin/env python3
"""Gives the built broker little memory, and more orders than it has room to offer to everyone.

However the offers pile up, it may turn orders away and hold waves back. But it has to go on
answering, expire the orders that it took, and then take new ones.
"""
import asyncio, json, os, subprocess, time

PORT = int(os.environ["PORT"])
COURIERS = [f"courier-{n}" for n in range(200)]
SECONDS_OPEN = {"early": 15, "late": 15, "rescheduled": 10}

# The offers pile up in first waves, in later ones, all at once for couriers who come late, or as
# orders that were held back are brought forward.
FLOODS = [(200, "early"), (20, "early"), (200, "late"), (200, "rescheduled")]


def token(name):
    return f"{name}-0123456789abcdef"


def write_files():
    with open("city.json", "w") as file:
        json.dump({"places": ["square"], "seconds": [[0]]}, file)
    for path, names in [("couriers.txt", COURIERS), ("restaurants.txt", ["luigi"])]:
        with open(path, "w") as file:
            file.writelines(f"{name} 0 {token(name)}\n" for name in names)


class Client:
    async def sign_in(self, kind, name):
        self.reader, self.writer = await asyncio.open_connection("127.0.0.1", PORT)
        assert (await self.ask(type=kind, token=token(name)))["type"] == "welcome"
        return self

    async def ask(self, **request):
        self.writer.write(json.dumps(request).encode() + b"\n")
        return await self.receive()

    async def receive(self):
        return json.loads(await self.reader.readline())

    async def ignore_offers(self):
        while await self.reader.read(1 << 16):
            pass


async def start_shift(name):
    client = await Client().sign_in("courier", name)
    route = {"at": "square", "space": 1, "stops": []}
    assert await client.ask(type="report", route=route) == {"type": "ok"}
    return asyncio.create_task(client.ignore_offers())


async def start_shifts():
    return [await start_shift(name) for name in COURIERS]


def order(id, deadline, ready_at=None):
    delivery = {"from": "square", "to": "square", "size": 1, "deliver_by": deadline}
    return {"type": "publish", "id": id, "delivery": {**delivery, "ready_at": ready_at}}


# A new time is always taken, even if its wave has to wait.
async def bring_forward(till, orders, until):
    for name in orders:
        if time.time() < until:
            reply = await till.ask(type="reschedule", id=name.split("/")[1], ready_at=0)
            assert reply == {"type": "open", "order": name}, reply


async def flood(arrival):
    shifts = await start_shifts() if arrival != "late" else []
    kitchen = await Client().sign_in("restaurant", "luigi")
    till = await Client().sign_in("restaurant", "luigi")

    deadline, taken = int(time.time()) + SECONDS_OPEN[arrival], set()
    ready_at = deadline if arrival == "rescheduled" else None
    while len(taken) < 1000 and time.time() < deadline - 5:
        reply = await till.ask(**order(f"{len(taken):064}", deadline, ready_at))
        if reply == {"type": "error", "reason": "down"}:
            break
        assert reply["type"] == "open", reply
        taken.add(reply["order"])
    print(f"took {len(taken)} orders")

    assert taken
    if arrival == "late":
        shifts = await start_shifts()
    if arrival == "rescheduled":
        await bring_forward(till, taken, until=deadline - 3)
    while taken:
        outcome = await kitchen.receive()
        assert outcome["type"] == "expired", outcome
        taken.remove(outcome["order"])

    till = await Client().sign_in("restaurant", "luigi")
    assert await till.ask(**order("new", deadline + 3600)) == {"type": "open", "order": "luigi/new"}
    assert not any(shift.done() for shift in shifts)
    for shift in shifts:
        shift.cancel()


def run_broker(wave_size, arrival):
    flags = ["--city", "city.json", "--couriers", "couriers.txt", "--restaurants", "restaurants.txt"]
    flags += ["--data", f"data-{wave_size}-{arrival}", "--wave-size", str(wave_size)]
    flags += ["--lead-seconds", "0"]
    broker = subprocess.Popen(
        [os.environ["PROGRAM"], "--listen", f"127.0.0.1:{PORT}", *flags, "--wave-seconds", "1"],
        stdout=subprocess.PIPE,
        stderr=open("log.txt", "w"),
        env={**os.environ, "STET_MEMORY": "48M"},
    )
    try:
        assert broker.stdout.readline().startswith(b"listening on")
        asyncio.run(asyncio.wait_for(flood(arrival), 90))
        broker.terminate()
        assert broker.wait(30) == 0
        log = open("log.txt").read()
        assert "task stopped" not in log and "timed changes failed" not in log, log[:2000]
    finally:
        broker.kill()


write_files()
for wave_size, arrival in FLOODS:
    run_broker(wave_size, arrival)
