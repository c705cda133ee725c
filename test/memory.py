#!/usr/bin/env python3
"""Gives the built broker little memory, and more orders than it has room to offer to everyone.

However the offers pile up, it may turn orders away and hold waves back. But it has to go on
answering, expire the orders that it took, and then take new ones.
"""
import asyncio, time
from harness import ONE_PLACE, AsyncClient, run_broker, write_files

COURIERS = [f"courier-{n}" for n in range(200)]
SECONDS_OPEN = {"early": 15, "late": 15, "rescheduled": 10}

# The offers pile up in first waves, in later ones, all at once for couriers who come late, or as
# orders that were held back are brought forward.
FLOODS = [(200, "early"), (20, "early"), (200, "late"), (200, "rescheduled")]


async def ignore_offers(client):
    while await client.reader.read(1 << 16):
        pass


async def start_shift(name):
    return asyncio.create_task(ignore_offers(await AsyncClient.start_shift(name)))


async def start_shifts():
    return [await start_shift(name) for name in COURIERS]


def order(id, deadline, ready_at=None):
    delivery = {"from": "square", "to": "square", "size": 1, "deliver_by": deadline}
    return {"type": "publish", "id": id, "delivery": {**delivery, "ready_at": ready_at}}


# A new time is always taken, even if its wave has to wait.
async def bring_forward(till, orders, until):
    for name in orders:
        if time.time() < until:
            reply = await till.ask(type="reschedule", id=name.split("/")[1], ready_at=0)
            assert reply == {"type": "open", "order": name}, reply


async def flood(arrival):
    shifts = await start_shifts() if arrival != "late" else []
    kitchen = await AsyncClient.sign_in("restaurant", "luigi")
    till = await AsyncClient.sign_in("restaurant", "luigi")

    deadline, taken = int(time.time()) + SECONDS_OPEN[arrival], set()
    ready_at = deadline if arrival == "rescheduled" else None
    while len(taken) < 1000 and time.time() < deadline - 5:
        reply = await till.ask(**order(f"{len(taken):064}", deadline, ready_at))
        if reply == {"type": "error", "reason": "down"}:
            break
        assert reply["type"] == "open", reply
        taken.add(reply["order"])
    print(f"took {len(taken)} orders")

    assert taken
    if arrival == "late":
        shifts = await start_shifts()
    if arrival == "rescheduled":
        await bring_forward(till, taken, until=deadline - 3)
    while taken:
        outcome = await kitchen.receive()
        assert outcome["type"] == "expired", outcome
        taken.remove(outcome["order"])

    till = await AsyncClient.sign_in("restaurant", "luigi")
    assert await till.ask(**order("new", deadline + 3600)) == {"type": "open", "order": "luigi/new"}
    assert not any(shift.done() for shift in shifts)
    for shift in shifts:
        shift.cancel()


write_files(ONE_PLACE, COURIERS)
for wave_size, arrival in FLOODS:
    flags = [f"--data=data-{wave_size}-{arrival}", f"--wave-size={wave_size}"]
    flags += ["--wave-seconds=1", "--lead-seconds=0"]
    with run_broker(*flags, megabytes=48, stderr=open("log.txt", "w")):
        asyncio.run(asyncio.wait_for(flood(arrival), 90))
    log = open("log.txt").read()
    assert "task stopped" not in log and "timed changes failed" not in log, log[:2000]
