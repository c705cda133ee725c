#!/usr/bin/env python3
"""Fills every slot of the built broker, which is started with few file descriptors.

The next courier is told `full`, those inside are still served, and a slot that's freed is reused.
Changes are still saved while those who are being turned away hold every other descriptor.
"""
import resource, time
from harness import ONE_PLACE, Client, run_broker, token, write_files

MAX_FILES = 128
COURIERS = [f"courier-{n}" for n in range(MAX_FILES)]


def limit_files():
    resource.setrlimit(resource.RLIMIT_NOFILE, (MAX_FILES, MAX_FILES))


def try_to_sign_in(name):
    client = Client()
    return client, client.ask(type="courier", token=token(name))


def crowd():
    luigi = Client.sign_in("restaurant", "luigi")
    inside = []
    for name in COURIERS:
        client, reply = try_to_sign_in(name)
        if reply["type"] != "welcome":
            break
        inside.append(client)

    assert reply == {"type": "error", "reason": "full"}, reply
    assert client.stream.readline() == b""
    assert len(inside) >= MAX_FILES // 4, len(inside)
    for client in inside:
        client.report()

    outside = [Client() for _ in range(2 * MAX_FILES)]
    delivery = {"from": "square", "to": "square", "size": 1, "deliver_by": int(time.time()) + 3600}
    for id in range(20):
        reply = luigi.ask(type="publish", id=str(id), delivery=delivery)
        assert reply == {"type": "open", "order": f"luigi/{id}"}, reply
    for client in outside:
        client.close()

    inside.pop().close()
    deadline = time.monotonic() + 30
    while (reply := try_to_sign_in(name)[1])["type"] != "welcome":
        assert reply == {"type": "error", "reason": "full"} and time.monotonic() < deadline, reply
        time.sleep(0.1)


write_files(ONE_PLACE, COURIERS)
with run_broker(preexec_fn=limit_files):
    crowd()
