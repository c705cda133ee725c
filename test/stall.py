#!/usr/bin/env python3
"""Stalls the built broker while couriers give up on one connection and sign in on another.

When it wakes, it reads their sign-ins in any order. Each courier has to stay on the later one.
"""
import signal, time
from harness import ONE_PLACE, Client, run_broker, token, write_files

COURIERS = [f"courier-{n}" for n in range(200)]


def send_sign_in(name):
    client = Client()
    client.send(type="courier", token=token(name))
    return client


def stall(broker, names):
    broker.send_signal(signal.SIGSTOP)
    clients = {name: send_sign_in(name) for name in names}
    time.sleep(2)
    for name in names:
        clients[name].close()
        clients[name] = send_sign_in(name)
    broker.send_signal(signal.SIGCONT)

    for name, client in clients.items():
        reply = client.receive()
        assert reply == {"type": "welcome", "name": name, "wins": 0}, reply
    time.sleep(1)  # By now it has read the closed connections too.
    for client in clients.values():
        client.report()
        client.close()


write_files(ONE_PLACE, COURIERS)
for count in [40, 200] * 2:
    with run_broker() as broker:
        stall(broker, COURIERS[:count])
