#!/usr/bin/env python3
"""Stalls the built broker while couriers give up on one connection and sign in on another.

When it wakes, it reads their sign-ins in any order. Each courier has to stay on the later one.
"""
import json, os, signal, socket, subprocess, time

PORT = int(os.environ["PORT"])
COURIERS = [f"courier-{n}" for n in range(200)]


def token(name):
    return f"{name}-0123456789abcdef"


def write_files():
    with open("city.json", "w") as file:
        json.dump({"places": ["square"], "seconds": [[0]]}, file)
    for path, names in [("couriers.txt", COURIERS), ("restaurants.txt", ["luigi"])]:
        with open(path, "w") as file:
            file.writelines(f"{name} 0 {token(name)}\n" for name in names)


def send(stream, **request):
    stream.write(json.dumps(request).encode() + b"\n")
    stream.flush()


def sign_in(name):
    with socket.create_connection(("127.0.0.1", PORT), timeout=30) as connection:
        stream = connection.makefile("rwb")
    send(stream, type="courier", token=token(name))
    return stream


def stall(broker, names):
    broker.send_signal(signal.SIGSTOP)
    streams = {name: sign_in(name) for name in names}
    time.sleep(2)
    for name in names:
        streams[name].close()
        streams[name] = sign_in(name)
    broker.send_signal(signal.SIGCONT)

    for name, stream in streams.items():
        reply = json.loads(stream.readline())
        assert reply == {"type": "welcome", "name": name, "wins": 0}, reply
    time.sleep(1)  # By now it has read the closed connections too.
    for name, stream in streams.items():
        send(stream, type="report", route={"at": "square", "space": 1, "stops": []})
        reply = json.loads(stream.readline())
        assert reply == {"type": "ok"}, (name, reply)
        stream.close()


def run_broker(names):
    flags = ["--city", "city.json", "--couriers", "couriers.txt", "--restaurants", "restaurants.txt"]
    command = [os.environ["PROGRAM"], "--listen", f"127.0.0.1:{PORT}", *flags]
    broker = subprocess.Popen(command, stdout=subprocess.PIPE)
    try:
        assert broker.stdout.readline().startswith(b"listening on")
        stall(broker, names)
        broker.terminate()
        assert broker.wait(30) == 0
    finally:
        broker.kill()


write_files()
for count in [40, 200] * 2:
    run_broker(COURIERS[:count])
