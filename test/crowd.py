#!/usr/bin/env python3
"""Fills every slot of the built broker, which is started with few file descriptors.

The next courier is told `full`, those inside are still served, and a slot that's freed is reused.
Changes are still saved while those who are being turned away hold every other descriptor.
"""
import json, os, resource, socket, subprocess, time

MAX_FILES = 128
PORT = int(os.environ["PORT"])


def token(name):
    return f"{name}-0123456789abcdef"


def write_files():
    with open("city.json", "w") as file:
        json.dump({"places": ["square"], "seconds": [[0]]}, file)
    couriers = [f"courier-{n}" for n in range(MAX_FILES)]
    for path, names in [("couriers.txt", couriers), ("restaurants.txt", ["luigi"])]:
        with open(path, "w") as file:
            file.writelines(f"{name} 0 {token(name)}\n" for name in names)


def ask(stream, **request):
    stream.write(json.dumps(request).encode() + b"\n")
    stream.flush()
    return json.loads(stream.readline())


def connect():
    with socket.create_connection(("127.0.0.1", PORT), timeout=30) as connection:
        return connection.makefile("rwb")


def sign_in(number):
    stream = connect()
    return stream, ask(stream, type="courier", token=token(f"courier-{number}"))


def crowd():
    luigi = connect()
    assert ask(luigi, type="restaurant", token=token("luigi"))["type"] == "welcome"
    inside = []
    for number in range(MAX_FILES):
        stream, reply = sign_in(number)
        if reply["type"] != "welcome":
            break
        inside.append(stream)

    assert reply == {"type": "error", "reason": "full"}, reply
    assert stream.readline() == b""
    assert len(inside) >= MAX_FILES // 4, len(inside)
    for stream in inside:
        route = {"at": "square", "space": 1, "stops": []}
        assert ask(stream, type="report", route=route) == {"type": "ok"}

    outside = [connect() for _ in range(2 * MAX_FILES)]
    delivery = {"from": "square", "to": "square", "size": 1, "deliver_by": int(time.time()) + 3600}
    for id in range(20):
        reply = ask(luigi, type="publish", id=str(id), delivery=delivery)
        assert reply == {"type": "open", "order": f"luigi/{id}"}, reply
    for stream in outside:
        stream.close()

    inside.pop().close()
    deadline = time.monotonic() + 30
    while (reply := sign_in(number)[1])["type"] != "welcome":
        assert reply == {"type": "error", "reason": "full"} and time.monotonic() < deadline, reply
        time.sleep(0.1)


def main():
    write_files()
    flags = ["--city", "city.json", "--couriers", "couriers.txt", "--restaurants", "restaurants.txt"]
    broker = subprocess.Popen(
        [os.environ["PROGRAM"], "--listen", f"127.0.0.1:{PORT}", *flags],
        stdout=subprocess.PIPE,
        preexec_fn=lambda: resource.setrlimit(resource.RLIMIT_NOFILE, (MAX_FILES, MAX_FILES)),
    )
    try:
        assert broker.stdout.readline().startswith(b"listening on")
        crowd()
        broker.terminate()
        assert broker.wait(30) == 0
    finally:
        broker.kill()


main()
