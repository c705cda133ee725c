#!/usr/bin/env python3
"""Swaps the built broker's data for a copy just before a claim, and then restarts it.

The order has to end up with one winner.
"""
import contextlib, json, os, socket, subprocess, time

PORT = int(os.environ["PORT"])

# The broker is started in run/.
SWAPS = {
    "folder": "cd run && cp -a data new && mv data old && mv new data",
    "working-folder": "cp -a run new && mv run old && mv new run",
}


def token(name):
    return f"{name}-0123456789abcdef"


def write_files(folder):
    os.makedirs(folder)
    with open(f"{folder}/city.json", "w") as file:
        json.dump({"places": ["square", "quay"], "seconds": [[0, 120], [120, 0]]}, file)
    for path, names in [("couriers.txt", ["ann", "bo"]), ("restaurants.txt", ["luigi"])]:
        with open(f"{folder}/{path}", "w") as file:
            file.writelines(f"{name} 0 {token(name)}\n" for name in names)


@contextlib.contextmanager
def broker_in(folder):
    flags = ["--city", "city.json", "--couriers", "couriers.txt", "--restaurants", "restaurants.txt"]
    command = [os.environ["PROGRAM"], "--listen", f"127.0.0.1:{PORT}", "--wave-seconds", "3", *flags]
    broker = subprocess.Popen(command, cwd=folder, stdout=subprocess.PIPE)
    try:
        assert broker.stdout.readline().startswith(b"listening on")
        yield
        broker.terminate()
        assert broker.wait(30) == 0
    finally:
        broker.kill()


def ask(stream, **request):
    stream.write(json.dumps(request).encode() + b"\n")
    stream.flush()
    return json.loads(stream.readline())


def sign_in(kind, name):
    with socket.create_connection(("127.0.0.1", PORT), timeout=30) as connection:
        stream = connection.makefile("rwb")
    assert ask(stream, type=kind, token=token(name))["type"] == "welcome"
    return stream


def start_shift(name):
    stream = sign_in("courier", name)
    route = {"at": "square", "space": 1, "stops": []}
    assert ask(stream, type="report", route=route) == {"type": "ok"}
    return stream


def claim_after_swap(top, swap):
    write_files(f"{top}/run")
    with broker_in(f"{top}/run"), start_shift("ann") as ann, sign_in("restaurant", "luigi") as luigi:
        times = {"ready_at": int(time.time()) + 100, "deliver_by": int(time.time()) + 3600}
        delivery = {"from": "square", "to": "quay", "size": 1, **times}
        assert ask(luigi, type="publish", id="1", delivery=delivery)["type"] == "open"
        assert json.loads(ann.readline())["type"] == "offer"
        subprocess.run(swap, shell=True, cwd=top, check=True)
        reply = ask(ann, type="claim", order="luigi/1")
        assert reply == {"type": "error", "reason": "down"}, (swap, reply)
        time.sleep(2)

    with broker_in(f"{top}/run"), start_shift("bo") as bo:
        assert json.loads(bo.readline())["type"] == "offer"
        assert ask(bo, type="claim", order="luigi/1")["type"] == "won"


for top, swap in SWAPS.items():
    claim_after_swap(top, swap)
