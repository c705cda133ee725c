#!/usr/bin/env python3
"""Swaps the built broker's data for a copy just before a claim, and then restarts it.

The order has to end up with one winner.
"""
import subprocess, time
from harness import Client, run_broker, write_files

CITY = {"places": ["square", "quay"], "seconds": [[0, 120], [120, 0]]}

# The broker is started in run/.
SWAPS = {
    "folder": "cd run && cp -a data new && mv data old && mv new data",
    "working-folder": "cp -a run new && mv run old && mv new run",
}


def claim_after_swap(top, swap):
    write_files(CITY, ["ann", "bo"], folder=f"{top}/run")
    with run_broker("--wave-seconds=3", cwd=f"{top}/run"):
        ann, luigi = Client.start_shift("ann"), Client.sign_in("restaurant", "luigi")
        times = {"ready_at": int(time.time()) + 100, "deliver_by": int(time.time()) + 3600}
        delivery = {"from": "square", "to": "quay", "size": 1, **times}
        assert luigi.ask(type="publish", id="1", delivery=delivery)["type"] == "open"
        assert ann.receive()["type"] == "offer"
        subprocess.run(swap, shell=True, cwd=top, check=True)
        reply = ann.ask(type="claim", order="luigi/1")
        assert reply == {"type": "error", "reason": "down"}, (swap, reply)
        time.sleep(2)
        ann.close()
        luigi.close()

    with run_broker("--wave-seconds=3", cwd=f"{top}/run"):
        bo = Client.start_shift("bo")
        assert bo.receive()["type"] == "offer"
        assert bo.ask(type="claim", order="luigi/1")["type"] == "won"
        bo.close()


for top, swap in SWAPS.items():
    claim_after_swap(top, swap)
