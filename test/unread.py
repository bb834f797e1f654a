#!/usr/bin/env python3
"""Leaves more answers unread than a pipe holds. The work goes on, and none of them is lost."""
import json, os, pathlib, subprocess, time

def deletion(client):
    return json.dumps({"client": client, "page": "http://a.example/", "deleted": True}) + "\n"

command = [os.environ["PROGRAM"], "--fetch", "cat", "--folder", "work"]
addresses = [f"http://a.example/{number}/" + "é" * 500 for number in range(300)]
rechecks = "".join(json.dumps({"client": "ann", "recheck": address}) + "\n" for address in addresses)
pathlib.Path("lines").write_text(deletion("ann") + rechecks + deletion("bob"))

with subprocess.Popen(command, stdin=open("lines"), stdout=subprocess.PIPE) as worker:
    deadline = time.monotonic() + 30
    while not pathlib.Path("work/reports/bob.txt").exists():
        assert time.monotonic() < deadline, "the last line was never taken in"
        time.sleep(0.05)
    assert [json.loads(line)["recheck"] for line in worker.stdout] == addresses
assert worker.returncode == 0
