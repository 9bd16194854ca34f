#!/usr/bin/env python3
# Runs checks whose programs can't be loaded, as on a mount that has hung. A lease on a file plays
# that mount: whoever opens the file waits for 45 s.
import fcntl
import os
import random
import signal
import sys

from helpers import budget, write_plan

signal.signal(signal.SIGIO, signal.SIG_IGN)  # This asks for the lease back.


def write_program(path, text):
    with open(path, "w") as file:
        file.write(text)
    os.chmod(path, 0o755)


def make_stuck(path):
    try:
        fcntl.fcntl(os.open(path, os.O_RDONLY), fcntl.F_SETLEASE, fcntl.F_WRLCK)
    except OSError as error:
        with open(os.environ["SKIP_FILE"], "w") as file:
            file.write(f"this disk has no leases: {error}")
        sys.exit(0)


# Runs one round of (command, timeout) pairs, each in a group of its own. Returns each one's good,
# failed, timed-out, abandoned and running counts.
def run_round(data, checks):
    groups = {
        f"g{n}": {"objective": 50, "checks": {"c": {"command": command, "interval": "1h", "timeout": timeout}}}
        for n, (command, timeout) in enumerate(checks)}
    write_plan(groups)
    budget("run", "--rounds", "1", data=data, timeout=60)
    rows, _ = budget("report", "--windows", data=data, timeout=60)
    return [" ".join(row[2:]) for row in rows]


GOOD, FAILED, TIMED_OUT = "1 0 0 0 0", "0 1 0 0 0", "0 0 1 0 0"

write_program("stuck", "#!/bin/sh\n")
make_stuck("stuck")
counts = run_round("data", [(["./stuck"], "1s"), (["true"], "15s"), (["sh", "-c", "sleep 15; touch overran"], "1s")])
assert counts == [TIMED_OUT, GOOD, TIMED_OUT], counts
assert not os.path.exists("overran")

# However many checks hang, at whichever step and wherever they are in the round, each check's event
# depends on that check alone.
os.mkdir("bin")
os.environ["PATH"] += ":" + os.path.abspath("bin")
write_program("bin/stuck-in-path", "#!/bin/sh\n")
make_stuck("bin/stuck-in-path")
write_program("stuck-interpreter", "#!./stuck\n")
KINDS = [
    (["./stuck"], "1s", TIMED_OUT),
    (["stuck-in-path"], "1s", TIMED_OUT),
    (["./stuck-interpreter"], "1s", TIMED_OUT),
    (["cat", "stuck"], "1s", TIMED_OUT),
    (["sh", "-c", "sleep 15; touch overran"], "1s", TIMED_OUT),
    (["./missing"], "15s", FAILED),
    (["false"], "15s", FAILED),
    (["true"], "15s", GOOD),
]
for size in [5, 20, 100]:
    drawn = random.Random(size).choices(KINDS, k=size)
    counts = run_round(f"data{size}", [(command, timeout) for command, timeout, _ in drawn])
    assert counts == [event for _, _, event in drawn], list(zip(drawn, counts))
    assert not os.path.exists("overran")
