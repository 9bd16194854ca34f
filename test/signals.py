#!/usr/bin/env python3
# Signals the runner as the first of 600 real checks starts.
import json
import os
import signal
import subprocess
import time


def log_has(folder, words):
    with open(f"{folder}/log") as log:
        return words in log.read()


def wait_until(is_ready):
    deadline = time.monotonic() + 60
    while not is_ready():
        assert time.monotonic() < deadline
        time.sleep(0.001)


# Returns the number of checks that started, and the good, bad and running ones in the budgets.
def stop_early(folder, signals):
    os.mkdir(folder)
    line = "echo >> starts; until [ -e go ]; do sleep 0.1; done"
    check = {"command": ["sh", "-c", line], "interval": "1h", "timeout": "100s"}
    with open(f"{folder}/plan.json", "w") as plan:
        json.dump({"groups": {"site": {"objective": 50, "checks": dict.fromkeys(range(600), check)}}}, plan)
    with open(f"{folder}/log", "w") as log:
        runner = subprocess.Popen(
            [os.environ["PROGRAM"], "run", "plan.json", "--data", "data"], cwd=folder, stdout=subprocess.PIPE, stderr=log)
    try:
        wait_until(lambda: os.path.exists(f"{folder}/starts"))

        # While the runner is suspended, what it has launched can be counted exactly.
        runner.send_signal(signal.SIGSTOP)
        time.sleep(2)
        before = os.path.getsize(f"{folder}/starts")
        runner.send_signal(signals[0])
        runner.send_signal(signal.SIGCONT)
        wait_until(lambda: log_has(folder, "stopping"))
        if signals[1:]:
            time.sleep(2)  # This lets each check of the last batch note its start.
            runner.send_signal(signals[1])
        else:
            open(f"{folder}/go", "w").close()
        table, _ = runner.communicate(timeout=30)
    finally:
        runner.kill()

    started = os.path.getsize(f"{folder}/starts")
    print(f"{before} checks started before the signal, and {started - before} after it")
    assert runner.returncode == 0 and started <= before + 16
    return started, [int(word) for word in table.split()[10:13]]


started, counts = stop_early("term", [signal.SIGTERM])
assert counts == [started, 0, 0], counts
started, counts = stop_early("twice", [signal.SIGINT, signal.SIGINT])
assert counts == [0, started, 0], counts
