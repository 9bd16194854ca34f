#!/usr/bin/env python3
# Signals the runner as the first of 600 real checks starts.
import os
import signal
import subprocess
import time

from helpers import PROGRAM, count_in, counts, shell_check, site, wait_until, write_plan


# Returns the number of checks that started, and the good, bad and running ones in the budgets.
def stop_early(folder, signals):
    os.mkdir(folder)
    line = "echo >> starts; until [ -e go ]; do sleep 0.1; done"
    write_plan(site(dict.fromkeys(range(600), shell_check(line, "1h", "100s"))), f"{folder}/plan.json")
    with open(f"{folder}/log", "w") as log:
        runner = subprocess.Popen(
            [PROGRAM, "run", "plan.json", "--data", "data"], cwd=folder, stdout=subprocess.PIPE, stderr=log)
    try:
        wait_until(lambda: os.path.exists(f"{folder}/starts"), runner, pause=0.001)

        # While the runner is suspended, what it has started can be counted exactly.
        runner.send_signal(signal.SIGSTOP)
        time.sleep(2)
        before = os.path.getsize(f"{folder}/starts")
        runner.send_signal(signals[0])
        runner.send_signal(signal.SIGCONT)
        wait_until(lambda: count_in(f"{folder}/log", "stopping") > 0, runner, pause=0.001)
        if signals[1:]:
            time.sleep(2)  # This lets each check of the last batch note its start.
            runner.send_signal(signals[1])
        else:
            open(f"{folder}/go", "w").close()
        table, _ = runner.communicate(timeout=30)
    finally:
        runner.kill()

    started = os.path.getsize(f"{folder}/starts")
    print(f"{before} checks started before the signal, and {started - before} after it")
    assert runner.returncode == 0 and started <= before + 16
    return started, counts(table)[0]


started, events = stop_early("term", [signal.SIGTERM])
assert events == [started, 0, 0], events
started, events = stop_early("twice", [signal.SIGINT, signal.SIGINT])
assert events == [0, started, 0], events
