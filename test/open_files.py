#!/usr/bin/env python3
# Runs checks under a low limit on open files.
import json
import os
import resource
import signal
import subprocess


# Starts 300 checks that all run the same shell line.
def start(limit, rounds, line):
    checks = {f"c{n}": {"command": ["sh", "-c", line], "interval": "1s", "timeout": "60s"} for n in range(300)}
    with open("plan.json", "w") as plan:
        json.dump({"groups": {"site": {"objective": 50, "checks": checks}}}, plan)
    return subprocess.Popen(
        [os.environ["PROGRAM"], "run", "plan.json", "--data", f"data{limit}", "--rounds", str(rounds)],
        preexec_fn=lambda: resource.setrlimit(resource.RLIMIT_NOFILE, (limit, limit)),
        stdout=subprocess.PIPE, stderr=subprocess.PIPE, text=True)


def expect_events(runner, good, bad):
    table, log = runner.communicate()
    assert runner.returncode == 0 and table.split()[10:12] == [str(good), str(bad)], (table, log)


# A plan that doesn't fit is refused before it spends any budget.
runner = start(1024, 1, "true")
assert runner.communicate() == ("", "budget: 300 checks need 1264 open files, but the limit is 1024 (ulimit -Hn)\n")
assert runner.returncode == 2 and not os.path.exists("data1024")

# The limit that it names is enough. These checks pass only if all are running at the same time.
expect_events(start(1264, 1, "echo >> arrived; until [ $(wc -l < arrived) = 300 ]; do sleep 1; done"), 300, 0)

# Checks that hang take the five spare places and no more, which leaves files for each round's save.
runner = start(1264 + 4 * 5, 3, "sleep 100")
for _ in range(2 * 300 - 5):
    line = runner.stderr.readline()
    assert "couldn't start: too many files are open" in line, line
runner.send_signal(signal.SIGINT)
line = runner.stderr.readline()
assert line.endswith("Ctrl-C abandons them running=305\n"), line
runner.send_signal(signal.SIGINT)
expect_events(runner, 0, 900)
