#!/usr/bin/env python3
# Runs checks under a low limit on open files.
import os
import resource
import shutil
import signal
import subprocess

from helpers import PROGRAM, counts, shell_check, site, size_of, wait_until, write_plan


# Starts checks that all run the same shell line.
def start(limit, rounds, line, count=300):
    write_plan(site({f"c{n}": shell_check(line, "1s", "60s") for n in range(count)}))
    return subprocess.Popen(
        [PROGRAM, "run", "plan.json", "--data", f"data{limit}", "--rounds", str(rounds)],
        preexec_fn=lambda: resource.setrlimit(resource.RLIMIT_NOFILE, (limit, limit)),
        stdout=subprocess.PIPE, stderr=subprocess.PIPE, text=True)


def expect_events(runner, good, bad):
    table, log = runner.communicate()
    assert runner.returncode == 0 and counts(table) == [[good, bad, 0]], (table, log)


# A plan that doesn't fit is refused before it spends any budget.
runner = start(1024, 1, "true")
assert runner.communicate() == ("", "budget: 300 checks need 1264 open files, but the limit is 1024 (ulimit -Hn)\n")
assert runner.returncode == 2 and not os.path.exists("data1024")

# The limit that it names is enough. These checks pass only if all are running at the same time.
expect_events(start(1264, 1, "echo >> arrived; until [ $(wc -l < arrived) = 300 ]; do sleep 1; done"), 300, 0)

# So is one whose turns overlap and don't fit, and one that just fits spends none.
runner = start(1024, 3, "sleep 2.5", 200)
assert runner.communicate() == (
    "", "budget: 200 checks need 2464 open files as their turns can overlap, but the limit is 1024 (ulimit -Hn)\n")
assert runner.returncode == 2 and not os.path.exists("data1024")
expect_events(start(1024, 3, "sleep 2.5", 80), 240, 0)

# Checks that hang take every place, which leaves files for each round's save.
shutil.rmtree("data1264")
runner = start(1264, 3, "echo >> hung; sleep 100", 100)
wait_until(lambda: size_of("hung") == 300, runner)
runner.send_signal(signal.SIGINT)
line = runner.stderr.readline()
assert line.endswith("Ctrl-C abandons them running=300\n"), line
runner.send_signal(signal.SIGINT)
expect_events(runner, 0, 300)
