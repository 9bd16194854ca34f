#!/usr/bin/env python3
# Retries 600 real checks at once, and stops them with a real signal.
import os
import subprocess
import time

from helpers import PROGRAM, count_in, counts, site, size_of, wait_until, write_plan

CHECKS = 600


# Each check has a file in the folder `name`, as $0, and adds a line to it at each try.
def start(name, line, **settings):
    os.mkdir(name)
    checks = {
        n: {"command": ["sh", "-c", f"echo >> $0; {line(n)}", f"{name}/{n}"], "interval": "1h", "timeout": "60s", **settings}
        for n in range(CHECKS)}
    write_plan(site(checks))
    with open("log", "w") as log:
        return subprocess.Popen(
            [PROGRAM, "run", "plan.json", "--data", f"{name}.data", "--rounds", "1"],
            stdout=subprocess.PIPE, stderr=log, text=True)


def tries(name):
    return [size_of(f"{name}/{n}") for n in range(CHECKS)]


def expect_events(runner, good, bad):
    try:
        table, _ = runner.communicate(timeout=100)
    finally:
        runner.kill()
    assert runner.returncode == 0 and counts(table) == [[good, bad, 0]], table


# A check needs from one to seven tries, and may have six.
needs = [n % 7 + 1 for n in range(CHECKS)]
began = time.monotonic()
runner = start("mixed", lambda n: f"test $(wc -l < $0) -ge {needs[n]}", retries=5, retry_after="100ms")
expect_events(runner, CHECKS - needs.count(7), needs.count(7))
print(f"{sum(tries('mixed'))} tries took {time.monotonic() - began:.1f} s")
assert tries("mixed") == [min(need, 6) for need in needs]
for number in range(1, 7):
    assert count_in("log", f" try={number}\n") == sum(need > number for need in needs), number

# A signal doesn't sit out the waits.
runner = start("waiting", lambda n: "false", retries=5, retry_after="1h")
wait_until(lambda: count_in("log", "try=1") == CHECKS, runner, pause=0.005)
runner.terminate()
expect_events(runner, 0, CHECKS)
assert tries("waiting") == [1] * CHECKS and count_in("log", "warn: check") == CHECKS

# Nor does it wait for all that are due to be started. The first retry sends this one, and the
# others that see that it has been sent leave a mark.
late = "if test -e sent; then echo >> late; elif mkdir first; then kill $(cat pid); touch sent; fi"
runner = start("due", lambda n: f"if test $(wc -l < $0) = 2; then {late}; fi; false", retries=5, retry_after="2s")
with open("pid", "w") as pid, open("late", "w"):
    pid.write(str(runner.pid))
expect_events(runner, 0, CHECKS)
print(f"{os.path.getsize('late')} retries began after the signal")
assert max(tries("due")) == 2 and os.path.getsize("late") < CHECKS // 2
assert count_in("log", "warn: check") == sum(tries("due"))
