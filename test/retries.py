#!/usr/bin/env python3
# Retries 600 real checks at once, and stops them with a real signal.
import json
import os
import subprocess
import time

CHECKS = 600


# Each check has a file in the folder `name`, as $0, and adds a line to it at each try.
def start(name, line, **settings):
    os.mkdir(name)
    checks = {
        n: {"command": ["sh", "-c", f"echo >> $0; {line(n)}", f"{name}/{n}"], "interval": "1h", "timeout": "60s", **settings}
        for n in range(CHECKS)}
    with open("plan.json", "w") as plan:
        json.dump({"groups": {"site": {"objective": 50, "checks": checks}}}, plan)
    with open("log", "w") as log:
        return subprocess.Popen(
            [os.environ["PROGRAM"], "run", "plan.json", "--data", f"{name}.data", "--rounds", "1"],
            stdout=subprocess.PIPE, stderr=log, text=True)


def tries(name):
    return [os.path.getsize(f"{name}/{n}") if os.path.exists(f"{name}/{n}") else 0 for n in range(CHECKS)]


def logged(words):
    with open("log") as log:
        return log.read().count(words)


def expect_events(runner, good, bad):
    try:
        table, _ = runner.communicate(timeout=100)
    finally:
        runner.kill()
    assert runner.returncode == 0 and table.split()[10:13] == [str(good), str(bad), "0"], table


def wait_until(runner, is_ready):
    deadline = time.monotonic() + 60
    while not is_ready():
        if time.monotonic() > deadline:
            runner.kill()
            raise AssertionError("the tries didn't come")
        time.sleep(0.005)


# A check needs from one to seven tries, and may have six.
needs = [n % 7 + 1 for n in range(CHECKS)]
began = time.monotonic()
runner = start("mixed", lambda n: f"test $(wc -l < $0) -ge {needs[n]}", retries=5, retry_after="100ms")
expect_events(runner, CHECKS - needs.count(7), needs.count(7))
print(f"{sum(tries('mixed'))} tries took {time.monotonic() - began:.1f} s")
assert tries("mixed") == [min(need, 6) for need in needs]
for number in range(1, 7):
    assert logged(f" try={number}\n") == sum(need > number for need in needs), number

# A signal doesn't sit out the waits.
runner = start("waiting", lambda n: "false", retries=5, retry_after="1h")
wait_until(runner, lambda: logged("try=1") == CHECKS)
runner.terminate()
expect_events(runner, 0, CHECKS)
assert tries("waiting") == [1] * CHECKS and logged("warn: check") == CHECKS

# Nor does it wait for all that are due to be launched. The first retry sends this one, and the
# others that see that it has been sent leave a mark.
late = "if test -e sent; then echo >> late; elif mkdir first; then kill $(cat pid); touch sent; fi"
runner = start("due", lambda n: f"if test $(wc -l < $0) = 2; then {late}; fi; false", retries=5, retry_after="2s")
with open("pid", "w") as pid, open("late", "w"):
    pid.write(str(runner.pid))
expect_events(runner, 0, CHECKS)
print(f"{os.path.getsize('late')} retries began after the signal")
assert max(tries("due")) == 2 and os.path.getsize("late") < CHECKS // 2
assert logged("warn: check") == sum(tries("due"))
