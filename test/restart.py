#!/usr/bin/env python3
# Restarts a runner beside real readers, with 100 groups and a full 30-day period.
import signal
import subprocess
import time
from concurrent.futures import ThreadPoolExecutor

from helpers import PROGRAM, WINDOWS_IN_30_DAYS, shell_check, size_of, wait_until, write_history, write_plan

GROUPS = [f"g{n}" for n in range(100)]
check = shell_check("echo >> starts; sleep 100", "10m", "5m")
alerts = {"page": {"burn": 14.4, "long": "1h", "short": "1h"}}
for name, period in [("plan", "30d"), ("brief", "1d")]:
    group = {"objective": 99.999, "period": period, "checks": {"c": check}, "alerts": alerts}
    write_plan(dict.fromkeys(GROUPS, group), name)
write_history(WINDOWS_IN_30_DAYS, dict.fromkeys(GROUPS, {"good": 5}))

started = []


def start(verb, plan="plan"):
    started.append(subprocess.Popen(
        [PROGRAM, verb, plan, "--data", "data"],
        stdout=subprocess.PIPE, stderr=subprocess.DEVNULL, text=True))
    return started[-1]


# Returns the seconds that it took.
def wait_for_starts(runner, count):
    began = time.monotonic()
    wait_until(lambda: size_of("starts") >= count, runner, timeout=30, pause=0.01)
    return time.monotonic() - began


def expect_one_bad_each(report):
    table, _ = report.communicate(timeout=60)
    assert [row.split()[3] for row in table.splitlines()[1:]] == ["1"] * len(GROUPS), table


def keep_reading(verb, plan):
    while size_of("starts") < 2 * len(GROUPS) and suspended.poll() is None:
        reader = start(verb, plan)
        if verb == "report":
            expect_one_bad_each(reader)
        else:
            assert reader.communicate(timeout=60)[0].count(" firing ") == len(GROUPS) and reader.returncode == 3


with ThreadPoolExecutor(3) as pool:
    try:
        crashed = start("run")
        wait_for_starts(crashed, len(GROUPS))
        crashed.kill()
        crashed.wait()

        suspended = start("report")
        time.sleep(0.1)
        suspended.send_signal(signal.SIGSTOP)

        # The readers with the brief plan are quick, so they see each stage of the restart.
        loops = [pool.submit(keep_reading, *job) for job in [("report", "plan"), ("report", "brief"), ("alerts", "brief")]]
        restarted = start("run")
        print(f"the round started in {wait_for_starts(restarted, 2 * len(GROUPS)):.1f} s")
        assert start("run").wait(30) == 1
        for loop in loops:
            loop.result()
        suspended.send_signal(signal.SIGCONT)
        expect_one_bad_each(suspended)
    finally:
        for process in started:
            process.kill()
