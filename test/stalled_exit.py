#!/usr/bin/env python3
# One signal has to be enough to end the runner, whichever of its streams nobody reads, and however
# the run ends.
import itertools
import json
import os
import subprocess
import time
from concurrent.futures import ThreadPoolExecutor


# Returns the end to write to. The other stays open.
def full_pipe():
    _, end = os.pipe()
    os.set_blocking(end, False)
    try:
        while True:
            os.write(end, b"x" * 4096)
    except BlockingIOError:
        os.set_blocking(end, True)
        return end


def wait_until(is_ready):
    deadline = time.monotonic() + 45
    while not is_ready():
        assert time.monotonic() < deadline
        time.sleep(0.1)


def try_case(stalled, is_mid_run, does_save_fail):
    folder = f"{stalled}-{is_mid_run}-{does_save_fail}"
    os.mkdir(folder)
    line = f"touch began; until [ -e go ]; do sleep 0.1; done; {'mv data moved;' * does_save_fail} touch ended"
    check = {"command": ["sh", "-c", line], "interval": "1h", "timeout": "60s"}
    with open(f"{folder}/plan.json", "w") as plan:
        json.dump({"groups": {"site": {"objective": 50, "checks": {"c": check}}}}, plan)

    pipe = full_pipe()
    runner = subprocess.Popen(
        [os.environ["PROGRAM"], "run", "plan.json", "--data", "data", "--rounds", "1"], cwd=folder,
        stdout=subprocess.PIPE if stalled == "log" else pipe,
        stderr=subprocess.PIPE if stalled == "table" else pipe)
    try:
        wait_until(lambda: os.path.exists(f"{folder}/began"))
        if is_mid_run:
            runner.terminate()
        open(f"{folder}/go", "w").close()
        wait_until(lambda: os.path.exists(f"{folder}/ended"))
        if not is_mid_run:
            time.sleep(1)
            runner.terminate()
        table, log = runner.communicate(timeout=30)
    finally:
        runner.kill()

    # It exits with 0 only if it saved everything and printed the budgets.
    is_printed = stalled == "log" and not does_save_fail
    assert runner.returncode == (0 if is_printed else 1), (folder, runner.returncode)
    if is_printed:
        assert table.split()[8:12] == [b"site", b"50%", b"1", b"0"], (folder, table)
    if stalled == "table":
        assert (b"the data folder failed" if does_save_fail else b"standard output") in log, (folder, log)


cases = list(itertools.product(["log", "table", "both"], [True, False], [True, False]))
with ThreadPoolExecutor(len(cases)) as pool:
    list(pool.map(lambda case: try_case(*case), cases))
