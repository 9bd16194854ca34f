#!/usr/bin/env python3
# One signal has to be enough to end the runner, whichever of its streams nobody reads, and however
# the run ends.
import itertools
import os
import subprocess
import time
from concurrent.futures import ThreadPoolExecutor

from helpers import PROGRAM, shell_check, site, wait_until, write_plan


# Returns the end to write to. The other stays open.
def full_pipe():
    _, end = os.pipe()
    os.set_blocking(end, False)
    try:
        while True:
            os.write(end, b"x" * 4096)
    except BlockingIOError:
        os.set_blocking(end, True)
        return end


def try_case(stalled, is_mid_run, does_save_fail):
    folder = f"{stalled}-{is_mid_run}-{does_save_fail}"
    os.mkdir(folder)
    line = f"touch began; until [ -e go ]; do sleep 0.1; done; {'mv data moved;' * does_save_fail} touch ended"
    write_plan(site({"c": shell_check(line, "1h", "60s")}), f"{folder}/plan.json")

    pipe = full_pipe()
    runner = subprocess.Popen(
        [PROGRAM, "run", "plan.json", "--data", "data", "--rounds", "1"], cwd=folder,
        stdout=subprocess.PIPE if stalled == "log" else pipe,
        stderr=subprocess.PIPE if stalled == "table" else pipe)
    try:
        wait_until(lambda: os.path.exists(f"{folder}/began"), runner, timeout=45)
        if is_mid_run:
            runner.terminate()
        open(f"{folder}/go", "w").close()
        wait_until(lambda: os.path.exists(f"{folder}/ended"), runner, timeout=45)
        if not is_mid_run:
            time.sleep(1)
            runner.terminate()
        table, log = runner.communicate(timeout=30)
    finally:
        runner.kill()

    # It exits with 0 only if it saved everything and printed the budgets.
    is_printed = stalled == "log" and not does_save_fail
    assert runner.returncode == (0 if is_printed else 1), (folder, runner.returncode)
    if is_printed:
        assert table.split()[8:12] == [b"site", b"50%", b"1", b"0"], (folder, table)
    if stalled == "table":
        assert (b"the data folder failed" if does_save_fail else b"standard output") in log, (folder, log)


cases = list(itertools.product(["log", "table", "both"], [True, False], [True, False]))
with ThreadPoolExecutor(len(cases)) as pool:
    list(pool.map(lambda case: try_case(*case), cases))
