# What the Python scripts share. Each starts in an empty folder.
import json
import os
import subprocess
import time

PROGRAM = os.environ["PROGRAM"]
WINDOWS_IN_30_DAYS = 30 * 24 * 12


def write_plan(groups, path="plan.json"):
    with open(path, "w") as plan:
        json.dump({"groups": groups}, plan)


# The groups of a plan that has just one, with these checks.
def site(checks):
    return {"site": {"objective": 50, "checks": checks}}


def shell_check(line, interval, timeout):
    return {"command": ["sh", "-c", line], "interval": interval, "timeout": timeout}


# Fills the folder "data" with this many 5-minute windows, up to now. Each has these groups' tallies.
def write_history(count, tallies):
    os.mkdir("data")
    window = json.dumps({"length": 300, "groups": tallies})
    latest = int(time.time()) // 300 * 300
    for n in range(count):
        with open(time.strftime("data/%Y-%m-%dT%H:%M:%SZ.json", time.gmtime(latest - n * 300)), "w") as file:
            file.write(window)


# Runs a command on plan.json, which has to exit with `code`. Returns its table's rows, as lists of
# words, and its log.
def budget(*arguments, data="data", code=0, timeout=120):
    began = time.monotonic()
    result = subprocess.run(
        [PROGRAM, *arguments, "plan.json", "--data", data], capture_output=True, text=True, timeout=timeout)
    print(f"{' '.join(arguments)} took {time.monotonic() - began:.1f} s")
    assert result.returncode == code, (result.returncode, result.stderr)
    return [line.split() for line in result.stdout.splitlines()[1:]], result.stderr


# Each group's good, bad and running checks in a table of budgets.
def counts(table):
    return [[int(word) for word in row.split()[2:5]] for row in table.splitlines()[1:]]


# Scripts count their commands' starts by having each add a byte to a file.
def size_of(path):
    return os.path.getsize(path) if os.path.exists(path) else 0


def count_in(path, words):
    with open(path) as file:
        return file.read().count(words)


# Asks after each `pause`. If the time runs out, it kills the runner that it was waiting on.
def wait_until(is_ready, runner, timeout=60, pause=0.1):
    deadline = time.monotonic() + timeout
    while not is_ready():
        if time.monotonic() > deadline:
            runner.kill()
            raise AssertionError(f"not ready after {timeout} s")
        time.sleep(pause)
