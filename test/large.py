#!/usr/bin/env python3
# Runs 600 checks at once in 50 groups, on top of a full 30-day period of 5-minute windows.
import json
import os
import subprocess
import time

GROUPS = [f"group{n}" for n in range(50)]
WINDOWS = 30 * 24 * 12 - 12  # An hour short, so that none leaves the period during the test.


def budget(*arguments):
    began = time.monotonic()
    result = subprocess.run(
        [os.environ["PROGRAM"], *arguments, "plan.json", "--data", "data"],
        capture_output=True, text=True, check=True, timeout=120)
    print(f"{' '.join(arguments)} took {time.monotonic() - began:.1f} s")
    return [line.split() for line in result.stdout.splitlines()[1:]], result.stderr


def check(line, timeout):
    return {"command": ["sh", "-c", line], "interval": "1h", "timeout": timeout}


# A good check passes only if all 500 good ones are running at the same time.
together = "echo >> arrived; until [ $(wc -l < arrived) = 500 ]; do sleep 1; done"
checks = {f"good{n}": check(together, "60s") for n in range(10)}
checks["broken"] = check("exit 1", "60s")
checks["hung"] = check("sleep 100", "1s")
with open("plan.json", "w") as plan:
    json.dump({"groups": {name: {"objective": 99.9, "checks": checks} for name in GROUPS}}, plan)

os.mkdir("data")
window = json.dumps({"length": 300, "groups": {name: {"good": 60} for name in GROUPS}})
latest = int(time.time()) // 300 * 300
for n in range(WINDOWS):
    start = time.strftime("%Y-%m-%dT%H:%M:%SZ", time.gmtime(latest - n * 300))
    with open(f"data/{start}.json", "w") as file:
        file.write(window)

good = WINDOWS * 60 + 10
allowance = (good + 2) // 1000
expected = [[name, "99.9%", str(good), "2", "0", str(allowance), str(allowance - 2)] for name in GROUPS]

rows, log = budget("run", "--rounds", "1")
assert [row[:7] for row in rows] == expected, rows
assert log.count("killed at its timeout") == 50 and log.count("exited with 1") == 50, log

rows, _ = budget("report")
assert [row[:7] for row in rows] == expected, rows

rows, _ = budget("report", "--windows")
assert [sum(int(row[column]) for row in rows) for column in range(2, 7)] == [good * 50, 50, 50, 0, 0]
