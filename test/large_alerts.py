#!/usr/bin/env python3
# Has 600 alerts in 50 groups fire at once, on top of a full 30-day period of 5-minute windows.
import json
import os
import subprocess
import time

GROUPS = [f"group{n}" for n in range(50)]
ALERTS = [f"alert{n}" for n in range(12)]
WINDOWS = 30 * 24 * 12 - 12  # An hour short, so that none leaves the period during the test.


def budget(*arguments):
    began = time.monotonic()
    result = subprocess.run(
        [os.environ["PROGRAM"], *arguments, "plan.json", "--data", "data"],
        capture_output=True, text=True, timeout=120)
    print(f"{' '.join(arguments)} took {time.monotonic() - began:.1f} s")
    return result.returncode, [line.split() for line in result.stdout.splitlines()[1:]], result.stderr


# The first alert of each group hangs. The others succeed only if all of them are running at once.
SENT = len(GROUPS) * (len(ALERTS) - 1)
together = f"echo $BUDGET_GROUP $BUDGET_ALERT >> told; until [ $(wc -l < told) = {SENT} ]; do sleep 1; done"
alert = {"burn": 14.4, "long": "30d", "short": "1h"}
alerts = {name: {**alert, "notify": ["sh", "-c", together], "timeout": "60s"} for name in ALERTS}
alerts[ALERTS[0]] = {**alert, "notify": ["sleep", "100"], "timeout": "1s"}
checks = {"c": {"command": ["false"], "interval": "10m", "timeout": "60s"}}
with open("plan.json", "w") as plan:
    json.dump({"groups": {name: {"objective": 99.9, "checks": checks, "alerts": alerts} for name in GROUPS}}, plan)

os.mkdir("data")
window = json.dumps({"length": 300, "groups": {name: {"good": 9, "failed": 1} for name in GROUPS}})
latest = int(time.time()) // 300 * 300
for n in range(WINDOWS):
    start = time.strftime("%Y-%m-%dT%H:%M:%SZ", time.gmtime(latest - n * 300))
    with open(f"data/{start}.json", "w") as file:
        file.write(window)

code, rows, log = budget("run", "--rounds", "1")
assert code == 0 and [row[2:5] for row in rows] == [[str(9 * WINDOWS), str(WINDOWS + 1), "0"]] * len(GROUPS), log
assert log.count("alert firing") == len(GROUPS) * len(ALERTS), log
assert log.count("notify killed at its timeout") == len(GROUPS), log
with open("told") as told:
    assert sorted(told) == sorted(f"{group} {name}\n" for group in GROUPS for name in ALERTS[1:])

code, rows, _ = budget("alerts")
assert code == 3 and [row[:6] for row in rows] == [
    [group, name, "firing", "undelivered" if name == ALERTS[0] else "firing", "14.40x", "100.02x"]
    for group in GROUPS for name in ALERTS], rows
