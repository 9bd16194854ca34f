#!/usr/bin/env python3
# Has 600 alerts in 50 groups fire at once, on top of a full 30-day period of 5-minute windows.
from helpers import WINDOWS_IN_30_DAYS, budget, write_history, write_plan

GROUPS = [f"group{n}" for n in range(50)]
ALERTS = [f"alert{n}" for n in range(12)]
WINDOWS = WINDOWS_IN_30_DAYS - 12  # An hour short, so that none leaves the period during the test.

# The first alert of each group hangs. The others succeed only if all of them are running at once.
SENT = len(GROUPS) * (len(ALERTS) - 1)
together = f"echo $BUDGET_GROUP $BUDGET_ALERT >> told; until [ $(wc -l < told) = {SENT} ]; do sleep 1; done"
alert = {"burn": 14.4, "long": "30d", "short": "1h"}
alerts = {name: {**alert, "notify": ["sh", "-c", together], "timeout": "60s"} for name in ALERTS}
alerts[ALERTS[0]] = {**alert, "notify": ["sleep", "100"], "timeout": "1s"}
checks = {"c": {"command": ["false"], "interval": "10m", "timeout": "60s"}}
write_plan({name: {"objective": 99.9, "checks": checks, "alerts": alerts} for name in GROUPS})
write_history(WINDOWS, {name: {"good": 9, "failed": 1} for name in GROUPS})

rows, log = budget("run", "--rounds", "1")
assert [row[2:5] for row in rows] == [[str(9 * WINDOWS), str(WINDOWS + 1), "0"]] * len(GROUPS), log
assert log.count("alert firing") == len(GROUPS) * len(ALERTS), log
assert log.count("notify killed at its timeout") == len(GROUPS), log
with open("told") as told:
    assert sorted(told) == sorted(f"{group} {name}\n" for group in GROUPS for name in ALERTS[1:])

rows, _ = budget("alerts", code=3)
assert [row[:6] for row in rows] == [
    [group, name, "firing", "undelivered" if name == ALERTS[0] else "firing", "14.40x", "100.02x"]
    for group in GROUPS for name in ALERTS], rows
