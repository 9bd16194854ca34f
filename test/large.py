#!/usr/bin/env python3
# Runs 611 checks at once in 50 groups, on top of a full 30-day period of 5-minute windows.
from helpers import WINDOWS_IN_30_DAYS, budget, shell_check, write_history, write_plan

# Each group's good, broken and hung checks. No two are alike, so a misfiled event shows.
GROUPS = {f"group{n}": (8 + n // 9, n % 3, n // 3 % 3) for n in range(50)}
GOOD, BROKEN, HUNG = map(sum, zip(*GROUPS.values()))
HISTORY = {name: 60 + n for n, name in enumerate(GROUPS)}  # Its good events in each earlier window.
WINDOWS = WINDOWS_IN_30_DAYS - 12  # An hour short, so that none leaves the period during the test.

# A good check passes only if all the good ones are running at the same time.
together = f"echo >> arrived; until [ $(wc -l < arrived) = {GOOD} ]; do sleep 1; done"
groups = {}
for name, (good, broken, hung) in GROUPS.items():
    checks = (
        [shell_check(together, "1h", "60s")] * good
        + [shell_check("exit 1", "1h", "60s")] * broken
        + [shell_check("sleep 100", "1h", "1s")] * hung)
    groups[name] = {"objective": 99.9, "checks": dict(enumerate(checks))}
write_plan(groups)
write_history(WINDOWS, {name: {"good": good} for name, good in HISTORY.items()})

expected = []
for name, (good, broken, hung) in GROUPS.items():
    good, bad = good + WINDOWS * HISTORY[name], broken + hung
    allowance = (good + bad) // 1000
    expected.append([name, "99.9%", str(good), str(bad), "0", str(allowance), str(allowance - bad)])

rows, log = budget("run", "--rounds", "1")
assert [row[:7] for row in rows] == expected, rows
assert log.count("killed at its timeout") == HUNG and log.count("exited with 1") == BROKEN, log

rows, _ = budget("report")
assert [row[:7] for row in rows] == expected, rows

rows, _ = budget("report", "--windows")
totals = {name: [0] * 5 for name in GROUPS}
for name, _, *counts in rows:
    totals[name] = [total + int(count) for total, count in zip(totals[name], counts)]
for name, (good, broken, hung) in GROUPS.items():
    assert totals[name] == [good + WINDOWS * HISTORY[name], broken, hung, 0, 0], (name, totals[name])
