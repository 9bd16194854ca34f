# Notes

## Open questions about the spec
- **What is a group's allowance?** SPEC.md doesn't say. Here it's the share of the period's events
  that the objective lets be bad, rounded down: 99.9% of 10,000 events allows 10. So it grows as
  events arrive. The other reading, a fixed share of the checks that the schedule would run, gives
  credit for checks that never ran.
- **Is an abandoned check good or bad?** SPEC.md says that every check gives a good or a bad event,
  and also that one may be abandoned. Here it's one bad event, since nobody saw it succeed. So that
  a restart doesn't spend budget, an ordinary stop waits for the running checks.
- **Is the period a calendar one?** Here it rolls: it ends now.
- **What if the limit on open files is too low for the plan?** Here `run` refuses to start, and names
  the limit that it needs. Under 1,024 that's any plan of over 240 checks, even one whose checks are
  so quick that they'd usually fit. Running it anyway would count healthy checks as bad once enough
  others were slow. If the plan fits but hung checks have taken every spare place, a check whose own
  last run is still going can't be started again, and that's a bad event. It's the one case in which
  the limit on files lets a hang cost another check an event, against rule 7.
- **Should trouble on the runner's own machine spend budget?** Here it does, since the runner can't
  tell it from a bad check. The alternative is a third kind of result that counts toward no budget,
  which SPEC.md's "good or bad" rules out.
  - Checks share the processors, against rule 7. On 4 cores, 200 checks that hang in a busy loop made
    up to 45% of the runs of `true` miss a 1 s timeout. They share the limit on processes too, which
    isn't checked in advance.
  - If the runner is suspended past a check's timeout, the check is bad even if it succeeded in time.
  - A kill early in a round makes all of it bad, even the checks that hadn't been launched.
  - A supervisor that sends SIGTERM to every process makes each running check bad. Under systemd, set
    `KillMode=mixed`.
- **Should a period be cut at its exact start and end?** Here it's whole windows, up to the current
  one. So good events from just before the period can hide a miss, against rule 6: with a window and
  a period of 1h, an hour of only failures can be within budget. Setting the clock back hides the
  events that are then in the future. The alternatives are to refuse a window that's long for its
  period, and to count future windows.
- **May a report have a longer period than the live runner's plan?** Here it may. But if a runner was
  killed longer ago than the live one's periods reach, its checks show as running, not bad, until the
  live one stops. The alternative is for each runner to read every file at its start.

## Rules that must always hold
1. Every check that starts gives exactly one event, good or bad.
2. Stopping the runner mid-round, even by a kill or a power cut, loses no check and counts none twice.
3. A check that times out is killed, and is one bad event in the window where it started.
4. The order in which checks end makes no difference to the windows.
5. A group's remaining budget is its allowance minus its bad events in the period, and is never
   more than the allowance.
6. A group that has missed its objective is never shown as within its budget.
7. A check that hangs, even while its program is being loaded, doesn't keep any other from starting or
   from being timed.
8. A log that nobody reads doesn't keep any check from starting, being timed or being saved.
9. A data folder that hangs doesn't keep any running check from being timed.

## Other rules
- Every check runs when the runner starts, and then at each multiple of its interval. Missed turns
  aren't made up. A check is started again even if its last run hasn't ended.
- A check's start time is its round's. Its timeout runs from when the runner begins to launch it, along
  with up to 15 others. In a round of hundreds that's a fraction of a second later, or more on an
  overloaded machine.
- A round is saved before it starts. So after a crash, a check that was about to start, or had only
  just ended, counts as abandoned too.
- A check that can't be started is one bad event, even if the cause is the runner's machine. If the
  cause is its program, it's logged as exiting with 127, with the reason as its errors.
- Finding and loading a check's program counts toward its timeout. Its process begins as
  `budget launch`, a copy of the runner, so `run` needs Linux's /proc.
- Each running check needs two processes and four open files, and the runner keeps 64 files for itself.
  `run` refuses a plan unless the hard limit has room for one run of every check. A run that overlaps
  its check's earlier one needs a spare place beyond those, and can't be started without one.
- At its timeout a check gets SIGKILL at once. Whatever a check started is killed when it ends.
- A success counts only if the runner sees it by the timeout. So if the runner is suspended, checks
  that are running may count as timed out.
- While nobody reads the log, the checks go on, and up to 16 MB of lines wait in memory, which a kill
  loses. Later lines are dropped until the reader catches up, and one line gives their number. At exit
  the runner waits for its log to be read, then its table, and then any error about that table. Once
  it has had a signal, it gives each about 5 s. If the table is lost, it exits with 1.
- A check gets the runner's folder and variables, and no input. Its output is dropped. If it's bad,
  the last 300 bytes of its errors are logged.
- Windows are aligned to the start of 1970 in UTC. A period has every window that it touches, so it
  reaches back up to one window further than it says. Windows in the future aren't in it.
- Running checks count toward no budget. Budgets use the plan's current objectives, and a group that's
  no longer in the plan keeps its events but isn't reported.
- The burn rate is rounded up. It's `-` with no events, and `inf` for a bad event under an objective
  of 100. An objective has at most four decimal places.
- A window's summary waits for all of its checks, and gives the budget as it is at that moment. It's a
  warning if the budget is overspent. A window that's still open at exit is logged as "so far".
- If a save fails, the runner starts nothing more, waits for the running checks, tries again as they
  end, and exits with 1.
- While the data folder hangs, no round starts and signals wait. A call that gives up, as a read does
  after 30 s, ends the run as a failed save does.
- A data folder has one runner at a time. If it's moved, removed or replaced, that runner's saves fail.
  If only its runner.lock is deleted, a second runner waits for the first to end, and isn't refused.
- A plan is refused if the period's saved windows have another length or one is damaged. If the clock
  is set back to such a window, the run ends as after a failed save, with no summaries that would need
  it. The plan is read once, at the start.
