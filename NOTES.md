# Notes

## Rules that must always hold
1. Every check that starts gives exactly one event, good or bad, however many tries it takes and however
   the runner stops, even by a kill or a power cut. When SIGTERM, SIGHUP or Ctrl-C stops the runner, a
   check that didn't start gives none.
2. A check that times out is killed, and is one bad event in the window where it started.
3. The order in which checks end makes no difference to the windows.
4. For each of its turns, a check's command runs at most `retries` + 1 times, and never again once it
   has succeeded.
5. A group's remaining budget is its allowance minus its bad events in the period, and is never more
   than the allowance. A group that has missed its objective is never shown as within its budget.
6. Starting a runner never hides a bad event of its plan's periods from `report` or `alerts`.
7. No check is kept from starting or from being timed by another that hangs, even while its program is
   being loaded, by a `notify`, by a log that nobody reads, or by a `report` or `alerts`, however slow.
   An unread log holds up no save either, and a data folder that hangs keeps no running check from
   being timed.
8. An alert is firing exactly when both of its burn rates are above its threshold.
9. An alert's notices alternate, firing and then resolved. None is lost, even by a kill or a power
   cut, and a delivered one is repeated only if the runner couldn't record its delivery.
10. However `notify` fails or hangs, it gives no event, and keeps no other alert's notice from starting
    or being timed.

The owner has accepted these exceptions:
- To rule 5: a period is whole windows, so good events from just before it can hide a miss. Setting the
  clock back hides the events that are then in the future.
- To rules 7 and 10: commands share the processors and the limit on processes, which isn't checked in
  advance. And if hung checks have taken every spare place, a check whose own last run is still going
  can't be started again, which is a bad event.

## Other rules
- Every check runs when the runner starts, and then at each multiple of its interval. Missed turns
  aren't made up. A check is started again even if its last run hasn't ended.
- A check's start time is its round's, for all of its tries. A try's timeout runs from when the runner
  begins to launch it, along with up to 15 others. In a round of hundreds that's a fraction of a second
  later, or more on an overloaded machine, and a retry may be as late.
- A check's event is that of its last try. Tries are numbered from 1 in the log, and each is logged once.
- After a signal, a check that's waiting for a retry ends at once as failed, and so does one whose
  running try then fails.
- Commands are launched in batches of up to 16. A signal lets a batch that's being launched start, and
  stops the later ones, though only a further Ctrl-C stops those of `notify`. The rest of a round gives no
  event, and a group is judged for that round only if one of its checks started.
- Two Ctrl-Cs count as one if both come while the runner is suspended, or is working out its figures.
- A round is saved before it starts. So after a crash, a check that was about to start, was waiting for
  a retry or had only just ended, counts as abandoned too. A kill early in a round makes all of it bad.
- Trouble on the runner's own machine spends budget, so a try that can't be started has failed. If the
  cause is its program, it's logged as exiting with 127, with the reason as its errors.
- Finding and loading a check's program counts toward its timeout. Its process begins as
  `budget launch`, a copy of the runner, so `run` needs Linux's /proc.
- Each running check needs two processes and four open files, and the runner keeps 64 files for itself.
  Each check and `notify` has one place of its own. A try that overlaps one from another turn of its
  check takes a spare place, and all checks share those. A check holds no place while it waits for a
  retry. The limit in README.md allows for turns that are on time, so one that's launched late, or is
  slow to die, may need a spare place beyond it.
- At its timeout a check gets SIGKILL at once. Whatever a check started is killed when it ends.
- A success counts only if the runner sees it by the timeout. So if the runner is suspended, checks
  that are running may count as timed out. A failure that it sees late is still a failure, and is retried.
- While nobody reads the log, the checks go on, and up to 16 MB of lines wait in memory, which a kill
  loses. Later lines are dropped until the reader catches up, and one line gives their number. At exit
  the runner waits for its log to be read, then its table, and then any error about that table. Once
  it has had a signal, it gives each about 5 s. If the table is lost, it exits with 1.
- A check gets the runner's folder and variables, and no input. Its output is dropped. If it's bad,
  the last 300 bytes of its errors are logged.
- Windows are aligned to the start of 1970 in UTC. A period or an alert's span ends now, and has every
  window that it touches, so it reaches back up to one window further than it says. Windows in the
  future aren't in it.
- A check shows as running only while the runner that started it is alive. Otherwise it shows as
  abandoned, whatever runner has started since, and however far back that one's plan reaches.
- Running checks count toward no budget. Budgets use the plan's current objectives, and a group that's
  no longer in the plan keeps its events but isn't reported.
- The burn rate is rounded up. It's `-` with no events, and `inf` for a bad event under an objective
  of 100. An objective has at most four decimal places.
- A window's summary waits for all of its checks, and gives the budget as it is at that moment. It's a
  warning if the budget is overspent. A window that's still open at exit is logged as "so far".
- If a save of a window or a notice fails, the runner starts no more checks, waits for the running
  commands, tries again as they end, and exits with 1. It judges and sends only while all is saved.
  The checks that have started still get their retries.
- While the data folder hangs, no round or retry starts and signals wait, each in its turn. A call that
  gives up, as a read does after 30 s, ends the run as a failed save does.
- A data folder has one runner at a time. If it's moved, removed or replaced, that runner's saves fail.
  So do they if its runner.id is, which it rewrites at each save. If only its runner.lock is deleted, a
  second runner waits for the first to end, and isn't refused.
- A report or `alerts` shows each window as it was when it read that one. So a slow one may include
  the checks of a runner that started after it did.
- A plan is refused if the period's saved windows have another length or one is damaged. If the clock
  is set back to such a window, the run ends as after a failed save, with no summaries or judgings that
  would need it. The plan is read once, at the start.
- `run` and `alerts` also refuse such a window in an alert's long span, and damaged notices, even those
  of alerts that have left the plan. `report` reads neither.
- An alert's `short` is no longer than its `long`, and its threshold is above 0, with at most two
  decimal places. It's `no-data` if the short span has no events.
- A group's alerts are judged whenever all of its checks from one round have ended and been saved, and
  at no other time. So a notice that an earlier run left undelivered waits for the group's first round.
- A judging counts every saved event, as the report does. So if a group's rounds overlap, a quick
  failure in one counts when another ends, before the slower successes beside it do.
- `firing` makes a firing notice, unless the last notice was one, and `ok` after a firing notice makes
  a resolved one. A judging that finds an undelivered notice makes none, and tries that one again
  unless it's still being sent. If the alert no longer has a `notify`, that delivers it.
- A notice is saved, then logged once, and then sent. A firing one is logged as a warning, and so is
  each failure of `notify`, with the last 300 bytes of its errors.
- Notices are kept under their group's and alert's names. An alert that has left the plan sends
  nothing, and goes on from its last notice if it comes back.
- After a further Ctrl-C, the abandoned rounds are still judged. A notice that needs `notify` is then
  left undelivered for the next run, as is one whose `notify` was killed.
- A variable can't hold a NUL, so `notify` always fails to start if its group's or alert's name has one.
