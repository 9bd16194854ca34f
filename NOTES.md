# Notes

## Rules that must always hold
1. Every check that starts gives exactly one event, good or bad, however many tries it takes and however
   the runner stops, even by a kill or a power cut. When SIGTERM, SIGHUP or Ctrl-C stops the runner, a
   check that didn't start gives none.
2. A check that times out is killed, and is one bad event in the window where it started.
3. The order in which checks end makes no difference to the windows.
4. For each of its turns, a check's command runs at most `retries` + 1 times, and never again once it
   has succeeded.
5. A group's remaining budget is its allowance minus its bad events in the period, and is never more
   than the allowance. A group that has missed its objective is never shown as within its budget.
6. Starting a runner never hides a bad event of its plan's periods from `report` or `alerts`.
7. No check is kept from starting or from being timed by another that hangs, even while its program is
   being loaded, by a `notify`, by a log that nobody reads, or by a `report` or `alerts`, however slow.
   An unread log holds up no save either, and a data folder that hangs keeps no running check from
   being timed.
8. An alert is firing exactly when both of its burn rates are above its threshold.
9. An alert's notices alternate, firing and then resolved. None is lost, even by a kill or a power
   cut, and a delivered one is repeated only if the runner couldn't record its delivery.
10. However `notify` fails or hangs, it gives no event, and keeps no other alert's notice from starting
    or being timed.

The owner has accepted these exceptions:
- To rule 5: a period is whole windows, so good events from just before it can hide a miss. Setting the
  clock back hides the events that are then in the future.
- To rules 7 and 10: commands share the processors and the limit on processes, which isn't checked in
  advance. And if hung checks have taken every spare place, a check whose own last run is still going
  can't be started again, which is a bad event.

## Other rules

**Starting and timing checks**
- Every check runs when the runner starts, and then at each multiple of its interval. Missed turns
  aren't made up. A check is started again even if its last turn hasn't ended. The plan is read once.
- A turn's start time is its round's, for all of its tries. A try's timeout runs from when the runner
  begins to start its batch. In a round of hundreds that's a fraction of a second later, or more on an
  overloaded machine, and a retry may be as late.
- Finding and loading a check's program counts toward its timeout. Its process begins as
  `budget launch`, a copy of the runner, so `run` needs Linux's /proc, and two processes for each try.
- A check gets the runner's folder and variables, and no input. Its output is dropped.
- At its timeout a check gets SIGKILL at once. Whatever a check started is killed when it ends.
- A success counts only if the runner sees it by the timeout. So if the runner is suspended, checks
  that are running may count as timed out. A failure that it sees late is still a failure, and is retried.
- Trouble on the runner's own machine spends budget, so a try that can't be started has failed. If the
  cause is its program, it's logged as exiting with 127, with the reason as its errors.
- Each check and `notify` has one place of its own among the open files. A try that overlaps one from
  another turn of its check takes a spare place, and all checks share those. A turn holds no place while
  it waits for a retry. The limit in README.md allows for turns that are on time, so one that's started
  late, or is slow to die, may need a spare place beyond it.

**Stopping**
- After a signal, a turn that's waiting for a retry counts as failed, and so does one whose running try
  then fails. A group is judged for a round that was cut short only if one of its checks started.
- `notify` commands are started in batches too, and only a further Ctrl-C stops the later ones. The
  abandoned rounds are still judged, and a notice that needs `notify` is left for the next run.
- Two Ctrl-Cs count as one if both come while the runner is suspended, or is working out its figures.
- A round is saved before it starts. So after a crash, a check that was about to start, was waiting for
  a retry or had only just ended, counts as abandoned too. A kill early in a round makes all of it bad.

**The log**
- Each try or `notify` that goes wrong is logged once, as a warning, with the last 300 bytes of its errors.
- A notice is logged once, after it's saved and before it's sent. A firing one is a warning.
- A window's summary waits for all of its checks, and gives the budget as it is at that moment. It's a
  warning if the budget is overspent. A window that's still open at exit is logged as "so far".
- While nobody reads the log, up to 16 MB of lines wait in memory, which a kill loses. Later lines are
  dropped until the reader catches up, and one line gives their number. At exit the runner waits for its
  log to be read, then its table, and then any error about that table. Once it has had a signal, it
  gives each about 5 s.

**Windows and figures**
- Windows are aligned to the start of 1970 in UTC. A period or an alert's span ends now, and has every
  window that it touches, so it reaches back up to one window further than it says. Windows in the
  future aren't in it.
- Running checks count toward no budget. Budgets use the plan's current objectives, and a group that's
  no longer in the plan keeps its events but isn't reported. An objective has at most four decimal places.
- A dead runner's checks show as abandoned even if the plan of the runner that's alive doesn't reach
  back to them.
- A report or `alerts` shows each window as it was when it read that one. So a slow one may include
  the checks of a runner that started after it did.

**The data folder**
- If a save of a window or a notice fails, the runner starts no more rounds, waits for the running
  commands, tries again as they end, and exits with 1. It judges and sends only while all is saved.
  The turns that have started still get their retries.
- While the data folder hangs, no round or retry starts, and signals wait but all count. A call that
  gives up, as a read does after 30 s, ends the run as a failed save does.
- If the folder is moved, removed or replaced, its runner's saves fail. So do they if its runner.id is,
  which it rewrites at each save. If only its runner.lock is deleted, a second runner waits for the
  first to end, and isn't refused.
- A plan is refused if the period's saved windows have another length or one is damaged. If the clock
  is set back to such a window, the run ends as after a failed save, with no summaries or judgings that
  would need it.
- `run` and `alerts` also refuse such a window in an alert's long span, and damaged notices, even those
  of alerts that have left the plan. `report` reads neither.

**Alerts**
- An alert's `short` is no longer than its `long`, and its threshold is above 0, with at most two
  decimal places.
- A group is judged only at the end of one of its rounds, once that's saved. So a notice that an earlier
  run left undelivered waits for the group's first round.
- A judging counts every saved event, as the report does. So if a group's rounds overlap, a quick
  failure in one counts when another ends, before the slower successes beside it do.
- `no-data` makes no notice, so an alert that fires both before and after a gap makes just one.
- A judging doesn't try an undelivered notice again while it's still being sent. If the alert no longer
  has a `notify`, the judging delivers it.
- Notices are kept under their group's and alert's names. An alert that has left the plan sends
  nothing, and goes on from its last notice if it comes back.
- A variable can't hold a NUL, so `notify` always fails to start if its group's or alert's name has one.
