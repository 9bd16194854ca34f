# Notes

## Open questions about the spec
- **What is a group's allowance?** SPEC.md doesn't say. Here it's the share of the period's events
  that the objective lets be bad, rounded down: 99.9% of 10,000 events allows 10. So it grows as
  events arrive. The other reading, a fixed share of the checks that the schedule would run, gives
  credit for checks that never ran.
- **Is an abandoned check good or bad?** SPEC.md says that every check gives a good or a bad event,
  and also that one may be abandoned. Here it's one bad event, since nobody saw it succeed. So that
  a restart doesn't spend budget, an ordinary stop waits for the running checks.
- **Is the period a calendar one?** Here it rolls: it ends now.

## Rules that must always hold
1. Every check that starts gives exactly one event, good or bad.
2. Stopping the runner mid-round, even by a kill or a power cut, loses no check and counts none twice.
3. A check that times out is killed, and is one bad event in the window where it started.
4. The order in which checks end makes no difference to the windows.
5. A group's remaining budget is its allowance minus its bad events in the period, and is never
   more than the allowance.
6. A group that has missed its objective is never shown as within its budget.
7. A check that hangs doesn't keep any other from starting or from being timed.

## Other rules
