# Reviews

## 2027-01-07, after the ticket on retries

Two bugs, both in stopping while a large round is being launched. No event was lost or counted twice.

### Bugs

Both use this plan, with `tmp/main run plan.json --data data`, on four cores:

    python3 -c 'import json; print(json.dumps({"groups": {"g": {"objective": 99.9, "checks": {f"c{i}":
      {"command": ["sh", "-c", "date +%s.%N >> starts; sleep 8"], "interval": "1h", "timeout": "30s"}
      for i in range(600)}}}}))' > plan.json

**1. Hundreds of checks start after a signal.**
- Input: send SIGTERM or SIGINT as soon as `starts` has a line.
- Right: at most the batch of 16 that's being launched still starts. README.md says that a signal "starts
  no more checks or retries", the ticket that "no further try starts", and NOTES.md that a signal
  "while a batch of up to 16 is being launched stops the next".
- Seen, every time: 597 or 598 commands started after the signal, over 0.6 s, and the runner waited for
  them all. With 2,000 checks, 1,996 did, the last of them 3 s after the signal.

**2. A second Ctrl-C is lost.**
- Input: send SIGINT as soon as `starts` has a line, and again 0.3 s later.
- Right: the checks are killed and abandoned, and the runner exits. README.md says that a further Ctrl-C
  abandons them. That's what happens if the second comes 1.5 s later, or if the first is a SIGTERM.
- Seen, every time: the runner went on for 8.4 s, until each check had ended by itself, with 600 good and
  none abandoned. A third Ctrl-C does stop it. With 2,000 checks, two presses a second apart count as one.

### For the owner to decide

Each of these follows the written rules, and could hurt a user. I saw them all.
1. **A check that's always failing can send an all-clear, again and again.** One group had `true` every
   500ms, and `false` every 2s with `retries` 2 and `retry_after` 2s, both with a timeout of 100ms. `window`
   was 250ms, and the alert had `burn` 14.4, `long` 60s and `short` 5s, under an objective of 99.9. That meets
   all of README.md's limits and advice. It sent six firing and five resolved notices in 10 s, and `alerts`
   exited with 0 a quarter of the time. A retried failure is nearly as old as `short` by the time that it
   counts. Should `short` have to be longer than a check's longest time plus its interval?
2. **A blip that hangs still pages.** With `retries` 2, a command that hangs only on its first run is run
   once, is a bad event and fires the alert. A dropped packet often looks like that. This is the open
   question in NOTES.md.
3. **An ordinary stop can page for a blip.** A check failed once and would have passed its retry in 5 s.
   SIGTERM during that wait made it bad and sent a firing notice, as any restart of the runner could.
4. **Suspending the runner can turn an answer either way.** With a timeout of 1s and `retries` 2, I
   stopped the runner by SIGSTOP for 2 or 3 s. A try that passed in 0.6 s was bad, with no retry. One that ran
   for 2 s and then failed was retried, and its check was good, though SPEC.md makes a timeout bad.
5. **A plan may have an alert that can never fire.** With an objective of 90 and the usual `burn` of 14.4,
   a total outage burns 10.00x, and the alert is `ok`. A claim names this gap, but nothing warns the user.

### What else I tried, and found right
- Plans: the edges of `retries`, `retry_after` and the limit on `short`, spans of thousands of years,
  windows down to 1us, odd names, and a plan from a pipe.
- Commands: odd, empty and huge arguments, binary errors and floods of them, and ones that stop
  themselves, leave children behind, or signal their parent or their group.
- Retries: 84 checks with every mix of retries and failures, killed or stopped at random moments and then
  restarted. Also overlapping turns with few open files, and a stop while overloaded.
- The data folder: a link that's changed mid-run, files cut short, a second runner, a deleted lock, and a
  notice left undelivered until the next run.
- Size: 600 checks and 120 alerts on 30 days of 1m windows. A report took 2 s, and no check timed out.
