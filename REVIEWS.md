# Reviews

## 2027-01-07, after the ticket on retries

Two bugs, both in stopping while a large round is being launched. No event was lost or counted twice.

### Bugs

Both use this plan, with `tmp/main run plan.json --data data`, on four cores:

    python3 -c 'import json; print(json.dumps({"groups": {"g": {"objective": 99.9, "checks": {f"c{i}":
      {"command": ["sh", "-c", "date +%s.%N >> starts; sleep 8"], "interval": "1h", "timeout": "30s"}
      for i in range(600)}}}}))' > plan.json

**1. Hundreds of checks start after a signal.**
- Input: send SIGTERM or SIGINT as soon as `starts` has a line.
- Right: at most the batch of 16 that's being launched still starts. README.md says that a signal "starts
  no more checks or retries", the ticket that "no further try starts", and NOTES.md that a signal
  "while a batch of up to 16 is being launched stops the next".
- Seen, every time: 597 or 598 commands started after the signal, over 0.6 s, and the runner waited for
  them all. With 2,000 checks, 1,996 did, the last of them 3 s after the signal.

**2. A second Ctrl-C is lost.**
- Input: send SIGINT as soon as `starts` has a line, and again 0.3 s later.
- Right: the checks are killed and abandoned, and the runner exits. README.md says that a further Ctrl-C
  abandons them. That's what happens if the second comes 1.5 s later, or if the first is a SIGTERM.
- Seen, every time: the runner went on for 8.4 s, until each check had ended by itself, with 600 good and
  none abandoned. A third Ctrl-C does stop it. With 2,000 checks, two presses a second apart count as one.

### For the owner to decide

Each of these follows the written rules, and could hurt a user. I saw them all.
1. **A check that's always failing can send an all-clear, again and again.** One group had `true` every
   500ms, and `false` every 2s with `retries` 2 and `retry_after` 2s, both with a timeout of 100ms. `window`
   was 250ms, and the alert had `burn` 14.4, `long` 60s and `short` 5s, under an objective of 99.9. That meets
   all of README.md's limits and advice. It sent six firing and five resolved notices in 10 s, and `alerts`
   exited with 0 a quarter of the time. A retried failure is nearly as old as `short` by the time that it
   counts. Should `short` have to be longer than a check's longest time plus its interval?
2. **A blip that hangs still pages.** With `retries` 2, a command that hangs only on its first run is run
   once, is a bad event and fires the alert. A dropped packet often looks like that. This is the open
   question in NOTES.md.
3. **An ordinary stop can page for a blip.** A check failed once and would have passed its retry in 5 s.
   SIGTERM during that wait made it bad and sent a firing notice, as any restart of the runner could.
4. **Suspending the runner can turn an answer either way.** With a timeout of 1s and `retries` 2, I
   stopped the runner by SIGSTOP for 2 or 3 s. A try that passed in 0.6 s was bad, with no retry. One that ran
   for 2 s and then failed was retried, and its check was good, though SPEC.md makes a timeout bad.
5. **A plan may have an alert that can never fire.** With an objective of 90 and the usual `burn` of 14.4,
   a total outage burns 10.00x, and the alert is `ok`. A claim names this gap, but nothing warns the user.

### What else I tried, and found right
- Plans: the edges of `retries`, `retry_after` and the limit on `short`, spans of thousands of years,
  windows down to 1us, odd names, and a plan from a pipe.
- Commands: odd, empty and huge arguments, binary errors and floods of them, and ones that stop
  themselves, leave children behind, or signal their parent or their group.
- Retries: 84 checks with every mix of retries and failures, killed or stopped at random moments and then
  restarted. Also overlapping turns with few open files, and a stop while overloaded.
- The data folder: a link that's changed mid-run, files cut short, a second runner, a deleted lock, and a
  notice left undelivered until the next run.
- Size: 600 checks and 120 alerts on 30 days of 1m windows. A report took 2 s, and no check timed out.

## 2027-01-07, a second look

Two more bugs, both when a runner starts while the data folder is being read. No saved event was lost or
counted twice. The code is the same as above, so those two bugs are still open.

### Bugs

Both use 100 groups with a full 30-day period, on which a report takes about 0.8 s. Each command is given
`plan.json --data data`.

    python3 - <<'END'
    import json, os, time
    names = [f"g{i}" for i in range(100)]
    json.dump({"groups": {g: {"objective": 99.999,
      "checks": {"c": {"command": ["sh", "-c", "echo >> starts; sleep 20"], "interval": "1m", "timeout": "30s"}},
      "alerts": {"page": {"burn": 14.4, "long": "1h", "short": "5m"}}} for g in names}}, open("plan.json", "w"))
    os.mkdir("data")
    tally = {"running": 0, "good": 5, "failed": 0, "timed_out": 0, "abandoned": 0}
    text = json.dumps({"length": 300, "groups": {g: tally for g in names}})
    now = int(time.time()) // 300 * 300
    for t in range(now - 30 * 86400, now, 300):
      open(time.strftime("data/%Y-%m-%dT%H:%M:%SZ.json", time.gmtime(t)), "w").write(text)
    END

**1. Reports can keep a runner from starting, for as long as they overlap.**
- Input: start three copies of `while :; do tmp/main report …; sleep 0.2; done`, 0.35 s apart, as
  dashboards might. Then start `run`.
- Right: the first round starts within a few seconds, as it does in 0.8 s with no reports. NOTES.md says that
  every check runs when the runner starts, and README.md that `report` works beside a runner.
- Seen: no check ran for 66 s, and in another try none had when I gave up after 60 s. Four loops that
  slept 1 s held it for 50 s, and two that slept 1 s didn't hold it. One report that's suspended by SIGSTOP
  held it until I resumed that report, 30 s later. Meanwhile an outage gives no event and no page. After 10 s
  the log says to "end the run that has" the lock, though no other runner exists.

**2. While a runner restarts, a crash's bad events vanish from `report` and `alerts`.**
- Input: start `run`, and send it SIGKILL half a second after `starts` has a line. `report` now has 1 bad and
  -1 remaining for each group, and `alerts` exits with 3. Start `run` again, and 10 ms later `report` and `alerts`.
- Right: the same answers, which both give again a second later. An abandoned check is one bad event, and
  rule 6 says that a group that has missed its objective is never shown as within its budget. NOTES.md excuses
  only windows that are older than the live runner's plan reaches, and this is the newest one.
- Seen: 0 bad, 1 running, 0 remaining and a burn of 0.00x, in 8 of 20 tries. `alerts` said `no-data` in 7, as
  the history was by then older than `short`. In a try with a fresh history and an objective of 99.9, it
  said `ok` and **exited with 0**, which would let a gated release go ahead. It lasts for under a second here.
  To see it every time, give the readers a copy of the plan with a `period` of 1d, 0.1 s after the restart.

### For the owner to decide

Each of these follows the written rules, and could hurt a user. I saw them all.
1. **A `notify` that sends in the background loses its page, and counts as delivered.** With
   `["sh", "-c", "(sleep 0.2; echo $BUDGET_STATE >> pages) &"]`, nothing was written, nothing was logged
   about it, and `alerts` showed the notice as delivered. Whatever a command starts is killed when it exits, and
   some mail commands leave a child to do the sending. README.md doesn't warn of this.
2. **An undelivered all-clear can hide a whole outage.** `notify` began to fail just before a resolved notice.
   A second outage then came and went, with a burn of 1000x. It got no notice and no "alert firing" line in
   the log. When `notify` worked again, all that it was told was the old "resolved".
3. **One failed save ends the monitoring, and pages nobody.** I made a single rename fail as if the disk were
   full. The next save worked, but the runner exited with 1 after the first of 30 rounds, and ran no `notify`.
   README.md doesn't say to have it restarted, or that something else has to watch for its silence.

### What else I tried, and found right
- Terminals: a real Ctrl-C and a hangup, 40 times each with 40 busy checks, made no check bad. Also output
  paused by Ctrl-S, `nohup`, SIGTERM to all that `pidof` names, and 60 restarts straight after a kill.
- Streams: closed, full, cut off by `head`, truncated mid-run, over a size limit, and both in one file.
- What a check inherits: variables, limits, open files, and blocked or ignored signals. Only `STET_` variables
  are held back. Also a check that hands its error stream to a process that outlives it.
- Paths: the program or its working folder removed mid-run, stray and non-UTF-8 names in the data folder, and
  `--data` as `.`, `-`, empty, a file, or `..` after a link.
- Disk errors: one failed sync or rename, at each of 30 points. After a restart, the events matched the
  commands that had started, and the page was sent once.
- Four minutes of 96 checks every 300ms, with retries, timeouts and a failing `notify`. No open file leaked,
  and the runner stayed at about 5 MB.
