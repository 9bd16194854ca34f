// These tests signal the real main while it launches many commands, on a simulated machine whose
// clock starts just after 09:00. A batch takes about 2 ms there. They're too slow to rerun with
// damaged plans, which the smaller tests of the runner do.
import exec { Script }
import sim
import tasks
import server/scenarios { run_command, set_disk_fault, start_command, wait }
import ./launcher { own_program }
import ./main

with scenarios

fn with_groups(groups: [Text], scene: fn()) {
  plan = `{"window": "1m", "groups": {` + groups.join(",") + "}}"
  scenarios.run(main.main, autostart: false, files: [("plan", plan)], () => {
    Exec.register(own_program, Script { steps: [:sleep(8s)] }, ["slow"])
    Exec.register(own_program, Script { code: 1, steps: [:sleep(2s)] }, ["down"])
    scene()
  })
}

fn large_group() -> Text {
  check = `{"command": ["slow"], "interval": "1h", "timeout": "30s"}`
  checks = List.filled_by(200, n => "\"{n}\": {check}")
  `"site": {"objective": 50, "checks": {` + checks.join(",") + "}}"
}

fn wait_for_starts(count: Int) {
  while Exec.calls.size < count { _ = tasks.sleep(1ms) }
}

// Each window's good, failed, timed-out, abandoned and running checks, group by group.
fn windows() -> List<List<Int>> {
  run_command("report plan --data data --windows").stdout
    .lines()[1..]
    .map(line => line.words().list()[2..].map(word => word.to_int() else panic("it's a count")))
}

test "a signal as a large round begins stops the rest of it, which gives no event" {
  run_as_written()
  with_groups([large_group()], () => {
    runner = start_command("run plan --data data")
    wait_for_starts(1)
    runner.signal(:term)
    wait(1s)
    expect Exec.calls.size == 16 and windows() == [[0, 0, 0, 0, 16]]
    expect runner.wait_for_exit(8s) == 0 and windows() == [[16, 0, 0, 0, 0]]
  })
}

test "a second Ctrl-C as a large round begins abandons the checks that have started" {
  run_as_written()
  with_groups([large_group()], () => {
    runner = start_command("run plan --data data")
    wait_for_starts(1)
    runner.signal(:int)
    wait(10ms)
    runner.signal(:int)
    expect runner.wait_for_exit(1s) == 0 and windows() == [[0, 0, 0, 16, 0]]
  })
}

// Its check fails twice, and then its alert runs a slow `notify`.
const failing_group = `
  "NAME": {"objective": 50,
    "checks": {"c": {"command": ["down", "NAME"], "interval": "1h", "timeout": "5s", "retries": 1}},
    "alerts": {"page": {"burn": 1, "long": "2h", "short": "2h", "notify": ["slow"]}}}
  `

// Its check fails, and then waits for longer than any of these tests.
const waiting_group = `
  "waiting": {"objective": 50, "checks": {"c": {"command": ["down", "waiting"],
    "interval": "1h", "timeout": "5s", "retries": 1, "retry_after": "30m"}}}
  `

// The first tries, the retries and the `notify` commands each take several batches.
fn with_outage(scene: fn()) {
  failing = List.filled_by(40, n => failing_group.replace("NAME", "g{n}"))
  with_groups([waiting_group] + failing, scene)
}

const outage_starts = 41 + 40 + 40

fn tries() -> Int { Exec.calls.count(call => call.has("down")) }

// Each group whose check was started has one event, and the others aren't in the window at all.
fn expect_an_event_for_each_start() {
  started = Set.of(Exec.calls.filter(call => call.has("down")).map(call => call[call.size - 1]))
  rows = run_command("report plan --data data --windows").stdout.lines()[1..]
  expect Set.of(rows.map(row => copy row.cut(' ').0)) == started
  expect windows().all(counts => counts.sum() == 1 and counts[4] == 0)
}

test "whatever is being launched, a signal starts no further batch of checks, and each that started is one event" {
  run_as_written()
  with_outage(() => {
    runner = start_command("run plan --data data")
    wait_for_starts(each(0..=outage_starts / 10) * 10 + 1)
    tries_before = tries()
    runner.signal(each(:term, :int, :hup))
    expect runner.wait_for_exit(11s) == 0 and tries() <= tries_before + 16
    expect_an_event_for_each_start()

    // Just the groups that had a check are judged, and all of their pages are sent.
    expect Exec.calls.size - tries() == windows().size - 1 and Exec.signals.is_empty()
  })
}

test "whatever is being launched, a second Ctrl-C starts no further batch at all, and is prompt" {
  run_as_written()
  with_outage(() => {
    runner = start_command("run plan --data data")
    wait_for_starts(each(0..=outage_starts / 10) * 10 + 1)
    runner.signal(:int)
    _ = tasks.sleep(each(500us, 1ms, 3ms))
    starts_before = Exec.calls.size
    runner.signal(:int)
    expect runner.wait_for_exit(1s) == 0 and Exec.calls.size <= starts_before + 16
    expect_an_event_for_each_start()
  })
}

test "signals that come while the data folder hangs all count, and stop the round that's being saved" {
  run_as_written()
  with_groups([large_group().replace(`"1h"`, `"5s"`)], () => {
    sim.set_max_delay(0ms)  // Otherwise the fakes take seconds to report 200 exits.
    runner = start_command("run plan --data data --rounds 2")
    wait(4s)
    set_disk_fault(:stalled("data"))
    wait(1500ms)
    presses = each(1, 2)
    for _ in 0..presses {
      runner.signal(:int)
      wait(300ms)
    }

    set_disk_fault(:ok)
    expect runner.wait_for_exit(3s) == 0 and Exec.calls.size == 200
    expect windows() == [if presses == 1 { [200, 0, 0, 0, 0] } else { [0, 0, 0, 200, 0] }]
  })
}
