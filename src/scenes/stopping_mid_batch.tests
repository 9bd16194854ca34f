// Signals that come while the runner is starting many commands, of which a batch takes about 2 ms.
// These tests are too slow to rerun with damaged plans, which those in stopping.tests are.
import exec { Script }
import sim
import tasks
import server/scenarios { set_disk_fault, start_command, wait }
import ./machine { events_in, install, runs_of, windows, with_plan }
import ./plans { Alert, Check, Group, Plan, copies, site }

with scenarios

fn with_large_round(interval: Str, scene: fn()) {
  with_plan(site(copies(200, Check { program: "slow", interval, timeout: "30s" })), () => {
    install("slow", Script { steps: [:sleep(8s)] })
    scene()
  })
}

fn wait_for_starts(count: Int) {
  while Exec.calls.size < count { _ = tasks.sleep(1ms) }
}

test "a signal as a large round begins stops the rest of it, which gives no event" {
  run_as_written()
  with_large_round("1h", () => {
    runner = start_command("run plan --data data")
    wait_for_starts(1)
    runner.signal(:term)
    wait(1s)
    expect Exec.calls.size == 16 and windows() == ["site 09:00 0 0 0 0 16"]
    expect runner.wait_for_exit(8s) == 0 and windows() == ["site 09:00 16 0 0 0 0"]
  })
}

test "a second Ctrl-C as a large round begins abandons the checks that have started" {
  run_as_written()
  with_large_round("1h", () => {
    runner = start_command("run plan --data data")
    wait_for_starts(1)
    runner.signal(:int)
    wait(10ms)
    runner.signal(:int)
    expect runner.wait_for_exit(1s) == 0 and windows() == ["site 09:00 0 0 0 16 0"]
  })
}

// A group whose check is told the group's name, and has one retry.
fn failing_group(name: Str, retry_after: Text?, alerts: [Alert]) -> Group {
  check = Check {
    program: "down",
    arguments: [name],
    interval: "1h",
    timeout: "5s",
    retries: 1,
    retry_after,
  }

  Group { name, checks: [check], alerts }
}

// One check fails, and then waits for longer than any of these tests. Forty more fail twice, and
// each then runs a slow `notify`. So the first tries, the retries and the `notify` commands each
// take several batches.
fn with_outage(scene: fn()) {
  alerts = [Alert { burn: 1, long: "2h", short: "2h", notify: "slow" }]
  paging = List.filled_by(40, n => failing_group("g{n}", none, alerts))
  with_plan(Plan { groups: [failing_group("waiting", "30m", [])] + paging }, () => {
    install("down", Script { code: 1, steps: [:sleep(2s)] })
    install("slow", Script { steps: [:sleep(8s)] })
    scene()
  })
}

const outage_starts = 41 + 40 + 40

// Each group whose check was started has one event, and the others aren't in the window at all.
fn expect_an_event_for_each_start() {
  started = Set.of(Exec.calls.filter(call => call.has("down")).map(call => call[call.size - 1]))
  rows = windows()
  expect Set.of(rows.map(row => copy row.cut(' ').0)) == started
  expect rows.all(row => events_in(row) == 1)
}

test "whatever is being started, a signal starts no further batch of checks, and each that started is one event" {
  run_as_written()
  with_outage(() => {
    runner = start_command("run plan --data data")
    wait_for_starts(each(0..=outage_starts / 10) * 10 + 1)
    tries_before = runs_of("down")
    runner.signal(each(:term, :int, :hup))
    expect runner.wait_for_exit(11s) == 0 and runs_of("down") <= tries_before + 16
    expect_an_event_for_each_start()

    // Just the groups that had a check are judged, and all of their pages are sent.
    expect Exec.calls.size - runs_of("down") == windows().size - 1 and Exec.signals.is_empty()
  })
}

test "whatever is being started, a second Ctrl-C starts no further batch at all, and is prompt" {
  run_as_written()
  with_outage(() => {
    runner = start_command("run plan --data data")
    wait_for_starts(each(0..=outage_starts / 10) * 10 + 1)
    runner.signal(:int)
    _ = tasks.sleep(each(500us, 1ms, 3ms))
    starts_before = Exec.calls.size
    runner.signal(:int)
    expect runner.wait_for_exit(1s) == 0 and Exec.calls.size <= starts_before + 16
    expect_an_event_for_each_start()
  })
}

test "signals that come while the data folder hangs all count, and stop the round that's being saved" {
  run_as_written()
  with_large_round("5s", () => {
    sim.set_max_delay(0ms)  // Otherwise the fakes take seconds to report 200 exits.
    runner = start_command("run plan --data data --rounds 2")
    wait(4s)
    set_disk_fault(:stalled("data"))
    wait(1500ms)
    presses = each(1, 2)
    for _ in 0..presses {
      runner.signal(:int)
      wait(300ms)
    }

    set_disk_fault(:ok)
    expect runner.wait_for_exit(3s) == 0 and Exec.calls.size == 200
    expect windows()
      == [if presses == 1 { "site 09:00 200 0 0 0 0" } else { "site 09:00 0 0 0 200 0" }]
  })
}
