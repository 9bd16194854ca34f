// `report` and `alerts`, while runners come and go.
import io
import sim
import server/scenarios {
  HostProcess, run_command, set_disk_fault, start_command, wait, write_file,
}
import ./machine { counts, with_plan, write_plan }
import ./plans { Alert, Check, Group, Plan }

with scenarios

// Its check passes in 20 s. One bad event overspends the budget and fires the alert.
fn strict_plan(period: Str) -> Plan {
  checks = [Check { program: "slow", interval: "1h", timeout: "1m" }]
  alerts = [Alert { burn: 14.4, long: "2h", short: "2h" }]
  Plan { groups: [Group { name: "site", objective: 99.9, period, checks, alerts }] }
}

// The folder starts with five good events.
fn with_history(scene: fn()) {
  with_plan(strict_plan(period: "30d"), () => {
    write_file("data/2027-03-01T08:59:00Z.json", `{"length":60,"groups":{"site":{"good":5}}}`)
    scene()
  })
}

fn crash_mid_round() {
  runner = start_command("run plan --data data")
  wait(1s)
  runner.signal(:kill)
  wait(1s)
}

test "a crash's check is still bad while the next runner loads its windows" {
  with_history(() => {
    crash_mid_round()

    // The runner is slow to load a window that the readers' shorter period doesn't reach.
    write_plan("brief", strict_plan(period: "1d"))
    for day in [10, 11] {
      write_file("data/2027-02-{day}T00:00:00Z.json", `{"length":60,"groups":{}}`)
    }

    set_disk_fault(:stalled("data/2027-02-10T00:00:00Z.json"))
    _ = start_command("run plan --data data")
    wait(10ms)
    expect run_command("alerts brief --data data").exit_code == 3
    expect counts(run_command("report brief --data data").stdout) == "5 1 0"
  })
}

test "at every step of a restart, a crash's checks are bad and the new runner's aren't" {
  with_history(() => {
    // The crash is in the new runner's window or an earlier one, or an earlier release left it.
    if each(true, false) {
      crash_mid_round()
    } else {
      write_file("data/2027-03-01T09:00:00Z.json", `{"length":60,"groups":{"site":{"running":1}}}`)
    }

    wait(each(0m, 5m))
    step = each(1..=150)
    (run, answers) = sim.pause_at_file_operation(
      step,
      1m,
      () => run_command("run plan --data data --rounds 1"),
      _ => (run_command("report plan --data data"), run_command("alerts plan --data data")),
    )

    expect counts(run.stdout) == "6 1 0"
    if step == 150 { expect answers is none }  // So no step was left out.
    (report, alerts) = answers else return
    expect counts(report.stdout) is "5 1 0" | "5 1 1" | "6 1 0" and alerts.exit_code == 3
  })
}

test "a crash's check stays bad though the next runner's plan doesn't reach it" {
  with_history(() => {
    crash_mid_round()
    wait(24h)
    write_plan("brief", strict_plan(period: "1h"))
    _ = start_command("run brief --data data")
    wait(1s)
    expect counts(run_command("report plan --data data").stdout) == "5 1 1"
  })
}

test "a report that's stuck doesn't keep a runner from starting" {
  with_history(() => {
    // Only the report's longer period reaches the window that hangs.
    write_plan("brief", strict_plan(period: "1d"))
    for day in [10, 11] {
      write_file("data/2027-02-{day}T00:00:00Z.json", `{"length":60,"groups":{}}`)
    }

    set_disk_fault(:stalled("data/2027-02-10T00:00:00Z.json"))
    report = start_command("report plan --data data")
    wait(1s)
    _ = start_command("run brief --data data")
    wait(1s)
    expect Exec.calls.size == 1
    set_disk_fault(:ok)
    expect report.wait_for_exit(1s) == 0 and counts(report.stdout()) is "5 0 0" | "5 0 1"
  })
}

// Starts a runner's only round, and returns it with the number that `sim.pause` knows it by.
fn start_round() -> (HostProcess, Int) {
  (runner, caller) = sim.pause_at_file_operation(
    1,
    1s,
    () => {
      started = start_command("run plan --data data --rounds 1")
      wait(1s)
      started
    },
    paused => paused,
  )

  (runner, caller else panic("a runner reads its plan"))
}

// What the last runner did, which it may do while a reader is suspended.
type Ending = finishes | crashes | crashed_before | crashed_in_old_release

test "wherever a reader is suspended, a runner starts at once, and the reader's answer is right" {
  with_history(() => {
    ending = each(Ending.all)
    if ending is :crashed_before { crash_mid_round() }
    if ending is :crashed_in_old_release {
      write_file("data/2027-03-01T09:00:00Z.json", `{"length":60,"groups":{"site":{"running":1}}}`)
    }

    last = if ending is :finishes | :crashes { start_round() } else { none }
    started = Exec.calls.size
    command = each("report", "alerts")
    step = each(1..=70)
    (answer, was_suspended) = sim.pause_at_file_operation(
      step,
      1m,
      () => run_command("{command} plan --data data"),
      _ => {
        if last is some((runner, caller)) {
          sim.pause(caller, 0s)  // It was paused along with the reader.
          if ending is :crashes { runner.signal(:kill) }
          expect runner.wait_for_exit(20s) is not none
        }

        _ = start_command("run plan --data data")
        wait(1s)
        expect Exec.calls.size == started + 1
        expect run_command("run plan --data data").stderr.contains("another runner")
        true
      },
    )

    if step == 70 { expect was_suspended is none }  // So no step was left out.

    // These are the counts that the folder has had since the reader began.
    right: List<Text> = match ending {
      :finishes => ["5 0 1", "6 0 0", "6 0 1"]
      :crashes => ["5 0 1", "5 1 0", "5 1 1"]
      :crashed_before | :crashed_in_old_release => ["5 1 0", "5 1 1"]
    }

    if command == "report" {
      expect right.has(counts(answer.stdout))
    } else {
      expect right.any(row => answer.exit_code == if row.contains(" 1 ") { 3 } else { 0 })
    }
  })
}

test "the checks of an earlier release's runner are running until it dies" {
  with_history(() => {
    write_file("data/2027-03-01T09:00:00Z.json", `{"length":60,"groups":{"site":{"running":1}}}`)
    lock = io.lock("data/")
    expect counts(run_command("report plan --data data").stdout) == "5 0 1"
    _ = take lock
    expect counts(run_command("report plan --data data").stdout) == "5 1 0"
  })
}
