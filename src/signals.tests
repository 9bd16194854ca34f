// These tests signal the real main while it launches many commands, on a simulated machine whose
// clock starts just after 09:00. A batch takes about 2 ms there.
import exec { Script }
import tasks
import server/scenarios { run_command, start_command, wait }
import ./launcher { own_program }
import ./main

with scenarios

// This many entries that are all the same, with numbers for their names.
fn numbered(count: Size, entry: Str) -> Text {
  "\{" + List.filled_by(count, n => "\"{n}\": {entry}").join(",") + "}"
}

// A group of checks that run one of the programs below, once an hour.
fn group(checks: Size, program: Str) -> Text {
  check = "\{\"command\": [\"{program}\"], \"interval\": \"1h\", \"timeout\": \"30s\"}"
  "\{\"objective\": 50, \"checks\": {numbered(checks, check)}}"
}

fn with_groups(count: Size, each_group: Str, scene: fn()) {
  plan = "\{\"window\": \"1m\", \"groups\": {numbered(count, each_group)}}"
  scenarios.run(main.main, autostart: false, files: [("plan", plan)], () => {
    Exec.register(own_program, Script { steps: [:sleep(8s)] }, ["slow"])
    scene()
  })
}

fn wait_for_starts(count: Int) {
  while Exec.calls.size < count { _ = tasks.sleep(1ms) }
}

// Each window's good, failed, timed-out, abandoned and running checks, group by group.
fn windows() -> List<List<Int>> {
  run_command("report plan --data data --windows").stdout
    .lines()[1..]
    .map(line => line.words().list()[2..].map(word => word.to_int() else panic("it's a count")))
}

test "a signal as a large round begins stops the rest of it, which gives no event" {
  with_groups(1, group(200, "slow"), () => {
    runner = start_command("run plan --data data")
    wait_for_starts(1)
    runner.signal(:term)
    wait(1s)
    expect Exec.calls.size == 16 and windows() == [[0, 0, 0, 0, 16]]
    expect runner.wait_for_exit(8s) == 0 and windows() == [[16, 0, 0, 0, 0]]
  })
}

test "a second Ctrl-C as a large round begins abandons the checks that have started" {
  with_groups(1, group(200, "slow"), () => {
    runner = start_command("run plan --data data")
    wait_for_starts(1)
    runner.signal(:int)
    wait(10ms)
    runner.signal(:int)
    expect runner.wait_for_exit(1s) == 0 and windows() == [[0, 0, 0, 16, 0]]
  })
}
