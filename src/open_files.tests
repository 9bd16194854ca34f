// These tests run the real main with fake checks, under a low limit on open files.
import exec { Script }
import io
import sim
import unix { Process }
import server/scenarios { CommandResult, run_command, write_file }
import ./launcher { own_program }
import ./main

with scenarios

// A plan of one group, with these checks.
fn with_checks(checks: [Text], scene: fn()) {
  entries = List.filled_by(checks.size, n => "\"{n}\": \{{checks[n]}}")
  plan = `{"groups": {"site": {"objective": 50, "checks": {` + entries.join(",") + "}}}}"
  scenarios.run(main.main, autostart: false, files: [("plan", plan)], () => {
    sim.set_max_delay(0ms)
    scene()
  })
}

fn run_under(limit: Int, options: Str) -> CommandResult {
  Process.resource_limit.answer_next(:ok(limit, limit))
  run_command("run plan --data fresh {options}")
}

// The good, bad and running checks in a table of budgets.
fn counts(table: Str) -> Text { table.lines()[1].words().list()[2..5].join(" ") }

const overlapping = `"command": ["slow"], "interval": "1s", "timeout": "10s"`

test "a plan whose overlapping turns don't fit is refused before anything starts" {
  with_checks(List.filled(200, overlapping), () => {
    Exec.register(own_program, Script { steps: [:sleep(2500ms)] }, ["slow"])
    result = run_under(1024, "--rounds 3")
    expect result.exit_code == 2 and result.stdout == ""
    expect result.stderr.contains("need 2464 open files") and result.stderr.contains("ulimit")
    expect Exec.calls.is_empty() and not io.exists("fresh")
  })
}

test "a plan whose overlapping turns just fit spends no budget" {
  with_checks(List.filled(80, overlapping), () => {
    Exec.register(own_program, Script { steps: [:sleep(2500ms)] }, ["slow"])
    expect counts(run_under(1024, "--rounds 3").stdout) == "240 0 0"
  })
}
