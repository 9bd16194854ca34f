// These tests run the real main with fake checks, under a low limit on open files.
import exec { Script }
import io
import sim
import unix { Process }
import server/scenarios { CommandResult, run_command, start_command, wait }
import ./launcher { own_program }
import ./main

with scenarios

// A plan of one group, with these checks.
fn with_checks(checks: [Text], scene: fn()) {
  entries = List.filled_by(checks.size, n => "\"{n}\": \{{checks[n]}}")
  plan = `{"groups": {"site": {"objective": 50, "checks": {` + entries.join(",") + "}}}}"
  scenarios.run(main.main, autostart: false, files: [("plan", plan)], () => {
    sim.set_max_delay(0ms)
    scene()
  })
}

fn run_under(limit: Int, options: Str) -> CommandResult {
  Process.resource_limit.answer_next(:ok(limit, limit))
  run_command("run plan --data fresh {options}")
}

// The good, bad and running checks in a table of budgets.
fn counts(table: Str) -> Text { table.lines()[1].words().list()[2..5].join(" ") }

const overlapping = `"command": ["slow"], "interval": "1s", "timeout": "10s"`

test "a plan whose overlapping turns don't fit is refused before anything starts" {
  with_checks(List.filled(200, overlapping), () => {
    Exec.register(own_program, Script { steps: [:sleep(2500ms)] }, ["slow"])
    result = run_under(1024, "--rounds 3")
    expect result.exit_code == 2 and result.stdout == ""
    expect result.stderr.contains("need 2464 open files") and result.stderr.contains("ulimit")
    expect Exec.calls.is_empty() and not io.exists("fresh")
  })
}

test "a plan whose overlapping turns just fit spends no budget" {
  with_checks(List.filled(80, overlapping), () => {
    Exec.register(own_program, Script { steps: [:sleep(2500ms)] }, ["slow"])
    expect counts(run_under(1024, "--rounds 3").stdout) == "240 0 0"
  })
}

type Seconds = Int where 1 <= it <= 4
type FewRetries = Int where 0 <= it <= 2
type FewRounds = Int where 1 <= it <= 9

data Timing { interval: Seconds, timeout: Seconds, retries: FewRetries, retry_after: Seconds }

// The turns that have started by the last moment at which the first can be under way.
fn Timing.turns_together(self, rounds: Int?) -> Int {
  longest = @timeout * (@retries + 1) + @retry_after * @retries
  turns = List.filled_by(100, turn => turn * @interval).count(start => start <= longest)
  min(turns, rounds else turns)
}

test "under the lowest limit that a plan is accepted with, every try has a place" (
  first: Timing,
  second: Timing,
  rounds: FewRounds?,
) {
  timings = [first, second]
  checks = timings.map(timing => """
    "command": ["takes", "{timing.timeout}s"], "interval": "{timing.interval}s",
    "timeout": "{timing.timeout}s", "retries": {timing.retries}, "retry_after": "{timing.retry_after}s"
    """)
  with_checks(checks, () => {
    // Each try takes nearly all of its time, and fails, so each turn is as long as it can be.
    for time in 1..=4 {
      Exec.register(own_program, Script { code: 1, steps: [:sleep(time * 1s - 1ms)] }, ["{time}s"])
    }

    options = if rounds is some(count) { "--rounds {count}" } else { "" }
    needed = 64 + 4 * timings.sum(timing => timing.turns_together(rounds))
    limit = needed - each(0, 1)
    Process.resource_limit.answer_next(:ok(limit, limit))
    runner = start_command("run plan --data fresh {options}")
    wait(30s)
    runner.signal(:term)
    expect runner.wait_for_exit(5s) == if limit < needed { 2 } else { 0 }
    expect runner.stderr().contains("need {needed} open files") == (limit < needed)
    expect runner.stderr().count("warn: check ") == Exec.calls.size
  })
}

test "only a run is held to the limit, however many turns could overlap" {
  (timing, needed) = each(
    (`"interval": "1s", "timeout": "18250d"`, "6307200068"),
    (
      `"interval": "1us", "timeout": "13000000d", "retries": 5, "retry_after": "13000000d"`,
      "49420800000000000068",
    ),
  )
  with_checks([`"command": ["up"], ` + timing], () => {
    Exec.register(own_program, Script {}, ["up"])
    refused = run_under(1024, "")
    expect refused.exit_code == 2 and refused.stderr.contains("need {needed} open files")
    expect run_under(1024, "--rounds {Int.max_value()}").exit_code == 2
    expect counts(run_under(72, "--rounds 2").stdout) == "2 0 0"
    expect counts(run_command("report plan --data fresh").stdout) == "2 0 0"
    expect run_command("alerts plan --data fresh").exit_code == 0
  })
}
