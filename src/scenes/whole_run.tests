// Compares whole runs with a plain list of what each check did, which shares no code with the
// program. Times here are in milliseconds from 09:00.
import random { Rng }
import server/scenarios { power_loss, read_file, run_command, start_command, wait }
import ./machine { play, rows_of, with_plan }
import ./plans { Check, Group, Percent, Plan }

with scenarios

table Team | objective: Int | period_minutes: Int | burn_minutes: Int {
  login    | 50             | 60                  | 1
  search   | 75             | 2                   | 60
  billing  | 90             | 3                   | 2
}

// One start of a check's command, which would exit with `code` after `takes` if nothing killed it.
data Try { program: Text, start: Int, takes: Int, code: Int }

// One turn of a check. `tries` has those that would start if the runner were never stopped.
data Turn { team: Team, start: Int, tries: List<Try>, timeout: Int }

table Stop {
  term
  second_interrupt
  kill
  power_cut
}

// Gives each team the same names for its checks, and each try a result and a length of its own.
// Timeouts and stops fall between whole seconds, so that none ties with an exit or a retry.
fn draw_plan(edit rng: Rng, stop_at: Int) -> (Plan, List<Turn>) {
  var groups = List<Group>(), turns = List<Turn>()
  for team in Team.all {
    var checks = List<Check>()
    for name in 0..=rng.below(3) {
      program = "{team.name}{name}"
      interval = [30_000, 50_000, 70_000][rng.below(3)]
      timeout = [9_700, 44_700, 79_700][rng.below(3)]
      retries = [0, 0, 0, 1, 2, 5][rng.below(6)]
      pause = [40, 5_040, 35_040][rng.below(3)]
      checks.push(Check {
        program,
        name: "{name}",
        interval: "{interval}ms",
        timeout: "{timeout}ms",
        retries,
        retry_after: "{pause}ms",
      })

      var all_tries = List<Try>()
      for n in 0..=stop_at / interval {
        tries = draw_tries(edit rng, program, n * interval, timeout, retries, pause, all_tries)
        turns.push(Turn { team, start: n * interval, tries, timeout })
        all_tries.extend(tries)
      }
    }

    groups.push(Group {
      name: team.name,
      objective: Percent(team.objective),
      period: "{team.period_minutes}m",
      burn_period: "{team.burn_minutes}m",
      checks,
    })
  }

  (Plan { groups }, turns)
}

// Scripts are handed out in order, so no retry starts together with one of the check's `others`.
fn draw_tries(
  edit rng: Rng,
  program: Str,
  first_start: Int,
  timeout: Int,
  retries: Int,
  pause: Int,
  others: [Try],
) -> List<Try> {
  var tries = List<Try>(), start = first_start
  loop {
    var takes = rng.below(timeout / 700) * 1000
    while others.any(other => other.start == start + takes + pause) { takes += 1000 }
    code = if rng.below(3 + retries) < 2 { 0 } else { 3 }
    tries.push(Try { program, start, takes, code })
    if code == 0 or takes > timeout or tries.size > retries { return tries }
    start += takes + pause
  }
}

fn Turn.tries_before(self, stop_at: Int) -> Int { @tries.count(drawn => drawn.start < stop_at) }

fn Turn.outcome(self, stop: Stop, stop_at: Int) -> Str {
  last = @tries[@tries_before(stop_at) - 1]
  if stop is not :term and last.start + min(last.takes, @timeout) > stop_at { return "abandoned" }
  if stop is :kill | :power_cut and @tries_before(stop_at) < @tries.size { return "abandoned" }
  if last.takes > @timeout { "timed_out" } else if last.code == 0 { "good" } else { "failed" }
}

// The file of the window that begins at this minute. It takes no account of when a check ended.
fn expected_file(turns: [Turn], minute: Int, stop: Stop, stop_at: Int) -> List<Text> {
  Team.all.filter_map(team => {
    here = turns.filter(turn => turn.team == team and turn.start / 60_000 == minute)
    if here.is_empty() { return none }
    counts = ["good", "failed", "timed_out", "abandoned"].map(
      kind => "\"{kind}\":{here.count(turn => turn.outcome(stop, stop_at) == kind)}"
    )
    "\"{team.name}\":\{\"running\":0,{counts.join(",")}}"
  })
}

// A team's row of the report, at some time during this minute.
fn expected_budget(turns: [Turn], team: Team, minute: Int, stop: Stop, stop_at: Int) -> Text {
  (good, bad) = events_since(turns, team, minute - team.period_minutes, stop, stop_at)
  allowance = (good + bad) * (100 - team.objective) / 100
  (lately_good, lately_bad) = events_since(turns, team, minute - team.burn_minutes, stop, stop_at)
  burn = if lately_good + lately_bad == 0 {
    "-"
  } else {
    hundredths = (lately_bad * 10_000).ceil_div((lately_good + lately_bad) * (100 - team.objective))
    "{hundredths / 100}.{(hundredths % 100).zero_pad(2)}x"
  }

  "{team.name} {team.objective}% {good} {bad} 0 {allowance} {allowance - bad} {burn}"
}

fn events_since(turns: [Turn], team: Team, minute: Int, stop: Stop, stop_at: Int) -> (Int, Int) {
  recent = turns.filter(turn => turn.team == team and turn.start >= minute * 60_000)
  good = recent.count(turn => turn.outcome(stop, stop_at) == "good")
  (good, recent.size - good)
}

test "however the exits interleave and the run stops, each window has the checks that started in it" (
  seed: u64,
  stop: Stop,
) {
  var rng = random.new(seed)
  stop_at = rng.below(200) * 1000 + 300
  (plan, turns) = draw_plan(edit rng, stop_at)
  with_plan(plan, () => {
    tries = turns.flat_map(turn => turn.tries.filter(drawn => drawn.start < stop_at))
    for drawn in tries.sorted_by(drawn => drawn.start) {
      play(drawn.program, [drawn.code], drawn.takes * 1ms)
    }

    runner = start_command("run plan --data data")
    wait(stop_at * 1ms)
    match stop {
      :term => runner.signal(:term)
      :second_interrupt => {
        runner.signal(:int)
        wait(100ms)
        runner.signal(:int)
      }
      :kill => runner.signal(:kill)
      :power_cut => power_loss()
    }

    wait(290s - stop_at * 1ms)
    expect Exec.calls.size == turns.sum(turn => turn.tries_before(stop_at))
    expect rows_of("report") == Team.all.map(team => expected_budget(turns, team, 4, stop, stop_at))

    // The next run records what a crash left running. Its own round is in a window of its own.
    expect run_command("run plan --data data --rounds 1").exit_code == 0
    for minute in 0..4 {
      tallies = expected_file(turns, minute, stop, stop_at)
      file = read_file("data/2027-03-01T09:0{minute}:00Z.json") else ""
      expect file.count("running") == tallies.size and tallies.all(tally => file.contains(tally))
    }
  })
}
