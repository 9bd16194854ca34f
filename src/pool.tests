import exec { FakeExec, FakeStreams, Script, Scripts }
import ./ledger { Ledger }
import ./plan { Retries, Span }

fn fake_programs() -> FakeExec {
  var fake = FakeExec.new()
  fake.register(launcher.own_program, Script {}, ["silent"])
  fake.register(
    launcher.own_program,
    Script { code: 7, steps: [:sleep(1s), :stderr("no route")] },
    ["broken"],
  )
  fake.register(launcher.own_program, Script { steps: [:sleep(6s)], ignores_signals: true }, [
    "late",
  ])
  fake
}

with Exec, Scripts = fake_programs(), Net = FakeStreams.new()

// Starts the programs with a timeout of 5 s, and returns how each try ended, in the order that they
// did.
fn run_round(
  programs: [Text],
  meanwhile: fn(edit Pool),
  retries: Retries = 0,
) -> List<(Text, Outcome)> {
  var ledger = Ledger.new(1m, Moment.epoch())
  owners =
    List.filled_by(programs.size, n => Owner.check(CheckName { group: "site", check: "{n}" }))
  var pool = Pool.new(Room.new(Set.of(owners), owners.size, 1024))
  var round = List<ActiveTurn>()
  var outcomes = List<(Text, Outcome)>()
  for n, program in programs {
    check = Check {
      command: [program],
      interval: Span { duration: 1m },
      timeout: Span { duration: 5s },
      retries,
      retry_after: Span { duration: 10s },
    }

    round.push(ActiveTurn { turn: ledger.begin("site", Moment.epoch()), name: "{n}", check })
    if round.size == batch_size { pool.start(replace(edit round, [])) }
  }

  pool.start(take round)
  meanwhile(edit pool)
  while pool.size() > 0 {
    time = max(pool.time_to_retry(), 0s)
    _ = tasks.race(() => pool.wait_for_exit(), () => tasks.sleep(time))
    pool.start_retries()
    while pool.next_ended() is some(ended) {
      outcome = outcome_of(ended.result.status)
      outcomes.push((ended.active.check.command[0], outcome))
      if ended.needs_retry() {
        pool.retry_later(take ended)
      } else {
        ledger.finish(take ended.active.turn, outcome)
      }
    }
  }

  pool.close()
  outcomes
}

test "each check ends once, and one that hangs holds up no other" {
  expect run_round(["late", "broken", "silent"], _ => {})
    == [("silent", :good), ("broken", :failed), ("late", :timed_out)]
  expect Exec.signals == [:kill]
}

test "a process that can't be started is a failure" {
  expect run_round(["missing"], _ => {}) == [("missing", :failed)]
}

test "a round of several batches runs all at once" {
  began = Clock.monotonic()
  expect run_round(List.filled(50, "late"), _ => {}) == List.filled(50, ("late", :timed_out))
  expect 5s <= Clock.monotonic() - began < 6s
}

test "timeouts hold while the runner is busy" {
  expect run_round(["late", "silent"], pool => { _ = pool.watch_during(() => tasks.sleep(1m)) })
    == [("silent", :good), ("late", :timed_out)]
}

test "a check that overran while the runner was suspended isn't good" {
  expect run_round(["late"], _ => { _ = tasks.sleep(1m) }) == [("late", :timed_out)]
}

test "abandoning the checks leaves alone one that has already exited" {
  outcomes = run_round(["late", "silent"], pool => {
    pool.wait_for_exit()
    pool.abandon_all()
  })

  expect outcomes == [("silent", :good), ("late", :abandoned)]
}

test "a failure is tried again after each wait, and a success or a timeout isn't" {
  began = Clock.monotonic()
  expect run_round(["late", "broken", "silent"], _ => {}, retries: 2) == [
    ("silent", :good),
    ("broken", :failed),
    ("late", :timed_out),
    ("broken", :failed),
    ("broken", :failed),
  ]
  expect 23s <= Clock.monotonic() - began < 24s
}

test "a process that can't be started is tried again" {
  expect run_round(["missing"], _ => {}, retries: 5) == List.filled(6, ("missing", :failed))
}

test "the retries of several batches run all at once" {
  began = Clock.monotonic()
  expect run_round(List.filled(50, "broken"), _ => {}, retries: 1)
    == List.filled(100, ("broken", :failed))
  expect 12s <= Clock.monotonic() - began < 13s
}

// Each of these alerts is named after the program that it runs, with a timeout of 5 s.
fn send_each(programs: [Text], meanwhile: fn(edit Pool)) -> List<(Text, Outcome)> {
  names = programs.map(program => AlertName { group: "site", alert: program })
  owners = Set.of(names.map(name => Owner.notify(name)))
  var pool = Pool.new(Room.new(owners, owners.size, 64 + 4 * programs.size))
  pool.send(names.map(name => {
    variables = [exec.Variable { name: "WHO", value: name.alert }]
    (name, Command { words: [name.alert], timeout: 5s, variables })
  }))

  meanwhile(edit pool)
  var outcomes = List<(Text, Outcome)>()
  while not pool.is_empty() {
    pool.wait_for_exit()
    while pool.next_sent() is some((name, result)) {
      outcomes.push((name.alert, outcome_of(result.status)))
    }
  }

  had_events = not pool.processes.exits.is_empty()
  pool.close()
  expect not had_events
  outcomes
}

test "each notify ends once with no event, and one that hangs holds up no other" {
  expect send_each(["late", "broken", "missing", "silent"], _ => {})
    == [("missing", :failed), ("silent", :good), ("broken", :failed), ("late", :timed_out)]
  expect Exec.signals == [:kill]
  expect Exec.start_settings.map(start => start.env[0].value)
    == ["late", "broken", "missing", "silent"]
}

test "abandoning kills a notify too" {
  expect send_each(["late"], pool => pool.abandon_all()) == [("late", :abandoned)]
}
