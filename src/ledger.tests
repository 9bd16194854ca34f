import random

fn at(seconds: Int) -> Moment { Moment.from_seconds(seconds) }

test "a window has its first moment, and not the next one's" {
  ledger = Ledger.new(1m, Moment.epoch())
  expect ledger.window_of(at(60)) == at(60) and ledger.window_of(at(120) - 1us) == at(60)
  expect ledger.window_of(at(-1)) == at(-60)
}

test "a timeout is one bad event where the check started, though a later window has begun" {
  var ledger = Ledger.new(1m, Moment.epoch())
  hung = ledger.begin("login", at(59))
  quick = ledger.begin("login", at(60))
  ledger.finish(take quick, :good)
  ledger.finish(take hung, :timed_out)
  expect ledger.tally("login", at(0)) == Tally { timed_out: 1 }
  expect ledger.tally("login", at(60)) == Tally { good: 1 }
}

table Team {
  login
  search
}

data Started { team: Team, second: u8, outcome: Outcome }

test "however the exits interleave, a window has just the checks that started in it" (
  checks: List<Started>,
  seed: u64,
) {
  var ledger = Ledger.new(100s, Moment.epoch())
  var running = List<(Turn, Outcome)>()
  var rng = random.new(seed)
  for check in checks {
    running.push((ledger.begin(check.team.name, at(check.second)), check.outcome))
    while not running.is_empty() and rng.below(3) == 0 {
      (turn, outcome) = running.swap_remove(rng.below(running.size))
      ledger.finish(take turn, outcome)
    }
  }

  for (turn, outcome) in take running { ledger.finish(take turn, outcome) }

  for team in Team.all {
    for start in [0, 100, 200] {
      here = checks.filter(check => check.team == team and start <= check.second < start + 100)
      expect ledger.tally(team.name, at(start)) == Tally {
        good: u32(here.count(check => check.outcome is :good)),
        failed: u32(here.count(check => check.outcome is :failed)),
        timed_out: u32(here.count(check => check.outcome is :timed_out)),
        abandoned: u32(here.count(check => check.outcome is :abandoned)),
      }
    }
  }
}

test "totals have the group's windows that the span touches, and none from the future" {
  var ledger = Ledger.new(1m, Moment.epoch())
  for second in [0, 60, 120, 180] {
    ledger.finish(ledger.begin("login", at(second)), :failed)
    ledger.finish(ledger.begin("search", at(second)), :good)
  }

  running = ledger.begin("login", at(170))
  expect ledger.totals("login", 1m, at(179)) == Totals { bad: 2, running: 1 }
  expect ledger.totals("login", 2m, at(179)) == Totals { bad: 3, running: 1 }
  expect ledger.totals("search", 1m, at(180)) == Totals { good: 2 }
  expect ledger.totals("search", forever, at(180)) == Totals { good: 4 }
  expect ledger.totals("other", 1h, at(180)) == Totals {}
  ledger.finish(take running, :good)
}
