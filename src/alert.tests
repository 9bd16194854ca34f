import ./ledger { Tally }
import ./plan { Span }

// Each span is given as its good and bad events.
fn state(
  objective: Objective,
  threshold: Threshold,
  long: (Size, Size),
  short: (Size, Size),
) -> State {
  Reading.of(
    objective,
    threshold,
    Totals { good: long.0, bad: long.1 },
    Totals { good: short.0, bad: short.1 },
  ).state
}

test "an alert fires only if both rates are above its threshold" {
  expect state(99, 10, (80, 20), (5, 5)) == :firing
  expect state(99, 10, (95, 5), (5, 5)) == :ok
  expect state(99, 10, (80, 20), (10, 0)) == :ok
}

test "a rate that equals the threshold isn't above it, and one that's a hair over is" {
  expect state(99, 10, (90, 10), (5, 5)) == :ok and state(99, 10, (50, 50), (9, 1)) == :ok
  expect state(99, 10, (8_999_999, 1_000_000), (5, 5)) == :firing
  expect state(99, 10, (9_000_001, 1_000_000), (5, 5)) == :ok
}

test "inf is above every threshold" {
  expect state(100, 1_000_000, (999, 1), (9, 1)) == :firing
  expect state(100, 0.01, (999, 1), (10, 0)) == :ok
}

test "an alert has no data unless its short span has an event, which a running check isn't" {
  expect state(99, 10, (0, 50), (0, 0)) == :no_data
  expect Reading.of(99, 10, Totals { running: 3 }, Totals { running: 3 }).state == :no_data
}

test "each span has the windows that it touches, and none from the future" {
  var ledger = Ledger.new(1m, Moment.epoch())
  for minute, tally in [
    Tally { good: 90 },
    Tally { good: 6 },
    Tally { failed: 3 },
    Tally { good: 1 },
    Tally { good: 90 },
  ] {
    ledger.set("login", Moment.from_seconds(minute * 60), tally)
  }

  alert = Alert { burn: 2.99, long: Span { duration: 2m }, short: Span { duration: 1m } }
  expect read(ledger, "login", 90, alert, Moment.from_seconds(200))
    == Reading { state: :firing, long: :rate(3), short: :rate(7.5) }
}
