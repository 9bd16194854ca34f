// Says whether an alert is firing.
import ./budget { Burn, Objective }
import ./ledger { Ledger, Totals }
import ./plan { Alert, Threshold }

pub table State | label: Str {
  no_data       | "no-data"
  firing        | "firing"
  ok            | "ok"
}

pub data Reading { state: State, long: Burn, short: Burn }

// Whether the bad share of these events, with nothing rounded, is over `threshold` times the share
// that the objective allows.
spec fn burns_above(events: Totals, objective: Objective, threshold: Threshold) -> Bool {
  events.bad * 1_000_000 * 100
    > threshold.units * ((events.good + events.bad) * (1_000_000 - objective.units))
}

pub fn Reading.of(
  objective: Objective,
  threshold: Threshold,
  long: Totals,
  short: Totals,
) -> Reading {
  claim result.long == Burn.of(objective, long) and result.short == Burn.of(objective, short)
  claim (result.state is :no_data) == (short.good + short.bad == 0)
  claim (result.state is :firing)
    == (burns_above(long, objective, threshold) and burns_above(short, objective, threshold))

  // An outage that's over pages nobody, and one that's going on is never called ok, unless the
  // threshold is more than a total outage could burn.
  claim if short.bad == 0 { result.state is not :firing }
  claim if long.good == 0 and short.good == 0 and long.bad > 0 and result.state is :ok {
    threshold.units * (1_000_000 - objective.units) >= 1_000_000 * 100
  }

  proof rounding_is_harmless(objective, threshold, long)
  proof rounding_is_harmless(objective, threshold, short)  // Both spans rest on the same fact.
  long_burn = Burn.of(objective, long)
  short_burn = Burn.of(objective, short)
  state: State = if short_burn is :no_events {
    :no_data
  } else if is_above(long_burn, threshold) and is_above(short_burn, threshold) {
    :firing
  } else {
    :ok
  }

  Reading { state, long: long_burn, short: short_burn }
}

fn is_above(burn: Burn, threshold: Threshold) -> Bool {
  match burn {
    :no_events => false
    :rate(rate) => rate > threshold
    :unbounded => true
  }
}

// A rate is rounded up to a threshold's two places, so the rounding never changes the answer.
proof fn rounding_is_harmless(objective: Objective, threshold: Threshold, events: Totals) {
  claim is_above(Burn.of(objective, events), threshold) == burns_above(events, objective, threshold)
}

// Reads one of a group's alerts from the group's events in its two spans.
pub fn read(
  ledger: Ledger,
  group: Str,
  objective: Objective,
  alert: Alert,
  now: Moment,
) -> Reading {
  proved require ledger.covers(alert.long.duration, now)
  claim result == Reading.of(
    objective,
    alert.burn,
    ledger.totals(group, alert.long.duration, now),
    ledger.totals(group, alert.short.duration, now),
  )

  long = ledger.totals(group, alert.long.duration, now)
  short = ledger.totals(group, alert.short.duration, now)
  Reading.of(objective, alert.burn, long, short)
}
