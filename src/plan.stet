// The operator's file of groups, checks and alerts.
import json { Json }
import time
import ./budget { Objective, Rate }
import ./ledger { Ledger }

// A length of time as the operator writes it, such as "90s" or "30d".
pub data Span { duration: Duration } where duration > 0s

pub Span is Shown {
  fn text(self) -> Text { time.format_duration(@duration) }
}

pub Span is FromText {
  misfit = "must be a time above zero, such as 10s, 5m or 30d"

  fn read(text: Str) -> Span? {
    duration = try time.parse_duration(text)
    if duration > 0s { Span { duration } } else { none }
  }
}

// A program and its arguments.
pub type Words = List<Text> where not it.is_empty(), "must name a program"

pub type Retries = Int where 0 <= it <= 5

pub data Check {
  command: Words,
  interval: Span,
  timeout: Span,
  retries: Retries = 0,
  retry_after: Span = Span { duration: 1s },
}

// The longest that one turn of a check can take, with all of its tries and waits. That may be more
// than a Duration holds.
fn Check.longest_micros(self) -> i128 {
  i128(@timeout.duration.micros()) * (@retries + 1)
    + i128(@retry_after.duration.micros()) * @retries
}

// Whether a span is longer than from the start of one turn to the end of the next.
fn Check.fits_in(self, span: Span) -> Bool {
  @interval.duration.micros() + @longest_micros() < span.duration.micros()
}

// How many of a check's turns can be under way together.
fn Check.turns_together(self, rounds: Int?) -> i128 {
  // No later turn starts before the first is sure to have ended, unless the rounds have run out.
  claim result * @interval.duration.micros() > @longest_micros() or rounds == result
  claim (result - 1) * @interval.duration.micros() <= @longest_micros()
  claim if rounds is some(count) { result <= count }

  most = 1 + @longest_micros() / @interval.duration.micros()
  if rounds is some(count) { min(most, i128(count)) } else { most }
}

pub type Threshold = Rate where it > 0, "must be above 0"

pub data Alert {
  burn: Threshold,
  long: Span,
  short: Span,
  notify: Words? = none,
  timeout: Span = Span { duration: 30s },
} where short.duration <= long.duration, "short must be no longer than long"

pub Alert is Json { null_is_none = false }

pub data Group {
  objective: Objective,
  period: Span = Span { duration: 720h },
  burn_period: Span = Span { duration: 1h },
  checks: Map<Text, Check>,
  alerts: Map<Text, Alert> = Map(),
}
  where not checks.is_empty(), "must have a check",
    // Events are filed by start time, so one could otherwise leave the span before the next is in.
    alerts.all((_, alert) => checks.all((_, check) => check.fits_in(alert.short))),
    "each alert's short must be longer than each check's interval plus its longest time, with its retries and waits"

// A turn's event stays in every short span of its group until the check's next turn has had time to
// end. So a check that keeps failing never leaves a span with only the others' successes.
pub proof fn event_outlasts_next_turn(group: Group, ledger: Ledger, started: Moment, now: Moment) {
  require Moment.epoch() <= started <= now

  claim every _, alert in group.alerts {
    every _, check in group.checks {
      tries = check.timeout.duration.micros() * (check.retries + 1)
      waits = check.retry_after.duration.micros() * check.retries
      if (now - started).micros() <= check.interval.duration.micros() + tries + waits {
        ledger.is_recent(ledger.window_of(started), alert.short.duration, now)
      }
    }
  }
}

pub data Plan { window: Span = Span { duration: 5m }, groups: Map<Text, Group> }
  where not groups.is_empty(), "must have a group"

pub Plan is Json

// It's strict, since a misspelled field would quietly change a budget, and a repeated name would
// drop a check.
pub fn parse(text: [u8]) -> Plan { json.decode_strict<Plan>(text) }

// A check's or an alert's name is only unique within its group.
pub data CheckName { group: Text, check: Text }
pub data AlertName { group: Text, alert: Text }

pub fn Plan.check_names(self) -> List<CheckName> {
  @groups.entry_list()
    .flat_map(group => group.value.checks.map((check, _) => CheckName { group: group.key, check }))
}

// How many turns can be under way together, over all of the checks.
pub fn Plan.turns_together(self, rounds: Int?) -> i128 {
  @groups.values().sum(group => group.checks.values().sum(check => check.turns_together(rounds)))
}

// The alerts that have a `notify`.
pub fn Plan.notifying_alerts(self) -> List<AlertName> {
  @groups.entry_list().flat_map(group => group.value.alerts.filter_map((name, alert) => {
    if alert.notify is none { none } else { AlertName { group: group.key, alert: name } }
  }))
}

// How far back any group's figures reach.
fn Plan.longest_period(self) -> Duration {
  claim every _, group in @groups {
    group.period.duration <= result and group.burn_period.duration <= result
  }

  var longest = 0s
  for _, group in @groups {
    longest = max(longest, max(group.period.duration, group.burn_period.duration))
  }

  longest
}

// Whether a ledger has every window of every group's period and burn period.
pub spec fn Plan.is_covered_by(self, ledger: Ledger, now: Moment) -> Bool {
  every _, group in @groups {
    ledger.covers(group.period.duration, now) and ledger.covers(group.burn_period.duration, now)
  }
}

// No earlier window counts toward any group's figures.
pub fn Plan.horizon(self, now: Moment) -> Moment {
  claim every ledger: Ledger {
    if ledger.length == @window.duration and ledger.loaded_from <= result {
      @is_covered_by(ledger, now)
    }
  }

  now - @longest_period() - @window.duration
}

// Whether a ledger has every window of every alert's long span, and so of its short one.
pub spec fn Plan.has_alerts_covered_by(self, ledger: Ledger, now: Moment) -> Bool {
  every _, group in @groups {
    every _, alert in group.alerts { ledger.covers(alert.long.duration, now) }
  }
}

// No earlier window counts toward any group's figures, or toward any alert.
pub fn Plan.horizon_with_alerts(self, now: Moment) -> Moment {
  claim every ledger: Ledger {
    if ledger.length == @window.duration and ledger.loaded_from <= result {
      @is_covered_by(ledger, now) and @has_alerts_covered_by(ledger, now)
    }
  }

  min(@horizon(now), now - @longest_alert() - @window.duration)
}

fn Plan.longest_alert(self) -> Duration {
  claim every _, group in @groups {
    every _, alert in group.alerts { alert.long.duration <= result }
  }

  var longest = 0s
  for _, group in @groups {
    for _, alert in group.alerts { longest = max(longest, alert.long.duration) }
  }

  longest
}
