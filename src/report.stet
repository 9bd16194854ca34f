// What the operator is told about each group.
import logging
import time
import unicode
import ./alert { Reading, State }
import ./budget { Budget, Burn }
import ./ledger { Ledger, Totals }
import ./notices { Notice, Notices }
import ./plan { AlertName, Group, Plan }

pub data Standing { period: Totals, budget: Budget, burn: Burn }

pub fn Standing.of(ledger: Ledger, name: Str, group: Group, now: Moment) -> Standing {
  proved require ledger.covers(group.period.duration, now)
  proved require ledger.covers(group.burn_period.duration, now)
  claim result.period == ledger.totals(name, group.period.duration, now)
  claim result.budget == Budget.of(group.objective, result.period)
  claim result.budget.remaining == result.budget.allowance - result.period.bad
  claim result.burn
    == Burn.of(group.objective, ledger.totals(name, group.burn_period.duration, now))

  period = ledger.totals(name, group.period.duration, now)
  recent = ledger.totals(name, group.burn_period.duration, now)
  Standing {
    period,
    budget: Budget.of(group.objective, period),
    burn: Burn.of(group.objective, recent),
  }
}

// The first `labels` columns are aligned left, and the figures after them right.
fn format(rows: [List<Text>], labels: Size) -> Text {
  alignments = List.filled_by(rows[0].size, column => if column < labels {
    unicode.Align.left
  } else {
    :right
  })

  unicode.format_table(rows, alignments)
}

// A table with a row for each group.
pub fn budgets(plan: Plan, ledger: Ledger, now: Moment) -> Text {
  proved require plan.is_covered_by(ledger, now)

  var rows: List<List<Text>> = [
    ["group", "objective", "good", "bad", "running", "allowance", "remaining", "burn"],
  ]
  for name, group in plan.groups {
    Standing { period, budget, burn } = Standing.of(ledger, name, group, now)
    objective = "{group.objective.text().without_trailing_zeros()}%"
    rows.push([
      name,
      objective,
      "{period.good}",
      "{period.bad}",
      "{period.running}",
      "{budget.allowance}",
      "{budget.remaining}",
      "{burn}",
    ])
  }

  format(rows, 1)
}

// A table with a row for each window of each group's period in which it started a check.
pub fn windows(plan: Plan, ledger: Ledger, now: Moment) -> Text {
  proved require plan.is_covered_by(ledger, now)

  var rows: List<List<Text>> = [
    ["group", "window", "good", "failed", "timed-out", "abandoned", "running"],
  ]
  for name, group in plan.groups {
    for window in ledger.windows(name) {
      if not ledger.is_recent(window, group.period.duration, now) { continue }
      tally = ledger.tally(name, window)
      rows.push([
        name,
        "{time.Timestamp.of(window)}",
        "{tally.good}",
        "{tally.failed}",
        "{tally.timed_out}",
        "{tally.abandoned}",
        "{tally.running}",
      ])
    }
  }

  format(rows, 2)
}

// A table with a row for each alert, and the states that it shows.
pub fn alerts(plan: Plan, ledger: Ledger, notices: Notices, now: Moment) -> (Text, List<State>) {
  proved require plan.has_alerts_covered_by(ledger, now)

  var rows: List<List<Text>> = [["group", "alert", "state", "notice", "threshold", "long", "short"]]
  var states = List<State>()
  for group_name, group in plan.groups {
    for name, settings in group.alerts {
      Reading { state, long, short } =
        alert.read(ledger, group_name, group.objective, settings, now)
      notice = notice_label(notices.last(AlertName { group: group_name, alert: name }))
      rows.push([group_name, name, state.label, notice, "{settings.burn}x", "{long}", "{short}"])
      states.push(state)
    }
  }

  (format(rows, 4), states)
}

fn notice_label(last: Notice?) -> Text {
  notice = last else return "-"
  if notice.is_delivered { notice.kind.name } else { "undelivered" }
}

// Logs a line for each group that has events in a window, with its budget as it is now.
pub fn log_summary(plan: Plan, ledger: Ledger, window: Moment, now: Moment) {
  proved require plan.is_covered_by(ledger, now)

  message: LogLine = if now - window >= ledger.length { "window closed" } else { "window so far" }
  for name, group in plan.groups {
    tally = ledger.tally(name, window)
    if tally.good == 0 and tally.bad() == 0 { continue }

    Standing { budget, burn, .. } = Standing.of(ledger, name, group, now)
    logging.log(
      if budget.remaining < 0 { :warn } else { :info },
      message,
      fields: [("group", "{name}"), ("window", "{time.Timestamp.of(window)}"), ("burn", "{burn}")],
      numbers: [
        ("good", Int(tally.good)),
        ("bad", tally.bad()),
        ("allowance", budget.allowance),
        ("remaining", budget.remaining),
      ],
    )
  }
}
