// The runner's alerts: when each is judged, and what then has to be logged and sent.
import exec { Variable }
import logging
import ./alert
import ./launcher { Command }
import ./ledger { Turn }
import ./notices { Notice }
import ./plan { Alert, AlertName, Group, Plan }
import ./pool { Pool, Round, batch_size }
import ./report { Standing }
import ./store { Store }

pub type Pager {
  // The rounds that have started and haven't been judged, in the groups that have alerts.
  rounds: Set<Round> = Set(),
  // The new notices, which are logged once they're saved.
  unlogged: List<(AlertName, Notice)> = [],
  // The notices that a judging found undelivered, which are sent once they're saved.
  due: Map<AlertName, Command> = Map(),
}

pub fn Pager.new() -> Pager { Pager {} }

// Notes that a check has started, so that its group is judged when its round ends.
pub fn Pager.expect_end_of(edit self, plan: Plan, turn: Turn) {
  if not plan.groups[turn.group].alerts.is_empty() { @rounds.add(Round.of(turn)) }
}

// Returns the groups that have a round whose checks have all ended since the last call.
pub fn Pager.take_ended(edit self, pool: Pool) -> Set<Text> {
  claim every group in result {
    any round in old @rounds { round.group == group and not pool.is_running(round) }
  }

  claim every round in old @rounds {
    if pool.is_running(round) {
      @rounds.has(round)
    } else {
      result.has(round.group) and not @rounds.has(round)
    }
  }

  var groups = Set<Text>()
  if @rounds.is_empty() { return groups }

  running = pool.running_rounds()
  for round in @rounds {
    if not running.has(round) { groups.add(round.group) }
  }

  @rounds.retain(round => running.has(round))
  groups
}

// Judges each alert of these groups.
pub fn Pager.judge(
  edit self,
  edit store: Store,
  pool: Pool,
  plan: Plan,
  groups: Set<Text>,
  now: Moment,
) {
  proved require plan.is_covered_by(store.ledger, now)
  proved require plan.has_alerts_covered_by(store.ledger, now)

  for group_name, group in plan.groups {
    if not groups.has(group_name) { continue }
    for alert_name, settings in group.alerts {
      name = AlertName { group: group_name, alert: alert_name }
      if not pool.is_sending(name) { @judge_alert(edit store, name, group, settings, now) }
    }
  }
}

fn Pager.judge_alert(
  edit self,
  edit store: Store,
  name: AlertName,
  group: Group,
  settings: Alert,
  now: Moment,
) {
  proved require store.ledger.covers(group.period.duration, now)
  proved require store.ledger.covers(group.burn_period.duration, now)
  proved require store.ledger.covers(settings.long.duration, now)

  // A notice is made exactly when the alert's state calls for one, with the figures as they are
  // now.
  spec found = alert.read((old store).ledger, name.group, group.objective, settings, now)
  spec wanted = notices.kind_after((old store).notices.last(name), found.state)
  claim (Store.add_notice called) == (wanted is not none)
  claim if wanted is some(kind) {
    store.notices.last(name) == Notice {
      kind,
      time: now,
      long: found.long,
      short: found.short,
      remaining: Standing.of(old store.ledger, name.group, group, now).budget.remaining,
      is_delivered: settings.notify is none,
    }
  }

  // A judging never passes a notice off as delivered, and leaves none waiting that isn't due.
  claim if settings.notify is not none { Store.mark_delivered never called }
  claim if store.notices.last(name) is some(waiting) and not waiting.is_delivered {
    @due.get(name) is some(command) and settings.notify == command.words
  }

  reading = alert.read(store.ledger, name.group, group.objective, settings, now)
  if notices.kind_after(store.notices.last(name), reading.state) is some(kind) {
    notice = Notice {
      kind,
      time: now,
      long: reading.long,
      short: reading.short,
      remaining: Standing.of(store.ledger, name.group, group, now).budget.remaining,
      is_delivered: false,
    }

    store.add_notice(name, notice)
    @unlogged.push((name, notice))
  }

  last = store.notices.last(name) else return
  if last.is_delivered { return }
  words = settings.notify else return store.mark_delivered(name)
  @due[name] = Command {
    words,
    timeout: settings.timeout.duration,
    variables: variables_of(name, last),
  }
}

fn variables_of(name: AlertName, notice: Notice) -> List<Variable> {
  [
    Variable { name: "BUDGET_GROUP", value: name.group },
    Variable { name: "BUDGET_ALERT", value: name.alert },
    Variable { name: "BUDGET_STATE", value: notice.kind.name },
    Variable { name: "BUDGET_TIME", value: "{notice.time}" },
    Variable { name: "BUDGET_LONG", value: "{notice.long}" },
    Variable { name: "BUDGET_SHORT", value: "{notice.short}" },
    Variable { name: "BUDGET_REMAINING", value: "{notice.remaining}" },
  ]
}

pub fn Pager.has_due(self) -> Bool { not @due.is_empty() }

// Sends a batch of the notices that are due.
pub fn Pager.send_due(edit self, edit pool: Pool) {
  due = @due.map((name, command) => (name, command))
  batch = due.first_items(batch_size)
  @due.retain((name, _) => not batch.any(sent => sent.0 == name))
  pool.send(batch)
}

// Call this only once the notices are saved, so that a crash can't make the log repeat one.
pub fn Pager.log_notices(edit self) {
  for (name, notice) in replace(edit @unlogged, []) {
    logging.log(
      if notice.kind is :firing { :warn } else { :info },
      "alert {notice.kind}",
      fields: [
        ("group", "{name.group}"),
        ("alert", "{name.alert}"),
        ("time", "{notice.time}"),
        ("long", "{notice.long}"),
        ("short", "{notice.short}"),
      ],
      numbers: [("remaining", notice.remaining)],
    )
  }
}
