// The runner's alerts: when each is judged, and what then has to be logged and sent.
import logging
import ./alert
import ./ledger { Attempt }
import ./notices { AlertName, Notice }
import ./plan { Alert, Group, Plan }
import ./pool { Pool, Round }
import ./report { Standing }
import ./store { Store }

pub type Pager {
  // The rounds that have started and haven't been judged, in the groups that have alerts.
  rounds: Set<Round> = Set(),
  // The new notices, which are logged once they're saved.
  unlogged: List<(AlertName, Notice)> = [],
}

pub fn Pager.new() -> Pager { Pager {} }

// Notes that a check has started, so that its group is judged when its round ends.
pub fn Pager.expect_end_of(edit self, plan: Plan, attempt: Attempt) {
  if not plan.groups[attempt.group].alerts.is_empty() { @rounds.add(Round.of(attempt)) }
}

// Returns the groups that have a round whose checks have all ended since the last call.
pub fn Pager.take_ended(edit self, pool: Pool) -> Set<Text> {
  var groups = Set<Text>()
  if @rounds.is_empty() { return groups }

  running = pool.running_rounds()
  for round in @rounds {
    if not running.has(round) { groups.add(round.group) }
  }

  @rounds.retain(round => running.has(round))
  groups
}

pub fn Pager.judge(edit self, edit store: Store, plan: Plan, groups: Set<Text>, now: Moment) {
  proved require plan.is_covered_by(store.ledger, now)
  proved require plan.has_alerts_covered_by(store.ledger, now)

  for group_name, group in plan.groups {
    if not groups.has(group_name) { continue }
    for alert_name, settings in group.alerts {
      name = AlertName { group: group_name, alert: alert_name }
      @judge_alert(edit store, name, group, settings, now)
    }
  }
}

fn Pager.judge_alert(
  edit self,
  edit store: Store,
  name: AlertName,
  group: Group,
  settings: Alert,
  now: Moment,
) {
  proved require store.ledger.covers(group.period.duration, now)
  proved require store.ledger.covers(group.burn_period.duration, now)
  proved require store.ledger.covers(settings.long.duration, now)

  reading = alert.read(store.ledger, name.group, group.objective, settings, now)
  if notices.kind_after(store.notices.last(name), reading.state) is some(kind) {
    notice = Notice {
      kind,
      time: now,
      long: reading.long,
      short: reading.short,
      remaining: Standing.of(store.ledger, name.group, group, now).budget.remaining,
      is_delivered: false,
    }

    store.add_notice(name, notice)
    @unlogged.push((name, notice))
  }

  if store.notices.last(name) is some(last) and not last.is_delivered and settings.notify is none {
    store.mark_delivered(name)
  }
}

// Call this only once the notices are saved, so that a crash can't make the log repeat one.
pub fn Pager.log_notices(edit self) {
  for (name, notice) in replace(edit @unlogged, []) {
    logging.log(
      if notice.kind is :firing { :warn } else { :info },
      "alert {notice.kind}",
      fields: [
        ("group", "{name.group}"),
        ("alert", "{name.alert}"),
        ("time", "{notice.time}"),
        ("long", "{notice.long}"),
        ("short", "{notice.short}"),
      ],
      numbers: [("remaining", notice.remaining)],
    )
  }
}
