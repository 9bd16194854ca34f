// Keeps each alert's last notice, and decides when it gets a new one. It uses no ports, so its
// rules can be proved.
import json { Json }
import ./alert { State }
import ./budget { Burn }
import ./plan { AlertName }

pub type Kind = firing | resolved

// Its figures are from when it was made, however late it's delivered.
pub data Notice {
  kind: Kind,
  time: Moment,
  long: Burn,
  short: Burn,
  remaining: Int,
  is_delivered: Bool,
}

// Whether a notice of this kind may follow the alert's last one.
pub spec fn may_follow(last: Notice?, kind: Kind) -> Bool {
  if last is some(notice) { notice.is_delivered and notice.kind != kind } else { kind is :firing }
}

// Returns the kind of notice that a judging makes, if any.
pub fn kind_after(last: Notice?, state: State) -> Kind? {
  claim (result == :firing) == (state is :firing and may_follow(last, :firing))
  claim (result == :resolved) == (state is :ok and may_follow(last, :resolved))

  if last is some(notice) and not notice.is_delivered { return none }
  was_firing = last?.kind == :firing
  match state {
    :firing => if was_firing { none } else { :firing }
    :ok => if was_firing { :resolved } else { none }
    :no_data => none
  }
}

// Notices are kept by name, so they outlast a change to the alert's settings.
pub type Notices { groups: Map<Text, Map<Text, Notice>> }
  // Notices alternate, and none is changed or dropped until it has been delivered.
  claim every method {
    every name: AlertName { is_step((old self).last(name), @last(name)) }
  }

pub Notices is Json { is_saved = true }

// Whether an alert's last notice has stayed, been delivered, or been followed in its turn.
pub spec fn is_step(before: Notice?, after: Notice?) -> Bool {
  notice = after else return before is none
  before == notice
    or (before is some(sent) and notice == Notice { ..sent, is_delivered: true })
    or may_follow(before, notice.kind)
}

pub fn Notices.new() -> Notices { Notices { groups: Map() } }

pub fn Notices.last(self, name: AlertName) -> Notice? {
  alerts = try @groups.get(name.group)
  alerts.get(name.alert)
}

pub fn Notices.add(edit self, name: AlertName, notice: Notice) {
  proved require may_follow(@last(name), notice.kind)
  claim @last(name) == notice
  claim every other: AlertName { other == name or @last(other) == (old self).last(other) }

  edit alerts = @groups.get_or_insert(name.group, Map())
  alerts[name.alert] = notice
}

pub fn Notices.mark_delivered(edit self, name: AlertName) {
  claim (old self).last(name) is some(sent) and @last(name) == Notice { ..sent, is_delivered: true }
  claim every other: AlertName { other == name or @last(other) == (old self).last(other) }

  @groups[name.group][name.alert].is_delivered = true
}
