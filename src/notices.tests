fn notice(kind: Kind, is_delivered: Bool) -> Notice {
  Notice {
    kind,
    time: Moment.epoch(),
    long: :unbounded,
    short: :rate(2.5),
    remaining: -3,
    is_delivered,
  }
}

// The kinds of notice that these judgings make, if each is delivered at once.
fn kinds(states: [State]) -> List<Kind> {
  name = AlertName { group: "login", alert: "page" }
  var notices = Notices.new(), made = List<Kind>()
  for state in states {
    kind = kind_after(notices.last(name), state) else continue
    notices.add(name, notice(kind, false))
    notices.mark_delivered(name)
    made.push(kind)
  }

  made
}

test "an outage makes one firing notice and one resolved one, and a gap in the data makes none" {
  expect kinds([:ok, :no_data, :ok]).is_empty()
  expect kinds([:firing, :firing, :no_data, :firing, :no_data]) == [:firing]
  expect kinds([:ok, :firing, :no_data, :ok, :ok, :firing]) == [:firing, :resolved, :firing]
}

test "no notice is made while the last one is undelivered" {
  expect kind_after(notice(each(Kind.all), false), each(State.all)) is none
}

test "alerts whose names run together have notices of their own" {
  var notices = Notices.new()
  notices.add(AlertName { group: "a/b", alert: "c" }, notice(:firing, false))
  expect notices.last(AlertName { group: "a", alert: "b/c" }) is none
  expect notices.last(AlertName { group: "a/b", alert: "d" }) is none
  expect notices.last(AlertName { group: "d", alert: "c" }) is none
}
