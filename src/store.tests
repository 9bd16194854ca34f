import clock { FakeRandom }
import io
import system { Disks, FakeDisk, FakeLog }
import ./ledger { Tally }
import ./reader { read_ledger }

with Fs, Disk, Disks, FileInfo, FileControl = FakeDisk.new(),
  Random = FakeRandom.new(),
  Log = FakeLog.new()

fn at(seconds: Int) -> Moment { Moment.from_seconds(seconds) }

fn open_store() -> Store {
  var store = Store.open("data", 1m)
  store.load_from(at(0))
  store
}

fn Store.record(edit self, second: Int, outcome: Outcome) {
  @finish(@begin("login", at(second)), outcome)
}

fn saved_tally(second: Int) -> Tally { read_ledger("data", 1m, at(0)).tally("login", at(second)) }

const left_running = `{"length":60,"groups":{"login":{"running":2,"good":1}}}`

test "each window is saved in its own file, and the next run adds to it" {
  for _ in 0..2 {
    var store = open_store()
    store.record(59, :good)
    store.record(60, :timed_out)
    store.save()
  }

  expect io.list_names("data")
    == ["1970-01-01T00:00:00Z.json", "1970-01-01T00:01:00Z.json", "runner.id", "runner.lock"]
  expect saved_tally(0) == Tally { good: 2 } and saved_tally(60) == Tally { timed_out: 2 }
}

test "checks that a dead runner left are abandoned, just once" {
  Fs.files["data/1970-01-01T00:00:00Z.json"] = copy left_running.bytes
  for _ in 0..3 {
    expect saved_tally(0) == Tally { good: 1, abandoned: 2 }
    var store = open_store()
    store.save()
  }

  expect Log.lines.size == 1
}

test "a live runner's checks are read as running, and a second runner is turned away" {
  var store = open_store()
  turn = store.begin("login", at(0))
  store.record(0, :good)
  store.save() catch _ { panic("the disk works") }
  while_running = saved_tally(0) catch _ { panic("the disk works") }
  store.finish(take turn, :good)
  expect while_running == Tally { good: 1, running: 1 }
  expect open_store() fails Problem.in_use
  store.save()
}

test "a damaged window is refused, and so is one of another length" {
  Fs.files["data/1970-01-01T00:00:00Z.json"] = copy left_running.bytes
  expect read_ledger("data", 5m, at(0)) fails Problem.other_length(1m)
  Fs.files["data/1970-01-01T00:00:00Z.json"].truncate(20)
  expect open_store() fails Problem.damaged(_, _)
}

test "whatever length it was saved with, an event is never quietly left out" (
  saved_minutes: u8,
  plan_minutes: u8,
  event_minutes: List<u8>,
  from_minute: u8,
) {
  saved_length = (Int(saved_minutes) + 1) * 1m
  length = (Int(plan_minutes) + 1) * 1m
  from = at(Int(from_minute) * 60)
  events = event_minutes.map(minute => at(Int(minute) * 60))
  save_failures(saved_length, events)

  // Each of these windows ends after `from`.
  is_needed = events.any(event => event.round_down(saved_length) + saved_length > from)
  if length != saved_length and is_needed {
    expect read_ledger("data", length, from) fails Problem.other_length(saved_length)
    expect Store.open("data", length).load_from(from) fails Problem.other_length(saved_length)
  } else {
    ledger = read_ledger("data", length, from)
    expect ledger.windows("login").sum(window => ledger.tally("login", window).bad())
      == events.count(event => event.round_down(saved_length) >= from)
    Store.open("data", length).load_from(from)
  }
}

fn save_failures(length: WindowLength, starts: [Moment]) {
  var store = Store.open("data", length)
  store.load_from(at(0))
  for started in starts { store.finish(store.begin("login", started), :failed) }
  store.save()
}

test "damage to an older window is ignored, and so are other files" {
  for name in ["1970-01-01T00:00:00Z.json", "1970-01-01T01:01:00+01:00.json", "plan.json"] {
    Fs.files["data/{name}"] = []
  }

  expect read_ledger("data", 1m, at(60)).windows("login").is_empty()
}

test "a window is only unloaded once it's saved, and can be loaded again" {
  var store = open_store()
  store.record(0, :good)
  store.record(60, :good)
  store.unload_before(at(60))
  expect store.ledger.windows("login") == [at(0), at(60)]

  store.save()
  store.unload_before(at(60))
  expect store.ledger.windows("login") == [at(60)]

  store.record(60, :failed)
  store.load_from(at(0))
  store.record(0, :failed)
  store.save()
  for second in [0, 60] { expect saved_tally(second) == Tally { good: 1, failed: 1 } }
}

test "unloading stops at a window that has a running check" {
  var store = open_store()
  store.record(0, :good)
  hung = store.begin("search", at(60))
  store.record(120, :good)
  store.save() catch _ { panic("the disk works") }
  store.unload_before(at(180))
  expect store.ledger.windows("login") == [at(120)]

  store.finish(take hung, :timed_out)
  store.save()
  store.unload_before(at(180))
  expect store.ledger.windows("login").is_empty() and store.ledger.windows("search").is_empty()
  expect read_ledger("data", 1m, at(0)).tally("search", at(60)) == Tally { timed_out: 1 }
}

const page = AlertName { group: "login", alert: "page" }

const firing = Notice {
  kind: :firing,
  time: Moment.epoch() + 1_500_001us,
  long: :rate(14.41),
  short: :unbounded,
  remaining: -2,
  is_delivered: false,
}

test "a notice and its delivery are each kept for the next run" {
  for run in 0..2 {
    var store = open_store()
    if run == 0 { store.add_notice(page, firing) } else { store.mark_delivered(page) }
    expect not store.is_saved()
    store.save()
    expect store.is_saved()
    expect read_notices("data").last(page) == Notice { ..firing, is_delivered: run == 1 }
  }

  expect io.read_text("data/notices.json")
    == `{"groups":{"login":{"page":{"kind":"firing",`
      + `"time":"1970-01-01T00:00:01.500001Z","long":{"rate":14.41},"short":"unbounded",`
      + `"remaining":-2,"is_delivered":true}}}}`
      + "\n"
}

test "damaged notices are refused, and never pass for none" {
  text = each("", "\{}", `{"groups":{"login":{"page":{"kind":"firing"}}}}`, `{"groups":{"lo`)
  Fs.files["data/notices.json"] = copy text.bytes
  expect read_notices("data") fails Problem.damaged_notices(_)
  expect open_store() fails Problem.damaged_notices(_)
}

test "notices that can't be saved don't hold back a window, and are tried again" {
  var store = open_store()
  store.add_notice(page, firing)
  store.record(0, :good)
  io.make_folders("data/notices.json")
  expect store.save() fails io.Error { .. }
  expect saved_tally(0) == Tally { good: 1 } and not store.is_saved()

  io.remove("data/notices.json")
  store.save()
  expect read_notices("data").last(page) == firing
}

test "notices aren't written to a folder that has been replaced" {
  var store = open_store()
  store.add_notice(page, firing)
  io.rename("data", "moved")
  io.make_folders("data")
  expect store.save() fails Problem.replaced
  expect io.list_names("data").is_empty()
}
