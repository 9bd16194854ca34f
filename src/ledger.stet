// Files each check's event in the window where the check started. It uses no ports, so its rules
// can be proved.
import json { Json }

// Every outcome but `good` is a bad event.
pub type Outcome = good | failed | timed_out | abandoned

// The checks of one group that started in one window. Each is in exactly one of these counts.
pub data Tally {
  running: u32 = 0,
  good: u32 = 0,
  failed: u32 = 0,
  timed_out: u32 = 0,
  abandoned: u32 = 0,
}

pub Tally is Json

pub fn Tally.bad(self) -> Int { Int(@failed) + @timed_out + @abandoned }

// Makes one bad event of each check that a dead runner left running.
fn Tally.abandon_running(edit self) {
  claim @running == 0 and @good == old @good and @bad() == old @bad() + old @running

  @abandoned += @running
  @running = 0
}

// One window's tallies, by group.
pub type Tallies = Map<Text, Tally>

pub fn has_running(tallies: Tallies) -> Bool {
  claim result == any _, tally in tallies { tally.running > 0 }

  tallies.any((_, tally) => tally.running > 0)
}

// One group's tallies, by the start of their window.
pub type Windows = Map<Moment, Tally>

pub type WindowLength = Duration where it > 0s

// One turn of a check, with all of its tries, while it's counted as running. It can't be copied or
// dropped, so it ends exactly once.
pub unique type Turn { pub readonly group: Text, pub readonly started: Moment } must finish

// Only the windows from `loaded_from` on are sure to be in memory.
pub type Ledger {
  pub readonly length: WindowLength,
  pub readonly loaded_from: Moment,
  groups: Map<Text, Windows> = Map(),
}

pub fn Ledger.new(length: WindowLength, loaded_from: Moment) -> Ledger {
  Ledger { length, loaded_from }
}

// Returns the start of the window that a moment is in.
pub fn Ledger.window_of(self, moment: Moment) -> Moment {
  claim result <= moment and moment - result < @length

  // Before 1970, a long enough window would start earlier than the first Moment.
  claim if moment >= Moment.epoch() { result.micros() % @length.micros() == 0 }

  moment.round_down(@length)
}

pub fn Ledger.tally(self, group: Str, window: Moment) -> Tally {
  windows = @groups.get(group) else return Tally {}
  windows.get(window) else Tally {}
}

// Whether two ledgers agree on everything but one group's tally in one window.
spec fn differ_only_at(a: Ledger, b: Ledger, group: Str, window: Moment) -> Bool {
  a.length == b.length and a.loaded_from == b.loaded_from and every name: Text, start: Moment {
    (name == group and start == window) or a.tally(name, start) == b.tally(name, start)
  }
}

// Replaces a tally, as with one that was saved.
pub fn Ledger.set(edit self, group: Str, window: Moment, tally: Tally) {
  claim @tally(group, window) == tally and differ_only_at(self, old self, group, window)

  edit windows = @groups.get_or_insert(group, Map())
  windows[window] = tally
}

// What the checks that a file has as running count as. They're `abandoned` if their runner is dead.
pub type Unfinished = running | abandoned

spec fn is_loaded_as(saved: Tally, loaded: Tally, unfinished: Unfinished) -> Bool {
  if unfinished is :running { return loaded == saved }
  loaded.running == 0 and loaded.good == saved.good and loaded.bad() == saved.bad() + saved.running
}

// Whether this window has each group's counts from a file.
pub spec fn Ledger.has_loaded(
  self,
  window: Moment,
  saved: Tallies,
  unfinished: Unfinished,
) -> Bool {
  every group, tally in saved { is_loaded_as(tally, @tally(group, window), unfinished) }
}

// Whether two ledgers agree on everything outside one window.
pub spec fn Ledger.differs_only_in(self, other: Ledger, window: Moment) -> Bool {
  @length == other.length
    and @loaded_from == other.loaded_from
    and every group: Text, start: Moment {
      start == window or @tally(group, start) == other.tally(group, start)
    }
}

// Takes a window's tallies from its file.
pub fn Ledger.load(edit self, window: Moment, saved: Tallies, unfinished: Unfinished) {
  claim @has_loaded(window, saved, unfinished) and @differs_only_in(old self, window)

  for group, found in saved {
    var tally = copy found
    if unfinished is :abandoned { tally.abandon_running() }
    @set(group, window, tally)
  }
}

// Whether all that has changed is this group's running checks in the window of `started`.
pub spec fn changes_running(
  before: Ledger,
  after: Ledger,
  group: Str,
  started: Moment,
  change: Int,
) -> Bool {
  window = before.window_of(started)
  was = before.tally(group, window)
  now = after.tally(group, window)
  now.running == was.running + change
    and now == Tally { ..was, running: now.running }
    and differ_only_at(after, before, group, window)
}

// Whether all that has changed is that one of this group's running checks, in the window of
// `started`, has become an event with this outcome.
pub spec fn adds_event(
  before: Ledger,
  after: Ledger,
  group: Str,
  started: Moment,
  outcome: Outcome,
) -> Bool {
  window = before.window_of(started)
  was = before.tally(group, window)
  now = after.tally(group, window)
  now.running == was.running - 1
    and now.good == was.good + Int(outcome is :good)
    and now.failed == was.failed + Int(outcome is :failed)
    and now.timed_out == was.timed_out + Int(outcome is :timed_out)
    and now.abandoned == was.abandoned + Int(outcome is :abandoned)
    and now.bad() == was.bad() + Int(outcome is not :good)
    and differ_only_at(after, before, group, window)
}

// Counts a check as running.
pub fn Ledger.begin(edit self, group: Str, started: Moment) -> Turn {
  claim result.group == group and result.started == started
  claim changes_running(old self, self, group, started, 1)

  start = @window_of(started)
  var tally = @tally(group, start)
  tally.running += 1
  @set(group, start, tally)
  Turn { group, started }
}

// Turns a running check into one event. It isn't told the time, so the end can't choose the window.
pub fn Ledger.finish(edit self, take turn: Turn, outcome: Outcome) {
  claim adds_event(old self, self, old turn.group, old turn.started, outcome)

  Turn { group, started } = take turn
  start = @window_of(started)
  var tally = @tally(group, start)
  tally.running -= 1
  match outcome {
    :good => tally.good += 1
    :failed => tally.failed += 1
    :timed_out => tally.timed_out += 1
    :abandoned => tally.abandoned += 1
  }

  @set(group, start, tally)
}

// Takes back a turn whose first try was never started, so that it gives no event.
pub fn Ledger.withdraw(edit self, take turn: Turn) {
  claim changes_running(old self, self, old turn.group, old turn.started, -1)

  Turn { group, started } = take turn
  start = @window_of(started)
  var tally = @tally(group, start)
  tally.running -= 1
  @set(group, start, tally)

  // Otherwise the group would be listed in a window where it started nothing.
  if tally == Tally {} { @groups[group].swap_remove(start) }
}

// Whether these are the ledger's tallies in this window. A group that's left out has no checks.
pub spec fn Ledger.has_tallies(self, window: Moment, tallies: Tallies) -> Bool {
  every group: Text { @tally(group, window) == (tallies.get(group) else Tally {}) }
}

// Returns the tally of each group that has one in this window.
pub fn Ledger.tallies_in(self, window: Moment) -> Tallies {
  claim @has_tallies(window, result)

  var tallies = Map<Text, Tally>()
  for group, windows in @groups {
    if windows.get(window) is some(tally) { tallies[group] = tally }
  }

  tallies
}

// Notes that every saved window from `from` on has been set.
pub fn Ledger.mark_loaded(edit self, from: Moment) { @loaded_from = min(@loaded_from, from) }

// Drops the earlier windows, to free their memory. It stops at one that has a running check.
pub fn Ledger.forget_before(edit self, from: Moment) {
  claim old @loaded_from <= @loaded_from <= max(old @loaded_from, from)
  claim every group: Text, window: Moment {
    if window >= @loaded_from { @tally(group, window) == (old self).tally(group, window) }
  }

  claim every group: Text, window: Moment {
    if window >= old @loaded_from and (old self).tally(group, window).running > 0 {
      window >= @loaded_from
    }
  }

  first = min(from, @oldest_running() else from)
  if first <= @loaded_from { return }
  for _, edit windows in @groups { windows.retain((window, _) => window >= first) }
  @loaded_from = first
}

fn Ledger.oldest_running(self) -> Moment? {
  claim every group: Text, window: Moment {
    if @tally(group, window).running > 0 { result is some(oldest) and oldest <= window }
  }

  var oldest: Moment? = none
  for _, windows in @groups {
    if oldest_running_in(windows) is some(window) { oldest = min(window, oldest else window) }
  }

  oldest
}

fn oldest_running_in(windows: Windows) -> Moment? {
  claim every window, tally in windows {
    if tally.running > 0 { result is some(oldest) and oldest <= window }
  }

  windows.filter_map((window, tally) => if tally.running > 0 { window } else { none }).min()
}

// Returns the windows in which a group has a tally, oldest first.
pub fn Ledger.windows(self, group: Str) -> List<Moment> {
  windows = @groups.get(group) else return []
  windows.keys().sorted()
}

// One group's checks over several windows.
pub data Totals { good: Size = 0, bad: Size = 0, running: Size = 0 }

// Whether any part of a window is in the `span` that ends at `now`.
pub fn Ledger.is_recent(self, window: Moment, span: Duration, now: Moment) -> Bool {
  window <= now and now - window < span + @length
}

// Whether every window of the `span` that ends at `now` is in memory.
pub spec fn Ledger.covers(self, span: Duration, now: Moment) -> Bool {
  every window: Moment {
    if @is_recent(window, span, now) { window >= @loaded_from }
  }
}

// Adding up whole windows never leaves out a check that started in the span, and never reaches back
// further than one more window.
pub proof fn span_is_covered(ledger: Ledger, started: Moment, span: Duration, now: Moment) {
  require Moment.epoch() <= started <= now and span >= 0s

  claim if now - started <= span { ledger.is_recent(ledger.window_of(started), span, now) }
  claim if ledger.is_recent(ledger.window_of(started), span, now) {
    now - started < span + ledger.length
  }
}

// Adds up a group's checks in the windows that the `span` before `now` touches.
pub fn Ledger.totals(self, group: Str, span: Duration, now: Moment) -> Totals {
  claim if @groups.get(group) is some(windows) {
    result.good == windows.entry_list()
        .sum(e => if @is_recent(e.key, span, now) { Int(e.value.good) } else { 0 })
      and result.bad == windows.entry_list()
        .sum(e => if @is_recent(e.key, span, now) { e.value.bad() } else { 0 })
  } else {
    result == Totals {}
  }

  var totals = Totals {}
  tallies = @groups.get(group) else return totals
  for window, tally in tallies {
    if not @is_recent(window, span, now) { continue }
    totals.good += tally.good
    totals.bad += tally.bad()
    totals.running += tally.running
  }

  totals
}

// Two checks leave the same windows whichever of them ends first.
pub fn exits_commute(
  ledger: Ledger,
  first: (Text, Moment, Outcome),
  second: (Text, Moment, Outcome),
) -> ProofOnly<Bool> {
  claim result

  var forward = copy ledger, backward = copy ledger
  a = forward.begin(first.0, first.1)
  b = forward.begin(second.0, second.1)
  forward.finish(take a, first.2)
  forward.finish(take b, second.2)

  c = backward.begin(first.0, first.1)
  d = backward.begin(second.0, second.1)
  backward.finish(take d, second.2)
  backward.finish(take c, first.2)

  proof_only(
    every group: Text,
    window: Moment {
      forward.tally(group, window) == backward.tally(group, window)
    },
  )
}
