// Keeps the runner's ledger in the data folder. A check's start and its end change the same file,
// which is replaced whole. So after a crash, each check is either running or one event.
import io
import logging
import ./data_folder {
  Problem, SavedWindow, read_notices, read_window, windows_from, write_notices, write_window,
}
import ./ledger { Turn, Ledger, Outcome, WindowLength, has_running }
import ./notices { Notice, Notices }
import ./plan { AlertName }
import ./presence { Presence }

// The folder as its one runner has it.
pub type Store {
  pub readonly ledger: Ledger,
  folder: Path,
  presence: Presence,
  pub readonly unsaved: Set<Moment> = Set(),
  pub readonly notices: Notices,
  pub readonly has_unsaved_notices: Bool = false,
}
  // Any change to a loaded window marks it as unsaved.
  claim every method {
    every group: Text, window: Moment {
      if window >= max(@ledger.loaded_from, old @ledger.loaded_from) and not @unsaved.has(window) {
        @ledger.tally(group, window) == (old @ledger).tally(group, window)
      }
    }
  }

  // It stays marked until it has been written.
  claim every method {
    every window in old @unsaved {
      @unsaved.has(window) or write_window(_, window, _) returned _
    }
  }

  // The same goes for the notices.
  claim every method {
    @has_unsaved_notices
      or (identical(@notices, old @notices)
        and (not old @has_unsaved_notices or write_notices returned _))
  }

  // They're only ever changed by their own rules.
  claim every method {
    every name: AlertName {
      notices.is_step((old @notices).last(name), @notices.last(name))
    }
  }

// A Moment's range ends 2^59 microseconds after 1970. A new store counts as loaded from there on,
// so that every window has yet to be read, whatever the clock says.
const last_moment = Moment.epoch() + (1 << 59) * 1us

pub fn Store.open(folder: Path, length: WindowLength) -> Store {
  // No window passes for loaded until it has been read.
  claim if succeeds {
    every window: Moment { window <= result.ledger.loaded_from }
  }

  claim if succeeds {
    last read_notices returned saved and identical(saved, result.notices)
  }

  presence = Presence.acquire(folder)
  Store { ledger: Ledger.new(length, last_moment), folder, presence, notices: read_notices(folder) }
}

// Reads the windows from `from` on that aren't in memory yet.
pub fn Store.load_from(edit self, from: Moment) {
  claim if succeeds { @ledger.loaded_from <= from }
  claim if succeeds and from < old @ledger.loaded_from {
    last windows_from(old @folder, from, _) returned windows and every window in windows {
      window >= old @ledger.loaded_from or Store.load(_, window) returned _
    }
  }

  claim every group: Text, window: Moment {
    window < old @ledger.loaded_from
      or @ledger.tally(group, window) == (old @ledger).tally(group, window)
  }

  // What's in memory may be newer than its file, and may have checks that really are running.
  claim before Store.load(_, window) { window < old @ledger.loaded_from }

  if @ledger.loaded_from <= from { return }
  for window in windows_from(@folder, from, @ledger.length) {
    if window < @ledger.loaded_from { @load(window) }
  }

  @ledger.mark_loaded(from)
}

// This runner's own checks are all in memory, so any that the file has as running are a dead one's.
fn Store.load(edit self, window: Moment) {
  proved require window < @ledger.loaded_from
  claim before read_window(folder, start, length) {
    folder == old @folder and start == window and length == old @ledger.length
  }

  claim if succeeds {
    last read_window returned saved and @ledger.has_loaded(window, saved.groups, :abandoned)
  }

  claim @ledger.differs_only_in(old @ledger, window)

  tallies = read_window(@folder, window, @ledger.length).groups
  @ledger.load(window, tallies, :abandoned)
  for group, saved in tallies {
    if saved.running == 0 { continue }
    logging.log(
      :warn,
      "checks abandoned by an earlier run",
      [("group", "{group}"), ("window", "{window}")],
      [("count", Int(saved.running))],
    )
    @unsaved.add(window)
  }
}

// Frees the memory of the windows before `from`, unless they're still needed. Their files stay.
pub fn Store.unload_before(edit self, from: Moment) {
  claim every window in old @unsaved {
    window < old @ledger.loaded_from or window >= @ledger.loaded_from
  }

  if not @unsaved.any(window => window < from) { @ledger.forget_before(from) }
}

pub fn Store.begin(edit self, group: Str, started: Moment) -> Turn {
  // Saving a window that wasn't loaded would erase what its file has.
  require @ledger.loaded_from <= @ledger.window_of(started)
  claim result.group == group and result.started == started
  claim ledger.changes_running(old @ledger, @ledger, group, started, 1)

  @unsaved.add(@ledger.window_of(started))
  @ledger.begin(group, started)
}

pub fn Store.finish(edit self, take turn: Turn, outcome: Outcome) {
  claim ledger.adds_event(old @ledger, @ledger, old turn.group, old turn.started, outcome)

  @unsaved.add(@ledger.window_of(turn.started))
  @ledger.finish(take turn, outcome)
}

pub fn Store.withdraw(edit self, take turn: Turn) {
  claim ledger.changes_running(old @ledger, @ledger, old turn.group, old turn.started, -1)

  @unsaved.add(@ledger.window_of(turn.started))
  @ledger.withdraw(take turn)
}

pub fn Store.add_notice(edit self, name: AlertName, notice: Notice) {
  proved require notices.may_follow(@notices.last(name), notice.kind)

  @has_unsaved_notices = true
  @notices.add(name, notice)
}

pub fn Store.mark_delivered(edit self, name: AlertName) {
  @has_unsaved_notices = true
  @notices.mark_delivered(name)
}

pub fn Store.is_saved(self) -> Bool { @unsaved.is_empty() and not @has_unsaved_notices }

// Makes every change durable. After a failure, the next call tries the rest again.
pub fn Store.save(edit self) {
  claim if succeeds { @unsaved.is_empty() and not @has_unsaved_notices }
  claim identical(@ledger, old @ledger) and identical(@notices, old @notices)
  claim before write_notices(folder, saved) {
    folder == old @folder and identical(saved, old @notices)
  }

  claim before write_window(folder, window, saved) {
    folder == old @folder
      and saved.length == old @ledger.length
      and (old @ledger).has_tallies(window, saved.groups)
      and (saved.runner == old @presence.id or not has_running(saved.groups))
  }

  for window in @unsaved.keys() {
    if not @presence.renew(@folder) { fail Problem.replaced }
    groups = @ledger.tallies_in(window)
    runner: Text? = if has_running(groups) { @presence.id } else { none }
    write_window(@folder, window, SavedWindow { length: @ledger.length, groups, runner })

    @unsaved.swap_remove(window)
  }

  // These come last, so that trouble with their file can't cost a check its event.
  if @has_unsaved_notices {
    if not @presence.renew(@folder) { fail Problem.replaced }
    write_notices(@folder, @notices)
    @has_unsaved_notices = false
  }
}
