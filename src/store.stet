// Keeps the ledger in the data folder. A check's start and its end change the same file, which is
// replaced whole. So after a crash, each check is either running or one event.
import io
import logging
import ./data_folder { Problem, SavedWindow }
import ./ledger { Attempt, Ledger, Outcome, Tally, WindowLength, has_running }
import ./notices { AlertName, Notice, Notices }
import ./presence { Presence }

// Reads a window that a runner may be changing, and says whether its running checks are a dead
// one's.
fn read_beside_runner(folder: Path, window: Moment, length: WindowLength) -> (SavedWindow, Bool) {
  claim if succeeds {
    last data_folder.read_window returned saved and identical(saved, result.0)
  }

  // That goes by the runner that saved them, and not by whichever has the folder now.
  claim if succeeds and has_running(result.0.groups) {
    last presence.is_alive(folder, result.0.runner) returned is_alive and result.1 == not is_alive
  }

  var saved = data_folder.read_window(folder, window, length)
  while has_running(saved.groups) and not presence.is_alive(folder, saved.runner) {
    // That runner may have ended its checks since the file was read, or another may have saved it.
    latest = data_folder.read_window(folder, window, length)
    if latest.runner == saved.runner { return (latest, true) }
    saved = latest
  }

  (saved, false)
}

// Reads a window's file into the ledger, and returns the tallies as they were saved. The checks
// that a dead runner left running are abandoned. A runner's own are all in memory, so if
// `is_runner`, any in the file are a dead one's.
fn load_window(
  edit ledger: Ledger,
  folder: Path,
  window: Moment,
  is_runner: Bool,
) -> Map<Text, Tally> {
  claim before data_folder.read_window(path, start, length) {
    path == folder and start == window and length == old ledger.length
  }

  claim if succeeds {
    last data_folder.read_window returned saved and identical(saved.groups, result)
  }

  claim if succeeds {
    is_dead = is_runner or last read_beside_runner returned (_, true)
    every group, saved in result { is_loaded_as(saved, ledger.tally(group, window), is_dead) }
  }

  claim ledger.length == old ledger.length and ledger.loaded_from == old ledger.loaded_from
  claim every group: Text, other: Moment {
    other == window or ledger.tally(group, other) == (old ledger).tally(group, other)
  }

  (saved, is_dead) = if is_runner {
    (data_folder.read_window(folder, window, ledger.length), true)
  } else {
    read_beside_runner(folder, window, ledger.length)
  }

  for group, found in saved.groups {
    invariant every name, was in saved.groups {
      _rest.has(name) or is_loaded_as(was, ledger.tally(name, window), is_dead)
    }

    var tally = copy found
    if is_dead { tally.abandon_running() }
    ledger.set(group, window, tally)
  }

  saved.groups
}

spec fn is_loaded_as(saved: Tally, loaded: Tally, is_dead: Bool) -> Bool {
  if not is_dead { return loaded == saved }
  loaded.running == 0 and loaded.good == saved.good and loaded.bad() == saved.bad() + saved.running
}

// Whether `load_window` has read each window from `from` on, and before `until`, that has a file.
spec fn has_read_all(from: Moment, until: Moment?) -> Bool {
  last data_folder.list_windows returned windows and every window in windows {
    window < from
      or (until is some(end) and window >= end)
      or load_window(_, _, window, _) returned _
  }
}

// Reads the windows from `from` on, and changes no file. The checks that a dead runner left will
// never end, so they're read as the next runner will record them.
pub fn read_ledger(folder: Path, length: WindowLength, from: Moment) -> Ledger {
  claim if succeeds { result.length == length and result.loaded_from == from }
  claim if succeeds { has_read_all(from, none) }
  claim never uses files except [files.read, io.sync, presence.is_alive]

  // A runner may have been killed during a save, and a power cut mustn't undo what's reported.
  io.sync(folder)

  windows = data_folder.list_windows(folder)
  data_folder.refuse_overhang(folder, windows, from, length)
  var ledger = Ledger.new(length, from)
  for window in windows {
    if window >= from {
      _ = load_window(edit ledger, folder, window, is_runner: false)
    }
  }

  ledger
}

// The folder as its one runner has it.
pub type Store {
  pub readonly ledger: Ledger,
  folder: Path,
  alone: io.Lock,
  presence: Presence,
  pub readonly unsaved: Set<Moment> = Set(),
  pub readonly notices: Notices,
  pub readonly has_unsaved_notices: Bool = false,
}
  // Any change to a loaded window marks it as unsaved.
  claim every method {
    every group: Text, window: Moment {
      if window >= max(@ledger.loaded_from, old @ledger.loaded_from) and not @unsaved.has(window) {
        @ledger.tally(group, window) == (old @ledger).tally(group, window)
      }
    }
  }

  // It stays marked until it has been written.
  claim every method {
    every window in old @unsaved {
      @unsaved.has(window) or data_folder.write_window(_, window, _) returned _
    }
  }

  // The same goes for the notices.
  claim every method {
    @has_unsaved_notices
      or (identical(@notices, old @notices)
        and (not old @has_unsaved_notices or data_folder.write_notices returned _))
  }

  // They're only ever changed by their own rules.
  claim every method {
    every name: AlertName {
      notices.is_step((old @notices).last(name), @notices.last(name))
    }
  }

const end_of_time = Moment.epoch() + (1 << 59) * 1us

pub fn Store.open(folder: Path, length: WindowLength) -> Store {
  // No window passes for loaded until it has been read.
  claim if succeeds {
    every window: Moment { window <= result.ledger.loaded_from }
  }

  claim if succeeds {
    last data_folder.read_notices returned saved and identical(saved, result.notices)
  }

  io.make_folders(folder)

  // This turns another runner away. No reader touches it.
  alone = io.lock("{folder}/runner.lock", 0s) catch io.Error { reason: :busy, .. } {
    fail Problem.in_use
  }

  Store {
    ledger: Ledger.new(length, end_of_time),
    folder,
    alone,
    presence: Presence.announce(folder),
    notices: data_folder.read_notices(folder),
  }
}

// Reads the windows from `from` on that aren't in memory yet.
pub fn Store.load_from(edit self, from: Moment) {
  claim if succeeds { @ledger.loaded_from <= from }
  claim if succeeds and from < old @ledger.loaded_from {
    has_read_all(from, old @ledger.loaded_from)
  }

  claim every group: Text, window: Moment {
    window < old @ledger.loaded_from
      or @ledger.tally(group, window) == (old @ledger).tally(group, window)
  }

  claim before load_window(_, folder, window, is_runner) {
    // What's in memory may be newer than its file, and may have checks that really are running.
    folder == old @folder and window < old @ledger.loaded_from and is_runner
  }

  if @ledger.loaded_from <= from { return }
  windows = data_folder.list_windows(@folder)
  data_folder.refuse_overhang(@folder, windows, from, @ledger.length)
  for window in windows {
    if from <= window < @ledger.loaded_from { @load(window) }
  }

  @ledger.mark_loaded(from)
}

fn Store.load(edit self, window: Moment) {
  proved require window < @ledger.loaded_from

  for group, saved in load_window(edit @ledger, @folder, window, is_runner: true) {
    if saved.running == 0 { continue }
    logging.log(
      :warn,
      "checks abandoned by an earlier run",
      [("group", "{group}"), ("window", "{window}")],
      [("count", Int(saved.running))],
    )
    @unsaved.add(window)
  }
}

// Frees the memory of the windows before `from`, unless they're still needed. Their files stay.
pub fn Store.unload_before(edit self, from: Moment) {
  claim every window in old @unsaved {
    window < old @ledger.loaded_from or window >= @ledger.loaded_from
  }

  if not @unsaved.any(window => window < from) { @ledger.forget_before(from) }
}

pub fn Store.begin(edit self, group: Str, started: Moment) -> Attempt {
  // Saving a window that wasn't loaded would erase what its file has.
  require @ledger.loaded_from <= @ledger.window_of(started)
  claim result.group == group and result.started == started
  claim ledger.changes_running(old @ledger, @ledger, group, started, 1)

  @unsaved.add(@ledger.window_of(started))
  @ledger.begin(group, started)
}

pub fn Store.finish(edit self, take attempt: Attempt, outcome: Outcome) {
  claim ledger.adds_event(old @ledger, @ledger, old attempt.group, old attempt.started, outcome)

  @unsaved.add(@ledger.window_of(attempt.started))
  @ledger.finish(take attempt, outcome)
}

pub fn Store.withdraw(edit self, take attempt: Attempt) {
  claim ledger.changes_running(old @ledger, @ledger, old attempt.group, old attempt.started, -1)

  @unsaved.add(@ledger.window_of(attempt.started))
  @ledger.withdraw(take attempt)
}

pub fn Store.add_notice(edit self, name: AlertName, notice: Notice) {
  proved require notices.may_follow(@notices.last(name), notice.kind)

  @has_unsaved_notices = true
  @notices.add(name, notice)
}

pub fn Store.mark_delivered(edit self, name: AlertName) {
  @has_unsaved_notices = true
  @notices.mark_delivered(name)
}

pub fn Store.is_saved(self) -> Bool { @unsaved.is_empty() and not @has_unsaved_notices }

// Makes every change durable. After a failure, the next call tries the rest again.
pub fn Store.save(edit self) {
  claim if succeeds { @unsaved.is_empty() and not @has_unsaved_notices }
  claim identical(@ledger, old @ledger) and identical(@notices, old @notices)
  claim before data_folder.write_notices(folder, saved) {
    folder == old @folder and identical(saved, old @notices)
  }

  claim before data_folder.write_window(folder, window, saved) {
    folder == old @folder
      and saved.length == old @ledger.length
      and (old @ledger).has_tallies(window, saved.groups)
      and (saved.runner == old @presence.id or not has_running(saved.groups))
  }

  for window in @unsaved.keys() {
    if not @presence.renew(@folder) { fail Problem.replaced }
    groups = @ledger.tallies_in(window)
    runner: Text? = if has_running(groups) { @presence.id } else { none }
    data_folder.write_window(@folder, window, SavedWindow {
      length: @ledger.length,
      groups,
      runner,
    })

    @unsaved.swap_remove(window)
  }

  // These come last, so that trouble with their file can't cost a check its event.
  if @has_unsaved_notices {
    if not @presence.renew(@folder) { fail Problem.replaced }
    data_folder.write_notices(@folder, @notices)
    @has_unsaved_notices = false
  }
}
