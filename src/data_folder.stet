// The data folder's files: one for each window, and one more for the alerts' last notices. A file
// is always replaced whole. The calls that a runner makes while its checks are running are made
// `without_blocking`, so that a disk that hangs doesn't stop them from being timed.
import cores
import io
import json { Json }
import time
import ./ledger { Tallies, WindowLength }
import ./notices { Notices }

// `runner` is the id of the runner whose checks are running, if any are.
pub data SavedWindow { length: time.Seconds, groups: Tallies, runner: Text? = none }

SavedWindow is Json { is_saved = true }

const notices_file = "notices.json"

pub type Problem =
  | in_use
  | replaced
  | damaged(file: Text, reason: json.Error)
  | damaged_notices(json.Error)
  | other_length(Duration)

pub Problem is Shown {
  fn text(self) -> LogLine {
    match self {
      :in_use => "another runner is using the data folder"
      :replaced => "the data folder isn't the one that this runner locked"
      :damaged(file, reason) => "the window {file} is damaged: {reason}"
      :damaged_notices(reason) => "{notices_file} is damaged: {reason}"
      :other_length(length) => "the data folder has windows of {length}, unlike the plan"
    }
  }
}

fn file_name(window: Moment) -> Text { "{time.Timestamp.of(window)}.json" }

fn window_path(folder: Path, window: Moment) -> Path { "{folder}/{file_name(window)}" }

// Returns the windows that have a file, and ignores any other name.
fn list_windows(folder: Path) -> List<Moment> {
  cores.without_blocking(() => io.list_names("{folder}/")).filter_map(name => {
    window = try time.parse(try name.strip_suffix(".json"))
    if file_name(window) == name { window } else { none }
  })
}

pub fn read_window(folder: Path, window: Moment, length: WindowLength) -> SavedWindow {
  claim if succeeds {
    any io.read(path, _) returned contents {
      path == window_path(folder, window)
        and json.decode_strict<SavedWindow>(contents) returns saved
        and saved.length == length
        and identical(saved, result)
    }
  }

  contents = cores.without_blocking(() => io.read(window_path(folder, window)))
  saved = json.decode_strict<SavedWindow>(contents) catch e {
    fail Problem.damaged(file_name(window), e)
  }

  if saved.length != length { fail Problem.other_length(saved.length) }
  saved
}

// A window that began before `from` isn't loaded, so one of another length mustn't reach past it.
// Windows don't overlap, so only the latest could.
fn refuse_overhang(folder: Path, windows: [Moment], from: Moment, length: WindowLength) {
  latest = windows.filter(window => window < from).max() else return
  _ = read_window(folder, latest, length) catch e {
    match e {
      Problem(:other_length(saved)) if latest + saved > from => fail e
      // The operator needn't mend an old window, and may be deleting it.
      Problem(_) | io.Error { reason: :missing, .. } => {}
      else => fail e
    }
  }
}

// Returns the windows to load, for figures that reach back to `from`.
pub fn windows_from(folder: Path, from: Moment, length: WindowLength) -> List<Moment> {
  claim if succeeds {
    last list_windows(folder) returned listed
      and every window in listed { window < from or result.has(window) }
  }

  windows = list_windows(folder)
  refuse_overhang(folder, windows, from, length)
  windows.filter(window => window >= from)
}

pub fn write_window(folder: Path, window: Moment, saved: SavedWindow) {
  claim before io.save(path, contents, is_durable) {
    path == window_path(folder, window)
      and contents == (json.encode(saved) + "\n").bytes
      and is_durable
  }

  claim if succeeds { io.save returned _ }

  cores.without_blocking(() => io.save(window_path(folder, window), json.encode(saved) + "\n"))
}

fn notices_path(folder: Path) -> Path { "{folder}/{notices_file}" }

// A folder has no such file until its first notice.
pub fn read_notices(folder: Path) -> Notices {
  claim if succeeds and io.read returned _ {
    any io.read(path, _) returned contents {
      path == notices_path(folder)
        and json.decode_strict<Notices>(contents) returns saved
        and identical(saved, result)
    }
  }

  contents = io.read(notices_path(folder)) catch io.Error { reason: :missing, .. } {
    return Notices.new()
  }

  json.decode_strict<Notices>(contents) catch e { fail Problem.damaged_notices(e) }
}

pub fn write_notices(folder: Path, saved: Notices) {
  claim before io.save(path, contents, is_durable) {
    path == notices_path(folder) and contents == (json.encode(saved) + "\n").bytes and is_durable
  }

  claim if succeeds { io.save returned _ }

  cores.without_blocking(() => io.save(notices_path(folder), json.encode(saved) + "\n"))
}
