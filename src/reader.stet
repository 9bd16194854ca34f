// Reads the windows for `report` and `alerts`, while a runner may be changing them. It changes no
// file, and holds nothing that a runner waits for.
import io
import ./data_folder { SavedWindow, read_window, windows_from }
import ./ledger { Ledger, Unfinished, WindowLength, has_running }
import ./presence

// A window's file, and what the checks that it has as running should count as.
data Snapshot { saved: SavedWindow, unfinished: Unfinished }

fn read_beside_runner(folder: Path, window: Moment, length: WindowLength) -> Snapshot {
  claim before read_window(path, start, expected) {
    path == folder and start == window and expected == length
  }

  claim if succeeds {
    last read_window returned saved and identical(saved, result.saved)
  }

  // That goes by the runner that saved them, and not by whichever has the folder now.
  claim if succeeds and has_running(result.saved.groups) {
    last presence.is_alive(folder, result.saved.runner) returned is_alive
      and (result.unfinished is :running) == is_alive
  }

  var saved = read_window(folder, window, length)
  while has_running(saved.groups) and not presence.is_alive(folder, saved.runner) {
    // That runner may have ended its checks since the file was read, or another may have saved it.
    latest = read_window(folder, window, length)
    if latest.runner == saved.runner { return Snapshot { saved: latest, unfinished: :abandoned } }
    saved = latest
  }

  Snapshot { saved, unfinished: :running }
}

fn load_window(edit ledger: Ledger, folder: Path, window: Moment) {
  claim before read_beside_runner(path, start, length) {
    path == folder and start == window and length == old ledger.length
  }

  claim if succeeds {
    last read_beside_runner returned found
      and ledger.has_loaded(window, found.saved.groups, found.unfinished)
  }

  claim ledger.differs_only_in(old ledger, window)

  found = read_beside_runner(folder, window, ledger.length)
  ledger.load(window, found.saved.groups, found.unfinished)
}

// Reads the windows from `from` on. The checks that a dead runner left will never end, so they're
// read as the next runner will record them.
pub fn read_ledger(folder: Path, length: WindowLength, from: Moment) -> Ledger {
  claim if succeeds { result.length == length and result.loaded_from == from }
  claim if succeeds {
    last windows_from(folder, from, _) returned windows
      and every window in windows { load_window(_, _, window) returned _ }
  }

  claim never uses files except [files.read, io.sync, presence.is_alive]

  // A runner may have been killed during a save, and a power cut mustn't undo what's reported.
  io.sync(folder)

  var ledger = Ledger.new(length, from)
  for window in windows_from(folder, from, length) { load_window(edit ledger, folder, window) }
  ledger
}
