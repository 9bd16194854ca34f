// Every lock on the data folder. They keep a second runner out, and tell readers whether a runner
// is alive. A runner holds all three for as long as it lives:
// - runner.lock, alone. Another runner that finds it held is turned away. No reader touches it.
// - runner.id, alone. This is a new file with the id that the runner saves with its running checks.
//   A reader tries it to see whether that runner is alive, and the next runner waits for it.
// - The folder itself, shared. An earlier release's runner has no id and holds this one alone, so
//   it's what a reader tries for that runner, and it keeps the two releases from running together.
//
// To try a lock is to hold it for a moment, shared, and a reader may be suspended just then. But a
// reader only tries the file of an id that it has seen in a window, which no runner has yet to
// lock.
import cores
import file_details
import io
import uuid
import ./data_folder { Problem }

fn id_path(folder: Path) -> Path { "{folder}/runner.id" }

fn open_id(folder: Path) -> io.File? {
  io.open(id_path(folder)) catch io.Error { reason: :missing, .. } { none }
}

pub type Presence {
  pub readonly id: Text,
  runner_lock: io.Lock,
  id_file: io.File,
  folder_lock: io.Lock,
}

// Becomes the folder's one runner, and makes the folder if it's missing.
pub fn Presence.acquire(folder: Path) -> Presence {
  io.make_folders(folder)
  runner_lock = io.lock("{folder}/runner.lock", 0s) catch io.Error { reason: :busy, .. } {
    fail Problem.in_use
  }

  // The last runner may be alive even so, if its runner.lock was deleted. An earlier release's has
  // the folder locked. Both waits are for shared locks, so no reader can prolong them.
  folder_lock = io.lock("{folder}/", shared: true)
  if open_id(folder) is some(last) { last.lock(shared: true) }

  // No runner outlives a power cut, so this file needn't either.
  id = "{uuid.v4(Random.bytes(16))}"
  io.save(id_path(folder), id, durable: false)
  id_file = io.open_to_write(id_path(folder), create: false)
  id_file.lock(0s)
  Presence { id, runner_lock, id_file, folder_lock }
}

// Returns false if this runner's file has been moved or removed, alone or with its folder, since
// another runner may then have the folder. Otherwise it writes the file again, so that a job which
// deletes old windows by their age leaves it alone.
pub fn Presence.renew(self, folder: Path) -> Bool {
  cores.without_blocking(() => {
    there = file_details.metadata(id_path(folder), follow: true) else return false
    if not there.is_same_file(file_details.metadata_of(@id_file)) { return false }
    @id_file.write_at(0, @id)
    true
  })
}

// Whether the runner that saved a window with this id is alive. Once it isn't, it never is again.
pub fn is_alive(folder: Path, runner: Text?) -> Bool {
  claim never uses files except [files.read, io.File.lock]

  // An earlier release's runner has no id, and locks the folder itself.
  id = runner else return is_locked(io.open(folder))
  file = open_id(folder) else return false
  file.read_all() == id.bytes and is_locked(file)
}

fn is_locked(file: io.File) -> Bool {
  file.lock(0s, shared: true) catch io.Error { reason: :busy, .. } { return true }
  false
}
