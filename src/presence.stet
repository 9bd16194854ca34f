// Tells readers whether a runner is alive. Each runner has an id, which it saves with its running
// checks. It also puts that in a new runner.id, which it keeps locked for as long as it lives.
import io
import uuid

fn id_path(folder: Path) -> Path { "{folder}/runner.id" }

pub type Presence { pub readonly id: Text, file: io.File }

// The caller has to be the folder's only runner.
pub fn Presence.announce(folder: Path) -> Presence {
  id = "{uuid.v4(Random.bytes(16))}"

  // No runner outlives a power cut, so this needn't either.
  io.save(id_path(folder), id, durable: false)
  file = io.open_to_write(id_path(folder), create: false)
  file.lock(0s)
  Presence { id, file }
}

// Whether the runner that saved a window with this id is alive. Once it isn't, it never is again.
pub fn is_alive(folder: Path, runner: Text?) -> Bool {
  claim never uses files except [files.read, io.File.lock]

  id = runner else return false
  file = io.open(id_path(folder)) catch io.Error { reason: :missing, .. } { return false }
  if file.read_all() != id.bytes { return false }
  file.lock(0s, shared: true) catch io.Error { reason: :busy, .. } { return true }
  false
}
