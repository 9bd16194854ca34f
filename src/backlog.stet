// A log that never makes the runner wait. Writing straight to standard error would stop every task
// while nobody reads it, and so no check would be killed at its timeout. Lines wait here instead,
// for a task that writes them.
import exec { Exec }
import io
import net { Net }
import system { LogLevel, LogRecord }
import tasks
import ./inbox

// This holds some 40,000 failures with all of their errors.
pub const max_bytes = 16 << 20

const changed = tasks.Notify.new()

// The lines that haven't been written yet, oldest first.
pub type Lines { limit: Size, waiting: Deque<Text> = Deque(), bytes: Int = 0, dropped: Int = 0 }

pub fn Lines.new(limit: Size) -> Lines { Lines { limit } }

pub shared port Backlog = Lines { add, first, remove_first }

// Once a line has been dropped, so are the rest until the reader catches up. That leaves one gap.
fn Lines.add(edit self, line: Str) {
  if @dropped > 0 or @bytes + line.size > @limit { @dropped += 1 } else { @push(line) }
  changed.wake_all()
}

fn Lines.push(edit self, line: Str) {
  @waiting.push_back(line)
  @bytes += line.size
}

fn Lines.first(edit self) -> Text? {
  if @waiting.is_empty() and @dropped > 0 {
    @push("warn: lines dropped while the log wasn't read count={@dropped}\n")
    @dropped = 0
  }

  @waiting.first()
}

fn Lines.remove_first(edit self) {
  line = @waiting.pop_front() else panic("a line stays until it's written")
  @bytes -= line.size
  changed.wake_all()
}

// The provider that sends the log to the backlog.
pub data QueuedLog {}

pub QueuedLog is Log {
  fn line(self, line: LogLine) { Backlog.add("{line}\n") }

  fn record(self, record: LogRecord) { @line(record.text()) }

  fn is_enabled(self, _level: LogLevel) -> Bool { true }
}

// Runs `work`, and meanwhile writes the backlog to standard error as fast as that's read.
pub fn write_during<R, E>(work: fn() -> R fails E) -> R fails E {
  stream = Exec.standard_stream(:error)
  tasks.cancel_when(work, () => {
    while changed.wait_for_item(() => Backlog.first()) is :ok(line) {
      // A log that's closed loses its lines, and the checks go on.
      match stream {
        :ok(conn) => _ = Net.write(conn, line)
        :failed(_) => io.print_error(line.trim_suffix("\n"))
      }

      Backlog.remove_first()
    }
  })
}

// Runs work that waits for a stream's reader, but for only 5 s once there has been a signal.
pub fn wait_for_reader<E>(work: fn() fails E) {
  tasks.cancel_when(work, () => {
    _ = inbox.wait_beyond(:not_asked)
    _ = tasks.sleep(5s)
  })
}

// Waits until the backlog has been written.
pub fn drain() {
  wait_for_reader(() => { _ = changed.wait_until(() => Backlog.first() is none) })
}
