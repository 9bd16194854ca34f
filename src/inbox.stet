// Turns the signals that have come into one answer: how the runner has been asked to stop. Any code
// may ask, as often as it likes, since asking uses nothing up.
import sockets { SignalQueue }
import tasks
import unix { SignalKind }

// Each case goes further than the one before, and a stop never goes back.
pub type Stop =
  | not_asked
  | finish   // Start no more checks or retries, and let the running commands end.
  | abandon  // Kill the running commands too, and start no `notify`.

pub fn Stop.goes_beyond(self, other: Stop) -> Bool { Int(self) > Int(other) }

// Abandoning checks spends budget, so it takes a further Ctrl-C. A repeat of SIGTERM or SIGHUP
// isn't enough, since a supervisor or a closing terminal may send those twice.
fn Stop.after(self, signal: SignalKind) -> Stop {
  claim result is not :not_asked
  claim (result is :abandon) == (self is :abandon or (self is :finish and signal is :int))

  match self {
    :not_asked => :finish
    :finish => if signal is :int { :abandon } else { :finish }
    :abandon => :abandon
  }
}

const arrived = tasks.Notify.new()

pub type Requests { so_far: Stop = :not_asked }

pub shared port Inbox = Requests { add, stop }

default Inbox = Requests {}

fn Requests.add(edit self, signal: SignalKind) {
  @so_far = @so_far.after(signal)
  arrived.wake_all()
}

fn Requests.stop(self) -> Stop { @so_far }

// The system's queue of signals, which only this module reads.
pub port Queue {
  // Moves the oldest signal to the Inbox, unless there's none after `wait`.
  collect(wait: Duration) within forever -> collected | empty
}

pub data Caught { signals: read SignalQueue }

pub Caught is Queue {
  fn collect(self, wait: Duration) -> Queue.collect {
    signal = @signals.next(wait) else return :empty
    Inbox.add(signal)
    :collected
  }
}

// Runs `work`, and meanwhile collects each signal as it comes. The system counts a signal once if
// it comes again before it's read, so a second Ctrl-C could otherwise be lost during a slow save.
pub fn listen_during<R, E>(work: fn() -> R fails E) -> R fails E {
  tasks.cancel_when(work, () => {
    while Queue.collect(forever) is :collected {}
  })
}

// What the signals so far ask for.
pub fn stop() -> Stop {
  // The listening task may not have had its turn since a signal came.
  while Queue.collect(0s) is :collected {}
  Inbox.stop()
}

// Returns the same, once it goes further than `seen` or the time is up.
pub fn wait_beyond(seen: Stop, time: Duration = forever) -> Stop {
  if not stop().goes_beyond(seen) {
    _ = arrived.wait_until(time, () => Inbox.stop().goes_beyond(seen))
  }

  Inbox.stop()
}
