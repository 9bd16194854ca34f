// The signals that the runner hasn't dealt with yet. The system counts a signal once if it comes
// again before it's read, so a task reads each as it comes. A second Ctrl-C then isn't lost during
// a launch or a slow save.
import sockets { SignalQueue }
import tasks
import unix { SignalKind }

const arrived = tasks.Notify.new()

pub type Unread { signals: Deque<SignalKind> = Deque() }

pub shared port Inbox = Unread { add, is_empty, remove_first }

default Inbox = Unread {}

fn Unread.add(edit self, signal: SignalKind) {
  @signals.push_back(signal)
  arrived.wake_all()
}

fn Unread.is_empty(self) -> Bool { @signals.is_empty() }

fn Unread.remove_first(edit self) -> SignalKind? { @signals.pop_front() }

// Keeps each signal for `next`, until the task is canceled.
pub fn listen(signals: SignalQueue) {
  while signals.next() is some(signal) { Inbox.add(signal) }
}

// Returns the oldest signal, or none if there's none after `wait`.
pub fn next(signals: SignalQueue, wait: Duration = forever) -> SignalKind? {
  // The listening task may not have had its turn since a signal came.
  if signals.next(0s) is some(signal) { Inbox.add(signal) }
  _ = arrived.wait_until(wait, () => not Inbox.is_empty())
  Inbox.remove_first()
}
