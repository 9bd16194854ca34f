// Says which checks are due. Times are measured from the start of the run, so setting the clock
// doesn't change when a check runs.

pub type Interval = Duration where it > 0s

type Slot { interval: Interval, due: Duration }

pub type Schedule { slots: List<Slot> } where not slots.is_empty()

// Every check is due at once, and then at each multiple of its interval.
pub fn Schedule.new(intervals: [Interval]) -> Schedule {
  require not intervals.is_empty()

  Schedule { slots: intervals.map(interval => Slot { interval, due: 0s }) }
}

pub fn Schedule.next_round(self) -> Duration {
  @slots.map(slot => slot.due).min() else panic("a schedule has a check")
}

// Returns the positions of the checks that are due. One that has missed several turns is due just
// once, since a burst of late checks would measure the same moment several times.
pub fn Schedule.take_due(edit self, elapsed: Duration) -> List<Int> {
  var due = List<Int>()
  for position, edit slot in @slots {
    if slot.due > elapsed { continue }
    due.push(position)
    slot.due = elapsed.round_down(slot.interval) + slot.interval
  }

  due
}
