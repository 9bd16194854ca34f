// The turns that are under way, and the processes of their tries. The `notify` commands run beside
// them, and have no turn, so they give no event.
import children { Children }
import exec
import tasks
import ./launcher { Command }
import ./ledger { Turn, Outcome }
import ./plan { AlertName, Check, CheckName }
import ./room { Owner, Room }

// A turn that has been counted as running, with what it takes to run its check. `tries` is how many
// of its tries have begun.
pub data ActiveTurn { turn: Turn, name: Text, check: Check, tries: Size = 0 }

fn ActiveTurn.owner(self) -> Owner { :check(CheckName { group: @turn.group, check: @name }) }

// One group's checks from one round, which share their start time.
pub data Round { group: Text, started: Moment }

pub fn Round.of(turn: Turn) -> Round { Round { group: turn.group, started: turn.started } }

// A turn whose latest try has ended, and how that did.
pub data Ended { active: ActiveTurn, result: exec.RunResult }

// A timeout is never tried again, since a check that times out has to be a bad event.
pub fn Ended.needs_retry(self) -> Bool {
  claim result
    == (@active.tries < @active.check.retries + 1
      and @result.status is not :exited(0) | :timed_out | :canceled)

  outcome_of(@result.status) is :failed and @active.tries <= @active.check.retries
}

// A turn between two tries. It has no process, and so no place in the Room.
type Waiting { ended: Ended, until: MonotonicTime }
  // A check that has succeeded, timed out or used its tries is never run again.
  claim @ended.needs_retry()

// Only the exit matters, so a check that writes nothing counts like any other.
pub fn outcome_of(status: exec.ExitStatus) -> Outcome {
  claim (result is :good) == (status is :exited(0))
  claim (result is :timed_out) == (status is :timed_out)

  match status {
    :exited(0) => :good
    :timed_out => :timed_out
    :canceled => :abandoned
    :exited(_) | :killed(_) | :not_runnable | :failed(_) | :needs_terminal | :too_large => :failed
  }
}

// A check's timeout begins with its batch, and isn't enforced until all of that has started, so
// batches are small. Each call starts just one, so that the caller can heed signals between them.
pub const batch_size = 16

// A check is killed without a grace period. The end of its errors is kept for the log.
const stop_options = exec.StopOptions { grace: 0s, error_bytes: 300 }

const no_room = exec.RunResult { status: :failed(:too_many) }

// A check can overlap its own earlier run, so each try has a new number. A `notify` can't.
type Key = check(Int) | notify(AlertName)

// What starting a process takes.
data Order { key: Key, owner: Owner, command: Command }

data Watched { owner: Owner, deadline: MonotonicTime }

type Processes {
  room: Room,
  children: Children<Key> = Children<Key>.new(0),
  watched: Map<Key, Watched> = Map(),
  exits: Deque<(Int, exec.RunResult)> = Deque(),
  notify_exits: Deque<(AlertName, exec.RunResult)> = Deque(),
}

fn Processes.add(edit self, order: Order, take started: exec.StartResult, began: MonotonicTime) {
  deadline = began + order.command.timeout
  time_left = max(deadline - Clock.monotonic(), 0s)
  if not @children.add(order.key, started, time_left, stop_options) { panic("each key is new") }
  @watched[order.key] = Watched { owner: order.owner, deadline }
}

// Waits until a process does something, and enforces the timeouts meanwhile.
fn Processes.poll(edit self) {
  @children.wait()
  while @children.next() is some(event) {
    :exited(key, result) = event else continue
    Watched { owner, deadline } = @watched.swap_remove(key) else panic("a process exits once")
    @room.leave(owner)
    exit = time_out_if_late(result, Clock.monotonic(), deadline)
    match key {
      :check(number) => @exits.push_back((number, exit))
      :notify(name) => @notify_exits.push_back((name, exit))
    }
  }
}

// If the runner was suspended, a check may have overrun unseen.
fn time_out_if_late(
  exit: exec.RunResult,
  seen: MonotonicTime,
  deadline: MonotonicTime,
) -> exec.RunResult {
  claim (outcome_of(result.status) is :good) == (exit.status is :exited(0) and seen <= deadline)
  claim result.status == exit.status or (exit.status is :exited(0) and result.status is :timed_out)

  if exit.status is :exited(0) and seen > deadline {
    exec.RunResult { ..exit, status: :timed_out }
  } else {
    exit
  }
}

pub type Pool {
  processes: Processes,
  running: Map<Int, ActiveTurn>,
  next_key: Int,
  waiting: List<Waiting> = [],
  sending: Set<AlertName> = Set(),
}

pub fn Pool.new(take room: Room) -> Pool {
  Pool { processes: Processes { room }, running: Map(), next_key: 0 }
}

pub fn Pool.size(self) -> Size { @running.size + @waiting.size }

pub fn Pool.is_empty(self) -> Bool { @size() == 0 and @sending.is_empty() }

// Whether this alert has a `notify` that `next_sent` hasn't returned yet.
pub fn Pool.is_sending(self, name: AlertName) -> Bool { @sending.has(name) }

spec fn ActiveTurn.is_in(self, round: Round) -> Bool {
  @turn.group == round.group and @turn.started == round.started
}

// Whether this round has a check that's being tried, or is waiting for a retry.
pub spec fn Pool.is_running(self, round: Round) -> Bool {
  (any _, active in @running { active.is_in(round) })
    or any waiting in @waiting { waiting.ended.active.is_in(round) }
}

pub fn Pool.running_rounds(self) -> Set<Round> {
  claim every round: Round { result.has(round) == @is_running(round) }

  var rounds = Set<Round>()
  for _, active in @running { rounds.add(Round.of(active.turn)) }
  for waiting in @waiting { rounds.add(Round.of(waiting.ended.active.turn)) }
  rounds
}

// Runs slow work while the checks are watched, so that exits and timeouts are still seen on time.
pub fn Pool.watch_during<R, E>(edit self, work: fn() -> R fails E) -> R fails E {
  tasks.cancel_when_with(edit @processes, work, (edit processes) => {
    while tasks.yield_now() { processes.poll() }
  })
}

// Whether this is the key of a running check that has this group, start time, command and tries.
spec fn Pool.holds(self, key: Int, group: Str, started: Moment, check: Check, tries: Int) -> Bool {
  @running.get(key) is some(active)
    and active.turn.group == group
    and active.turn.started == started
    and active.check == check
    and active.tries == tries
}

// Keeps a check until its next try ends, under a new key. Returns none if there's no room to start
// it.
fn Pool.admit(edit self, take active: ActiveTurn) -> Order? {
  // Every try is counted, and none goes beyond the retries.
  proved require active.tries <= active.check.retries
  claim @holds(
    old @next_key,
    old active.turn.group,
    old active.turn.started,
    old active.check,
    old active.tries + 1,
  )
  claim if result is some(order) {
    order.key == :check(old @next_key)
      and order.owner == :check(CheckName { group: old active.turn.group, check: old active.name })
      and order.command.words == old active.check.command
      and order.command.timeout == old active.check.timeout.duration
      and order.command.variables.is_empty()
  }

  // A check that isn't running is always let in, and one that's turned away still ends.
  claim if (old @processes.room.runs)[(old active).owner()] == 0 { result is not none }
  claim if result is none { @processes.exits.last() == (old @next_key, no_room) }

  number = @next_key
  order = Order {
    key: :check(number),
    owner: active.owner(),
    command: Command { words: active.check.command, timeout: active.check.timeout.duration },
  }

  active.tries += 1
  if @running.put(number, take active) is not none { panic("each key is new") }
  @next_key += 1
  if @processes.room.enter(order.owner) { return order }

  @processes.exits.push_back((number, no_room))
  none
}

// Starts a batch of checks. One that can't be started ends at once, with the reason as its status.
pub fn Pool.start(edit self, take batch: List<ActiveTurn>) {
  proved require batch.size <= batch_size
  proved require every active in batch { active.tries == 0 }

  var orders = List<Order>()
  for active in take batch {
    if @admit(take active) is some(order) { orders.push(order) }
  }

  @start_processes(orders)
}

// Keeps a check until its `retry_after` has passed.
pub fn Pool.retry_later(edit self, take ended: Ended) {
  proved require ended.needs_retry()
  claim @waiting.size == old @waiting.size + 1
  claim @waiting.last() is some(waiting)
    and waiting.ended.active.tries == old ended.active.tries
    and waiting.ended.active.check == old ended.active.check

  until = Clock.monotonic() + ended.active.check.retry_after.duration
  @waiting.push(Waiting { ended: take ended, until })
}

pub spec fn Pool.has_waiting(self) -> Bool { not @waiting.is_empty() }

// This is `forever` if no check is waiting.
pub fn Pool.time_to_retry(self) -> Duration {
  first = @waiting.map(waiting => waiting.until).min() else return forever
  first - Clock.monotonic()
}

// Starts a batch of the retries that are due.
pub fn Pool.start_retries(edit self) {
  // Only a waiting check is tried again, and its count goes on from where it was.
  claim before Pool.admit(_, active) {
    any waiting in old @waiting {
      waiting.ended.active.tries == active.tries
        and waiting.ended.active.check == active.check
        and waiting.ended.active.turn.group == active.turn.group
        and waiting.ended.active.turn.started == active.turn.started
    }
  }

  now = Clock.monotonic()
  var orders = List<Order>()
  while orders.size < batch_size {
    at = @waiting.find_where(waiting => waiting.until <= now) else break
    due = @waiting.remove(at)
    if @admit(take due.ended.active) is some(order) { orders.push(order) }
  }

  @start_processes(orders)
}

// Returns a check that was waiting for a retry, which it now won't get.
pub fn Pool.cancel_retry(edit self) -> Ended? {
  waiting = try @waiting.pop()
  take waiting.ended
}

// Starts a batch of `notify` commands. An alert has one at a time, so its own place is always free.
pub fn Pool.send(edit self, batch: [(AlertName, Command)]) {
  proved require batch.size <= batch_size

  var orders = List<Order>()
  for (name, command) in batch {
    if not (@sending.add(name) and @processes.room.enter(:notify(name))) {
      panic("an alert sends one notice at a time")
    }

    orders.push(Order { key: :notify(name), owner: :notify(name), command })
  }

  @start_processes(orders)
}

fn Pool.start_processes(edit self, batch: [Order]) {
  proved require batch.size <= 16

  began = Clock.monotonic()
  results = @watch_during(() => tasks.map(batch, order => launcher.start(order.command)))
  for i, started in take results { @processes.add(batch[i], started, began) }
}

// Waits until `next_ended` or `next_sent` has something to return, or the task is canceled.
pub fn Pool.wait_for_exit(edit self) {
  while @processes.exits.is_empty() and @processes.notify_exits.is_empty() and tasks.yield_now() {
    @processes.poll()
  }
}

pub fn Pool.next_ended(edit self) -> Ended? {
  // The oldest exit ends the try that has its key, and no other.
  claim (result is none) == (old @processes.exits).is_empty()
  claim if result is some(ended) {
    (old @processes.exits).first() is some((key, exit))
      and ended.result == exit
      and (old @running).get(key) is some(active)
      and active.turn.group == ended.active.turn.group
      and active.turn.started == ended.active.turn.started
      and active.check == ended.active.check
      and active.tries == ended.active.tries
      and not @running.has(key)
      and @running.size == old @running.size - 1
  }

  (key, result) = try @processes.exits.pop_front()
  active = @running.swap_remove(key) else panic("a process exits once")
  Ended { active, result }
}

// Returns an alert whose `notify` has ended, and how it did.
pub fn Pool.next_sent(edit self) -> (AlertName, exec.RunResult)? {
  (name, result) = try @processes.notify_exits.pop_front()
  if not @sending.swap_remove(name) { panic("a process exits once") }
  (name, result)
}

// Kills the commands that are still running. Each then ends as abandoned.
pub fn Pool.abandon_all(edit self) {
  for key in @running.keys() { @processes.children.stop(:check(key)) }
  for name in @sending { @processes.children.stop(:notify(name)) }
}

pub fn Pool.close(take self) {
  require @is_empty()

  Pool { running, waiting, .. } = take self
  for _, _active in take running { panic("no check is running") }
  for _check in take waiting { panic("no check is waiting") }
}
