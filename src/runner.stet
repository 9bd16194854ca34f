// The event loop. It starts the checks and the retries that are due, records how each check ends,
// and has the alerts judged.
import clock
import exec
import logging
import tasks
import ./inbox { Stop }
import ./ledger { Ledger, has_running }
import ./pager { Pager }
import ./plan { AlertName, Check, Plan }
import ./pool { Ended, ActiveTurn, Pool }
import ./report
import ./room { Room }
import ./schedule { Interval, Schedule }
import ./store { Store }

data Job { group: Text, name: Text, check: Check }

// Whether the plan has this check, under this name and in this group.
spec fn Job.is_in(self, plan: Plan) -> Bool {
  plan.groups.get(@group) is some(group) and group.checks.get(@name) == @check
}

fn jobs_of(plan: Plan) -> List<Job> {
  claim every job in result { job.is_in(plan) }
  claim every group, settings in plan.groups {
    every name, check in settings.checks { result.has(Job { group, name, check }) }
  }

  plan.groups.entry_list().flat_map(group => group.value.checks.map((name, check) => Job {
    group: group.key,
    name,
    check,
  }))
}

type Runner {
  plan: Plan,
  jobs: List<Job>,
  schedule: Schedule,  // It knows each check by its position in `jobs`.
  began: MonotonicTime,
  pool: Pool,
  pager: Pager,
  // The windows that have had a round since their last summary.
  open_windows: Set<Moment> = Set(),

  // Each of these three can end the rounds, whatever the others are. Only `stop` also ends retries.
  rounds_left: Int?,
  has_failed: Bool = false,
  stop: Stop = :not_asked,  // This is as far as the runner has heeded the inbox.
}
  claim every job in @jobs { job.is_in(@plan) }

// A failure of the data folder has already been logged.
pub type Ending = all_saved | folder_failed

// Runs the plan for that many rounds or until a signal, and then waits for the checks and the
// `notify` commands that are running.
pub fn run(plan: Plan, edit store: Store, take room: Room, rounds: Int?) -> Ending {
  proved require store.ledger.length == plan.window.duration
  claim if result is :all_saved { store.unsaved.is_empty() and not store.has_unsaved_notices }

  jobs = jobs_of(plan)
  schedule = Schedule.new(jobs.map(job => Interval(job.check.interval.duration)))
  var runner = Runner {
    plan,
    jobs,
    schedule,
    began: Clock.monotonic(),
    pool: Pool.new(room),
    pager: Pager.new(),
    rounds_left: rounds,
  }

  loop {
    // A signal that's heeded partway through a pass ends the wait, so that every step acts on it.
    stop_at_start = runner.stop
    if runner.has_more_rounds() { runner.start_round(edit store) }
    runner.start_retries()
    runner.record_exits(edit store)
    runner.judge_alerts(edit store)
    runner.send_notices(store)
    runner.close_windows(edit store)
    if not runner.has_more_rounds() and runner.pool.is_empty() { break }
    runner.heed(runner.wait(store.ledger, stop_at_start))
  }

  runner.summarize(edit store, runner.open_windows, Clock.now())
  runner.save(edit store)

  Runner { pool, has_failed, .. } = take runner
  pool.close()
  if has_failed { :folder_failed } else { :all_saved }
}

fn Runner.has_more_rounds(self) -> Bool {
  @rounds_left != 0 and not @has_failed and not @is_signaled()
}

fn Runner.is_signaled(self) -> Bool { @stop is not :not_asked }

fn Runner.start_round(edit self, edit store: Store) {
  // A round is counted, then saved, and only then started.
  claim before Store.begin(_, _, _) { Store.save never called }
  claim before Runner.start_batches(_, _, _) { last Store.save returned _ }

  // It has the checks that are due, and all of them have a start time that the clock gave.
  claim before Runner.start_batches(_, _, round) {
    last Schedule.take_due returned due
      and any Clock.now returned started { is_round(round, old @jobs, due, started) }
  }

  // Each is counted once, and only a signal takes any back from a round that was saved.
  claim before Runner.start_batches(_, _, round) { Store.begin.calls.size == round.size }
  claim if Runner.start_batches called and not @is_signaled() { Store.withdraw never called }

  due = @schedule.take_due(clock.since(@began))
  if due.is_empty() { return }

  started = Clock.now()
  if not @load(edit store, started) { return }

  round = count_round(edit store, @jobs, due, started)

  // The round is on the disk before any of it runs, so a crash can't hide a check.
  @pool.watch_during(() => store.save()) catch e {
    for active in take round { store.withdraw(take active.turn) }
    return @give_up("{e}")
  }

  @start_batches(edit store, take round)
  if @rounds_left is some(left) { @rounds_left = left - 1 }
}

// Starts a round a batch at a time. After a signal the rest is withdrawn, and so gives no event.
fn Runner.start_batches(edit self, edit store: Store, take round: List<ActiveTurn>) {
  proved require every active in round { active.tries == 0 }
  claim if old @is_signaled() { Pool.start never called }
  claim before Pool.start(_, _) { last inbox.stop returned :not_asked }
  claim if not @is_signaled() { Store.withdraw never called }

  // Each check is started just as it was counted.
  claim before Pool.start(_, batch) {
    every active in batch {
      any counted in old round { identical(active, counted) }
    }
  }

  while not round.is_empty() {
    invariant if old @is_signaled() { @is_signaled() and Pool.start never called }

    @heed_signals()
    if @is_signaled() { break }

    rest = round.split_off(min(round.size, pool.batch_size))
    for active in round {
      @open_windows.add(store.ledger.window_of(active.turn.started))
      @pager.expect_end_of(@plan, active.turn)
    }

    @pool.start(replace(edit round, take rest))
  }

  for active in take round { store.withdraw(take active.turn) }
}

// Whether a round has the jobs at these positions, each with a turn for its own group.
spec fn is_round(round: [ActiveTurn], jobs: [Job], due: [Int], started: Moment) -> Bool {
  round.size == due.size and every i, active in round {
    active.tries == 0
      and active.turn.started == started
      and jobs.get(due[i])
        == Job { group: active.turn.group, name: active.name, check: active.check }
  }
}

fn count_round(edit store: Store, jobs: [Job], due: [Int], started: Moment) -> List<ActiveTurn> {
  claim is_round(result, jobs, due, started)
  claim Store.begin.calls.size == due.size

  var round = List<ActiveTurn>()
  for position in due {
    job = jobs[position]
    round.push(ActiveTurn {
      turn: store.begin(job.group, started),
      name: job.name,
      check: job.check,
    })
  }

  round
}

fn Runner.start_retries(edit self) {
  claim if old @is_signaled() { Pool.start_retries never called }
  claim before Pool.start_retries(_) { last inbox.stop returned :not_asked }
  claim @is_signaled() == (old @is_signaled() or has_seen_signal())

  while @pool.time_to_retry() <= 0s and not @is_signaled() {
    @heed_signals()
    if not @is_signaled() { @pool.start_retries() }
  }
}

// Loads the windows that count at this time, or else gives up and returns false. This only reads if
// the clock has been set back.
fn Runner.load(edit self, edit store: Store, now: Moment) -> Bool {
  horizon = @plan.horizon_with_alerts(now)
  @pool.watch_during(() => store.load_from(horizon)) catch e {
    @give_up("{e}")
    return false
  }

  true
}

// Exits that arrive during the save are recorded by the next call, so a busy runner saves in
// batches.
fn Runner.record_exits(edit self, edit store: Store) {
  claim store.unsaved.is_empty() or @has_failed

  // Only a signal makes a check's event from a failure that has a retry left, and it leaves no
  // check waiting.
  claim before record(_, ended) { old @is_signaled() or not ended.needs_retry() }
  claim if old @is_signaled() { not @pool.has_waiting() }

  while @pool.next_ended() is some(ended) {
    log_try(ended)
    if ended.needs_retry() { @pool.retry_later(take ended) } else { record(edit store, take ended) }
  }

  // After a signal, the try that a waiting check has had is its last.
  while @is_signaled() and @pool.cancel_retry() is some(ended) { record(edit store, take ended) }
  while @pool.next_sent() is some((name, result)) { record_delivery(edit store, name, result) }
  @save(edit store)
}

fn log_try(ended: Ended) {
  var about: List<(LogLine, LogLine)> = [
    ("group", "{ended.active.turn.group}"),
    ("check", "{ended.active.name}"),
    ("started", "{ended.active.turn.started}"),
  ]
  if ended.active.check.retries > 0 { about.push(("try", "{ended.active.tries}")) }
  log_if_bad("check", ended.result, about)
}

// Makes a check's one event from its last try.
fn record(edit store: Store, take ended: Ended) {
  claim ledger.adds_event(
    old store.ledger,
    store.ledger,
    old ended.active.turn.group,
    old ended.active.turn.started,
    pool.outcome_of(old ended.result.status),
  )

  store.finish(take ended.active.turn, pool.outcome_of(ended.result.status))
}

fn record_delivery(edit store: Store, name: AlertName, exit: exec.RunResult) {
  // Only a success delivers a notice, and no exit of `notify` gives an event.
  claim (Store.mark_delivered called) == (exit.status is :exited(0))
  claim before Store.mark_delivered(_, marked) { marked == name }
  claim identical(store.ledger, old store.ledger)

  log_if_bad("notify", exit, [("group", "{name.group}"), ("alert", "{name.alert}")])
  if exit.status is :exited(0) { store.mark_delivered(name) }
}

fn Runner.save(edit self, edit store: Store) {
  claim store.is_saved() or @has_failed

  @pool.watch_during(() => store.save()) catch e { return @give_up("{e}") }
  @pager.log_notices()
}

// Judges each group whose checks from one round have all ended and been saved.
fn Runner.judge_alerts(edit self, edit store: Store) {
  proved require store.ledger.length == @plan.window.duration
  claim if not (old store).is_saved() { Pager.judge never called }
  claim before Pager.judge(_, _, _, _, groups, _) {
    last Pager.take_ended returned ended and ended == groups
  }

  if not store.is_saved() { return }
  groups = @pager.take_ended(@pool)
  if groups.is_empty() { return }

  now = Clock.now()
  if not @load(edit store, now) { return }
  @pager.judge(edit store, @pool, @plan, groups, now)
  @save(edit store)
}

// A notice is on the disk before it's sent, so a crash can't make the next runner contradict it.
fn Runner.send_notices(edit self, store: Store) {
  claim if Pager.send_due called {
    store.unsaved.is_empty() and not store.has_unsaved_notices and old @stop is not :abandon
  }

  claim if store.is_saved() and @stop is not :abandon { not @pager.has_due() }

  while store.is_saved() and @pager.has_due() {
    invariant if old @stop is :abandon { @stop is :abandon }

    @heed_signals()
    if @stop is :abandon { return }
    @pager.send_due(edit @pool)
  }
}

// Starts no more checks. The running ones go on, and each later save tries again to record them.
fn Runner.give_up(edit self, reason: LogLine) {
  if not @has_failed {
    logging.error("stopping, since the data folder failed", [("reason", reason)])
  }

  @has_failed = true
}

// Summarizes each window that's over and whose checks have all ended.
fn Runner.close_windows(edit self, edit store: Store) {
  proved require store.ledger.length == @plan.window.duration

  now = Clock.now()
  closed = @open_windows.filter(window => time_to_close(store.ledger, window, now) <= 0s)
  if closed.is_empty() { return }

  @summarize(edit store, closed, now)
  for window in closed { @open_windows.swap_remove(window) }
  unload_expired(edit store, @plan, now)
}

fn unload_expired(edit store: Store, plan: Plan, now: Moment) {
  proved require store.ledger.length == plan.window.duration
  claim if plan.is_covered_by(old store.ledger, now) { plan.is_covered_by(store.ledger, now) }
  claim if plan.has_alerts_covered_by(old store.ledger, now) {
    plan.has_alerts_covered_by(store.ledger, now)
  }

  store.unload_before(plan.horizon_with_alerts(now))
}

fn Runner.summarize(edit self, edit store: Store, windows: Set<Moment>, now: Moment) {
  proved require store.ledger.length == @plan.window.duration

  if not @load(edit store, now) { return }
  for window in windows { report.log_summary(@plan, store.ledger, window, now) }
}

// While a window has a running check, only an exit can close it.
fn time_to_close(ledger: Ledger, window: Moment, now: Moment) -> Duration {
  if has_running(ledger.tallies_in(window)) { forever } else { ledger.length - (now - window) }
}

// Waits for an exit, the next round or retry, the end of a window, or a stop that goes further than
// `seen`. Returns the stop that's asked for by then.
fn Runner.wait(edit self, ledger: Ledger, seen: Stop) -> Stop {
  var time = @pool.time_to_retry()
  if @has_more_rounds() {
    time = min(time, @schedule.next_round() - clock.since(@began))
  }

  for window in @open_windows { time = min(time, time_to_close(ledger, window, Clock.now())) }
  (_, asked) = tasks.race(() => @pool.wait_for_exit(), () => inbox.wait_beyond(seen, max(time, 0s)))
  asked
}

spec fn has_seen_signal() -> Bool { inbox.stop returned :finish | :abandon }

// A signal may have come during a save or a batch, so call this before each batch.
fn Runner.heed_signals(edit self) {
  claim last inbox.stop returned asked
    and (@stop is :abandon) == (old @stop is :abandon or asked is :abandon)
  claim @is_signaled() == (old @is_signaled() or has_seen_signal())

  @heed(inbox.stop())
}

// Logs that the runner is stopping, and kills the running commands if it's asked to abandon them.
fn Runner.heed(edit self, asked: Stop) {
  claim @is_signaled() == (old @is_signaled() or asked is not :not_asked)
  claim (@stop is :abandon) == (old @stop is :abandon or asked is :abandon)
  claim if asked is not :abandon { Pool.abandon_all never called }

  if not asked.goes_beyond(@stop) { return }
  if not @is_signaled() {
    logging.log(:info, "stopping once the running checks end; Ctrl-C abandons them", numbers: [
      ("running", @pool.size()),
    ])
  }

  if asked is :abandon { @pool.abandon_all() }
  @stop = asked
}

fn log_if_bad(command: LogLine, result: exec.RunResult, take about: List<(LogLine, LogLine)>) {
  message: LogLine = match result.status {
    :exited(0) => return
    :exited(code) => "{command} exited with {code}"
    :killed(signal) => "{command} died of signal {signal}"
    :timed_out if result.stop_result is none => "{command} wasn't seen to end by its timeout"
    :timed_out => "{command} killed at its timeout"
    :canceled => "{command} abandoned"
    :not_runnable => "{command} couldn't start: it isn't a program"
    :failed(reason) => "{command} couldn't start: {reason}"
    :needs_terminal => "{command} killed for using the terminal"
    :too_large => "{command} killed for writing too much"
  }

  var fields = about
  errors = result.error.trim()
  if not errors.is_empty() { fields.push(("stderr", "{errors.utf8_lossy()}")) }
  logging.warn(message, fields)
}
