// budget run PLAN --data FOLDER [--rounds N]
// budget report PLAN --data FOLDER [--windows]
// budget alerts PLAN --data FOLDER
import cli
import io
import sockets { SignalQueue }
import tasks
import unix { Process }
import ./alert { State }
import ./backlog { Backlog }
import ./inbox
import ./launcher
import ./ledger
import ./plan { Plan, Words }
import ./pool
import ./presence
import ./report
import ./room { Room }
import ./runner
import ./store { Store }
import ./pager

// Runs synthetic checks, and keeps each group's error budget.
type Command =
  | run(plan: cli.File, Run)        // run the checks until stopped
  | report(plan: cli.File, Report)  // print each group's budget
  | alerts(plan: cli.File, Alerts)  // print each alert's state
  | launch(command: Words)          // become one check's program (run uses this)

data Run {
  data: cli.File,   // the folder to keep the windows in
  rounds: Rounds?,  // stop after this many rounds
}

data Report {
  data: cli.File,  // the folder that has the windows
  windows: Bool,   // list each window's events instead
}

data Alerts {
  data: cli.File,  // the folder that has the windows and the notices
}

type Rounds = Int where it >= 1

Command is cli.Cli
Run is cli.Cli { data as "--data FOLDER" }
Report is cli.Cli { data as "--data FOLDER" }
Alerts is cli.Cli { data as "--data FOLDER" }

// The store's claims cover every way that a window or a notice is written, or comes to pass for
// loaded.
claim never uses files except [
  files.read,
  store.read_ledger,
  Store.open,
  presence.is_alive,
  presence.Presence.renew,
  store.write_window,
  store.write_notices,
  launcher.start,
  launcher.become,
]

claim never uses store.write_window except [Store.save]
claim never uses store.write_notices except [Store.save]
claim never uses ledger.Ledger.mark_loaded except [Store.load_from]

// The runner's claims cover every way that a check is counted, started or ended.
claim never uses Store.begin except [runner.count_round]
claim never uses runner.count_round except [runner.Runner.start_round]
claim never uses runner.Runner.launch_round except [runner.Runner.start_round]
claim never uses pool.Pool.start except [runner.Runner.launch_round]
claim never uses pool.Pool.start_retries except [runner.Runner.start_retries]
claim never uses pool.Pool.admit except [pool.Pool.start, pool.Pool.start_retries]
claim never uses Store.withdraw except [runner.Runner.start_round]
claim never uses Store.finish except [runner.record]

// The pager's and the runner's claims cover every way that a notice is made, sent or delivered.
claim never uses Store.add_notice except [pager.Pager.judge_alert]
claim never uses pager.Pager.judge_alert except [runner.Runner.judge_alerts]
claim never uses pool.Pool.send except [runner.Runner.send_notices]
claim never uses Store.mark_delivered except [pager.Pager.judge_alert, runner.record_delivery]

fn open_file_limit() -> Int {
  if Process.resource_limit(:files) is :ok(limit, _) { limit } else { unix.unlimited }
}

fn run_checks(checks: Plan, options: Run) -> u8 {
  commands = checks.check_count() + checks.notifying_alerts().size
  overlaps = checks.overlaps(options.rounds)
  room = Room.new(commands, overlaps, open_file_limit()) catch e {
    return io.report(2, "budget: {e}")
  }

  with Backlog = backlog.Lines.new(backlog.max_bytes) {
    backlog.write_during(() => with Log = backlog.QueuedLog {} { run_plan(checks, room, options) })
  }
}

fn run_plan(checks: Plan, room: Room, options: Run) -> u8 {
  var saved = Store.open(options.data.path(), checks.window.duration)
  saved.load_from(checks.horizon_with_alerts(Clock.now()))
  sockets.receive_signals(
    [:int, :term, :hup],
    signals => tasks.cancel_when(
      () => run_and_print(checks, edit saved, room, options, signals),
      () => inbox.listen(signals),
    ),
  )
}

fn run_and_print(
  checks: Plan,
  edit saved: Store,
  room: Room,
  options: Run,
  signals: SignalQueue,
) -> u8 {
  proved require saved.ledger.length == checks.window.duration

  ending = runner.run(checks, edit saved, room, options.rounds, signals)
  var was_signaled = ending.was_signaled
  backlog.drain(signals, edit was_signaled)
  if not ending.is_saved { return 1 }

  backlog.wait_for_reader(
    signals,
    edit was_signaled,
    () => print_budgets(checks, edit saved),
  ) catch e {
    Log.line("budget: {e}")
    backlog.drain(signals, edit was_signaled)
    return 1
  }

  0
}

fn print_budgets(checks: Plan, edit saved: Store) {
  proved require saved.ledger.length == checks.window.duration

  now = Clock.now()
  saved.load_from(checks.horizon(now))
  io.write_stdout(report.budgets(checks, saved.ledger, now))
}

fn print_report(checks: Plan, options: Report) -> u8 {
  now = Clock.now()
  ledger = store.read_ledger(options.data.path(), checks.window.duration, checks.horizon(now))
  text = if options.windows {
    report.windows(checks, ledger, now)
  } else {
    report.budgets(checks, ledger, now)
  }

  io.write_stdout(text)
  0
}

fn print_alerts(checks: Plan, options: Alerts) -> u8 {
  claim never uses files except [files.read, store.read_ledger]
  claim never uses launcher.start

  now = Clock.now()
  folder = options.data.path()
  ledger = store.read_ledger(folder, checks.window.duration, checks.horizon_with_alerts(now))
  (text, states) = report.alerts(checks, ledger, store.read_notices(folder), now)
  io.write_stdout(text)
  exit_code_of(states)
}

fn exit_code_of(states: [State]) -> u8 {
  // A release that's gated on this goes ahead only if every alert is known to be ok.
  claim (result == 0) == every state in states { state is :ok }

  if states.has(:firing) { 3 } else if states.has(:no_data) { 4 } else { 0 }
}

fn with_plan<E: Shown>(file: cli.File, work: fn(Plan) -> u8 fails E) -> u8 {
  checks = plan.parse(io.read(file.path())) catch e { return io.report(2, "budget: bad plan: {e}") }
  work(checks) catch e { io.report(1, "budget: {e}") }
}

fn main() -> u8 {
  command = cli.read<Command>("budget") catch e { return cli.report(e) }
  match command {
    :run(file, options) => with_plan(file, checks => run_checks(checks, options))
    :report(file, options) => with_plan(file, checks => print_report(checks, options))
    :alerts(file, options) => with_plan(file, checks => print_alerts(checks, options))
    :launch(words) => launcher.become(words)
  }
}
