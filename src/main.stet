// budget run PLAN --data FOLDER [--rounds N]
// budget report PLAN --data FOLDER [--windows]
// budget alerts PLAN --data FOLDER
import cli
import io
import sockets
import unix { Process }
import ./alert { State }
import ./backlog { Backlog }
import ./data_folder
import ./inbox
import ./launcher
import ./ledger
import ./pager
import ./plan { Plan, Words }
import ./pool
import ./presence
import ./reader
import ./report
import ./room { Room }
import ./runner
import ./store { Store }

// Runs synthetic checks, and keeps each group's error budget.
type Command =
  | run(plan: cli.File, Run)        // run the checks until stopped
  | report(plan: cli.File, Report)  // print each group's budget
  | alerts(plan: cli.File, Alerts)  // print each alert's state
  | launch(command: Words)          // become one check's program (run uses this)

data Run {
  data: cli.File,   // the folder to keep the windows in
  rounds: Rounds?,  // stop after this many rounds
}

data Report {
  data: cli.File,  // the folder that has the windows
  windows: Bool,   // list each window's events instead
}

data Alerts {
  data: cli.File,  // the folder that has the windows and the notices
}

type Rounds = Int where it >= 1

Command is cli.Cli
Run is cli.Cli { data as "--data FOLDER" }
Report is cli.Cli { data as "--data FOLDER" }
Alerts is cli.Cli { data as "--data FOLDER" }

// The store's claims cover every way that a window or a notice is written, or comes to pass for
// loaded.
claim never uses files except [
  files.read,
  reader.read_ledger,
  presence.Presence.acquire,
  presence.is_alive,
  presence.Presence.renew,
  data_folder.write_window,
  data_folder.write_notices,
  launcher.start,
  launcher.become,
]

claim never uses data_folder.write_window except [Store.save]
claim never uses data_folder.write_notices except [Store.save]
claim never uses ledger.Ledger.mark_loaded except [Store.load_from]

// The runner's claims cover every way that a check is counted, started or ended.
claim never uses Store.begin except [runner.count_round]
claim never uses runner.count_round except [runner.Runner.start_round]
claim never uses runner.Runner.start_batches except [runner.Runner.start_round]
claim never uses pool.Pool.start except [runner.Runner.start_batches]
claim never uses pool.Pool.start_retries except [runner.Runner.start_retries]
claim never uses pool.Pool.admit except [pool.Pool.start, pool.Pool.start_retries]
claim never uses Store.withdraw except [runner.Runner.start_round]
claim never uses Store.finish except [runner.record]

// The pager's and the runner's claims cover every way that a notice is made, sent or delivered.
claim never uses Store.add_notice except [pager.Pager.judge_alert]
claim never uses pager.Pager.judge_alert except [runner.Runner.judge_alerts]
claim never uses pool.Pool.send except [runner.Runner.send_notices]
claim never uses Store.mark_delivered except [pager.Pager.judge_alert, runner.record_delivery]

fn open_file_limit() -> Int {
  if Process.resource_limit(:files) is :ok(limit, _) { limit } else { unix.unlimited }
}

// Refuses a plan that needs too many files. Otherwise it runs, with a log that never makes it wait.
fn run(plan: Plan, options: Run) -> u8 {
  room = Room.for_plan(plan, options.rounds, open_file_limit()) catch e {
    return io.report(2, "budget: {e}")
  }

  with Backlog = backlog.Lines.new(backlog.max_bytes) {
    backlog.write_during(() => with Log = backlog.QueuedLog {} {
      run_in_folder(plan, room, options)
    })
  }
}

// Signals aren't caught until the folder is loaded, so one can still end a start that hangs.
fn run_in_folder(plan: Plan, room: Room, options: Run) -> u8 {
  var store = Store.open(options.data.path(), plan.window.duration)
  store.load_from(plan.horizon_with_alerts(Clock.now()))
  sockets.receive_signals(
    [:int, :term, :hup],
    signals => with inbox.Queue = inbox.Caught { signals } {
      inbox.listen_during(() => {
        ending = runner.run(plan, edit store, room, options.rounds)
        print_ending(plan, edit store, ending)
      })
    },
  )
}

// Writes out the log, and then the budgets if they were all saved. Returns the exit code.
fn print_ending(plan: Plan, edit store: Store, ending: runner.Ending) -> u8 {
  proved require store.ledger.length == plan.window.duration

  backlog.drain()
  if ending is :folder_failed { return 1 }

  backlog.wait_for_reader(() => print_budgets(plan, edit store)) catch e {
    Log.line("budget: {e}")
    backlog.drain()
    return 1
  }

  0
}

fn print_budgets(plan: Plan, edit store: Store) {
  proved require store.ledger.length == plan.window.duration

  now = Clock.now()
  store.load_from(plan.horizon(now))
  io.write_stdout(report.budgets(plan, store.ledger, now))
}

fn print_report(plan: Plan, options: Report) -> u8 {
  now = Clock.now()
  ledger = reader.read_ledger(options.data.path(), plan.window.duration, plan.horizon(now))
  text = if options.windows {
    report.windows(plan, ledger, now)
  } else {
    report.budgets(plan, ledger, now)
  }

  io.write_stdout(text)
  0
}

fn print_alerts(plan: Plan, options: Alerts) -> u8 {
  claim never uses files except [files.read, reader.read_ledger]
  claim never uses launcher.start

  now = Clock.now()
  folder = options.data.path()
  ledger = reader.read_ledger(folder, plan.window.duration, plan.horizon_with_alerts(now))
  (text, states) = report.alerts(plan, ledger, data_folder.read_notices(folder), now)
  io.write_stdout(text)
  exit_code_of(states)
}

fn exit_code_of(states: [State]) -> u8 {
  // A release that's gated on this goes ahead only if every alert is known to be ok.
  claim (result == 0) == every state in states { state is :ok }

  if states.has(:firing) { 3 } else if states.has(:no_data) { 4 } else { 0 }
}

fn with_plan<E: Shown>(file: cli.File, work: fn(Plan) -> u8 fails E) -> u8 {
  parsed = plan.parse(io.read(file.path())) catch e { return io.report(2, "budget: bad plan: {e}") }
  work(parsed) catch e { io.report(1, "budget: {e}") }
}

fn main() -> u8 {
  command = cli.read<Command>("budget") catch e { return cli.report(e) }
  match command {
    :run(file, options) => with_plan(file, plan => run(plan, options))
    :report(file, options) => with_plan(file, plan => print_report(plan, options))
    :alerts(file, options) => with_plan(file, plan => print_alerts(plan, options))
    :launch(words) => launcher.become(words)
  }
}
