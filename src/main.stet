// budget report PLAN --data FOLDER [--windows]
import cli
import io
import ./ledger
import ./plan { Plan }
import ./report
import ./store

// Runs synthetic checks, and keeps each group's error budget.
type Command =
  | report(plan: cli.File, Report)  // print each group's budget

data Report {
  data: cli.File,  // the folder that has the windows
  windows: Bool,   // list each window's events instead
}

Command is cli.Cli
Report is cli.Cli { data as "--data FOLDER" }

fn print_report(checks: Plan, options: Report) {
  now = Clock.now()
  length = checks.window.duration
  events = store.read_ledger(
    options.data.path(),
    length,
    ledger.horizon(length, checks.longest_period(), now),
  )
  io.write_stdout(
    if options.windows {
      report.windows(checks, events, now)
    } else {
      report.budgets(checks, events, now)
    }
  )
}

fn main() -> u8 {
  command = cli.read<Command>("budget") catch e { return cli.report(e) }
  :report(file, options) = command
  checks = plan.parse(io.read(file.path())) catch e { return io.report(2, "budget: bad plan: {e}") }
  print_report(checks, options) catch e { return io.report(1, "budget: {e}") }
  0
}
