// The tests in this folder run the real main on a simulated machine, with fake programs as its
// checks. The clock starts just after 2027-03-01T09:00:00Z. This file has the helpers that they
// share, and plans.tests builds their plans.
import exec { Script }
import unix { Process }
import server/scenarios { HostProcess, power_loss, run_command, wait, write_file }
import /src/launcher { own_program }
import /src/main
import ./plans { Plan }

with scenarios

// Runs a scene on a machine that has this plan in the file "plan", and the programs below.
pub fn with_plan(plan: Plan, scene: fn()) {
  text = plan.to_json()
  files: List<(Str, [u8])> = [("plan", text)]
  scenarios.run(main.main, autostart: false, files: files, other_programs: _ => main.main(), () => {
    // Any other program is missing. Turn this off to have the real launcher look for it.
    Exec.only_scripts = true
    install("up", Script {})
    install("down", Script { code: 1 })
    install("broken", Script { code: 7, steps: [:stderr("no route\n")] })
    install("tell", Script {})
    install("brief", Script { steps: [:sleep(3s)] })
    install("slow", Script { steps: [:sleep(20s)] })
    install("hung", Script { steps: [:sleep(24h)], ignores_signals: true })
    scene()
  })
}

pub fn write_plan(file: Str, plan: Plan) { write_file(file, plan.to_json()) }

// Makes each run of a program play this script, which stands in for the launcher too.
pub fn install(program: Str, script: Script) { Exec.register(own_program, script, [program]) }

// Makes just its next run play this script. Those of several calls play in order.
pub fn install_once(program: Str, script: Script) {
  Exec.register_once(own_program, script, [program])
}

// Makes the next runs of a program exit with these codes, after this long.
pub fn play(program: Str, codes: [Int], time: Duration = 0s) {
  for code in codes {
    install_once(program, Script { code, steps: [:sleep(time)] })
  }
}

pub fn runs_of(program: Str) -> Int { Exec.calls.count(call => call.has(program)) }

// This holds for the next run only.
pub fn limit_open_files(limit: Int) { Process.resource_limit.answer_next(:ok(limit, limit)) }

// Returns the log of a run, which has to succeed.
pub fn run_rounds(count: Int) -> Text {
  result = run_command("run plan --data data --rounds {count}")
  expect result.exit_code == 0
  result.stderr
}

// The test runs once with each.
pub fn kill_or_cut_power(runner: HostProcess) {
  if each(true, false) { runner.signal(:kill) } else { power_loss() }
}

pub fn press_ctrl_c_twice(runner: HostProcess) {
  for _ in 0..2 {
    wait(1s)
    runner.signal(:int)
  }
}

// A table's rows, without its heading or its padding.
pub fn rows(table: Str) -> List<Text> {
  table.lines()[1..].map(line => line.words().list().join(" "))
}

// The first group's good, bad and running checks in a table of budgets.
pub fn counts(table: Str) -> Text { table.lines()[1].words().list()[2..5].join(" ") }

// The rows that `report` or `alerts` prints now.
pub fn rows_of(command: Str) -> List<Text> {
  rows(run_command("{command} plan --data data").stdout)
}

// Each window's group and time, and its good, failed, timed-out, abandoned and running checks, as
// in "site 09:00 1 0 0 0 0".
pub fn windows() -> List<Text> {
  result = run_command("report plan --data data --windows")
  expect result.exit_code == 0
  rows(result.stdout).map(row => row.replace("2027-03-01T", "").replace(":00Z", ""))
}

// The number of events in a row of `windows`, which mustn't have a check that's still running.
pub fn events_in(window: Str) -> Int {
  numbers = window.words().list()[2..].map(word => word.to_int() else panic("it's a count"))
  expect numbers[4] == 0
  numbers.sum()
}

// The number of events in all windows.
pub fn event_count() -> Int { windows().sum(window => events_in(window)) }

// The tries in a log, without their start times.
pub fn logged_tries(log: Str) -> List<Text> {
  log.lines().filter(line => line.starts_with("warn: check ")).map(line => {
    line.replace("\"", "").words().filter(word => not word.starts_with("started=")).join(" ")
  })
}

// The notices in a log, with their times cut to the second.
pub fn logged_notices(log: Str) -> List<Text> {
  log.lines().filter(line => line.contains(": alert ")).map(line => {
    line.replace("\"", "")
      .words()
      .map(word => if word.strip_prefix("time=2027-03-01T") is some(time) {
        copy time[..8]
      } else {
        copy word
      })
      .join(" ")
  })
}

// What each `notify` was told: its group, alert, state, time, two rates and remaining budget.
pub fn told() -> List<Text> {
  Exec.start_settings.filter(start => not start.env.is_empty()).map(start => {
    start.env
      .map(variable => {
        if variable.value.strip_prefix("2027-03-01T") is some(time) {
          copy time[..8]
        } else {
          copy variable.value
        }
      })
      .join(" ")
  })
}
