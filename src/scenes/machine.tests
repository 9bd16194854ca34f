// The tests in this folder run the real main on a simulated machine, with fake programs as its
// checks. The clock starts just after 2027-03-01T09:00:00Z. This file has the helpers that they
// share, and plans.tests builds their plans.
import exec { Script }
import server/scenarios { HostProcess, power_loss, run_command, write_file }
import /src/launcher { own_program }
import /src/main
import ./plans { Plan }

with scenarios

// Runs a scene on a machine that has this plan in the file "plan", and the programs below.
pub fn with_plan(plan: Plan, scene: fn()) {
  text = plan.to_json()
  files: List<(Str, [u8])> = [("plan", text)]
  scenarios.run(main.main, autostart: false, files: files, other_programs: _ => main.main(), () => {
    // Any other program is missing. Turn this off to have the real launcher look for it.
    Exec.only_scripts = true
    install("up", Script {})
    install("broken", Script { code: 7, steps: [:stderr("no route\n")] })
    install("slow", Script { steps: [:sleep(20s)] })
    install("hung", Script { steps: [:sleep(24h)], ignores_signals: true })
    scene()
  })
}

pub fn write_plan(file: Str, plan: Plan) { write_file(file, plan.to_json()) }

// Makes each run of a program play this script, which stands in for the launcher too.
pub fn install(program: Str, script: Script) { Exec.register(own_program, script, [program]) }

// The test runs once with each.
pub fn kill_or_cut_power(runner: HostProcess) {
  if each(true, false) { runner.signal(:kill) } else { power_loss() }
}

// A table's rows, without its heading or its padding.
pub fn rows(table: Str) -> List<Text> {
  table.lines()[1..].map(line => line.words().list().join(" "))
}

// The rows that `report` or `alerts` prints now.
pub fn rows_of(command: Str) -> List<Text> {
  rows(run_command("{command} plan --data data").stdout)
}

// Each window's group and time, and its good, failed, timed-out, abandoned and running checks, as
// in "site 09:00 1 0 0 0 0".
pub fn windows() -> List<Text> {
  result = run_command("report plan --data data --windows")
  expect result.exit_code == 0
  rows(result.stdout).map(row => row.replace("2027-03-01T", "").replace(":00Z", ""))
}

// The number of events in a row of `windows`, which mustn't have a check that's still running.
pub fn events_in(window: Str) -> Int {
  numbers = window.words().list()[2..].map(word => word.to_int() else panic("it's a count"))
  expect numbers[4] == 0
  numbers.sum()
}

// The number of events in all windows.
pub fn event_count() -> Int { windows().sum(window => events_in(window)) }
