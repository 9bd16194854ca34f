// The tests in this folder run the real main on a simulated machine, with fake programs as its
// checks. The clock starts just after 2027-03-01T09:00:00Z. This file has the helpers that they
// share, and plans.tests builds their plans.
import exec { Script }
import server/scenarios { run_command, write_file }
import /src/launcher { own_program }
import /src/main
import ./plans { Plan }

with scenarios

// Runs a scene on a machine that has this plan in the file "plan", and the programs below.
pub fn with_plan(plan: Plan, scene: fn()) {
  scenarios.run(main.main, autostart: false, files: [("plan", plan.to_json())], () => {
    Exec.only_scripts = true
    install("up", Script {})
    install("hung", Script { steps: [:sleep(24h)], ignores_signals: true })
    scene()
  })
}

pub fn write_plan(file: Str, plan: Plan) { write_file(file, plan.to_json()) }

// Makes each run of a program play this script, which stands in for the launcher too.
pub fn install(program: Str, script: Script) { Exec.register(own_program, script, [program]) }
