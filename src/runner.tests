// These tests run the real main with fake checks, on a simulated machine whose clock starts just
// after 09:00.
import exec { Script }
import tasks
import server/scenarios {
  move_clock, power_loss, read_file, run_command, set_disk_fault, start_command, wait, write_file,
}
import ./launcher { own_program }
import ./main

with scenarios

// A check is a program of the same name, with an interval and a timeout. Its script plays the
// launcher too. One with no script gets the real launcher, which finds no such program.
fn with_checks(checks: [(Str, Str, Str)], scene: fn()) {
  entries = checks.map(
    ((
      name,
      interval,
      timeout,
    )) => "\"{name}\": \{\"command\": [\"{name}\"], \"interval\": \"{interval}\", \"timeout\": \"{timeout}\"}"
  )
  text =
    `{"window": "1m", "groups": {"site": {"objective": 50, "checks": {` + entries.join(",") + "}}}}"
  scenarios.run(
    main.main,
    autostart: false,
    files: [("plan", text)],
    other_programs: _ => main.main(),
    () => {
      Exec.register(own_program, Script {}, ["silent"])
      Exec.register(own_program, Script { steps: [:sleep(20s)] }, ["slow"])
      Exec.register(own_program, Script { code: 7, steps: [:stderr("no route\n")] }, ["broken"])
      Exec.register(own_program, Script { steps: [:sleep(24h)], ignores_signals: true }, ["hung"])
      scene()
    },
  )
}

// A table's rows, without its heading or its padding.
fn rows(table: Str) -> List<Text> {
  table.lines()[1..].map(line => line.words().list().join(" "))
}

// Each window's time, and its good, failed, timed-out, abandoned and running checks.
fn windows() -> List<Text> {
  result = run_command("report plan --data data --windows")
  expect result.exit_code == 0
  rows(result.stdout).map(row => row.replace("site 2027-03-01T", "").replace(":00Z", ""))
}

test "a signal mid-round starts nothing more, and lets the running checks end" {
  with_checks([("slow", "10s", "1m"), ("hung", "10s", "30s")], () => {
    runner = start_command("run plan --data data")
    wait(5s)
    runner.signal(each(:term, :int, :hup))
    wait(1s)
    runner.signal(each(:term, :hup))
    expect runner.wait_for_exit(1m) == 0 and Exec.calls.size == 2
    expect windows() == ["09:00 1 0 1 0 0"]
  })
}

test "a further Ctrl-C kills the running checks, and each is one bad event" {
  with_checks([("silent", "1h", "1m"), ("hung", "1h", "1m")], () => {
    runner = start_command("run plan --data data")
    for _ in 0..2 {
      wait(1s)
      runner.signal(:int)
    }

    expect runner.wait_for_exit(1s) == 0 and Exec.signals == [:kill]
    expect rows(runner.stdout()) == ["site 50% 1 1 0 1 0 1.00x"]
    expect windows() == ["09:00 1 0 0 1 0"]
  })
}
