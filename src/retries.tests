// These tests run the real main with fake checks that have retries, on a simulated machine whose
// clock starts just after 09:00.
import exec { Script }
import server/scenarios { power_loss, run_command, set_disk_fault, start_command, wait, write_file }
import ./launcher { own_program }
import ./main

with scenarios

// Under an objective of 50, this fires while over three quarters of the events are bad.
const page = `"page": {"burn": 1.5, "long": "1h", "short": "5m"}`

// A group whose one check runs the program of the same name every 10 s, with a timeout of 3 s.
fn group(name: Str, settings: Str, alerts: Str = "") -> Text {
  fields = ["\"command\": [\"{name}\"]", `"interval": "10s", "timeout": "3s"`, settings]
  check = fields.filter(field => not field.is_empty()).join(",")
  "\"{name}\": \{\"objective\": 50, \"checks\": \{\"c\": \{{check}}}, \"alerts\": \{{alerts}}}"
}

fn retrying(retries: Int, retry_after: Str) -> Text {
  "\"retries\": {retries}, \"retry_after\": \"{retry_after}\""
}

fn with_plan(groups: [Text], scene: fn()) {
  plan = `{"window": "1m", "groups": {` + groups.join(",") + "}}"
  scenarios.run(main.main, autostart: false, files: [("plan", plan)], () => {
    Exec.only_scripts = true
    scene()
  })
}

// Makes the next runs of a program exit with these codes, after this long.
fn play(program: Str, codes: [Int], time: Duration = 0s) {
  for code in codes {
    Exec.register_once(own_program, Script { code, steps: [:sleep(time)] }, [program])
  }
}

fn runs_of(program: Str) -> Int { Exec.calls.count(call => call.has(program)) }

fn rows(command: Str) -> List<Text> {
  run_command("{command} plan --data data").stdout
    .lines()[1..]
    .map(line => line.words().list().join(" "))
}

// Each window's group and time, and its good, failed, timed-out, abandoned and running checks.
fn windows() -> List<Text> {
  rows("report --windows").map(row => row.replace("2027-03-01T", "").replace(":00Z", ""))
}

// Returns the log of a run, which has to succeed.
fn run_rounds(count: Int) -> Text {
  result = run_command("run plan --data data --rounds {count}")
  expect result.exit_code == 0
  result.stderr
}

// The tries in a log, without their start times.
fn logged(log: Str) -> List<Text> {
  log.lines().filter(line => line.starts_with("warn: check ")).map(line => {
    line.replace("\"", "").words().filter(word => not word.starts_with("started=")).join(" ")
  })
}

test "a check is tried until it succeeds or has no retries left, and is one event" {
  groups = [
    group("blip", retrying(5, "100ms"), page),
    group("last", retrying(2, "100ms")),
    group("late", retrying(1, "100ms"), page),
    group("plain", "", page),
    group("zero", retrying(0, "100ms")),
    group("fine", retrying(3, "100ms")),
  ]
  with_plan(groups, () => {
    for name in ["blip", "plain", "zero"] { play(name, [1, 0]) }
    for name in ["last", "late"] { play(name, [1, 1, 0]) }
    play("fine", [0])
    _ = run_rounds(1)
    expect rows("report") == [
      "blip 50% 1 0 0 0 0 0.00x",
      "last 50% 1 0 0 0 0 0.00x",
      "late 50% 0 1 0 0 -1 2.00x",
      "plain 50% 0 1 0 0 -1 2.00x",
      "zero 50% 0 1 0 0 -1 2.00x",
      "fine 50% 1 0 0 0 0 0.00x",
    ]
    expect ["blip", "last", "late", "plain", "zero", "fine"].map(name => runs_of(name))
      == [2, 3, 2, 1, 1, 1]
    expect rows("alerts") == [
      "blip page ok - 1.50x 0.00x 0.00x",
      "late page firing firing 1.50x 2.00x 2.00x",
      "plain page firing firing 1.50x 2.00x 2.00x",
    ]
  })
}

test "each try gets the whole timeout, after a wait that's a second unless the plan says" {
  (settings, pause) = each((`"retries": 1`, 1s), (retrying(1, "3500ms"), 3500ms))
  with_plan([group("web", settings)], () => {
    play("web", [1, 0], 2900ms)
    runner = start_command("run plan --data data --rounds 1")
    wait(2900ms + pause - 50ms)
    expect runs_of("web") == 1
    wait(100ms)
    expect runs_of("web") == 2
    expect runner.wait_for_exit(3s) == 0 and windows() == ["web 09:00 1 0 0 0 0"]
  })
}

test "each try that goes wrong is logged, with its number if its check has retries" {
  with_plan([group("web", retrying(2, "1s")), group("api", retrying(0, "1s"))], () => {
    Exec.register_once(own_program, Script { code: 7, steps: [:stderr("no route\n")] }, ["web"])
    play("web", [8, 9, 1, 0])
    play("api", [1, 0], 500ms)
    expect logged(run_rounds(2)) == [
      "warn: check exited with 7 group=web check=c try=1 stderr=no route",
      "warn: check exited with 1 group=api check=c",
      "warn: check exited with 8 group=web check=c try=2",
      "warn: check exited with 9 group=web check=c try=3",
      "warn: check exited with 1 group=web check=c try=1",
    ]
  })
}

test "a try that times out makes its check one bad event, though the next would succeed" {
  with_plan([group("web", retrying(5, "1s"))], () => {
    failures = each(0, 2)
    play("web", List.filled(failures, 1))
    play("web", [0], 4s)
    play("web", [0])
    expect logged(run_rounds(1))[failures..]
      == ["warn: check killed at its timeout group=web check=c try={failures + 1}"]
    expect runs_of("web") == failures + 1 and windows() == ["web 09:00 0 0 1 0 0"]
  })
}

test "a waiting check is running, holds back its judging and summary, and ends where it started" {
  with_plan([group("web", retrying(1, "90s"), page)], () => {
    // An earlier outage makes any judging page, however this check ends.
    write_file("data/2027-03-01T08:59:00Z.json", `{"length":60,"groups":{"web":{"failed":9}}}`)
    code = each(0, 1)
    play("web", [1, code])
    runner = start_command("run plan --data data --rounds 1")
    wait(89s)
    expect windows()[1..] == ["web 09:00 0 0 0 0 1"] and runner.stderr().lines().size == 1
    expect runner.wait_for_exit(2s) == 0
    expect windows()[1..] == ["web 09:00 {1 - code} {code} 0 0 0"]
    expect runner.stderr().count("alert firing") == 1 and runner.stderr().count("closed") == 1
  })
}

test "rounds start on time beside the retries, and each turn has its own, the last one too" {
  with_plan([group("web", retrying(1, "25s"))], () => {
    play("web", [1, 1, 1, 0, 1, 0])
    runner = start_command("run plan --data data --rounds 3")
    wait(21s)
    expect runs_of("web") == 3 and windows() == ["web 09:00 0 0 0 0 3"]
    expect runner.wait_for_exit(25s) == 0
    expect runs_of("web") == 6 and windows() == ["web 09:00 2 1 0 0 0"]
  })
}

test "a signal ends a waiting check at once, as one failure that's logged once and judged" {
  with_plan([group("web", retrying(5, "50s"), page)], () => {
    play("web", [1, 0])
    runner = start_command("run plan --data data" + each("", " --rounds 1"))
    wait(5s)
    runner.signal(each(:term, :int, :hup))
    expect runner.wait_for_exit(1s) == 0 and runs_of("web") == 1
    expect windows() == ["web 09:00 0 1 0 0 0"] and logged(runner.stderr()).size == 1
    expect rows("alerts") == ["web page firing firing 1.50x 2.00x 2.00x"]
  })
}

test "a signal lets a running try end, and that's the check's last" {
  with_plan([group("web", retrying(5, "1ms"))], () => {
    code = each(0, 1)
    play("web", [1, code, 0], 2s)
    runner = start_command("run plan --data data")
    wait(3s)
    runner.signal(:term)
    expect runner.wait_for_exit(2s) == 0 and runs_of("web") == 2
    expect windows() == ["web 09:00 {1 - code} {code} 0 0 0"]
  })
}

test "a further Ctrl-C abandons a running retry" {
  with_plan([group("web", retrying(5, "1ms"))], () => {
    play("web", [1, 0], 2900ms)
    runner = start_command("run plan --data data")
    wait(3s)
    for _ in 0..2 {
      wait(1s)
      runner.signal(:int)
    }

    expect runner.wait_for_exit(1s) == 0 and windows() == ["web 09:00 0 0 0 1 0"]
    expect logged(runner.stderr())[1..] == ["warn: check abandoned group=web check=c try=2"]
  })
}

test "a kill or a power cut makes one bad event of a waiting check" {
  with_plan([group("web", retrying(5, "2s"))], () => {
    play("web", [1, 1, 1])
    runner = start_command("run plan --data data")
    wait(each(1s, 5s))
    if each(true, false) { runner.signal(:kill) } else { power_loss() }
    wait(1s)
    expect windows() == ["web 09:00 0 0 0 1 0"]
  })
}

test "a signal that came while the data folder hung stops a retry that has come due since" {
  with_plan([group("web", retrying(1, "4s")), group("api", "")], () => {
    play("web", [1, 0])
    play("api", [0], 2s)
    runner = start_command("run plan --data data --rounds 1")
    wait(1s)
    set_disk_fault(:stalled("data"))
    wait(2s)
    runner.signal(:term)
    wait(5s)
    set_disk_fault(:ok)
    expect runner.wait_for_exit(1s) == 0 and runs_of("web") == 1
    expect windows() == ["web 09:00 0 1 0 0 0", "api 09:00 1 0 0 0 0"]
  })
}

test "a signal during a round's slow save stops the earlier round's retry" {
  with_plan([group("web", retrying(1, "11s"))], () => {
    play("web", [1, 0, 0])
    runner = start_command("run plan --data data")
    wait(9s)
    set_disk_fault(:stalled("data"))
    wait(1500ms)
    runner.signal(:term)
    wait(5s)
    set_disk_fault(:ok)

    // The second round was already counted, and is taken back.
    expect runner.wait_for_exit(1s) == 0 and runs_of("web") == 1
    expect windows() == ["web 09:00 0 1 0 0 0"]
  })
}

test "a failed save costs a waiting check none of its retries" {
  with_plan([group("web", retrying(1, "15s"))], () => {
    play("web", [1, 0])
    runner = start_command("run plan --data data")
    wait(5s)
    set_disk_fault(:full)
    wait(7s)
    expect runner.stderr().contains("the data folder failed")
    set_disk_fault(:ok)
    expect runner.wait_for_exit(4s) == 1 and runs_of("web") == 2
    expect windows() == ["web 09:00 1 0 0 0 0"]
  })
}

test "whatever fails, a check that's retried is one event, and isn't run too often" {
  with_plan([group("web", retrying(2, "1s"))], () => {
    play("web", [0, 1, 1, 0, 0])
    _ = run_rounds(1)
    result = simulate(() => run_command("run plan --data data --rounds 1"))
    counts = rows("report")[0].words().filter_map(word => word.to_int())
    [good, bad, running, ..] = counts else panic("a row has every column")

    // Unlike Exec.calls, this has the starts that were made to fail.
    tries = Exec.spawn.calls.size - 1
    expect running == 0 and good + bad <= 2 and tries <= 3
    if tries > 0 { expect good + bad == 2 }

    // Only a signal can keep a run that succeeds from starting its check, which then has no event.
    if tries == 0 and result.exit_code == 0 {
      expect good + bad == 1 and result.stderr.contains("stopping once the running checks end")
    }

    // Only its third run can succeed, and a fault may make that fail too.
    if good == 2 { expect runs_of("web") == 4 } else { expect good == 1 }
  })
}
