// These tests run the real main with fake checks, on a simulated machine whose clock starts just
// after 09:00.
import exec { Script }
import tasks
import unix { Process }
import server/scenarios {
  move_clock, power_loss, read_file, run_command, set_disk_fault, start_command, wait, write_file,
}
import ./launcher { own_program }
import ./main

with scenarios

// A check is a program of the same name, with an interval and a timeout. Its script plays the
// launcher too. One with no script gets the real launcher, which finds no such program.
fn with_checks(checks: [(Str, Str, Str)], scene: fn()) {
  entries = checks.map(
    ((
      name,
      interval,
      timeout,
    )) => "\"{name}\": \{\"command\": [\"{name}\"], \"interval\": \"{interval}\", \"timeout\": \"{timeout}\"}"
  )
  text =
    `{"window": "1m", "groups": {"site": {"objective": 50, "checks": {` + entries.join(",") + "}}}}"
  scenarios.run(
    main.main,
    autostart: false,
    files: [("plan", text)],
    other_programs: _ => main.main(),
    () => {
      Exec.register(own_program, Script {}, ["silent"])
      Exec.register(own_program, Script { steps: [:sleep(20s)] }, ["slow"])
      Exec.register(own_program, Script { code: 7, steps: [:stderr("no route\n")] }, ["broken"])
      Exec.register(own_program, Script { steps: [:sleep(24h)], ignores_signals: true }, ["hung"])
      scene()
    },
  )
}

// A table's rows, without its heading or its padding.
fn rows(table: Str) -> List<Text> {
  table.lines()[1..].map(line => line.words().list().join(" "))
}

// Each window's time, and its good, failed, timed-out, abandoned and running checks.
fn windows() -> List<Text> {
  result = run_command("report plan --data data --windows")
  expect result.exit_code == 0
  rows(result.stdout).map(row => row.replace("site 2027-03-01T", "").replace(":00Z", ""))
}

test "checks that hang can't use up the open files that another needs" {
  with_checks([("hung", "10s", "19s"), ("silent", "10s", "5s")], () => {
    // This leaves one spare place, so two of the hung check's runs fit at a time.
    Process.resource_limit.answer_next(:ok(76, 76))
    runner = start_command("run plan --data data --rounds 6")

    // The second round is 5 s late, so it and the third still hang when the fourth starts.
    wait(9s)
    set_disk_fault(:stalled("data"))
    wait(6s)
    set_disk_fault(:ok)
    expect runner.wait_for_exit(1m) == 0 and windows() == ["09:00 6 1 5 0 0"]
    expect runner.stderr().count(`too many files are open group="site" check="hung"`) == 1
  })
}

test "a signal mid-round starts nothing more, and lets the running checks end" {
  with_checks([("slow", "10s", "1m"), ("hung", "10s", "30s")], () => {
    runner = start_command("run plan --data data")
    wait(5s)
    runner.signal(each(:term, :int, :hup))
    wait(1s)
    runner.signal(each(:term, :hup))
    expect runner.wait_for_exit(1m) == 0 and Exec.calls.size == 2
    expect windows() == ["09:00 1 0 1 0 0"]
  })
}

test "a further Ctrl-C kills the running checks, and each is one bad event" {
  with_checks([("silent", "1h", "1m"), ("hung", "1h", "1m")], () => {
    runner = start_command("run plan --data data")
    for _ in 0..2 {
      wait(1s)
      runner.signal(:int)
    }

    expect runner.wait_for_exit(1s) == 0 and Exec.signals == [:kill]
    expect rows(runner.stdout()) == ["site 50% 1 1 0 1 0 1.00x"]
    expect windows() == ["09:00 1 0 0 1 0"]
  })
}

fn summaries(log: Str) -> List<Text> {
  log.lines()
    .filter(line => line.contains(": window "))
    .map(line => line.replace("2027-03-01T", "").replace("\"", ""))
}

test "a window is summarized once it's over and its checks have ended" {
  with_checks([("hung", "1h", "90s"), ("silent", "200s", "5s")], () => {
    runner = start_command("run plan --data data --rounds 3")
    wait(85s)
    expect summaries(runner.stderr()).is_empty()
    wait(10s)
    expect summaries(runner.stderr()).size == 1
    wait(150s)
    expect summaries(runner.stderr()).size == 2
    expect runner.wait_for_exit(5m) == 0
    expect summaries(runner.stderr()) == [
      "info: window closed group=site window=09:00:00Z burn=1.00x good=1 bad=1 allowance=1 remaining=0",
      "info: window closed group=site window=09:03:00Z burn=0.67x good=1 bad=0 allowance=1 remaining=0",
      "info: window so far group=site window=09:06:00Z burn=0.50x good=1 bad=0 allowance=2 remaining=1",
    ]
  })
}

test "a long run's summaries still have the whole of each period once it unloads windows" {
  with_checks([("broken", "1h", "5s"), ("silent", "1m", "5s")], () => {
    plan = read_file("plan") else panic("the scene has a plan")
    write_file("plan", plan.replace("50,", `50, "period": "2m", "burn_period": "4m",`))
    log = run_command("run plan --data data --rounds 6").stderr

    // The one bad event is in the period of two summaries, and in the burn period of four.
    expect summaries(log).map(line => copy line.cut_text("burn=").1 else "") == [
      "1.00x good=1 bad=1 allowance=1 remaining=0",
      "0.67x good=1 bad=0 allowance=1 remaining=0",
      "0.50x good=1 bad=0 allowance=1 remaining=1",
      "0.40x good=1 bad=0 allowance=1 remaining=1",
      "0.00x good=1 bad=0 allowance=1 remaining=1",
      "0.00x good=1 bad=0 allowance=1 remaining=1",
    ]
  })
}

test "an overspent budget's summary is a warning" {
  with_checks([("broken", "1m", "5s")], () => {
    expect summaries(run_command("run plan --data data --rounds 1").stderr) == [
      "warn: window so far group=site window=09:00:00Z burn=2.00x good=0 bad=1 allowance=0 remaining=-1",
    ]
  })
}

test "a clock that's set far ahead and then back loses no event" {
  with_checks([("silent", "20s", "5s"), ("hung", "1h", "50s")], () => {
    runner = start_command("run plan --data data --rounds 5")
    wait(10s)
    move_clock(2400h)
    wait(60s)
    move_clock(-2400h - 1m)
    expect runner.wait_for_exit(1m) == 0
    expect windows() == ["09:00 2 0 1 0 0"]
    expect rows(runner.stdout()) == ["site 50% 2 1 0 1 0 0.67x"]
  })
}

test "the last figures have the whole period, though the clock was set back after the last round" {
  with_checks([("slow", "1h", "1m")], () => {
    // This is a few minutes older than the 30 days that are loaded at the start.
    write_file("data/2027-01-30T08:55:00Z.json", `{"length":60,"groups":{"site":{"failed":4}}}`)
    runner = start_command("run plan --data data --rounds 1")
    wait(5s)
    move_clock(-10m)
    expect runner.wait_for_exit(1m) == 0
    expect rows(runner.stdout()) == ["site 50% 0 4 0 2 -2 -"]
    expect summaries(runner.stderr()) == [
      "warn: window so far group=site window=09:00:00Z burn=- good=1 bad=0 allowance=2 remaining=-2",
    ]
  })
}

test "a damaged window that comes into the period stops the run, and is left as it was" {
  with_checks([("slow", "10s", "1m")], () => {
    write_file("data/2027-01-30T08:55:00Z.json", "torn")
    runner = start_command("run plan --data data")
    wait(5s)
    move_clock(-10m)
    expect runner.wait_for_exit(1m) == 1 and Exec.calls.size == 1
    expect runner.stderr().count("08:55:00Z.json is damaged") == 1
    expect runner.stdout() == "" and summaries(runner.stderr()).is_empty()
    expect read_file("data/2027-01-30T08:55:00Z.json") == "torn"
    move_clock(10m)
    expect windows() == ["09:00 1 0 0 0 0"]
  })
}
