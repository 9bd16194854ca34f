// These tests run the real main with fake checks, on a simulated machine whose clock starts just
// after 09:00.
import exec { Script }
import io
import tasks
import unix { Process }
import server/scenarios {
  move_clock, power_loss, read_file, run_command, set_disk_fault, start_command, wait, write_file,
}
import ./launcher { own_program }
import ./main

with scenarios

// A check is a program of the same name, with an interval and a timeout. Its script plays the
// launcher too. One with no script gets the real launcher, which finds no such program.
fn with_checks(checks: [(Str, Str, Str)], scene: fn()) {
  entries = checks.map(
    ((
      name,
      interval,
      timeout,
    )) => "\"{name}\": \{\"command\": [\"{name}\"], \"interval\": \"{interval}\", \"timeout\": \"{timeout}\"}"
  )
  text =
    `{"window": "1m", "groups": {"site": {"objective": 50, "checks": {` + entries.join(",") + "}}}}"
  scenarios.run(
    main.main,
    autostart: false,
    files: [("plan", text)],
    other_programs: _ => main.main(),
    () => {
      Exec.register(own_program, Script {}, ["silent"])
      Exec.register(own_program, Script { steps: [:sleep(20s)] }, ["slow"])
      Exec.register(own_program, Script { code: 7, steps: [:stderr("no route\n")] }, ["broken"])
      Exec.register(own_program, Script { steps: [:sleep(24h)], ignores_signals: true }, ["hung"])
      scene()
    },
  )
}

// A table's rows, without its heading or its padding.
fn rows(table: Str) -> List<Text> {
  table.lines()[1..].map(line => line.words().list().join(" "))
}

// Each window's time, and its good, failed, timed-out, abandoned and running checks.
fn windows() -> List<Text> {
  result = run_command("report plan --data data --windows")
  expect result.exit_code == 0
  rows(result.stdout).map(row => row.replace("site 2027-03-01T", "").replace(":00Z", ""))
}

test "each exit is one event, and the bad ones are logged" {
  with_checks([("silent", "10s", "5s"), ("broken", "20s", "5s"), ("missing", "1h", "5s")], () => {
    result = run_command("run plan --data data --rounds 3")
    expect result.exit_code == 0 and rows(result.stdout) == ["site 50% 3 3 0 3 0 1.00x"]
    expect windows() == ["09:00 3 3 0 0 0"]
    expect result.stderr.count(`warn: check exited with 7 group="site" check="broken"`) == 2
    expect result.stderr.count(`stderr="no route"`) == 2
    expect result.stderr.count(`warn: check exited with 127 group="site" check="missing"`) == 1
    expect result.stderr.count(`stderr="couldn't start: no such file or folder"`) == 1
    expect not result.stderr.contains("silent")
  })
}

test "a timeout is one bad event where it started, though the kill is in a later window" {
  with_checks([("hung", "1h", "90s"), ("silent", "70s", "5s")], () => {
    runner = start_command("run plan --data data --rounds 2")
    wait(80s)
    expect windows() == ["09:00 1 0 0 0 1", "09:01 1 0 0 0 0"]
    expect runner.wait_for_exit(11s) == 0 and Exec.signals == [:kill]
    expect windows() == ["09:00 1 0 1 0 0", "09:01 1 0 0 0 0"]
    expect runner.stderr()
        .count(`killed at its timeout group="site" check="hung" started=2027-03-01T09:00:`)
      == 1
  })
}

test "a check is started again while its last run still hangs" {
  with_checks([("hung", "10s", "1m")], () => {
    expect run_command("run plan --data data --rounds 8").exit_code == 0
    expect windows() == ["09:00 0 0 6 0 0", "09:01 0 0 2 0 0"]
  })
}

test "checks that hang can't use up the open files that another needs" {
  with_checks([("hung", "10s", "19s"), ("silent", "10s", "5s")], () => {
    // This leaves one spare place, so two of the hung check's runs fit at a time.
    Process.resource_limit.answer_next(:ok(76, 76))
    runner = start_command("run plan --data data --rounds 6")

    // The second round is 5 s late, so it and the third still hang when the fourth starts.
    wait(9s)
    set_disk_fault(:stalled("data"))
    wait(6s)
    set_disk_fault(:ok)
    expect runner.wait_for_exit(1m) == 0 and windows() == ["09:00 6 1 5 0 0"]
    expect runner.stderr().count(`too many files are open group="site" check="hung"`) == 1
  })
}

test "a kill or a power cut makes one bad event of each running check" {
  with_checks([("slow", "1h", "1m"), ("silent", "1h", "1m")], () => {
    runner = start_command("run plan --data data")
    wait(5s)
    if each(true, false) { runner.signal(:kill) } else { power_loss() }
    wait(1m)
    expect windows() == ["09:00 1 0 0 1 0"]
    expect run_command("run plan --data data --rounds 1").stderr
      .contains("abandoned by an earlier run")
    expect not run_command("run plan --data data --rounds 1").stderr
      .contains("abandoned by an earlier run")
    expect windows() == ["09:00 1 0 0 1 0", "09:01 4 0 0 0 0"]
  })
}

test "a round that can't be saved isn't started" {
  with_checks([("silent", "10s", "5s")], () => {
    runner = start_command("run plan --data data")
    wait(5s)
    set_disk_fault(:full)
    expect runner.wait_for_exit(1m) == 1 and runner.stderr().contains("the data folder failed")
    set_disk_fault(:ok)
    expect Exec.calls.size == 1 and windows() == ["09:00 1 0 0 0 0"]
  })
}

test "results that couldn't be saved are kept until the disk recovers" {
  with_checks([("slow", "1h", "1m"), ("hung", "1h", "40s")], () => {
    runner = start_command("run plan --data data")
    wait(5s)
    set_disk_fault(:full)
    wait(25s)
    set_disk_fault(:ok)
    expect runner.wait_for_exit(1m) == 1
    expect windows() == ["09:00 1 0 1 0 0"]
  })
}

test "a slow disk doesn't let a check overrun its timeout" {
  with_checks([("silent", "1h", "1m"), ("slow", "1h", "19s")], () => {
    set_disk_fault(:slow(12s))
    expect run_command("run plan --data data --rounds 1").exit_code == 0
    set_disk_fault(:ok)
    expect windows().map(row => copy row[6..]) == ["1 0 1 0 0"] and Exec.signals == [:kill]
  })
}

test "a data folder that hangs doesn't keep checks from being timed" {
  with_checks([("broken", "1h", "5s"), ("slow", "1h", "25s"), ("hung", "1h", "10s")], () => {
    Exec.register(own_program, Script { code: 7, steps: [:sleep(2s)] }, ["broken"])
    runner = start_command("run plan --data data --rounds 1")
    wait(1s)
    set_disk_fault(:stalled("data"))
    wait(40s)
    expect Exec.signals == [:kill]
    set_disk_fault(:ok)
    expect runner.wait_for_exit(1m) == 0 and windows() == ["09:00 1 1 1 0 0"]
  })
}

test "whichever file hangs, and at whatever step, each running check gets the event that it earned" {
  with_checks([("slow", "1h", "25s"), ("hung", "1h", "10s"), ("silent", "4s", "5s")], () => {
    // Setting the clock back makes the next round list the folder and read this window.
    earlier = "data/2027-01-30T08:55:00Z.json"
    write_file(earlier, `{"length":60,"groups":{}}`)
    Exec.register(own_program, Script { steps: [:sleep(2s)] }, ["silent"])
    runner = start_command("run plan --data data")
    wait(each(1s, 3s, 5s, 7s))
    set_disk_fault(
      :stalled(each("data", "data/2027-03-01T09:00:00Z.json", earlier)),
      optional: true,
    )
    shift = each(0m, 10m)
    move_clock(-shift)
    wait(28s)  // This outlasts the checks' timeouts, but not a read's.
    expect Exec.signals == [:kill]

    runner.signal(:term)
    set_disk_fault(:ok)
    expect runner.wait_for_exit(1m) == 0
    move_clock(shift)
    expect rows(run_command("report plan --data data").stdout)[0]
      .starts_with("site 50% {Exec.calls.size - 1} 1 0 ")
  })
}

test "a read that hangs for 30 s stops the run, and costs the running checks nothing" {
  with_checks([("slow", "1h", "25s"), ("hung", "1h", "10s"), ("silent", "4s", "5s")], () => {
    write_file("data/2027-01-30T08:55:00Z.json", `{"length":60,"groups":{}}`)
    runner = start_command("run plan --data data")
    wait(1s)
    set_disk_fault(:stalled("data/2027-01-30T08:55:00Z.json"))
    move_clock(-10m)
    wait(40s)
    set_disk_fault(:ok)
    expect runner.wait_for_exit(1m) == 1 and runner.stderr().contains("the data folder failed")
    move_clock(10m)
    expect windows() == ["09:00 2 0 1 0 0"]
  })
}

test "a signal mid-round starts nothing more, and lets the running checks end" {
  with_checks([("slow", "10s", "1m"), ("hung", "10s", "30s")], () => {
    runner = start_command("run plan --data data")
    wait(5s)
    runner.signal(each(:term, :int, :hup))
    wait(1s)
    runner.signal(each(:term, :hup))
    expect runner.wait_for_exit(1m) == 0 and Exec.calls.size == 2
    expect windows() == ["09:00 1 0 1 0 0"]
  })
}

test "a further Ctrl-C kills the running checks, and each is one bad event" {
  with_checks([("silent", "1h", "1m"), ("hung", "1h", "1m")], () => {
    runner = start_command("run plan --data data")
    for _ in 0..2 {
      wait(1s)
      runner.signal(:int)
    }

    expect runner.wait_for_exit(1s) == 0 and Exec.signals == [:kill]
    expect rows(runner.stdout()) == ["site 50% 1 1 0 1 0 1.00x"]
    expect windows() == ["09:00 1 0 0 1 0"]
  })
}

test "of two runners started together one runs, and reports beside it count each check once" {
  with_checks([("slow", "1h", "1m"), ("hung", "1h", "30s")], () => {
    expect run_command("run plan --data data --rounds 1").exit_code == 0
    results = simulate(
      only: [],
      () => tasks.map(
        [
          "run plan --data data --rounds 1",
          "report plan --data data",
          "run plan --data data --rounds 1",
        ],
        line => run_command(line),
      ),
    )
    expect [results[0].exit_code, results[2].exit_code].sorted() == [0, 1]
    expect rows(results[1].stdout)[0] is "site 50% 1 1 0 1 0 1.00x" | "site 50% 1 1 2 1 0 1.00x"
    expect windows() == ["09:00 2 0 2 0 0"]
  })
}

test "a runner whose folder was removed doesn't overwrite the next runner's events" {
  with_checks([("broken", "10s", "5s")], () => {
    first = start_command("run plan --data data --rounds 5")
    wait(1s)
    io.remove_tree("data")
    expect run_command("run plan --data data --rounds 2").exit_code == 0
    code = first.wait_for_exit(1m)
    expect windows() == ["09:00 0 2 0 0 0"]
    expect code == 1 and first.stderr().contains("isn't the one that this runner locked")
  })
}

test "however and whenever its folder is replaced, a runner writes only to the one that it locked" {
  with_checks([("slow", "30s", "1m")], () => {
    runner = start_command("run plan --data data")

    // The next save is an exit's, a round's, or the first of a new window.
    wait(each(5s, 25s, 55s))
    started = Exec.calls.size
    io.rename("data", "moved")
    if each(true, false) { io.make_folders("data") } else { copy_folder("moved", "data") }
    has_second = each(true, false)
    if has_second {
      expect run_command("run plan --data data --rounds 1").exit_code == 0
    }

    before = windows()
    expect runner.wait_for_exit(1m) == 1
    expect windows() == before and Exec.calls.size == started + Int(has_second)

    io.remove_tree("data")
    io.rename("moved", "data")
    expect event_count() == started
  })
}

test "if runner.lock is deleted, a second runner waits for the first to end" {
  with_checks([("slow", "1h", "1m")], () => {
    first = start_command("run plan --data data --rounds 1")
    wait(1s)
    io.remove("data/runner.lock")
    second = start_command("run plan --data data --rounds 1")
    wait(10s)
    expect Exec.calls.size == 1 and windows() == ["09:00 0 0 0 0 1"]
    expect first.wait_for_exit(1m) == 0 and second.wait_for_exit(1m) == 0
    expect windows() == ["09:00 2 0 0 0 0"]
  })
}

test "a runner keeps its runner.id as new as its windows, and saves nothing without it" {
  with_checks([("silent", "1m", "5s")], () => {
    runner = start_command("run plan --data data")
    wait(10m + 30s)
    expect io.stat("data/runner.id") is some(file) and Clock.now() - file.modified.moment() < 1m
    io.remove("data/runner.id")
    expect runner.wait_for_exit(1m) == 1 and Exec.calls.size == 11 and event_count() == 11
  })
}

fn copy_folder(from: Path, to: Path) {
  io.make_folders(to)
  for name in io.list_names(from) { io.copy_file("{from}/{name}", "{to}/{name}") }
}

// The number of events in all windows, none of which may have a check that's still running.
fn event_count() -> Int {
  windows().sum(row => {
    counts = row.words().list()[1..].map(word => word.to_int() else panic("it's a count"))
    expect counts[4] == 0
    counts.sum()
  })
}

test "whatever fails, no check that started is lost or counted twice" {
  with_checks([("silent", "1m", "5s"), ("hung", "1m", "70s")], () => {
    expect run_command("run plan --data data --rounds 1").exit_code == 0
    result = simulate(() => run_command("run plan --data data --rounds 2"))
    counted = event_count()

    // Unlike Exec.calls, this has the starts that were made to fail.
    started = Exec.spawn.calls.size

    // A round is saved before it starts, so the round that a fault cut short may count in full.
    expect counted % 2 == 0 and started <= counted <= started + 2
    if result.exit_code == 0 { expect counted == started }

    expect run_command("run plan --data data --rounds 1").exit_code == 0
    expect event_count() == counted + 2
  })
}

test "what's reported after a kill outlasts a power cut" {
  with_checks([("silent", "1m", "5s")], () => {
    set_disk_fault(:slow(2s))
    runner = start_command("run plan --data data")
    wait(each(1..12) * 1s)
    runner.signal(:kill)
    set_disk_fault(:ok)
    before = run_command("report plan --data data --windows")
    power_loss()
    expect run_command("report plan --data data --windows") == before
  })
}

fn summaries(log: Str) -> List<Text> {
  log.lines()
    .filter(line => line.contains(": window "))
    .map(line => line.replace("2027-03-01T", "").replace("\"", ""))
}

test "a window is summarized once it's over and its checks have ended" {
  with_checks([("hung", "1h", "90s"), ("silent", "200s", "5s")], () => {
    runner = start_command("run plan --data data --rounds 3")
    wait(85s)
    expect summaries(runner.stderr()).is_empty()
    wait(10s)
    expect summaries(runner.stderr()).size == 1
    wait(150s)
    expect summaries(runner.stderr()).size == 2
    expect runner.wait_for_exit(5m) == 0
    expect summaries(runner.stderr()) == [
      "info: window closed group=site window=09:00:00Z burn=1.00x good=1 bad=1 allowance=1 remaining=0",
      "info: window closed group=site window=09:03:00Z burn=0.67x good=1 bad=0 allowance=1 remaining=0",
      "info: window so far group=site window=09:06:00Z burn=0.50x good=1 bad=0 allowance=2 remaining=1",
    ]
  })
}

test "a long run's summaries still have the whole of each period once it unloads windows" {
  with_checks([("broken", "1h", "5s"), ("silent", "1m", "5s")], () => {
    plan = read_file("plan") else panic("the scene has a plan")
    write_file("plan", plan.replace("50,", `50, "period": "2m", "burn_period": "4m",`))
    log = run_command("run plan --data data --rounds 6").stderr

    // The one bad event is in the period of two summaries, and in the burn period of four.
    expect summaries(log).map(line => copy line.cut_text("burn=").1 else "") == [
      "1.00x good=1 bad=1 allowance=1 remaining=0",
      "0.67x good=1 bad=0 allowance=1 remaining=0",
      "0.50x good=1 bad=0 allowance=1 remaining=1",
      "0.40x good=1 bad=0 allowance=1 remaining=1",
      "0.00x good=1 bad=0 allowance=1 remaining=1",
      "0.00x good=1 bad=0 allowance=1 remaining=1",
    ]
  })
}

test "an overspent budget's summary is a warning" {
  with_checks([("broken", "1m", "5s")], () => {
    expect summaries(run_command("run plan --data data --rounds 1").stderr) == [
      "warn: window so far group=site window=09:00:00Z burn=2.00x good=0 bad=1 allowance=0 remaining=-1",
    ]
  })
}

test "a clock that's set far ahead and then back loses no event" {
  with_checks([("silent", "20s", "5s"), ("hung", "1h", "50s")], () => {
    runner = start_command("run plan --data data --rounds 5")
    wait(10s)
    move_clock(2400h)
    wait(60s)
    move_clock(-2400h - 1m)
    expect runner.wait_for_exit(1m) == 0
    expect windows() == ["09:00 2 0 1 0 0"]
    expect rows(runner.stdout()) == ["site 50% 2 1 0 1 0 0.67x"]
  })
}

test "the last figures have the whole period, though the clock was set back after the last round" {
  with_checks([("slow", "1h", "1m")], () => {
    // This is a few minutes older than the 30 days that are loaded at the start.
    write_file("data/2027-01-30T08:55:00Z.json", `{"length":60,"groups":{"site":{"failed":4}}}`)
    runner = start_command("run plan --data data --rounds 1")
    wait(5s)
    move_clock(-10m)
    expect runner.wait_for_exit(1m) == 0
    expect rows(runner.stdout()) == ["site 50% 0 4 0 2 -2 -"]
    expect summaries(runner.stderr()) == [
      "warn: window so far group=site window=09:00:00Z burn=- good=1 bad=0 allowance=2 remaining=-2",
    ]
  })
}

test "a damaged window that comes into the period stops the run, and is left as it was" {
  with_checks([("slow", "10s", "1m")], () => {
    write_file("data/2027-01-30T08:55:00Z.json", "torn")
    runner = start_command("run plan --data data")
    wait(5s)
    move_clock(-10m)
    expect runner.wait_for_exit(1m) == 1 and Exec.calls.size == 1
    expect runner.stderr().count("08:55:00Z.json is damaged") == 1
    expect runner.stdout() == "" and summaries(runner.stderr()).is_empty()
    expect read_file("data/2027-01-30T08:55:00Z.json") == "torn"
    move_clock(10m)
    expect windows() == ["09:00 1 0 0 0 0"]
  })
}
