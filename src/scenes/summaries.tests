// The figures that a runner logs and prints, as windows close and whatever the clock does.
import server/scenarios { move_clock, read_file, run_command, start_command, wait, write_file }
import ./machine { rows, windows, with_plan }
import ./plans { Check, Group, Plan, site }

with scenarios

fn logged_summaries(log: Str) -> List<Text> {
  log.lines()
    .filter(line => line.contains(": window "))
    .map(line => line.replace("2027-03-01T", "").replace("\"", ""))
}

test "a window is summarized once it's over and its checks have ended" {
  plan = site([
    Check { program: "hung", interval: "1h", timeout: "90s" },
    Check { program: "up", interval: "200s", timeout: "5s" },
  ])
  with_plan(plan, () => {
    runner = start_command("run plan --data data --rounds 3")
    wait(85s)
    expect logged_summaries(runner.stderr()).is_empty()
    wait(10s)
    expect logged_summaries(runner.stderr()).size == 1
    wait(150s)
    expect logged_summaries(runner.stderr()).size == 2
    expect runner.wait_for_exit(5m) == 0
    expect logged_summaries(runner.stderr()) == [
      "info: window closed group=site window=09:00:00Z burn=1.00x good=1 bad=1 allowance=1 remaining=0",
      "info: window closed group=site window=09:03:00Z burn=0.67x good=1 bad=0 allowance=1 remaining=0",
      "info: window so far group=site window=09:06:00Z burn=0.50x good=1 bad=0 allowance=2 remaining=1",
    ]
  })
}

test "a long run's summaries still have the whole of each period once it unloads windows" {
  checks = [
    Check { program: "broken", interval: "1h", timeout: "5s" },
    Check { program: "up", interval: "1m", timeout: "5s" },
  ]
  group = Group { name: "site", period: "2m", burn_period: "4m", checks }
  with_plan(Plan { groups: [group] }, () => {
    log = run_command("run plan --data data --rounds 6").stderr

    // The one bad event is in the period of two summaries, and in the burn period of four.
    expect logged_summaries(log).map(line => copy line.cut_text("burn=").1 else "") == [
      "1.00x good=1 bad=1 allowance=1 remaining=0",
      "0.67x good=1 bad=0 allowance=1 remaining=0",
      "0.50x good=1 bad=0 allowance=1 remaining=1",
      "0.40x good=1 bad=0 allowance=1 remaining=1",
      "0.00x good=1 bad=0 allowance=1 remaining=1",
      "0.00x good=1 bad=0 allowance=1 remaining=1",
    ]
  })
}

test "an overspent budget's summary is a warning" {
  with_plan(site([Check { program: "broken", interval: "1m", timeout: "5s" }]), () => {
    expect logged_summaries(run_command("run plan --data data --rounds 1").stderr) == [
      "warn: window so far group=site window=09:00:00Z burn=2.00x good=0 bad=1 allowance=0 remaining=-1",
    ]
  })
}

test "a clock that's set far ahead and then back loses no event" {
  plan = site([
    Check { program: "up", interval: "20s", timeout: "5s" },
    Check { program: "hung", interval: "1h", timeout: "50s" },
  ])
  with_plan(plan, () => {
    runner = start_command("run plan --data data --rounds 5")
    wait(10s)
    move_clock(2400h)
    wait(60s)
    move_clock(-2400h - 1m)
    expect runner.wait_for_exit(1m) == 0
    expect windows() == ["site 09:00 2 0 1 0 0"]
    expect rows(runner.stdout()) == ["site 50% 2 1 0 1 0 0.67x"]
  })
}

test "the last figures have the whole period, though the clock was set back after the last round" {
  with_plan(site([Check { program: "slow", interval: "1h", timeout: "1m" }]), () => {
    // This is a few minutes older than the 30 days that are loaded at the start.
    write_file("data/2027-01-30T08:55:00Z.json", `{"length":60,"groups":{"site":{"failed":4}}}`)
    runner = start_command("run plan --data data --rounds 1")
    wait(5s)
    move_clock(-10m)
    expect runner.wait_for_exit(1m) == 0
    expect rows(runner.stdout()) == ["site 50% 0 4 0 2 -2 -"]
    expect logged_summaries(runner.stderr()) == [
      "warn: window so far group=site window=09:00:00Z burn=- good=1 bad=0 allowance=2 remaining=-2",
    ]
  })
}

test "a damaged window that comes into the period stops the run, and is left as it was" {
  with_plan(site([Check { program: "slow", interval: "10s", timeout: "1m" }]), () => {
    write_file("data/2027-01-30T08:55:00Z.json", "torn")
    runner = start_command("run plan --data data")
    wait(5s)
    move_clock(-10m)
    expect runner.wait_for_exit(1m) == 1 and Exec.calls.size == 1
    expect runner.stderr().count("08:55:00Z.json is damaged") == 1
    expect runner.stdout() == "" and logged_summaries(runner.stderr()).is_empty()
    expect read_file("data/2027-01-30T08:55:00Z.json") == "torn"
    move_clock(10m)
    expect windows() == ["site 09:00 1 0 0 0 0"]
  })
}
