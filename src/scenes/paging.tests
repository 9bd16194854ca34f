// When an alert is judged, and how its notices are logged, saved and delivered.
import exec { Script }
import io
import server/scenarios { power_loss, run_command, set_disk_fault, start_command, wait, write_file }
import ./machine {
  install, install_once, kill_or_cut_power, logged_notices, play, rows_of, run_rounds, told,
  with_plan, write_plan,
}
import ./plans { Alert, Check, Group, Plan, Timing, group, notifying, page }

with scenarios

test "an outage is logged once as it starts and once as it ends, with the figures of the time" {
  with_plan(Plan { groups: [group("web", ["down"], [page])] }, () => {
    play("down", [1, 1, 0, 0, 1, 1, 1, 1, 1])
    expect logged_notices(run_rounds(9)) == [
      "warn: alert firing group=web alert=page 09:00:00 long=2.00x short=2.00x remaining=-1",
      "info: alert resolved group=web alert=page 09:00:20 long=1.34x short=1.34x remaining=-1",
      "warn: alert firing group=web alert=page 09:01:20 long=1.56x short=1.56x remaining=-3",
    ]
    expect rows_of("alerts") == ["web page firing firing 1.50x 1.56x 1.56x"]
  })
}

test "one quick failure among slower successes pages nobody" {
  groups = [group("api", ["down", "brief", "brief"], [page]), group("web", ["up"], [page])]
  with_plan(Plan { groups }, () => {
    expect logged_notices(run_rounds(2)).is_empty()
    expect rows_of("alerts")
      == ["api page ok - 1.50x 0.67x 0.67x", "web page ok - 1.50x 0.00x 0.00x"]
  })
}

test "a group is judged when its own round ends, whatever else is still running" {
  with_plan(Plan { groups: [group("web", ["down"], [page]), group("api", ["hung"])] }, () => {
    // The first round is still running when the second ends.
    play("down", [0], 50s)
    runner = start_command("run plan --data data --rounds 2")
    wait(9s)
    expect logged_notices(runner.stderr()).is_empty()
    wait(2s)
    expect rows_of("alerts") == ["web page firing firing 1.50x 2.00x 2.00x"]
    expect runner.wait_for_exit(2m) == 0
    expect rows_of("alerts") == ["web page ok resolved 1.50x 1.00x 1.00x"]
  })
}

test "notices are kept by name through a restart, a change of settings and a time out of the plan" {
  with_plan(Plan { groups: [group("web", ["down"], [page])] }, () => {
    expect logged_notices(run_rounds(1)).size == 1
    write_plan("plan", Plan { groups: [group("web", ["down"], [Alert { ..page, burn: 1.2 }])] })
    expect logged_notices(run_rounds(1)).is_empty()
    write_plan("plan", Plan { groups: [group("web", ["up"]), group("api", ["down"], [page])] })
    expect logged_notices(run_rounds(3)).size == 1
    write_plan("plan", Plan { groups: [group("web", ["up"], [page])] })
    expect rows_of("alerts") == ["web page ok firing 1.50x 0.80x 0.80x"]
    expect logged_notices(run_rounds(1))[0].starts_with("info: alert resolved group=web")
  })
}

test "a long span keeps the windows that are older than every period" {
  web = Group { ..group("web", ["down"], [page]), period: "1m", burn_period: "1m" }
  with_plan(Plan { groups: [web] }, () => {
    // These successes are loaded at the start, and hold the page back until the 61st failure.
    write_file("data/2027-03-01T08:30:00Z.json", `{"length":60,"groups":{"web":{"good":20}}}`)
    expect logged_notices(run_rounds(61))
      == ["warn: alert firing group=web alert=page 09:10:00 long=1.51x short=2.00x remaining=-4"]
  })
}

test "a round isn't judged until it has been saved" {
  with_plan(Plan { groups: [group("web", ["down"], [page]), group("api", ["hung"])] }, () => {
    play("down", [1], 2s)
    runner = start_command("run plan --data data")
    wait(1s)
    set_disk_fault(:full)
    wait(30s)
    expect logged_notices(runner.stderr()).is_empty()
    set_disk_fault(:ok)
    expect runner.wait_for_exit(1m) == 1 and logged_notices(runner.stderr()).size == 1
    expect rows_of("alerts") == ["web page firing firing 1.50x 2.00x 2.00x"]
  })
}

test "a notice waits for the next run if its notify hangs, and keeps the figures it was made with" {
  api = group("api", ["down", "brief", "brief", "brief"], [notifying("tell")])
  with_plan(Plan { groups: [group("web", ["down"], [notifying("hung")]), api] }, () => {
    log = run_rounds(2)
    expect log.count(`warn: notify killed at its timeout group="web" alert="page"`) == 1
    expect rows_of("report") == ["web 50% 0 2 0 1 -1 2.00x", "api 50% 6 2 0 4 2 0.50x"]
    expect rows_of("alerts")
      == ["web page firing undelivered 1.50x 2.00x 2.00x", "api page ok - 1.50x 0.50x 0.50x"]

    write_plan("plan", Plan { groups: [group("web", ["up"], [notifying("tell")])] })
    expect logged_notices(run_rounds(3)).size == 1
    expect rows_of("alerts") == ["web page ok resolved 1.50x 0.80x 0.80x"]
    expect told() == [
      "web page firing 09:00:00 2.00x 2.00x -1",
      "web page firing 09:00:00 2.00x 2.00x -1",
      "web page resolved 09:00:35 1.00x 1.00x 0",
    ]
  })
}

test "a notify that fails is logged and tried at each judging, and no new notice overtakes it" {
  with_plan(Plan { groups: [group("web", ["up"], [notifying("tell")])] }, () => {
    play("up", [1])
    install_once("tell", Script { code: 7, steps: [:stderr("no route\n")] })
    play("tell", [1])
    log = run_rounds(5)
    expect log.count(`warn: notify exited with 7 group="web" alert="page" stderr="no route"`) == 1
    expect logged_notices(log).size == 2
    expect told()
      == List<Text>.filled(3, "web page firing 09:00:00 2.00x 2.00x -1")
        + ["web page resolved 09:00:30 0.50x 0.50x 1"]
  })
}

test "an undelivered notice isn't sent once its alert has gone, and needs no notify once that has" {
  with_plan(Plan { groups: [group("web", ["down"], [notifying("missing")])] }, () => {
    expect run_rounds(1).contains("warn: notify couldn't start")
    write_plan("plan", Plan { groups: [group("web", ["up"], [notifying("tell", name: "other")])] })
    _ = run_rounds(1)
    write_plan("plan", Plan { groups: [group("web", ["up"], [page])] })
    expect rows_of("alerts") == ["web page ok undelivered 1.50x 1.00x 1.00x"]
    _ = run_rounds(1)
    expect rows_of("alerts") == ["web page ok firing 1.50x 0.67x 0.67x"] and told().size == 1
  })
}

test "a notice that can't be saved is neither logged nor sent until it has been" {
  groups = [group("web", ["down"], [notifying("tell")]), group("api", ["hung"])]
  with_plan(Plan { groups }, () => {
    play("down", [1], 2s)
    runner = start_command("run plan --data data")
    wait(1s)
    io.make_folders("data/notices.json")
    wait(30s)
    expect runner.stderr().contains("the data folder failed")
    expect logged_notices(runner.stderr()).is_empty() and Exec.calls.size == 2

    recovers = each(true, false)
    if recovers { io.remove("data/notices.json") }
    expect runner.wait_for_exit(1m) == 1
    expect logged_notices(runner.stderr()).size == Int(recovers) and told().size == Int(recovers)
    expect rows_of("report") == ["web 50% 0 1 0 0 -1 2.00x", "api 50% 0 1 0 0 -1 2.00x"]
  })
}

test "a data folder that hangs on the notices doesn't keep a check or a notify from being timed" {
  alerts = [notifying("brief", name: "a"), notifying("hung", name: "b")]
  with_plan(Plan { groups: [group("web", ["down"], alerts), group("api", ["hung"])] }, () => {
    runner = start_command("run plan --data data --rounds 1")
    wait(1s)
    set_disk_fault(:stalled("data"))  // The next save has only the first alert's delivery.
    wait(65s)
    expect Exec.signals == [:kill, :kill] and runner.exit_code() is none
    set_disk_fault(:ok)
    expect runner.wait_for_exit(1m) == 0
    expect rows_of("alerts")
      == ["web a firing firing 1.50x 2.00x 2.00x", "web b firing undelivered 1.50x 2.00x 2.00x"]
  })
}

// Runs until an outage is well over, and checks that each notice which was logged, saved or sent
// has been delivered in its turn. Returns the number of times that one was sent again.
fn settle(log: Str) -> Int {
  write_plan("plan", Plan { groups: [group("web", ["up"], [notifying("tell")])] })
  made = logged_notices(log + run_rounds(6))
  var sent = told()
  sent.dedup()
  for i, line in sent {
    expect line.contains(if i % 2 == 0 { " firing " } else { " resolved " })
  }

  for line in made {
    words = line.words().list()
    expect sent.any(notice => notice.contains(" {words[2]} {words[5]} "))
  }

  expect sent.size % 2 == 0 and made.size <= sent.size
  expect rows_of("alerts")[0]
    .starts_with(if sent.is_empty() { "web page ok - " } else { "web page ok resolved " })
  told().size - sent.size
}

test "at whatever step a kill or a power cut comes, no notice is lost, and only one in flight is repeated" {
  with_plan(Plan { groups: [group("web", ["up"], [notifying("tell")])] }, () => {
    play("up", [1])
    set_disk_fault(:slow(1s))
    runner = start_command("run plan --data data --rounds 2")
    wait(each(0..40) * 1s + 500ms)
    kill_or_cut_power(runner)
    set_disk_fault(:ok)
    wait(1s)

    // What this shows has to outlast another power cut.
    shown = rows_of("alerts")
    power_loss()
    expect rows_of("alerts") == shown
    is_waiting = shown.any(row => row.contains("undelivered"))
    had_told = told().size
    expect settle(runner.stderr()) <= Int(is_waiting)
    if is_waiting { expect told().size > had_told }
  })
}

test "whatever fails, notices alternate and none is lost" {
  with_plan(Plan { groups: [group("web", ["up"], [notifying("tell")])] }, () => {
    play("up", [1])
    result = simulate(() => run_command("run plan --data data --rounds 2"))

    // A notice is sent again only after a failure of its notify or of the runner.
    expect settle(result.stderr)
      <= result.stderr.count("warn: notify ") + Int(result.exit_code != 0)
  })
}

type ShortSeconds = Int where 1 <= it <= 16

test "under any plan that's accepted, a check that never passes pages once and sends no all-clear" (
  timing: Timing,
  short: ShortSeconds,
) {
  // Under this objective, the alert is ok only if its short span has no failure.
  web = Group {
    name: "web",
    objective: 100,
    checks: [Check { program: "up", interval: "500ms", timeout: "100ms" }, timing.check("down")],
    alerts: [Alert { burn: 1, long: "1m", short: "{short}s" }],
  }

  with_plan(Plan { window: "250ms", groups: [web] }, () => {
    install("down", Script { code: 1, steps: [:sleep(timing.timeout * 1s - 50ms)] })
    result = run_command("run plan --data data --rounds {2 * (short + timing.interval) + 2}")
    if result.exit_code == 2 {
      expect short <= timing.interval + timing.longest_time()
    } else {
      expect logged_notices(result.stderr).map(line => copy line[..18]) == ["warn: alert firing"]
    }
  })
}
