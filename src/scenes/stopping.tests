// What a signal, and then a further Ctrl-C, does to the checks, their retries and the notices.
import server/scenarios { read_file, set_disk_fault, start_command, wait }
import ./machine {
  logged_tries, play, press_ctrl_c_twice, rows, rows_of, run_rounds, runs_of, told, windows,
  with_plan,
}
import ./plans { Check, Plan, group, notifying, one_check, page, site }

with scenarios

test "a signal mid-round starts nothing more, and lets the running checks end" {
  plan = site([
    Check { program: "slow", interval: "10s", timeout: "1m" },
    Check { program: "hung", interval: "10s", timeout: "30s" },
  ])
  with_plan(plan, () => {
    runner = start_command("run plan --data data")
    wait(5s)
    runner.signal(each(:term, :int, :hup))
    wait(1s)
    runner.signal(each(:term, :hup))
    expect runner.wait_for_exit(1m) == 0 and Exec.calls.size == 2
    expect windows() == ["site 09:00 1 0 1 0 0"]
  })
}

test "a further Ctrl-C kills the running checks, and each is one bad event" {
  plan = site([
    Check { program: "up", interval: "1h", timeout: "1m" },
    Check { program: "hung", interval: "1h", timeout: "1m" },
  ])
  with_plan(plan, () => {
    runner = start_command("run plan --data data")
    press_ctrl_c_twice(runner)
    expect runner.wait_for_exit(1s) == 0 and Exec.signals == [:kill]
    expect rows(runner.stdout()) == ["site 50% 1 1 0 1 0 1.00x"]
    expect windows() == ["site 09:00 1 0 0 1 0"]
  })
}

test "a signal ends a waiting check at once, as one failure that's logged once and judged" {
  groups = [one_check("web", retries: 5, retry_after: "50s", alerts: [page])]
  with_plan(Plan { groups }, () => {
    play("web", [1, 0])
    runner = start_command("run plan --data data" + each("", " --rounds 1"))
    wait(5s)
    runner.signal(each(:term, :int, :hup))
    expect runner.wait_for_exit(1s) == 0 and runs_of("web") == 1
    expect windows() == ["web 09:00 0 1 0 0 0"] and logged_tries(runner.stderr()).size == 1
    expect rows_of("alerts") == ["web page firing firing 1.50x 2.00x 2.00x"]
  })
}

test "a signal lets a running try end, and that's the check's last" {
  with_plan(Plan { groups: [one_check("web", retries: 5, retry_after: "1ms")] }, () => {
    code = each(0, 1)
    play("web", [1, code, 0], 2s)
    runner = start_command("run plan --data data")
    wait(3s)
    runner.signal(:term)
    expect runner.wait_for_exit(2s) == 0 and runs_of("web") == 2
    expect windows() == ["web 09:00 {1 - code} {code} 0 0 0"]
  })
}

test "a further Ctrl-C abandons a running retry" {
  with_plan(Plan { groups: [one_check("web", retries: 5, retry_after: "1ms")] }, () => {
    play("web", [1, 0], 2900ms)
    runner = start_command("run plan --data data")
    wait(3s)
    press_ctrl_c_twice(runner)
    expect runner.wait_for_exit(1s) == 0 and windows() == ["web 09:00 0 0 0 1 0"]
    expect logged_tries(runner.stderr())[1..] == ["warn: check abandoned group=web check=c try=2"]
  })
}

test "a signal that came while the data folder hung stops a retry that has come due since" {
  groups = [one_check("web", retries: 1, retry_after: "4s"), one_check("api")]
  with_plan(Plan { groups }, () => {
    play("web", [1, 0])
    play("api", [0], 2s)
    runner = start_command("run plan --data data --rounds 1")
    wait(1s)
    set_disk_fault(:stalled("data"))
    wait(2s)
    runner.signal(:term)
    wait(5s)
    set_disk_fault(:ok)
    expect runner.wait_for_exit(1s) == 0 and runs_of("web") == 1
    expect windows() == ["web 09:00 0 1 0 0 0", "api 09:00 1 0 0 0 0"]
  })
}

test "a signal during a round's slow save stops the earlier round's retry" {
  with_plan(Plan { groups: [one_check("web", retries: 1, retry_after: "11s")] }, () => {
    play("web", [1, 0, 0])
    runner = start_command("run plan --data data")
    wait(9s)
    set_disk_fault(:stalled("data"))
    wait(1500ms)
    runner.signal(:term)
    wait(5s)
    set_disk_fault(:ok)

    // The second round was already counted, and is taken back.
    expect runner.wait_for_exit(1s) == 0 and runs_of("web") == 1
    expect windows() == ["web 09:00 0 1 0 0 0"]
  })
}

test "an ordinary stop judges the last round, and waits for its notify" {
  with_plan(Plan { groups: [group("web", ["down"], [notifying("brief")])] }, () => {
    play("down", [1], 5s)
    runner = start_command("run plan --data data")
    wait(1s)
    runner.signal(each(:term, :int, :hup))
    wait(6s)
    runner.signal(each(:term, :hup))
    expect rows_of("alerts") == ["web page firing undelivered 1.50x 2.00x 2.00x"]
    expect runner.wait_for_exit(2s) == 0 and Exec.signals.is_empty()
    expect rows_of("alerts") == ["web page firing firing 1.50x 2.00x 2.00x"]
  })
}

test "a further Ctrl-C kills a notify and starts no more, and the next run sends both notices" {
  web = group("web", ["down"], [notifying("tell")])
  api = group("api", ["hung"], [notifying("tell")])
  with_plan(Plan { groups: [web, api] }, () => {
    play("tell", [0], 20s)
    runner = start_command("run plan --data data")
    press_ctrl_c_twice(runner)
    expect runner.wait_for_exit(1s) == 0 and Exec.signals == [:kill, :kill] and told().size == 1
    expect rows_of("alerts").all(row => row.contains("firing undelivered"))
    _ = run_rounds(1)
    expect told()[1..]
      == ["web page firing 09:00:00 2.00x 2.00x -1", "api page firing 09:00:02 2.00x 2.00x -1"]
  })
}

test "a signal that's seen as a notice is sent ends a waiting check without waiting for the notify" {
  run_as_written()
  groups = [
    one_check("web", retries: 1, retry_after: "1h"),
    one_check("api", alerts: [notifying("slow")]),
  ]
  with_plan(Plan { groups }, () => {
    play("web", [1])
    play("api", [1])
    set_disk_fault(:slow(1s))
    runner = start_command("run plan --data data --rounds 1")

    // The signal comes after the exits have been recorded, as the notice's save ends.
    while read_file("data/notices.json") is none { wait(100ms) }
    expect told().is_empty()
    runner.signal(:term)
    set_disk_fault(:ok)
    wait(3s)
    expect told().size == 1 and windows() == ["web 09:00 0 1 0 0 0", "api 09:00 0 1 0 0 0"]
  })
}
