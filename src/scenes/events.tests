// Each check that starts is one event, in the window where it started.
import server/scenarios { power_loss, run_command, set_disk_fault, start_command, wait }
import ./machine { event_count, kill_or_cut_power, rows, windows, with_plan }
import ./plans { Check, site }

with scenarios

test "each exit is one event, and the bad ones are logged" {
  plan = site([
    Check { program: "up", name: "silent", interval: "10s", timeout: "5s" },
    Check { program: "broken", interval: "20s", timeout: "5s" },
    Check { program: "missing", interval: "1h", timeout: "5s" },
  ])
  with_plan(plan, () => {
    Exec.only_scripts = false
    result = run_command("run plan --data data --rounds 3")
    expect result.exit_code == 0 and rows(result.stdout) == ["site 50% 3 3 0 3 0 1.00x"]
    expect windows() == ["site 09:00 3 3 0 0 0"]
    expect result.stderr.count(`warn: check exited with 7 group="site" check="broken"`) == 2
    expect result.stderr.count(`stderr="no route"`) == 2
    expect result.stderr.count(`warn: check exited with 127 group="site" check="missing"`) == 1
    expect result.stderr.count(`stderr="couldn't start: no such file or folder"`) == 1
    expect not result.stderr.contains("silent")
  })
}

test "a timeout is one bad event where it started, though the kill is in a later window" {
  plan = site([
    Check { program: "hung", interval: "1h", timeout: "90s" },
    Check { program: "up", interval: "70s", timeout: "5s" },
  ])
  with_plan(plan, () => {
    runner = start_command("run plan --data data --rounds 2")
    wait(80s)
    expect windows() == ["site 09:00 1 0 0 0 1", "site 09:01 1 0 0 0 0"]
    expect runner.wait_for_exit(11s) == 0 and Exec.signals == [:kill]
    expect windows() == ["site 09:00 1 0 1 0 0", "site 09:01 1 0 0 0 0"]
    expect runner.stderr()
        .count(`killed at its timeout group="site" check="hung" started=2027-03-01T09:00:`)
      == 1
  })
}

test "a check is started again while its last run still hangs" {
  with_plan(site([Check { program: "hung", interval: "10s", timeout: "1m" }]), () => {
    expect run_command("run plan --data data --rounds 8").exit_code == 0
    expect windows() == ["site 09:00 0 0 6 0 0", "site 09:01 0 0 2 0 0"]
  })
}

test "a kill or a power cut makes one bad event of each running check" {
  plan = site([
    Check { program: "slow", interval: "1h", timeout: "1m" },
    Check { program: "up", interval: "1h", timeout: "1m" },
  ])
  with_plan(plan, () => {
    runner = start_command("run plan --data data")
    wait(5s)
    kill_or_cut_power(runner)
    wait(1m)
    expect windows() == ["site 09:00 1 0 0 1 0"]
    expect run_command("run plan --data data --rounds 1").stderr
      .contains("abandoned by an earlier run")
    expect not run_command("run plan --data data --rounds 1").stderr
      .contains("abandoned by an earlier run")
    expect windows() == ["site 09:00 1 0 0 1 0", "site 09:01 4 0 0 0 0"]
  })
}

test "whatever fails, no check that started is lost or counted twice" {
  plan = site([
    Check { program: "up", interval: "1m", timeout: "5s" },
    Check { program: "hung", interval: "1m", timeout: "70s" },
  ])
  with_plan(plan, () => {
    expect run_command("run plan --data data --rounds 1").exit_code == 0
    result = simulate(() => run_command("run plan --data data --rounds 2"))
    counted = event_count()

    // Unlike Exec.calls, this has the starts that were made to fail.
    started = Exec.spawn.calls.size

    // A round is saved before it starts, so the round that a fault cut short may count in full.
    expect counted % 2 == 0 and started <= counted <= started + 2
    if result.exit_code == 0 { expect counted == started }

    expect run_command("run plan --data data --rounds 1").exit_code == 0
    expect event_count() == counted + 2
  })
}

test "what's reported after a kill outlasts a power cut" {
  with_plan(site([Check { program: "up", interval: "1m", timeout: "5s" }]), () => {
    set_disk_fault(:slow(2s))
    runner = start_command("run plan --data data")
    wait(each(1..12) * 1s)
    runner.signal(:kill)
    set_disk_fault(:ok)
    before = run_command("report plan --data data --windows")
    power_loss()
    expect run_command("report plan --data data --windows") == before
  })
}
