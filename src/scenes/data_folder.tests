// The runner with a data folder that fails, hangs, is replaced or is wanted by a second runner.
import exec { Script }
import io
import tasks
import server/scenarios { move_clock, run_command, set_disk_fault, start_command, wait, write_file }
import ./machine { event_count, install, rows, rows_of, windows, with_plan }
import ./plans { Check, site }

with scenarios

test "a round that can't be saved isn't started" {
  with_plan(site([Check { program: "up", interval: "10s", timeout: "5s" }]), () => {
    runner = start_command("run plan --data data")
    wait(5s)
    set_disk_fault(:full)
    expect runner.wait_for_exit(1m) == 1 and runner.stderr().contains("the data folder failed")
    set_disk_fault(:ok)
    expect Exec.calls.size == 1 and windows() == ["site 09:00 1 0 0 0 0"]
  })
}

test "results that couldn't be saved are kept until the disk recovers" {
  plan = site([
    Check { program: "slow", interval: "1h", timeout: "1m" },
    Check { program: "hung", interval: "1h", timeout: "40s" },
  ])
  with_plan(plan, () => {
    runner = start_command("run plan --data data")
    wait(5s)
    set_disk_fault(:full)
    wait(25s)
    set_disk_fault(:ok)
    expect runner.wait_for_exit(1m) == 1
    expect windows() == ["site 09:00 1 0 1 0 0"]
  })
}

test "a slow disk doesn't let a check overrun its timeout" {
  plan = site([
    Check { program: "up", interval: "1h", timeout: "1m" },
    Check { program: "slow", interval: "1h", timeout: "19s" },
  ])
  with_plan(plan, () => {
    set_disk_fault(:slow(12s))
    expect run_command("run plan --data data --rounds 1").exit_code == 0
    set_disk_fault(:ok)
    expect windows().map(row => copy row[11..]) == ["1 0 1 0 0"] and Exec.signals == [:kill]
  })
}

test "a data folder that hangs doesn't keep checks from being timed" {
  plan = site([
    Check { program: "broken", interval: "1h", timeout: "5s" },
    Check { program: "slow", interval: "1h", timeout: "25s" },
    Check { program: "hung", interval: "1h", timeout: "10s" },
  ])
  with_plan(plan, () => {
    install("broken", Script { code: 7, steps: [:sleep(2s)] })
    runner = start_command("run plan --data data --rounds 1")
    wait(1s)
    set_disk_fault(:stalled("data"))
    wait(40s)
    expect Exec.signals == [:kill]
    set_disk_fault(:ok)
    expect runner.wait_for_exit(1m) == 0 and windows() == ["site 09:00 1 1 1 0 0"]
  })
}

test "whichever file hangs, and at whatever step, each running check gets the event that it earned" {
  plan = site([
    Check { program: "slow", interval: "1h", timeout: "25s" },
    Check { program: "hung", interval: "1h", timeout: "10s" },
    Check { program: "up", interval: "4s", timeout: "5s" },
  ])
  with_plan(plan, () => {
    // Setting the clock back makes the next round list the folder and read this window.
    earlier = "data/2027-01-30T08:55:00Z.json"
    write_file(earlier, `{"length":60,"groups":{}}`)
    install("up", Script { steps: [:sleep(2s)] })
    runner = start_command("run plan --data data")
    wait(each(1s, 3s, 5s, 7s))
    set_disk_fault(
      :stalled(each("data", "data/2027-03-01T09:00:00Z.json", earlier)),
      optional: true,
    )
    shift = each(0m, 10m)
    move_clock(-shift)
    wait(28s)  // This outlasts the checks' timeouts, but not a read's.
    expect Exec.signals == [:kill]

    runner.signal(:term)
    set_disk_fault(:ok)
    expect runner.wait_for_exit(1m) == 0
    move_clock(shift)
    expect rows_of("report")[0].starts_with("site 50% {Exec.calls.size - 1} 1 0 ")
  })
}

test "a read that hangs for 30 s stops the run, and costs the running checks nothing" {
  plan = site([
    Check { program: "slow", interval: "1h", timeout: "25s" },
    Check { program: "hung", interval: "1h", timeout: "10s" },
    Check { program: "up", interval: "4s", timeout: "5s" },
  ])
  with_plan(plan, () => {
    write_file("data/2027-01-30T08:55:00Z.json", `{"length":60,"groups":{}}`)
    runner = start_command("run plan --data data")
    wait(1s)
    set_disk_fault(:stalled("data/2027-01-30T08:55:00Z.json"))
    move_clock(-10m)
    wait(40s)
    set_disk_fault(:ok)
    expect runner.wait_for_exit(1m) == 1 and runner.stderr().contains("the data folder failed")
    move_clock(10m)
    expect windows() == ["site 09:00 2 0 1 0 0"]
  })
}

test "of two runners started together one runs, and reports beside it count each check once" {
  plan = site([
    Check { program: "slow", interval: "1h", timeout: "1m" },
    Check { program: "hung", interval: "1h", timeout: "30s" },
  ])
  with_plan(plan, () => {
    expect run_command("run plan --data data --rounds 1").exit_code == 0
    results = simulate(
      only: [],
      () => tasks.map(
        [
          "run plan --data data --rounds 1",
          "report plan --data data",
          "run plan --data data --rounds 1",
        ],
        line => run_command(line),
      ),
    )
    expect [results[0].exit_code, results[2].exit_code].sorted() == [0, 1]
    expect rows(results[1].stdout)[0] is "site 50% 1 1 0 1 0 1.00x" | "site 50% 1 1 2 1 0 1.00x"
    expect windows() == ["site 09:00 2 0 2 0 0"]
  })
}

test "a runner whose folder was removed doesn't overwrite the next runner's events" {
  with_plan(site([Check { program: "broken", interval: "10s", timeout: "5s" }]), () => {
    first = start_command("run plan --data data --rounds 5")
    wait(1s)
    io.remove_tree("data")
    expect run_command("run plan --data data --rounds 2").exit_code == 0
    code = first.wait_for_exit(1m)
    expect windows() == ["site 09:00 0 2 0 0 0"]
    expect code == 1 and first.stderr().contains("isn't the one that this runner locked")
  })
}

fn copy_folder(from: Path, to: Path) {
  io.make_folders(to)
  for name in io.list_names(from) { io.copy_file("{from}/{name}", "{to}/{name}") }
}

test "however and whenever its folder is replaced, a runner writes only to the one that it locked" {
  with_plan(site([Check { program: "slow", interval: "30s", timeout: "1m" }]), () => {
    runner = start_command("run plan --data data")

    // The next save is an exit's, a round's, or the first of a new window.
    wait(each(5s, 25s, 55s))
    started = Exec.calls.size
    io.rename("data", "moved")
    if each(true, false) { io.make_folders("data") } else { copy_folder("moved", "data") }
    has_second = each(true, false)
    if has_second {
      expect run_command("run plan --data data --rounds 1").exit_code == 0
    }

    before = windows()
    expect runner.wait_for_exit(1m) == 1
    expect windows() == before and Exec.calls.size == started + Int(has_second)

    io.remove_tree("data")
    io.rename("moved", "data")
    expect event_count() == started
  })
}

test "if runner.lock is deleted, a second runner waits for the first to end" {
  with_plan(site([Check { program: "slow", interval: "1h", timeout: "1m" }]), () => {
    first = start_command("run plan --data data --rounds 1")
    wait(1s)
    io.remove("data/runner.lock")
    second = start_command("run plan --data data --rounds 1")
    wait(10s)
    expect Exec.calls.size == 1 and windows() == ["site 09:00 0 0 0 0 1"]
    expect first.wait_for_exit(1m) == 0 and second.wait_for_exit(1m) == 0
    expect windows() == ["site 09:00 2 0 0 0 0"]
  })
}

test "a runner keeps its runner.id as new as its windows, and saves nothing without it" {
  with_plan(site([Check { program: "up", interval: "1m", timeout: "5s" }]), () => {
    runner = start_command("run plan --data data")
    wait(10m + 30s)
    expect io.stat("data/runner.id") is some(file) and Clock.now() - file.modified.moment() < 1m
    io.remove("data/runner.id")
    expect runner.wait_for_exit(1m) == 1 and Exec.calls.size == 11 and event_count() == 11
  })
}
