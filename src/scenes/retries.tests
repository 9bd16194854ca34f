// Checks that are tried again before they spend budget.
import exec { Script }
import server/scenarios { run_command, set_disk_fault, start_command, wait, write_file }
import ./machine {
  install_once, kill_or_cut_power, logged_tries, play, rows_of, run_rounds, runs_of, windows,
  with_plan,
}
import ./plans { Plan, one_check, page }

with scenarios

test "a check is tried until it succeeds or has no retries left, and is one event" {
  groups = [
    one_check("blip", retries: 5, retry_after: "100ms", alerts: [page]),
    one_check("last", retries: 2, retry_after: "100ms"),
    one_check("late", retries: 1, retry_after: "100ms", alerts: [page]),
    one_check("plain", alerts: [page]),
    one_check("zero", retries: 0, retry_after: "100ms"),
    one_check("fine", retries: 3, retry_after: "100ms"),
  ]
  with_plan(Plan { groups }, () => {
    for name in ["blip", "plain", "zero"] { play(name, [1, 0]) }
    for name in ["last", "late"] { play(name, [1, 1, 0]) }
    play("fine", [0])
    _ = run_rounds(1)
    expect rows_of("report") == [
      "blip 50% 1 0 0 0 0 0.00x",
      "last 50% 1 0 0 0 0 0.00x",
      "late 50% 0 1 0 0 -1 2.00x",
      "plain 50% 0 1 0 0 -1 2.00x",
      "zero 50% 0 1 0 0 -1 2.00x",
      "fine 50% 1 0 0 0 0 0.00x",
    ]
    expect ["blip", "last", "late", "plain", "zero", "fine"].map(name => runs_of(name))
      == [2, 3, 2, 1, 1, 1]
    expect rows_of("alerts") == [
      "blip page ok - 1.50x 0.00x 0.00x",
      "late page firing firing 1.50x 2.00x 2.00x",
      "plain page firing firing 1.50x 2.00x 2.00x",
    ]
  })
}

test "each try gets the whole timeout, after a wait that's a second unless the plan says" {
  (retry_after, pause): (Text?, Duration) = each((none, 1s), ("3500ms", 3500ms))
  with_plan(Plan { groups: [one_check("web", retries: 1, retry_after: retry_after)] }, () => {
    play("web", [1, 0], 2900ms)
    runner = start_command("run plan --data data --rounds 1")
    wait(2900ms + pause - 50ms)
    expect runs_of("web") == 1
    wait(100ms)
    expect runs_of("web") == 2
    expect runner.wait_for_exit(3s) == 0 and windows() == ["web 09:00 1 0 0 0 0"]
  })
}

test "each try that goes wrong is logged, with its number if its check has retries" {
  groups = [
    one_check("web", retries: 2, retry_after: "1s"),
    one_check("api", retries: 0, retry_after: "1s"),
  ]
  with_plan(Plan { groups }, () => {
    install_once("web", Script { code: 7, steps: [:stderr("no route\n")] })
    play("web", [8, 9, 1, 0])
    play("api", [1, 0], 500ms)
    expect logged_tries(run_rounds(2)) == [
      "warn: check exited with 7 group=web check=c try=1 stderr=no route",
      "warn: check exited with 1 group=api check=c",
      "warn: check exited with 8 group=web check=c try=2",
      "warn: check exited with 9 group=web check=c try=3",
      "warn: check exited with 1 group=web check=c try=1",
    ]
  })
}

test "a try that times out makes its check one bad event, though the next would succeed" {
  with_plan(Plan { groups: [one_check("web", retries: 5, retry_after: "1s")] }, () => {
    failures = each(0, 2)
    play("web", List.filled(failures, 1))
    play("web", [0], 4s)
    play("web", [0])
    expect logged_tries(run_rounds(1))[failures..]
      == ["warn: check killed at its timeout group=web check=c try={failures + 1}"]
    expect runs_of("web") == failures + 1 and windows() == ["web 09:00 0 0 1 0 0"]
  })
}

test "a waiting check is running, holds back its judging and summary, and ends where it started" {
  groups = [one_check("web", retries: 1, retry_after: "90s", alerts: [page])]
  with_plan(Plan { groups }, () => {
    // An earlier outage makes any judging page, however this check ends.
    write_file("data/2027-03-01T08:59:00Z.json", `{"length":60,"groups":{"web":{"failed":9}}}`)
    code = each(0, 1)
    play("web", [1, code])
    runner = start_command("run plan --data data --rounds 1")
    wait(89s)
    expect windows()[1..] == ["web 09:00 0 0 0 0 1"] and runner.stderr().lines().size == 1
    expect runner.wait_for_exit(2s) == 0
    expect windows()[1..] == ["web 09:00 {1 - code} {code} 0 0 0"]
    expect runner.stderr().count("alert firing") == 1 and runner.stderr().count("closed") == 1
  })
}

test "rounds start on time beside the retries, and each turn has its own, the last one too" {
  with_plan(Plan { groups: [one_check("web", retries: 1, retry_after: "25s")] }, () => {
    play("web", [1, 1, 1, 0, 1, 0])
    runner = start_command("run plan --data data --rounds 3")
    wait(21s)
    expect runs_of("web") == 3 and windows() == ["web 09:00 0 0 0 0 3"]
    expect runner.wait_for_exit(25s) == 0
    expect runs_of("web") == 6 and windows() == ["web 09:00 2 1 0 0 0"]
  })
}

test "a kill or a power cut makes one bad event of a waiting check" {
  with_plan(Plan { groups: [one_check("web", retries: 5, retry_after: "2s")] }, () => {
    play("web", [1, 1, 1])
    runner = start_command("run plan --data data")
    wait(each(1s, 5s))
    kill_or_cut_power(runner)
    wait(1s)
    expect windows() == ["web 09:00 0 0 0 1 0"]
  })
}

test "a failed save costs a waiting check none of its retries" {
  with_plan(Plan { groups: [one_check("web", retries: 1, retry_after: "15s")] }, () => {
    play("web", [1, 0])
    runner = start_command("run plan --data data")
    wait(5s)
    set_disk_fault(:full)
    wait(7s)
    expect runner.stderr().contains("the data folder failed")
    set_disk_fault(:ok)
    expect runner.wait_for_exit(4s) == 1 and runs_of("web") == 2
    expect windows() == ["web 09:00 1 0 0 0 0"]
  })
}

test "whatever fails, a check that's retried is one event, and isn't run too often" {
  with_plan(Plan { groups: [one_check("web", retries: 2, retry_after: "1s")] }, () => {
    play("web", [0, 1, 1, 0, 0])
    _ = run_rounds(1)
    result = simulate(() => run_command("run plan --data data --rounds 1"))
    counts = rows_of("report")[0].words().filter_map(word => word.to_int())
    [good, bad, running, ..] = counts else panic("a row has every column")

    // Unlike Exec.calls, this has the starts that were made to fail.
    tries = Exec.spawn.calls.size - 1
    expect running == 0 and good + bad <= 2 and tries <= 3
    if tries > 0 { expect good + bad == 2 }

    // Only a signal can keep a run that succeeds from starting its check, which then has no event.
    if tries == 0 and result.exit_code == 0 {
      expect good + bad == 1 and result.stderr.contains("stopping once the running checks end")
    }

    // Only its third run can succeed, and a fault may make that fail too.
    if good == 2 { expect runs_of("web") == 4 } else { expect good == 1 }
  })
}
