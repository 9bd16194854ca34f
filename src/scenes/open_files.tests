// The limit on open files: which runs it refuses, and how its places are shared out.
import exec { Script }
import io
import sim
import server/scenarios {
  CommandResult, run_command, set_disk_fault, start_command, wait, write_file,
}
import ./machine {
  counts, install, limit_open_files, logged_tries, play, rows_of, run_rounds, told, windows,
  with_plan,
}
import ./plans { Check, Group, Plan, Timing, copies, notifying, one_check, page, site }

with scenarios

// No task is resumed late here, so each turn takes just the time that its fake does.
fn with_exact_times(checks: [Check], scene: fn()) {
  with_plan(Plan { ..site(checks), window: none }, () => {
    sim.set_max_delay(0ms)
    scene()
  })
}

fn run_under(limit: Int, options: Str) -> CommandResult {
  limit_open_files(limit)
  run_command("run plan --data fresh {options}")
}

const overlapping = Check { program: "slow", interval: "1s", timeout: "10s" }

test "a plan whose overlapping turns don't fit is refused before anything starts" {
  with_exact_times(copies(200, overlapping), () => {
    install("slow", Script { steps: [:sleep(2500ms)] })
    result = run_under(1024, "--rounds 3")
    expect result.exit_code == 2 and result.stdout == ""
    expect result.stderr.contains("need 2464 open files") and result.stderr.contains("ulimit")
    expect Exec.calls.is_empty() and not io.exists("fresh")
  })
}

test "a plan whose overlapping turns just fit spends no budget" {
  with_exact_times(copies(80, overlapping), () => {
    install("slow", Script { steps: [:sleep(2500ms)] })
    expect counts(run_under(1024, "--rounds 3").stdout) == "240 0 0"
  })
}

type FewRounds = Int where 1 <= it <= 9

// The turns that have started by the last moment at which the first can be under way.
fn turns_together(timing: Timing, rounds: Int?) -> Int {
  starts = List.filled_by(100, turn => turn * timing.interval)
  turns = starts.count(start => start <= timing.longest_time())
  min(turns, rounds else turns)
}

test "under the lowest limit that a plan is accepted with, every try has a place" (
  first: Timing,
  second: Timing,
  rounds: FewRounds?,
) {
  with_exact_times([first.check("first"), second.check("second")], () => {
    // Each try takes nearly all of its time, and fails, so each turn is as long as it can be.
    install("first", Script { code: 1, steps: [:sleep(first.timeout * 1s - 1ms)] })
    install("second", Script { code: 1, steps: [:sleep(second.timeout * 1s - 1ms)] })

    options = if rounds is some(count) { "--rounds {count}" } else { "" }
    needed = 64 + 4 * (turns_together(first, rounds) + turns_together(second, rounds))
    limit = needed - each(0, 1)
    limit_open_files(limit)
    runner = start_command("run plan --data fresh {options}")
    wait(30s)
    runner.signal(:term)
    expect runner.wait_for_exit(5s) == if limit < needed { 2 } else { 0 }
    expect runner.stderr().contains("need {needed} open files") == (limit < needed)
    expect runner.stderr().count("warn: check ") == Exec.calls.size
  })
}

test "only a run is held to the limit, however many turns could overlap" {
  ages = "13000000d"
  (check, needed) = each(
    (Check { program: "up", interval: "1s", timeout: "18250d" }, "6307200068"),
    (
      Check { program: "up", interval: "1us", timeout: ages, retries: 5, retry_after: ages },
      "49420800000000000068",
    ),
  )
  with_exact_times([check], () => {
    refused = run_under(1024, "")
    expect refused.exit_code == 2 and refused.stderr.contains("need {needed} open files")
    expect run_under(1024, "--rounds {Int.max_value()}").exit_code == 2
    expect counts(run_under(72, "--rounds 2").stdout) == "2 0 0"
    expect counts(run_command("report plan --data fresh").stdout) == "2 0 0"
    expect run_command("alerts plan --data fresh").exit_code == 0
  })
}

test "a run that's refused leaves a crash's check as it was, and a shorter run then counts it" {
  check = Check { program: "up", interval: "1s", timeout: "18250d" }
  web = Group { name: "web", objective: 90, checks: [check] }
  with_plan(Plan { window: "18250d", groups: [web] }, () => {
    write_file(
      "data/2019-12-20T00:00:00Z.json",
      `{"length": 1576800000, "groups": {"web": {"running": 1, "good": 8, "failed": 0, "timed_out": 0, "abandoned": 0}}}`,
    )
    limit_open_files(1 << 20)
    endless = run_command("run plan --data data")
    expect endless.exit_code == 2 and endless.stdout == "" and endless.stderr.contains("ulimit")
    expect run_command("report plan --data data").stdout == """
      group  objective  good  bad  running  allowance  remaining   burn
      web          90%     8    1        0          0         -1  1.12x

      """
    expect run_command("run plan --data data --rounds 2").stdout == """
      group  objective  good  bad  running  allowance  remaining   burn
      web          90%    10    1        0          1          0  0.91x

      """
  })
}

test "checks that hang can't use up the open files that another needs" {
  plan = site([
    Check { program: "hung", interval: "10s", timeout: "19s" },
    Check { program: "up", interval: "10s", timeout: "5s" },
  ])
  with_plan(plan, () => {
    // This leaves one spare place, so two of the hung check's runs fit at a time.
    limit_open_files(76)
    runner = start_command("run plan --data data --rounds 6")

    // The second round is 5 s late, so it and the third still hang when the fourth starts.
    wait(9s)
    set_disk_fault(:stalled("data"))
    wait(6s)
    set_disk_fault(:ok)
    expect runner.wait_for_exit(1m) == 0 and windows() == ["site 09:00 6 1 5 0 0"]
    expect runner.stderr().count(`too many files are open group="site" check="hung"`) == 1
  })
}

test "a waiting check holds no open files, and a retry that finds no place is a failed try" {
  groups = [one_check("web", retries: 2, retry_after: "400ms"), one_check("api")]
  with_plan(Plan { groups }, () => {
    // There's no spare place. A save hangs, so the second turn runs over the first one's retry.
    limit_open_files(72)
    play("web", [1], 2500ms)
    play("web", [0, 0], 600ms)
    play("api", [0, 0], 2s)
    runner = start_command("run plan --data data --rounds 2")
    wait(1s)
    set_disk_fault(:stalled("data"))
    wait(10s)
    set_disk_fault(:ok)
    expect runner.wait_for_exit(5s) == 0
    expect logged_tries(runner.stderr()) == [
      "warn: check exited with 1 group=web check=c try=1",
      "warn: check couldn't start: too many files are open group=web check=c try=2",
    ]
    expect windows() == ["web 09:00 2 0 0 0 0", "api 09:00 2 0 0 0 0"]
  })
}

test "each notify counts as a check toward the open files, and one that hangs holds up nothing" {
  alerts = [notifying("hung", name: "a"), page, notifying("tell", name: "b")]
  web = Group { name: "web", checks: copies(2, Check { program: "down", timeout: "5s" }), alerts }
  with_plan(Plan { groups: [web] }, () => {
    limit_open_files(79)
    refused = run_command("run plan --data data --rounds 4")
    expect refused.exit_code == 2 and refused.stderr.contains("need 80 open files")

    // This leaves no spare place.
    limit_open_files(80)
    expect not run_rounds(4).contains("couldn't start")
    expect told().map(line => copy line[..5]) == ["web a", "web b", "web a"]
    expect rows_of("report") == ["web 50% 0 8 0 4 -4 2.00x"]
  })
}
