// These tests run the real main on a simulated machine, whose clock starts just after
// 2027-03-01T09:00:00Z.
import server/scenarios { CommandResult, run_command, write_file }

const two_groups = `
  {"window": "1h", "groups": {
    "login": {"objective": 99, "period": "1d", "checks": {
      "a": {"command": ["ok"], "interval": "1m", "timeout": "5s"}}},
    "search": {"objective": 99.95, "checks": {
      "a": {"command": ["ok"], "interval": "1m", "timeout": "5s"}}}}}
  `

fn save_window(start: Str, groups: Str) {
  write_file("data/{start}:00:00Z.json", `{"length":3600,"groups":{` + groups + "}}")
}

fn with_history(scene: fn()) {
  scenarios.run(main, autostart: false, files: [("plan", two_groups)], () => {
    save_window("2027-02-28T08", `"login":{"failed":50},"search":{"good":4000}`)
    save_window("2027-02-28T09", `"login":{"good":400,"timed_out":1},"retired":{"failed":9}`)
    save_window("2027-03-01T08", `"login":{"good":97,"failed":1,"running":1}`)
    scene()
  })
}

test "a report counts each group's own period" with scenarios {
  with_history(() => {
    expect run_command("report plan --data data") == CommandResult {
      stdout: """
        group   objective  good  bad  running  allowance  remaining   burn
        login         99%   497    3        0          5          2  2.03x
        search     99.95%  4000    0        0          2          2      -

        """,
    }

    expect run_command("report plan --data data --windows") == CommandResult {
      stdout: """
        group   window                good  failed  timed-out  abandoned  running
        login   2027-02-28T09:00:00Z   400       0          1          0        0
        login   2027-03-01T08:00:00Z    97       1          0          1        0
        search  2027-02-28T08:00:00Z  4000       0          0          0        0

        """,
    }
  })
}

test "a burn period may reach back further than any period" with scenarios {
  with_history(() => {
    plan = two_groups.replace(`"period": "1d"`, `"period": "1h", "burn_period": "2d"`)
    write_file("plan", plan.replace("99.95", `99.95, "period": "1h"`))
    expect run_command("report plan --data data").stdout == """
      group   objective  good  bad  running  allowance  remaining   burn
      login         99%    97    2        0          0         -2  9.64x
      search     99.95%     0    0        0          0          0      -

      """
  })
}

test "a report is refused if its data is missing or damaged" with scenarios {
  with_history(() => {
    expect run_command("report plan --data typo")
      == CommandResult { exit_code: 1, stderr: "budget: \"typo/\": no such file or folder\n" }

    save_window("2027-03-01T07", `"login":{"good":-1}`)
    damaged = run_command("report plan --data data")
    expect damaged.exit_code == 1 and damaged.stdout == ""
    expect damaged.stderr.contains("2027-03-01T07:00:00Z.json is damaged")
  })
}

test "a longer window that began before the period and reaches into it is refused" with scenarios {
  plan = two_groups.replace(`"1d"`, `"1h"`).replace("99.95", `99.95, "period": "1h"`)
  scenarios.run(main, autostart: false, files: [("plan", plan)], () => {
    write_file("data/2027-03-01T00:00:00Z.json", `{"length":86400,"groups":{"login":{"failed":9}}}`)
    for command in ["report plan --data data", "run plan --data data --rounds 1"] {
      expect run_command(command) == CommandResult {
        exit_code: 1,
        stderr: "budget: the data folder has windows of 86400s, unlike the plan\n",
      }
    }
  })
}

test "a bad plan or command line exits with 2" with scenarios {
  with_history(() => {
    write_file("empty", `{"groups": {}}`)
    expect run_command("report empty --data data")
      == CommandResult { exit_code: 2, stderr: "budget: bad plan: must have a group\n" }
    expect run_command("report missing --data data").exit_code == 2
    expect run_command("report plan").exit_code == 2
  })
}
