// What `report` prints for the windows that are in a data folder.
import server/scenarios { CommandResult, run_command, write_file }
import ./machine { with_plan }
import ./plans { Alert, Check, Group, Plan }

with scenarios

const checks: List<Check> = [Check { program: "up", interval: "1m", timeout: "5s" }]
const login = Group { name: "login", objective: 99, checks }
const search = Group { name: "search", objective: 99.95, checks }

// The folder starts with three windows of an hour, from today and yesterday.
fn with_three_hours(groups: [Group], scene: fn()) {
  with_plan(Plan { window: "1h", groups }, () => {
    write_file(
      "data/2027-02-28T08:00:00Z.json",
      `{"length":3600,"groups":{"login":{"failed":50},"search":{"good":4000}}}`,
    )
    write_file(
      "data/2027-02-28T09:00:00Z.json",
      `{"length":3600,"groups":{"login":{"good":400,"timed_out":1},"retired":{"failed":9}}}`,
    )
    write_file(
      "data/2027-03-01T08:00:00Z.json",
      `{"length":3600,"groups":{"login":{"good":97,"failed":1,"running":1}}}`,
    )
    scene()
  })
}

const damaged_window = `{"length":3600,"groups":{"login":{"good":-1}}}`

test "a report counts each group's own period" {
  with_three_hours([Group { ..login, period: "1d" }, search], () => {
    expect run_command("report plan --data data") == CommandResult {
      stdout: """
        group   objective  good  bad  running  allowance  remaining   burn
        login         99%   497    3        0          5          2  2.03x
        search     99.95%  4000    0        0          2          2      -

        """,
    }

    expect run_command("report plan --data data --windows") == CommandResult {
      stdout: """
        group   window                good  failed  timed-out  abandoned  running
        login   2027-02-28T09:00:00Z   400       0          1          0        0
        login   2027-03-01T08:00:00Z    97       1          0          1        0
        search  2027-02-28T08:00:00Z  4000       0          0          0        0

        """,
    }
  })
}

test "a burn period may reach back further than any period" {
  groups = [Group { ..login, period: "1h", burn_period: "2d" }, Group { ..search, period: "1h" }]
  with_three_hours(groups, () => {
    expect run_command("report plan --data data").stdout == """
      group   objective  good  bad  running  allowance  remaining   burn
      login         99%    97    2        0          0         -2  9.64x
      search     99.95%     0    0        0          0          0      -

      """
  })
}

test "an alert may reach back further than any period, and a report doesn't" {
  slow = Alert { name: "slow", burn: 2, long: "2d", short: "1h" }
  groups = [Group { ..login, period: "1h", alerts: [slow] }, Group { ..search, period: "1h" }]
  with_three_hours(groups, () => {
    expect run_command("alerts plan --data data").stdout == """
      group  alert  state   notice  threshold   long  short
      login  slow   firing  -           2.00x  9.64x  2.03x

      """

    write_file("data/2027-02-28T07:00:00Z.json", damaged_window)
    expect run_command("alerts plan --data data").exit_code == 1
    expect run_command("report plan --data data").exit_code == 0
  })
}

test "a report is refused if its data is missing or damaged" {
  with_three_hours([Group { ..login, period: "1d" }, search], () => {
    expect run_command("report plan --data typo")
      == CommandResult { exit_code: 1, stderr: "budget: \"typo/\": no such file or folder\n" }

    write_file("data/2027-03-01T07:00:00Z.json", damaged_window)
    damaged = run_command("report plan --data data")
    expect damaged.exit_code == 1 and damaged.stdout == ""
    expect damaged.stderr.contains("2027-03-01T07:00:00Z.json is damaged")
  })
}

test "a longer window that began before the period and reaches into it is refused" {
  groups = [Group { ..login, period: "1h" }, Group { ..search, period: "1h" }]
  with_plan(Plan { window: "1h", groups }, () => {
    write_file("data/2027-03-01T00:00:00Z.json", `{"length":86400,"groups":{"login":{"failed":9}}}`)
    for command in ["report plan --data data", "run plan --data data --rounds 1"] {
      expect run_command(command) == CommandResult {
        exit_code: 1,
        stderr: "budget: the data folder has windows of 86400s, unlike the plan\n",
      }
    }
  })
}

test "a bad plan or command line exits with 2" {
  with_three_hours([Group { ..login, period: "1d" }, search], () => {
    write_file("empty", `{"groups": {}}`)
    expect run_command("report empty --data data")
      == CommandResult { exit_code: 2, stderr: "budget: bad plan: must have a group\n" }
    expect run_command("report missing --data data").exit_code == 2
    expect run_command("report plan").exit_code == 2
  })
}
