// What each command makes of a data folder that earlier runs have left, in windows of 50 years.
import exec { Script }
import server/scenarios { CommandResult, run_command, write_file }
import ./machine { install, with_plan, write_plan }
import ./plans { Alert, Check, Group, Plan }

with scenarios

const first_window = "data/1970-01-01T00:00:00Z.json"
const this_window = "data/2019-12-20T00:00:00Z.json"

const checks: List<Check> = [Check { program: "up", interval: "1m", timeout: "5s" }]
const web = Group { name: "web", objective: 90, checks }

test "a dead runner's checks are reported as abandoned, beside each kind of budget" {
  groups = [
    Group { name: "login", objective: 99, period: "18250d", checks },
    Group { name: "vault", objective: 100, checks },
    Group { name: "fresh", objective: 99.95, checks },
  ]
  with_plan(Plan { window: "18250d", groups }, () => {
    write_file("data/runner.id", "0b0e3c52-6f0c-4c0e-9d55-2a6d1f6f7a11")
    write_file(first_window, `
      {"length": 1576800000, "groups": {
        "login": {"good": 900, "failed": 3}, "vault": {"failed": 7}, "retired": {"failed": 50}}}
      `)
    write_file(this_window, `
      {"length": 1576800000, "runner": "0b0e3c52-6f0c-4c0e-9d55-2a6d1f6f7a11", "groups": {
        "login": {"running": 2, "good": 90, "failed": 1, "timed_out": 3, "abandoned": 1},
        "vault": {"good": 9, "timed_out": 1}}}
      `)
    expect run_command("report plan --data data") == CommandResult {
      stdout: """
        group  objective  good  bad  running  allowance  remaining   burn
        login        99%   990   10        0         10          0  7.22x
        vault       100%     9    1        0          0         -1    inf
        fresh     99.95%     0    0        0          0          0      -

        """,
    }

    expect run_command("report plan --data data --windows") == CommandResult {
      stdout: """
        group  window                good  failed  timed-out  abandoned  running
        login  1970-01-01T00:00:00Z   900       3          0          0        0
        login  2019-12-20T00:00:00Z    90       1          3          3        0
        vault  2019-12-20T00:00:00Z     9       0          1          0        0

        """,
    }
  })
}

test "a run abandons a dead runner's check, and adds an event for each kind of exit" {
  exits = [
    Check { program: "up", interval: "1m", timeout: "5s" },
    Check { program: "missing", interval: "1m", timeout: "5s" },
    Check { program: "killed", interval: "1m", timeout: "5s" },
    Check { program: "hung", interval: "1m", timeout: "1s" },
  ]
  with_plan(Plan { window: "18250d", groups: [Group { name: "site", checks: exits }] }, () => {
    // A fake can't kill itself, so test/run.sh has a check that does.
    install("killed", Script { code: 137 })
    write_file("data/runner.id", "0b0e3c52-6f0c-4c0e-9d55-2a6d1f6f7a11")
    write_file(this_window, `
      {"length": 1576800000, "runner": "0b0e3c52-6f0c-4c0e-9d55-2a6d1f6f7a11",
        "groups": {"site": {"running": 1, "good": 4}}}
      `)
    result = run_command("run plan --data data --rounds 1")
    expect result.exit_code == 0 and result.stderr.contains("abandoned")
    expect result.stdout == """
      group  objective  good  bad  running  allowance  remaining   burn
      site         50%     5    4        0          4          0  0.89x

      """
    expect run_command("report plan --data data --windows") == CommandResult {
      stdout: """
        group  window                good  failed  timed-out  abandoned  running
        site   2019-12-20T00:00:00Z     5       2          1          1        0

        """,
    }
  })
}

test "notices that were cut short stop alerts, and not a report" {
  alerts = [Alert { burn: 2, long: "1h", short: "5m" }]
  with_plan(Plan { window: "18250d", groups: [Group { ..web, alerts }] }, () => {
    write_file(this_window, `{"length": 1576800000, "groups": {"web": {"good": 19, "failed": 1}}}`)
    write_file("data/notices.json", `{"groups":{"we`)
    refused = run_command("alerts plan --data data")
    expect refused.exit_code == 1 and refused.stdout == ""
    expect refused.stderr.contains("notices.json")
    expect run_command("report plan --data data") == CommandResult {
      stdout: """
        group  objective  good  bad  running  allowance  remaining   burn
        web          90%    19    1        0          2          1  0.50x

        """,
    }
  })
}

test "a run is refused if the folder's windows aren't the plan's length" {
  with_plan(Plan { window: "5m", groups: [web] }, () => {
    write_file(this_window, `{"length": 1576800000, "groups": {"web": {"failed": 9}}}`)
    result = run_command("run plan --data data --rounds 1")
    expect result.exit_code == 1 and result.stdout == "" and result.stderr.contains("unlike")
  })
}

test "a misspelled setting is refused, with the right spelling" {
  with_plan(Plan { window: "18250d", groups: [web] }, () => {
    write_file(
      "misspelled",
      `
        {"window": "18250d", "groups": {"web": {"objective": 90, "peroid": "7d",
          "checks": {"c": {"command": ["true"], "interval": "1m", "timeout": "5s"}}}}}
        `,
    )
    write_file(this_window, `{"length": 1576800000, "groups": {"web": {"good": 1}}}`)
    result = run_command("report misspelled --data data")
    expect result.exit_code == 2 and result.stdout == "" and result.stderr.contains("period")
  })
}

test "a folder from before runners had ids still opens, and its running check is one bad event" {
  with_plan(Plan { window: "18250d", groups: [web] }, () => {
    write_file(
      this_window,
      `{"length": 1576800000, "groups": {"web": {"running": 1, "good": 8, "failed": 0, "timed_out": 0, "abandoned": 0}}}`,
    )
    gate = Group {
      name: "web",
      objective: 99.9,
      checks: [Check { program: "up", interval: "1m", timeout: "10s" }],
      alerts: [Alert { burn: 14.4, long: "1h", short: "5m" }],
    }

    write_plan("gate", Plan { window: "18250d", groups: [gate] })
    expect run_command("alerts gate --data data") == CommandResult {
      exit_code: 3,
      stdout: """
        group  alert  state   notice  threshold     long    short
        web    page   firing  -          14.40x  111.12x  111.12x

        """,
    }
  })
}
