// What `alerts` prints and exits with, and the plans that are refused for their alerts.
import io
import server/scenarios { CommandResult, read_file, run_command, write_file }
import ./machine { with_plan, write_plan }
import ./plans { Alert, Check, Group, Plan }

with scenarios

const checks: List<Check> = [Check { program: "up", interval: "1s", timeout: "3s" }]
const login = Group { name: "login", objective: 99, checks }
const search = Group { name: "search", objective: 99, checks }
const mail = Group { name: "mail", objective: 99, checks }

// Its long span has both of the windows below, and its short span has the second.
const page = Alert { burn: 14.4, long: "18250d", short: "1h", notify: "up" }

const first_window = `
  {"length": 1576800000, "groups": {
    "login": {"good": 900, "failed": 100}, "search": {"good": 500, "failed": 500},
    "cart": {"good": 1000}, "mail": {"failed": 50}, "vault": {"good": 10}}}
  `

const second_window = `
  {"length": 1576800000, "groups": {
    "login": {"running": 2, "good": 80, "failed": 10, "timed_out": 6, "abandoned": 2},
    "search": {"good": 99, "failed": 1}, "cart": {"good": 50, "failed": 50},
    "vault": {"good": 9, "failed": 1}}}
  `

// Each window is 50 years long.
fn with_two_windows(groups: [Group], scene: fn()) {
  with_plan(Plan { window: "18250d", groups }, () => {
    write_file("data/1970-01-01T00:00:00Z.json", first_window)
    write_file("data/2019-12-20T00:00:00Z.json", second_window)
    scene()
  })
}

test "alerts prints a row for each alert, and exits with 3 if any is firing" {
  higher = Alert { ..page, name: "higher", burn: 10.91 }
  groups = [
    Group { ..login, alerts: [Alert { ..page, burn: 10.9 }, higher] },
    Group { ..search, alerts: [page] },
    Group { name: "cart", objective: 99, checks, alerts: [page] },
    Group { ..mail, alerts: [page] },
    Group { name: "vault", objective: 100, checks, alerts: [Alert { ..page, burn: 1000 }] },
  ]
  with_two_windows(groups, () => {
    expect run_command("alerts plan --data data") == CommandResult {
      exit_code: 3,
      stdout: """
        group   alert   state    notice  threshold     long   short
        login   page    firing   -          10.90x   10.91x  20.00x
        login   higher  ok       -          10.91x   10.91x  20.00x
        search  page    ok       -          14.40x   45.55x   1.00x
        cart    page    ok       -          14.40x    4.55x  50.00x
        mail    page    no-data  -          14.40x  100.00x       -
        vault   page    firing   -        1000.00x      inf     inf

        """,
    }

    expect Exec.calls.is_empty() and io.list_names("data").size == 2
  })
}

test "alerts exits with 4 if none is firing and one has no data, and otherwise with 0" {
  at_threshold = Group { ..search, alerts: [Alert { ..page, name: "equal", burn: 1 }] }
  with_two_windows([at_threshold, login, Group { ..mail, alerts: [page] }], () => {
    expect run_command("alerts plan --data data") == CommandResult {
      exit_code: 4,
      stdout: """
        group   alert  state    notice  threshold     long  short
        search  equal  ok       -           1.00x   45.55x  1.00x
        mail    page   no-data  -          14.40x  100.00x      -

        """,
    }

    write_plan("plan", Plan { window: "18250d", groups: [at_threshold] })
    expect run_command("alerts plan --data data").exit_code == 0
    write_plan("plan", Plan { window: "18250d", groups: [login] })
    expect run_command("alerts plan --data data")
      == CommandResult { stdout: "group  alert  state  notice  threshold  long  short\n" }
  })
}

test "alerts fails as a report does, and damaged notices stop only it and the runner" {
  with_two_windows([Group { ..login, alerts: [Alert { ..page, burn: 2 }] }], () => {
    expect run_command("alerts plan --data typo") == run_command("report plan --data typo")
    backward = Group { ..login, alerts: [Alert { ..page, burn: 2, long: "5m", short: "1h" }] }
    write_plan("backward", Plan { window: "18250d", groups: [backward] })
    bad = run_command("alerts backward --data data")
    expect bad.exit_code == 2 and bad.stdout == "" and bad.stderr.contains("short")

    write_file("data/notices.json", "torn")
    refused = run_command(each("alerts plan --data data", "run plan --data data --rounds 1"))
    expect refused.exit_code == 1 and refused.stdout == ""
    expect refused.stderr.starts_with(`budget: "notices.json" is damaged`)
    expect Exec.calls.is_empty() and read_file("data/notices.json") == "torn"
    expect run_command("report plan --data data").exit_code == 0
  })
}

// Each is a short span, and the checks that it's too short for.
const too_short: List<(Text, List<Check>)> = [
  (
    "5s",
    [
      Check { program: "up", interval: "500ms", timeout: "100ms" },
      Check { program: "down", interval: "2s", timeout: "100ms", retries: 2, retry_after: "2s" },
    ],
  ),
  ("5m", [Check { program: "up", interval: "4m", timeout: "10s", retries: 2, retry_after: "15s" }]),
  (
    "5m",
    [
      Check { program: "up", name: "often", interval: "1m", timeout: "10s" },
      Check { program: "up", name: "seldom", interval: "290s", timeout: "10s" },
    ],
  ),
]

test "every command refuses a plan in which a check that never passes could leave the short span" {
  (short, slow_checks) = each(too_short)
  alert = Alert { burn: 14.4, long: "1h", short }
  web = Group { name: "web", objective: 99.9, checks: slow_checks, alerts: [alert] }
  with_plan(Plan { window: "250ms", groups: [web] }, () => {
    result = run_command(each("run --rounds 1", "report", "alerts") + " plan --data fresh")
    expect result.exit_code == 2 and result.stdout == "" and result.stderr.contains("short")
    expect not io.exists("fresh")
  })
}
