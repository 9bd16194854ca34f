// These tests run the real main on a simulated machine, whose clock starts just after
// 2027-03-01T09:00:00Z.
import exec
import server/scenarios { CommandResult, run_command, write_file }

const two_groups = `
  {"window": "1h", "groups": {
    "login": {"objective": 99, "period": "1d", "checks": {
      "a": {"command": ["ok"], "interval": "1m", "timeout": "5s"}}},
    "search": {"objective": 99.95, "checks": {
      "a": {"command": ["ok"], "interval": "1m", "timeout": "5s"}}}}}
  `

fn save_window(start: Str, groups: Str) {
  write_file("data/{start}:00:00Z.json", `{"length":3600,"groups":{` + groups + "}}")
}

fn with_history(scene: fn()) {
  scenarios.run(main, autostart: false, files: [("plan", two_groups)], () => {
    save_window("2027-02-28T08", `"login":{"failed":50},"search":{"good":4000}`)
    save_window("2027-02-28T09", `"login":{"good":400,"timed_out":1},"retired":{"failed":9}`)
    save_window("2027-03-01T08", `"login":{"good":97,"failed":1,"running":1}`)
    scene()
  })
}

test "a report counts each group's own period" with scenarios {
  with_history(() => {
    expect run_command("report plan --data data") == CommandResult {
      stdout: """
        group   objective  good  bad  running  allowance  remaining   burn
        login         99%   497    3        0          5          2  2.03x
        search     99.95%  4000    0        0          2          2      -

        """,
    }

    expect run_command("report plan --data data --windows") == CommandResult {
      stdout: """
        group   window                good  failed  timed-out  abandoned  running
        login   2027-02-28T09:00:00Z   400       0          1          0        0
        login   2027-03-01T08:00:00Z    97       1          0          1        0
        search  2027-02-28T08:00:00Z  4000       0          0          0        0

        """,
    }
  })
}

test "a burn period may reach back further than any period" with scenarios {
  with_history(() => {
    plan = two_groups.replace(`"period": "1d"`, `"period": "1h", "burn_period": "2d"`)
    write_file("plan", plan.replace("99.95", `99.95, "period": "1h"`))
    expect run_command("report plan --data data").stdout == """
      group   objective  good  bad  running  allowance  remaining   burn
      login         99%    97    2        0          0         -2  9.64x
      search     99.95%     0    0        0          0          0      -

      """
  })
}

test "a report is refused if its data is missing or damaged" with scenarios {
  with_history(() => {
    expect run_command("report plan --data typo")
      == CommandResult { exit_code: 1, stderr: "budget: \"typo/\": no such file or folder\n" }

    save_window("2027-03-01T07", `"login":{"good":-1}`)
    damaged = run_command("report plan --data data")
    expect damaged.exit_code == 1 and damaged.stdout == ""
    expect damaged.stderr.contains("2027-03-01T07:00:00Z.json is damaged")
  })
}

test "a longer window that began before the period and reaches into it is refused" with scenarios {
  plan = two_groups.replace(`"1d"`, `"1h"`).replace("99.95", `99.95, "period": "1h"`)
  scenarios.run(main, autostart: false, files: [("plan", plan)], () => {
    write_file("data/2027-03-01T00:00:00Z.json", `{"length":86400,"groups":{"login":{"failed":9}}}`)
    for command in ["report plan --data data", "run plan --data data --rounds 1"] {
      expect run_command(command) == CommandResult {
        exit_code: 1,
        stderr: "budget: the data folder has windows of 86400s, unlike the plan\n",
      }
    }
  })
}

test "a bad plan or command line exits with 2" with scenarios {
  with_history(() => {
    write_file("empty", `{"groups": {}}`)
    expect run_command("report empty --data data")
      == CommandResult { exit_code: 2, stderr: "budget: bad plan: must have a group\n" }
    expect run_command("report missing --data data").exit_code == 2
    expect run_command("report plan").exit_code == 2
  })
}

// A plan with windows of 50 years, from each group's name, objective and alerts.
fn alert_plan(groups: [(Str, Int, Str)]) -> Text {
  check = `"checks": {"c": {"command": ["true"], "interval": "1s", "timeout": "3s"}}`
  entries = groups.map(
    ((
      name,
      objective,
      alerts,
    )) => "\"{name}\": \{\"objective\": {objective}, {check}, \"alerts\": \{{alerts}}}"
  )
  `{"window": "18250d", "groups": {` + entries.join(",") + "}}"
}

// An alert whose long span has both of those windows, and whose short span has the second.
fn alert_at(name: Str, burn: Str) -> Text {
  "\"{name}\": \{\"burn\": {burn}, \"long\": \"18250d\", \"short\": \"1h\", \"notify\": [\"true\"]}"
}

const first_window = `
  {"length": 1576800000, "groups": {
    "login": {"good": 900, "failed": 100}, "search": {"good": 500, "failed": 500},
    "cart": {"good": 1000}, "mail": {"failed": 50}, "vault": {"good": 10}}}
  `

const second_window = `
  {"length": 1576800000, "groups": {
    "login": {"running": 2, "good": 80, "failed": 10, "timed_out": 6, "abandoned": 2},
    "search": {"good": 99, "failed": 1}, "cart": {"good": 50, "failed": 50},
    "vault": {"good": 9, "failed": 1}}}
  `

fn with_two_windows(plan: Str, scene: fn()) {
  scenarios.run(main, autostart: false, files: [("plan", plan)], () => {
    write_file("data/1970-01-01T00:00:00Z.json", first_window)
    write_file("data/2019-12-20T00:00:00Z.json", second_window)
    scene()
  })
}

test "alerts prints a row for each alert, and exits with 3 if any is firing" with scenarios {
  plan = alert_plan([
    ("login", 99, alert_at("page", "10.9") + "," + alert_at("higher", "10.91")),
    ("search", 99, alert_at("page", "14.4")),
    ("cart", 99, alert_at("page", "14.4")),
    ("mail", 99, alert_at("page", "14.4")),
    ("vault", 100, alert_at("page", "1000")),
  ])
  with_two_windows(plan, () => {
    expect run_command("alerts plan --data data") == CommandResult {
      exit_code: 3,
      stdout: """
        group   alert   state    notice  threshold     long   short
        login   page    firing   -          10.90x   10.91x  20.00x
        login   higher  ok       -          10.91x   10.91x  20.00x
        search  page    ok       -          14.40x   45.55x   1.00x
        cart    page    ok       -          14.40x    4.55x  50.00x
        mail    page    no-data  -          14.40x  100.00x       -
        vault   page    firing   -        1000.00x      inf     inf

        """,
    }

    expect Exec.calls.is_empty() and io.list_names("data").size == 2
  })
}

test "alerts exits with 4 if none is firing and one has no data, and otherwise with 0"
    with scenarios {
  plan = alert_plan([
    ("search", 99, alert_at("equal", "1")),
    ("login", 99, ""),
    ("mail", 99, alert_at("page", "14.4")),
  ])
  with_two_windows(plan, () => {
    expect run_command("alerts plan --data data") == CommandResult {
      exit_code: 4,
      stdout: """
        group   alert  state    notice  threshold     long  short
        search  equal  ok       -           1.00x   45.55x  1.00x
        mail    page   no-data  -          14.40x  100.00x      -

        """,
    }

    write_file("plan", alert_plan([("search", 99, alert_at("equal", "1"))]))
    expect run_command("alerts plan --data data").exit_code == 0
    write_file("plan", alert_plan([("login", 99, "")]))
    expect run_command("alerts plan --data data")
      == CommandResult { stdout: "group  alert  state  notice  threshold  long  short\n" }
  })
}

test "alerts fails as a report does, and damaged notices stop only it and the runner"
    with scenarios {
  plan = alert_plan([("login", 99, alert_at("page", "2"))])
  with_two_windows(plan, () => {
    expect run_command("alerts plan --data typo") == run_command("report plan --data typo")
    write_file("backward", plan.replace(`"long": "18250d"`, `"long": "5m"`))
    bad = run_command("alerts backward --data data")
    expect bad.exit_code == 2 and bad.stdout == "" and bad.stderr.contains("short")

    write_file("data/notices.json", "torn")
    refused = run_command(each("alerts plan --data data", "run plan --data data --rounds 1"))
    expect refused.exit_code == 1 and refused.stdout == ""
    expect refused.stderr.starts_with(`budget: "notices.json" is damaged`)
    expect Exec.calls.is_empty() and scenarios.read_file("data/notices.json") == "torn"
    expect run_command("report plan --data data").exit_code == 0
  })
}

test "an alert may reach back further than any period, and a report doesn't" with scenarios {
  with_history(() => {
    alerts = `"1h", "alerts": {"slow": {"burn": 2, "long": "2d", "short": "1h"}}`
    write_file("plan", two_groups.replace(`"1d"`, alerts).replace("99.95", `99.95, "period": "1h"`))
    expect run_command("alerts plan --data data").stdout == """
      group  alert  state   notice  threshold   long  short
      login  slow   firing  -           2.00x  9.64x  2.03x

      """

    save_window("2027-02-28T07", `"login":{"good":-1}`)
    expect run_command("alerts plan --data data").exit_code == 1
    expect run_command("report plan --data data").exit_code == 0
  })
}

// A plan with one group, which has these checks and an alert with this short span.
fn short_plan(short: Str, checks: Str) -> Text {
  "\{\"window\": \"250ms\", \"groups\": \{\"web\": \{\"objective\": 99.9, \"checks\": \{{checks}},"
    + "\"alerts\": \{\"page\": \{\"burn\": 14.4, \"long\": \"1h\", \"short\": \"{short}\"}}}}}"
}

test "every command refuses a plan in which a check that never passes could leave the short span"
    with scenarios {
  (short, checks) = each(
    (
      "5s",
      `"up": {"command": ["true"], "interval": "500ms", "timeout": "100ms"},`
        + `"down": {"command": ["false"], "interval": "2s", "timeout": "100ms", "retries": 2, "retry_after": "2s"}`,
    ),
    (
      "5m",
      `"c": {"command": ["true"], "interval": "4m", "timeout": "10s", "retries": 2, "retry_after": "15s"}`,
    ),
    (
      "5m",
      `"often": {"command": ["true"], "interval": "1m", "timeout": "10s"},`
        + `"seldom": {"command": ["true"], "interval": "290s", "timeout": "10s"}`,
    ),
  )
  scenarios.run(main, autostart: false, files: [("plan", short_plan(short, checks))], () => {
    Exec.only_scripts = true
    result = run_command(each("run --rounds 1", "report", "alerts") + " plan --data fresh")
    expect result.exit_code == 2 and result.stdout == "" and result.stderr.contains("short")
    expect not io.exists("fresh")
  })
}

test "a folder from before runners had ids still opens, and its running check is one bad event"
    with scenarios {
  plan = `
    {"window": "18250d", "groups": {"web": {"objective": 90,
      "checks": {"c": {"command": ["true"], "interval": "1s", "timeout": "18250d"}}}}}
    `
  scenarios.run(main, autostart: false, files: [("plan", plan)], () => {
    Exec.register(launcher.own_program, exec.Script {}, ["true"])
    write_file(
      "data/2019-12-20T00:00:00Z.json",
      `{"length": 1576800000, "groups": {"web": {"running": 1, "good": 8, "failed": 0, "timed_out": 0, "abandoned": 0}}}`,
    )
    alerts = `99.9, "alerts": {"page": {"burn": 14.4, "long": "1h", "short": "5m"}}`
    write_file(
      "gate",
      plan.replace("90", alerts).replace(`"1s", "timeout": "18250d"`, `"1m", "timeout": "10s"`),
    )
    expect run_command("alerts gate --data data") == CommandResult {
      exit_code: 3,
      stdout: """
        group  alert  state   notice  threshold     long    short
        web    page   firing  -          14.40x  111.12x  111.12x

        """,
    }

    Process.resource_limit.answer_next(:ok(1 << 20, 1 << 20))
    endless = run_command("run plan --data data")
    expect endless.exit_code == 2 and endless.stdout == "" and endless.stderr.contains("ulimit")
    expect run_command("report plan --data data").stdout == """
      group  objective  good  bad  running  allowance  remaining   burn
      web          90%     8    1        0          0         -1  1.12x

      """
    expect run_command("run plan --data data --rounds 2").stdout == """
      group  objective  good  bad  running  allowance  remaining   burn
      web          90%    10    1        0          1          0  0.91x

      """
  })
}
