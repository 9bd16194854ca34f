// These plans are written as JSON, since many have a mistake that a record couldn't hold.
const home = `"home": {"command": ["curl", "-f", "x"], "interval": "1m", "timeout": "10s"}`
const page = `"page": {"burn": 14.4, "long": "1h", "short": "5m"}`

// A plan with one group, "login". Its checks are on line 2, and it ends on line 3.
fn login(settings: Str = `"objective": 99.9`, checks: [Str] = [home], alerts: [Str] = []) -> Text {
  alerts_field = if alerts.is_empty() { "" } else { `, "alerts": {` + alerts.join(",") + `}` }
  """
    \{"groups": \{"login": \{{settings}{alerts_field}, "checks": \{
      {checks.join(",")}
    }}}}
    """
}

fn problem(text: Str) -> Text {
  _ = parse(text) catch e { return "{e}" }
  "none"
}

// Each of these says what's wrong with a plan whose one check, or one alert, has these settings.
fn check_problem(settings: Str) -> Text { problem(login(checks: [`"home": {` + settings + `}`])) }

fn alert_problem(settings: Str) -> Text { problem(login(alerts: [`"page": {` + settings + `}`])) }

test "a plan is read, with its defaults" {
  plan = parse(login())
  group = plan.groups["login"]
  expect plan.window.duration == 5m and group.objective == 99.9
  expect group.period.duration == 720h and group.burn_period.duration == 1h
  expect group.checks["home"] == Check {
    command: ["curl", "-f", "x"],
    interval: Span { duration: 1m },
    timeout: Span { duration: 10s },
    retries: 0,
    retry_after: Span { duration: 1s },
  }
}

test "the longest period may be a burn period" {
  expect parse(login()).longest_period() == 720h
  expect parse(login(`"objective": 99.9, "period": "1m"`)).longest_period() == 1h
}

test "a mistake is reported with its place" {
  expect problem(login(`"objective": 100.1`)) == `"groups.*.objective": must be 0 to 100`
  expect problem(login(`"objective": 99.99999`)).ends_with("at most 4 digits after the point")
  expect check_problem(`"command": ["x"], "interval": "1m", "timeout": "0s"`)
    == `"groups.*.checks.*.timeout, line 2": must be a time above zero, such as 10s, 5m or 30d`
  expect check_problem(`"command": ["x"], "interval": "often", "timeout": "10s"`)
    .contains("interval, line 2")
  expect check_problem(`"command": [], "interval": "1m", "timeout": "10s"`)
    .ends_with("must name a program")
  expect problem(login(`"objective": 99.9, "peroid": "7d"`)).ends_with("Did you mean period?")
  expect problem(`{"groups": {}}`) == "must have a group"
  expect problem(login(checks: [])).ends_with("must have a check")
}

test "a check's name can't be repeated in its group" {
  other = `"home": {"command": ["true"], "interval": "1m", "timeout": "1s"}`
  expect problem(login(checks: [other, home])).ends_with("appears twice")
}

const required = `"command": ["x"], "interval": "1m", "timeout": "10s"`

test "a check may have up to five retries" {
  retries = each(0..=5)
  written = """
    "home": \{{required}, "retries": {retries}, "retry_after": "100ms"}
    """
  check = parse(login(checks: [written])).groups["login"].checks["home"]
  expect check.retries == retries and check.retry_after.duration == 100ms
}

test "any other retries are a bad plan" {
  value = each("6", "-1", "1.5", "1e30", `"2"`, "true", "null", "[]")
  expect check_problem(required + `, "retries": ` + value).contains("retries")
}

test "any other wait is a bad plan, even with no retries" {
  value = each(`"0s"`, `"-1s"`, `"soon"`, `""`, "5", "null")
  expect check_problem(required + `, "retry_after": ` + value).contains("retry_after")
}

test "an alert is read, with its defaults" {
  expect parse(login()).groups["login"].alerts.is_empty()
  expect parse(login(alerts: [page])).groups["login"].alerts["page"] == Alert {
    burn: 14.4,
    long: Span { duration: 1h },
    short: Span { duration: 5m },
    notify: none,
    timeout: Span { duration: 30s },
  }

  allowed = each(
    `"burn": 14.4, "long": "1h", "short": "60m", "notify": ["./page.sh"], "timeout": "10s"`,
    `"burn": 0.01, "long": "1h", "short": "5m"`,
    `"burn": 14.4, "long": "90d", "short": "5m"`,
  )
  expect alert_problem(allowed) == "none"
}

test "any other alert is a bad plan" {
  expect alert_problem(`"burn": 0, "long": "1h", "short": "5m"`).ends_with("must be above 0")
  expect alert_problem(`"burn": -1, "long": "1h", "short": "5m"`).ends_with("must be above 0")
  expect alert_problem(`"burn": 14.401, "long": "1h", "short": "5m"`)
    .ends_with("at most 2 digits after the point")
  expect alert_problem(`"burn": "fast", "long": "1h", "short": "5m"`).contains("burn")
  expect alert_problem(`"burn": 14.4, "long": "1h", "short": "61m"`)
    .ends_with("short must be no longer than long")
  expect alert_problem(`"burn": 14.4, "long": "1h", "short": "0s"`)
    .contains("must be a time above zero")
  expect alert_problem(`"burn": 14.4, "long": "1h"`).contains("short")
  expect alert_problem(`"burn": 14.4, "long": "1h", "short": "5m", "notify": []`)
    .ends_with("must name a program")
  expect alert_problem(`"burn": 14.4, "long": "1h", "short": "5m", "notify": null`)
    .contains("notify")
  expect alert_problem(`"burn": 14.4, "long": "1h", "short": "5m", "notfy": ["x"]`)
    .ends_with("Did you mean notify?")
  expect problem(login(alerts: [page, page])).ends_with("appears twice")
}

const too_short = `"groups.*, line 3": each alert's short must be longer than each check's interval`

// What's wrong with a plan whose second check runs every 1m with these settings, and whose second
// alert has a short span of 5m.
fn slow_check_problem(settings: Str) -> Text {
  slow = `"slow": {"command": ["x"], "interval": "1m", ` + settings + `}`
  ticket = `"ticket": {"burn": 14.4, "long": "1h", "short": "30m"}`
  problem(login(checks: [home, slow], alerts: [ticket, page]))
}

test "each alert's short has to be longer than each check's interval and longest time" {
  expect slow_check_problem(`"timeout": "4m"`).starts_with(too_short)
  expect slow_check_problem(`"timeout": "239999ms", "retry_after": "1h"`) == "none"
  expect slow_check_problem(`"timeout": "40s", "retries": 2, "retry_after": "1m"`)
    .starts_with(too_short)
  expect slow_check_problem(`"timeout": "40s", "retries": 2, "retry_after": "59999ms"`) == "none"
  expect slow_check_problem(`"timeout": "119500ms", "retries": 1`).starts_with(too_short)
  expect slow_check_problem(`"timeout": "119499ms", "retries": 1`) == "none"
}

test "each check's interval goes with its own longest time" {
  rare = `"rare": {"command": ["x"], "interval": "290s", "timeout": "10s"}`
  expect problem(login(checks: [rare], alerts: [page])).starts_with(too_short)

  retried = `"retried": {"command": ["x"], "interval": "239s", "timeout": "10s", "retries": 2, "retry_after": "15s"}`
  patient = `"patient": {"command": ["x"], "interval": "1m", "timeout": "239s"}`
  expect problem(login(checks: [retried, patient], alerts: [page])) == "none"
}

test "a check's time can't overflow to pass for a short one" {
  settings = each(
    `"timeout": "3000000d", "retries": 5, "retry_after": "3000000d"`,
    `"timeout": "6000000d", "retries": 5, "retry_after": "6000000d"`,
  )
  expect slow_check_problem(settings).starts_with(too_short)
}

test "an alert doesn't limit another group's checks" {
  plan = `
    {"groups": {
      "batch": {"objective": 50,
        "checks": {"c": {"command": ["true"], "interval": "1s", "timeout": "1h"}}},
      "login": {"objective": 99.9,
        "checks": {"c": {"command": ["true"], "interval": "1m", "timeout": "10s"}},
        "alerts": {"page": {"burn": 14.4, "long": "1h", "short": "5m"}}}}}
    `
  expect problem(plan) == "none"
}
