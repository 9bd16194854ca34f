const example = """
  \{"groups": \{"login": \{"objective": 99.9, "checks": \{
    "home": \{"command": ["curl", "-f", "x"], "interval": "1m", "timeout": "10s"}
  }}}}
  """

fn problem(text: Str) -> Text {
  _ = parse(text) catch e { return "{e}" }
  "none"
}

fn problem_after(from: Str, to: Str) -> Text { problem(example.replace(from, to)) }

test "a plan is read, with its defaults" {
  plan = parse(example)
  login = plan.groups["login"]
  expect plan.window.duration == 5m and login.objective == 99.9
  expect login.period.duration == 720h and login.burn_period.duration == 1h
  expect login.checks["home"] == Check {
    command: ["curl", "-f", "x"],
    interval: Span { duration: 1m },
    timeout: Span { duration: 10s },
    retries: 0,
    retry_after: Span { duration: 1s },
  }
}

test "the longest period may be a burn period" {
  expect parse(example).longest_period() == 720h
  expect parse(example.replace("99.9,", `99.9, "period": "1m",`)).longest_period() == 1h
}

test "a mistake is reported with its place" {
  expect problem_after("99.9", "100.1") == `"groups.*.objective": must be 0 to 100`
  expect problem_after("99.9", "99.99999").ends_with("at most 4 digits after the point")
  expect problem_after("10s", "0s")
    == `"groups.*.checks.*.timeout, line 2": must be a time above zero, such as 10s, 5m or 30d`
  expect problem_after("1m", "often").contains("interval, line 2")
  expect problem_after(`"curl", "-f", "x"`, "").ends_with("must name a program")
  expect problem_after("99.9,", `99.9, "peroid": "7d",`).ends_with("Did you mean period?")
  expect problem(`{"groups": {}}`) == "must have a group"
  expect problem(`{"groups": {"a": {"objective": 99, "checks": {}}}}`)
    .ends_with("must have a check")
}

test "a check's name can't be repeated in its group" {
  twice = `"home": {"command": ["true"], "interval": "1m", "timeout": "1s"}, "home"`
  expect problem_after(`"home"`, twice).ends_with("appears twice")
}

fn with_settings(settings: Str) -> Text { example.replace(`"10s"`, `"10s", ` + settings) }

test "a check may have up to five retries" {
  retries = each(0..=5)
  plan = parse(with_settings("\"retries\": {retries}, \"retry_after\": \"100ms\""))
  check = plan.groups["login"].checks["home"]
  expect check.retries == retries and check.retry_after.duration == 100ms
}

test "any other retries are a bad plan" {
  value = each("6", "-1", "1.5", "1e30", `"2"`, "true", "null", "[]")
  expect problem(with_settings(`"retries": ` + value)).contains("retries")
}

test "any other wait is a bad plan, even with no retries" {
  value = each(`"0s"`, `"-1s"`, `"soon"`, `""`, "5", "null")
  expect problem(with_settings(`"retry_after": ` + value)).contains("retry_after")
}

const page = `"page": {"burn": 14.4, "long": "1h", "short": "5m"}`

fn with_alerts(alerts: Str) -> Text {
  example.replace("99.9,", `99.9, "alerts": {` + alerts + "},")
}

fn alert_problem(from: Str, to: Str) -> Text { problem(with_alerts(page.replace(from, to))) }

test "an alert is read, with its defaults" {
  expect parse(example).groups["login"].alerts.is_empty()
  expect parse(with_alerts(page)).groups["login"].alerts["page"] == Alert {
    burn: 14.4,
    long: Span { duration: 1h },
    short: Span { duration: 5m },
    notify: none,
    timeout: Span { duration: 30s },
  }

  expect alert_problem(`"5m"`, `"60m", "notify": ["./page.sh"], "timeout": "10s"`) == "none"
  expect alert_problem("14.4", "0.01") == "none" and alert_problem("1h", "90d") == "none"
}

test "any other alert is a bad plan" {
  expect alert_problem("14.4", each("0", "-1")).ends_with("must be above 0")
  expect alert_problem("14.4", "14.401").ends_with("at most 2 digits after the point")
  expect alert_problem("14.4", `"fast"`).contains("burn")
  expect alert_problem("5m", "61m").ends_with("short must be no longer than long")
  expect alert_problem("5m", "0s").contains("must be a time above zero")
  expect alert_problem(`, "short": "5m"`, "").contains("short")
  expect alert_problem(`"5m"`, `"5m", "notify": []`).ends_with("must name a program")
  expect alert_problem(`"5m"`, `"5m", "notify": null`).contains("notify")
  expect alert_problem(`"5m"`, `"5m", "notfy": ["x"]`).ends_with("Did you mean notify?")
  expect problem(with_alerts("{page}, {page}")).ends_with("appears twice")
}

const too_short = `"groups.*, line 3": each alert's short must be longer than each check's interval`

// The example, with this timeout and these settings for a second check, every 1m, and two alerts.
fn slow_check_problem(timeout: Str, settings: Str) -> Text {
  alerts = page.replace("page", "ticket").replace("5m", "30m") + ", " + page
  check =
    "\"slow\": \{\"command\": [\"x\"], \"interval\": \"1m\", \"timeout\": \"{timeout}\"{settings}}"
  problem(with_alerts(alerts).replace(`"10s"}`, `"10s"}, ` + check))
}

test "each alert's short has to be longer than each check's interval and longest time" {
  expect slow_check_problem("4m", "").starts_with(too_short)
  expect slow_check_problem("239999ms", `, "retry_after": "1h"`) == "none"
  expect slow_check_problem("40s", `, "retries": 2, "retry_after": "1m"`).starts_with(too_short)
  expect slow_check_problem("40s", `, "retries": 2, "retry_after": "59999ms"`) == "none"
  expect slow_check_problem("119500ms", `, "retries": 1`).starts_with(too_short)
  expect slow_check_problem("119499ms", `, "retries": 1`) == "none"
}

test "each check's interval goes with its own longest time" {
  expect problem(with_alerts(page).replace(`"1m"`, `"290s"`)).starts_with(too_short)
  patient = `"patient": {"command": ["x"], "interval": "1m", "timeout": "239s"}`
  plan = with_alerts(page).replace(`"1m"`, `"239s"`)
  expect problem(plan.replace(`"10s"}`, `"10s", "retries": 2, "retry_after": "15s"}, ` + patient))
    == "none"
}

test "a check's time can't overflow to pass for a short one" {
  days = each("3000000d", "6000000d")
  expect slow_check_problem(days, ", \"retries\": 5, \"retry_after\": \"{days}\"")
    .starts_with(too_short)
}

test "an alert doesn't limit another group's checks" {
  batch = `"batch": {"objective": 50, "checks": {"c": {"command": ["true"], "interval": "1s", "timeout": "1h"}}}`
  expect problem(with_alerts(page).replace(`"login"`, batch + `, "login"`)) == "none"
}
