// The plans that the scenes run. These types share nothing with plan.stet, and a setting that's
// none is left out of the file, so that the program has to supply its own default.
import json

pub type Percent = Decimal(4)
pub type Rate = Decimal(2)

// Its name is its program's unless it's given one. `program` is one of the fakes in machine.tests.
pub data Check {
  program: Text,
  arguments: List<Text> = [],
  name: Text? = none,
  interval: Text = "10s",
  timeout: Text = "1m",
  retries: Int? = none,
  retry_after: Text? = none,
}

// Under an objective of 50, the default fires while over three quarters of the events are bad.
pub data Alert {
  name: Text = "page",
  burn: Rate = 1.5,
  long: Text = "1h",
  short: Text = "5m",
  notify: Text? = none,
  timeout: Text? = none,
}

pub data Group {
  name: Text,
  objective: Percent = 50,
  period: Text? = none,
  burn_period: Text? = none,
  checks: List<Check>,
  alerts: List<Alert> = [],
}

pub data Plan { window: Text? = "1m", groups: List<Group> }

// A plan with one group, "site", whose objective is 50.
pub fn site(checks: [Check]) -> Plan { Plan { groups: [Group { name: "site", checks }] } }

pub const page = Alert {}

// The same alert, with a `notify` that runs this program and has 25 s.
pub fn notifying(program: Str, name: Str = "page") -> Alert {
  Alert { name, notify: program, timeout: "25s" }
}

// A group with a check for each of these programs, every 10 s.
pub fn group(name: Str, programs: [Str], alerts: [Alert] = []) -> Group {
  checks = List.filled_by(programs.size, n => Check { program: programs[n], name: "{n}" })
  Group { name, checks, alerts }
}

// A group whose one check, "c", runs the program of the group's name, with a timeout of 3 s.
pub fn one_check(
  name: Str,
  retries: Int? = none,
  retry_after: Text? = none,
  alerts: [Alert] = [],
) -> Group {
  check = Check { program: name, name: "c", timeout: "3s", retries, retry_after }
  Group { name, checks: [check], alerts }
}

// That many of this check, each under a name of its own.
pub fn copies(count: Size, check: Check) -> List<Check> {
  List.filled_by(count, n => Check { ..check, name: "{check.program}{n}" })
}

pub type Seconds = Int where 1 <= it <= 4
pub type FewRetries = Int where 0 <= it <= 2

// A check's times, for a test to generate.
pub data Timing { interval: Seconds, timeout: Seconds, retries: FewRetries, retry_after: Seconds }

pub fn Timing.check(self, program: Str) -> Check {
  Check {
    program,
    interval: "{@interval}s",
    timeout: "{@timeout}s",
    retries: @retries,
    retry_after: "{@retry_after}s",
  }
}

// The seconds that a turn takes if it needs all of its tries, and each has all of its time.
pub fn Timing.longest_time(self) -> Int { @timeout * (@retries + 1) + @retry_after * @retries }

pub fn Plan.to_json(self) -> Text {
  object([
    ("window", quoted(@window)),
    ("groups", object(@groups.map(group => (group.name, some(group.to_json()))))),
  ])
}

fn Group.to_json(self) -> Text {
  checks = @checks.map(check => (check.name else check.program, some(check.to_json())))
  alerts = @alerts.map(alert => (alert.name, some(alert.to_json())))
  object([
    ("objective", "{@objective}"),
    ("period", quoted(@period)),
    ("burn_period", quoted(@burn_period)),
    ("checks", object(checks)),
    ("alerts", if alerts.is_empty() { none } else { object(alerts) }),
  ])
}

fn Check.to_json(self) -> Text {
  object([
    ("command", json.encode([@program] + @arguments)),
    ("interval", quoted(@interval)),
    ("timeout", quoted(@timeout)),
    ("retries", @retries.map(count => "{count}")),
    ("retry_after", quoted(@retry_after)),
  ])
}

fn Alert.to_json(self) -> Text {
  object([
    ("burn", "{@burn}"),
    ("long", quoted(@long)),
    ("short", quoted(@short)),
    ("notify", @notify.map(program => "[{json.quote(program)}]")),
    ("timeout", quoted(@timeout)),
  ])
}

fn quoted(text: Text?) -> Text? { text.map(value => json.quote(value)) }

// Each member is a name and its JSON, or none to leave it out.
fn object(members: [(Text, Text?)]) -> Text {
  given = members.filter_map(((name, value)) => "{json.quote(name)}:{try value}")
  `{` + given.join(",") + `}`
}

test "a plan's file has just the settings that were given" {
  expect site([Check { program: "up" }]).to_json()
    == `{"window":"1m","groups":{"site":{"objective":50.0000,"checks":`
      + `{"up":{"command":["up"],"interval":"10s","timeout":"1m"}}}}}`
}
