// These tests run the real main with fake checks, on a simulated machine whose clock starts just
// after 09:00.
import exec { Script }
import server/scenarios {
  move_clock, power_loss, read_file, run_command, set_disk_fault, start_command, wait, write_file,
}
import io
import random
import ./launcher { own_program }
import ./main

with scenarios

// Under an objective of 50, this fires while over three quarters of the events are bad.
const page = `"page": {"burn": 1.5, "long": "1h", "short": "5m"}`

// The same, with a `notify` that runs one of the programs below.
fn paging(name: Str, program: Str) -> Text {
  page.replace("page", name).replace("}", ", \"notify\": [\"{program}\"], \"timeout\": \"25s\"}")
}

// A group whose checks each run one of the programs below, every 10 s.
fn group(name: Str, programs: [Str], alerts: Str) -> Text {
  var checks = List<Text>()
  for i, program in programs {
    checks.push(
      "\"{i}\": \{\"command\": [\"{program}\"], \"interval\": \"10s\", \"timeout\": \"1m\"}"
    )
  }

  "\"{name}\": \{\"objective\": 50, \"checks\": \{{checks.join(",")}}, \"alerts\": \{{alerts}}}"
}

fn set_plan(groups: [Text]) {
  write_file("plan", `{"window": "1m", "groups": {` + groups.join(",") + "}}")
}

fn with_plan(groups: [Text], scene: fn()) {
  scenarios.run(main.main, autostart: false, () => {
    Exec.only_scripts = true
    Exec.register(own_program, Script {}, ["up"])
    Exec.register(own_program, Script { code: 1 }, ["down"])
    Exec.register(own_program, Script {}, ["tell"])
    Exec.register(own_program, Script { steps: [:sleep(3s)] }, ["slow"])
    Exec.register(own_program, Script { steps: [:sleep(24h)], ignores_signals: true }, ["hung"])
    set_plan(groups)
    scene()
  })
}

// Makes the next runs of a program exit with these codes, after this long.
fn play(program: Str, codes: [Int], time: Duration = 0s) {
  for code in codes {
    Exec.register_once(own_program, Script { code, steps: [:sleep(time)] }, [program])
  }
}

// Returns the log of a run, which has to succeed.
fn run_rounds(count: Int) -> Text {
  result = run_command("run plan --data data --rounds {count}")
  expect result.exit_code == 0
  result.stderr
}

fn rows(command: Str) -> List<Text> {
  run_command("{command} plan --data data").stdout
    .lines()[1..]
    .map(line => line.words().list().join(" "))
}

// The notices in a log, with their times cut to the second.
fn logged(log: Str) -> List<Text> {
  log.lines().filter(line => line.contains(": alert ")).map(line => {
    line.replace("\"", "")
      .words()
      .map(word => if word.strip_prefix("time=2027-03-01T") is some(time) {
        copy time[..8]
      } else {
        copy word
      })
      .join(" ")
  })
}

test "an outage is logged once as it starts and once as it ends, with the figures of the time" {
  with_plan([group("web", ["down"], page)], () => {
    play("down", [1, 1, 0, 0, 1, 1, 1, 1, 1])
    expect logged(run_rounds(9)) == [
      "warn: alert firing group=web alert=page 09:00:00 long=2.00x short=2.00x remaining=-1",
      "info: alert resolved group=web alert=page 09:00:20 long=1.34x short=1.34x remaining=-1",
      "warn: alert firing group=web alert=page 09:01:20 long=1.56x short=1.56x remaining=-3",
    ]
    expect rows("alerts") == ["web page firing firing 1.50x 1.56x 1.56x"]
  })
}

test "one quick failure among slower successes pages nobody" {
  with_plan([group("api", ["down", "slow", "slow"], page), group("web", ["up"], page)], () => {
    expect logged(run_rounds(2)).is_empty()
    expect rows("alerts") == ["api page ok - 1.50x 0.67x 0.67x", "web page ok - 1.50x 0.00x 0.00x"]
  })
}

test "a group is judged when its own round ends, whatever else is still running" {
  with_plan([group("web", ["down"], page), group("api", ["hung"], "")], () => {
    // The first round is still running when the second ends.
    play("down", [0], 50s)
    runner = start_command("run plan --data data --rounds 2")
    wait(9s)
    expect logged(runner.stderr()).is_empty()
    wait(2s)
    expect rows("alerts") == ["web page firing firing 1.50x 2.00x 2.00x"]
    expect runner.wait_for_exit(2m) == 0
    expect rows("alerts") == ["web page ok resolved 1.50x 1.00x 1.00x"]
  })
}

test "notices are kept by name through a restart, a change of settings and a time out of the plan" {
  with_plan([group("web", ["down"], page)], () => {
    expect logged(run_rounds(1)).size == 1
    set_plan([group("web", ["down"], page.replace("1.5", "1.2"))])
    expect logged(run_rounds(1)).is_empty()
    set_plan([group("web", ["up"], ""), group("api", ["down"], page)])
    expect logged(run_rounds(3)).size == 1
    set_plan([group("web", ["up"], page)])
    expect rows("alerts") == ["web page ok firing 1.50x 0.80x 0.80x"]
    expect logged(run_rounds(1))[0].starts_with("info: alert resolved group=web")
  })
}

test "a long span keeps the windows that are older than every period" {
  short_periods =
    group("web", ["down"], page).replace("50,", `50, "period": "1m", "burn_period": "1m",`)
  with_plan([short_periods], () => {
    // These successes are loaded at the start, and hold the page back until the 61st failure.
    write_file("data/2027-03-01T08:30:00Z.json", `{"length":60,"groups":{"web":{"good":20}}}`)
    expect logged(run_rounds(61))
      == ["warn: alert firing group=web alert=page 09:10:00 long=1.51x short=2.00x remaining=-4"]
  })
}

test "a round isn't judged until it has been saved" {
  with_plan([group("web", ["down"], page), group("api", ["hung"], "")], () => {
    play("down", [1], 2s)
    runner = start_command("run plan --data data")
    wait(1s)
    set_disk_fault(:full)
    wait(30s)
    expect logged(runner.stderr()).is_empty()
    set_disk_fault(:ok)
    expect runner.wait_for_exit(1m) == 1 and logged(runner.stderr()).size == 1
    expect rows("alerts") == ["web page firing firing 1.50x 2.00x 2.00x"]
  })
}

// What each `notify` was told: its group, alert, state, time, two rates and remaining budget.
fn told() -> List<Text> {
  Exec.start_settings.filter(start => not start.env.is_empty()).map(start => {
    start.env
      .map(variable => {
        if variable.value.strip_prefix("2027-03-01T") is some(time) {
          copy time[..8]
        } else {
          copy variable.value
        }
      })
      .join(" ")
  })
}

test "a notice waits for the next run if its notify hangs, and keeps the figures it was made with" {
  api = group("api", ["down", "slow", "slow", "slow"], paging("page", "tell"))
  with_plan([group("web", ["down"], paging("page", "hung")), api], () => {
    log = run_rounds(2)
    expect log.count(`warn: notify killed at its timeout group="web" alert="page"`) == 1
    expect rows("report") == ["web 50% 0 2 0 1 -1 2.00x", "api 50% 6 2 0 4 2 0.50x"]
    expect rows("alerts")
      == ["web page firing undelivered 1.50x 2.00x 2.00x", "api page ok - 1.50x 0.50x 0.50x"]

    set_plan([group("web", ["up"], paging("page", "tell"))])
    expect logged(run_rounds(3)).size == 1
    expect rows("alerts") == ["web page ok resolved 1.50x 0.80x 0.80x"]
    expect told() == [
      "web page firing 09:00:00 2.00x 2.00x -1",
      "web page firing 09:00:00 2.00x 2.00x -1",
      "web page resolved 09:00:35 1.00x 1.00x 0",
    ]
  })
}

test "a notify that fails is logged and tried at each judging, and no new notice overtakes it" {
  with_plan([group("web", ["up"], paging("page", "tell"))], () => {
    play("up", [1])
    Exec.register_once(own_program, Script { code: 7, steps: [:stderr("no route\n")] }, ["tell"])
    play("tell", [1])
    log = run_rounds(5)
    expect log.count(`warn: notify exited with 7 group="web" alert="page" stderr="no route"`) == 1
    expect logged(log).size == 2
    expect told()
      == List<Text>.filled(3, "web page firing 09:00:00 2.00x 2.00x -1")
        + ["web page resolved 09:00:30 0.50x 0.50x 1"]
  })
}

test "an undelivered notice isn't sent once its alert has gone, and needs no notify once that has" {
  with_plan([group("web", ["down"], paging("page", "missing"))], () => {
    expect run_rounds(1).contains("warn: notify couldn't start")
    set_plan([group("web", ["up"], paging("other", "tell"))])
    _ = run_rounds(1)
    set_plan([group("web", ["up"], page)])
    expect rows("alerts") == ["web page ok undelivered 1.50x 1.00x 1.00x"]
    _ = run_rounds(1)
    expect rows("alerts") == ["web page ok firing 1.50x 0.67x 0.67x"] and told().size == 1
  })
}

test "an ordinary stop judges the last round, and waits for its notify" {
  with_plan([group("web", ["down"], paging("page", "slow"))], () => {
    play("down", [1], 5s)
    runner = start_command("run plan --data data")
    wait(1s)
    runner.signal(each(:term, :int, :hup))
    wait(6s)
    runner.signal(each(:term, :hup))
    expect rows("alerts") == ["web page firing undelivered 1.50x 2.00x 2.00x"]
    expect runner.wait_for_exit(2s) == 0 and Exec.signals.is_empty()
    expect rows("alerts") == ["web page firing firing 1.50x 2.00x 2.00x"]
  })
}

test "a further Ctrl-C kills a notify and starts no more, and the next run sends both notices" {
  with_plan(
    [
      group("web", ["down"], paging("page", "tell")),
      group("api", ["hung"], paging("page", "tell")),
    ],
    () => {
      play("tell", [0], 20s)
      runner = start_command("run plan --data data")
      for _ in 0..2 {
        wait(1s)
        runner.signal(:int)
      }

      expect runner.wait_for_exit(1s) == 0 and Exec.signals == [:kill, :kill] and told().size == 1
      expect rows("alerts").all(row => row.contains("firing undelivered"))
      _ = run_rounds(1)
      expect told()[1..]
        == ["web page firing 09:00:00 2.00x 2.00x -1", "api page firing 09:00:02 2.00x 2.00x -1"]
    },
  )
}

test "a notice that can't be saved is neither logged nor sent until it has been" {
  with_plan([group("web", ["down"], paging("page", "tell")), group("api", ["hung"], "")], () => {
    play("down", [1], 2s)
    runner = start_command("run plan --data data")
    wait(1s)
    io.make_folders("data/notices.json")
    wait(30s)
    expect runner.stderr().contains("the data folder failed")
    expect logged(runner.stderr()).is_empty() and Exec.calls.size == 2

    recovers = each(true, false)
    if recovers { io.remove("data/notices.json") }
    expect runner.wait_for_exit(1m) == 1
    expect logged(runner.stderr()).size == Int(recovers) and told().size == Int(recovers)
    expect rows("report") == ["web 50% 0 1 0 0 -1 2.00x", "api 50% 0 1 0 0 -1 2.00x"]
  })
}

test "a data folder that hangs on the notices doesn't keep a check or a notify from being timed" {
  alerts = paging("a", "slow") + "," + paging("b", "hung")
  with_plan([group("web", ["down"], alerts), group("api", ["hung"], "")], () => {
    runner = start_command("run plan --data data --rounds 1")
    wait(1s)
    set_disk_fault(:stalled("data"))  // The next save has only the first alert's delivery.
    wait(65s)
    expect Exec.signals == [:kill, :kill] and runner.exit_code() is none
    set_disk_fault(:ok)
    expect runner.wait_for_exit(1m) == 0
    expect rows("alerts")
      == ["web a firing firing 1.50x 2.00x 2.00x", "web b firing undelivered 1.50x 2.00x 2.00x"]
  })
}

// Runs until an outage is well over, and checks that each notice which was logged, saved or sent
// has been delivered in its turn. Returns the number of times that one was sent again.
fn settle(log: Str) -> Int {
  set_plan([group("web", ["up"], paging("page", "tell"))])
  made = logged(log + run_rounds(6))
  var sent = told()
  sent.dedup()
  for i, line in sent {
    expect line.contains(if i % 2 == 0 { " firing " } else { " resolved " })
  }

  for line in made {
    words = line.words().list()
    expect sent.any(notice => notice.contains(" {words[2]} {words[5]} "))
  }

  expect sent.size % 2 == 0 and made.size <= sent.size
  expect rows("alerts")[0]
    .starts_with(if sent.is_empty() { "web page ok - " } else { "web page ok resolved " })
  told().size - sent.size
}

test "at whatever step a kill or a power cut comes, no notice is lost, and only one in flight is repeated" {
  with_plan([group("web", ["up"], paging("page", "tell"))], () => {
    play("up", [1])
    set_disk_fault(:slow(1s))
    runner = start_command("run plan --data data --rounds 2")
    wait(each(0..40) * 1s + 500ms)
    if each(true, false) { runner.signal(:kill) } else { power_loss() }
    set_disk_fault(:ok)
    wait(1s)

    // What this shows has to outlast another power cut.
    shown = rows("alerts")
    power_loss()
    expect rows("alerts") == shown
    is_waiting = shown.any(row => row.contains("undelivered"))
    had_told = told().size
    expect settle(runner.stderr()) <= Int(is_waiting)
    if is_waiting { expect told().size > had_told }
  })
}

test "whatever fails, notices alternate and none is lost" {
  with_plan([group("web", ["up"], paging("page", "tell"))], () => {
    play("up", [1])
    result = simulate(() => run_command("run plan --data data --rounds 2"))

    // A notice is sent again only after a failure of its notify or of the runner.
    expect settle(result.stderr)
      <= result.stderr.count("warn: notify ") + Int(result.exit_code != 0)
  })
}

// What a `notify` does, and for how many milliseconds. None ends on a whole second, as checks do.
table Answer | code: Int | takes: Int {
  quick      | 0         | 500
  lengthy    | 0         | 12_500
  failing    | 3         | 500
  hanging    | 0         | 90_000
}

// A plain model of one alert, with its threshold in hundredths and its spans in minutes.
// `busy_until` is when its running `notify` ends, and `will_deliver` is whether that one succeeds.
data Model {
  name: Text,
  threshold: Int,
  long: Int,
  short: Int,
  last: Text = "",
  is_delivered: Bool = true,
  busy_until: Int? = none,
  will_deliver: Bool = false,
  told: List<Text> = [],
}

// The good and bad events of the rounds, which are 10 s apart, since this many whole minutes ago.
fn events_in(bad_counts: [Int], minutes: Int) -> (Int, Int) {
  recent = bad_counts[max(((bad_counts.size - 1) / 6 - minutes) * 6, 0)..]
  (recent.size * 2 - recent.sum(), recent.sum())
}

fn rate_text(events: (Int, Int)) -> Text {
  hundredths = (events.1 * 200).ceil_div(events.0 + events.1)
  "{hundredths / 100}.{(hundredths % 100).zero_pad(2)}x"
}

fn Model.pass_time(edit self, now: Int) {
  if @busy_until is some(end) and end < now { (@busy_until, @is_delivered) = (none, @will_deliver) }
}

// Returns true if this judging runs `notify`.
fn Model.judge(edit self, bad_counts: [Int], now: Int, answer: Answer) -> Bool {
  @pass_time(now)
  long = events_in(bad_counts, @long)
  short = events_in(bad_counts, @short)
  is_firing = [long, short].all(((good, bad)) => bad * 200 > @threshold * (good + bad))
  if @is_delivered and is_firing != @last.contains("firing") {
    kind = if is_firing { "firing" } else { "resolved" }
    time = "09:0{now / 60_000}:{(now / 1000 % 60).zero_pad(2)}"
    remaining = bad_counts.size - bad_counts.sum()
    @last = "web {@name} {kind} {time} {rate_text(long)} {rate_text(short)} {remaining}"
    @is_delivered = false
  }

  if @is_delivered or @busy_until is not none { return false }
  @told.push(@last)
  @busy_until = now + min(answer.takes, 24_500)
  @will_deliver = answer is :quick | :lengthy
  true
}

test "however checks and notifies end and the runner is restarted, each alert is told what a plain model says" (
  seed: u64,
) {
  var models = [
    Model { name: "fast", threshold: 100, long: 1, short: 1 },
    Model { name: "wide", threshold: 80, long: 3, short: 1 },
  ]
  alerts = models.map(
    model => "\"{model.name}\": \{\"burn\": {model.threshold}e-2, \"long\": \"{model.long}m\", \"short\": \"{model.short}m\", \"notify\": [\"{model.name}\"], \"timeout\": \"24500ms\"}"
  )

  // A check's interval and timeout have to add up to less than the alerts' short spans.
  web = group("web", ["first", "second"], alerts.join(","))
  with_plan([web.replace(`"timeout": "1m"`, `"timeout": "49s"`)], () => {
    var rng = random.new(seed), bad_counts = List<Int>(), is_outage = false
    began = Clock.monotonic()
    var runner = start_command("run plan --data data")
    for round in 0..30 {
      if rng.below(4) == 0 { is_outage = not is_outage }
      codes = [0, 1].map(_ => Int((rng.below(5) > 0) == is_outage))
      times = [0, 1].map(_ => rng.below(5) * 1000)
      play("first", [codes[0]], times[0] * 1ms)
      play("second", [codes[1]], times[1] * 1ms)
      bad_counts.push(codes.sum())
      for edit model in models {
        answer = Answer.all[rng.below(4)]
        if model.judge(bad_counts, round * 10_000 + max(times[0], times[1]), answer) {
          play(model.name, [answer.code], answer.takes * 1ms)
        }
      }

      // The runner may die between rounds, and the next one starts on time.
      wait(began + round * 10s + 9s - Clock.monotonic())
      if rng.below(8) > 0 { continue }
      if rng.below(2) == 0 { runner.signal(:kill) } else { power_loss() }
      for edit model in models {
        model.pass_time(round * 10_000 + 9000)
        model.busy_until = none
      }

      if round == 29 { break }
      wait(1s)
      runner = start_command("run plan --data data")
    }

    runner.signal(:kill)
    for model in models {
      expect told().filter(line => line.starts_with("web {model.name} ")) == model.told
    }
  })
}

type Seconds = Int where 1 <= it <= 4
type ShortSeconds = Int where 1 <= it <= 16
type FewRetries = Int where 0 <= it <= 2

test "under any plan that's accepted, a check that never passes pages once and sends no all-clear" (
  interval: Seconds,
  timeout: Seconds,
  retries: FewRetries,
  retry_after: Seconds,
  short: ShortSeconds,
) {
  with_plan([], () => {
    // Under this objective, the alert is ok only if its short span has no failure.
    write_file(
      "plan",
      """
        \{"window": "250ms", "groups": \{"web": \{"objective": 100,
          "alerts": \{"page": \{"burn": 1, "long": "1m", "short": "{short}s"}},
          "checks": \{
            "up": \{"command": ["up"], "interval": "500ms", "timeout": "100ms"},
            "down": \{"command": ["failing"], "interval": "{interval}s", "timeout": "{timeout}s",
              "retries": {retries}, "retry_after": "{retry_after}s"}}}}}
        """,
    )
    Exec.register(own_program, Script { code: 1, steps: [:sleep(timeout * 1s - 50ms)] }, [
      "failing",
    ])
    result = run_command("run plan --data data --rounds {2 * (short + interval) + 2}")
    if result.exit_code == 2 {
      expect short <= interval + timeout * (retries + 1) + retry_after * retries
    } else {
      expect logged(result.stderr).map(line => copy line[..18]) == ["warn: alert firing"]
    }
  })
}
