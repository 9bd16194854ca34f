// Compares what each alert is told with a plain model, which shares no code with the program.
import random
import server/scenarios { power_loss, start_command, wait }
import ./machine { play, told, with_plan }
import ./plans { Alert, Check, Group, Plan, Rate }

with scenarios

// What a `notify` does, and for how many milliseconds. None ends on a whole second, as checks do.
table Answer | code: Int | takes: Int {
  quick      | 0         | 500
  lengthy    | 0         | 12_500
  failing    | 3         | 500
  hanging    | 0         | 90_000
}

// A plain model of one alert, with its threshold in hundredths and its spans in minutes.
// `busy_until` is when its running `notify` ends, and `will_deliver` is whether that one succeeds.
data Model {
  name: Text,
  threshold: Int,
  long: Int,
  short: Int,
  last: Text = "",
  is_delivered: Bool = true,
  busy_until: Int? = none,
  will_deliver: Bool = false,
  told: List<Text> = [],
}

// The good and bad events of the rounds, which are 10 s apart, since this many whole minutes ago.
fn recent_events(bad_counts: [Int], minutes: Int) -> (Int, Int) {
  recent = bad_counts[max(((bad_counts.size - 1) / 6 - minutes) * 6, 0)..]
  (recent.size * 2 - recent.sum(), recent.sum())
}

fn rate_text(events: (Int, Int)) -> Text {
  hundredths = (events.1 * 200).ceil_div(events.0 + events.1)
  "{hundredths / 100}.{(hundredths % 100).zero_pad(2)}x"
}

fn Model.pass_time(edit self, now: Int) {
  if @busy_until is some(end) and end < now { (@busy_until, @is_delivered) = (none, @will_deliver) }
}

// Returns true if this judging runs `notify`.
fn Model.judge(edit self, bad_counts: [Int], now: Int, answer: Answer) -> Bool {
  @pass_time(now)
  long = recent_events(bad_counts, @long)
  short = recent_events(bad_counts, @short)
  is_firing = [long, short].all(((good, bad)) => bad * 200 > @threshold * (good + bad))
  if @is_delivered and is_firing != @last.contains("firing") {
    kind = if is_firing { "firing" } else { "resolved" }
    time = "09:0{now / 60_000}:{(now / 1000 % 60).zero_pad(2)}"
    remaining = bad_counts.size - bad_counts.sum()
    @last = "web {@name} {kind} {time} {rate_text(long)} {rate_text(short)} {remaining}"
    @is_delivered = false
  }

  if @is_delivered or @busy_until is not none { return false }
  @told.push(@last)
  @busy_until = now + min(answer.takes, 24_500)
  @will_deliver = answer is :quick | :lengthy
  true
}

test "however checks and notifies end and the runner is restarted, each alert is told what a plain model says" (
  seed: u64,
) {
  var models = [
    Model { name: "fast", threshold: 100, long: 1, short: 1 },
    Model { name: "wide", threshold: 80, long: 3, short: 1 },
  ]
  alerts = models.map(model => Alert {
    name: model.name,
    burn: Rate.units(model.threshold),
    long: "{model.long}m",
    short: "{model.short}m",
    notify: model.name,
    timeout: "24500ms",
  })

  // A check's interval and timeout have to add up to less than the alerts' short spans.
  checks = [Check { program: "first", timeout: "49s" }, Check { program: "second", timeout: "49s" }]
  with_plan(Plan { groups: [Group { name: "web", checks, alerts }] }, () => {
    var rng = random.new(seed), bad_counts = List<Int>(), is_outage = false
    began = Clock.monotonic()
    var runner = start_command("run plan --data data")
    for round in 0..30 {
      if rng.below(4) == 0 { is_outage = not is_outage }
      codes = [0, 1].map(_ => Int((rng.below(5) > 0) == is_outage))
      times = [0, 1].map(_ => rng.below(5) * 1000)
      play("first", [codes[0]], times[0] * 1ms)
      play("second", [codes[1]], times[1] * 1ms)
      bad_counts.push(codes.sum())
      for edit model in models {
        answer = Answer.all[rng.below(4)]
        if model.judge(bad_counts, round * 10_000 + max(times[0], times[1]), answer) {
          play(model.name, [answer.code], answer.takes * 1ms)
        }
      }

      // The runner may die between rounds, and the next one starts on time.
      wait(began + round * 10s + 9s - Clock.monotonic())
      if rng.below(8) > 0 { continue }
      if rng.below(2) == 0 { runner.signal(:kill) } else { power_loss() }
      for edit model in models {
        model.pass_time(round * 10_000 + 9000)
        model.busy_until = none
      }

      if round == 29 { break }
      wait(1s)
      runner = start_command("run plan --data data")
    }

    runner.signal(:kill)
    for model in models {
      expect told().filter(line => line.starts_with("web {model.name} ")) == model.told
    }
  })
}
