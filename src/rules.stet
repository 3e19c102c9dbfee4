// The operators' definitions of trouble, one to a line:
//
//     NAME: METRIC COMPARISON VALUE [WINDOW] [for DURATION] [in PROCESS]
import settings
import time
import ./samples { Amount, Metric }

pub table Comparison | sign: Str {
  above              | ">"
  at_least           | ">="
  below              | "<"
  at_most            | "<="
}

// `letters` are those that /proc uses. A t is a process that a debugger has stopped. A process
// is stopped or a zombie as a whole, but each of its threads runs, sleeps and waits by itself.
pub table State | word: Str   | letters: Str | is_per_thread: Bool {
  running       | "running"   | "R"          | true
  sleeping      | "sleeping"  | "S"          | true
  disk_wait     | "disk-wait" | "D"          | true
  stopped       | "stopped"   | "Tt"         | false
  zombie        | "zombie"    | "Z"          | false
}

// What one look can tell.
pub type LookTest = state(State) | level(Comparison, Amount)

// What takes two looks at a counter: how its growth compares with `amount` in each `per_us`.
pub data RateTest { comparison: Comparison, amount: Amount, per_us: Amount }

// How much a counter grew between two samples, and how far apart they were.
pub data Rate { growth: Amount, elapsed_us: Amount }

pub type Test = look(LookTest) | rate(RateTest)

pub type WindowLength = Duration where it > 0s
pub type Share = Int where 1 <= it <= 100

// How long a test is judged over. A counter goes by its average, and has no `share`. Anything else
// has to meet the test in that percentage of its readings.
pub data Window { length: WindowLength, share: Share? = none }

pub data Rule {
  name: Text,
  metric: Metric,
  test: Test,
  window: Window? = none,
  min_duration: Duration = 0s,
  process: Text? = none,
} where if window is some(given) { (given.share is none) == (test is :rate(_)) }

fn Comparison.holds(self, value: i128, limit: i128) -> Bool {
  match self {
    :above => value > limit
    :at_least => value >= limit
    :below => value < limit
    :at_most => value <= limit
  }
}

pub fn LookTest.is_met(self, value: Amount) -> Bool {
  match self {
    :state(state) => state.letters.bytes.any(letter => letter == value)
    :level(comparison, limit) => comparison.holds(value, limit)
  }
}

// Whether growth / elapsed_us compares with amount / per_us as the test says.
pub spec fn RateTest.is_met_by(self, growth: Int, elapsed_us: Int) -> Bool {
  excess = growth * @per_us - @amount * elapsed_us
  (excess > 0 and @comparison is :above | :at_least)
    or (excess == 0 and @comparison is :at_least | :at_most)
    or (excess < 0 and @comparison is :below | :at_most)
}

pub fn RateTest.is_met(self, growth: Amount, elapsed_us: Amount) -> Bool {
  claim result == @is_met_by(growth, elapsed_us)

  @comparison.holds(i128(growth) * @per_us, i128(@amount) * elapsed_us)
}

// The kernel's CPU total can lag, so small swings are ignored. But a limit of 0% only asks whether
// the total moves at all.
pub fn Rule.allows_for_lag(self) -> Bool {
  @metric is :cpu and @test is :rate(test) and test.amount > 0
}

// A zombie holds and does nothing, so it's under any limit without being in trouble.
pub fn Rule.ends_at_zombie(self) -> Bool {
  match @test {
    :look(:state(_)) => false
    :look(:level(comparison, _)) => comparison is :below | :at_most
    :rate(test) => test.comparison is :below | :at_most
  }
}

// The kernel keeps only this much of a program's name, even if that cuts a character in two.
const kernel_name_bytes = 15

// A rule covers the whole life of a process that had its name at any time.
pub fn Rule.covers(self, names: [Text]) -> Bool {
  wanted = @process else return true
  kept = wanted.bytes.first_items(kernel_name_bytes).utf8_lossy()
  names.any(name => name == wanted or name == kept)
}

pub table Mistake  | message: Str {
  no_name          | "a rule starts with a one-word name and a colon, as in `spike: fds > 100`"
  repeated_name    | "another rule has this name"
  incomplete       | "expected a metric, a comparison and a value, as in `fds > 100`"
  unknown_metric   | "the metrics are state, fds, threads, memory, cpu, faults, read and written"
  bad_state        | "expected `state is` and then running, sleeping, disk-wait, stopped or zombie"
  bad_comparison   | "the comparisons are >, >=, < and <="
  bad_count        | "expected a whole number, such as 100"
  bad_size         | "expected a size, such as 500M"
  bad_percent      | "expected a whole percentage of one core, such as 80%"
  bad_rate         | "expected an amount and /s, /m or /h, such as 10/s or 50M/s"
  bad_duration     | "`for` takes a length of time, such as 500ms"
  bad_window       | "a window takes a length of time above zero, such as 5s"
  bad_share        | "a window's share is a whole percentage from 1 to 100, as in `30% of 5s`"
  misused_over     | "`over DURATION` is for cpu, faults, read and written"
  misused_share    | "`SHARE% of DURATION` is for state, fds, threads and memory"
  misplaced_window | "a rule can have one window, straight after its test and before `for` and `in`"
  trailing_words   | "a rule can end only with a window, then `for DURATION` and then `in PROCESS`"
}

pub data BadRule { line: Int, mistake: Mistake }

// Blank lines, and those that start with #, are skipped.
pub fn parse(text: Str) -> List<Rule> {
  var rules = List<Rule>()
  for index, line in text.lines() {
    if line.is_blank() or line.trim().starts_with("#") { continue }
    rule = parse_rule(line) catch mistake { fail BadRule { line: index + 1, mistake } }
    if rules.any(other => other.name == rule.name) {
      fail BadRule { line: index + 1, mistake: :repeated_name }
    }

    rules.push(rule)
  }

  rules
}

fn parse_rule(line: Str) -> Rule {
  (label, some(definition)) = line.cut(':') else fail Mistake.no_name
  [name] = label.words().list() else fail Mistake.no_name
  words = definition.words().list()
  [metric_name, sign, value, ..] = words else fail Mistake.incomplete
  metric = Metric.from_name(metric_name) else fail Mistake.unknown_metric
  var rule = Rule { name, metric, test: parse_test(metric, sign, value) }, rest = words[3..]
  if rest is ["over", length, ..] {
    if rule.test is :look(_) { fail Mistake.misused_over }
    rule.window = Window { length: parse_window_length(length) }
    rest = rest[2..]
  } else if rest is [share, "of", length, ..] and share.ends_with("%") {
    if rule.test is :rate(_) { fail Mistake.misused_share }
    rule.window = Window { length: parse_window_length(length), share: parse_share(share) }
    rest = rest[3..]
  }

  if rest is ["for", duration, ..] {
    rule.min_duration = time.parse_duration(duration) else fail Mistake.bad_duration
    if rule.min_duration < 0s { fail Mistake.bad_duration }
    rest = rest[2..]
  }

  if has_window(rest) { fail Mistake.misplaced_window }
  match rest {
    [] => {}
    // A process's name may have spaces, so a misplaced `for` or a comment could pass as part of it.
    ["in", _, ..] if not rest.has("for") and not rest.any(word => word.starts_with("#")) =>
      rule.process = rest[1..].join(" ")
    else => fail Mistake.trailing_words
  }

  rule
}

// It takes a duration to make a window, so that `end of day` and `hand over fist` can be names.
fn has_window(words: [Str]) -> Bool {
  for at, word in words {
    if time.parse_duration(word) is none { continue }
    if words[..at].last_items(1) is ["over"] { return true }
    if words[..at].last_items(2) is [share, "of"] and share.ends_with("%") { return true }
  }

  false
}

fn parse_window_length(text: Str) -> WindowLength {
  length = time.parse_duration(text) else fail Mistake.bad_window
  WindowLength.of(length) else fail Mistake.bad_window
}

fn parse_share(text: Str) -> Share {
  percent = parse_count(text.trim_suffix("%")) else fail Mistake.bad_share
  Share.of(percent) else fail Mistake.bad_share
}

fn parse_test(metric: Metric, sign: Str, value: Str) -> Test {
  match metric.kind {
    :letter => {
      if sign != "is" { fail Mistake.bad_state }
      :look(:state(State.all.first_where(state => state.word == value) else fail Mistake.bad_state))
    }
    :gauge => :look(:level(parse_comparison(sign), parse_amount(metric, value)))
    :counter => :rate(parse_rate(metric, parse_comparison(sign), value))
  }
}

fn parse_comparison(sign: Str) -> Comparison {
  Comparison.all.first_where(each => each.sign == sign) else fail Mistake.bad_comparison
}

fn parse_rate(metric: Metric, comparison: Comparison, value: Str) -> RateTest {
  if metric is :cpu {
    digits = value.strip_suffix("%") else fail Mistake.bad_percent
    amount = parse_count(digits) else fail Mistake.bad_percent
    return RateTest { comparison, amount, per_us: 100 }
  }

  (amount, some(unit)) = value.cut('/') else fail Mistake.bad_rate
  per = match unit {
    "s" => 1s
    "m" => 1m
    "h" => 1h
    else => fail Mistake.bad_rate
  }

  RateTest { comparison, amount: parse_amount(metric, amount), per_us: per.micros() }
}

fn parse_amount(metric: Metric, text: Str) -> Amount {
  if metric is :memory | :read | :written {
    settings.SizeBase.binary.parse_size(text) else fail Mistake.bad_size
  } else {
    parse_count(text) else fail Mistake.bad_count
  }
}

fn parse_count(text: Str) -> Amount? { Amount.of(try text.parse_digits(10)) }
