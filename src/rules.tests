test "each part of a rule is read" {
  text = """
    # Overnight trouble
    spike: fds > 100

    stuck: state is stopped for 1.5s in Ledger Worker
    fat: memory >= 2G in sort
    idle: cpu < 5%
    flood: written <= 50M/m
    """
  expect parse(text) == [
    Rule { name: "spike", metric: :fds, test: :look(:level(:above, 100)) },
    Rule {
      name: "stuck",
      metric: :state,
      test: :look(:state(:stopped)),
      min_duration: 1500ms,
      process: "Ledger Worker",
    },
    Rule { name: "fat", metric: :memory, test: :look(:level(:at_least, 2 << 30)), process: "sort" },
    Rule {
      name: "idle",
      metric: :cpu,
      test: :rate(RateTest { comparison: :below, amount: 5, per_us: 100 }),
    },
    Rule {
      name: "flood",
      metric: :written,
      test: :rate(RateTest { comparison: :at_most, amount: 50 << 20, per_us: 60_000_000 }),
    },
  ]
}

test "a window comes between the test and the rest" {
  [flood, slow] = parse("""
    flood: written > 10M/s over 1s for 5s
    slow: state is disk-wait 30% of 5s in saver
    """)
    else panic("there are two rules")
  expect flood.window == Window { length: 1s } and flood.min_duration == 5s
  expect slow.window == Window { length: 5s, share: 30 } and slow.process == "saver"
}

fn mistake_in(line: Str) -> Mistake? {
  _ = parse("first: fds > 1\n{line}") catch BadRule { line: 2, mistake } { return mistake }
  none
}

test mistake_in {
  "fds > 1"                       => :no_name
  "two words: fds > 1"            => :no_name
  "first: fds > 2"                => :repeated_name
  "a: fds>1"                      => :incomplete
  "a: files > 1"                  => :unknown_metric
  "a: state > stopped"            => :bad_state
  "a: state is tired"             => :bad_state
  "a: fds = 1"                    => :bad_comparison
  "a: fds > -1"                   => :bad_count
  "a: fds > 99999999999999999999" => :bad_count
  "a: memory > lots"              => :bad_size
  "a: cpu > 80"                   => :bad_percent
  "a: cpu > 8.5%"                 => :bad_percent
  "a: read > 5M/d"                => :bad_rate
  "a: read > 5M"                  => :bad_rate
  "a: fds > 1 for ever"           => :bad_duration
  "a: fds > 1 for -1s"            => :bad_duration
  "a: fds > 1 in"                 => :trailing_words
  "a: fds > 1 in sort for 1s"     => :trailing_words
  "a: fds > 1 in sort # why"      => :trailing_words
  "a: faults > 0/s"               => none
  "a: faults > 0/s over 1us"      => none
  "a: faults > 0/s over 0s"       => :bad_window
  "a: faults > 0/s over -1s"      => :bad_window
  "a: faults > 0/s over time"     => :bad_window
  "a: faults > 0/s over"          => :trailing_words
  "a: fds > 1 over 1s"            => :misused_over
  "a: state is zombie over 1s"    => :misused_over
  "a: fds > 1 1% of 1s"           => none
  "a: fds > 1 100% of 1s"         => none
  "a: fds > 1 0% of 1s"           => :bad_share
  "a: fds > 1 101% of 1s"         => :bad_share
  "a: fds > 1 2.5% of 1s"         => :bad_share
  "a: fds > 1 5%% of 1s"          => :bad_share
  "a: fds > 1 50% of 0s"          => :bad_window
  "a: fds > 1 50 of 1s"           => :trailing_words
  "a: fds > 1 50% of"             => :trailing_words
  "a: cpu > 80% 50% of 1s"        => :misused_share
  "a: cpu > 80% of 1s"            => :trailing_words
  "a: cpu > 80% over 1s over 2s"  => :misplaced_window
}

test "a window is refused after `for` or a name, whether or not it would suit the rule" {
  test = each("fds > 1", "read > 1/s")
  tail = each("for 1s", "in saver", "for 1s in end of day", "in")
  window = each("over 1s", "30% of 5s", "over 0s", "150% of 5s", "over 1s for 5s")
  expect mistake_in("a: {test} {tail} {window}") == :misplaced_window
}

test "a name can have the words of a window" {
  name = each("end of day", "hand over fist", "game over", "over", "50% of all", "best of 5s")
  expect parse("a: fds > 1 {each("", "50% of 1s")} in {name}")[0].process == name
}

test "each comparison below, at and above its limit" {
  outcomes = Comparison.all.map(each => [4, 5, 6].filter(n => LookTest.level(each, 5).is_met(n)))
  expect outcomes == [[6], [5, 6], [4], [4, 5]]
}

test "a rate is compared exactly, however large the counter" {
  busy = RateTest { comparison: :above, amount: 80, per_us: 100 }
  expect not busy.is_met(80_000, 100_000) and busy.is_met(80_001, 100_000)
  expect busy.is_met(Int.max_value(), Int.max_value())
}

fn hourly_limit(definition: Str) -> Int {
  :rate(test) = parse("a: {definition}")[0].test else panic("it's a counter")
  test.amount * 1h.micros() / test.per_us
}

test hourly_limit {
  "faults > 2/s" => 7200
  "faults > 2/m" => 120
  "faults > 2/h" => 2
  "read > 2K/h"  => 2048
}

test "each state's word stands for the kernel's letters, and no others" {
  letters = ["running", "sleeping", "disk-wait", "stopped", "zombie"].map(word => {
    :look(test) = parse("a: state is {word}")[0].test else panic("a state takes one look")
    "RSDTtZXI".bytes.filter(letter => test.is_met(letter)).utf8_lossy()
  })

  expect letters == ["R", "S", "D", "Tt", "Z"]
}

test "a process that a debugger stopped is stopped" {
  expect LookTest.state(:stopped).is_met(Int('t')) and not LookTest.state(:stopped).is_met(Int('S'))
}

test "a long name matches what the kernel kept of it" {
  rule = parse("a: fds > 1 in overnight-settlement")[0]
  expect rule.covers(["sh", "overnight-settl"]) and not rule.covers(["overnight"])
}

test "it does so even if the kernel cut it in the middle of a letter" {
  rule = parse("a: fds > 1 in проводки-ночь")[0]
  expect rule.covers(["проводк\u{fffd}"]) and not rule.covers(["проводк"])
}
