import ./model { Night, Second, Trouble }
import ./sketches { finding_of, parsed, sketch }

// Expects each rule's episodes and counts to be the model's. Returns the night's recording and what
// was found in it, for a test that goes on to replay them.
pub fn find_as_modeled(night: Night, troubles: [Trouble]) -> (Recording, List<Finding>) {
  recorded = parsed(night.recording_text())
  findings = rules.parse(model.rules_text(troubles)).map(rule => find(recorded, rule))
  for at, trouble in troubles {
    finding = findings[at]
    spells = night.spells(trouble)
    expect finding.episodes.map(episode => recorded.processes[episode.process].pid)
      == spells.map(spell => spell.life.pid)
    expect finding.episodes.map(
      episode => (Int(episode.extent.first()), episode.extent.seen_ticks())
    ) == spells.map(spell => (spell.seen[0], spell.seen.size))
    expect finding.episodes.map(episode => (episode.met.size(), episode.extent.is_exact()))
      == spells.map(spell => (spell.met.size, spell.seen == spell.ticks))
    expect finding.processes == night.lives_named(trouble.name).size
    expect finding.unreadable == night.unreadable(trouble)
    expect finding.left_out == night.left_out(trouble)
  }

  (recorded, findings)
}

// The first tick and the recorded length of each episode, at a spacing of 1s.
fn found(picture: Str, definition: Str) -> Text {
  finding_of(sketch(picture, 1s), definition).episodes
    .map(episode => "{episode.extent.first()}+{episode.extent.seen_ticks()}")
    .join(" ")
}

test found {
  "fds 0 9 9 0 5 9 0", "fds > 5"            => "1+2 5+1"
  "fds 0 9 9 0 5 9 0", "fds > 5 for 2s"     => "1+2"
  "fds 0 9 9 0 5 9 0", "fds > 5 for 2001ms" => ""
  "fds 0 9 9 0 5 9 0", "fds > 5 in worker"  => "1+2 5+1"
  "fds 0 9 9 0 5 9 0", "fds > 5 in sort"    => ""
  // A gap doesn't count toward an episode's length.
  "fds 0 9 _ _ _ 9 0", "fds > 5"            => "1+2"
  "fds 0 9 _ _ _ 9 0", "fds > 5 for 3s"     => ""
  // The second process has the same ID, and an episode of its own.
  "fds 0 9 9 - 9 9", "fds > 5"              => "1+2 4+2"
  // A rate needs the sample before, so there's none at the start or just after a gap.
  "faults 9 0 9 9 0 _ 9 0", "faults > 5/s"  => "2+2"
  "faults 0 ? 9 0 9 9 0", "faults > 5/s"    => "4+2"
  "faults 5 5 0 0 0 5 5", "faults < 1/s"    => "2+3"
}

test "an `over` window goes by its average, and its episode by the readings that meet the test" {
  expect found("faults 0 0 9 0 9 0 0 0 0 0 0 9 0", "faults > 4/s over 3s") == "2+3"
  expect found("faults 0 0 9 0 9 0 0 0 0 0 0 9 0", "faults > 4/s over 2001ms") == "2+3"
  expect found("faults 0 0 9 0 9 0 0 0 0 0 0 9 0", "faults > 4/s over 2s") == "2+3 11+1"
  expect found("faults 0 0 9 0 9 0 0 0 0 0 0 9 0", "faults > 4/s over 2s for 3s") == "2+3"
  expect found("faults 0 0 9 0 9 0 0", "faults > 6/s over 3s") == ""
  expect found("faults 0 0 9 0 9 0 0", "faults >= 6/s over 3s") == "2+3"
  expect found("faults 9 9 0 9 0 9 9", "faults < 3/s over 3s") == ""
  expect found("faults 9 9 0 9 0 9 9", "faults <= 3/s over 3s") == "2+3"
}

test "bad share windows are one episode if they overlap or touch" {
  expect found("fds 0 0 9 0 9 0 0 0 0", "fds > 5 50% of 4s") == "2+3"
  expect found("fds 0 0 9 0 9 0 0 0 0", "fds > 5 51% of 4s") == ""
  expect found("fds 0 0 9 9 0 0 0 0 9 9 0 0 0 0", "fds > 5 50% of 4s") == "2+8"
  expect found("fds 0 0 9 9 0 0 0 0 0 9 9 0 0 0 0", "fds > 5 50% of 4s") == "2+2 9+2"
  expect found("fds 0 9 9 9 0 9 9", "fds > 5 100% of 3s") == "1+3"

  // An unknown tick isn't a reading, so it neither thins a window nor parts two.
  expect found("fds 0 9 _ ? 9 0", "fds > 5 100% of 2s") == "1+2"
  expect found("fds 0 0 9 9 0 0 ? _ 0 0 9 9 0 0", "fds > 5 50% of 4s") == "2+8"
}

test "a window skips ticks without a rate, and a process with too few has none" {
  expect found("faults 0 0 9 _ _ 0 9 ? 0 9 0", "faults > 8/s over 3s") == "2+3"
  expect found("faults 0 9 9 9", "faults > 8/s over 3s") == "1+3"
  expect found("faults 0 9 9 9", "faults > 8/s over {each("4s", "30000y")}") == ""
  expect found("faults 0 9 9 - 0 9 9", "faults > 8/s over 3s") == ""
}

test "samples that lack the metric are counted" {
  finding = finding_of(sketch("fds 0 ? ? 0 - ?"), "fds > 5")
  expect finding.processes == 2 and finding.unreadable == 3
}

test "a rate uses the samples' real times, and a counter that went down has none" {
  drawn = sketch("cpu*1000 0 700 400 =0\ntaken_late*1000 0 400 0 0", 1s)
  expect finding_of(drawn, "cpu > 60%").episodes.map(each => each.extent.first()) == [2]
  expect finding_of(drawn, "cpu < 10%").episodes.is_empty()
}

test "a slower sampler's average uses the real times of its two looks" {
  drawn = sketch("cpu*1000 0 1000 100 500 400\ntaken_late*1000 0 0 500 0 0", 1s)

  // By the grid, these would be 55% and 45%. They're really 44% and 60%.
  counter = finding_of(drawn, "cpu > 50%").episodes[0].counter else panic("cpu is a counter")
  expect counter.status_between(drawn, 0, 2) == :clear
  expect counter.status_between(drawn, 2, 4) == :met
}

// Twenty seconds at 100ms. The total is in steps of 10ms, and every third one is a step behind.
fn steady_load(percent: Int) -> Recording {
  var picture = "cpu*10000"
  for tick in 0..200 {
    steps = 1 + tick * percent / 10 - if tick % 3 == 0 { 1 } else { 0 }
    picture += " ={steps}"
  }

  sketch(picture)
}

test "a steady load is no episode or one, though the kernel's total lags" {
  expect finding_of(steady_load(75), "cpu > 80%").episodes.size == 0
  expect finding_of(steady_load(85), "cpu > 80%").episodes.size == 1
}

table Grid | spacing_us: Int {
  finest   | 1000
  fine     | 10_000
  usual    | 100_000
  coarse   | 1_000_000
}

type Limit = Int where 1 <= it <= 400
type Points = Int where 1 <= it <= 30
type Lateness = Int where 0 <= it <= 50
type Lag = Int where 0 <= it < 30_000

// How far a tick's real load is from the limit, and how late its sample and the kernel's total are.
data Wobble { distance: Points, late_percent: Lateness, lag_us: Lag }

// Also returns how far the CPU time that was really used ends up from what the limit allows.
fn lagging_load(grid: Grid, limit: Int, is_higher: Bool, wobbles: [Wobble]) -> (Recording, Int) {
  var totals = List<(Int, Int)>(), used_us = 1_000_000, distance_us = 0
  for tick, wobble in wobbles {
    at_us = tick * grid.spacing_us + grid.spacing_us * wobble.late_percent / 100
    (earlier_us, earlier_total) = totals.last() else (at_us, 0)
    allowed = (at_us - earlier_us) * limit
    away = (at_us - earlier_us) * wobble.distance
    growth = if is_higher { (allowed + away).ceil_div(100) } else { max(allowed - away, 0) / 100 }
    used_us += growth
    distance_us += (growth * 100 - allowed).abs() / 100
    totals.push((at_us, max(used_us - wobble.lag_us, earlier_total)))
  }

  cpu = totals.map(((_, total)) => "={total}").join(" ")
  lateness = totals.map(((at_us, _)) => "{at_us % grid.spacing_us}").join(" ")
  (sketch("cpu {cpu}\ntaken_late {lateness}", grid.spacing_us * 1us), distance_us)
}

test "a lag of under 30ms neither makes an episode nor splits one" (
  grid: Grid,
  comparison: rules.Comparison,
  limit: Limit,
  wobbles: [Wobble; 40],
) {
  definition = "cpu {comparison.sign} {limit}%"
  is_ceiling = comparison is :above | :at_least
  (safe, _) = lagging_load(grid, limit, not is_ceiling, wobbles)
  expect finding_of(safe, definition).episodes.size == 0

  // The lag can hide up to 30ms of real trouble, so it takes 60ms to be sure of an episode.
  (troubled, excess_us) = lagging_load(grid, limit, is_ceiling, wobbles)
  episodes = finding_of(troubled, definition).episodes.size
  expect episodes == 1 or (episodes == 0 and excess_us < 60_000)
}

test "`cpu > 95%` needs 600ms of one full core, at any spacing" {
  spacing = each(1ms, 10ms, 100ms)
  busy_ticks = " {spacing.micros()}".repeat(600ms / spacing)
  expect finding_of(sketch("cpu 0{busy_ticks}", spacing), "cpu > 95%").episodes.size == 1
  expect finding_of(sketch("cpu _{busy_ticks}", spacing), "cpu > 95%").episodes.size == 0
}

test "a CPU window has to pass its limit by 30ms, unless that's 0%" {
  drawn = sketch("cpu 0 90000 100000 0")
  short = sketch("cpu 1 89999 100000 0")
  expect finding_of(drawn, "cpu > 80% over 200ms").episodes.size == 1
  expect finding_of(short, "cpu >= 80% over 200ms").episodes.size == 0
  expect finding_of(drawn, "cpu < 65% over 200ms").episodes.size == 1
  expect finding_of(drawn, "cpu <= 64% over 200ms").episodes.size == 0
  expect finding_of(drawn, "cpu <= 0% over 100ms").episodes.size == 1
}

type WindowTicks = Int where 1 <= it <= 39

test "a lag of under 30ms makes no episode in any window" (
  grid: Grid,
  comparison: rules.Comparison,
  limit: Limit,
  wobbles: [Wobble; 40],
  ticks: WindowTicks,
) {
  (safe, _) = lagging_load(grid, limit, comparison is :below | :at_most, wobbles)
  definition = "cpu {comparison.sign} {limit}% over {ticks * grid.spacing_us}us"
  expect finding_of(safe, definition).episodes.size == 0
}

test "a window's total growth can be more than any one total" {
  most = Int.max_value()
  drawn = sketch("cpu 0 {most} =0 {most}", 1ms)
  expect finding_of(drawn, "cpu > 1% over 2ms").episodes.map(each => each.extent.seen_ticks())
    == [2]
}

test "the balance is exact, however large the totals and the limit" {
  most = Int.max_value()
  drawn = sketch("cpu 0 {most} =0 {most}", (1 << 48) * 1us)
  expect finding_of(drawn, "cpu > 1%").episodes.map(each => each.extent.seen_ticks()) == [2]
  expect finding_of(drawn, "cpu < {most}%").episodes.map(each => each.extent.seen_ticks()) == [2]
}

test "one reading that's at the limit, or just past it, is no episode" {
  drawn = sketch("cpu 0 20 {each(10, 0)}", 1ms)
  expect finding_of(drawn, "cpu <= 1%").episodes.is_empty()
}

// The other tests against the model seldom draw a night with enough CPU rates for a long balance.
test "CPU episodes agree with the model" (
  seconds: [Second; 24],
  sign: model.Sign,
  limit: model.Limit,
) {
  trouble = Trouble { subject: :cpu, sign, limit, length: :brief, name: none }
  _ = find_as_modeled(Night.new(seconds), [trouble])
}

test "any rule's episodes and counts agree with the model, whenever processes become zombies" (
  seconds: [Second; 12],
  trouble: Trouble,
) {
  _ = find_as_modeled(Night.new(seconds), [trouble])
}
