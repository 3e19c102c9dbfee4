// Compares what `replay` prints with what the slow model says that it should.
import server/scenarios { run_command, write_file }
import /src/main { with_tool }
import /src/model { Night, Second, Seen, Trouble, Troubles }
import /src/schedule { Schedule, Trials }
import ./tables { miss_tables, rows_under }

// What the model expects of one schedule. `answers` is by rule, then by start, then by episode.
data Expected { tried: Schedule, answers: List<List<List<Seen>>> }

fn caught_counts(starts: [List<Seen>]) -> List<Int> {
  starts.map(row => row.count(answer => answer is :yes))
}

fn worst_start(starts: [List<Seen>]) -> Int {
  caught_counts(starts).find_min_by(count => count) else panic("there's a start")
}

fn Expected.meets(self, percent: Int) -> Bool {
  @answers.all(
    starts => caught_counts(starts).all(count => count * 100 >= percent * starts[0].size)
  )
}

fn Expected.table_row(self, percent: Int) -> Text {
  jitter = if @tried.jitter == 0 { "none" } else { "{@tried.jitter}s" }
  var row = "{@tried.period}s {jitter} {3600 / @tried.period} {@answers[0].size}"
  for starts in @answers {
    counts = caught_counts(starts).sorted()
    mean = (F64(counts.sum()) / F64(counts.size)).to_fixed(1)
    row += if starts[0].is_empty() {
      " -"
    } else {
      " {counts[0]} / {mean} / {counts[counts.size - 1]}"
    }
  }

  row + if @meets(percent) { " yes" } else { " no" }
}

fn Expected.miss_rows(self, modeled: Night, troubles: [Trouble]) -> List<Text> {
  var rows = List<Text>()
  for rule, starts in @answers {
    worst = worst_start(starts)
    for at, spell in modeled.spells(troubles[rule]) {
      answers = starts.map(row => row[at])
      if answers.all(answer => answer is :yes) { continue }
      var row = "r{rule} {spell.life.last_name().name} {spell.life.pid}"
      row += " 2027-01-08T01:00:{spell.seen[0].zero_pad(2)}.000Z {spell.seen.size}s"
      if spell.seen != spell.ticks { row += "+" }
      if troubles.any(each => each.window is not none) {
        row += if spell.trouble.window is none { " -" } else { " {spell.met.size}s" }
      }

      row += " {answers.count(answer => answer is :no)} {answers.count(answer => answer is :cant_tell)} "
      rows.push(
        row + match answers[worst] {
          :yes => "caught"
          :no => "missed"
          :cant_tell => "unknown"
        }
      )
    }
  }

  rows
}

// The rule and the position of each episode that some start doesn't catch, in the table's order.
fn Expected.uncaught(self) -> List<(Int, Int)> {
  var found = List<(Int, Int)>()
  for rule, starts in @answers {
    for at in 0..starts[0].size {
      if starts.any(row => row[at] is not :yes) { found.push((rule, at)) }
    }
  }

  found
}

fn Expected.cured_rows(self, modeled: Night, troubles: [Trouble], best: Expected?) -> List<Text> {
  var rows = @miss_rows(modeled, troubles)
  for at, episode in @uncaught() {
    rows[at] += match best {
      none => " -"
      some(chosen) => if chosen.uncaught().has(episode) { " no" } else { " yes" }
    }
  }

  rows
}

fn Expected.worst_start_lines(self) -> List<Text> {
  var lines = List<Text>()
  for rule, starts in @answers {
    worst = worst_start(starts)
    caught = caught_counts(starts)[worst]
    if caught == starts[0].size { continue }
    lines.push(
      "The worst start for r{rule} is at offset {worst % @tried.period}s, and catches {caught} of {starts[0].size}."
    )
  }

  lines
}

type ShortPeriod = Int where 1 <= it <= 3

type Position = Int where 0 <= it <= 2

table Goal     | percent: Int {
  some_of_them | 20
  half         | 50
  most         | 75
  all_of_them  | 100
}

test "the table, the recommendation and its misses agree with the model" (
  seconds: [Second; 16],
  troubles: Troubles,
  fastest: ShortPeriod,
  has_jitter: Bool,
  goal: Goal,
  now_position: Position,
) with scenarios {
  set_time_limit(120s)
  modeled = Night.new(seconds + [Second { timing: :on_time, cells: [:gone, :gone] }])
  spells = troubles.map(each => modeled.spells(each))
  var expected = List<Expected>()
  periods = [fastest, fastest + 1, 5]
  for period in periods {
    for jitter in Set.of([0, if has_jitter { period / 2 } else { 0 }]) {
      tried = Schedule { period, jitter }
      answers = spells.map(each => modeled.answers(each, tried, Trials { count: 200, seed: 1 }))
      expected.push(Expected { tried, answers })
    }
  }

  best = expected
    .filter(each => each.meets(goal.percent))
    .min_by(each => (-each.tried.period, each.tried.jitter))
  with_tool(() => {
    write_file("drawn", modeled.recording_text())
    write_file("wishes", model.rules_text(troubles))
    var options = "--every 5s --every {fastest}s --every {fastest + 1}s --target {goal.percent}"
    if not has_jitter { options += " --jitter 0" }
    result = run_command("replay drawn wishes {options}")
    if spells.all(each => each.is_empty()) {
      expect result.exit_code == 1 and result.stdout.ends_with("so none is recommended.\n")
      return
    }

    expect rows_under("Every", result.stdout) == expected.map(each => each.table_row(goal.percent))
    shown = best else expected[0]
    expect rows_under("Rule", result.stdout) == shown.miss_rows(modeled, troubles)
    expect result.stdout.lines()
        .filter(line => line.starts_with("The worst"))
        .map(line => copy line)
      == shown.worst_start_lines()
    if best is some(chosen) {
      jitter = chosen.tried.jitter
      manner = if jitter == 0 { "without" } else { "with up to {jitter}s of" }
      expect result.stdout.contains(
        "Recommended: look every {chosen.tried.period}s {manner} jitter"
      )
      expect result.exit_code == 0
    } else {
      expect result.exit_code == 1 and not result.stdout.contains("Recommended")
    }

    // The same again, with one of the periods named as today's.
    now = periods[now_position]
    today =
      expected.first_where(each => each.tried == Schedule { period: now }) else panic("it's tried")
    compared =
      run_command("replay drawn wishes {options.replace("--every {now}s", "--now {now}s")}")
    verdict = if today.meets(goal.percent) { "meets" } else { "doesn't meet" }
    expect compared.exit_code == result.exit_code
    expect compared.stdout.starts_with(
      result.stdout.split_text("\n\n").list()[..4].join("\n\n")
        + "\nToday's schedule, every {now}s without jitter, {verdict} the target.\n\n"
    )

    var tables: List<List<Text>> = [today.cured_rows(modeled, troubles, best)]
    if best is some(chosen) {
      rows = chosen.miss_rows(modeled, troubles)
      var unlisted = List<Text>()
      for at, episode in chosen.uncaught() {
        if not today.uncaught().has(episode) { unlisted.push(rows[at]) }
      }

      if not unlisted.is_empty() { tables.push(unlisted) }
    }

    expect miss_tables(compared.stdout) == tables
  })
}
