import ./samples { Metric }
import ./sketches { finding_of, sketch }

const trials = Trials { count: 12, seed: 1 }

fn score_of(picture: Str, schedule: Schedule) -> Score {
  drawn = sketch(:fds, picture)
  replay(drawn, [finding_of(drawn, "fds > 5")], schedule, trials).scores[0]
}

test "a long episode counts once, however many looks catch it" {
  expect score_of("099999999990", Schedule { period: 2 }) == Score { episodes: 1, caught: [1, 1] }
}

test "trouble that keeps time with a fixed schedule is all caught or all missed" {
  score = score_of("0900".repeat(50), Schedule { period: 4 })
  expect score.caught == [0, 50, 0, 0]
  expect (score.worst(), score.mean(), score.best(), score.worst_start()) == (0, 12.5, 50, 0)
}

test "jitter breaks that lock" {
  score = score_of("0900".repeat(50), Schedule { period: 4, jitter: 3 })
  expect score.caught.size == 12 and 0 < score.worst() and score.best() < 25
}

// The model lists every look, and reads the picture itself. It calls only `Run.look` of the code's,
// and that only for the luck of a jittered schedule.
table Cell   | character: Str {
  idle       | "0"
  little     | "3"
  much       | "9"
  unreadable | "?"
  gone       | "-"
  gap        | " "
}

type Cells = List<Cell> where it.size <= 24
type Small = Int where 0 <= it <= 5
type Seen = yes | no | cant_tell

// Everything outside the picture is a gap.
fn cell_at(cells: [Cell], tick: Int) -> Cell { cells.get(tick) else :gap }

fn amount_at(cells: [Cell], tick: Int) -> Int? { cell_at(cells, tick).character.to_int() }

fn seen_if(is_trouble: Bool) -> Seen {
  if is_trouble { :yes } else { :no }
}

// Whether the counter grew by more than 2 a second between these ticks.
fn model_alarm(cells: [Cell], earlier: Int, later: Int) -> Seen {
  for tick in earlier..=later {
    if cell_at(cells, tick) is :gone { return :no }
  }

  if amount_at(cells, earlier) is none or amount_at(cells, later) is none { return :cant_tell }
  var growth = 0
  for tick in earlier + 1..=later { growth += amount_at(cells, tick) else 0 }
  seen_if(growth > 2 * (later - earlier))
}

fn model_trouble(cells: [Cell], is_counter: Bool, tick: Int) -> Seen {
  if cell_at(cells, tick) is :gone { return :no }
  amount = amount_at(cells, tick) else return :cant_tell
  if is_counter and amount_at(cells, tick - 1) is none { :cant_tell } else { seen_if(amount > 2) }
}

// Each episode is the ticks between two that are known to be free of trouble.
fn model_episodes(cells: [Cell], is_counter: Bool) -> List<List<Int>> {
  List
    .filled_by(100, n => n - 40)
    .split_where(tick => model_trouble(cells, is_counter, tick) is :no)
    .map(ticks => copy ticks)
    .filter(ticks => ticks.any(tick => model_trouble(cells, is_counter, tick) is :yes))
}

fn model_catches(cells: [Cell], is_counter: Bool, episode: [Int], looks: [Int]) -> Seen {
  var answers = List<Seen>()
  for tick in episode {
    trouble = model_trouble(cells, is_counter, tick)
    for n in 1..looks.size {
      if not is_counter and looks[n] == tick { answers.push(trouble) }
      if is_counter and looks[n - 1] < tick <= looks[n] {
        alarm = model_alarm(cells, looks[n - 1], looks[n])
        answers.push(if alarm is :yes { trouble } else { alarm })
      }
    }
  }

  if answers.has(:yes) { :yes } else if answers.has(:cant_tell) { :cant_tell } else { :no }
}

test "scores and misses agree with a model that lists every look" (
  cells: Cells,
  is_counter: Bool,
  slack: Small,
  jitter: Small,
) {
  set_time_limit(120s)
  schedule = Schedule { period: slack + jitter + 1, jitter }
  metric: Metric = if is_counter { :faults } else { :fds }
  drawn = sketch(metric, cells.map(cell => cell.character).join(""))
  finding = finding_of(drawn, if is_counter { "faults > 2/s" } else { "fds > 2" })
  score = replay(drawn, [finding], schedule, trials).scores[0]
  if jitter == 0 { expect score.caught.size == schedule.period }

  expected = model_episodes(cells, is_counter)
  answers = List.filled_by(score.caught.size, start => {
    looks = List.filled_by(50, n => {
      if jitter == 0 {
        start + (n - 20) * schedule.period
      } else {
        schedule.run(start, trials).look(n - 20)
      }
    })

    expected.map(episode => model_catches(cells, is_counter, episode, looks))
  })

  expect score == Score {
    episodes: expected.size,
    caught: answers.map(row => row.count(answer => answer is :yes)),
  }

  expected_misses = List.filled_by(expected.size, at => Miss {
    episode: at,
    missed: answers.count(row => row[at] is :no),
    unknown: answers.count(row => row[at] is :cant_tell),
  })

  expect misses(drawn, finding.episodes, schedule, trials)
    == expected_misses.filter(miss => answers.any(row => row[miss.episode] is not :yes))
}
