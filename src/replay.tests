import ./episodes { find_as_modeled }
import ./model { Cell, Night, Second, Seconds, Trouble, Troubles }
import ./sketches { finding_of, sketch }

const trials = Trials { count: 12, seed: 1 }

fn score_of(picture: Str, schedule: Schedule) -> Score {
  drawn = sketch(picture)
  replay(drawn, [finding_of(drawn, "fds > 5")], schedule, trials).scores[0]
}

fn compare_with_model(seconds: [Second], troubles: [Trouble], schedule: Schedule) {
  night = Night.new(seconds)
  (recorded, findings) = find_as_modeled(night, troubles)
  replayed = replay(recorded, findings, schedule, trials)
  expect replayed.schedule == schedule and replayed.scores.size == troubles.size

  for rule, trouble in troubles {
    spells = night.spells(trouble)
    answers = night.answers(spells, schedule, trials)
    expect replayed.scores[rule] == Score {
      episodes: spells.size,
      caught: answers.map(row => row.count(answer => answer is :yes)),
    }

    expected_misses = List.filled_by(spells.size, at => Miss {
      episode: at,
      missed: answers.count(row => row[at] is :no),
      unknown: answers.count(row => row[at] is :cant_tell),
    })

    expect misses(recorded, findings[rule].episodes, schedule, trials)
      == expected_misses.filter(miss => answers.any(row => row[miss.episode] is not :yes))
  }
}

type Small = Int where 0 <= it <= 5

test "a long episode counts once, however many looks catch it" {
  expect score_of("fds 0 9 9 9 9 9 9 9 9 9 9 0", Schedule { period: 2 })
    == Score { episodes: 1, caught: [1, 1] }
}

test "trouble that keeps time with a fixed schedule is all caught or all missed" {
  score = score_of("fds" + " 0 9 0 0".repeat(50), Schedule { period: 4 })
  expect score.caught == [0, 50, 0, 0]
  expect (score.worst(), score.mean(), score.best(), score.worst_start()) == (0, 12.5, 50, 0)
}

test "jitter breaks that lock" {
  score = score_of("fds" + " 0 9 0 0".repeat(50), Schedule { period: 4, jitter: 3 })
  expect score.caught.size == 12 and 0 < score.worst() and score.best() < 25
}

test "episodes, scores and misses agree with a model that lists every look" (
  seconds: Seconds,
  troubles: Troubles,
  slack: Small,
  jitter: Small,
) {
  set_time_limit(120s)
  compare_with_model(seconds, troubles, Schedule { period: slack + jitter + 1, jitter })
}

// The processes that the test above draws seldom live for long enough to fill several windows.
test "so do those of a window, in a process that lasts" (
  drawn: [Second; 24],
  trouble: Trouble,
  window: model.Window,
  slack: Small,
  jitter: Small,
) {
  set_time_limit(120s)
  seconds = drawn.map(second => {
    cell: Cell = if second.cells[0] is :gone | :replaced { :idle } else { second.cells[0] }
    Second { timing: second.timing, cells: [cell, :gone] }
  })

  compare_with_model(seconds, [Trouble { ..trouble, window, name: none }], Schedule {
    period: slack + jitter + 1,
    jitter,
  })
}
