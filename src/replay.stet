// Replays a schedule from each of its starts.
import parallel
import ./detection { is_caught, outcome }
import ./episodes { Episode, Finding }
import ./recording { Recording }
import ./schedule { Run, Schedule, Trials }

// How many of one rule's episodes were caught from each start.
pub data Score { episodes: Size, caught: List<Size> } where caught.size > 0

// There's a score for each rule, in the rules' order.
pub data Replay { schedule: Schedule, scores: List<Score> }

// The first of the starts that catch the fewest.
pub fn Score.worst_start(self) -> Size {
  @caught.find_min_by(count => count) else panic("a schedule has a start")
}

pub fn Score.worst(self) -> Size {
  claim @caught.has(result)
  claim every count in @caught { result <= count }

  @caught[@worst_start()]
}

pub fn Score.best(self) -> Size { @caught.max() else panic("a schedule has a start") }

pub fn Score.mean(self) -> F64 { F64(@caught.sum()) / F64(@caught.size) }

fn count_caught(recording: Recording, episodes: [Episode], run: Run) -> Size {
  claim result <= episodes.size
  claim result == episodes.count(episode => is_caught(recording, episode, run))

  episodes.count(episode => outcome(recording, episode, run) is :caught)
}

fn score(recording: Recording, episodes: [Episode], schedule: Schedule, trials: Trials) -> Score {
  // No offset of a fixed schedule is left out, and each is scored by what it catches.
  claim result.episodes == episodes.size
  claim if schedule.jitter == 0 { result.caught.size == schedule.period }
  claim every start in 0..result.caught.size {
    result.caught[start] == count_caught(recording, episodes, schedule.run(start, trials))
  }

  // Looking more often can't make more episodes than there were.
  claim every count in result.caught { count <= episodes.size }

  caught = parallel.filled_by(
    schedule.start_count(trials),
    start => count_caught(recording, episodes, schedule.run(start, trials)),
  )
  Score { episodes: episodes.size, caught }
}

// Whether these are the scores of this replay's schedule: for each rule and each start, the number
// of episodes that a look catches at a recorded moment.
pub spec fn Replay.is_true_to(
  self,
  recording: Recording,
  findings: [Finding],
  trials: Trials,
) -> Bool {
  @scores.size == findings.size and every rule, score in @scores {
    episodes = findings[rule].episodes
    score.episodes == episodes.size
      and score.caught.size == @schedule.start_count(trials)
      and every start, caught in score.caught {
        caught
          == episodes.count(episode => is_caught(recording, episode, @schedule.run(start, trials)))
      }
  }
}

pub fn replay(
  recording: Recording,
  findings: [Finding],
  schedule: Schedule,
  trials: Trials,
) -> Replay {
  claim result.schedule == schedule and result.is_true_to(recording, findings, trials)

  Replay {
    schedule,
    scores: findings.map(finding => score(recording, finding.episodes, schedule, trials)),
  }
}

// However an operator starts a fixed schedule, it does no worse than the worst case that we report.
pub proof fn worst_is_worst(
  replayed: Replay,
  recording: Recording,
  findings: [Finding],
  trials: Trials,
  rule: Size,
  run: Run,
) {
  require replayed.is_true_to(recording, findings, trials), rule < findings.size
  require run.schedule == replayed.schedule, run.schedule.jitter == 0
  claim findings[rule].episodes.count(episode => is_caught(recording, episode, run))
    >= replayed.scores[rule].worst()

  tested = replayed.schedule.run(run.offset, trials)
  prove every number: Int { run.tick_of(number) == tested.tick_of(number) }

  prove replayed.scores[rule].caught[run.offset]
    == findings[rule].episodes.count(episode => is_caught(recording, episode, run))
}

pub fn always_catches(
  recording: Recording,
  episode: Episode,
  schedule: Schedule,
  trials: Trials,
) -> Bool {
  claim result == every start in 0..schedule.start_count(trials) {
    is_caught(recording, episode, schedule.run(start, trials))
  }

  for start in 0..schedule.start_count(trials) {
    if outcome(recording, episode, schedule.run(start, trials)) is not :caught { return false }
  }

  true
}

// An episode that isn't caught from every start, and from how many it's missed or unknown.
// `episode` is a position in its rule's list.
pub data Miss { episode: Size, missed: Size, unknown: Size }

pub fn misses(
  recording: Recording,
  episodes: [Episode],
  schedule: Schedule,
  trials: Trials,
) -> List<Miss> {
  // An episode that's left out is caught from every start.
  claim every at in 0..episodes.size {
    result.any(miss => miss.episode == at) or every start in 0..schedule.start_count(trials) {
      is_caught(recording, episodes[at], schedule.run(start, trials))
    }
  }

  // One that's listed is there once, and some start doesn't catch it.
  claim every at, miss in result {
    miss.episode < episodes.size
      and every later in at + 1..result.size { miss.episode < result[later].episode }
  }

  claim every miss in result {
    any start in 0..schedule.start_count(trials) {
      outcome(recording, episodes[miss.episode], schedule.run(start, trials)) is not :caught
    }
  }

  runs = List.filled_by(schedule.start_count(trials), start => schedule.run(start, trials))
  tallies = parallel.filled_by(episodes.size, at => Miss {
    episode: at,
    missed: runs.count(run => outcome(recording, episodes[at], run) is :missed),
    unknown: runs.count(run => outcome(recording, episodes[at], run) is :unknown),
  })

  prove every miss in tallies {
    if miss.missed + miss.unknown > 0 {
      any run in runs {
        outcome(recording, episodes[miss.episode], run) is not :caught
      }
    }
  }

  tallies.filter(miss => miss.missed + miss.unknown > 0)
}
