// Which schedules to try, and which of them to recommend.
import ./recording { Recording }
import ./replay { Replay, Score }
import ./schedule { Period, Schedule }

pub type Percent = Decimal(2)
pub type Target = Percent where 0 < it <= 100, "has to be a percentage above 0, up to 100"
pub type JitterPercent = Int where 0 <= it <= 100

const usual_periods: List<Duration> = [
  2ms,
  5ms,
  10ms,
  20ms,
  50ms,
  100ms,
  200ms,
  500ms,
  1s,
  2s,
  5s,
  10s,
  15s,
  20s,
  30s,
  1m,
  2m,
  5m,
]

pub table PeriodProblem | message: Str {
  off_grid              | "isn't a whole number of the recording's ticks"
  too_long              | "is longer than the recording"
}

pub fn period_of(recording: Recording, every: Duration) -> Period {
  ticks = every / recording.duration_of(1)
  if ticks < 1 or recording.duration_of(ticks) != every { fail PeriodProblem.off_grid }
  if ticks > recording.length() { fail PeriodProblem.too_long }
  ticks
}

// The recording's own spacing, and those of the usual periods that fit, rounded down to its grid.
pub fn default_periods(recording: Recording) -> List<Period> {
  var periods: List<Period> = [1]
  for every in usual_periods {
    ticks = every / recording.duration_of(1)
    if 1 < ticks <= recording.length() { periods.push(ticks) }
  }

  periods
}

// Each period without jitter and then with it, from the most frequent to the least.
pub fn schedules(periods: [Period], jitter_percent: JitterPercent) -> List<Schedule> {
  // Every period is tried as a fixed schedule, and nothing else is tried but those periods.
  claim every period in periods { result.has(Schedule { period }) }
  claim every each in result { periods.has(each.period) }

  var found = List<Schedule>()
  for period in periods.sorted() {
    found.push_unique(Schedule { period })
    found.push_unique(Schedule { period, jitter: min(period * jitter_percent / 100, period - 1) })
  }

  found
}

// From every start, each rule has at least the target's share of its episodes caught.
spec fn is_good_enough(replayed: Replay, target: Target) -> Bool {
  every score in replayed.scores {
    every caught in score.caught { caught * 100 * 100 >= target.units * score.episodes }
  }
}

fn score_meets(score: Score, target: Target) -> Bool {
  claim result
    == every caught in score.caught { caught * 100 * 100 >= target.units * score.episodes }

  i128(score.worst()) * 10_000 >= i128(target.units) * score.episodes
}

// Each rule has to meet the target by itself, from its own worst start.
pub fn meets(replayed: Replay, target: Target) -> Bool {
  claim result == is_good_enough(replayed, target)

  replayed.scores.all(score => score_meets(score, target))
}

// The position of the schedule that takes the fewest looks and meets the target. Of two that cost
// the same, the fixed one is better, since its worst case is certain.
pub fn cheapest(replays: [Replay], target: Target) -> Size? {
  claim (result is none) == every replayed in replays { not is_good_enough(replayed, target) }
  claim if result is some(chosen) {
    chosen < replays.size and is_good_enough(replays[chosen], target) and every other in replays {
      if is_good_enough(other, target) { other.schedule.period <= replays[chosen].schedule.period }
    }
  }

  claim if result is some(chosen) {
    every other in replays {
      if is_good_enough(other, target)
          and other.schedule.period == replays[chosen].schedule.period {
        replays[chosen].schedule.jitter <= other.schedule.jitter
      }
    }
  }

  var best: Size? = none
  for at, replayed in replays {
    if not meets(replayed, target) { continue }
    if best is some(rival) and not is_better(replayed.schedule, replays[rival].schedule) {
      continue
    }

    best = at
  }

  best
}

fn is_better(one: Schedule, other: Schedule) -> Bool {
  one.period > other.period or (one.period == other.period and one.jitter < other.jitter)
}
