// Joins flickering trouble into spells, by judging each window of consecutive readings as a whole.
// A reading is a sample whose mark isn't unknown.
import ./balance
import ./extents { Mark }
import ./rules { Rate, RateTest, Share }

// Where a window is: the positions of its first and last readings.
data Frame { first: Size, last: Size }

// Each run of `size` consecutive readings, in order.
fn frames_of(marks: [Mark], size: Size) -> List<Frame> {
  require size > 0

  var readings = List<Size>(), frames = List<Frame>()
  for at, mark in marks {
    if mark.status is :unknown { continue }
    readings.push(at)
    if readings.size >= size {
      frames.push(Frame { first: readings[readings.size - size], last: at })
    }
  }

  frames
}

// Whether each of `count` samples is in some frame. It visits each once, however they overlap.
fn cover(count: Size, frames: [Frame]) -> List<Bool> {
  var is_covered = List.filled(count, false), done: Size = 0
  for frame in frames {
    for at in max(frame.first, done)..=frame.last { is_covered[at] = true }
    done = frame.last + 1
  }

  is_covered
}

// Marks each stretch of covered readings as trouble, from the first that's met through the last.
fn join(marks: [Mark], is_covered: [Bool]) -> List<Mark> {
  var is_trouble = List.filled(marks.size, false), last_met: Size? = none
  for at, mark in marks {
    if mark.status is :unknown { continue }
    if not is_covered[at] {
      last_met = none
    } else if mark.status is :met {
      for since in (last_met else at)..=at { is_trouble[since] = true }
      last_met = at
    }
  }

  List.filled_by(marks.size, at => Mark {
    tick: marks[at].tick,
    status: if marks[at].status is :unknown {
      :unknown
    } else if is_trouble[at] {
      :met
    } else {
      :clear
    },
  })
}

// How many readings meet the test before each sample, and then in all.
fn running_counts(marks: [Mark]) -> List<Int> {
  var counts: List<Int> = [0]
  for at, mark in marks {
    counts.push(counts[at] + if mark.status is :met { 1 } else { 0 })
  }

  counts
}

// A window is bad if at least this share of its readings meet the test.
pub fn settle_by_share(marks: [Mark], size: Size, share: Share) -> List<Mark> {
  counts = running_counts(marks)
  bad = frames_of(marks, size)
    .filter(frame => (counts[frame.last + 1] - counts[frame.first]) * 100 >= share * size)
  join(marks, cover(marks.size, bad))
}

// A window is bad if its total growth over its total time meets the test, and by at least the
// margin for lag if `may_lag`.
pub fn settle_by_average(
  marks: [Mark],
  size: Size,
  test: RateTest,
  rates: [Rate?],
  may_lag: Bool,
) -> List<Mark> {
  balances = balance.running_balances(test, rates)
  least: i128 = if may_lag {
    balance.margin(test)
  } else if test.comparison is :above | :below {
    1
  } else {
    0
  }

  bad = frames_of(marks, size)
    .filter(frame => balances[frame.last + 1] - balances[frame.first] >= least)
  join(marks, cover(marks.size, bad))
}
