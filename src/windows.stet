// Joins flickering trouble into spells, by judging each window of consecutive readings as a whole.
// A reading is a sample whose mark isn't unknown.
import ./balance
import ./extents { Extent, Mark }
import ./grid { Span }
import ./rules { Rate, RateTest, Share }

// Where a window is: the positions of its first and last readings.
pub data Frame { first: Size, last: Size }

spec fn readings_in(marks: [Mark]) -> Int { marks.count(mark => mark.status is not :unknown) }

spec fn met_in(marks: [Mark]) -> Int { marks.count(mark => mark.status is :met) }

spec fn Frame.is_window(self, marks: [Mark], size: Int) -> Bool {
  @first <= @last < marks.size
    and marks[@first].status is not :unknown
    and marks[@last].status is not :unknown
    and readings_in(marks[@first..@last + 1]) == size
}

// Each frame is among this many samples, and neither of its ends is before the last frame's.
pub spec fn are_sliding_forward(frames: [Frame], samples: Int) -> Bool {
  every at, frame in frames {
    frame.first <= frame.last < samples and every later in at + 1..frames.size {
      frame.first <= frames[later].first and frame.last <= frames[later].last
    }
  }
}

// Each run of `size` consecutive readings.
fn frames_of(marks: [Mark], size: Size) -> List<Frame> {
  require size > 0
  claim every frame in result { frame.is_window(marks, size) }
  claim every frame: Frame {
    if frame.is_window(marks, size) { result.has(frame) }
  }

  claim are_sliding_forward(result, marks.size)

  readings = reading_positions(marks)
  List.filled_by(max(readings.size - size + 1, 0), number => Frame {
    first: readings[number],
    last: readings[number + size - 1],
  })
}

fn reading_positions(marks: [Mark]) -> List<Size> {
  claim every number, at in result {
    at < marks.size
      and marks[at].status is not :unknown
      and readings_in(marks[..at]) == number
      and every later in number + 1..result.size { at < result[later] }
  }

  claim every at, mark in marks {
    if mark.status is not :unknown { result.get(readings_in(marks[..at])) == at }
  }

  var positions = List<Size>()
  for at, mark in marks {
    invariant positions.size == readings_in(marks[..at])

    if mark.status is not :unknown { positions.push(at) }
  }

  positions
}

// How many readings meet the test before each sample, and then in all.
fn running_counts(marks: [Mark]) -> List<Int> {
  claim result.size == marks.size + 1
  claim every at, count in result { count == met_in(marks[..at]) }

  var counts: List<Int> = [0]
  for at, mark in marks {
    counts.push(counts[at] + if mark.status is :met { 1 } else { 0 })
  }

  counts
}

// At least this share of the window's readings meet the test.
pub spec fn Frame.is_bad_share(self, marks: [Mark], size: Int, share: Int) -> Bool {
  @is_window(marks, size) and met_in(marks[@first..@last + 1]) * 100 >= share * size
}

pub fn bad_by_share(marks: [Mark], size: Size, share: Share) -> List<Frame> {
  claim every frame: Frame { result.has(frame) == frame.is_bad_share(marks, size, share) }
  claim are_sliding_forward(result, marks.size)

  counts = running_counts(marks)
  frames_of(marks, size)
    .filter(frame => (counts[frame.last + 1] - counts[frame.first]) * 100 >= share * size)
}

// The window's total growth over its total time meets the test. If the totals may lag, the growth
// is also 30ms or more from what the limit allows.
pub spec fn Frame.is_bad_average(
  self,
  marks: [Mark],
  size: Int,
  test: RateTest,
  rates: [Rate?],
  allows_for_lag: Bool,
) -> Bool {
  if not @is_window(marks, size) or rates.size != marks.size { return false }
  growth = balance.growth_in(rates[@first..@last + 1])
  elapsed_us = balance.elapsed_in(rates[@first..@last + 1])
  excess = growth * test.per_us - test.amount * elapsed_us
  test.is_met_by(growth, elapsed_us)
    and if allows_for_lag { max(excess, -excess) >= 30_000 * test.per_us }
}

// The least that a bad window adds to the balance. An average that's exactly at the limit adds 0,
// which is enough for `>=` and `<=`. The balance is in whole numbers, so to be past the limit, as
// `>` and `<` ask, is to add 1 or more.
fn least_bad_gain(test: RateTest, allows_for_lag: Bool) -> i128 {
  if allows_for_lag { return balance.margin(test) }
  if test.comparison is :above | :below { 1 } else { 0 }
}

pub fn bad_by_average(
  marks: [Mark],
  size: Size,
  test: RateTest,
  rates: [Rate?],
  allows_for_lag: Bool,
) -> List<Frame> {
  require marks.size == rates.size
  claim if test.per_us > 0 {
    every frame: Frame {
      result.has(frame) == frame.is_bad_average(marks, size, test, rates, allows_for_lag)
    }
  }

  claim are_sliding_forward(result, marks.size)
  claim every lags: List<Int> {
    if allows_for_lag and balance.is_safe_but_for_lag(test, rates, lags) { result.is_empty() }
  }

  balances = balance.running_balances(test, rates)
  least = least_bad_gain(test, allows_for_lag)
  prove every frame: Frame {
    if frame.is_window(marks, size) {
      balances[frame.last + 1] - balances[frame.first]
        == balance.gain_in(test, rates[frame.first..frame.last + 1])
    }
  } by {
    // What the ticks add up to the window's end is what they add before it, and then in it.
    balance.gain_splits(test, rates, frame.first, frame.last + 1)
  }

  prove every lags: List<Int> {
    if allows_for_lag and balance.is_safe_but_for_lag(test, rates, lags) {
      every end in 0..balances.size {
        every first in 0..end { balances[end] - balances[first] < least }
      }
    }
  }

  frames_of(marks, size).filter(frame => balances[frame.last + 1] - balances[frame.first] >= least)
}

pub spec fn is_in_a_frame(frames: [Frame], at: Int) -> Bool {
  any frame in frames { frame.first <= at <= frame.last }
}

// Whether each sample is in some frame. It visits each once, however the frames overlap.
fn cover(samples: Size, frames: [Frame]) -> List<Bool> {
  proved require are_sliding_forward(frames, samples)
  claim result.size == samples
  claim every at, is_covered in result { is_covered == is_in_a_frame(frames, at) }

  var is_covered = List.filled(samples, false), done: Size = 0
  for number, frame in frames {
    invariant done == if number == 0 { 0 } else { frames[number - 1].last + 1 }

    for at in max(frame.first, done)..frame.last + 1 { is_covered[at] = true }
    done = frame.last + 1
  }

  is_covered
}

// These two readings meet the test, and they and all those between them are in bad windows.
pub spec fn are_joined(marks: [Mark], bad: [Frame], one: Int, other: Int) -> Bool {
  0 <= one <= other < marks.size
    and marks[one].status is :met
    and marks[other].status is :met
    and every at in one..=other { marks[at].status is :unknown or is_in_a_frame(bad, at) }
}

spec fn is_joined_before(marks: [Mark], bad: [Frame], at: Int, end: Int) -> Bool {
  any one in 0..=at {
    any other in at..end { are_joined(marks, bad, one, other) }
  }
}

// Every reading that meets the test in a bad window is in a spell, and every spell has one.
pub spec fn are_true_to(spells: [Extent], marks: [Mark], bad: [Frame]) -> Bool {
  (every at, mark in marks {
    if mark.status is :met and is_in_a_frame(bad, at) { extents.is_seen_in_any(spells, mark.tick) }
  }) and every spell in spells { has_bad_window(spell, marks, bad) }
}

spec fn has_bad_window(spell: Extent, marks: [Mark], bad: [Frame]) -> Bool {
  any at, mark in marks {
    mark.status is :met and is_in_a_frame(bad, at) and spell.seen.has(mark.tick)
  }
}

spec fn is_settled(settled: [Mark], marks: [Mark], bad: [Frame]) -> Bool {
  settled.size == marks.size and every at, mark in settled {
    mark.tick == marks[at].tick
      and (mark.status is :unknown) == (marks[at].status is :unknown)
      and (mark.status is :met)
        == (marks[at].status is not :unknown and is_joined_before(marks, bad, at, marks.size))
  }
}

pub proof fn spells_are_true(
  spells: [Extent],
  settled: [Mark],
  marks: [Mark],
  bad: [Frame],
  life: Span,
) {
  require is_settled(settled, marks, bad), extents.are_rising_within(settled, life)
  require spells == extents.find(settled, life)
  claim are_true_to(spells, marks, bad)

  prove every at, mark in marks {
    if mark.status is :met and is_in_a_frame(bad, at) {
      are_joined(marks, bad, at, at) and settled[at].status is :met
    }
  }

  prove every spell in spells { has_bad_window(spell, marks, bad) } by {
    prove extents.was_met(spell.first(), settled)
    prove every at, mark in settled {
      if mark.status is :met and mark.tick == spell.first() { has_bad_window(spell, marks, bad) }
    } by {
      prove every one in 0..=at {
        every other in at..marks.size {
          if are_joined(marks, bad, one, other) { has_bad_window(spell, marks, bad) }
        }
      }
    }
  }
}

// Marks each stretch of bad windows as trouble, from its first reading that meets the test through
// its last.
pub fn settle(marks: [Mark], bad: [Frame]) -> List<Mark> {
  proved require are_sliding_forward(bad, marks.size)
  claim is_settled(result, marks, bad)

  is_covered = cover(marks.size, bad)
  var is_trouble = List.filled(marks.size, false), last_met: Size? = none
  for at, mark in marks {
    // `last_met` is the latest reading that met the test, if its stretch is still going on.
    invariant every since, flag in is_trouble {
      if flag { is_joined_before(marks, bad, since, at) }
    }

    invariant if last_met is some(one) {
      one < at
        and marks[one].status is :met
        and every since in one..at { marks[since].status is :unknown or is_covered[since] }
    }

    invariant every one in 0..at {
      if marks[one].status is :met
          and every since in one..at { marks[since].status is :unknown or is_covered[since] } {
        last_met is some(latest) and one <= latest and are_joined(marks, bad, one, latest)
      }
    }

    if mark.status is :unknown { continue }
    if not is_covered[at] {
      last_met = none
    } else if mark.status is :met {
      for since in (last_met else at)..at + 1 { is_trouble[since] = true }
      last_met = at
    }
  }

  List.filled_by(marks.size, at => Mark {
    tick: marks[at].tick,
    status: if marks[at].status is :unknown {
      :unknown
    } else if is_trouble[at] {
      :met
    } else {
      :clear
    },
  })
}
