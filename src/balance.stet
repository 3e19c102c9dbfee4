// Tells real CPU trouble from the lag in the kernel's total, by keeping a balance of the time that
// a process has used against what a rule's limit allows.
import ./extents { Mark }
import ./rules { Rate, RateTest }

// A smaller swing of the balance may be nothing but lag.
const margin_us = 30_000

// The same, in the balance's units.
pub fn margin(test: RateTest) -> i128 { i128(margin_us) * test.per_us }

// What a tick adds to the balance, which rises toward trouble. To keep it exact, a microsecond
// counts as `test.per_us`.
fn gain(test: RateTest, rate: Rate?) -> i128 {
  known = rate else return 0
  excess = i128(known.growth) * test.per_us - i128(test.amount) * known.elapsed_us
  if test.comparison is :above | :at_least { excess } else { -excess }
}

pub spec fn growth_in(rates: [Rate?]) -> Int { rates.sum(rate => rate?.growth else 0) }

pub spec fn elapsed_in(rates: [Rate?]) -> Int { rates.sum(rate => rate?.elapsed_us else 0) }

// What these ticks add between them.
pub spec fn gain_in(test: RateTest, rates: [Rate?]) -> Int {
  excess = growth_in(rates) * test.per_us - test.amount * elapsed_in(rates)
  if test.comparison is :above | :at_least { excess } else { -excess }
}

pub proof fn gain_splits(test: RateTest, rates: [Rate?], first: Size, end: Size) {
  require first <= end <= rates.size
  claim gain_in(test, rates[..end])
    == gain_in(test, rates[..first]) + gain_in(test, rates[first..end])
}

// Every sample but the first has a rate, and none would meet the test if its totals didn't lag.
pub spec fn is_safe_but_for_lag(test: RateTest, rates: [Rate?], lags: [Int]) -> Bool {
  test.per_us > 0 and lags.size == rates.size and every at, rate in rates {
    0 <= lags[at] < 30_000 and match rate {
      none => at == 0
      some(known) =>
        at > 0 and not test.is_met_by(known.growth + lags[at] - lags[at - 1], known.elapsed_us)
    }
  }
}

// The most that a change in the lag can add between the balances at these two positions.
spec fn lag_gain(test: RateTest, lags: [Int], earlier: Int, later: Int) -> Int {
  caught_up = lags[max(earlier - 1, 0)] - lags[max(later - 1, 0)]
  test.per_us * if test.comparison is :above | :at_least { caught_up } else { -caught_up }
}

spec fn rises_only_by_lag(balances: [i128], test: RateTest, lags: [Int]) -> Bool {
  every later, balance in balances {
    every earlier in 0..later {
      balance - balances[earlier] <= lag_gain(test, lags, earlier, later)
    }
  }
}

// The balance before each sample, and then after the last.
pub fn running_balances(test: RateTest, rates: [Rate?]) -> List<i128> {
  claim result.size == rates.size + 1 and result[0] == 0
  claim every at, rate in rates { result[at + 1] == result[at] + gain(test, rate) }
  claim every at, balance in result { balance == gain_in(test, rates[..at]) }
  claim every lags: List<Int> {
    if is_safe_but_for_lag(test, rates, lags) { rises_only_by_lag(result, test, lags) }
  }

  var balances: List<i128> = [0]
  for at, rate in rates { balances.push(balances[at] + gain(test, rate)) }

  balances
}

// The positions of an episode's lowest and highest balances. It has the samples `low..high`.
data Climb { low: Size, high: Size }

// It rises by the margin, from the last of its lows to the first of its highs, and nothing ends it.
spec fn Climb.is_whole(self, balances: [i128], margin: Int) -> Bool {
  @low < @high < balances.size
    and balances[@high] - balances[@low] >= margin
    and (every at in @low + 1..@high { balances[@low] < balances[at] < balances[@high] })
    and every earlier in @low..=@high {
      every later in earlier..=@high { balances[earlier] - balances[later] < margin }
    }
}

// From the last climb's high, if there was one, until `end`, the balance neither passes that high
// nor rises by the margin.
spec fn is_lull(balances: [i128], margin: Int, last_high: Size?, end: Int) -> Bool {
  every later in (last_high else 0)..end {
    (if last_high is some(high) { balances[later] <= balances[high] })
      and every earlier in (last_high else 0)..later {
        balances[later] - balances[earlier] < margin
      }
  }
}

// This is the lowest balance since the last climb's high, and is low enough to have ended that.
spec fn is_next_low(balances: [i128], margin: Int, last_high: Size?, low: Int) -> Bool {
  is_lull(balances, margin, last_high, low + 1)
    and (every at in (last_high else 0)..low { balances[low] <= balances[at] })
    and if last_high is some(high) { high < low and balances[high] - balances[low] >= margin }
}

spec fn high_before(climbs: [Climb], number: Int) -> Size? {
  if number > 0 { climbs[number - 1].high } else { none }
}

fn find_climbs(balances: [i128], margin: i128) -> List<Climb> {
  require margin > 0

  // No climb is made up or cut short, and none is missed before, between or after them.
  claim every number, climb in result {
    climb.is_whole(balances, margin)
      and is_next_low(balances, margin, high_before(result, number), climb.low)
  }

  claim is_lull(balances, margin, high_before(result, result.size), balances.size)

  var climbs = List<Climb>(), low: Size = 0, peak: Size? = none
  for at, balance in balances {
    invariant if at == 0 { low == 0 and peak is none and climbs.is_empty() } else { low < at }
    invariant at == 0 or is_next_low(balances, margin, high_before(climbs, climbs.size), low)
    invariant every since in low + 1..at { balances[low] < balances[since] }
    invariant match peak {
      none => is_lull(balances, margin, high_before(climbs, climbs.size), at)
      some(high) => high < at
        and Climb { low, high }.is_whole(balances, margin)
        and every since in high..at { 0 <= balances[high] - balances[since] < margin }
    }

    if peak is some(high) {
      if balance > balances[high] {
        peak = at
      } else if balances[high] - balance >= margin {
        climbs.push(Climb { low, high })
        low = at
        peak = none
      }
    } else if balance <= balances[low] {
      low = at
    } else if balance - balances[low] >= margin {
      peak = at
    }
  }

  if peak is some(high) { climbs.push(Climb { low, high }) }
  climbs
}

fn climbs_of(test: RateTest, rates: [Rate?]) -> List<Climb> {
  claim every lags: List<Int> {
    if is_safe_but_for_lag(test, rates, lags) { result.is_empty() }
  }

  find_climbs(running_balances(test, rates), margin(test))
}

// Judges each sample that has a rate by whether it's in a climb, and not by that rate alone.
pub fn settle(marks: [Mark], test: RateTest, rates: [Rate?]) -> List<Mark> {
  require marks.size == rates.size
  claim result.size == marks.size
  claim every at, mark in result {
    mark.tick == marks[at].tick
      and (mark.status is :unknown) == (rates[at] is none)
      and (mark.status is :met)
        == (rates[at] is not none
          and any climb in climbs_of(test, rates) { climb.low <= at < climb.high })
  }

  var is_climbing = List.filled(marks.size, false)
  for climb in climbs_of(test, rates) {
    for at in climb.low..climb.high { is_climbing[at] = true }
  }

  List.filled_by(marks.size, at => Mark {
    tick: marks[at].tick,
    status: if rates[at] is none { :unknown } else if is_climbing[at] { :met } else { :clear },
  })
}
