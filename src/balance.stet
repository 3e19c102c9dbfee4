// Tells real CPU trouble from the lag in the kernel's total, by keeping a balance of the time that
// a process has used against what a rule's limit allows.
import ./extents { Mark }
import ./rules { Rate, RateTest }

// A smaller swing of the balance may be nothing but lag.
const margin_us = 30_000

// What a tick adds to the balance, which rises toward trouble. To keep it exact, a microsecond
// counts as `test.per_us`.
fn gain(test: RateTest, rate: Rate?) -> i128 {
  known = rate else return 0
  excess = i128(known.growth) * test.per_us - i128(test.amount) * known.elapsed_us
  if test.comparison is :above | :at_least { excess } else { -excess }
}

// The balance before each sample, and then after the last.
fn running_balances(test: RateTest, rates: [Rate?]) -> List<i128> {
  var balances: List<i128> = [0]
  for at, rate in rates { balances.push(balances[at] + gain(test, rate)) }
  balances
}

// The positions of an episode's lowest and highest balances. It has the samples `low..high`.
data Climb { low: Size, high: Size }

fn find_climbs(balances: [i128], margin: i128) -> List<Climb> {
  var climbs = List<Climb>(), low: Size = 0, peak: Size? = none
  for at, balance in balances {
    if peak is some(high) {
      if balance > balances[high] {
        peak = at
      } else if balances[high] - balance >= margin {
        climbs.push(Climb { low, high })
        low = at
        peak = none
      }
    } else if balance <= balances[low] {
      low = at
    } else if balance - balances[low] >= margin {
      peak = at
    }
  }

  if peak is some(high) { climbs.push(Climb { low, high }) }
  climbs
}

// Judges each sample that has a rate by whether it's in a climb, and not by that rate alone.
pub fn settle(marks: [Mark], test: RateTest, rates: [Rate?]) -> List<Mark> {
  require marks.size == rates.size

  var is_climbing = List.filled(marks.size, false)
  for climb in find_climbs(running_balances(test, rates), i128(margin_us) * test.per_us) {
    for at in climb.low..climb.high { is_climbing[at] = true }
  }

  List.filled_by(marks.size, at => Mark {
    tick: marks[at].tick,
    status: if rates[at] is none { :unknown } else if is_climbing[at] { :met } else { :clear },
  })
}
