// How fast a process's counter grew between two reads of it.
import ./balance
import ./extents { Status }
import ./recording { Recording }
import ./rules { Rate, RateTest, Rule }
import ./samples { Amount }
import ./series { Series }

// The rate from one of the process's samples to a later one, given their numbers in the recording.
// This and `in_tick` run for every sample or look, where a call costs about a tenth of the time.
pub inline fn between(recording: Recording, totals: Series, earlier: Int, later: Int) -> Rate? {
  process = recording.processes[totals.process]
  reads = (totals.values[earlier - process.first], totals.values[later - process.first])
  (some(before), some(after)) = reads else return none

  // A counter that has gone down was reset, and nobody knows how much it had grown by then.
  if after < before { return none }
  elapsed_us = recording.read_time(process, later) - recording.read_time(process, earlier)
  Rate { growth: after - before, elapsed_us }
}

// The rate in the tick of the total at this position. Growth across a gap says nothing about it.
pub inline fn in_tick(recording: Recording, totals: Series, at: Size) -> Rate? {
  sample = recording.processes[totals.process].first + at
  if at == 0 or recording.tick_of(sample - 1) != recording.tick_of(sample) - 1 { return none }
  between(recording, totals, sample - 1, sample)
}

pub fn in_each_tick(recording: Recording, totals: Series) -> List<Rate?> {
  require totals.process < recording.processes.size
  spec process = recording.processes[totals.process]
  claim result.size == totals.values.size

  // Balances and windows add up the real growth and the real time since the tick before.
  claim every at, rate in result {
    sample = process.first + at
    if at > 0
        and recording.was_taken(
          sample - 1,
          recording.times[sample] / recording.header.spacing_us - 1,
        )
        and totals.values[at - 1] is some(before)
        and totals.values[at] is some(after)
        and before <= after {
      rate is some(known)
        and known.growth == after - before
        and known.elapsed_us
          == recording.read_time(process, sample) - recording.read_time(process, sample - 1)
    } else {
      rate is none
    }
  }

  claim every rule: Rule {
    every lags: List<Int> {
      if is_safe_load(recording, rule, totals, lags) and rule.test is :rate(test) {
        balance.is_safe_but_for_lag(test, result, lags)
      }
    }
  }

  List.filled_by(totals.values.size, at => in_tick(recording, totals, at))
}

pub fn status(test: RateTest, rate: Rate?) -> Status {
  known = rate else return :unknown
  if test.is_met(known.growth, known.elapsed_us) { :met } else { :clear }
}

// Whether this is the right conclusion from two reads of a counter.
pub spec fn is_verdict(
  verdict: Status,
  test: RateTest,
  before: Amount?,
  after: Amount?,
  elapsed_us: Int,
) -> Bool {
  if before is some(low) and after is some(high) and low <= high {
    verdict is not :unknown and (verdict is :met) == test.is_met_by(high - low, elapsed_us)
  } else {
    verdict is :unknown
  }
}

// The process has no gaps, its CPU totals lag by under 30ms and never go down, and what it really
// used in each tick is on the safe side of a limit above 0%.
pub spec fn is_safe_load(recording: Recording, rule: Rule, totals: Series, lags: [Int]) -> Bool {
  opaque

  recording.processes.get(totals.process) is some(process)
    and rule.metric is :cpu
    and rule.test is :rate(test)
    and test.amount > 0
    and test.per_us > 0
    and process.first + totals.values.size <= recording.times.size
    and lags.size == totals.values.size
    and (every lag in lags { 0 <= lag < 30_000 })
    and every at in 1..totals.values.size {
      sample = process.first + at
      elapsed_us = recording.read_time(process, sample) - recording.read_time(process, sample - 1)
      recording.was_taken(sample - 1, recording.times[sample] / recording.header.spacing_us - 1)
        and totals.values[at - 1] is some(before)
        and totals.values[at] is some(after)
        and before <= after
        and not test.is_met_by((after + lags[at]) - (before + lags[at - 1]), elapsed_us)
    }
}
