// A process's counter, as a slower sampler would read it.
import ./extents { Status }
import ./rates
import ./recording { Recording }
import ./rules { RateTest }
import ./series { Series }

pub data Counter { test: RateTest, totals: Series }

// What a sampler should conclude from reading the counter at these two ticks. It has an answer for
// any input, which saves each claim about catching from having to show that it can't panic.
pub spec fn Counter.verdict_between(
  self,
  recording: Recording,
  earlier: Int,
  later: Int,
) -> Status {
  opaque

  if not @totals.life.has(earlier) or not @totals.life.has(later) { return :clear }
  process = recording.processes.get(@totals.process) else return :unknown
  one = recording.sample_at(earlier) else return :unknown
  other = recording.sample_at(later) else return :unknown
  if @totals.values.get(one - process.first) is some(some(before))
      and @totals.values.get(other - process.first) is some(some(after))
      and before <= after {
    elapsed_us = recording.read_time(process, other) - recording.read_time(process, one)
    if @test.is_met_by(after - before, elapsed_us) { :met } else { :clear }
  } else {
    :unknown
  }
}

// What a sampler concludes from reading the counter at these two ticks.
pub fn Counter.status_between(self, recording: Recording, earlier: Int, later: Int) -> Status {
  spec is_alive = @totals.life.has(earlier) and @totals.life.has(later)
  claim result == @verdict_between(recording, earlier, later)
  claim if not is_alive { result is :clear }

  // The average is over the time that really passed between the two reads.
  claim every one in 0..recording.times.size {
    every other in 0..recording.times.size {
      if is_alive and recording.was_taken(one, earlier) and recording.was_taken(other, later) {
        process = recording.processes[@totals.process]
        rates.is_verdict(
          result,
          @test,
          @totals.values[one - process.first],
          @totals.values[other - process.first],
          recording.read_time(process, other) - recording.read_time(process, one),
        )
      }
    }
  }

  // Nothing is concluded from a look that wasn't recorded.
  claim if is_alive and not (recording.has_tick(earlier) and recording.has_tick(later)) {
    result is :unknown
  }

  // A process's totals come and go with it, so a sampler has to meet it twice.
  if not @totals.life.has(earlier) or not @totals.life.has(later) { return :clear }
  before = recording.sample_at(earlier) else return :unknown
  after = recording.sample_at(later) else return :unknown
  rates.status(@test, rates.between(recording, @totals, before, after))
}
