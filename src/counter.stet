// A process's counter, as a slower sampler would read it.
import ./extents { Status }
import ./rates
import ./recording { Recording }
import ./rules { RateTest }
import ./series { Series }

pub data Counter { test: RateTest, totals: Series }

// What a sampler concludes from reading the counter at these two ticks.
pub fn Counter.status_between(self, recording: Recording, earlier: Int, later: Int) -> Status {
  spec is_alive = @totals.life.has(earlier) and @totals.life.has(later)
  claim if not is_alive { result is :clear }

  // The average is over the time that really passed between the two reads.
  claim every one in 0..recording.times.size {
    every other in 0..recording.times.size {
      if is_alive and recording.was_taken(one, earlier) and recording.was_taken(other, later) {
        process = recording.processes[@totals.process]
        rates.is_verdict(
          result,
          @test,
          @totals.values[one - process.first],
          @totals.values[other - process.first],
          recording.read_time(process, other) - recording.read_time(process, one),
        )
      }
    }
  }

  // Nothing is concluded from a look that wasn't recorded.
  claim if is_alive and not (recording.has_tick(earlier) and recording.has_tick(later)) {
    result is :unknown
  }

  // A process's totals come and go with it, so a sampler has to meet it twice.
  if not @totals.life.has(earlier) or not @totals.life.has(later) { return :clear }
  before = recording.sample_at(earlier) else return :unknown
  after = recording.sample_at(later) else return :unknown
  rates.status(@test, rates.between(recording, @totals, before, after))
}
