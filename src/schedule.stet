// When a slower sampler looks.
import random
import ./grid { Span, Tick, far }

pub type Period = Int where 1 <= it <= far

// One look every `period` ticks, each delayed at random by up to `jitter` ticks. A look stays
// inside its own period, so jitter neither reorders the looks nor changes what they cost.
pub data Schedule { period: Period, jitter: Int = 0 } where 0 <= jitter < period

// A schedule from one start. Look number 0 is due at `offset`. The sampler was running before the
// recording and carries on after it, so there is a look for every number, even a negative one.
pub data Run { schedule: Schedule, offset: Int, seed: u64 = 0 } where 0 <= offset < schedule.period

// How often a jittered schedule is replayed at least, and where its delays come from.
pub data Trials { count: Period, seed: Int }

pub fn Schedule.is_fixed(self) -> Bool { @jitter == 0 }

// A fixed schedule has one start for each offset. A jittered one goes round its offsets as often as
// the trials need, so that each has the same weight.
pub fn Schedule.start_count(self, trials: Trials) -> Int {
  claim result >= @period
  claim if @jitter == 0 { result == @period }

  if @is_fixed() { @period } else { max(trials.count.ceil_div(@period), 1) * @period }
}

pub fn Schedule.run(self, start: Size, trials: Trials) -> Run {
  claim result.schedule == self
  claim if start < @period { result.offset == start }

  var rng = random.stream(trials.seed, start)
  Run { schedule: self, offset: start % @period, seed: rng.next() }
}

fn Run.delay(self, number: Int) -> Int {
  claim 0 <= result <= @schedule.jitter

  if @schedule.is_fixed() { return 0 }
  var rng = random.stream(@seed, number)
  rng.below(@schedule.jitter + 1)
}

// The tick of the look with this number, for claims.
pub spec fn Run.tick_of(self, number: Int) -> Int {
  claim 0 <= result - (@offset + number * @schedule.period) <= @schedule.jitter

  @offset + number * @schedule.period + @delay(Int.of(number) else 0)
}

// The tick of the look with this number.
pub fn Run.look(self, number: Int) -> Int {
  claim result == @tick_of(number)

  @offset + number * @schedule.period + @delay(number)
}

// The number of the first look that's at this tick or later.
pub fn Run.first_from(self, tick: Tick) -> Int {
  claim @look(result - 1) < tick <= @look(result)

  number = (tick - @offset).floor_div(@schedule.period)
  if @look(number) >= tick { number } else { number + 1 }
}

// A fixed schedule looks at just the ticks that are a whole number of periods from its offset.
pub spec fn Run.is_due(self, tick: Int) -> Bool { (tick - @offset) % @schedule.period == 0 }

pub proof fn due_means_looked_at(run: Run, tick: Tick) {
  require run.schedule.jitter == 0
  claim run.is_due(tick) == any number: Int { run.tick_of(number) == tick }

  prove if run.is_due(tick) {
    run.tick_of((tick - run.offset) / run.schedule.period) == tick
  }
}

pub fn Run.looks_during(self, span: Span) -> Bool {
  claim if @schedule.jitter == 0 {
    result == any tick in span.first..=span.last { @is_due(tick) }
  }

  claim result == any number: Int { span.first <= @tick_of(number) <= span.last }

  // Whatever its start and its luck, a schedule can't step over something this long.
  claim if span.last - span.first + 1 >= @schedule.period + @schedule.jitter { result }

  next = @look(@first_from(span.first))
  prove if @schedule.jitter == 0 { @is_due(next) }
  next <= span.last
}
