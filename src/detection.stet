// Whether one run of a schedule catches one episode.
import ./counter { Counter }
import ./episodes { Episode }
import ./extents { Extent, Status }
import ./grid { Span }
import ./recording { Recording }
import ./schedule { Run }
import ./ticks { Ticks }

// It's `unknown` if the answer depends on a moment that wasn't recorded.
pub type Outcome = caught | missed | unknown

spec fn is_looked_at(span: Span, run: Run) -> Bool {
  any number: Int { span.first <= run.tick_of(number) <= span.last }
}

// Whether some of the span's growth is between this look and the one before it.
spec fn holds_growth(run: Run, number: Int, span: Span) -> Bool {
  run.tick_of(number - 1) < span.last and span.first <= run.tick_of(number)
}

spec fn status_at(recording: Recording, counter: Counter, run: Run, number: Int) -> Status {
  counter.verdict_between(recording, run.tick_of(number - 1), run.tick_of(number))
}

// A look lands on a reading that meets the test, or an average over a recorded moment of the
// episode shows it.
pub spec fn is_caught(recording: Recording, episode: Episode, run: Run) -> Bool {
  catchable = if episode.counter is none { episode.met } else { episode.extent.seen }
  any span in catchable.spans {
    match episode.counter {
      none => is_looked_at(span, run)
      some(counter) => any number: Int {
        holds_growth(run, number, span) and status_at(recording, counter, run, number) is :met
      }
    }
  }
}

// The same, if everything that wasn't recorded went the sampler's way.
spec fn may_be_caught(recording: Recording, episode: Episode, run: Run) -> Bool {
  reach = episode.extent.reach
  match episode.counter {
    none => any number: Int { episode.extent.is_unrecorded(run.tick_of(number)) }
    some(counter) => any number: Int {
      holds_growth(run, number, reach) and status_at(recording, counter, run, number) is not :clear
    }
  }
}

pub fn outcome(recording: Recording, episode: Episode, run: Run) -> Outcome {
  claim (result is :caught) == is_caught(recording, episode, run)
  claim (result is :missed)
    == (not is_caught(recording, episode, run) and not may_be_caught(recording, episode, run))

  if episode.counter is some(counter) {
    counter_outcome(recording, counter, episode.extent, run)
  } else {
    look_outcome(episode, run)
  }
}

spec fn is_due_during(run: Run, span: Span) -> Bool {
  any tick in span.first..=span.last { run.is_due(tick) }
}

fn look_outcome(episode: Episode, run: Run) -> Outcome {
  claim (result is :caught) == any span in episode.met.spans { is_looked_at(span, run) }
  claim (result is :missed)
    == (result is not :caught
      and not any number: Int { episode.extent.is_unrecorded(run.tick_of(number)) })

  // A fixed schedule catches an episode if, and only if, it looks at a tick that met the test.
  claim if run.schedule.jitter == 0 {
    (result is :caught) == any span in episode.met.spans { is_due_during(run, span) }
  }

  // It isn't said to miss one if it looks at any tick where that may have been going on.
  claim if run.schedule.jitter == 0 and result is :missed {
    every tick: Int {
      if episode.extent.is_unrecorded(tick) { not run.is_due(tick) }
    }
  }

  prove every tick in episode.extent.reach.first..=episode.extent.reach.last {
    if run.schedule.jitter == 0 {
      run.is_due(tick) == any number: Int { run.tick_of(number) == tick }
    }
  } by {
    schedule.due_means_looked_at(run, tick)
  }

  prove every span in episode.met.spans {
    if run.schedule.jitter == 0 and is_looked_at(span, run) { is_due_during(run, span) }
  } by {
    prove every number: Int {
      if span.first <= run.tick_of(number) <= span.last { run.is_due(run.tick_of(number)) }
    }
  }

  if not run.looks_during(episode.extent.reach) { return :missed }
  if looks_at_any(run, episode.met) { return :caught }
  if looks_at_unrecorded(run, episode.extent) { :unknown } else { :missed }
}

// It skips all the spans that are between two looks.
fn looks_at_any(run: Run, ticks: Ticks) -> Bool {
  claim result == any span in ticks.spans { is_looked_at(span, run) }

  var next = ticks.spans.first()
  while next is some(span) {
    invariant if next is some(current) { ticks.spans.has(current) }
    invariant every done in ticks.spans {
      if not (next is some(current) and current.first <= done.first) { not is_looked_at(done, run) }
    }

    look = run.look(run.first_from(span.first))
    if look <= span.last { return true }
    next = ticks.span_from(look)
  }

  false
}

fn looks_at_unrecorded(run: Run, extent: Extent) -> Bool {
  claim result == any number: Int { extent.is_unrecorded(run.tick_of(number)) }

  var look = run.look(run.first_from(extent.reach.first))
  while look <= extent.reach.last {
    invariant extent.reach.first <= look and any number: Int { look == run.tick_of(number) }
    invariant every number: Int {
      if run.tick_of(number) < look { not extent.is_unrecorded(run.tick_of(number)) }
    }

    span = extent.seen.span_from(look) else return true
    if look < span.first { return true }
    look = run.look(run.first_from(span.last + 1))
  }

  false
}

// A counter keeps what happened between two looks, but spreads it over all the time between them.
fn counter_outcome(recording: Recording, counter: Counter, extent: Extent, run: Run) -> Outcome {
  claim (result is :caught) == any span in extent.seen.spans {
    any number: Int {
      holds_growth(run, number, span) and status_at(recording, counter, run, number) is :met
    }
  }

  claim (result is :missed)
    == (result is not :caught and not any number: Int {
      holds_growth(run, number, extent.reach)
        and status_at(recording, counter, run, number) is not :clear
    })

  var next = extent.seen.spans.first()
  while next is some(span) {
    invariant if next is some(current) { extent.seen.spans.has(current) }
    invariant every done in extent.seen.spans {
      if not (next is some(current) and current.first <= done.first) {
        every number: Int {
          if holds_growth(run, number, done) {
            status_at(recording, counter, run, number) is not :met
          }
        }
      }
    }

    if any_interval(recording, counter, span, run, status => status is :met) { return :caught }

    // This is only for speed. Most episodes have one span, and the search below would work out more
    // looks, for every episode and every start, just to find that there's no other.
    if extent.seen.spans.size == 1 { break }

    // A long episode can have thousands of gaps. That has tried every span up to the next look.
    next = extent.seen.span_from(run.look(run.first_from(span.last)) + 1)
  }

  if any_interval(recording, counter, extent.reach, run, status => status is not :clear) {
    :unknown
  } else {
    :missed
  }
}

// Tries each interval between consecutive looks that holds some of the span's growth.
fn any_interval(
  recording: Recording,
  counter: Counter,
  span: Span,
  run: Run,
  is_wanted: fn(Status) -> Bool,
) -> Bool {
  claim result == any look: Int {
    holds_growth(run, look, span) and is_wanted(status_at(recording, counter, run, look))
  }

  var number = run.first_from(span.first), earlier = run.look(number - 1)
  while earlier < span.last {
    invariant earlier == run.tick_of(number - 1) and span.first <= run.tick_of(number)
    invariant every look: Int {
      if look < number and holds_growth(run, look, span) {
        not is_wanted(status_at(recording, counter, run, look))
      }
    }

    later = run.look(number)
    if is_wanted(counter.status_between(recording, earlier, later)) { return true }
    earlier = later
    number += 1
  }

  false
}
