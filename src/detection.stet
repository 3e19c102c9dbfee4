// Whether one run of a schedule catches one episode.
import ./episodes { Counter, Episode }
import ./extents { Extent, Status }
import ./grid { Span }
import ./recording { Recording }
import ./schedule { Run }

// It's `unknown` if the answer depends on a moment that wasn't recorded.
pub type Outcome = caught | missed | unknown

pub fn outcome(recording: Recording, episode: Episode, run: Run) -> Outcome {
  if episode.counter is some(counter) {
    counter_outcome(recording, counter, episode.extent, run)
  } else {
    look_outcome(episode.extent, run)
  }
}

spec fn is_due_during(run: Run, span: Span) -> Bool {
  any tick in span.first..=span.last { run.is_due(tick) }
}

fn look_outcome(extent: Extent, run: Run) -> Outcome {
  // A fixed schedule catches an episode if, and only if, it looks at a tick where that was seen.
  claim if run.schedule.jitter == 0 {
    (result is :caught) == any span in extent.seen { is_due_during(run, span) }
  }

  // It isn't said to miss one if it looks at any tick where that may have been going on.
  claim if run.schedule.jitter == 0 and result is :missed { not is_due_during(run, extent.reach) }

  if extent.seen.any(span => run.looks_during(span)) { return :caught }
  if run.looks_during(extent.reach) { :unknown } else { :missed }
}

// A counter keeps what happened between two looks, but spreads it over all the time between them.
fn counter_outcome(recording: Recording, counter: Counter, extent: Extent, run: Run) -> Outcome {
  for span in extent.seen {
    if any_interval(recording, counter, span, run, status => status is :met) { return :caught }
  }

  if any_interval(recording, counter, extent.reach, run, status => status is not :clear) {
    :unknown
  } else {
    :missed
  }
}

// Tries each interval between consecutive looks that holds some of the span's growth.
fn any_interval(
  recording: Recording,
  counter: Counter,
  span: Span,
  run: Run,
  is_wanted: fn(Status) -> Bool,
) -> Bool {
  var number = run.first_from(span.first), earlier = run.look(number - 1)
  while earlier < span.last {
    later = run.look(number)
    if is_wanted(counter.status_between(recording, earlier, later)) { return true }
    earlier = later
    number += 1
  }

  false
}
