// Applies the rules to a recording, and makes episodes of the spells of trouble.
import ./balance
import ./counter { Counter }
import ./evidence { Evidence }
import ./extents { Extent, Mark }
import ./rates
import ./recording { Process, Recording }
import ./rules { Rule }
import ./ticks { Ticks }
import ./windows

// One unbroken spell of one rule's trouble in one process. `process` is a position in the
// recording's list. `met` has the extent's readings that meet the test, and the rest are its dips.
pub data Episode { process: Size, extent: Extent, met: Ticks, counter: Frozen<Counter>? }
  where met.spans.all(span => extent.reach.has(span.first) and extent.reach.has(span.last))

// What one rule found. `unreadable` counts the samples of its processes that lack its metric.
// `left_out` counts those that meet its test, but are in no episode even before `for` is applied.
// `partly_watched` counts the processes that could have met it in a thread that wasn't watched.
pub data Finding {
  rule: Rule,
  episodes: List<Episode> = [],
  processes: Int = 0,
  unreadable: Int = 0,
  left_out: Int = 0,
  partly_watched: Int = 0,
}

// No moment of a process's trouble is in two episodes.
pub spec fn are_distinct(episodes: [Episode]) -> Bool {
  every at, one in episodes {
    every other_at, other in episodes {
      if at != other_at and one.process == other.process {
        one.extent.reach.last < other.extent.reach.first
          or other.extent.reach.last < one.extent.reach.first
      }
    }
  }
}

spec fn left_out_among(recording: Recording, rule: Rule, processes: Int) -> Int {
  range_list(0, processes).sum(index => find_in_process(recording, rule, index).left_out)
}

// The episodes are in the order that they began.
pub fn find(recording: Recording, rule: Rule) -> Finding {
  // It has each process's episodes once, and no others.
  claim every episode in result.episodes {
    episode.process < recording.processes.size
      and find_in_process(recording, rule, episode.process).episodes.has(episode)
  }

  claim every index in 0..recording.processes.size {
    every episode in find_in_process(recording, rule, index).episodes {
      result.episodes.has(episode)
    }
  }

  claim are_distinct(result.episodes)
  claim result.left_out == left_out_among(recording, rule, recording.processes.size)

  var finding = Finding { rule }
  for index in 0..recording.processes.size {
    invariant every episode in finding.episodes {
      episode.process < index
        and find_in_process(recording, rule, episode.process).episodes.has(episode)
    }

    invariant are_distinct(finding.episodes)
    invariant finding.left_out == left_out_among(recording, rule, index)

    found = find_in_process(recording, rule, index)
    finding.processes += found.processes
    finding.unreadable += found.unreadable
    finding.left_out += found.left_out
    finding.partly_watched += found.partly_watched
    finding.episodes.append(take found.episodes)
  }

  finding.episodes.sort_by(episode => episode.extent.first())
  finding
}

fn find_in_process(recording: Recording, rule: Rule, index: Size) -> Finding {
  require index < recording.processes.size
  claim if rule.covers(recording.processes[index].names) {
    identical(result, finding_from(Evidence(recording, rule, index)))
  } else {
    result.episodes.is_empty() and result.left_out == 0
  }

  claim are_distinct(result.episodes)
  claim every episode in result.episodes { episode.process == index }

  if not rule.covers(recording.processes[index].names) { return Finding { rule } }
  finding_from(Evidence(recording, rule, index))
}

fn finding_from(take evidence: Evidence) -> Finding {
  proved require evidence.is_sound()

  // The episodes are the spells of trouble that are long enough.
  claim result.episodes.map(episode => episode.extent) == evidence.judge().spells.filter(
    spell => evidence.recording.duration_of(spell.seen_ticks()) >= evidence.rule.min_duration
  )

  claim are_distinct(result.episodes)
  claim result.left_out == evidence.judge().left_out

  // `met`, which is where a look can catch an episode, has just its readings that meet the test.
  claim every episode in result.episodes {
    every tick: Int {
      episode.met.has(tick)
        == (episode.extent.seen.has(tick) and extents.was_met(tick, evidence.at_face_value))
    }
  }

  // The lag in the kernel's total never makes an episode by itself.
  claim every lags: List<Int> {
    if rates.is_safe_load(evidence.recording, evidence.rule, evidence.series, lags) {
      result.episodes.is_empty()
    }
  }

  // A slower sampler reads the same process's counter, by the same test.
  claim every episode in result.episodes {
    episode.process == evidence.series.process and match evidence.rule.test {
      :look(_) => episode.counter is none
      :rate(test) => episode.counter is some(counter)
        and counter.test == test
        and counter.totals == evidence.series
    }
  }

  var judgment = evidence.judge()
  Evidence { recording, rule, series, at_face_value } = take evidence
  index = series.process
  process = recording.processes[index]
  unreadable = series.values.count(value => value is none)
  partly_watched = if is_partly_watched(recording, rule, process) { 1 } else { 0 }
  counter = if rule.test is :rate(test) {
    Frozen.of(Counter { test, totals: series })
  } else {
    none
  }

  judgment.spells.retain(spell => recording.duration_of(spell.seen_ticks()) >= rule.min_duration)
  episodes = episodes_from(judgment.spells, at_face_value, index, counter)
  Finding { rule, episodes, processes: 1, unreadable, left_out: judgment.left_out, partly_watched }
}

fn episodes_from(
  spells: [Extent],
  at_face_value: [Mark],
  process: Size,
  counter: Frozen<Counter>?,
) -> List<Episode> {
  proved require extents.are_in_turn(spells)
  proved require every at, mark in at_face_value {
    every later in at + 1..at_face_value.size { mark.tick < at_face_value[later].tick }
  }

  proved require every extent in spells {
    (every tick: Int {
      if extent.seen.has(tick) { extent.reach.has(tick) }
    })
      and every mark in at_face_value {
        if mark.status is :met and extent.reach.has(mark.tick) { extent.seen.has(mark.tick) }
      }
  }

  claim result.map(episode => episode.extent) == spells
  claim are_distinct(result)
  claim every episode in result {
    episode.process == process and identical(episode.counter, counter)
  }

  claim every episode in result {
    every tick: Int {
      episode.met.has(tick)
        == (episode.extent.seen.has(tick) and extents.was_met(tick, at_face_value))
    }
  }

  spells.map(extent => Episode {
    process,
    extent,
    met: extents.met_during(at_face_value, extent.reach),
    counter,
  })
}

// A recording has the state of only one of a process's threads.
fn is_partly_watched(recording: Recording, rule: Rule, process: Process) -> Bool {
  rule.test is :look(:state(state))
    and state.is_per_thread
    and recording.values(process, :threads).any(value => value is some(threads) and threads > 1)
}
