// Applies the rules to a recording.
import ./balance
import ./counter { Counter }
import ./extents { Extent, Mark, Status }
import ./rates
import ./recording { Process, Recording }
import ./rules { Rule }
import ./series { Series }
import ./ticks { Ticks }
import ./windows { Frame }

// One unbroken spell of one rule's trouble in one process. `process` is a position in the
// recording's list. `met` has the extent's readings that meet the test, and the rest are its dips.
pub data Episode { process: Size, extent: Extent, met: Ticks, counter: Frozen<Counter>? }
  where met.spans.all(span => extent.reach.has(span.first) and extent.reach.has(span.last))

// What one rule found. `unreadable` counts the samples of its processes that lack its metric.
// `left_out` counts those that meet its test, but are in no episode even before `for` is applied.
// `partly_watched` counts the processes that could have met it in a thread that wasn't watched.
pub data Finding {
  rule: Rule,
  episodes: List<Episode> = [],
  processes: Int = 0,
  unreadable: Int = 0,
  left_out: Int = 0,
  partly_watched: Int = 0,
}

// No moment of a process's trouble is in two episodes.
pub spec fn are_distinct(episodes: [Episode]) -> Bool {
  every at, one in episodes {
    every other_at, other in episodes {
      if at != other_at and one.process == other.process {
        one.extent.reach.last < other.extent.reach.first
          or other.extent.reach.last < one.extent.reach.first
      }
    }
  }
}

spec fn left_out_among(recording: Recording, rule: Rule, processes: Int) -> Int {
  range_list(0, processes).sum(index => find_in_process(recording, rule, index).left_out)
}

// The episodes are in the order that they began.
pub fn find(recording: Recording, rule: Rule) -> Finding {
  // It has each process's episodes once, and no others.
  claim every episode in result.episodes {
    episode.process < recording.processes.size
      and find_in_process(recording, rule, episode.process).episodes.has(episode)
  }

  claim every index in 0..recording.processes.size {
    every episode in find_in_process(recording, rule, index).episodes {
      result.episodes.has(episode)
    }
  }

  claim are_distinct(result.episodes)
  claim result.left_out == left_out_among(recording, rule, recording.processes.size)

  var finding = Finding { rule }
  for index in 0..recording.processes.size {
    invariant every episode in finding.episodes {
      episode.process < index
        and find_in_process(recording, rule, episode.process).episodes.has(episode)
    }

    invariant are_distinct(finding.episodes)
    invariant finding.left_out == left_out_among(recording, rule, index)

    found = find_in_process(recording, rule, index)
    finding.processes += found.processes
    finding.unreadable += found.unreadable
    finding.left_out += found.left_out
    finding.partly_watched += found.partly_watched
    finding.episodes.append(take found.episodes)
  }

  finding.episodes.sort_by(episode => episode.extent.first())
  finding
}

fn find_in_process(recording: Recording, rule: Rule, index: Size) -> Finding {
  require index < recording.processes.size
  spec chosen = recording.processes[index]
  spec readings = Series(recording, rule, index)
  spec sampled = mark_samples(recording, rule, readings)
  spec spells = extents.find(mark_trouble(recording, rule, readings, sampled), readings.life)

  // The episodes are the spells of trouble that are long enough, if the rule is about this process.
  claim if rule.covers(chosen.names) {
    result.episodes.map(episode => episode.extent)
      == spells.filter(extent => recording.duration_of(extent.seen_ticks()) >= rule.min_duration)
  } else {
    result.episodes.is_empty()
  }

  claim are_distinct(result.episodes)

  // A reading that meets the rule is in a spell, or else it's counted as left out.
  claim result.left_out
    == if rule.covers(chosen.names) { extents.trouble_outside(spells, sampled) } else { 0 }

  // Every reading that meets the test in a bad window is in a spell, and every spell has one.
  claim if rule.covers(chosen.names) and rule.window is not none {
    windows.are_true_to(spells, sampled, bad_windows(recording, rule, readings, sampled))
  }

  // `met`, which is where a look can catch an episode, has just its readings that meet the test.
  claim every episode in result.episodes {
    every tick: Int {
      episode.met.has(tick) == (episode.extent.seen.has(tick) and extents.was_met(tick, sampled))
    }
  }

  // The lag in the kernel's total never makes an episode by itself.
  claim every lags: List<Int> {
    if rates.is_safe_load(recording, rule, readings, lags) { result.episodes.is_empty() }
  }

  // A slower sampler reads the same process's counter, by the same test.
  claim every episode in result.episodes {
    episode.process == index and match rule.test {
      :look(_) => episode.counter is none
      :rate(test) =>
        episode.counter is some(counter) and counter.test == test and counter.totals == readings
    }
  }

  process = recording.processes[index]
  if not rule.covers(process.names) { return Finding { rule } }
  series = Series(recording, rule, index)
  life = series.life
  unreadable = series.values.count(value => value is none)
  at_face_value = mark_samples(recording, rule, series)
  marks = mark_trouble(recording, rule, series, at_face_value)
  left_out = extents.count_left_out(at_face_value, marks)
  counter = if rule.test is :rate(test) {
    Frozen.of(Counter { test, totals: series })
  } else {
    none
  }

  prove every at, mark in at_face_value {
    marks[at].tick == mark.tick and if mark.status is :met { marks[at].status is not :unknown }
  }

  found = extents.find(marks, life)
  prove every extent in found {
    every mark in at_face_value {
      if mark.status is :met and extent.reach.has(mark.tick) { extent.seen.has(mark.tick) }
    }
  }

  prove every extent in found {
    every tick: Int {
      if extent.seen.has(tick) { extent.reach.has(tick) }
    }
  }

  if rule.window is not none {
    proof windows.spells_are_true(
      found,
      marks,
      at_face_value,
      bad_windows(recording, rule, readings, sampled),
      life,
    )
  }

  kept = found.filter(extent => recording.duration_of(extent.seen_ticks()) >= rule.min_duration)
  episodes = episodes_from(kept, at_face_value, index, counter)
  partly_watched = if is_partly_watched(recording, rule, process) { 1 } else { 0 }
  Finding { rule, episodes, processes: 1, unreadable, left_out, partly_watched }
}

fn episodes_from(
  spells: [Extent],
  at_face_value: [Mark],
  process: Size,
  counter: Frozen<Counter>?,
) -> List<Episode> {
  proved require extents.are_in_turn(spells)
  proved require every at, mark in at_face_value {
    every later in at + 1..at_face_value.size { mark.tick < at_face_value[later].tick }
  }

  proved require every extent in spells {
    (every tick: Int {
      if extent.seen.has(tick) { extent.reach.has(tick) }
    })
      and every mark in at_face_value {
        if mark.status is :met and extent.reach.has(mark.tick) { extent.seen.has(mark.tick) }
      }
  }

  claim result.map(episode => episode.extent) == spells
  claim are_distinct(result)
  claim every episode in result {
    episode.process == process and identical(episode.counter, counter)
  }

  claim every episode in result {
    every tick: Int {
      episode.met.has(tick)
        == (episode.extent.seen.has(tick) and extents.was_met(tick, at_face_value))
    }
  }

  spells.map(extent => Episode {
    process,
    extent,
    met: extents.met_during(at_face_value, extent.reach),
    counter,
  })
}

// A recording has the state of only one of a process's threads.
fn is_partly_watched(recording: Recording, rule: Rule, process: Process) -> Bool {
  rule.test is :look(:state(state))
    and state.is_per_thread
    and recording.values(process, :threads).any(value => value is some(threads) and threads > 1)
}

// The marks that episodes are made from. A rule with a window goes by that, and any other CPU rule
// by its balance, and not by each sample.
fn mark_trouble(
  recording: Recording,
  rule: Rule,
  series: Series,
  at_face_value: [Mark],
) -> List<Mark> {
  // Only a CPU limit above 0% has a balance, and a window takes its place.
  claim if rule.window is not none {
    result == windows.settle(at_face_value, bad_windows(recording, rule, series, at_face_value))
  } else if rule.metric is :cpu and rule.test is :rate(test) and test.amount > 0 {
    result == balance.settle(at_face_value, test, rates.in_each_tick(recording, series))
  } else {
    result == at_face_value
  }

  claim every lags: List<Int> {
    if rates.is_safe_load(recording, rule, series, lags) {
      every mark in result { mark.status is not :met }
    }
  }

  if rule.window is not none {
    return windows.settle(at_face_value, bad_windows(recording, rule, series, at_face_value))
  }

  if rule.allows_for_lag() and rule.test is :rate(test) {
    balance.settle(at_face_value, test, rates.in_each_tick(recording, series))
  } else {
    copy at_face_value
  }
}

fn bad_windows(
  recording: Recording,
  rule: Rule,
  series: Series,
  at_face_value: [Mark],
) -> List<Frame> {
  claim windows.are_sliding_forward(result, at_face_value.size)
  claim if rule.window is some(window) {
    size = recording.ticks_in(window.length)
    every frame: Frame {
      match rule.test {
        :look(_) => window.share is some(share)
          and result.has(frame) == frame.is_bad_share(at_face_value, size, share)
        :rate(test) => if test.per_us > 0 {
          result.has(frame) == frame.is_bad_average(
            at_face_value,
            size,
            test,
            rates.in_each_tick(recording, series),
            rule.metric is :cpu and test.amount > 0,
          )
        }
      }
    }
  }

  claim every lags: List<Int> {
    if rates.is_safe_load(recording, rule, series, lags) { result.is_empty() }
  }

  window = rule.window else return []
  size = recording.ticks_in(window.length)
  match rule.test {
    :look(_) => windows.bad_by_share(
      at_face_value,
      size,
      window.share else panic("only a counter's window has no share"),
    )
    :rate(test) => windows.bad_by_average(
      at_face_value,
      size,
      test,
      rates.in_each_tick(recording, series),
      rule.allows_for_lag(),
    )
  }
}

// What each sample says, taken at face value.
fn mark_samples(recording: Recording, rule: Rule, series: Series) -> List<Mark> {
  require series.process < recording.processes.size
  spec first_sample = recording.processes[series.process].first
  claim result.size == series.values.size
  claim every at, mark in result { recording.was_taken(first_sample + at, mark.tick) }

  // A mark is unknown just if the metric wasn't read.
  claim if rule.test is :look(test) {
    every at, mark in result {
      mark.status == match series.values[at] {
        some(value) => if test.is_met(value) { :met } else { :clear }
        none => :unknown
      }
    }
  }

  // A rate is the growth since the tick before, and is unknown if that wasn't recorded.
  claim if rule.test is :rate(test) {
    every at, mark in result {
      process = recording.processes[series.process]
      sample = process.first + at
      if at > 0 and recording.was_taken(sample - 1, mark.tick - 1) {
        rates.is_verdict(
          mark.status,
          test,
          series.values[at - 1],
          series.values[at],
          recording.read_time(process, sample) - recording.read_time(process, sample - 1),
        )
      } else {
        mark.status is :unknown
      }
    }
  }

  process = recording.processes[series.process]
  List.filled_by(series.values.size, at => {
    tick = recording.tick_of(process.first + at)
    status: Status = match rule.test {
      :look(test) => if series.values[at] is some(value) {
        status_of(test.is_met(value))
      } else {
        :unknown
      }
      :rate(test) => rates.status(test, rates.in_tick(recording, series, at))
    }

    Mark { tick, status }
  })
}

fn status_of(is_met: Bool) -> Status {
  if is_met { :met } else { :clear }
}
