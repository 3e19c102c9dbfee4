// Decides which of a process's samples are trouble for one rule.
import ./balance
import ./extents { Extent, Mark, Status }
import ./rates
import ./recording { Recording }
import ./rules { Rule }
import ./series { Series }
import ./windows { Frame }

// `at_face_value` has a mark for each of the series' values, which says whether it meets the rule's
// test by itself.
pub data Evidence {
  recording: read Recording,
  rule: read Rule,
  series: Series,
  at_face_value: List<Mark>,
}

// `process` is a position in the recording's list.
pub fn Evidence.new(recording: Recording, rule: Rule, process: Size) -> Evidence {
  require process < recording.processes.size
  claim identical(result.recording, recording) and result.rule == rule
  claim result.series == Series(recording, rule, process) and result.is_sound()

  series = Series(recording, rule, process)
  at_face_value = mark_samples(recording, rule, series)
  Evidence { recording, rule, series, at_face_value }
}

// Each value has its true mark, and all of them are in the process's life.
pub spec fn Evidence.is_sound(self) -> Bool {
  are_true_marks(@at_face_value, @recording, @rule, @series)
    and extents.are_rising_within(@at_face_value, @series.life)
}

spec fn are_true_marks(marks: [Mark], recording: Recording, rule: Rule, series: Series) -> Bool {
  recording.processes.get(series.process) is some(process)
    and marks.size == series.values.size
    and every at, mark in marks {
      sample = process.first + at
      recording.was_taken(sample, mark.tick) and match rule.test {
        // A mark is unknown just if the metric wasn't read.
        :look(test) => mark.status == match series.values[at] {
          some(value) => if test.is_met(value) { :met } else { :clear }
          none => :unknown
        }

        // A rate is the growth since the tick before, and is unknown if that wasn't recorded.
        :rate(test) => if at > 0 and recording.was_taken(sample - 1, mark.tick - 1) {
          rates.is_verdict(
            mark.status,
            test,
            series.values[at - 1],
            series.values[at],
            recording.read_time(process, sample) - recording.read_time(process, sample - 1),
          )
        } else {
          mark.status is :unknown
        }
      }
    }
}

fn mark_samples(recording: Recording, rule: Rule, series: Series) -> List<Mark> {
  claim are_true_marks(result, recording, rule, series)

  first_sample = recording.processes[series.process].first
  List.filled_by(series.values.size, at => {
    status: Status = match rule.test {
      :look(test) => match series.values[at] {
        some(value) => if test.is_met(value) { :met } else { :clear }
        none => :unknown
      }
      :rate(test) => rates.status(test, rates.in_tick(recording, series, at))
    }

    Mark { tick: recording.tick_of(first_sample + at), status }
  })
}

// The spells of trouble, before `for` is applied, and how many readings that meet the test are in
// none of them.
pub data Judgment { spells: List<Extent>, left_out: Int }

pub fn Evidence.judge(self) -> Judgment {
  proved require @is_sound()
  claim result.spells == extents.find(@settled_marks(), @series.life)
  claim extents.are_in_turn(result.spells)
  claim every spell in result.spells { extents.has_all_trouble(spell, @at_face_value) }

  // A reading that meets the rule is in a spell, or else it's counted as left out.
  claim result.left_out == extents.trouble_outside(result.spells, @at_face_value)

  // Every reading that meets the test in a bad window is in a spell, and every spell has one.
  claim if @rule.window is not none {
    windows.are_true_to(result.spells, @at_face_value, @bad_windows())
  }

  // The lag in the kernel's total never makes a spell by itself.
  claim every lags: List<Int> {
    if rates.is_safe_load(@recording, @rule, @series, lags) { result.spells.is_empty() }
  }

  marks = @settled_marks()
  prove every at, mark in @at_face_value {
    marks[at].tick == mark.tick and if mark.status is :met { marks[at].status is not :unknown }
  }

  spells = extents.find(marks, @series.life)
  if @rule.window is not none {
    proof windows.spells_are_true(spells, marks, @at_face_value, @bad_windows(), @series.life)
  }

  Judgment { spells, left_out: extents.count_left_out(@at_face_value, marks) }
}

// The marks that spells are made from. A rule with a window goes by that, and any other CPU rule by
// its balance, and not by each sample.
fn Evidence.settled_marks(self) -> List<Mark> {
  // Only a CPU limit above 0% has a balance, and a window takes its place.
  claim if @rule.window is not none {
    result == windows.settle(@at_face_value, @bad_windows())
  } else if @rule.metric is :cpu and @rule.test is :rate(test) and test.amount > 0 {
    result == balance.settle(@at_face_value, test, rates.in_each_tick(@recording, @series))
  } else {
    result == @at_face_value
  }

  claim every lags: List<Int> {
    if rates.is_safe_load(@recording, @rule, @series, lags) {
      every mark in result { mark.status is not :met }
    }
  }

  if @rule.window is not none {
    windows.settle(@at_face_value, @bad_windows())
  } else if @rule.allows_for_lag() and @rule.test is :rate(test) {
    balance.settle(@at_face_value, test, rates.in_each_tick(@recording, @series))
  } else {
    copy @at_face_value
  }
}

fn Evidence.bad_windows(self) -> List<Frame> {
  claim windows.are_sliding_forward(result, @at_face_value.size)
  claim if @rule.window is some(window) {
    size = @recording.ticks_in(window.length)
    every frame: Frame {
      match @rule.test {
        :look(_) => window.share is some(share)
          and result.has(frame) == frame.is_bad_share(@at_face_value, size, share)
        :rate(test) => if test.per_us > 0 {
          result.has(frame) == frame.is_bad_average(
            @at_face_value,
            size,
            test,
            rates.in_each_tick(@recording, @series),
            @rule.metric is :cpu and test.amount > 0,
          )
        }
      }
    }
  }

  claim every lags: List<Int> {
    if rates.is_safe_load(@recording, @rule, @series, lags) { result.is_empty() }
  }

  window = @rule.window else return []
  size = @recording.ticks_in(window.length)
  match @rule.test {
    :look(_) => windows.bad_by_share(
      @at_face_value,
      size,
      window.share else panic("only a counter's window has no share"),
    )
    :rate(test) => windows.bad_by_average(
      @at_face_value,
      size,
      test,
      rates.in_each_tick(@recording, @series),
      @rule.allows_for_lag(),
    )
  }
}
