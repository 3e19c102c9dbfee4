// What one rule sees of one process. That's all of it, unless the rule takes it to have ended once
// it's a zombie.
import ./grid { Span, far }
import ./recording { Recording }
import ./rules { Rule }
import ./samples { Amount }

// `process` is a position in the recording's list, and `life` has the ticks at which it may have
// existed. `values` has the rule's metric in each sample of that life, from the process's first.
pub data Series { process: Size, life: Span, values: List<Amount?> }

const zombie: Amount = 'Z'

pub fn Series.new(recording: Recording, rule: Rule, index: Size) -> Series {
  require index < recording.processes.size
  spec recorded = recording.values(recording.processes[index], rule.metric)
  spec states = recording.values(recording.processes[index], :state)
  spec first_sample = recording.processes[index].first
  claim result.process == index and result.values.is_prefix_of(recorded)

  // A rule with `<` or `<=` loses the values from the first zombie on, and no other rule loses any.
  claim if rule.test is :look(:level(:below | :at_most, _))
      or (rule.test is :rate(test) and test.comparison is :below | :at_most) {
    size = result.values.size
    (every at in 0..size { states.get(at) != some(some(zombie)) })
      and (size == recorded.size or states.get(size) == some(some(zombie)))
  } else {
    result.values == recorded
  }

  // The life has just the samples that have those values, and goes on until the next.
  claim if result.values.size > 0 {
    every sample, time in recording.times {
      result.life.has(time / recording.header.spacing_us)
        == (0 <= sample - first_sample < result.values.size)
    }
  }

  claim result.life.first == recording.possible_life(recording.processes[index]).first
  claim result.values.size == 0
    or result.life.last == far
    or recording.was_taken(first_sample + result.values.size, result.life.last + 1)

  process = recording.processes[index]
  var life = recording.possible_life(process), values = recording.values(process, rule.metric)
  if rule.ends_at_zombie()
      and recording.values(process, :state).find_where(state => state == zombie) is some(living) {
    values.truncate(living)

    // A life can't be empty. But one with no values has no episodes, so its end doesn't matter.
    if living > 0 { life.last = recording.tick_of(process.first + living) - 1 }
  }

  Series { process: index, life, values }
}
