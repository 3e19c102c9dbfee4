// A recording in memory. Samples are numbered from 0 as they were taken, so after a gap a sample's
// number is less than its tick.
import json
import ./grid { Span, Tick, far }
import ./samples { Amount, Change, Ending, Header, Metric, Micros, Pid, Sample, Spacing }

data Step { sample: Size, value: Amount? }

// One process, from the first sample that has it until `end`, which is the first that doesn't. A
// process ID that's used again belongs to another Process. `lateness` has the samples in which its
// counters were read some time after the sweep began.
pub type Process {
  pub readonly pid: Pid,
  pub readonly names: List<Text>,
  pub readonly first: Size,
  end: Size? = none,
  steps: Map<Metric, List<Step>> = Map(),
  lateness: Map<Size, Micros> = Map(),
}

// Ticks that were recorded one after another, and the number of the first one's sample.
data Stretch { ticks: Span, first_sample: Size }

// `final_length` is set if the recorder said how many ticks there were.
pub type Recording {
  pub readonly header: Header,
  pub readonly times: List<Micros> = [],
  pub readonly processes: List<Process> = [],
  stretches: List<Stretch> = [],
  living: Map<Pid, Size> = Map(),
  final_length: Tick? = none,
}
  // Each sample is at a later tick than the one before, and the stretches have just those ticks.
  claim are_rising(@times, @header.spacing_us)
  claim every stretch in @stretches { stretch.matches(@times, @header.spacing_us) }
  claim every sample in 0..@times.size {
    any stretch in @stretches { stretch.first_sample <= sample < stretch.end_sample() }
  }
  claim every at, stretch in @stretches {
    every later in at + 1..@stretches.size { stretch.ticks.last < @stretches[later].ticks.first }
  }
  claim if @stretches.last() is some(stretch) { stretch.end_sample() == @times.size }
  claim if @final_length is some(length) {
    every stretch in @stretches { stretch.ticks.last < length }
  }

  // Nothing is filed under a process after it has ended.
  claim every pid, index in @living {
    index < @processes.size and @processes[index].pid == pid and @processes[index].end is none
  }
  claim every process in @processes { process.is_within(@times.size) }

spec fn are_rising(times: [Micros], spacing: Spacing) -> Bool {
  every sample, time in times {
    every later in sample + 1..times.size { time / spacing < times[later] / spacing }
  }
}

spec fn Stretch.end_sample(self) -> Int { @first_sample + @ticks.last - @ticks.first + 1 }

spec fn Stretch.matches(self, times: [Micros], spacing: Spacing) -> Bool {
  @end_sample() <= times.size and every sample in @first_sample..@end_sample() {
    times[sample] / spacing == @ticks.first + sample - @first_sample
  }
}

// The process's samples, and its steps, are among this many.
pub spec fn Process.is_within(self, samples: Int) -> Bool {
  end = @end else samples
  @first <= end <= samples and every _, steps in @steps {
    every step in steps { step.sample <= end }
  }
}

// Whether the sample with this number has the process.
pub spec fn Process.is_in(self, sample: Int) -> Bool {
  @first <= sample and not (@end is some(end) and end <= sample)
}

// Whether the sample with this number was taken during this tick.
pub spec fn Recording.was_taken(self, sample: Int, tick: Int) -> Bool {
  0 <= sample < @times.size and @times[sample] / @header.spacing_us == tick
}

pub spec fn Recording.has_tick(self, tick: Int) -> Bool {
  any sample in 0..@times.size { @was_taken(sample, tick) }
}

pub table Damage  | message: Str {
  out_of_order    | "this sample isn't at a later tick than the one before it"
  unknown_process | "this sample changes a process that isn't running"
  began_twice     | "this sample begins a process that's already running"
  never_sampled   | "this sample both begins and ends a process"
  read_too_late   | "this sample reads a process after its tick has ended"
  ends_too_soon   | "this line ends the recording before its last sample"
  after_the_end   | "this line comes after the end of the recording"
}

pub data Unreadable { line: Int, reason: Text }

pub fn Recording.new(header: Header) -> Recording { Recording { header } }

pub fn Recording.add(edit self, sample: Sample) {
  claim @times == if succeeds { old @times + [sample.at_us] } else { old @times }

  if @final_length is not none { fail Damage.after_the_end }
  tick = sample.at_us / @header.spacing_us
  if tick < @length() { fail Damage.out_of_order }

  number = @times.size
  for change in sample.changes { @apply(change, number, sample.at_us) }
  @times.push(sample.at_us)
  if edit @stretches.last() is some(stretch) and stretch.ticks.last + 1 == tick {
    stretch.ticks.last = tick
  } else {
    @stretches.push(Stretch { ticks: Span { first: tick, last: tick }, first_sample: number })
  }
}

pub fn Recording.finish(edit self, ending: Ending) {
  claim if succeeds { @length() == ending.ended_us.ceil_div(@header.spacing_us) }

  if @final_length is not none { fail Damage.after_the_end }
  length = ending.ended_us.ceil_div(@header.spacing_us)
  if length < @length() { fail Damage.ends_too_soon }
  @final_length = length
}

fn Recording.apply(edit self, change: Change, sample: Size, at_us: Micros) {
  proved require sample == @times.size

  match change {
    :began(pid, name) => {
      if @living.has(pid) { fail Damage.began_twice }
      @living[pid] = @processes.size
      @processes.push(Process { pid, names: [name], first: sample })
    }
    :renamed(pid, name) => @processes[@index_of(pid)].names.push(name)
    :set(pid, metric, value) =>
      @processes[@index_of(pid)].steps.get_or_insert(metric, []).push(Step { sample, value })
    :ended(pid) => {
      edit process = @processes[@index_of(pid)]
      if process.first == sample { fail Damage.never_sampled }
      process.end = sample
      @living.swap_remove(pid)
    }
    :late(pid, by_us) => {
      if at_us % @header.spacing_us + by_us >= @header.spacing_us { fail Damage.read_too_late }
      @processes[@index_of(pid)].lateness[sample] = by_us
    }
  }
}

fn Recording.index_of(self, pid: Pid) -> Size { @living.get(pid) else fail Damage.unknown_process }

// Reads the lines that `next_line` returns, until it returns none.
pub fn parse<E>(next_line: fn() -> List<u8>? fails E) -> Recording {
  first = next_line() else fail Unreadable { line: 1, reason: "the recording is empty" }
  header = json.decode_strict<Header>(first) catch e {
    fail Unreadable { line: 1, reason: "this isn't the start of a recording: {e}" }
  }

  var recording = Recording.new(header), line = 1
  while next_line() is some(bytes) {
    line += 1

    // Nothing tags a line as a sample or as the ending. All but one are samples, so trying that
    // first decodes each of them once. A line that's neither is reported as a damaged sample.
    sample = json.decode_strict<Sample>(bytes) catch e {
      ending = json.decode_strict<Ending>(bytes) catch _ { fail Unreadable { line, reason: "{e}" } }
      recording.finish(ending) catch damage { fail Unreadable { line, reason: damage.message } }
      continue
    }

    recording.add(sample) catch damage { fail Unreadable { line, reason: damage.message } }
  }

  recording
}

// The number of ticks, including gaps. Without an Ending, the last is the last sample's.
pub fn Recording.length(self) -> Int {
  if @final_length is some(length) { return length }
  if @stretches.last() is some(stretch) { stretch.ticks.last + 1 } else { 0 }
}

pub fn Recording.gaps(self) -> List<Span> {
  // The gaps have just the recording's ticks that have no sample.
  claim every tick: Int {
    result.any(gap => gap.has(tick)) == (0 <= tick < @length() and not @has_tick(tick))
  }

  prove every tick: Int {
    @has_tick(tick) == any stretch in @stretches { stretch.ticks.has(tick) }
  } by {
    prove @has_tick(tick) == (@sample_at(tick) is not none)
  }

  var gaps = List<Span>(), next = 0
  for at, stretch in @stretches {
    invariant next == if at == 0 { 0 } else { @stretches[at - 1].ticks.last + 1 }
    invariant every tick: Int {
      gaps.any(gap => gap.has(tick))
        == (0 <= tick < next and not any done in @stretches[..at] { done.ticks.has(tick) })
    }

    if next < stretch.ticks.first {
      gaps.push(Span { first: next, last: stretch.ticks.first - 1 })
    }

    next = stretch.ticks.last + 1
  }

  if next < @length() { gaps.push(Span { first: next, last: @length() - 1 }) }
  gaps
}

pub fn Recording.duration_of(self, ticks: Int) -> Duration { @header.spacing_us * 1us * ticks }

// Rounds up to whole ticks.
pub fn Recording.ticks_in(self, length: Duration) -> Int {
  claim (result - 1) * @header.spacing_us < length.micros() <= result * @header.spacing_us

  length.micros().ceil_div(@header.spacing_us)
}

pub fn Recording.tick_of(self, sample: Int) -> Tick { @times[sample] / @header.spacing_us }

// When the process's counters were read for this sample.
pub fn Recording.read_time(self, process: Process, sample: Size) -> Int {
  @times[sample] + (process.lateness.get(sample) else 0)
}

// Returns none in a gap, and before or after the recording.
pub fn Recording.sample_at(self, tick: Int) -> Int? {
  claim if result is some(sample) { @was_taken(sample, tick) }
  claim every sample in 0..@times.size {
    if @was_taken(sample, tick) { result == sample }
  }

  stretch = try @stretches.get(@stretches.partition_point(each => each.ticks.last < tick))
  if stretch.ticks.has(tick) { stretch.first_sample + tick - stretch.ticks.first } else { none }
}

// The ticks at which the process may have existed: all those between two samples that lack it.
pub fn Recording.possible_life(self, process: Process) -> Span {
  // It has the samples that have the process and no others, and stops only at one that lacks it.
  claim every sample, time in @times {
    result.has(time / @header.spacing_us) == process.is_in(sample)
  }

  claim result.first == -far or @was_taken(process.first - 1, result.first - 1)
  claim result.last == far or (process.end is some(end) and @was_taken(end, result.last + 1))

  Span {
    first: if process.first == 0 { -far } else { @tick_of(process.first - 1) + 1 },
    last: if process.end is some(end) { @tick_of(end) - 1 } else { far },
  }
}

// The metric's value in each sample that has the process, starting with `process.first`.
pub fn Recording.values(self, process: Process, metric: Metric) -> List<Amount?> {
  claim if process.is_within(@times.size) {
    process.first + result.size <= @times.size and every sample in 0..@times.size {
      process.is_in(sample) == (0 <= sample - process.first < result.size)
    }
  }

  var values = List<Amount?>(), latest: Amount? = none
  if process.steps.get(metric) is some(steps) {
    for step in steps {
      // No step comes after the process's end, so the list never outgrows its life.
      invariant if process.is_within(@times.size) {
        values.size <= (process.end else @times.size) - process.first
      }

      values.grow_to(step.sample - process.first, latest)
      latest = step.value
    }
  }

  values.grow_to((process.end else @times.size) - process.first, latest)
  values
}

pub fn Process.name(self) -> Str { @names.last() else panic("a process begins with a name") }
