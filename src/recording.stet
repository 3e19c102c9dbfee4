// A recording in memory. Samples are numbered from 0 as they were taken, so after a gap a sample's
// number is less than its tick.
import json
import ./grid { Span, Tick, far }
import ./samples { Amount, Change, Header, Metric, Micros, Pid, Sample }

data Step { sample: Size, value: Amount? }

// One process, from the first sample that has it until `end`, which is the first that doesn't. A
// process ID that's used again belongs to another Process.
pub type Process {
  pub readonly pid: Pid,
  pub readonly names: List<Text>,
  pub readonly first: Size,
  end: Size? = none,
  steps: Map<Metric, List<Step>> = Map(),
}

// Ticks that were recorded one after another, and the number of the first one's sample.
data Stretch { ticks: Span, first_sample: Size }

pub type Recording {
  pub readonly header: Header,
  pub readonly times: List<Micros> = [],
  pub readonly processes: List<Process> = [],
  stretches: List<Stretch> = [],
  living: Map<Pid, Size> = Map(),
}

pub table Damage  | message: Str {
  out_of_order    | "this sample isn't at a later tick than the one before it"
  unknown_process | "this sample changes a process that isn't running"
  began_twice     | "this sample begins a process that's already running"
  never_sampled   | "this sample both begins and ends a process"
}

pub data Unreadable { line: Int, reason: Text }

pub fn Recording.new(header: Header) -> Recording { Recording { header } }

pub fn Recording.add(edit self, sample: Sample) {
  tick = sample.at_us / @header.spacing_us
  if tick < @length() { fail Damage.out_of_order }

  number = @times.size
  for change in sample.changes { @apply(change, number) }
  @times.push(sample.at_us)
  if edit @stretches.last() is some(stretch) and stretch.ticks.last + 1 == tick {
    stretch.ticks.last = tick
  } else {
    @stretches.push(Stretch { ticks: Span { first: tick, last: tick }, first_sample: number })
  }
}

fn Recording.apply(edit self, change: Change, sample: Size) {
  match change {
    :began(pid, name) => {
      if @living.has(pid) { fail Damage.began_twice }
      @living[pid] = @processes.size
      @processes.push(Process { pid, names: [name], first: sample })
    }
    :renamed(pid, name) => @processes[@index_of(pid)].names.push(name)
    :set(pid, metric, value) =>
      @processes[@index_of(pid)].steps.get_or_insert(metric, []).push(Step { sample, value })
    :ended(pid) => {
      edit process = @processes[@index_of(pid)]
      if process.first == sample { fail Damage.never_sampled }
      process.end = sample
      @living.swap_remove(pid)
    }
  }
}

fn Recording.index_of(self, pid: Pid) -> Size { @living.get(pid) else fail Damage.unknown_process }

// Reads the lines that `next_line` returns, until it returns none.
pub fn parse<E>(next_line: fn() -> List<u8>? fails E) -> Recording {
  first = next_line() else fail Unreadable { line: 1, reason: "the recording is empty" }
  header = json.decode_strict<Header>(first) catch e {
    fail Unreadable { line: 1, reason: "this isn't the start of a recording: {e}" }
  }

  var recording = Recording.new(header), line = 1
  while next_line() is some(bytes) {
    line += 1
    sample = json.decode_strict<Sample>(bytes) catch e { fail Unreadable { line, reason: "{e}" } }
    recording.add(sample) catch damage { fail Unreadable { line, reason: damage.message } }
  }

  recording
}

// The number of ticks up to the last sample, including gaps.
pub fn Recording.length(self) -> Int {
  if @stretches.last() is some(stretch) { stretch.ticks.last + 1 } else { 0 }
}

pub fn Recording.gaps(self) -> List<Span> {
  var gaps = List<Span>(), next = 0
  for stretch in @stretches {
    if next < stretch.ticks.first {
      gaps.push(Span { first: next, last: stretch.ticks.first - 1 })
    }

    next = stretch.ticks.last + 1
  }

  gaps
}

pub fn Recording.duration_of(self, ticks: Int) -> Duration { @header.spacing_us * 1us * ticks }

pub fn Recording.tick_of(self, sample: Int) -> Tick { @times[sample] / @header.spacing_us }

// Returns none in a gap, and before or after the recording.
pub fn Recording.sample_at(self, tick: Int) -> Int? {
  stretch = try @stretches.get(@stretches.partition_point(each => each.ticks.last < tick))
  if stretch.ticks.has(tick) { stretch.first_sample + tick - stretch.ticks.first } else { none }
}

// The ticks at which the process may have existed: all those between two samples that lack it.
pub fn Recording.possible_life(self, process: Process) -> Span {
  Span {
    first: if process.first == 0 { -far } else { @tick_of(process.first - 1) + 1 },
    last: if process.end is some(end) { @tick_of(end) - 1 } else { far },
  }
}

// The metric's value in each sample that has the process, starting with `process.first`.
pub fn Recording.values(self, process: Process, metric: Metric) -> List<Amount?> {
  var values = List<Amount?>(), latest: Amount? = none
  if process.steps.get(metric) is some(steps) {
    for step in steps {
      values.grow_to(step.sample - process.first, latest)
      latest = step.value
    }
  }

  values.grow_to((process.end else @times.size) - process.first, latest)
  values
}

pub fn Process.name(self) -> Str { @names.last() else panic("a process begins with a name") }
