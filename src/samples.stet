// The lines of a recording, each of which is JSON. The first is a Header, and each of the others is
// one whole Sample, so a recorder that's killed as it writes loses only its last line. If the
// recording ends in a gap, an Ending comes last.
import json { Json }

// A gauge says how things are now. A counter is a total that has grown since its process began.
pub type Kind = letter | gauge | counter

pub table Metric | kind: Kind {
  state          | :letter  // the code of the kernel's letter, such as 84 for T
  fds            | :gauge
  threads        | :gauge
  memory         | :gauge    // resident bytes
  cpu            | :counter  // microseconds
  faults         | :counter  // major page faults
  read           | :counter  // bytes
  written        | :counter  // bytes
}

pub type Amount = Int where 0 <= it
pub type Pid = Int where 1 <= it

// About 35 years, which keeps every tick well inside the grid.
pub type Micros = Int where 0 <= it <= 1 << 50
pub type Spacing = Micros where 1000 <= it

pub const version = 1

pub data Header { how_often: Int, started: Moment, spacing_us: Spacing }
  where how_often == version, "this version of the format isn't supported"

// A value lasts until it's set again. It's none if it couldn't be read. `late` is about its own
// sample alone, and says how long after `at_us` a process's counters were read.
pub type Change =
  | began(pid: Pid, name: Text)
  | renamed(pid: Pid, name: Text)
  | set(pid: Pid, metric: Metric, value: Amount?)
  | ended(pid: Pid)
  | late(pid: Pid, by_us: Micros)

// `at_us` counts from the header's `started`. A tick that has no sample is a gap.
pub data Sample { at_us: Micros, changes: List<Change> = [] }

// `ended_us` is the end of the recording's last tick.
pub data Ending { ended_us: Micros }

pub Header is Json { is_saved = true }
pub Sample is Json { is_saved = true }
pub Ending is Json { is_saved = true }
