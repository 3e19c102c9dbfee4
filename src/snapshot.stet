// The whole job at one moment, and what changed since the last.
import ./samples { Amount, Change, Metric, Micros, Pid }

// A metric that's missing from `values` couldn't be read. `late_us` is how long after the sweep
// began its counters were read.
pub data Entry {
  start_time: Int,
  name: Text,
  values: Map<Metric, Amount> = Map(),
  late_us: Micros = 0,
}

// A small job is read sooner than this, and it isn't worth a longer file to say how soon.
const least_lateness_us = 1000

pub type Snapshot = Map<Pid, Entry>

fn is_in(snapshot: Snapshot, pid: Pid, entry: Entry) -> Bool {
  snapshot.get(pid) is some(other) and other.start_time == entry.start_time
}

pub fn changes(before: Snapshot, after: Snapshot) -> List<Change> {
  var found = List<Change>()
  for pid, entry in before {
    if not is_in(after, pid, entry) { found.push(:ended(pid)) }
  }

  for pid, entry in after {
    earlier = if is_in(before, pid, entry) { before.get(pid) } else { none }
    match earlier {
      none => found.push(:began(pid, entry.name))
      some(known) => if known.name != entry.name { found.push(:renamed(pid, entry.name)) }
    }

    var has_counter_moved = false
    for metric in Metric.all {
      value = entry.values.get(metric)
      if value == earlier?.values.get(metric) { continue }
      found.push(:set(pid, metric, value))
      if metric.kind is :counter { has_counter_moved = true }
    }

    // Totals that haven't moved since the last sample were the same when this sweep began.
    if has_counter_moved and entry.late_us >= least_lateness_us {
      found.push(:late(pid, entry.late_us))
    }
  }

  found
}
