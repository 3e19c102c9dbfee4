// The whole job at one moment, and what changed since the last.
import ./samples { Amount, Change, Metric, Pid }

// A metric that's missing from `values` couldn't be read.
pub data Entry { start_time: Int, name: Text, values: Map<Metric, Amount> = Map() }

pub type Snapshot = Map<Pid, Entry>

fn is_in(snapshot: Snapshot, pid: Pid, entry: Entry) -> Bool {
  snapshot.get(pid) is some(other) and other.start_time == entry.start_time
}

pub fn changes(before: Snapshot, after: Snapshot) -> List<Change> {
  var found = List<Change>()
  for pid, entry in before {
    if not is_in(after, pid, entry) { found.push(:ended(pid)) }
  }

  for pid, entry in after {
    earlier = if is_in(before, pid, entry) { before.get(pid) } else { none }
    match earlier {
      none => found.push(:began(pid, entry.name))
      some(known) => if known.name != entry.name { found.push(:renamed(pid, entry.name)) }
    }

    for metric in Metric.all {
      value = entry.values.get(metric)
      if value != earlier?.values.get(metric) { found.push(:set(pid, metric, value)) }
    }
  }

  found
}
