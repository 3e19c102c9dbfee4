import json
import ./recording { Recording }
import ./samples { Header, Sample }

// With few values, the same process often lasts for several snapshots.
type Few = Int where 1 <= it <= 2
data Drawn { pid: Few, start_time: Few, name: Text, fds: Few?, cpu: Amount? }

fn snapshot_of(processes: [Drawn]) -> Snapshot {
  var snapshot: Snapshot = Map()
  for process in processes {
    var entry = Entry { start_time: process.start_time, name: process.name }
    if process.fds is some(fds) { entry.values[:fds] = fds }
    if process.cpu is some(cpu) { entry.values[:cpu] = cpu }
    snapshot[process.pid] = entry
  }

  snapshot
}

test "each snapshot reads back from the changes that were written" (moments: List<List<Drawn>>) {
  var recorded = Recording.new(Header { how_often: 1, started: Moment.epoch(), spacing_us: 1000 })
  var before: Snapshot = Map()
  for tick, processes in moments {
    after = snapshot_of(processes)
    line = json.encode(Sample { at_us: tick * 1000, changes: changes(before, after) })
    expect not line.contains("\n") and changes(after, after).is_empty()
    recorded.add(json.decode_strict<Sample>(line))

    living = recorded.processes.filter(process => recorded.possible_life(process).has(tick))
    expect living.size == after.size
    for process in living {
      entry = after[process.pid]
      expect process.name() == entry.name
      expect (process.first < tick) == (before.get(process.pid)?.start_time == entry.start_time)
      for metric in Metric.all {
        expect recorded.values(process, metric)[tick - process.first] == entry.values.get(metric)
      }
    }

    before = after
  }
}

test "a process's lateness is written only if it matters to a rate" {
  entry = Entry {
    start_time: 1,
    name: "a",
    values: Map.of_pairs([(Metric.cpu, 5), (Metric.fds, 5)]),
  }

  for (metric, late_us, is_written) in [
    (Metric.cpu, 1000, true),
    (Metric.cpu, 999, false),
    (Metric.fds, 1000, false),
  ] {
    var moved = Entry { ..entry, late_us }
    moved.values[metric] = 6
    found = changes(Map.of_pairs([(7, entry)]), Map.of_pairs([(7, moved)]))
    expect found.has(:late(7, late_us)) == is_written
  }
}
