// Follows a job's processes as they come and go.
import ./procfs { Kernel, Listing, Reading, Stat }
import ./samples { Metric, Pid }
import ./snapshot { Entry, Snapshot }

// A member stays one until it ends, even if it's orphaned. `members` has each one's latest stat.
// `groups` has the IDs of the groups and sessions that members started and are still in, which may
// outlast their leaders. `outsiders` saves reading every other process on the machine in each
// sweep.
pub type Job {
  kernel: Kernel,
  recorder: Pid,
  members: Map<Pid, Stat>,
  groups: Set<Pid> = Set(),
  outsiders: Listing = Map(),
  sweeps: Int = 0,
}

// Each outsider is looked at again once in this many sweeps, in case it has moved to one of the
// job's groups.
const recheck_sweeps = 100

pub data NoSuchProcess { pid: Pid }
pub data OnlyAThread { id: Pid }

// The recorder is left out, even if the job started it, so that it doesn't wait for its own end.
pub fn Job.attach(roots: [Pid], recorder: Pid, kernel: Kernel) -> Job {
  // The job begins with just what was asked for, and each of those is a process in its own right.
  claim if succeeds {
    every pid: Pid { result.members.has(pid) == roots.has(pid) }
  }

  claim if succeeds {
    last procfs.list_processes returned listed and every pid in roots { listed.has(pid) }
  }

  processes = procfs.list_processes()
  var members = Map<Pid, Stat>()
  for pid in roots {
    :found(stat) = procfs.read_stat(pid) else fail NoSuchProcess { pid }
    if stat.has_exited() or pid == recorder { fail NoSuchProcess { pid } }

    // A thread has a folder too, which isn't listed, and shows its whole process over again.
    if not processes.has(pid) { fail OnlyAThread { id: pid } }
    members[pid] = stat
  }

  Job { kernel, recorder, members }
}

// The members whose group and session no member leads. If a worker of theirs is orphaned before
// it's seen, nothing in /proc ties it to the job.
pub fn Job.leaderless(self) -> List<Pid> {
  @members.filter((_, stat) => not stat.leaders().any(pid => @members.has(pid))).keys()
}

// It doesn't wait for zombies, since their parent may be waiting for the recorder.
pub fn Job.is_over(self) -> Bool { @members.all((_, stat) => stat.has_exited()) }

pub fn Job.sweep(edit self) -> Snapshot {
  var snapshot: Snapshot = Map()
  known = @members.keys()
  for pid in known { @visit(pid, edit snapshot) }

  // A member that has ended may have left workers in its group, unless another process has its ID.
  listed = procfs.list_processes()
  var leaders = Set.of(known).union(@groups)
  leaders.retain(pid => @members.has(pid) or not listed.has(pid))
  for pid in @adopt(listed, edit leaders) { @visit(pid, edit snapshot) }
  @groups = @groups_in_use().intersection(leaders)
  if @is_over() { Map() } else { snapshot }
}

fn Job.groups_in_use(self) -> Set<Pid> {
  var ids = Set<Pid>()
  for _, stat in @members { ids.extend(stat.leaders()) }
  ids
}

fn Job.visit(edit self, pid: Pid, edit snapshot: Snapshot) {
  previous = @members[pid]
  match procfs.visit(pid, previous.start_time, @kernel) {
    :seen(reading) => {
      snapshot[pid] = entry_of(reading, previous, @kernel)
      @members[pid] = reading.stat
    }
    :unreadable => snapshot[pid] = Entry { start_time: previous.start_time, name: previous.name }
    :gone => _ = @members.swap_remove(pid)
  }
}

fn entry_of(reading: Reading, previous: Stat, kernel: Kernel) -> Entry {
  // When a process reaps a child, the kernel adds all that the child read and wrote to the parent's
  // totals. That would look like a second burst, so those totals are left out of this one sample.
  has_reaped = reading.stat.reaped_faults != previous.reaped_faults
  var entry = Entry { start_time: reading.stat.start_time, name: reading.stat.name }
  for metric in Metric.all {
    if has_reaped and metric is :read | :written { continue }
    if reading.value(metric, kernel) is some(value) { entry.values[metric] = value }
  }

  entry
}

// Sorts the processes that are new into members and outsiders, and returns the new members.
fn Job.adopt(edit self, listed: Listing, edit leaders: Set<Pid>) -> List<Pid> {
  @sweeps += 1
  turn = @sweeps % recheck_sweeps
  @outsiders.retain(
    (pid, folder) => folder is not none
      and listed.get(pid) == some(folder)
      and pid % recheck_sweeps != turn
  )

  var newcomers = Map<Pid, Stat>(), adopted = List<Pid>()
  for pid, _ in listed {
    if pid == @recorder or @members.has(pid) or @outsiders.has(pid) { continue }
    if procfs.read_stat(pid) is :found(stat) { newcomers[pid] = stat }
  }

  // A child can be listed before its parent, once IDs have wrapped around.
  loop {
    joining = newcomers.filter((_, stat) => follows(stat, leaders))
    if joining.is_empty() { break }
    for pid, stat in joining {
      @members[pid] = stat
      leaders.add(pid)
      adopted.push(pid)
      newcomers.swap_remove(pid)
    }
  }

  for pid, _ in newcomers { @outsiders[pid] = listed[pid] }
  adopted
}

// The group and the session find a worker whose parent came and went between two sweeps.
fn follows(stat: Stat, leaders: Set<Pid>) -> Bool {
  [stat.parent, stat.group, stat.session].any(id => Pid.of(id) is some(pid) and leaders.has(pid))
}
