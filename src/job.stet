// Follows a job's processes as they come and go.
import io
import ./procfs { Kernel, Listing, Reading, Stat }
import ./samples { Metric, Pid }
import ./snapshot { Entry, Snapshot }

// A member stays one until it ends, even if it's orphaned. `members` has each one's latest stat.
// `groups` has the IDs of the groups and sessions that members started and in which something may
// still be running. Those can outlast their leaders. `outsiders` saves reading every other process
// on the machine in each sweep.
pub type Job {
  kernel: Kernel,
  recorder: Pid,
  members: Map<Pid, Stat>,
  named_sessions: Set<Int>,
  groups: Set<Pid> = Set(),
  outsiders: Map<Pid, Outsider> = Map(),
  sweeps: Int = 0,
}

// It can only move to one of the job's groups if it's in a named process's session.
data Outsider { folder: io.Stat?, session: Int }

// Each outsider is looked at again once in this many sweeps, in case it has moved to one of the
// job's groups.
const recheck_sweeps = 100

// If the machine hands out more IDs than this during a sweep, the sweep can't catch up with them.
const most_new_ids = 10_000

pub data NoSuchProcess { pid: Pid }
pub data OnlyAThread { id: Pid }

// The recorder is left out, even if the job started it, so that it doesn't wait for its own end.
pub fn Job.attach(roots: [Pid], recorder: Pid, kernel: Kernel) -> Job {
  // The job begins with just what was asked for, and each of those is a process in its own right.
  claim if succeeds {
    every pid: Pid { result.members.has(pid) == roots.has(pid) }
  }

  claim if succeeds {
    last procfs.list_processes returned listed and every pid in roots { listed.has(pid) }
  }

  processes = procfs.list_processes()
  var members = Map<Pid, Stat>()
  for pid in roots {
    :found(stat) = procfs.read_stat(pid) else fail NoSuchProcess { pid }
    if stat.has_exited() or pid == recorder { fail NoSuchProcess { pid } }

    // A thread has a folder too, which isn't listed, and shows its whole process over again.
    if not processes.has(pid) { fail OnlyAThread { id: pid } }
    members[pid] = stat
  }

  Job { kernel, recorder, members, named_sessions: Set.of(members.map((_, stat) => stat.session)) }
}

// The members whose group and session no member leads. If a worker of theirs is orphaned before
// it's seen, nothing in /proc ties it to the job.
pub fn Job.leaderless(self) -> List<Pid> {
  @members.filter((_, stat) => not stat.leaders().any(pid => @members.has(pid))).keys()
}

// It doesn't wait for zombies, since their parent may be waiting for the recorder.
pub fn Job.is_over(self) -> Bool { @have_members_exited() and @groups.is_empty() }

fn Job.have_members_exited(self) -> Bool { @members.all((_, stat) => stat.has_exited()) }

// `begun_at` is the time, by `procfs.clock_nanos`, that the snapshot stands for.
pub fn Job.sweep(edit self, begun_at: Int) -> Snapshot {
  newest = procfs.newest_id()
  var snapshot: Snapshot = Map()
  known = @members.keys()
  for pid in known { @visit(pid, begun_at, edit snapshot) }

  // A group that its members have left may still have an outsider that moved there.
  if not @groups_in_use().has_all(@groups) {
    @outsiders.retain((_, outsider) => not @named_sessions.has(outsider.session))
  }

  // A member that has ended may have left workers in its group, unless another process has its ID.
  listed = procfs.list_processes()
  var leaders = Set.of(known).union(@groups)
  leaders.retain(pid => @members.has(pid) or not listed.has(pid))
  for pid in @adopt(listed, edit leaders) { @visit(pid, begun_at, edit snapshot) }
  @groups = @groups_to_keep(leaders, newest)
  if @is_over() { Map() } else { snapshot }
}

fn Job.groups_in_use(self) -> Set<Pid> {
  var ids = Set<Pid>()
  for _, stat in @members {
    if not stat.has_exited() { ids.extend(stat.leaders()) }
  }

  ids
}

// A sweep can miss a job that's handing over, so before it ends the job or forgets an ID, it makes
// sure that nothing else is running there. If it can't, the next sweep tries again.
fn Job.groups_to_keep(self, leaders: Set<Pid>, newest: Pid?) -> Set<Pid> {
  var in_use = @groups_in_use()
  if @have_members_exited() or leaders.any(pid => not @members.has(pid) and not in_use.has(pid)) {
    missed = @find_missed(newest) else return leaders
    for stat in missed { in_use.extend(stat.leaders()) }
  }

  in_use.intersection(leaders)
}

// The running processes and threads that a sweep missed, or none if it can't be sure of having
// them all. `newest` is from just before that sweep.
//
// One that has ended by the time that it's read can only have left children with later IDs. So this
// reads each new ID in turn, until no more have been handed out. It begins with another listing,
// for the forks that had their IDs before the sweep, but didn't show until after it.
fn Job.find_missed(self, newest: Pid?) -> List<Stat>? {
  listed = procfs.list_ids().filter(pid => not @members.has(pid) and not @outsiders.has(pid))
  var running = List<Stat>()
  has_any_ended = @read_running(listed, edit running)

  // Without the newest ID, only a listing in which nothing had ended can be trusted.
  first = newest else return if has_any_ended { none } else { running }
  var done = first
  loop {
    latest = try procfs.newest_id()
    if latest == done { return running }
    if latest < done or latest - first > most_new_ids { return none }
    _ = @read_running(List.filled_by(latest - done, n => done + 1 + n), edit running)
    done = latest
  }
}

// Adds those of these processes that are running, and returns whether any of them had ended.
fn Job.read_running(self, ids: [Pid], edit running: List<Stat>) -> Bool {
  var has_any_ended = false
  for pid in ids {
    if pid == @recorder { continue }
    match take procfs.read_stat(pid) {
      :found(stat) if not stat.has_exited() => running.push(stat)
      :found(_) | :gone => has_any_ended = true
      :unreadable => {}
    }
  }

  has_any_ended
}

fn Job.visit(edit self, pid: Pid, begun_at: Int, edit snapshot: Snapshot) {
  previous = @members[pid]
  match procfs.visit(pid, previous.start_time, @kernel) {
    :seen(reading) => {
      snapshot[pid] = entry_of(reading, previous, begun_at, @kernel)
      @members[pid] = reading.stat
    }
    :unreadable => snapshot[pid] = Entry { start_time: previous.start_time, name: previous.name }
    :gone => _ = @members.swap_remove(pid)
  }
}

fn entry_of(reading: Reading, previous: Stat, begun_at: Int, kernel: Kernel) -> Entry {
  // When a process reaps a child, the kernel adds all that the child read and wrote to the parent's
  // totals. That would look like a second burst, so those totals are left out of this one sample.
  has_reaped = reading.stat.reaped_faults != previous.reaped_faults
  var entry = Entry { start_time: reading.stat.start_time, name: reading.stat.name }
  if reading.read_at is some(nanos) { entry.late_us = (nanos - begun_at) / 1000 }
  for metric in Metric.all {
    if has_reaped and metric is :read | :written { continue }
    if reading.value(metric, kernel) is some(value) { entry.values[metric] = value }
  }

  entry
}

// Sorts the processes that are new into members and outsiders, and returns the new members.
fn Job.adopt(edit self, listed: Listing, edit leaders: Set<Pid>) -> List<Pid> {
  @sweeps += 1
  turn = @sweeps % recheck_sweeps
  @outsiders.retain(
    (pid, outsider) => outsider.folder is not none
      and listed.get(pid) == some(outsider.folder)
      and pid % recheck_sweeps != turn
  )

  var newcomers = Map<Pid, Stat>(), adopted = List<Pid>()
  for pid, _ in listed {
    if pid == @recorder or @members.has(pid) or @outsiders.has(pid) { continue }
    if procfs.read_stat(pid) is :found(stat) { newcomers[pid] = stat }
  }

  // A child can be listed before its parent, once IDs have wrapped around.
  loop {
    joining = newcomers.filter((_, stat) => follows(stat, leaders))
    if joining.is_empty() { break }
    for pid, stat in joining {
      @members[pid] = stat
      leaders.add(pid)
      adopted.push(pid)
      newcomers.swap_remove(pid)
    }
  }

  for pid, stat in newcomers {
    @outsiders[pid] = Outsider { folder: listed[pid], session: stat.session }
  }

  adopted
}

// The group and the session find a worker whose parent came and went between two sweeps.
fn follows(stat: Stat, leaders: Set<Pid>) -> Bool {
  [stat.parent, stat.group, stat.session].any(id => Pid.of(id) is some(pid) and leaders.has(pid))
}
