// Follows a job's processes as they come and go.
import io
import ./procfs { Kernel, Listing, Reading, Stat }
import ./samples { Metric, Pid }
import ./snapshot { Entry, Snapshot }

// A member stays one until it ends, even if it's orphaned. A group or a session has the ID of the
// process that started it, and can outlast that process.
pub type Job {
  kernel: Kernel,
  recorder: Pid,

  // Each member's latest stat.
  members: Map<Pid, Stat>,

  // The groups and sessions that members started, and in which something may still be running.
  groups_and_sessions: Set<Pid> = Set(),

  // The machine's other processes, so that a sweep doesn't have to read them all again.
  outsiders: Map<Pid, Outsider> = Map(),

  // The sessions that the named processes were in at the start. A process can only move to a group
  // in its own session, so only an outsider in one of these can move to one of the job's groups.
  named_sessions: Set<Int>,

  sweeps: Int = 0,
}

data Outsider { folder: io.Stat?, session: Int }

// Each outsider is looked at again once in this many sweeps, in case it has moved to one of the
// job's groups.
const recheck_sweeps = 100

// If the machine hands out more IDs than this during a sweep, the sweep can't catch up with them.
const most_new_ids = 10_000

pub data NoSuchProcess { pid: Pid }
pub data OnlyAThread { id: Pid }

// The recorder is left out, even if the job started it, so that it doesn't wait for its own end.
pub fn Job.attach(roots: [Pid], recorder: Pid, kernel: Kernel) -> Job {
  // The job begins with just what was asked for, and each of those is a process in its own right.
  claim if succeeds {
    every pid: Pid { result.members.has(pid) == roots.has(pid) }
  }

  claim if succeeds {
    last procfs.list_processes returned listed and every pid in roots { listed.has(pid) }
  }

  processes = procfs.list_processes()
  var members = Map<Pid, Stat>()
  for pid in roots {
    :found(stat) = procfs.read_stat(pid) else fail NoSuchProcess { pid }
    if stat.has_exited() or pid == recorder { fail NoSuchProcess { pid } }

    // A thread has a folder too, which isn't listed, and shows its whole process over again.
    if not processes.has(pid) { fail OnlyAThread { id: pid } }
    members[pid] = stat
  }

  Job { kernel, recorder, members, named_sessions: Set.of(members.map((_, stat) => stat.session)) }
}

// The members whose group and session no member leads. If a worker of theirs is orphaned before
// it's seen, nothing in /proc ties it to the job.
pub fn Job.leaderless(self) -> List<Pid> {
  @members.filter((_, stat) => not stat.group_and_session().any(pid => @members.has(pid))).keys()
}

// It doesn't wait for zombies, since their parent may be waiting for the recorder.
pub fn Job.is_over(self) -> Bool { @have_members_exited() and @groups_and_sessions.is_empty() }

fn Job.have_members_exited(self) -> Bool { @members.all((_, stat) => stat.has_exited()) }

// `begun_at` is the time, by `procfs.clock_nanos`, that the snapshot stands for.
pub fn Job.sweep(edit self, begun_at: Int) -> Snapshot {
  @sweeps += 1
  newest_id = procfs.newest_id()
  known = @members.keys()
  var snapshot: Snapshot = Map()
  for pid in known { @visit(pid, begun_at, edit snapshot) }

  listed = procfs.list_processes()
  @forget_doubtful_outsiders(listed)
  var job_ids = @job_ids(known, listed)
  for pid in @adopt(listed, job_ids) {
    job_ids.add(pid)
    @visit(pid, begun_at, edit snapshot)
  }

  @groups_and_sessions = @still_occupied(job_ids, newest_id)

  // Only zombies are left, and no later sweep will see them go. Leaving them out ends them in the
  // recording, so that its last sample shows that the job had ended.
  if @is_over() { Map() } else { snapshot }
}

// The job's IDs are those that make a process a member if they're its parent's, its group's or its
// session's. They're the members' own, and those of members that have ended, which may have left
// workers behind, unless another process now has the ID. `known` has the last sweep's members.
fn Job.job_ids(self, known: [Pid], listed: Listing) -> Set<Pid> {
  var ids = Set.of(known).union(@groups_and_sessions)
  ids.retain(pid => @members.has(pid) or not listed.has(pid))
  ids
}

// An outsider that's forgotten is read again in this sweep, as a newcomer.
fn Job.forget_doubtful_outsiders(edit self, listed: Listing) {
  // A group that its members have left may still have an outsider that moved there.
  have_members_left = not @occupied_by_members().has_all(@groups_and_sessions)
  turn = @sweeps % recheck_sweeps
  @outsiders.retain((pid, outsider) => {
    is_same_process = outsider.folder is not none and listed.get(pid) == some(outsider.folder)
    may_have_moved =
      pid % recheck_sweeps == turn or (have_members_left and @named_sessions.has(outsider.session))
    is_same_process and not may_have_moved
  })
}

// Sorts the newcomers into members and outsiders, and returns the new members.
fn Job.adopt(edit self, listed: Listing, job_ids: Set<Pid>) -> List<Pid> {
  var newcomers = Map<Pid, Stat>(), adopted = List<Pid>()
  for pid, _ in listed {
    if pid == @recorder or @members.has(pid) or @outsiders.has(pid) { continue }
    if procfs.read_stat(pid) is :found(stat) { newcomers[pid] = stat }
  }

  // A child can be listed before its parent, once IDs have wrapped around.
  loop {
    joining = newcomers.filter((_, stat) => @is_tied_to_job(stat, job_ids))
    if joining.is_empty() { break }
    for pid, stat in joining {
      @members[pid] = stat
      adopted.push(pid)
      newcomers.swap_remove(pid)
    }
  }

  for pid, stat in newcomers {
    @outsiders[pid] = Outsider { folder: listed[pid], session: stat.session }
  }

  adopted
}

// The group and the session find a worker whose parent came and went between two sweeps. A member
// that has only just been adopted isn't in `job_ids` yet.
fn Job.is_tied_to_job(self, stat: Stat, job_ids: Set<Pid>) -> Bool {
  [stat.parent, stat.group, stat.session].any(
    id => Pid.of(id) is some(pid) and (job_ids.has(pid) or @members.has(pid))
  )
}

// The groups and sessions that have a running member, whoever started them.
fn Job.occupied_by_members(self) -> Set<Pid> {
  var occupied = Set<Pid>()
  for _, stat in @members {
    if not stat.has_exited() { occupied.extend(stat.group_and_session()) }
  }

  occupied
}

// Those of the job's IDs that are of a group or a session in which something may be running.
//
// A sweep can miss a job that's handing over, so before it ends the job or forgets an ID, it makes
// sure that nothing else is running there. If it can't, it keeps them all for the next sweep.
fn Job.still_occupied(self, job_ids: Set<Pid>, newest_id: Pid?) -> Set<Pid> {
  var occupied = @occupied_by_members()
  would_forget_id = job_ids.any(pid => not @members.has(pid) and not occupied.has(pid))
  if @have_members_exited() or would_forget_id {
    occupied.add_all(@occupied_by_missed(newest_id) else return job_ids)
  }

  occupied.intersection(job_ids)
}

// The groups and sessions of the running processes and threads that a sweep missed, or none if it
// can't be sure of having them all. `newest_id` is from just before that sweep.
//
// One that has ended by the time that it's read can only have left children with later IDs. So this
// reads each new ID in turn, until no more have been handed out. It begins with another listing,
// for the forks that had their IDs before the sweep, but didn't show until after it.
fn Job.occupied_by_missed(self, newest_id: Pid?) -> Set<Pid>? {
  listed = procfs.list_ids().filter(pid => not @members.has(pid) and not @outsiders.has(pid))
  var occupied = Set<Pid>()
  has_any_ended = @add_occupied_by(listed, edit occupied)

  // Without the newest ID, only a listing in which nothing had ended can be trusted.
  first = newest_id else return if has_any_ended { none } else { occupied }
  var done = first
  loop {
    latest = try procfs.newest_id()
    if latest == done { return occupied }
    if latest < done or latest - first > most_new_ids { return none }
    _ = @add_occupied_by(List.filled_by(latest - done, n => done + 1 + n), edit occupied)
    done = latest
  }
}

// Adds the group and the session of each of these processes that's running, and returns whether any
// of them had ended.
fn Job.add_occupied_by(self, pids: [Pid], edit occupied: Set<Pid>) -> Bool {
  var has_any_ended = false
  for pid in pids {
    if pid == @recorder { continue }
    match procfs.read_stat(pid) {
      :found(stat) if not stat.has_exited() => occupied.extend(stat.group_and_session())
      :found(_) | :gone => has_any_ended = true
      :unreadable => {}
    }
  }

  has_any_ended
}

fn Job.visit(edit self, pid: Pid, begun_at: Int, edit snapshot: Snapshot) {
  previous = @members[pid]
  match procfs.visit(pid, previous.start_time, @kernel) {
    :seen(reading) => {
      snapshot[pid] = entry_of(reading, previous, begun_at, @kernel)
      @members[pid] = reading.stat
    }
    :unreadable => snapshot[pid] = Entry { start_time: previous.start_time, name: previous.name }
    :gone => _ = @members.swap_remove(pid)
  }
}

fn entry_of(reading: Reading, previous: Stat, begun_at: Int, kernel: Kernel) -> Entry {
  // When a process reaps a child, the kernel adds all that the child read and wrote to the parent's
  // totals. That would look like a second burst, so those totals are left out of this one sample.
  has_reaped = reading.stat.reaped_faults != previous.reaped_faults
  var entry = Entry { start_time: reading.stat.start_time, name: reading.stat.name }
  if reading.read_at is some(nanos) { entry.late_us = (nanos - begun_at) / 1000 }
  for metric in Metric.all {
    if has_reaped and metric is :read | :written { continue }
    if reading.value(metric, kernel) is some(value) { entry.values[metric] = value }
  }

  entry
}
