// A model of how processes come and go, which keeps a fake /proc up to date. It has only six IDs,
// so they're soon reused. It knows a process by when it was born, and not by its ID.
import ./fake_proc { FakeProcess, remove_process }

const ids: List<Int> = [2, 3, 4, 5, 6, 7]

// Chooses one of the living processes or of the free IDs, counting round them.
pub type Pick = Int where 0 <= it <= 5

// What a new process does first.
pub type Start = stays | leads_group | leads_session

pub type Step =
  | fork(parent: Pick, id: Pick, Start)
  | fork_orphan(grandparent: Pick, id: Pick)  // as `(worker &)` does, too quickly to be seen
  | fork_outsider(id: Pick, Start)
  | exit(Pick)

data Identity { pid: Int, born: Int }
data Task { own: Identity, parent: Identity, group: Identity, session: Identity }

const first = Identity { pid: 1, born: 0 }
const init = Task { own: first, parent: first, group: first, session: first }

// `job` has every process that has ever been found to be one of the job's.
pub type Machine { living: Map<Int, Task> = Map(), births: Int = 0, job: Set<Identity> = Set() }

// The job is process 2, and outsiders have all the other IDs but one.
pub fn Machine.new(start: Start) -> Machine {
  var machine = Machine { living: Map() }
  machine.fork(init, 0, start)
  machine.job.add(machine.living[2].own)
  for _ in 0..4 { machine.fork(init, 0, :stays) }
  machine
}

pub fn Machine.apply(edit self, step: Step) {
  match step {
    :fork(parent, id, start) => @fork(@chosen(parent), id, start)
    :fork_orphan(grandparent, id) => @fork(Task { ..@chosen(grandparent), own: first }, id, :stays)
    :fork_outsider(id, start) => @fork(init, id, start)
    :exit(pick) => @exit(@chosen(pick).own.pid)
  }
}

// The job's processes are there twice, so that they're the busier.
fn Machine.chosen(self, pick: Pick) -> Task {
  tasks = @living.values().filter(task => @job.has(task.own)) + @living.values()
  if tasks.is_empty() { init } else { tasks[pick % tasks.size] }
}

// An ID isn't free while a group or a session has it.
fn Machine.fork(edit self, parent: Task, id: Pick, start: Start) {
  used = @living.values().flat_map(task => [task.own.pid, task.group.pid, task.session.pid])
  free = ids.filter(pid => not used.has(pid))
  if free.is_empty() { return }
  pid = free[id % free.size]
  @births += 1
  own = Identity { pid, born: @births }
  task = Task {
    own,
    parent: parent.own,
    group: if start is :stays { parent.group } else { own },
    session: if start is :leads_session { own } else { parent.session },
  }

  task.install()
  @living[pid] = task
}

fn Machine.exit(edit self, pid: Int) {
  ended = @living.swap_remove(pid) else return
  remove_process(pid)
  for _, edit task in @living {
    if task.parent != ended.own { continue }
    task.parent = first
    task.install()
  }
}

fn Task.install(self) {
  FakeProcess {
    pid: @own.pid,
    parent: @parent.pid,
    group: @group.pid,
    session: @session.pid,
    start_time: @own.born,
  }.install()
}

// The IDs that a sweep should find now. Whatever a member has started is the job's.
pub fn Machine.sweep(edit self) -> List<Int> {
  for _ in 0..@living.size {
    for _, task in @living {
      if [task.parent, task.group, task.session].any(id => @job.has(id)) { @job.add(task.own) }
    }
  }

  @living.keys().filter(pid => @job.has(@living[pid].own)).sorted()
}
