import system { FakeDisk }
import unix
import ./fake_proc { FakeProcess, install_kernel, remove_process }
import ./machine { Machine, Start, Step }
import ./restless { Move, Restless }

with Fs, Disk, FileInfo, FileControl = FakeDisk.new(), Process = unix.FakeProcess.new()

// The job is process 10, the recorder is its child 11, and 20 is somebody else's.
fn attached() -> Job {
  install_kernel()
  FakeProcess { pid: 10, group: 10 }.install()
  FakeProcess { pid: 11, parent: 10 }.install()
  FakeProcess { pid: 20 }.install()
  var job = Job.attach([10], 11, procfs.read_kernel())
  expect job.pids() == [10]
  job
}

fn Job.pids(edit self) -> List<Pid> { @sweep(0).keys().sorted() }

test "descendants join at once in any order, and stay when they're orphaned" {
  var job = attached()
  FakeProcess { pid: 3, parent: 30 }.install()
  FakeProcess { pid: 30, parent: 10 }.install()
  FakeProcess { pid: 31, parent: 20 }.install()
  expect job.pids() == [3, 10, 30]

  remove_process(10)
  remove_process(30)
  FakeProcess { pid: 3 }.install()
  expect job.pids() == [3] and not job.is_over()

  FakeProcess { pid: 3, state: "Z" }.install()
  expect job.pids().is_empty() and job.is_over()
}

test "a worker that was orphaned before it was seen is found by its group" {
  var job = attached()
  remove_process(10)
  FakeProcess { pid: 40, group: 10 }.install()
  expect job.pids() == [40]
}

test "the group still finds one long after its leader has ended" {
  var job = attached()
  FakeProcess { pid: 30, parent: 10, group: 10 }.install()
  expect job.pids() == [10, 30]
  remove_process(10)
  for _ in 0..3 { expect job.pids() == [30] }
  FakeProcess { pid: 40, group: 10 }.install()
  expect job.pids() == [30, 40]
}

test "one that has a group of its own is found by its session" {
  var job = attached()
  FakeProcess { pid: 40, group: 40, session: 10 }.install()
  expect job.pids() == [10, 40]
}

test "the job goes on while a member has a thread that's working" {
  var job = attached()
  FakeProcess { pid: 10, state: "Z", threads: 2 }.install()
  expect job.pids() == [10] and not job.is_over()
}

test "a stranger with a member's old ID doesn't join, and nor do its children" {
  var job = attached()
  FakeProcess { pid: 10, start_time: 900 }.install()
  FakeProcess { pid: 40, parent: 10 }.install()
  expect job.pids().is_empty()
}

test "a child with an outsider's old ID joins at once, even if folders can't be looked up" {
  var job = attached()
  if each(false, true) {
    for _ in 0..2 { Fs.list_with_stat.answer_next(:failed(:denied)) }
  }

  expect job.pids() == [10]
  remove_process(20)
  FakeProcess { pid: 20, parent: 10, start_time: 900 }.install()
  expect job.pids() == [10, 20]
}

test "an outsider that moves to the job's group is found in the end" {
  var job = attached()
  Fs.files["/proc/20/stat"] = FakeProcess { pid: 20, group: 10 }.stat().into_bytes()
  for _ in 1..recheck_sweeps { _ = job.sweep(0) }
  expect job.pids() == [10, 20]
}

test "a member that can't be read hasn't ended" {
  var job = attached()
  Fs.denied = ["/proc/10/stat"]
  expect job.sweep(0)[10].values.is_empty() and not job.is_over()
}

test "what a reaped child wrote doesn't appear as a step in its parent's counter" {
  var job = attached()
  FakeProcess { pid: 10, reaped_faults: 70, written: 5000 }.install()
  values = job.sweep(0)[10].values
  expect values.get(:read) is none and values.get(:written) is none and values.has(:cpu)
  expect job.sweep(0)[10].values.get(:written) == 5000
}

test "there has to be a process to attach to" {
  _ = attached()
  expect Job.attach([10, 99], 11, procfs.read_kernel()) fails NoSuchProcess { pid: 99 }
  expect Job.attach([11], 11, procfs.read_kernel()) fails NoSuchProcess { pid: 11 }
  FakeProcess { pid: 20, state: "Z" }.install()
  expect Job.attach([20], 11, procfs.read_kernel()) fails NoSuchProcess { pid: 20 }
}

// It takes four steps for a stranger to get a leader's ID, start a group, fork and end. If all that
// fell between two sweeps, nothing in /proc would tell its child from one of the job's.
test "each sweep has all of the job and nothing else, however IDs are reused" (
  start: Start,
  rounds: [[Step; 3]; 8],
) {
  install_kernel()
  var modeled = Machine.new(start)
  var job = Job.attach([2], 99, procfs.read_kernel())
  expect job.pids() == [2]
  for steps in rounds {
    for step in steps { modeled.apply(step) }
    expect job.pids() == modeled.sweep()
    if job.is_over() { return }
  }
}

type IdsLeft = Int where 0 <= it <= 40

// The job may have a second named process, 12, which ends while the chain is still going.
test "a job goes on until its last step ends, whatever happens in the middle of a sweep" (
  moves: [[Move; 16]; 5],
  ids_left: IdsLeft,
  has_second: Bool,
) {
  install_kernel()
  var proc = Restless.new(ids_left)
  FakeProcess { pid: 12 }.install()
  var job = Job.attach(if has_second { [10, 12] } else { [10] }, 99, procfs.read_kernel())
  for round in 0..4 {
    if round == 2 { remove_process(12) }
    proc.plan(moves[round])
    with Fs = edit proc { _ = job.sweep(0) }
    expect not job.is_over()
  }

  found = job.pids()
  expect found.has(proc.running_step())
  for pid in found {
    expect procfs.read_stat(pid) is :found(stat) and stat.session == 10
  }

  // The stranger's chain can delay the end by one sweep, in which the IDs wrap around.
  proc.end_job()
  for _ in 0..2 {
    proc.plan(moves[4].filter(move => move is not :job(_)))
    with Fs = edit proc { _ = job.sweep(0) }
    if job.is_over() { break }
  }

  expect job.is_over()
}

test "an outsider that has moved to the job's group keeps the job going" {
  var job = attached()
  Fs.files["/proc/20/stat"] = FakeProcess { pid: 20, group: 10 }.stat().into_bytes()
  remove_process(10)
  expect job.pids() == [20] and not job.is_over()
}

test "a handover isn't taken for the end where the newest ID is hidden" (moves: [[Move; 16]; 4]) {
  install_kernel()
  var proc = Restless.new(40)
  proc.hide_newest()
  var job = Job.attach([10], 99, procfs.read_kernel())
  for planned in moves {
    proc.plan(planned)
    with Fs = edit proc { _ = job.sweep(0) }
    expect not job.is_over()
  }

  proc.end_job()
  expect job.pids().is_empty() and job.is_over()
}
