// A fake /proc that changes while it's being read. It has two chains of processes, the job's and a
// stranger's, in which each step starts the next and then ends.
import io
import system { At }
import ./fake_proc { FakeProcess, remove_process }

// A fork is given its ID a little before /proc shows it, so `begins_fork` can come first.
pub type Action = begins_fork | hands_over | hands_over_unreaped
pub type Move = rest | job(Action) | stranger(Action)

data Chain { session: Int, running: Int, forking: Int? = none }

// It makes one of `moves` before each call that reads or lists, and one during a listing.
pub type Restless {
  moves: List<Move> = [],
  newest: Int,
  shows_newest: Bool = true,
  job: Chain,
  stranger: Chain = Chain { session: 20, running: 20 },
}

// IDs wrap around after this one.
const highest_id = 999

// The job's chain begins with its leader, which is process 10.
pub fn Restless.new(ids_left: Int) -> Restless {
  for pid in [10, 20] { FakeProcess { pid, group: pid, session: pid }.install() }
  var restless = Restless {
    newest: highest_id - ids_left - 1,
    job: Chain { session: 10, running: 10 },
  }

  _ = restless.next_id()
  restless
}

pub fn Restless.hide_newest(edit self) {
  @shows_newest = false
  io.remove("/proc/loadavg")
}

pub fn Restless.plan(edit self, moves: [Move]) { @moves = moves.reversed() }

pub fn Restless.running_step(self) -> Int { @job.running }

pub fn Restless.end_job(self) {
  FakeProcess { pid: @job.running, group: 10, session: 10, state: "Z" }.install()
}

fn Restless.next_id(edit self) -> Int {
  @newest = if @newest == highest_id { 300 } else { @newest + 1 }
  if @shows_newest { io.save("/proc/loadavg", "0.20 0.18 0.12 1/80 {@newest}\n") }
  @newest
}

fn Restless.advance(edit self, chain: Chain, action: Action) -> Chain {
  child = chain.forking else @next_id()
  if action is :begins_fork { return Chain { ..chain, forking: child } }
  step = FakeProcess { pid: chain.running, group: chain.session, session: chain.session }
  FakeProcess { ..step, pid: child }.install()
  if action is :hands_over {
    remove_process(step.pid)
  } else {
    FakeProcess { ..step, state: "Z" }.install()
  }

  Chain { session: chain.session, running: child }
}

fn Restless.move(edit self) {
  {
    match @moves.pop() else :rest {
      :rest => {}
      :job(action) => @job = @advance(@job, action)
      :stranger(action) => @stranger = @advance(@stranger, action)
    }
  } catch e {
    panic("{e}")
  }
}

pub Restless is Fs {
  fn read(edit self, at: At, max_bytes: Int) -> Fs.read {
    @move()
    Fs.read(at, max_bytes)
  }

  fn list(edit self, at: At) -> Fs.list {
    @move()
    Fs.list(at)
  }

  // An entry that goes before it's looked up is left out.
  fn list_with_stat(edit self, at: At) -> Fs.list_with_stat {
    @move()
    :ok(entries) = Fs.list_with_stat(at) else panic("the disk works")
    @move()
    :ok(names) = Fs.list(at) else panic("the disk works")
    :ok(entries.filter(entry => names.has(entry.name)))
  }

  forward begin, write, stat_path, prefetch, mkdir, mkdir_above, rename, remove
}
