// Reads processes from Linux's /proc.
import io
import unix
import ./samples { Amount, Metric, Pid }

// What /proc/PID/stat says, in the kernel's own units. `start_time` tells apart two processes that
// have had the same ID.
pub data Stat {
  name: Text,
  state: u8,
  parent: Amount,
  group: Int,
  session: Int,
  reaped_faults: Amount,
  major_faults: Amount,
  cpu_ticks: Amount,
  threads: Amount,
  start_time: Amount,
  resident_pages: Amount,
}

// A process's stat has its first thread's state, so its others may still be working.
fn Stat.has_thread_ended(self) -> Bool { @state is 'Z' | 'X' }

pub fn Stat.has_exited(self) -> Bool { @has_thread_ended() and @threads <= 1 }

// Each of the two has the ID of the process that started it.
pub fn Stat.group_and_session(self) -> List<Pid> { [@group, @session].filter_map(id => Pid.of(id)) }

// A process chooses its own name, which may have spaces, parentheses and any other bytes.
fn parse_stat(line: [u8]) -> Stat? {
  (start, rest) = line.cut_last(')')
  name = try start.cut('(').1
  fields = (try rest).words().list()
  Stat {
    name: name.utf8_lossy(),
    state: try (try fields.first()).first(),
    parent: try stat_field(fields, 4),
    group: try (try fields.get(2)).to_int(),  // These two are -1 while a process is being removed.
    session: try (try fields.get(3)).to_int(),
    reaped_faults: try stat_field(fields, 11),
    major_faults: try stat_field(fields, 12),
    cpu_ticks: try (try stat_field(fields, 14)).checked_add(try stat_field(fields, 15)),
    threads: try stat_field(fields, 20),
    start_time: try stat_field(fields, 22),
    resident_pages: try stat_field(fields, 24),
  }
}

// `number` is the field's in proc(5), where the first after the name is 3.
fn stat_field(fields: [[u8]], number: Int) -> Amount? { parse_amount(try fields.get(number - 3)) }

fn parse_amount(digits: [u8]) -> Amount? { Amount.of(try digits.parse_digits(10)) }

fn io_field(text: [u8], label: Str) -> Amount? {
  for line in text.split('\n') {
    if line.strip_prefix(label) is some(value) { return parse_amount(value.trim()) }
  }

  none
}

type Unit = Int where 1 <= it

// Since Linux 6.2, the size of a process's fd folder is its count of descriptors. That's worth
// using, since listing a huge spike could take so long that it fell in a gap.
pub data Kernel { page_bytes: Unit, ticks_per_second: Unit, counts_descriptors: Bool }

// The keys AT_PAGESZ and AT_CLKTCK in a process's auxiliary vector, which is pairs of 64-bit words.
const page_size_key = 6
const clock_tick_key = 17

fn auxiliary_value(vector: [u8], key: Int) -> Unit? {
  for pair in vector.chunks(16) {
    if pair.le64(0) is some(found) and found == key { return Unit.of(try Int.of(try pair.le64(8))) }
  }

  none
}

pub fn read_kernel() -> Kernel {
  path: Path = "/proc/self/auxv"
  vector = io.read(path)
  own_folder = io.stat("/proc/self/fd")
  Kernel {
    page_bytes: auxiliary_value(vector, page_size_key) else fail io.error(path, :unsupported),
    ticks_per_second: auxiliary_value(vector, clock_tick_key)
      else fail io.error(path, :unsupported),
    counts_descriptors: own_folder is some(folder)
      and 0 < folder.size <= io.list_names("/proc/self/fd").size,
  }
}

// Each process, with its folder's stat. A process that takes over an ID gets a new folder, so an
// equal stat shows that it's still the same one, for far less than it costs to read the process.
pub type Listing = Map<Pid, io.Stat?>

pub fn list_processes() -> Listing {
  // A security policy may forbid looking up some of the entries, and one is enough to fail `list`.
  entries = io.list("/proc") catch _ { return Map.of(list_ids(), pid => (pid, none)) }

  Map.of_pairs(entries.filter_map(entry => (try pid_named(entry.name), some(entry.stat))))
}

pub fn list_ids() -> List<Pid> { io.list_names("/proc").filter_map(pid_named) }

fn pid_named(name: Str) -> Pid? { Pid.of(try name.parse_digits(10)) }

// The last ID that the kernel gave to a process or a thread. It hands them out in order, until they
// wrap around. Some containers hide it.
pub fn newest_id() -> Pid? {
  line = io.read("/proc/loadavg") catch _ { return none }
  Pid.of(try (try line.words().last()).parse_digits(10))
}

pub type Lookup = found(Stat) | gone | unreadable

pub fn read_stat(pid: Pid) -> Lookup {
  line = io.read("/proc/{pid}/stat") catch _ {
    return if is_gone(pid) { :gone } else { :unreadable }
  }

  if parse_stat(line) is some(stat) { :found(stat) } else { :unreadable }
}

// A process that ends during a read gives an error other than :missing, so this asks again.
fn is_gone(pid: Pid) -> Bool {
  (io.stat("/proc/{pid}") is none) catch _ { false }
}

// `task` is the folder of a process, or of one of its threads.
fn count_descriptors(task: Path, kernel: Kernel) -> Amount? {
  folder: Path = "{task}/fd"
  if not kernel.counts_descriptors {
    return io.list_names(folder).size catch _ { none }
  }

  stat = io.stat(folder) catch _ { none }
  Amount.of((try stat).size)
}

// What the kernel shows of a process through one of its threads. A thread that has ended is a
// zombie with no descriptors and no memory, whatever the rest of its process holds.
pub data View { state: u8, fds: Amount?, resident_pages: Amount }

fn view_of(stat: Stat, fds: Amount?) -> View {
  View { state: stat.state, fds, resident_pages: stat.resident_pages }
}

fn view_through_living_thread(pid: Pid, kernel: Kernel) -> View? {
  threads = io.list_names("/proc/{pid}/task") catch _ { return none }
  for thread in threads {
    task: Path = "/proc/{pid}/task/{thread}"
    fds = count_descriptors(task, kernel)
    line = io.read("{task}/stat") catch _ { continue }
    if parse_stat(line) is some(stat) and not stat.has_thread_ended() { return view_of(stat, fds) }
  }

  none
}

// This clock keeps going while the machine is suspended, so that shows as a gap.
pub fn clock_nanos() -> Int { Process.read_clock(:since_boot) }

// A process's io and stat, and the clock just after they were read, if that's known closely enough.
data Totals { traffic: List<u8>, lookup: Lookup, read_at: Int? }

const most_tries = 5

// A read that was interrupted could have been made at any time in between, so it's made again. Each
// try may take a millisecond more than the last, since thousands of threads are slow to add up.
fn read_totals(pid: Pid) -> Totals {
  var tries = 0
  loop {
    tries += 1
    before = clock_nanos()
    traffic = io.read("/proc/{pid}/io") catch _ { [] }
    lookup = read_stat(pid)
    after = clock_nanos()
    if after - before <= tries * 1_000_000 { return Totals { traffic, lookup, read_at: after } }
    if tries == most_tries { return Totals { traffic, lookup, read_at: none } }
  }
}

// What's none couldn't be read, usually because the process is another user's.
pub data Reading { stat: Stat, view: View?, read: Amount?, written: Amount?, read_at: Int? }

pub type Visit = seen(Reading) | gone | unreadable

// Reads the process that started at this time. Its stat comes after its other files, to show that
// they weren't those of a newer process with the same ID.
pub fn visit(pid: Pid, start_time: Int, kernel: Kernel) -> Visit {
  fds = count_descriptors("/proc/{pid}", kernel)
  Totals { traffic, lookup, read_at } = read_totals(pid)
  match take lookup {
    :found(stat) if stat.start_time == start_time => :seen(Reading {
      view: if stat.has_exited() {
        view_of(stat, fds: 0)
      } else if stat.has_thread_ended() {
        view_through_living_thread(pid, kernel)
      } else {
        view_of(stat, fds)
      },
      read: io_field(traffic, "rchar:"),
      written: io_field(traffic, "wchar:"),
      read_at,
      stat,
    })
    :found(_) | :gone => :gone
    :unreadable => :unreadable
  }
}

pub fn Reading.value(self, metric: Metric, kernel: Kernel) -> Amount? {
  // A total would give a false rate without the time at which it was read.
  if metric.kind is :counter and @read_at is none { return none }
  match metric {
    :state => Int((try @view).state)
    :fds => (try @view).fds
    :threads => @stat.threads
    :memory => try (try @view).resident_pages.checked_mul(kernel.page_bytes)
    :cpu => try @stat.cpu_ticks.mul_div(1_000_000, kernel.ticks_per_second, :down)
    :faults => @stat.major_faults
    :read => @read
    :written => @written
  }
}
