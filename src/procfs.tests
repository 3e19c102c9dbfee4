import sim
import system { FakeDisk }
import unix
import ./fake_proc { FakeProcess, install_kernel }
import ./rules { Rule }

with Fs, Disk, FileInfo, FileControl = FakeDisk.new(), Process = unix.FakeProcess.new()

test "a name can't pass for other fields" {
  name = each("sort", "a) T 9 (b", "two\nlines", "")
  expect parse_stat(FakeProcess { pid: 7, parent: 3, group: 2, name }.stat()) == Stat {
    name,
    state: 'S',
    parent: 3,
    group: 2,
    session: 1,
    reaped_faults: 0,
    major_faults: 6,
    cpu_ticks: 25,
    threads: 1,
    start_time: 500,
    resident_pages: 35,
  }

  expect parse_stat("7 (sort) S 1 1") is none
}

test "a real kernel's line is read" {
  line = "2128 (lead) Z 2112 2112 1433 0 -1 4227084 51331 0 1 0 0 5 0 0 20 0 2 0 17067 0 0"
    + " 18446744073709551615 0 0 0 0 0 0 0 6 0 0 0 0 17 3 0 0 0 0 0 0 0 0 0 0 0 0 0\n"
  expect parse_stat(line) == Stat {
    name: "lead",
    state: 'Z',
    parent: 2112,
    group: 2112,
    session: 1433,
    reaped_faults: 0,
    major_faults: 1,
    cpu_ticks: 5,
    threads: 2,
    start_time: 17067,
    resident_pages: 0,
  }
}

// Each program's name is drawn as two parts, so that it's often longer than the kernel keeps.
test "a rule names a process just if the kernel would show the same name for both" (
  stem: Text,
  endings: [Text; 2],
) {
  names = endings.map(ending => "nightly-{stem}{ending}")
  kept = names.map(name => copy name.bytes.first_items(15))
  (before, some(after)) = FakeProcess { pid: 7, name: "" }.stat().cut(')') else panic("it has one")
  shown = kept.map(name => parse_stat(concat([before, name, ")", after]))?.name else "unreadable")
  rule = Rule { name: "a", metric: :fds, test: :look(:level(:above, 1)), process: names[0] }
  expect rule.covers([shown[0]])
  expect rule.covers([shown[1]]) == (shown[0] == shown[1])
}

fn values_of(pid: Pid) -> List<Amount?> {
  :seen(reading) = visit(pid, 500, read_kernel()) else panic("the process is there")
  Metric.all.map(metric => reading.value(metric, read_kernel()))
}

test "each metric is read in the machine's units" {
  install_kernel()
  FakeProcess { pid: 7, written: 12 }.install()
  for fd in 0..3 { io.save("/proc/7/fd/{fd}", "") }
  expect list_processes().keys() == [7]
  expect values_of(7) == [83, 3, 1, 35 * 16384, 250_000, 6, 3980, 12]
}

test "what's denied is unknown, and not zero" {
  install_kernel()
  FakeProcess { pid: 7 }.install()
  Fs.denied = ["/proc/7/fd", "/proc/7/io"]
  expect values_of(7) == [83, none, 1, 35 * 16384, 250_000, 6, none, none]
  Fs.denied = ["/proc/7/stat"]
  expect visit(7, 500, read_kernel()) is :unreadable
}

test "a process is gone if its ID is free or has been reused" {
  install_kernel()
  FakeProcess { pid: 7, start_time: 900 }.install()
  expect visit(7, 500, read_kernel()) is :gone and visit(8, 500, read_kernel()) is :gone
}

test "descriptors that can't be counted by their folder's size are unknown too" {
  FakeProcess { pid: 7 }.install()
  Fs.denied = ["/proc/7/fd"]
  kernel = Kernel { page_bytes: 4096, ticks_per_second: 100, counts_descriptors: true }
  expect count_descriptors("/proc/{each(7, 8)}", kernel) is none
}

test "a zombie has no descriptors, even if its folder is denied" {
  install_kernel()
  FakeProcess { pid: 7, state: "Z" }.install()
  Fs.denied = ["/proc/7/fd"]
  expect values_of(7)[..2] == [90, 0]
}

test "a process whose stat makes no sense hasn't ended" {
  FakeProcess { pid: 7 }.install()
  io.save("/proc/7/stat", each("", "7 (worker) S 1"))
  expect read_stat(7) is :unreadable
}

test "what only a living thread can show is unknown if none can be read" {
  install_kernel()
  FakeProcess { pid: 7, state: "Z", threads: 2 }.install()
  FakeProcess { pid: 8 }.install_as_thread_of(7)
  Fs.denied = [each("/proc/7/task", "/proc/7/task/8/stat")]
  expect values_of(7)[..5] == [none, none, 2, none, 250_000]
}

table ThreadState | letter: Str {
  running         | "R"
  disk_wait       | "D"
  stopped         | "T"
  ended           | "Z"
}

type Threads = List<ThreadState> where 1 <= it.size <= 4
type Few = Int where 0 <= it <= 5

test "a process has its descriptors and its memory for as long as any of its threads lives" (
  threads: Threads,
  fds: Few,
  pages: Few,
) {
  install_kernel()
  living = threads.filter(state => state is not :ended)
  count = if threads[0] is :ended { living.size + 1 } else { living.size }
  for at, state in threads {
    // A thread lets go of both as it ends. The process's own folder is its first thread's.
    var thread = FakeProcess { pid: 11 + at, state: state.letter, threads: count, pages: 0 }
    if state is not :ended { thread = FakeProcess { ..thread, fds, pages } }
    if at == 0 { thread.install() }
    if at == 0 or state is not :ended { thread.install_as_thread_of(11) }
  }

  expected: List<Amount?> = match living.first() {
    some(first) => [first.letter[0], fds, count, pages * 16384]
    none => [90, 0, 1, 0]
  }

  expect values_of(11)[..4] == expected
}

// Each call takes this long.
type SlowFs { delay: Duration }

SlowFs is Fs {
  fn read(self, at: system.At, max_bytes: Int) -> Fs.read {
    _ = Timer.sleep(@delay)
    Fs.read(at, max_bytes)
  }

  forward begin,
    write,
    list,
    list_with_stat,
    stat_path,
    prefetch,
    mkdir,
    mkdir_above,
    rename,
    remove
}

test "counters that are always slow to read are kept, unless it's too unclear when they were read" {
  sim.set_max_delay(0ms)
  install_kernel()
  FakeProcess { pid: 7 }.install()
  with Fs = SlowFs { delay: 2ms } {
    expect values_of(7)[3..] == [35 * 16384, 250_000, 6, 3980, 0]
  }

  with Fs = SlowFs { delay: 3ms } {
    expect values_of(7)[3..] == [35 * 16384, none, none, none, none]
  }
}
