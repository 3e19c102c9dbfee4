// Puts a /proc on a test's disk.
import io

pub data FakeProcess {
  pid: Int,
  parent: Int = 1,
  group: Int = 1,
  session: Int = 1,
  name: Text = "worker",
  state: Text = "S",
  threads: Int = 1,
  start_time: Int = 500,
  reaped_faults: Int = 0,
  user_ticks: Int = 20,
  written: Int = 0,
  pages: Int = 35,
  fds: Int = 0,
}

pub fn FakeProcess.stat(self) -> Text {
  "{@pid} ({@name}) {@state} {@parent} {@group} {@session} 0 -1 4194304 84 {@reaped_faults} 6 0"
    + " {@user_ticks} 5 0 0 20 0 {@threads} 0 {@start_time} 475136 {@pages} 18446744073709551615 0\n"
}

pub fn FakeProcess.traffic(self) -> Text {
  "rchar: 3980\nwchar: {@written}\nread_bytes: 1\nwrite_bytes: 2\n"
}

pub fn FakeProcess.install(self) { @install_at("/proc/{@pid}") }

// A thread's folder has the same files as a process's, and `pid` is then the thread's own ID.
pub fn FakeProcess.install_as_thread_of(self, pid: Int) { @install_at("/proc/{pid}/task/{@pid}") }

fn FakeProcess.install_at(self, folder: Path) {
  io.make_folders("{folder}/fd")
  for fd in 0..@fds { io.save("{folder}/fd/{fd}", "") }
  io.save("{folder}/io", @traffic())
  io.save("{folder}/stat", @stat())
}

pub fn remove_process(pid: Int) { io.remove_tree("/proc/{pid}") }

// Pages have 16 KiB here, and there are 100 clock ticks in a second.
pub fn install_kernel() {
  var vector = List<u8>()
  for word in [33, 6, 6, 16384, 17, 100, 0, 0] { vector.put_le64(u64(word)) }
  io.make_folders("/proc/self/fd")
  io.save("/proc/self/auxv", vector)
}
