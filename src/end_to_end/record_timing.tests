// What `record` makes of a sweep that's held up: gaps, and the times of samples and reads.
import time
import server/scenarios { main_host, run_command, set_disk_fault, start_command, wait, write_file }
import /src/fake_proc { FakeProcess }
import ./fake_job { install, sample_times, set_state, with_job }
import ./tables { rows_under }

// What happens to the recorder from 0.7s into one second until 0.7s into the next. That has all of
// one tick's first half, so the tick is lost unless the recorder is free.
type Hindrance = free | paused | stalled

type Hindrances = List<Hindrance> where it.size <= 6

type Stop = limit | signal | job_ends

// Where a sweep is held up: before it reaches the spinner, in reading it, or after that.
table Snag        | path: Str {
  earlier_process | "/proc/7/stat"
  descriptors     | "/proc/8/fd"
  traffic         | "/proc/8/io"
  stat            | "/proc/8/stat"
  later_process   | "/proc/9/io"
}

type Twentieths = Int where 0 <= it <= 7

// Process 8 uses one whole core, and writes 100 KB a second. Its totals go up every 10ms.
fn spin(edit spinner: FakeProcess, length: Duration) {
  for _ in 0..length / 10ms {
    wait(10ms)
    spinner.user_ticks += 1
    spinner.written += 1000
    main_host().edit_disk(disk => {
      disk.write_file("/proc/8/stat", spinner.stat())
      disk.write_file("/proc/8/io", spinner.traffic())
    })
  }
}

test "a recorder that's held up leaves a gap, and drops a sweep that's late in its tick"
    with scenarios {
  with_job(() => {
    process = start_command("record 7 -o new --every 1s --for 20s")
    wait(2500ms)
    main_host().pause(4200ms)
    expect process.wait_for_exit(1m) == 0
    expect process.stderr()
      .starts_with("how-often: recorded 16 of 20 ticks\nhow-often: over a tenth")
    expect run_command("episodes new rules").stdout.contains("It has 1 gap: 4s in all")
  })
}

test "ticks that are lost at the end of a recording are a gap" with scenarios {
  with_job(() => {
    process = start_command("record 7 -o new --for 3s")
    wait(990ms)
    main_host().pause(3s)
    expect process.wait_for_exit(1m) == 0
    expect process.stderr()
      .starts_with("how-often: recorded 10 of 30 ticks\nhow-often: over a tenth")
    report = run_command("{each("episodes", "replay")} new rules").stdout
    expect report.starts_with("Recorded 1 process every 100ms for 3s,")
    expect report.contains("It has 1 gap: 2s in all, and 2s at the longest.")
  })
}

test "however a recording ends, it lasts until then, and its gaps are just the ticks that it lost" (
  hindrances: Hindrances,
  stop: Stop,
) with scenarios {
  set_time_limit(120s)
  with_job(() => {
    limit = if stop is :limit { "--for {hindrances.size + 1}s" } else { "" }
    process = start_command("record 7 -o new --every 1s {limit}")
    wait(700ms)
    for at, hindrance in hindrances {
      if hindrance is :paused { main_host().pause(1s) }
      if hindrance is :stalled { set_disk_fault(:stalled("/proc/7/io"), optional: true) }
      wait(900ms)
      if stop is :job_ends and at == hindrances.size - 1 { set_state("Z") }
      wait(100ms)
      set_disk_fault(:ok)
    }

    if stop is :signal { process.signal(:int) }
    if stop is :job_ends { set_state("Z") }
    expect process.wait_for_exit(1m) == 0

    // A recorder that's free only learns at the next tick that the job has ended.
    var is_lost = [false] + hindrances.map(hindrance => hindrance is not :free)
    if stop is :job_ends and is_lost.last() == false { is_lost.push(false) }
    gaps = is_lost.split_where(lost => not lost).map(run => run.size).filter(size => size > 0)
    expect process.stderr()
      .starts_with("how-often: recorded {is_lost.size - gaps.sum()} of {is_lost.size} tick")
    lines = run_command("episodes new rules").stdout.lines().map(line => copy line)
    expect lines[0].starts_with("Recorded 1 process every 1s for {is_lost.size}s,")
    expect lines[1] == match gaps.max() {
      none => "It has no gaps."
      some(longest) => "It has {gaps.size.with_noun("gap", "gaps")}: {gaps.sum()}s in all, and {longest}s at the longest."
    }
  })
}

test "a recorder that falls behind says so once, while it's still running" with scenarios {
  with_job(() => {
    process = start_command("record 7 -o new --every 1s")
    wait(500ms)
    main_host().pause(59700ms)
    wait(65s)
    expect process.stderr() == "how-often: only 2 of 61 ticks so far were sampled in time\n"
    process.signal(:int)
    expect process.wait_for_exit(1s) == 0
  })
}

test "a sweep that begins on time is dropped if it ends late, in its own tick or a later one"
    with scenarios {
  with_job(() => {
    // The sweep that begins at 2s stalls. The fake disk takes a little while to notice that a stall
    // has ended.
    (ends, sampled) = each(
      (2200ms, "0.0 1.0 2.0 3.0 4.0 5.0"),
      (2600ms, "0.0 1.0 3.0 4.0 5.0"),
      (3200ms, "0.0 1.0 3.2 4.0 5.0"),
      (4200ms, "0.0 1.0 4.2 5.0"),
    )
    process = start_command("record 7 -o new --every 1s --for 6s")
    wait(1500ms)
    set_disk_fault(:stalled("/proc/7/io"))
    wait(ends - 1500ms)
    set_disk_fault(:ok)
    expect process.wait_for_exit(1m) == 0
    expect sample_times() == sampled
  })
}

test "a change that a dropped sweep saw is in the next sample, at that sample's time"
    with scenarios {
  with_job(() => {
    launched = Clock.now()
    process = start_command("record 7 -o new --every 1s --for 5s")
    wait(1500ms)
    set_state("T")
    set_disk_fault(:stalled("/proc/7/io"))
    wait(1100ms)
    set_disk_fault(:ok)
    expect process.wait_for_exit(1m) == 0
    [row] = rows_under("Rule", run_command("episodes new rules").stdout).first_items(1)
      else panic("there's a stop")
    [_, _, _, first_seen, length] = row.words().list() else panic("a row has five cells")
    expect length == "2s+"
    expect time.parse(first_seen) is some(seen) and 3s <= seen - launched < 3100ms
  })
}

test "a thread that one sweep is slow to reach doesn't use more than a core" with scenarios {
  with_job(() => {
    var spinner = FakeProcess { pid: 8, parent: 7, name: "loop" }
    install(spinner)
    process = start_command("record 7 -o new --every 1s --for 4s")
    spin(edit spinner, 1800ms)
    set_disk_fault(:stalled("/proc/7/io"))
    spin(edit spinner, 500ms)
    set_disk_fault(:ok)
    spin(edit spinner, 1s)
    expect process.wait_for_exit(1m) == 0
    write_file("rules", "over: cpu > 100%\nbusy: cpu > 20%\n")
    listing = run_command("episodes new rules").stdout
    expect listing.contains("It has no gaps.")
    expect listing.contains("over: 0 episodes") and listing.contains("busy: 1 episode")
  })
}

test "a steady load is judged by its real rate, wherever sweeps are held up" (
  delays: [(Snag, Twentieths); 4],
) with scenarios {
  set_time_limit(120s)
  with_job(() => {
    var spinner = FakeProcess { pid: 8, parent: 7, name: "loop" }
    install(spinner)
    install(FakeProcess { pid: 9, parent: 7 })
    process = start_command("record 7 -o new --every 1s --for 5s")
    spin(edit spinner, 900ms)
    for (snag, twentieths) in delays {
      set_disk_fault(:stalled(snag.path), optional: true)
      spin(edit spinner, 100ms + twentieths * 50ms)
      set_disk_fault(:ok)
      spin(edit spinner, 900ms - twentieths * 50ms)
    }

    expect process.wait_for_exit(1m) == 0
    for (episodes, definitions) in [
      (0, ["cpu > 100%", "cpu < 100%", "written > 105000/s", "written < 95000/s"]),
      (1, ["cpu > 95%", "cpu < 105%", "written > 95000/s", "written < 105000/s"]),
    ] {
      var text = ""
      for at, definition in definitions {
        text += "r{at}: {definition} in loop\nw{at}: {definition} over 2s in loop\n"
      }

      write_file("rules", text)
      listing = run_command("episodes new rules").stdout
      expect listing.contains("It has no gaps.") and listing.count(": {episodes} episode") == 8
      expect not listing.contains("couldn't be read")
    }
  })
}
