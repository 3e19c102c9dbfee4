// Which processes `record` follows, and when it takes the job to have ended.
import server/scenarios { read_file, run_command, set_disk_fault, start_command, wait, write_file }
import /src/fake_proc { FakeProcess }
import /src/main { refused }
import ./fake_job { install, set_state, with_job }

fn orphan_warning(pid: Int) -> Text {
  "how-often: no named process leads process {pid}'s group or session, so a worker that it starts"
    + " as `(worker &)` can be missed. Start the job with setsid.\n"
}

// /proc shows 0 for a leader that's outside the recorder's container.
table Leader | pid: Int {
  unseen     | 0
  script     | 5
  seven      | 7
  eight      | 8
  nine       | 9
}

data Placement { group: Leader, session: Leader }

type Named = Int where 7 <= it <= 9

test "a job that was started without setsid gets a warning before it's sampled" with scenarios {
  with_job(() => {
    install(FakeProcess { pid: 8, group: 5, session: 4 })
    set_disk_fault(:stalled("/proc/8/io"))
    process = start_command("record 8 -o new --every 1s --for 3s")
    wait(500ms)
    expect process.stderr() == orphan_warning(8) and read_file("new") == ""
    set_disk_fault(:ok)
    expect process.wait_for_exit(1m) == 0
    expect process.stderr() == orphan_warning(8) + "how-often: recorded 3 of 3 ticks\n"
    expect run_command("record 8 -o new") == refused("\"new\": it already exists")
  })
}

test "a named process's orphan is recorded, or else there's one warning that it can be missed" (
  placements: [Placement; 3],
  named: [Named; 3],
) with scenarios {
  set_time_limit(120s)
  fakes = List.filled_by(3, at => FakeProcess {
    pid: 7 + at,
    group: placements[at].group.pid,
    session: placements[at].session.pid,
  })

  with_job(() => {
    for fake in fakes { install(fake) }
    process = start_command("record {named[0]} {named[1]} {named[2]} -o new --every 1s --for 2s")
    wait(100ms)
    for fake in fakes {
      install(FakeProcess { ..fake, pid: fake.pid + 10, name: "of{fake.pid}" })
    }

    expect process.wait_for_exit(1m) == 0

    recorded = read_file("new") else panic("there's a recording")
    var warnings = ""
    for pid in Set.of(named) {
      fake = fakes[pid - 7]
      expect recorded.contains("of{pid}") or process.stderr().contains(orphan_warning(pid))
      if not named.any(other => other == fake.group or other == fake.session) {
        warnings += orphan_warning(pid)
      }
    }

    expect process.stderr() == warnings + "how-often: recorded 2 of 2 ticks\n"
  })
}

test "a stop is recorded, and the recording ends with the job" with scenarios {
  with_job(() => {
    process = start_command("record 7 -o new --every 1s")
    wait(2500ms)
    set_state("T")
    wait(3s)
    set_state("S")
    wait(2s)
    set_state("Z")
    expect process.wait_for_exit(1m) == 0
    expect process.stderr() == "how-often: recorded 9 of 9 ticks\n"
    listing = run_command("episodes new rules").stdout
    expect listing.contains("It has no gaps.") and listing.contains("stuck: 1 episode\n")
    expect listing.ends_with("  3s\n")
  })
}

test "a job that hands over while /proc is being read hasn't ended" with scenarios {
  with_job(() => {
    process = start_command("record 7 -o new --every 1s")
    wait(1500ms)
    install(FakeProcess { pid: 8, group: 7 })
    set_state("Z")

    // Process 8 is listed, but starts 9 and ends before it's read.
    set_disk_fault(:stalled("/proc/8/stat"))
    wait(600ms)
    install(FakeProcess { pid: 9, group: 7, state: "T" })
    write_file("/proc/8/stat", FakeProcess { pid: 8, group: 7, state: "Z" }.stat())
    set_disk_fault(:ok)
    wait(2400ms)
    write_file("/proc/9/stat", FakeProcess { pid: 9, group: 7, state: "Z" }.stat())
    expect process.wait_for_exit(1s) == 0
    expect process.stderr() == "how-often: recorded 6 of 6 ticks\n"
    expect run_command("episodes new rules").stdout.contains("stuck: 1 episode\n")
  })
}

test "a recording that never saw the job isn't a success" with scenarios {
  with_job(() => {
    set_disk_fault(:stalled("/proc/7/io"))
    process = start_command("record 7 -o new --every 1s")
    wait(1s)
    set_state("Z")
    set_disk_fault(:ok)
    expect process.wait_for_exit(1m) == 1
  })
}
