// What's left of the file, however `record` ends.
import server/scenarios { main_host, read_file, run_command, set_disk_fault, start_command, wait }
import /src/fake_proc { FakeProcess }
import /src/main { night, refused }
import ./fake_job { install, sample_times, with_job }

test "a sweep that's interrupted isn't recorded as a fact about the job" with scenarios {
  with_job(() => {
    process = start_command("record 7 -o new --every 1s")
    wait(1500ms)

    // A member is read at the start of a sweep, and a new child at its end.
    install(FakeProcess { pid: 8, parent: 7 })
    set_disk_fault(:stalled("/proc/{each(7, 8)}/io"))
    wait(600ms)
    process.signal(:int)
    set_disk_fault(:ok)
    expect process.wait_for_exit(1m) == 0
    listing = run_command("episodes new rules").stdout
    expect not listing.contains("couldn't be read")

    // There was still time to sample that tick, so it wasn't lost.
    expect listing.contains("It has no gaps.")
  })
}

test "whatever stops the recorder, what it has recorded can be used" with scenarios {
  with_job(() => {
    process = start_command("record 7 -o new --every 1s")
    wait(2500ms)
    match each("interrupt", "terminate", "kill", "full disk") {
      "interrupt" => {
        process.signal(:int)
        expect process.wait_for_exit(1s) == 0
      }
      "terminate" => {
        process.signal(:term)
        expect process.wait_for_exit(1s) == 0
      }
      "kill" => {
        process.signal(:kill)
        expect process.wait_for_exit(1s) == 137
      }
      else => {
        set_disk_fault(:full)
        expect process.wait_for_exit(1s) == 3
      }
    }

    expect run_command("episodes new rules").stdout
      .starts_with("Recorded 1 process every 1s for 3s,")
  })
}

test "a recording that has ended survives a power cut" with scenarios {
  with_job(() => {
    process = start_command("record 7 -o new --every 1s --for 3s")
    if each(false, true) {
      wait(2500ms)
      process.signal(:int)
    }

    expect process.wait_for_exit(1m) == 0
    main_host().edit_disk(disk => disk.restart(0))
    expect sample_times() == "0.0 1.0 2.0"
  })
}

test "a recording that a full disk ended survives a power cut too" with scenarios {
  with_job(() => {
    process = start_command("record 7 -o new --every 1s")
    wait(2500ms)
    set_disk_fault(:full)
    expect process.wait_for_exit(1s) == 3
    main_host().edit_disk(disk => disk.restart(0))
    expect read_file("new") != "" and sample_times() == "0.0 1.0 2.0"
  })
}

test "of two recorders with one file, the second is refused" with scenarios {
  with_job(() => {
    processes = [0, 1].map(_ => start_command("record 7 -o new --every 1s --for 3s"))
    expect Set.of(processes.map(process => process.wait_for_exit(1m) else -1)) == Set.of([0, 2])
    expect run_command("episodes new rules").stdout
      .starts_with("Recorded 1 process every 1s for 3s,")
  })
}

test "a recording that's refused leaves the files as they were" with scenarios {
  with_job(() => {
    expect run_command("record 7 -o night --for 1s") == refused("\"night\": it already exists")
    expect run_command("record 8 -o new")
      == refused("there's no running process with the ID 8 that can be recorded")
    expect run_command("record 7 -o new --every 999us --for 1s").exit_code == 2
    expect run_command("record 7 -o new --for 0s").exit_code == 2
    expect read_file("night") == night and read_file("new") is none
  })
}
