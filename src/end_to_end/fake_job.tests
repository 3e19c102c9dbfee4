// A job for `record` to follow, on the simulated machine's /proc.
import json
import server/scenarios { main_host, read_file, write_file }
import /src/fake_proc { FakeProcess, install_kernel }
import /src/main { with_tool }
import /src/samples { Sample }

// The job is process 7, which leads its own group.
pub fn with_job(scene: fn()) {
  with_tool(() => {
    main_host().run_function(() => {
      {
        install_kernel()
        FakeProcess { pid: 7, group: 7 }.install()
      } catch _ {
        panic("the disk works")
      }
    })

    scene()
  })
}

pub fn install(fake: FakeProcess) {
  main_host().run_function(() => fake.install() catch e { panic("{e}") })
}

pub fn set_state(state: Str) {
  write_file("/proc/7/stat", FakeProcess { pid: 7, group: 7, state }.stat())
}

// When each sample of the recording named new was taken, in seconds and whole tenths.
pub fn sample_times() -> Text {
  text = read_file("new") else panic("there's a recording")
  samples = text.lines()[1..].map(line => json.decode<Sample>(line)) catch e { panic("{e}") }
  samples.map(sample => "{sample.at_us / 1_000_000}.{sample.at_us / 100_000 % 10}").join(" ")
}
