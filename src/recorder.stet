// Sweeps the job once in each tick, and writes what it finds.
import io
import json
import tasks
import unix
import ./job { Job }
import ./procfs { clock_nanos }
import ./samples { Ending, Header, Micros, Sample, Spacing }
import ./snapshot { Snapshot }

// A sweep has to begin and end in the first half of one tick. A later one would stand for a moment
// that it didn't see, or be so near the next that the rate between them was noise.
fn is_punctual(begun: Micros, finished: Micros, spacing: Spacing) -> Bool {
  claim if result { begun / spacing == finished / spacing }

  begun / spacing == finished / spacing and finished % spacing <= spacing / 2
}

// How many ticks it's too late to sample, of those that begin before the limit.
fn overdue_ticks(now: Micros, spacing: Spacing, limit: Duration) -> Int {
  claim every tick: Size {
    (tick < result) == (tick * spacing + spacing / 2 < now and tick * spacing < limit.micros())
  }

  min((now - spacing / 2).ceil_div(spacing), limit.micros().ceil_div(spacing))
}

fn micros_since(origin: Int) -> Micros {
  claim last Process.read_clock(:since_boot) returned nanos and result == (nanos - origin) / 1000

  (clock_nanos() - origin) / 1000
}

// Makes a sweep that begins now, and returns what it found unless it ran late.
fn sweep_in_time(edit job: Job, origin: Int, begun: Micros, spacing: Spacing) -> Snapshot? {
  claim if succeeds and result is some(found) {
    last Job.sweep returned swept and identical(swept, found)
  }

  // Its processes' lateness counts from the time that its sample will have.
  claim before Job.sweep(_, begun_at) { begun_at == origin + begun * 1000 }

  // The clock is read again once the sweep is over, and it still shows the same tick.
  claim after Job.sweep returned _ { micros_since called }
  claim if succeeds and result is not none {
    last micros_since(origin) returned finished and finished / spacing == begun / spacing
  }

  // A sweep that ends in the first half of its tick is never dropped.
  claim if succeeds and result is none {
    last micros_since(origin) returned finished
      and not (0 <= finished - begun / spacing * spacing <= spacing / 2)
  }

  swept = job.sweep(origin + begun * 1000)
  if is_punctual(begun, micros_since(origin), spacing) { swept } else { none }
}

// How many ticks have passed, and how many of them have a sample. The sample that says that the job
// has ended has no process in it.
pub data Tally { ticks: Int = 0, samples: Int = 0, has_seen_job: Bool = false }

pub fn Tally.is_patchy(self) -> Bool { @samples * 10 < @ticks * 9 }

// An operator shouldn't have to wait for the morning to learn that the spacing is too fine.
const ticks_before_warning = 50

fn write_header(file: io.File, spacing: Spacing) {
  header = Header { how_often: samples.version, started: Clock.now(), spacing_us: spacing }
  file.add(json.encode(header) + "\n")
}

fn write_sample(file: io.File, at_us: Micros, before: Snapshot, after: Snapshot) {
  claim before json.encode<Sample>(sample) { sample.at_us == at_us }

  file.add(json.encode(Sample { at_us, changes: snapshot.changes(before, after) }) + "\n")
}

fn write_ending(file: io.File, ended_us: Micros) {
  claim before json.encode<Ending>(ending) { ending.ended_us == ended_us }

  line = json.encode(Ending { ended_us }) + "\n"
  as_cleanup(() => file.add(line))
}

// Records until the job ends, the limit is reached or the task is canceled.
fn record_samples(edit job: Job, file: io.File, spacing: Spacing, limit: Duration) -> Tally {
  // A sweep's time is what the clock showed just before it began.
  claim before sweep_in_time(_, since, begun, tick_us) {
    last micros_since(since) returned begun and tick_us == spacing
  }

  // A sample is what a sweep found within one tick, and it's filed under that sweep's time.
  claim before write_sample(_, at_us, _, sample) {
    last sweep_in_time(begun: at_us) returned some(found) and identical(found, sample)
  }

  // No tick gets two samples, and each sample's changes are from the last one that was written.
  claim before write_sample(_, at_us, _, _) {
    every write_sample(_, earlier, _, _) returned _ { earlier / spacing < at_us / spacing }
  }

  claim before write_sample(_, _, base, _) {
    (write_sample never called and base.is_empty())
      or (last write_sample(_, _, _, previous) returned _ and identical(previous, base))
  }

  // The tally has every tick that was overdue when the recorder stopped, and the file lasts as
  // long.
  claim if succeeds {
    last micros_since returned stopped and overdue_ticks(stopped, spacing, limit) <= result.ticks
  }

  claim if succeeds and result.ticks > 0 {
    (last write_ending(_, ended_us) returned _ and ended_us == result.ticks * spacing)
      or (write_ending never called
        and last write_sample(_, at_us, _, _) returned _
        and at_us / spacing == result.ticks - 1)
  }

  origin = clock_nanos()
  write_header(file, spacing)

  var tally = Tally {}, written: Snapshot = Map(), ticks_written = 0, has_warned = false
  loop {
    invariant every write_sample(_, earlier, _, _) returned _ { earlier / spacing < tally.ticks }
    invariant (write_sample never called and written.is_empty())
      or (last write_sample(_, _, _, previous) returned _ and identical(previous, written))
    invariant ticks_written <= tally.ticks
    invariant ticks_written == 0
      or (last write_sample(_, at_us, _, _) returned _ and at_us / spacing == ticks_written - 1)

    begun = micros_since(origin)
    if begun * 1us >= limit { break }
    if begun / spacing >= tally.ticks {
      timely = sweep_in_time(edit job, origin, begun, spacing) catch e {
        if tasks.is_canceled() { break } else { fail e }
      }

      // A cancel makes reads fail, and that mustn't be recorded as a fact about the job.
      if tasks.is_canceled() { break }
      tally.ticks = begun / spacing + 1
      if take timely is some(swept) {
        write_sample(file, begun, written, swept)
        if not swept.is_empty() { tally.has_seen_job = true }
        written = swept
        ticks_written = tally.ticks
        tally.samples += 1
      }

      if job.is_over() { break }
      if not has_warned and tally.ticks >= ticks_before_warning and tally.is_patchy() {
        Log.line(
          "how-often: only {tally.samples} of {tally.ticks} ticks so far were sampled in time"
        )
        has_warned = true
      }
    }

    wait = min(tally.ticks * spacing * 1us, limit) - micros_since(origin) * 1us
    if Timer.sleep(max(wait, 0s)) is not :woke { break }
  }

  tally.ticks = max(tally.ticks, overdue_ticks(micros_since(origin), spacing, limit))
  if ticks_written < tally.ticks { write_ending(file, tally.ticks * spacing) }
  tally
}

pub fn record(edit job: Job, file: io.File, spacing: Spacing, limit: Duration) -> Tally {
  claim never uses io.File.add except [write_header, write_sample, write_ending]
  claim never uses write_sample except [record_samples]
  claim never uses write_ending except [record_samples]

  // However the recording ends, a sync follows all that was written. Success means that it worked.
  claim after io.File.add returned _ { io.File.sync called }
  claim if succeeds {
    after io.File.add returned _ { io.File.sync returned _ }
  }

  // The first sweep reads every process on the machine, so it's made before the clock starts.
  _ = job.sweep(clock_nanos())
  tally = record_samples(edit job, file, spacing, limit) catch e {
    as_cleanup(() => file.sync()) catch unsynced {
      Log.line("how-often: the recording may not survive a power cut: {unsynced}")
    }

    fail e
  }

  as_cleanup(() => file.sync())
  tally
}
