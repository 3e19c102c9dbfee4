// The command line, and the files that it names.
import cli
import io
import sockets
import system
import time
import unix
import ./advice
import ./episodes
import ./job { Job }
import ./procfs
import ./recorder
import ./recording { Recording }
import ./replay
import ./report
import ./rules { Rule }
import ./samples { Pid, Spacing }
import ./schedule { Period, Schedule, Trials }

// Records a job's processes in fine detail, then replays slower sampling schedules to show which
// short events each one would miss.
type Command =
  | record(pids: Pids, RecordOptions)  // record these processes and their descendants
  | episodes(recording: cli.File, rules: cli.File)  // list the episodes that the rules define
  | replay(recording: cli.File, rules: cli.File, ReplayOptions)  // compare slower schedules

type Pids = List<Pid> where it.size > 0

data RecordOptions {
  out: cli.File,            // the recording, which mustn't exist yet
  every: Duration = 100ms,  // the time between samples
  limit: Duration?,         // stop after this long, if the job hasn't ended
} where (limit else forever) > 0s, "--for has to be longer than 0s"

data ReplayOptions {
  // the percentage of each rule's episodes to catch from the worst start
  target: advice.Target = 95,
  periods: List<Duration>,  // a period to try, in place of the usual ones
  now: Duration?,  // today's fixed period, to show what it misses and what would be cured
  jitter: advice.JitterPercent = 50,  // the longest random delay, as a percentage of the period
  seed: Int = 1,  // chooses the random delays
  all_misses: Bool,  // list what every schedule misses, and not just the recommended one
}

Command is cli.Cli

RecordOptions is cli.Cli {
  out as "-o --out", every as "--every SPACING", limit as "--for"
}

ReplayOptions is cli.Cli {
  target as "--target PERCENT",
  periods as "--every PERIOD",
  now as "--now PERIOD",
  jitter as "--jitter PERCENT"
}

// The job is only watched, and the only file that's ever changed is one that didn't exist before.
claim never uses programs
claim never uses files except [files.read, io.create_new, io.File.add, io.File.sync, io.sync_parent]

const jitter_trials = 200

// The exit codes.
const succeeded: u8 = 0
const no_result: u8 = 1
const bad_input: u8 = 2
const output_lost: u8 = 3

data Failure { exit_code: u8, message: Text }

fn refusal(message: Str) -> Failure { Failure { exit_code: bad_input, message } }

fn note(message: Str) { Log.line("how-often: {system.unquoted_line(message)}") }

fn load_rules(file: cli.File) -> List<Rule> {
  text = io.read_text(file.path()) catch e { fail refusal("{e}") }
  defined = rules.parse(text) catch e {
    fail refusal("{file.text()}, line {e.line}: {e.mistake.message}")
  }

  if defined.is_empty() { fail refusal("{file.text()} has no rules") }
  defined
}

// A recorder that was killed, or is still running, may have written only part of its last line.
fn next_whole_line(edit reader: io.Reader) -> List<u8>? {
  start = reader.position()
  line = try reader.read_until('\n')
  if reader.position() > start + line.size { return line }
  note("the recording's last line is incomplete, and was left out")
  none
}

fn load_recording(file: cli.File) -> Recording {
  var reader = io.reader(file.path()) catch e { fail refusal("{e}") }
  recording.parse(() => next_whole_line(edit reader)) catch e {
    fail match e {
      recording.Unreadable(damage) => refusal("{file.text()}, line {damage.line}: {damage.reason}")
      io.Error(cause) => refusal("{cause}")
    }
  }
}

fn print(text: Str) {
  claim if succeeds { io.printed() == text }

  io.with_stdout(add => add(text)) catch e {
    fail Failure { exit_code: output_lost, message: "the output is incomplete: {e}" }
  }
}

fn attach(pids: [Pid]) -> Job {
  kernel = procfs.read_kernel() catch e { fail refusal("{e}") }
  Job.attach(pids, Process.pid(), kernel) catch e {
    fail match e {
      job.NoSuchProcess(missing) =>
        refusal("there's no running process with the ID {missing.pid} that can be recorded")
      job.OnlyAThread(thread) => refusal("{thread.id} is a thread, so give its process's ID")
      io.Error(cause) => refusal("{cause}")
    }
  }
}

fn record_job(pids: [Pid], options: RecordOptions) -> u8 {
  spacing =
    Spacing.of(options.every.micros()) else fail refusal("--every has to be from 1ms to 35 years")
  var followed = attach(pids)
  file = io.create_new(options.out.path(), replacing: none) catch e { fail refusal("{e}") }

  // Without this, a power cut could lose the file's name, and the whole night with it.
  io.sync_parent(options.out.path()) catch e {
    note("the recording may not survive a power cut: {e}")
  }

  // Until the first sweep, the members are just the named processes.
  for pid in followed.leaderless() {
    note(
      "no named process leads process {pid}'s group or session, so a worker that it starts"
        + " as `(worker &)` can be missed. Start the job with setsid."
    )
  }

  // A signal is the usual way to end the recording of a job that keeps running, so it isn't an
  // error.
  (tally, _) = sockets.until_signal([:int, :term, :hup], 5s, () => {
    recorder.record(edit followed, file, spacing, options.limit else forever)
  }) catch e {
    fail Failure { exit_code: output_lost, message: "the recording stopped early: {e}" }
  }

  note("recorded {tally.samples.with_commas()} of {tally.ticks.with_noun("tick", "ticks")}")
  if tally.is_patchy() {
    note("over a tenth of the recording is gaps, so try a longer --every")
  }

  if tally.has_seen_job { return succeeded }
  note("none of the job's processes was sampled")
  no_result
}

fn list_episodes(recording_file: cli.File, rules_file: cli.File) -> u8 {
  defined = load_rules(rules_file)
  recorded = load_recording(recording_file)
  print(report.episode_list(recorded, defined.map(rule => episodes.find(recorded, rule))))
  succeeded
}

fn period_from(option: Str, recorded: Recording, every: Duration) -> Period {
  advice.period_of(recorded, every) catch problem {
    fail refusal("{option} {time.format_duration(every)} {problem.message}")
  }
}

fn periods_to_try(recorded: Recording, asked: [Duration]) -> List<Period> {
  if asked.is_empty() { return advice.default_periods(recorded) }
  asked.map(every => period_from("--every", recorded, every))
}

fn compare_schedules(recording_file: cli.File, rules_file: cli.File, options: ReplayOptions) -> u8 {
  // The report is about the files that were named, and has every rule and every schedule.
  claim before report.Study.text(study, _) {
    (last load_recording(recording_file) returned loaded and identical(study.recording, loaded))
      and (last load_rules(rules_file) returned all_rules
        and study.findings == all_rules.map(rule => episodes.find(study.recording, rule)))
      and (last advice.schedules returned tried
        and study.replays.map(replayed => replayed.schedule) == tried)
  }

  // Its scores are true, and it recommends the cheapest that meets the operators' own target.
  claim before report.Study.text(study, _) {
    study.target == options.target
      and study.chosen == advice.cheapest(study.replays, options.target)
      and every replayed in study.replays {
        replayed.is_true_to(study.recording, study.findings, study.trials)
      }
  }

  // Today's schedule is the fixed one with the period that --now gave.
  claim before report.Study.text(study, _) {
    match options.now {
      none => study.today is none
      some(every) => study.today is some(at)
        and study.replays[at].schedule.is_fixed()
        and study.recording.duration_of(study.replays[at].schedule.period) == every
    }
  }

  claim after report.Study.text returned text { print(text) called }

  // There's a report unless no rule has any episodes.
  claim if succeeds and report.Study.text never called {
    last load_recording(recording_file) returned loaded
      and last load_rules(rules_file) returned all_rules
      and every rule in all_rules { episodes.find(loaded, rule).episodes.is_empty() }
  }

  defined = load_rules(rules_file)
  recorded = load_recording(recording_file)
  var periods = periods_to_try(recorded, options.periods)
  now = options.now.map(every => period_from("--now", recorded, every))
  if now is some(period) { periods.push(period) }
  schedules = advice.schedules(periods, options.jitter)
  findings = defined.map(rule => episodes.find(recorded, rule))
  if findings.all(finding => finding.episodes.is_empty()) {
    print(report.overview(recorded, findings))
    print("\nThere are no episodes to judge a schedule by, so none is recommended.\n")
    return no_result
  }

  trials = Trials { count: jitter_trials, seed: options.seed }
  replays = schedules.map(each => replay.replay(recorded, findings, each, trials))
  chosen = advice.cheapest(replays, options.target)
  today = now.map(period => schedules.find(Schedule { period }) else panic("each period is tried"))
  study = report.Study {
    recording: recorded,
    findings,
    replays,
    trials,
    target: options.target,
    chosen,
    today,
  }

  print(study.text(options.all_misses))
  if chosen is none { no_result } else { succeeded }
}

fn run(command: Command) -> u8 {
  match command {
    :record(pids, options) => record_job(pids, options)
    :episodes(recording_file, rules_file) => list_episodes(recording_file, rules_file)
    :replay(recording_file, rules_file, options) =>
      compare_schedules(recording_file, rules_file, options)
  }
}

fn main() -> u8 {
  command = cli.read<Command>("how-often") catch e { return cli.report(e) }
  run(command) catch failure {
    note(failure.message)
    failure.exit_code
  }
}
