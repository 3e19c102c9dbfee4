// The command line, and the files that it names.
import cli
import io
import system
import ./episodes
import ./recording { Recording }
import ./report
import ./rules { Rule }

// Records a job's processes in fine detail, then replays slower sampling schedules to show which
// short events each one would miss.
type Command =
  | episodes(recording: cli.File, rules: cli.File)  // list the episodes that the rules define

Command is cli.Cli

// The exit codes.
const succeeded: u8 = 0
const bad_input: u8 = 2
const output_lost: u8 = 3

data Failure { exit_code: u8, message: Text }

fn refusal(message: Str) -> Failure { Failure { exit_code: bad_input, message } }

fn warn(message: Str) { Log.line("how-often: {system.unquoted_line(message)}") }

fn load_rules(file: cli.File) -> List<Rule> {
  text = io.read_text(file.path()) catch e { fail refusal("{e}") }
  defined = rules.parse(text) catch e {
    fail refusal("{file.text()}, line {e.line}: {e.mistake.message}")
  }

  if defined.is_empty() { fail refusal("{file.text()} has no rules") }
  defined
}

// A recorder that was killed, or is still running, may have written only part of its last line.
fn next_whole_line(edit reader: io.Reader) -> List<u8>? {
  start = reader.position()
  line = try reader.read_until('\n')
  if reader.position() > start + line.size { return line }
  warn("the recording's last line is incomplete, and was left out")
  none
}

fn load_recording(file: cli.File) -> Recording {
  var reader = io.reader(file.path()) catch e { fail refusal("{e}") }
  recording.parse(() => next_whole_line(edit reader)) catch e {
    fail match e {
      recording.Unreadable(damage) => refusal("{file.text()}, line {damage.line}: {damage.reason}")
      io.Error(cause) => refusal("{cause}")
    }
  }
}

fn print(text: Str) {
  io.with_stdout(add => add(text)) catch e {
    fail Failure { exit_code: output_lost, message: "the output is incomplete: {e}" }
  }
}

fn list_episodes(recording_file: cli.File, rules_file: cli.File) -> u8 {
  defined = load_rules(rules_file)
  recorded = load_recording(recording_file)
  print(report.episode_list(recorded, defined.map(rule => episodes.find(recorded, rule))))
  succeeded
}

fn run(command: Command) -> u8 {
  match command {
    :episodes(recording_file, rules_file) => list_episodes(recording_file, rules_file)
  }
}

fn main() -> u8 {
  command = cli.read<Command>("how-often") catch e { return cli.report(e) }
  run(command) catch failure {
    warn(failure.message)
    failure.exit_code
  }
}
