import ./model { Name, Night, Seconds }
import ./sketches { finding_of, parsed }

// The kernel stops all of a process's threads together, and a zombie has none left.
table Question | test: Str            | depends_on_thread: Bool {
  running      | "state is running"   | true
  sleeping     | "state is sleeping"  | true
  disk_wait    | "state is disk-wait" | true
  stopped      | "state is stopped"   | false
  zombie       | "state is zombie"    | false
  threads      | "threads > 1"        | false
  cpu          | "cpu > 0%"           | false
}

test "a rule's line counts just the processes whose other threads it could have missed" (
  seconds: Seconds,
  question: Question,
  name: Name?,
) {
  night = Night.new(seconds)
  scope = if name is some(wanted) { " for 3s in {wanted.name}" } else { "" }
  line = rule_summary(finding_of(parsed(night.recording_text()), question.test + scope))
  threaded = night.lives_named(name).count(life => life.had_threads())
  if question.depends_on_thread and threaded > 0 {
    noun = if threaded == 1 { "process" } else { "processes" }
    expect line.ends_with(" (only one thread was watched in {threaded} {noun})")
  } else {
    expect not line.contains("only one thread")
  }
}
