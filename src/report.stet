// What the operators read.
part episode_table, miss_tables

import time
import unicode
import ./advice { Target }
import ./detection
import ./episodes { Episode, Finding }
import ./recording { Recording }
import ./replay { Miss, Replay, Score }
import ./schedule { Run, Schedule, Trials }

fn length_text(recording: Recording, ticks: Int) -> Text {
  time.format_duration(recording.duration_of(ticks))
}

// What was recorded, and what wasn't.
fn coverage(recording: Recording) -> Text {
  spacing = length_text(recording, 1)
  gaps = recording.gaps()
  var text = "Recorded {recording.processes.size.with_noun("process", "processes")} every {spacing}"
  text += " for {length_text(recording, recording.length())}"
  text += ", from {time.format_ms(recording.header.started)}.\n"
  if gaps.map(gap => gap.size()).max() is some(longest) {
    text += "It has {gaps.size.with_noun("gap", "gaps")}: "
    text += "{length_text(recording, gaps.sum(gap => gap.size()))} in all"
    text += ", and {length_text(recording, longest)} at the longest.\n"
  } else {
    text += "It has no gaps.\n"
  }

  text + "No claim is made about events shorter than {spacing}, or inside gaps.\n"
}

// How much each rule found. A rule that had nothing to go on mustn't look like a quiet night.
fn rule_summary(finding: Finding) -> Text {
  if finding.processes == 0 { return "{finding.rule.name}: no process matches this rule" }
  var text = "{finding.rule.name}: {finding.episodes.size.with_noun("episode", "episodes")}"
  if finding.unreadable > 0 {
    text += " ({finding.rule.metric.name} couldn't be read"
    text += " {finding.unreadable.with_noun("time", "times")})"
  }

  if finding.left_out > 0 {
    reason = if finding.rule.window is none { "as too near the limit" } else { "by the window" }
    text += " ({finding.left_out.with_noun("reading", "readings")} left out {reason})"
  }

  if finding.partly_watched > 0 {
    text += " (only one thread was watched in"
    text += " {finding.partly_watched.with_noun("process", "processes")})"
  }

  text
}

pub fn overview(recording: Recording, findings: [Finding]) -> Text {
  "{coverage(recording)}\n{findings.map(rule_summary).join("\n")}\n"
}

// Everything that `replay` has worked out.
pub data Study {
  recording: read Recording,
  findings: [Finding],
  replays: [Replay],
  trials: Trials,
  target: Target,
  chosen: Size?,  // the position of the recommended schedule's replay, if there is one
  today: Size?,   // the position of the replay of today's schedule, if `--now` named one
}

fn Study.schedule_text(self, schedule: Schedule) -> Text {
  every = "every {length_text(@recording, schedule.period)}"
  if schedule.is_fixed() { return "{every} without jitter" }
  "{every} with up to {length_text(@recording, schedule.jitter)} of jitter"
}

fn Study.looks_per_hour(self, schedule: Schedule) -> Text {
  (3600.0 / @recording.duration_of(schedule.period).float_seconds()).to_fixed(2)
    .without_trailing_zeros()
}

fn Study.target_text(self) -> Text { "{@target.text().without_trailing_zeros()}%" }

fn score_cell(score: Score) -> Text {
  if score.episodes == 0 { return "-" }
  "{score.worst()} / {score.mean().to_fixed(1)} / {score.best()}"
}

fn Study.comparison(self) -> Text {
  var rows: List<List<Text>> = [["Every", "Jitter", "Looks/h", "Starts"]]
  for finding in @findings {
    rows[0].push("{finding.rule.name} ({finding.episodes.size})")
  }

  rows[0].push("Meets {@target_text()}")
  for replayed in @replays {
    schedule = replayed.schedule
    var row: List<Text> = [
      length_text(@recording, schedule.period),
      if schedule.is_fixed() { "none" } else { length_text(@recording, schedule.jitter) },
      @looks_per_hour(schedule),
      "{schedule.start_count(@trials)}",
    ]
    row.append(replayed.scores.map(score_cell))
    row.push(if advice.meets(replayed, @target) { "yes" } else { "no" })
    rows.push(row)
  }

  "\nEpisodes caught from the worst / average / best start:\n"
    + unicode.format_table(rows, List.filled(rows[0].size, unicode.Align.right))
}

fn Study.recommendation(self, chosen: Schedule) -> Text {
  var text =
    "\nRecommended: look {@schedule_text(chosen)} ({@looks_per_hour(chosen)} looks an hour).\n"
  text += "It's the cheapest tested schedule that catches {@target_text()} of each rule's episodes"
  if chosen.is_fixed() {
    text += " from every starting offset.\n"
  } else {
    text += " in all {chosen.start_count(@trials)} of its random runs. Another run could do worse.\n"
    fixed = @replays.filter(replayed => replayed.schedule.is_fixed())
    if advice.cheapest(fixed, @target) is some(at) {
      text += "The cheapest sure choice is to look {@schedule_text(fixed[at].schedule)}.\n"
    }
  }

  if chosen.period == 1 {
    text += "That's the recording's own spacing, which sees every recorded episode by definition."
    text += " Record more finely to judge it.\n"
  }

  for finding in @findings {
    if finding.episodes.is_empty() {
      text += "This says nothing about {finding.rule.name}, which has no episodes.\n"
    }
  }

  text
}

fn Study.verdict_on_today(self, replayed: Replay) -> Text {
  verdict = if advice.meets(replayed, @target) { "meets" } else { "doesn't meet" }
  "Today's schedule, {@schedule_text(replayed.schedule)}, {verdict} the target.\n"
}

proof fn adding_keeps_parts(text: [u8], more: [u8]) {
  claim (text + more).contains(more)
  claim every piece: [u8] {
    if text.contains(piece) { (text + more).contains(piece) }
  }
}

pub fn Study.text(self, shows_all_misses: Bool) -> Text {
  // The schedule that's recommended is the chosen one.
  claim before Study.recommendation(_, schedule) {
    @chosen is some(at) and schedule == @replays[at].schedule
  }

  claim if @chosen is some(at) { result.contains(@recommendation(@replays[at].schedule)) }

  // Today's schedule is judged if there is one.
  claim if @today is some(at) {
    result.contains(@verdict_on_today(@replays[at]))
  } else {
    Study.verdict_on_today never called
  }

  // The report has each of its tables of misses, and no others.
  claim every listed in @miss_tables(shows_all_misses) { result.contains(@miss_text(listed)) }
  claim before Study.miss_text(_, listed) { @miss_tables(shows_all_misses).has(listed) }

  var text = overview(@recording, @findings) + @comparison()
  if @chosen is some(at) {
    text += @recommendation(@replays[at].schedule)
  } else {
    text += "\nNo tested schedule catches {@target_text()} of each rule's episodes from every start.\n"
  }

  if @today is some(at) {
    verdict = @verdict_on_today(@replays[at])
    proof adding_keeps_parts(text, verdict)
    text += verdict
  }

  tables = @miss_tables(shows_all_misses)
  for at, listed in tables {
    invariant if @chosen is some(best) { text.contains(@recommendation(@replays[best].schedule)) }
    invariant every done in tables[..at] { text.contains(@miss_text(done)) }

    misses = @miss_text(listed)
    proof adding_keeps_parts(text, misses)
    text += misses
  }

  text
}
