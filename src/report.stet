// What the operators read.
import time
import unicode
import ./episodes { Episode, Finding }
import ./recording { Recording }

fn length_text(recording: Recording, ticks: Int) -> Text {
  time.format_duration(recording.duration_of(ticks))
}

// What was recorded, and what wasn't.
fn coverage(recording: Recording) -> Text {
  spacing = length_text(recording, 1)
  gaps = recording.gaps()
  var text = "Recorded {recording.processes.size.with_noun("process", "processes")} every {spacing}"
  text += " for {length_text(recording, recording.length())}"
  text += ", from {time.format_ms(recording.header.started)}.\n"
  if gaps.map(gap => gap.size()).max() is some(longest) {
    text += "It has {gaps.size.with_noun("gap", "gaps")}: "
    text += "{length_text(recording, gaps.sum(gap => gap.size()))} in all"
    text += ", and {length_text(recording, longest)} at the longest.\n"
  } else {
    text += "It has no gaps.\n"
  }

  text + "No claim is made about events shorter than {spacing}, or inside gaps.\n"
}

// How much each rule found. A rule that had nothing to go on mustn't look like a quiet night.
fn rule_summary(finding: Finding) -> Text {
  if finding.processes == 0 { return "{finding.rule.name}: no process matches this rule" }
  var text = "{finding.rule.name}: {finding.episodes.size.with_noun("episode", "episodes")}"
  if finding.unreadable > 0 {
    text += " ({finding.rule.metric.name} couldn't be read"
    text += " {finding.unreadable.with_noun("time", "times")})"
  }

  text
}

fn overview(recording: Recording, findings: [Finding]) -> Text {
  "{coverage(recording)}\n{findings.map(rule_summary).join("\n")}\n"
}

const episode_headings: List<Text> = ["Rule", "Process", "PID", "First seen", "Length"]
const episode_alignments: List<unicode.Align> = [:left, :left, :right, :left, :right]

const inexact_legend =
  "A + marks an episode that touches unrecorded time, and may have been longer.\n"

fn episode_cells(recording: Recording, finding: Finding, episode: Episode) -> List<Text> {
  process = recording.processes[episode.process]
  first_seen = recording.header.started + recording.duration_of(episode.extent.first())
  length = length_text(recording, episode.extent.seen_ticks())
  [
    finding.rule.name,
    process.name(),
    "{process.pid}",
    time.format_ms(first_seen),
    if episode.extent.is_exact() { length } else { length + "+" },
  ]
}

pub fn episode_list(recording: Recording, findings: [Finding]) -> Text {
  var text = overview(recording, findings)
  var rows: List<List<Text>> = [episode_headings]
  for finding in findings {
    for episode in finding.episodes { rows.push(episode_cells(recording, finding, episode)) }
  }

  if rows.size > 1 {
    text += "\n" + unicode.format_table(rows, episode_alignments)
  }

  if findings.any(finding => finding.episodes.any(episode => not episode.extent.is_exact())) {
    text += inexact_legend
  }

  text
}
