// The columns that say which episode a row is about, and the list that `episodes` prints.
part of report

table EpisodeColumn | heading: Str | alignment: unicode.Align {
  rule              | "Rule"       | :left
  process           | "Process"    | :left
  pid               | "PID"        | :right
  first_seen        | "First seen" | :left
  length            | "Length"     | :right
  met               | "Met"        | :right
}

fn EpisodeColumn.cell(self, recording: Recording, finding: Finding, episode: Episode) -> Text {
  match self {
    :rule => finding.rule.name
    :process => recording.processes[episode.process].name()
    :pid => "{recording.processes[episode.process].pid}"
    :first_seen =>
      time.format_ms(recording.header.started + recording.duration_of(episode.extent.first()))
    :length => {
      length = length_text(recording, episode.extent.seen_ticks())
      if episode.extent.is_exact() { length } else { length + "+" }
    }
    :met => if finding.rule.window is none {
      "-"
    } else {
      length_text(recording, episode.met.size())
    }
  }
}

// There's a Met column only if some rule has a window.
fn episode_columns(findings: [Finding]) -> List<EpisodeColumn> {
  has_windows = findings.any(finding => finding.rule.window is not none)
  EpisodeColumn.all.filter(column => column is not :met or has_windows)
}

fn episode_cells(
  columns: [EpisodeColumn],
  recording: Recording,
  finding: Finding,
  episode: Episode,
) -> List<Text> {
  columns.map(column => column.cell(recording, finding, episode))
}

const inexact_legend =
  "A + marks an episode that touches unrecorded time, and may have been longer.\n"

pub fn episode_list(recording: Recording, findings: [Finding]) -> Text {
  columns = episode_columns(findings)
  var text = overview(recording, findings)
  var rows: List<List<Text>> = [columns.map(column => copy column.heading)]
  for finding in findings {
    for episode in finding.episodes {
      rows.push(episode_cells(columns, recording, finding, episode))
    }
  }

  if rows.size > 1 {
    text += "\n" + unicode.format_table(rows, columns.map(column => column.alignment))
  }

  if findings.any(finding => finding.episodes.any(episode => not episode.extent.is_exact())) {
    text += inexact_legend
  }

  text
}
