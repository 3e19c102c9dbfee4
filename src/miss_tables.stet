// The tables of the episodes that a schedule doesn't catch from every start.
part of report

type TableKind =
  | plain
  | todays  // It also says which of its misses the recommended schedule would cure.
  | beyond_todays(Schedule)  // It leaves out what that schedule, which is today's, can miss too.

// `position` is that of the schedule's replay.
data MissTable { position: Size, kind: TableKind }

// The report's tables, in order.
fn Study.miss_tables(self, shows_all_misses: Bool) -> List<MissTable> {
  // This one's misses are always listed in full. The first schedule looks most often.
  spec featured = @today else @chosen else 0
  claim every at in 0..@replays.size {
    if shows_all_misses or at == featured {
      result.has(MissTable { position: at, kind: if @today == at { :todays } else { :plain } })
    }
  }

  // The recommended schedule's misses are in its own table, or else in today's.
  claim if @chosen is some(at) and at < @replays.size {
    result.any(listed => listed.position == at)
  }

  claim every listed in result {
    (listed.kind is :todays) == (@today == listed.position) and match listed.kind {
      :plain | :todays => shows_all_misses or listed.position == featured
      :beyond_todays(other) =>
        @chosen == listed.position and @today is some(today) and other == @replays[today].schedule
    }
  }

  if shows_all_misses {
    return List.filled_by(@replays.size, position => MissTable {
      position,
      kind: if @today == position { :todays } else { :plain },
    })
  }

  today = @today else return [MissTable { position: @chosen else 0, kind: :plain }]
  var tables: List<MissTable> = [MissTable { position: today, kind: :todays }]

  // Today's table mustn't hide an episode that only the recommended schedule can miss.
  if @chosen is some(position) and position != today {
    tables.push(MissTable { position, kind: :beyond_todays(@replays[today].schedule) })
  }

  tables
}

// One episode that a schedule can miss. `score` and `worst` are that schedule's score and its worst
// start for the episode's rule.
data MissRow {
  finding: read Finding,
  episode: read Episode,
  miss: Miss,
  score: read Score,
  worst: Run,
}

// These come after the episode's own columns.
table MissColumn | heading: Str     | alignment: unicode.Align {
  missed         | "Missed"         | :right
  unknown        | "Unknown"        | :right
  at_worst_start | "At worst start" | :left
  cured          | "Cured"          | :left
}

fn MissColumn.cell(self, study: Study, row: MissRow) -> Text {
  match self {
    :missed => "{row.miss.missed}"
    :unknown => "{row.miss.unknown}"
    :at_worst_start => detection.outcome(study.recording, row.episode, row.worst).name
    :cured => study.cured_cell(row.episode)
  }
}

fn TableKind.columns(self) -> List<MissColumn> {
  if self is :todays {
    [:missed, :unknown, :at_worst_start, :cured]
  } else {
    [:missed, :unknown, :at_worst_start]
  }
}

fn Study.miss_headings(self, kind: TableKind) -> List<Text> {
  episode_columns(@findings).map(column => copy column.heading)
    + kind.columns().map(column => copy column.heading)
}

fn Study.miss_alignments(self, kind: TableKind) -> List<unicode.Align> {
  episode_columns(@findings).map(column => column.alignment)
    + kind.columns().map(column => column.alignment)
}

fn Study.miss_cells(self, kind: TableKind, row: MissRow) -> List<Text> {
  claim episode_cells(episode_columns(@findings), @recording, row.finding, row.episode)
    .is_prefix_of(result)
  claim if kind is :todays { result.last() == @cured_cell(row.episode) }
  claim if kind is not :todays { Study.cured_cell never called }

  episode_cells(episode_columns(@findings), @recording, row.finding, row.episode)
    + kind.columns().map(column => column.cell(self, row))
}

spec fn Study.is_always_caught(self, episode: Episode, tried: Schedule) -> Bool {
  every start in 0..tried.start_count(@trials) {
    detection.is_caught(@recording, episode, tried.run(start, @trials))
  }
}

fn Study.cured_cell(self, episode: Episode) -> Text {
  claim result == match @chosen {
    none => "-"
    some(at) => if @is_always_caught(episode, @replays[at].schedule) { "yes" } else { "no" }
  }

  at = @chosen else return "-"
  if replay.always_catches(@recording, episode, @replays[at].schedule, @trials) {
    "yes"
  } else {
    "no"
  }
}

spec fn MissRow.is_about(self, finding: Finding, episode: Episode) -> Bool {
  identical(@finding, finding) and identical(@episode, episode)
}

// Every episode that the schedule can miss, rule by rule.
fn Study.miss_rows(self, replayed: Replay) -> List<MissRow> {
  claim every finding in @findings {
    every episode in finding.episodes {
      @is_always_caught(episode, replayed.schedule)
        or any row in result { row.is_about(finding, episode) }
    }
  }

  claim every row in result {
    any finding in @findings {
      any episode in finding.episodes { row.is_about(finding, episode) }
    }
  }

  var rows = List<MissRow>()
  for at, finding in @findings {
    score = replayed.scores[at]
    worst = replayed.schedule.run(score.worst_start(), @trials)
    for miss in replay.misses(@recording, finding.episodes, replayed.schedule, @trials) {
      rows.push(MissRow { finding, episode: finding.episodes[miss.episode], miss, score, worst })
    }
  }

  rows
}

fn Study.belongs_in(self, kind: TableKind, row: MissRow) -> Bool {
  :beyond_todays(today) = kind else return true
  replay.always_catches(@recording, row.episode, today, @trials)
}

spec fn Study.needs_row(self, listed: MissTable, episode: Episode) -> Bool {
  not @is_always_caught(episode, @replays[listed.position].schedule)
    and if listed.kind is :beyond_todays(today) { @is_always_caught(episode, today) }
}

// The first line has the headings.
spec fn has_line_for(lines: [List<Text>], cells: [Text]) -> Bool {
  any at in 1..lines.size { cells.is_prefix_of(lines[at]) }
}

fn Study.miss_text(self, listed: MissTable) -> Text {
  spec columns = episode_columns(@findings)
  claim every finding in @findings {
    every episode in finding.episodes {
      not @needs_row(listed, episode) or any unicode.format_table(lines, _) returned grid {
        result.contains(grid)
          and has_line_for(lines, episode_cells(columns, @recording, finding, episode))
      }
    }
  }

  // Each of today's rows ends by saying whether its own episode is cured, and no other table does.
  claim if listed.kind is not :todays { Study.cured_cell never called }
  claim before unicode.format_table(lines, _) {
    listed.kind is not :todays or every line in lines[1..] {
      any finding in @findings {
        any episode in finding.episodes {
          episode_cells(columns, @recording, finding, episode).is_prefix_of(line)
            and line.last() == @cured_cell(episode)
        }
      }
    }
  }

  tried = @replays[listed.position].schedule
  missed = @miss_rows(@replays[listed.position])
  rows = missed.filter(row => @belongs_in(listed.kind, row))
  if rows.is_empty() {
    if listed.kind is :beyond_todays(_) { return "" }
    return "\nNothing is missed from any tested start when looking {@schedule_text(tried)}.\n"
  }

  lines = [@miss_headings(listed.kind)] + rows.map(row => @miss_cells(listed.kind, row))
  grid = unicode.format_table(lines, @miss_alignments(listed.kind))
  var text = "\nStill missed when looking {@schedule_text(tried)}"
  text += ", out of {tried.start_count(@trials)} starts:\n"
  spec grid_start = text.size
  text += grid + @notes_on(rows)
  if rows.size < missed.size {
    text += "This schedule's other misses are in today's table.\n"
  }

  prove appears_at(text, grid, grid_start)
  text
}

// Each rule's worst start, and then what the marks in these rows mean.
fn Study.notes_on(self, rows: [MissRow]) -> Text {
  var text = ""
  for of_one_rule in rows.chunks_by(row => row.finding.rule.name[..]) {
    MissRow { finding, score, worst, .. } = of_one_rule[0]
    text += "The worst start for {finding.rule.name} is at offset"
    text += " {length_text(@recording, worst.offset)}"
    text += ", and catches {score.worst()} of {score.episodes}.\n"
  }

  if rows.any(row => not row.episode.extent.is_exact()) { text += inexact_legend }
  if rows.any(row => row.miss.unknown > 0) {
    text += "Unknown means that a look fell in unrecorded time. It never counts as caught.\n"
  }

  text
}
