// The tables of the episodes that a schedule doesn't catch from every start.
part of report

type TableKind =
  | plain
  | todays  // It also says which of its misses the recommended schedule would cure.
  | beyond_todays(Schedule)  // It leaves out what that schedule, which is today's, can miss too.

// `position` is that of the schedule's replay.
data MissTable { position: Size, kind: TableKind }

// The report's tables, in order.
fn Study.miss_tables(self, shows_all_misses: Bool) -> List<MissTable> {
  // This one's misses are always listed in full. The first schedule looks most often.
  spec featured = @today else @chosen else 0
  claim every at in 0..@replays.size {
    if shows_all_misses or at == featured {
      result.has(MissTable { position: at, kind: if @today == at { :todays } else { :plain } })
    }
  }

  // The recommended schedule's misses are in its own table, or else in today's.
  claim if @chosen is some(at) and at < @replays.size {
    result.any(listed => listed.position == at)
  }

  claim every listed in result {
    (listed.kind is :todays) == (@today == listed.position) and match listed.kind {
      :plain | :todays => shows_all_misses or listed.position == featured
      :beyond_todays(other) =>
        @chosen == listed.position and @today is some(today) and other == @replays[today].schedule
    }
  }

  if shows_all_misses {
    return List.filled_by(@replays.size, position => MissTable {
      position,
      kind: if @today == position { :todays } else { :plain },
    })
  }

  today = @today else return [MissTable { position: @chosen else 0, kind: :plain }]
  var tables: List<MissTable> = [MissTable { position: today, kind: :todays }]

  // Today's table mustn't hide an episode that only the recommended schedule can miss.
  if @chosen is some(position) and position != today {
    tables.push(MissTable { position, kind: :beyond_todays(@replays[today].schedule) })
  }

  tables
}

// One episode that a schedule can miss. `score` and `worst` are that schedule's score and its worst
// start for the episode's rule.
data MissRow {
  finding: read Finding,
  episode: read Episode,
  miss: Miss,
  score: read Score,
  worst: Run,
}

// These come after the episode's own columns.
table MissColumn | heading: Str     | alignment: unicode.Align {
  missed         | "Missed"         | :right
  unknown        | "Unknown"        | :right
  at_worst_start | "At worst start" | :left
  cured          | "Cured"          | :left
}

fn MissColumn.cell(self, study: Study, row: MissRow) -> Text {
  match self {
    :missed => "{row.miss.missed}"
    :unknown => "{row.miss.unknown}"
    :at_worst_start => detection.outcome(study.recording, row.episode, row.worst).name
    :cured => study.cured_cell(row.episode)
  }
}

// One table's columns.
data Layout { left: List<EpisodeColumn>, right: List<MissColumn> }

fn Study.layout(self, kind: TableKind) -> Layout {
  var right: List<MissColumn> = [:missed, :unknown, :at_worst_start]
  if kind is :todays { right.push(:cured) }
  Layout { left: episode_columns(@findings), right }
}

fn Layout.headings(self) -> List<Text> {
  @left.map(column => copy column.heading) + @right.map(column => copy column.heading)
}

fn Layout.alignments(self) -> List<unicode.Align> {
  @left.map(column => column.alignment) + @right.map(column => column.alignment)
}

fn Layout.cells(self, study: Study, row: MissRow) -> List<Text> {
  claim episode_cells(@left, study.recording, row.finding, row.episode).is_prefix_of(result)
  claim if @right.last() == :cured { result.last() == study.cured_cell(row.episode) }
  claim if not @right.has(:cured) { Study.cured_cell never called }

  var cells = List<Text>()
  cells.reserve(@left.size + @right.size)
  for column in @left {
    cells.push(column.cell(study.recording, row.finding, row.episode))
  }

  for column in @right { cells.push(column.cell(study, row)) }
  cells
}

spec fn Study.is_always_caught(self, episode: Episode, tried: Schedule) -> Bool {
  every start in 0..tried.start_count(@trials) {
    detection.is_caught(@recording, episode, tried.run(start, @trials))
  }
}

fn Study.cured_cell(self, episode: Episode) -> Text {
  claim result == match @chosen {
    none => "-"
    some(at) => if @is_always_caught(episode, @replays[at].schedule) { "yes" } else { "no" }
  }

  at = @chosen else return "-"
  if replay.always_catches(@recording, episode, @replays[at].schedule, @trials) {
    "yes"
  } else {
    "no"
  }
}

spec fn MissRow.is_about(self, finding: Finding, episode: Episode) -> Bool {
  identical(@finding, finding) and identical(@episode, episode)
}

// Every episode that the schedule can miss, rule by rule.
fn Study.miss_rows(self, replayed: Replay) -> List<MissRow> {
  claim every finding in @findings {
    every episode in finding.episodes {
      @is_always_caught(episode, replayed.schedule)
        or any row in result { row.is_about(finding, episode) }
    }
  }

  claim every row in result {
    any finding in @findings {
      any episode in finding.episodes { row.is_about(finding, episode) }
    }
  }

  var rows = List<MissRow>()
  for at, finding in @findings {
    score = replayed.scores[at]
    worst = replayed.schedule.run(score.worst_start(), @trials)
    for miss in replay.misses(@recording, finding.episodes, replayed.schedule, @trials) {
      rows.push(MissRow { finding, episode: finding.episodes[miss.episode], miss, score, worst })
    }
  }

  rows
}

fn Study.belongs_in(self, kind: TableKind, row: MissRow) -> Bool {
  :beyond_todays(today) = kind else return true
  replay.always_catches(@recording, row.episode, today, @trials)
}

spec fn Study.needs_row(self, listed: MissTable, episode: Episode) -> Bool {
  not @is_always_caught(episode, @replays[listed.position].schedule)
    and if listed.kind is :beyond_todays(today) { @is_always_caught(episode, today) }
}

// The first line has the headings.
spec fn has_line_for(lines: [List<Text>], cells: [Text]) -> Bool {
  any at in 1..lines.size { cells.is_prefix_of(lines[at]) }
}

fn Study.miss_text(self, listed: MissTable) -> Text {
  spec columns = episode_columns(@findings)
  claim every finding in @findings {
    every episode in finding.episodes {
      not @needs_row(listed, episode) or any unicode.format_table(lines, _) returned grid {
        result.contains(grid)
          and has_line_for(lines, episode_cells(columns, @recording, finding, episode))
      }
    }
  }

  // Each of today's rows ends by saying whether its own episode is cured, and no other table does.
  claim if listed.kind is not :todays { Study.cured_cell never called }
  claim before unicode.format_table(lines, _) {
    listed.kind is not :todays or every line in lines[1..] {
      any finding in @findings {
        any episode in finding.episodes {
          episode_cells(columns, @recording, finding, episode).is_prefix_of(line)
            and line.last() == @cured_cell(episode)
        }
      }
    }
  }

  tried = @replays[listed.position].schedule
  var rows = @miss_rows(@replays[listed.position])
  all_misses = rows.size
  rows.retain(row => @belongs_in(listed.kind, row))
  if rows.is_empty() {
    if listed.kind is :beyond_todays(_) { return "" }
    return "\nNothing is missed from any tested start when looking {@schedule_text(tried)}.\n"
  }

  layout = @layout(listed.kind)
  var lines = rows.map(row => layout.cells(self, row))
  lines.insert(0, layout.headings())
  grid = unicode.format_table(lines, layout.alignments())
  var text = "\nStill missed when looking {@schedule_text(tried)}"
  text += ", out of {tried.start_count(@trials)} starts:\n"
  spec grid_start = text.size
  text += grid + @notes_on(rows)
  if rows.size < all_misses {
    text += "This schedule's other misses are in today's table.\n"
  }

  prove appears_at(text, grid, grid_start)
  text
}

// Each rule's worst start, and then what the marks in these rows mean.
fn Study.notes_on(self, rows: [MissRow]) -> Text {
  var text = ""
  for of_one_rule in rows.chunks_by(row => row.finding.rule.name[..]) {
    MissRow { finding, score, worst, .. } = of_one_rule[0]
    text += "The worst start for {finding.rule.name} is at offset"
    text += " {length_text(@recording, worst.offset)}"
    text += ", and catches {score.worst()} of {score.episodes}.\n"
  }

  if rows.any(row => not row.episode.extent.is_exact()) { text += inexact_legend }
  if rows.any(row => row.miss.unknown > 0) {
    text += "Unknown means that a look fell in unrecorded time. It never counts as caught.\n"
  }

  text
}
