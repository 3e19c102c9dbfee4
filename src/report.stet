// What the operators read.
part episode_table

import time
import unicode
import ./advice { Target }
import ./detection
import ./episodes { Episode, Finding }
import ./recording { Recording }
import ./replay { Miss, Replay, Score }
import ./schedule { Schedule, Trials }

fn length_text(recording: Recording, ticks: Int) -> Text {
  time.format_duration(recording.duration_of(ticks))
}

// What was recorded, and what wasn't.
fn coverage(recording: Recording) -> Text {
  spacing = length_text(recording, 1)
  gaps = recording.gaps()
  var text = "Recorded {recording.processes.size.with_noun("process", "processes")} every {spacing}"
  text += " for {length_text(recording, recording.length())}"
  text += ", from {time.format_ms(recording.header.started)}.\n"
  if gaps.map(gap => gap.size()).max() is some(longest) {
    text += "It has {gaps.size.with_noun("gap", "gaps")}: "
    text += "{length_text(recording, gaps.sum(gap => gap.size()))} in all"
    text += ", and {length_text(recording, longest)} at the longest.\n"
  } else {
    text += "It has no gaps.\n"
  }

  text + "No claim is made about events shorter than {spacing}, or inside gaps.\n"
}

// How much each rule found. A rule that had nothing to go on mustn't look like a quiet night.
fn rule_summary(finding: Finding) -> Text {
  if finding.processes == 0 { return "{finding.rule.name}: no process matches this rule" }
  var text = "{finding.rule.name}: {finding.episodes.size.with_noun("episode", "episodes")}"
  if finding.unreadable > 0 {
    text += " ({finding.rule.metric.name} couldn't be read"
    text += " {finding.unreadable.with_noun("time", "times")})"
  }

  if finding.left_out > 0 {
    reason = if finding.rule.window is none { "as too near the limit" } else { "by the window" }
    text += " ({finding.left_out.with_noun("reading", "readings")} left out {reason})"
  }

  if finding.partly_watched > 0 {
    text += " (only one thread was watched in"
    text += " {finding.partly_watched.with_noun("process", "processes")})"
  }

  text
}

pub fn overview(recording: Recording, findings: [Finding]) -> Text {
  "{coverage(recording)}\n{findings.map(rule_summary).join("\n")}\n"
}

// Everything that `replay` has worked out.
pub data Study {
  recording: read Recording,
  findings: [Finding],
  replays: [Replay],
  trials: Trials,
  target: Target,
  today: Size?,  // the position of the replay of today's schedule, if `--now` named one
}

fn Study.schedule_text(self, schedule: Schedule) -> Text {
  every = "every {length_text(@recording, schedule.period)}"
  if schedule.is_fixed() { return "{every} without jitter" }
  "{every} with up to {length_text(@recording, schedule.jitter)} of jitter"
}

fn Study.looks_per_hour(self, schedule: Schedule) -> Text {
  (3600.0 / @recording.duration_of(schedule.period).float_seconds()).to_fixed(2)
    .without_trailing_zeros()
}

fn Study.target_text(self) -> Text { "{@target.text().without_trailing_zeros()}%" }

fn score_cell(score: Score) -> Text {
  if score.episodes == 0 { return "-" }
  "{score.worst()} / {score.mean().to_fixed(1)} / {score.best()}"
}

fn Study.comparison(self) -> Text {
  var rows: List<List<Text>> = [["Every", "Jitter", "Looks/h", "Starts"]]
  for finding in @findings {
    rows[0].push("{finding.rule.name} ({finding.episodes.size})")
  }

  rows[0].push("Meets {@target_text()}")
  for replayed in @replays {
    schedule = replayed.schedule
    var row: List<Text> = [
      length_text(@recording, schedule.period),
      if schedule.is_fixed() { "none" } else { length_text(@recording, schedule.jitter) },
      @looks_per_hour(schedule),
      "{schedule.start_count(@trials)}",
    ]
    row.append(replayed.scores.map(score_cell))
    row.push(if advice.meets(replayed, @target) { "yes" } else { "no" })
    rows.push(row)
  }

  "\nEpisodes caught from the worst / average / best start:\n"
    + unicode.format_table(rows, List.filled(rows[0].size, unicode.Align.right))
}

fn Study.recommendation(self, chosen: Schedule) -> Text {
  var text =
    "\nRecommended: look {@schedule_text(chosen)} ({@looks_per_hour(chosen)} looks an hour).\n"
  text += "It's the cheapest tested schedule that catches {@target_text()} of each rule's episodes"
  if chosen.is_fixed() {
    text += " from every starting offset.\n"
  } else {
    text += " in all {chosen.start_count(@trials)} of its random runs. Another run could do worse.\n"
    fixed = @replays.filter(replayed => replayed.schedule.is_fixed())
    if advice.cheapest(fixed, @target) is some(at) {
      text += "The cheapest sure choice is to look {@schedule_text(fixed[at].schedule)}.\n"
    }
  }

  if chosen.period == 1 {
    text += "That's the recording's own spacing, which sees every recorded episode by definition."
    text += " Record more finely to judge it.\n"
  }

  for finding in @findings {
    if finding.episodes.is_empty() {
      text += "This says nothing about {finding.rule.name}, which has no episodes.\n"
    }
  }

  text
}

fn Study.verdict_on_today(self, replayed: Replay) -> Text {
  verdict = if advice.meets(replayed, @target) { "meets" } else { "doesn't meet" }
  "Today's schedule, {@schedule_text(replayed.schedule)}, {verdict} the target.\n"
}

fn Study.cured_cell(self, episode: Episode, chosen: Size?) -> Text {
  claim result == match chosen {
    none => "-"
    some(at) => if @is_always_caught(episode, @replays[at].schedule) { "yes" } else { "no" }
  }

  at = chosen else return "-"
  if replay.always_catches(@recording, episode, @replays[at].schedule, @trials) {
    "yes"
  } else {
    "no"
  }
}

fn Study.miss_cells(self, finding: Finding, miss: Miss, worst: schedule.Run) -> List<Text> {
  claim episode_cells(
    episode_columns(@findings),
    @recording,
    finding,
    finding.episodes[miss.episode],
  ).is_prefix_of(result)

  episode = finding.episodes[miss.episode]
  var cells = episode_cells(episode_columns(@findings), @recording, finding, episode)
  cells.push("{miss.missed}")
  cells.push("{miss.unknown}")
  cells.push(detection.outcome(@recording, episode, worst).name)
  cells
}

const unknown_legend =
  "Unknown means that a look fell in unrecorded time. It never counts as caught.\n"

spec fn Study.is_always_caught(self, episode: Episode, tried: Schedule) -> Bool {
  every start in 0..tried.start_count(@trials) {
    detection.is_caught(@recording, episode, tried.run(start, @trials))
  }
}

spec fn Study.needs_row(
  self,
  episode: Episode,
  tried: Schedule,
  listed_already: Schedule?,
) -> Bool {
  not @is_always_caught(episode, tried)
    and if listed_already is some(other) { @is_always_caught(episode, other) } else { true }
}

// The first row has the headings.
spec fn has_row_for(rows: [List<Text>], cells: [Text]) -> Bool {
  any at in 1..rows.size { cells.is_prefix_of(rows[at]) }
}

// Lists each episode that the schedule at this position doesn't catch from every start. If that's
// today's, it also says which of them the chosen one would cure. `listed_already` is today's
// schedule, if its misses aren't to be repeated.
fn Study.miss_list(self, position: Size, chosen: Size?, listed_already: Schedule? = none) -> Text {
  claim every finding in @findings {
    every episode in finding.episodes {
      not @needs_row(episode, @replays[position].schedule, listed_already)
        or any unicode.format_table(rows, _) returned listed {
          result.contains(listed)
            and has_row_for(
              rows,
              episode_cells(episode_columns(@findings), @recording, finding, episode),
            )
        }
    }
  }

  // Each of today's rows ends by saying whether its own episode is cured, and no other table does.
  claim if @today != position { Study.cured_cell never called }
  claim before unicode.format_table(rows, _) {
    @today != position or every row in rows[1..] {
      any finding in @findings {
        any episode in finding.episodes {
          episode_cells(episode_columns(@findings), @recording, finding, episode).is_prefix_of(row)
            and row.last() == @cured_cell(episode, chosen)
        }
      }
    }
  }

  replayed = @replays[position]
  tried = replayed.schedule
  shows_cured = @today == position
  var rows: List<List<Text>> = [
    episode_columns(@findings).map(column => copy column.heading)
      + ["Missed", "Unknown", "At worst start"],
  ]
  if shows_cured { rows[0].push("Cured") }
  var worst_starts = "", has_inexact = false, has_unknown = false, has_repeats = false
  for at, finding in @findings {
    invariant every done in @findings[..at] {
      every episode in done.episodes {
        not @needs_row(episode, tried, listed_already)
          or has_row_for(rows, episode_cells(episode_columns(@findings), @recording, done, episode))
      }
    }

    var misses = replay.misses(@recording, finding.episodes, tried, @trials)
    if listed_already is some(other) {
      count = misses.size
      misses.retain(
        miss => replay.always_catches(@recording, finding.episodes[miss.episode], other, @trials)
      )
      if misses.size < count { has_repeats = true }
    }

    prove every index, episode in finding.episodes {
      if @needs_row(episode, tried, listed_already) { misses.any(miss => miss.episode == index) }
    }

    if misses.is_empty() { continue }
    score = replayed.scores[at]
    worst = tried.run(score.worst_start(), @trials)
    worst_starts += "The worst start for {finding.rule.name} is at offset"
    worst_starts += " {length_text(@recording, worst.offset)}, and catches {score.worst()} of {score.episodes}.\n"
    for number, miss in misses {
      invariant every done in misses[..number] {
        has_row_for(
          rows,
          episode_cells(
            episode_columns(@findings),
            @recording,
            finding,
            finding.episodes[done.episode],
          ),
        )
      }

      episode = finding.episodes[miss.episode]
      var cells = @miss_cells(finding, miss, worst)
      if shows_cured { cells.push(@cured_cell(episode, chosen)) }
      rows.push(cells)
      if not episode.extent.is_exact() { has_inexact = true }
      if miss.unknown > 0 { has_unknown = true }
    }
  }

  if rows.size == 1 {
    if listed_already is not none { return "" }
    return "\nNothing is missed from any tested start when looking {@schedule_text(tried)}.\n"
  }

  var text = "\nStill missed when looking {@schedule_text(tried)}, out of {tried.start_count(@trials)} starts:\n"
  spec table_start = text.size
  listed = unicode.format_table(
    rows,
    episode_columns(@findings).map(column => column.alignment) + [:right, :right],
  )
  text += listed + worst_starts
  if has_inexact { text += inexact_legend }
  if has_unknown { text += unknown_legend }
  if has_repeats {
    text += "This schedule's other misses are in today's table.\n"
  }

  prove appears_at(text, listed, table_start)
  text
}

// The position of the replay whose misses are always listed: today's, or else the recommended one,
// or else the first, which looks most often.
fn Study.featured(self, chosen: Size?) -> Size { @today else chosen else 0 }

proof fn adding_keeps_parts(text: [u8], more: [u8]) {
  claim (text + more).contains(more)
  claim every piece: [u8] {
    if text.contains(piece) { (text + more).contains(piece) }
  }
}

// `chosen` is the recommended replay's position.
pub fn Study.text(self, chosen: Size?, shows_all_misses: Bool) -> Text {
  // The schedule that's recommended is the chosen one, and its misses are in the report.
  claim before Study.recommendation(_, schedule) {
    chosen is some(at) and schedule == @replays[at].schedule
  }

  claim if chosen is some(at) { result.contains(@recommendation(@replays[at].schedule)) }
  claim every at in 0..@replays.size {
    if shows_all_misses or at == @featured(chosen) { result.contains(@miss_list(at, chosen)) }
  }

  claim if chosen is some(at) {
    result.contains(@miss_list(at, chosen))
      or (@today is some(today)
        and result.contains(@miss_list(at, chosen, @replays[today].schedule)))
  }

  // Today's schedule is judged if there is one, and its misses are in the report.
  claim if @today is some(at) {
    result.contains(@verdict_on_today(@replays[at])) and result.contains(@miss_list(at, chosen))
  } else {
    Study.verdict_on_today never called
  }

  claim before Study.miss_list(_, at, _, listed_already) {
    shows_all_misses
      or at == @featured(chosen)
      or (chosen == at and @today is some(today) and listed_already == @replays[today].schedule)
  }

  var text = overview(@recording, @findings) + @comparison()
  if chosen is some(at) {
    text += @recommendation(@replays[at].schedule)
  } else {
    text += "\nNo tested schedule catches {@target_text()} of each rule's episodes from every start.\n"
  }

  if @today is some(at) {
    verdict = @verdict_on_today(@replays[at])
    proof adding_keeps_parts(text, verdict)
    text += verdict
  }

  for at in 0..@replays.size {
    invariant if chosen is some(best) { text.contains(@recommendation(@replays[best].schedule)) }
    invariant if @today is some(today) { text.contains(@verdict_on_today(@replays[today])) }
    invariant every done in 0..at {
      if shows_all_misses or done == @featured(chosen) { text.contains(@miss_list(done, chosen)) }
    }

    if shows_all_misses or at == @featured(chosen) {
      listed = @miss_list(at, chosen)
      proof adding_keeps_parts(text, listed)
      text += listed
    }
  }

  // Today's table mustn't hide an episode that only the recommended schedule can miss.
  if not shows_all_misses and @today is some(today) and chosen is some(at) and at != today {
    unlisted = @miss_list(at, chosen, @replays[today].schedule)
    proof adding_keeps_parts(text, unlisted)
    text += unlisted
  }

  text
}
