// What the operators read.
import time
import ./recording { Recording }

fn length_text(recording: Recording, ticks: Int) -> Text {
  time.format_duration(recording.duration_of(ticks))
}

// What was recorded, and what wasn't.
pub fn coverage(recording: Recording) -> Text {
  spacing = length_text(recording, 1)
  gaps = recording.gaps()
  var text = "Recorded {recording.processes.size.with_noun("process", "processes")} every {spacing}"
  text += " for {length_text(recording, recording.length())}"
  text += ", from {time.format_ms(recording.header.started)}.\n"
  if gaps.map(gap => gap.size()).max() is some(longest) {
    text += "It has {gaps.size.with_noun("gap", "gaps")}: "
    text += "{length_text(recording, gaps.sum(gap => gap.size()))} in all"
    text += ", and {length_text(recording, longest)} at the longest.\n"
  } else {
    text += "It has no gaps.\n"
  }

  text + "No claim is made about events shorter than {spacing}, or inside gaps.\n"
}
