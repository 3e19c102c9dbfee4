// Small recordings for tests, drawn as text.
import ./episodes { Finding }
import ./recording { Recording }
import ./rules
import ./samples { Change, Header, Metric, Sample }

// Draws one metric of a process named worker, with a character for each second. A digit is the
// value of a gauge, or how much a counter has grown since the tick before. A ? is a value that
// couldn't be read, a - is a sample that doesn't have the process, and a space is a gap.
pub fn sketch(metric: Metric, picture: Str) -> Recording {
  var drawn = Recording.new(Header { how_often: 1, started: Moment.epoch(), spacing_us: 1_000_000 })
  var is_running = false, total = 0
  for tick, character in picture.bytes {
    if character == ' ' { continue }
    var changes = List<Change>()
    if is_running and character == '-' { changes.push(:ended(7)) }
    if not is_running and character != '-' { changes.push(:began(7, "worker")) }
    is_running = character != '-'
    if character == '?' { changes.push(:set(7, metric, none)) }
    if character.to_digit(10) is some(digit) {
      total += digit
      changes.push(:set(7, metric, if metric.kind is :counter { total } else { digit }))
    }

    drawn.add(Sample { at_us: tick * 1_000_000, changes }) catch _ { panic("a sketch is in order") }
  }

  drawn
}

pub fn finding_of(drawn: Recording, definition: Str) -> Finding {
  defined = rules.parse("trouble: {definition}") catch _ { panic("the test's rule is wrong") }
  episodes.find(drawn, defined[0])
}

pub fn parsed(text: Str) -> Recording {
  lines = text.lines()
  var next = 0
  recording.parse(() => {
    next += 1
    copy (try lines.get(next - 1)).bytes
  })
}
