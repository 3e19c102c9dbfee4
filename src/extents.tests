// Each character is a tick: # is trouble, . is clear, ? is unreadable and a space is a gap.
fn extents_of(picture: Str) -> Text {
  var marks = List<Mark>()
  for tick, character in picture.bytes {
    match character {
      '#' => marks.push(Mark { tick, status: :met })
      '.' => marks.push(Mark { tick, status: :clear })
      '?' => marks.push(Mark { tick, status: :unknown })
      else => {}
    }
  }

  find(marks, Span { first: -9, last: 99 })
    .map(extent => "{extent.seen.spans.map(span_text).join("+")} in {span_text(extent.reach)}")
    .join(", ")
}

fn span_text(span: Span) -> Text { "{span.first}..{span.last}" }

test extents_of {
  ""        => ""
  "..? ."   => ""
  ".###."   => "1..3 in 1..3"
  ".#.#."   => "1..1 in 1..1, 3..3 in 3..3"
  ".#  ##." => "1..1+4..5 in 1..5"
  ".#?#."   => "1..1+3..3 in 1..3"
  ". ?#  ." => "3..3 in 1..5"
  "#.#"     => "0..0 in -9..0, 2..2 in 2..99"
}
