// Turns what each sample says about one rule and one process into the extents of episodes.
import ./grid { Span, Tick }

pub type Status = met | clear | unknown

// A tick that has no Mark is as unknown as one that's marked so.
pub data Mark { tick: Tick, status: Status }

// `seen` has the ticks at which the trouble was recorded. `reach` adds the unknown ticks among and
// beside those, so it's the most that the episode can have lasted.
pub data Extent { seen: List<Span>, reach: Span } where seen.size > 0

pub fn Extent.first(self) -> Tick { @seen[0].first }

pub fn Extent.seen_ticks(self) -> Int { @seen.sum(span => span.size()) }

pub fn Extent.is_exact(self) -> Bool { @seen[0] == @reach }

// An episode ends only when a sample shows that it has, so a gap doesn't make two out of one. The
// marks are in order, and inside `life`.
pub fn find(marks: [Mark], life: Span) -> List<Extent> {
  var extents = List<Extent>(), seen = List<Span>(), earliest = life.first
  for mark in marks {
    match mark.status {
      :met => add_tick(edit seen, mark.tick)
      :clear => {
        if seen.size > 0 {
          extents.push(Extent { seen, reach: Span { first: earliest, last: mark.tick - 1 } })
          seen = []
        }

        earliest = mark.tick + 1
      }
      :unknown => {}
    }
  }

  if seen.size > 0 {
    extents.push(Extent { seen, reach: Span { first: earliest, last: life.last } })
  }

  extents
}

fn add_tick(edit spans: List<Span>, tick: Tick) {
  if edit spans.last() is some(span) and span.last + 1 == tick {
    span.last = tick
  } else {
    spans.push(Span { first: tick, last: tick })
  }
}
