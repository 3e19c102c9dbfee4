// A set of ticks, kept as spans in order.
import ./grid { Span, Tick }

pub type Ticks { pub readonly spans: List<Span> = [] }
  // Each tick is listed once, and there's a tick that isn't between one span and the next.
  claim every at, span in @spans {
    every later in at + 1..@spans.size { span.last + 1 < @spans[later].first }
  }

pub spec fn Ticks.has(self, tick: Int) -> Bool {
  any span in @spans { span.first <= tick <= span.last }
}

pub fn Ticks.new() -> Ticks { Ticks {} }

pub fn Ticks.is_empty(self) -> Bool { @spans.is_empty() }

pub fn Ticks.size(self) -> Int { @spans.sum(span => span.size()) }

pub fn Ticks.push(edit self, tick: Tick) {
  proved require every span in @spans { span.last < tick }
  claim every other: Int { @has(other) == (other == tick or (old self).has(other)) }

  if edit @spans.last() is some(span) and span.last + 1 == tick {
    span.last = tick
  } else {
    @spans.push(Span { first: tick, last: tick })
  }
}

// The first span that has this tick or a later one.
pub fn Ticks.span_from(self, tick: Int) -> Span? {
  claim if result is some(found) { @spans.has(found) and tick <= found.last }
  claim every span in @spans {
    if tick <= span.last {
      result is some(found) and (found == span or found.last + 1 < span.first)
    }
  }

  @spans.get(@spans.partition_point(span => span.last < tick))
}
