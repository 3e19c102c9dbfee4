// Turns what each sample says about one rule and one process into the extents of episodes.
import ./grid { Span, Tick }
import ./ticks { Ticks }

pub type Status = met | clear | unknown

// A tick that has no Mark is as unknown as one that's marked so.
pub data Mark { tick: Tick, status: Status }

// `seen` has the ticks at which the trouble was recorded. `reach` adds the unknown ticks among and
// beside those, so it's the most that the episode can have lasted.
pub data Extent { seen: Ticks, reach: Span } where not seen.is_empty()

pub fn Extent.first(self) -> Tick { @seen.spans[0].first }

pub fn Extent.seen_ticks(self) -> Int { @seen.size() }

pub fn Extent.is_exact(self) -> Bool { @seen.spans[0] == @reach }

pub spec fn Extent.is_unrecorded(self, tick: Int) -> Bool {
  @reach.first <= tick <= @reach.last and not @seen.has(tick)
}

pub spec fn was_met(tick: Int, marks: [Mark]) -> Bool {
  any mark in marks { mark.tick == tick and mark.status is :met }
}

spec fn were_all_met(seen: Ticks, marks: [Mark]) -> Bool {
  every span in seen.spans {
    every tick in span.first..=span.last { was_met(tick, marks) }
  }
}

// Each mark is at a later tick than the one before, and all are in this life.
pub spec fn are_rising_within(marks: [Mark], life: Span) -> Bool {
  every at, mark in marks {
    life.has(mark.tick) and every later in at + 1..marks.size { mark.tick < marks[later].tick }
  }
}

spec fn was_clear(tick: Int, marks: [Mark]) -> Bool {
  any mark in marks { mark.tick == tick and mark.status is :clear }
}

spec fn are_within(seen: Ticks, first: Int, last: Int) -> Bool {
  every span in seen.spans { first <= span.first and span.last <= last }
}

// No sample shows the trouble ending inside the extent's reach, and the reach goes on each way
// until a sample does or the life ends.
spec fn is_whole_spell(extent: Extent, marks: [Mark], life: Span) -> Bool {
  reach = extent.reach
  (every mark in marks { not (mark.status is :clear and reach.has(mark.tick)) })
    and (reach.first == life.first or was_clear(reach.first - 1, marks))
    and (reach.last == life.last or was_clear(reach.last + 1, marks))
    and are_within(extent.seen, reach.first, reach.last)
}

pub spec fn has_all_trouble(extent: Extent, marks: [Mark]) -> Bool {
  every mark in marks {
    if mark.status is :met and extent.reach.has(mark.tick) { extent.seen.has(mark.tick) }
  }
}

pub spec fn are_in_turn(extents: [Extent]) -> Bool {
  every at, extent in extents {
    every later in at + 1..extents.size { extent.reach.last < extents[later].reach.first }
  }
}

// An episode ends only when a sample shows that it has, so a gap doesn't make two out of one.
pub fn find(marks: [Mark], life: Span) -> List<Extent> {
  proved require are_rising_within(marks, life)

  // Trouble is never made up for a tick that's unknown, or in a gap.
  claim every extent in result { were_all_met(extent.seen, marks) }
  claim result.is_empty() or any mark in marks { mark.status is :met }

  // No recorded trouble is lost.
  claim every mark in marks {
    if mark.status is :met {
      any extent in result { extent.seen.has(mark.tick) }
    }
  }

  claim every extent in result { has_all_trouble(extent, marks) }

  // One spell is one episode, so no tick is in two.
  claim every extent in result { is_whole_spell(extent, marks, life) }
  claim are_in_turn(result)

  var extents = List<Extent>(), seen = Ticks(), earliest = life.first
  for at, mark in marks {
    // `earliest` is just after the last clear mark, and `seen` has the trouble since then.
    invariant earliest == life.first or was_clear(earliest - 1, marks)
    invariant every done in marks[..at] {
      if done.status is :clear { done.tick < earliest }
    }

    invariant if at == 0 {
      seen.is_empty() and earliest == life.first
    } else {
      earliest <= marks[at - 1].tick + 1 and are_within(seen, earliest, marks[at - 1].tick)
    }

    invariant every extent in extents {
      is_whole_spell(extent, marks, life) and extent.reach.last < earliest
    }

    match mark.status {
      :met => seen.push(mark.tick)
      :clear => {
        if not seen.is_empty() {
          extents.push(Extent { seen, reach: Span { first: earliest, last: mark.tick - 1 } })
          seen = Ticks()
        }

        earliest = mark.tick + 1
      }
      :unknown => {}
    }
  }

  if not seen.is_empty() {
    extents.push(Extent { seen, reach: Span { first: earliest, last: life.last } })
  }

  extents
}

pub spec fn is_seen_in_any(extents: [Extent], tick: Int) -> Bool {
  any extent in extents { extent.seen.has(tick) }
}

pub spec fn trouble_outside(extents: [Extent], marks: [Mark]) -> Int {
  marks.count(mark => mark.status is :met and not is_seen_in_any(extents, mark.tick))
}

// How many samples showed trouble at face value, but are in none of the extents that `marks` give.
pub fn count_left_out(at_face_value: [Mark], marks: [Mark]) -> Int {
  proved require marks.map(mark => mark.tick) == at_face_value.map(mark => mark.tick)
  claim every life: Span {
    if are_rising_within(marks, life) {
      result == trouble_outside(find(marks, life), at_face_value)
    }
  }

  var count = 0
  for at, mark in at_face_value {
    prove every life: Span {
      if are_rising_within(marks, life) and is_seen_in_any(find(marks, life), mark.tick) {
        was_met(mark.tick, marks)
      }
    }

    if mark.status is :met and marks[at].status is not :met { count += 1 }
  }

  count
}

// The ticks in this span that are marked as met.
pub fn met_during(marks: [Mark], span: Span) -> Ticks {
  proved require every at, mark in marks {
    every later in at + 1..marks.size { mark.tick < marks[later].tick }
  }

  claim every tick: Int {
    result.has(tick) == (span.has(tick) and was_met(tick, marks))
  }

  first = marks.partition_point(mark => mark.tick < span.first)
  end = marks.partition_point(mark => mark.tick <= span.last)
  var met = Ticks()
  for at in first..end {
    invariant every tick: Int {
      met.has(tick)
        == any done in first..at { marks[done].tick == tick and marks[done].status is :met }
    }

    prove every each in met.spans { met.has(each.last) }
    if marks[at].status is :met { met.push(marks[at].tick) }
  }

  met
}
