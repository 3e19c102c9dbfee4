import ./schedule { Schedule }
import ./sketches { finding_of, sketch }

// The first episode's outcome at each offset: c for caught, m for missed and u for unknown.
fn outcomes(picture: Str, definition: Str, period: Int) -> Text {
  drawn = sketch(picture, 1s)
  episode = finding_of(drawn, definition).episodes[0]
  List
    .filled_by(period, offset => {
      copy outcome(drawn, episode, Run { schedule: Schedule { period }, offset }).name[..1]
    })
    .join("")
}

test "a gauge is caught only by a look at a recorded moment of the trouble" {
  expect outcomes("fds 0 0 9 9 0 0 0 0", "fds > 5", 4) == "mmcc"
  expect outcomes("fds 0 9 9 9 9 0 0 0", "fds > 5", 4) == "cccc"
  expect outcomes("fds 0 9 _ 9 0 0 0 0", "fds > 5", 4) == "mcuc"
  expect outcomes("fds 0 ? 9 0 0 0 0 0", "fds > 5", 4) == "mucm"
  expect outcomes("fds - - 9 - - - - -", "fds > 5", 4) == "mmcm"
}

test "a gap that a clear sample parts from the episode changes nothing" {
  expect outcomes("fds 0 _ 0 9 0 _ 0 0", "fds > 5", 4) == "mmmc"
}

test "an episode at the recording's edge may have been caught outside it" {
  expect outcomes("fds 9 0 0 0 0 0 0 0", "fds > 5", 4) == "cuuu"
  expect outcomes("fds 0 0 0 0 0 0 0 9", "fds > 5", 4) == "uuuc"
}

test "a look in a dip misses a share episode, unless another falls in unrecorded time" {
  expect outcomes("fds 0 0 9 0 9 0 9 0 0 0 0", "fds > 5 50% of 4s", 2) == "cm"
  expect outcomes("fds 0 0 9 0 0 9 0 0 0 0 0", "fds > 5 50% of 4s", 5) == "cmcmm"
  expect outcomes("fds 0 0 9 0 _ 0 9 0 0 0 0", "fds > 5 50% of 4s", 5) == "mccmu"
  expect outcomes("fds 0 ? 9 0 0 9 0 _ 0 0 0", "fds > 5 50% of 4s", 3) == "muc"

  // The look at 3s is in a dip, and the one at 6s is just after the episode.
  expect outcomes("fds 0 0 9 0 0 9 ? 0 0 0 0", "fds > 5 50% of 4s", 3) == "umc"
}

test "an `over` episode is caught by a high average that has only a dip and a gap of it" {
  drawn = sketch("faults 0 9 0 _ 90 9", 1s)
  episode = finding_of(drawn, "faults > 5/s over 3s").episodes[0]
  expect outcome(drawn, episode, Run { schedule: Schedule { period: 3 }, offset: 1 }) == :caught
}

test "a counter keeps a burst that no look landed on, unless the average hides it" {
  expect outcomes("faults 0 0 0 0 0 9 0 0 0 0 0 0", "faults > 2/s", 4) == "cccc"
  expect outcomes("faults 0 0 0 0 0 8 0 0 0 0 0 0", "faults > 2/s", 4) == "mmmm"

  // A look in the middle of this burst shares it between two intervals.
  expect outcomes("faults 0 0 0 0 0 5 5 0 0 0 0 0", "faults > 2/s", 4) == "cmcc"
}

test "a counter is lost if its process isn't there at both looks" {
  expect outcomes("faults 0 0 0 0 0 9 0 - - - - -", "faults > 0/s", 4) == "mccm"
  expect outcomes("faults - - - - 0 9 0 0 0 0 0 0", "faults > 0/s", 4) == "cmmm"
}

test "a counter that's read in a gap or outside the recording decides nothing" {
  expect outcomes("faults 0 0 0 0 0 9 0 _ 0 0 0 0", "faults > 0/s", 4) == "cccu"
  expect outcomes("faults 0 0 0 0 0 9 0", "faults > 0/s", 4) == "uccu"
}

test "a stall shows in a counter only if it fills an interval" {
  expect outcomes("faults 9 9 9 9 9 0 0 0 0 9 9 9 9 9", "faults < 1/s", 4) == "cmmm"
}
