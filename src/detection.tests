import ./samples { Metric }
import ./schedule { Schedule }
import ./sketches { finding_of, sketch }

// The first episode's outcome at each offset: c for caught, m for missed and u for unknown.
fn outcomes(metric: Metric, picture: Str, definition: Str, period: Int) -> Text {
  drawn = sketch(metric, picture)
  episode = finding_of(drawn, definition).episodes[0]
  List
    .filled_by(period, offset => {
      copy outcome(drawn, episode, Run { schedule: Schedule { period }, offset }).name[..1]
    })
    .join("")
}

test "a gauge is caught only by a look at a recorded moment of the trouble" {
  expect outcomes(:fds, "00990000", "fds > 5", 4) == "mmcc"
  expect outcomes(:fds, "09999000", "fds > 5", 4) == "cccc"
  expect outcomes(:fds, "09 90000", "fds > 5", 4) == "mcuc"
  expect outcomes(:fds, "0?900000", "fds > 5", 4) == "mucm"
  expect outcomes(:fds, "--9-----", "fds > 5", 4) == "mmcm"
}

test "a gap that a clear sample parts from the episode changes nothing" {
  expect outcomes(:fds, "0 090 00", "fds > 5", 4) == "mmmc"
}

test "an episode at the recording's edge may have been caught outside it" {
  expect outcomes(:fds, "90000000", "fds > 5", 4) == "cuuu"
  expect outcomes(:fds, "00000009", "fds > 5", 4) == "uuuc"
}

test "a counter keeps a burst that no look landed on, unless the average hides it" {
  expect outcomes(:faults, "000009000000", "faults > 2/s", 4) == "cccc"
  expect outcomes(:faults, "000008000000", "faults > 2/s", 4) == "mmmm"

  // A look in the middle of this burst shares it between two intervals.
  expect outcomes(:faults, "000005500000", "faults > 2/s", 4) == "cmcc"
}

test "a counter is lost if its process isn't there at both looks" {
  expect outcomes(:faults, "0000090-----", "faults > 0/s", 4) == "mccm"
  expect outcomes(:faults, "----09000000", "faults > 0/s", 4) == "cmmm"
}

test "a counter that's read in a gap or outside the recording decides nothing" {
  expect outcomes(:faults, "0000090 0000", "faults > 0/s", 4) == "cccu"
  expect outcomes(:faults, "0000090", "faults > 0/s", 4) == "uccu"
}

test "a stall shows in a counter only if it fills an interval" {
  expect outcomes(:faults, "99999000099999", "faults < 1/s", 4) == "cmmm"
}
