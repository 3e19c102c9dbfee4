// What's printed for a `cpu` rule that goes by its balance.
import server/scenarios { CommandResult, run_command, write_file }
import /src/main { with_tool }
import /src/sketches { sketch_file }

test "a steady load below the limit is no episode, and one above it is one" with scenarios {
  with_tool(() => {
    write_file("rec", sketch_file("""
      7 light: cpu*1000 0 70 80 90  60 80 70 90  60 80 70
      8 heavy: cpu*1000 0 90 80 100 70 90 80 100 70 90 80
      """))
    write_file("rules", "calm: cpu > 80% in light\nbusy: cpu > 80% in heavy\n")
    report = """
      Recorded 2 processes every 100ms for 1.1s, from 2027-01-08T22:00:00.000Z.
      It has no gaps.
      No claim is made about events shorter than 100ms, or inside gaps.

      calm: 0 episodes (2 readings left out as too near the limit)
      busy: 1 episode (1 reading left out as too near the limit)

      Rule  Process  PID  First seen                Length
      busy  heavy      8  2027-01-08T22:00:00.100Z  700ms+
      A + marks an episode that touches unrecorded time, and may have been longer.

      """
    expect run_command("episodes rec rules") == CommandResult { stdout: report }
  })
}

test "a swing of exactly 30ms begins or ends an episode, and `for` counts its dips" with scenarios {
  with_tool(() => {
    write_file("rec", sketch_file("cpu*1000 0 0 100 0 100 90 50 100 100 60 100 100 0 0"))
    write_file("rules", "busy: cpu > 80%\nlong: cpu > 80% for 500ms\n")
    report = """
      Recorded 1 process every 100ms for 1.4s, from 2027-01-08T22:00:00.000Z.
      It has no gaps.
      No claim is made about events shorter than 100ms, or inside gaps.

      busy: 2 episodes (1 reading left out as too near the limit)
      long: 1 episode (1 reading left out as too near the limit)

      Rule  Process  PID  First seen                Length
      busy  worker     7  2027-01-08T22:00:00.400Z   200ms
      busy  worker     7  2027-01-08T22:00:00.700Z   500ms
      long  worker     7  2027-01-08T22:00:00.700Z   500ms

      """
    expect run_command("episodes rec rules") == CommandResult { stdout: report }
  })
}

test "a `<` rule's balance runs the other way, and a limit of 0% has none" with scenarios {
  with_tool(() => {
    write_file("rec", sketch_file("cpu*1000 0 100 0 30 0 0 100 0 100"))
    write_file("rules", "idle: cpu < 20%\nstalled: cpu <= 0%\n")
    report = """
      Recorded 1 process every 100ms for 900ms, from 2027-01-08T22:00:00.000Z.
      It has no gaps.
      No claim is made about events shorter than 100ms, or inside gaps.

      idle: 1 episode (1 reading left out as too near the limit)
      stalled: 3 episodes

      Rule     Process  PID  First seen                Length
      idle     worker     7  2027-01-08T22:00:00.200Z   400ms
      stalled  worker     7  2027-01-08T22:00:00.200Z   100ms
      stalled  worker     7  2027-01-08T22:00:00.400Z   200ms
      stalled  worker     7  2027-01-08T22:00:00.700Z   100ms

      """
    expect run_command("episodes rec rules") == CommandResult { stdout: report }
  })
}

test "a gap adds nothing to the balance, and ends no episode" with scenarios {
  with_tool(() => {
    write_file("rec", sketch_file("cpu*1000 0 0 100 100 70 _ 0 100 100 0"))
    write_file("rules", "busy: cpu > 80%\n")
    report = """
      Recorded 1 process every 100ms for 1s, from 2027-01-08T22:00:00.000Z.
      It has 1 gap: 100ms in all, and 100ms at the longest.
      No claim is made about events shorter than 100ms, or inside gaps.

      busy: 1 episode

      Rule  Process  PID  First seen                Length
      busy  worker     7  2027-01-08T22:00:00.200Z  500ms+
      A + marks an episode that touches unrecorded time, and may have been longer.

      """
    expect run_command("episodes rec rules") == CommandResult { stdout: report }
  })
}

test "an episode runs from the last of equal lows to the first of equal highs" with scenarios {
  with_tool(() => {
    write_file("rec", sketch_file("""
      7 worker: cpu*1000 0 0 100 100 100 90  0  0 0 0  0 0 0
      8 other:  cpu*1000 0 0 80  80  100 100 80 0 0 90 0 0 0
      """))
    write_file("rules", "busy: cpu >= 80%\n")
    report = """
      Recorded 2 processes every 100ms for 1.3s, from 2027-01-08T22:00:00.000Z.
      It has no gaps.
      No claim is made about events shorter than 100ms, or inside gaps.

      busy: 2 episodes (4 readings left out as too near the limit)

      Rule  Process  PID  First seen                Length
      busy  worker     7  2027-01-08T22:00:00.200Z   400ms
      busy  other      8  2027-01-08T22:00:00.400Z   200ms

      """
    expect run_command("episodes rec rules") == CommandResult { stdout: report }
  })
}

test "a slower schedule takes its averages at face value" with scenarios {
  with_tool(() => {
    write_file("rec", sketch_file("cpu*1000 0 0 100 0 100 90 50 100 100 60 100 100 0 0"))
    write_file("rules", "busy: cpu > 80%\n")
    report = """
      Recorded 1 process every 100ms for 1.4s, from 2027-01-08T22:00:00.000Z.
      It has no gaps.
      No claim is made about events shorter than 100ms, or inside gaps.

      busy: 2 episodes (1 reading left out as too near the limit)

      Episodes caught from the worst / average / best start:
      Every  Jitter  Looks/h  Starts     busy (2)  Meets 50%
      200ms    none    18000       2  1 / 1.5 / 2        yes
      300ms    none    12000       3  1 / 1.0 / 1        yes
      500ms    none     7200       5  0 / 0.8 / 2         no

      Recommended: look every 300ms without jitter (12000 looks an hour).
      It's the cheapest tested schedule that catches 50% of each rule's episodes from every starting offset.

      Still missed when looking every 300ms without jitter, out of 3 starts:
      Rule  Process  PID  First seen                Length  Missed  Unknown  At worst start
      busy  worker     7  2027-01-08T22:00:00.400Z   200ms       3        0  missed
      The worst start for busy is at offset 0s, and catches 1 of 2.

      """
    expect run_command(
      "replay rec rules --every 200ms --every 300ms --every 500ms --jitter 0 --target 50"
    ) == CommandResult { stdout: report }
  })
}

test "a read that's known to have been late makes no episode" with scenarios {
  with_tool(() => {
    write_file("rec", sketch_file("""
      7 timed:   cpu*1000       0 100 100 140 60 100 100
                 read_late*1000 0 0   0   40
      8 untimed: cpu*1000       0 100 100 140 60 100 100
      """))
    write_file(
      "rules",
      """
        over: cpu > 100%
        averaged: cpu > 100% over 200ms
        busy: cpu > 20% in timed
        """,
    )
    report = """
      Recorded 2 processes every 100ms for 700ms, from 2027-01-08T22:00:00.000Z.
      It has no gaps.
      No claim is made about events shorter than 100ms, or inside gaps.

      over: 1 episode
      averaged: 1 episode
      busy: 1 episode

      Rule      Process  PID  First seen                Length    Met
      over      untimed    8  2027-01-08T22:00:00.300Z   100ms      -
      averaged  untimed    8  2027-01-08T22:00:00.300Z   100ms  100ms
      busy      timed      7  2027-01-08T22:00:00.100Z  600ms+      -
      A + marks an episode that touches unrecorded time, and may have been longer.

      """
    expect run_command("episodes rec rules") == CommandResult { stdout: report }
  })
}
