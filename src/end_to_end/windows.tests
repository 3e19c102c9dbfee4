// What's printed for a rule with a window.
import server/scenarios { CommandResult, run_command, write_file }
import /src/main { refused, with_tool }
import /src/sketches { sketch_file }
import ./tables { rows_under }

test "chunks are one episode over a window, and `for` counts its dips" with scenarios {
  with_tool(() => {
    write_file("rec", sketch_file("""
      7 end of day: written*4096 0 0 0 1 0 1 0 1 0 1 0 0 0 0 0 0 0 1 0 0 0 0 0
      8 helper:     written*4096 0 1 1 1 -
      """))
    write_file(
      "rules",
      """
        raw: written > 10K/s in end of day
        flood: written > 10K/s over 500ms
        long: written > 10K/s over 500ms for 700ms in end of day
        longer: written > 10K/s over 500ms for 800ms in end of day
        """,
    )
    report = """
      Recorded 2 processes every 100ms for 2.3s, from 2027-01-08T22:00:00.000Z.
      It has no gaps.
      No claim is made about events shorter than 100ms, or inside gaps.

      raw: 5 episodes
      flood: 1 episode (4 readings left out by the window)
      long: 1 episode (1 reading left out by the window)
      longer: 0 episodes (1 reading left out by the window)

      Rule   Process     PID  First seen                Length    Met
      raw    end of day    7  2027-01-08T22:00:00.300Z   100ms      -
      raw    end of day    7  2027-01-08T22:00:00.500Z   100ms      -
      raw    end of day    7  2027-01-08T22:00:00.700Z   100ms      -
      raw    end of day    7  2027-01-08T22:00:00.900Z   100ms      -
      raw    end of day    7  2027-01-08T22:00:01.700Z   100ms      -
      flood  end of day    7  2027-01-08T22:00:00.300Z   700ms  400ms
      long   end of day    7  2027-01-08T22:00:00.300Z   700ms  400ms

      """
    expect run_command("episodes rec rules") == CommandResult { stdout: report }
  })
}

test "a share window is rounded up to whole ticks, and needs all of its share" with scenarios {
  with_tool(() => {
    write_file("rec", sketch_file("""
      7 saver: state   S S S D D S S S S D D S S S S S D D S S S S S D S S S
               threads 2
      """))
    write_file(
      "rules",
      """
        io: state is disk-wait 50% of 400ms
        rounded: state is disk-wait 50% of 310ms
        more: state is disk-wait 51% of 400ms
        """,
    )
    report = """
      Recorded 1 process every 100ms for 2.7s, from 2027-01-08T22:00:00.000Z.
      It has no gaps.
      No claim is made about events shorter than 100ms, or inside gaps.

      io: 2 episodes (1 reading left out by the window) (only one thread was watched in 1 process)
      rounded: 2 episodes (1 reading left out by the window) (only one thread was watched in 1 process)
      more: 0 episodes (7 readings left out by the window) (only one thread was watched in 1 process)

      Rule     Process  PID  First seen                Length    Met
      io       saver      7  2027-01-08T22:00:00.300Z   800ms  400ms
      io       saver      7  2027-01-08T22:00:01.600Z   200ms  200ms
      rounded  saver      7  2027-01-08T22:00:00.300Z   800ms  400ms
      rounded  saver      7  2027-01-08T22:00:01.600Z   200ms  200ms

      """
    expect run_command("episodes rec rules") == CommandResult { stdout: report }
  })
}

test "a CPU window takes the place of the balance, and still allows for lag" with scenarios {
  with_tool(() => {
    write_file("rec", sketch_file("""
      7 steady: cpu*1000 0 70 90  70  90 80  89 90 80 80 70
      8 busy:   cpu*1000 0 0  100 100 50 100 80 0  0  0  0
      9 idle:   cpu*1000 0 50 0   0   20 0   0  50 50 50 50
      """))
    write_file(
      "rules",
      """
        hot: cpu > 80% over 500ms
        idle: cpu < 10% over 500ms in idle
        stall: cpu <= 0% over 300ms
        """,
    )
    report = """
      Recorded 3 processes every 100ms for 1.1s, from 2027-01-08T22:00:00.000Z.
      It has no gaps.
      No claim is made about events shorter than 100ms, or inside gaps.

      hot: 1 episode (4 readings left out by the window)
      idle: 1 episode
      stall: 1 episode (5 readings left out by the window)

      Rule   Process  PID  First seen                Length    Met
      hot    busy       8  2027-01-08T22:00:00.200Z   400ms  300ms
      idle   idle       9  2027-01-08T22:00:00.200Z   500ms  400ms
      stall  busy       8  2027-01-08T22:00:00.700Z  400ms+  400ms
      A + marks an episode that touches unrecorded time, and may have been longer.

      """
    expect run_command("episodes rec rules") == CommandResult { stdout: report }
  })
}

test "a schedule that lands only in a share episode's dips misses it" with scenarios {
  with_tool(() => {
    write_file("rec", sketch_file("""
      7 pool: fds 5 5 5 300 5 300 5 300 5 300 5 5 5 5 5 5 5 300 300 5 5 5 5 5
      """))
    write_file(
      "rules",
      """
        spike: fds > 200 50% of 400ms
        """,
    )
    report = """
      Recorded 1 process every 100ms for 2.4s, from 2027-01-08T22:00:00.000Z.
      It has no gaps.
      No claim is made about events shorter than 100ms, or inside gaps.

      spike: 2 episodes

      Episodes caught from the worst / average / best start:
      Every  Jitter  Looks/h  Starts    spike (2)  Meets 50%
      200ms    none    18000       2  1 / 1.5 / 2        yes
      300ms    none    12000       3  1 / 1.7 / 2        yes
      600ms    none     6000       6  0 / 0.8 / 2         no

      Recommended: look every 300ms without jitter (12000 looks an hour).
      It's the cheapest tested schedule that catches 50% of each rule's episodes from every starting offset.

      Still missed when looking every 300ms without jitter, out of 3 starts:
      Rule   Process  PID  First seen                Length    Met  Missed  Unknown  At worst start
      spike  pool       7  2027-01-08T22:00:01.700Z   200ms  200ms       1        0  missed
      The worst start for spike is at offset 100ms, and catches 1 of 2.

      """
    expect run_command(
      "replay rec rules --jitter 0 --target 50 --every 200ms --every 300ms --every 600ms"
    ) == CommandResult { stdout: report }
  })
}

test "a share window skips unrecorded time, and a look there is unknown" with scenarios {
  with_tool(() => {
    write_file("rec", sketch_file("""
      7 pool: fds 5 5 5 5 300 _ _ _ 5 300 ? 5 5 5 5 300 300 300 300 300 5 5 5 5
      """))
    write_file(
      "rules",
      """
        spike: fds > 200 60% of 300ms
        """,
    )
    report = """
      Recorded 1 process every 100ms for 2.4s, from 2027-01-08T22:00:00.000Z.
      It has 1 gap: 300ms in all, and 300ms at the longest.
      No claim is made about events shorter than 100ms, or inside gaps.

      spike: 2 episodes (fds couldn't be read 1 time)

      Episodes caught from the worst / average / best start:
      Every  Jitter  Looks/h  Starts    spike (2)  Meets 50%
      200ms    none    18000       2  2 / 2.0 / 2        yes
      500ms    none     7200       5  1 / 1.2 / 2        yes

      Recommended: look every 500ms without jitter (7200 looks an hour).
      It's the cheapest tested schedule that catches 50% of each rule's episodes from every starting offset.

      Still missed when looking every 500ms without jitter, out of 5 starts:
      Rule   Process  PID  First seen                Length    Met  Missed  Unknown  At worst start
      spike  pool       7  2027-01-08T22:00:00.400Z  300ms+  200ms       1        3  unknown
      The worst start for spike is at offset 0s, and catches 1 of 2.
      A + marks an episode that touches unrecorded time, and may have been longer.
      Unknown means that a look fell in unrecorded time. It never counts as caught.

      """
    expect run_command("replay rec rules --jitter 0 --target 50 --every 200ms --every 500ms")
      == CommandResult { stdout: report }
  })
}

test "an `over` episode is caught by the average between two looks" with scenarios {
  with_tool(() => {
    write_file("rec", sketch_file("""
      7 loader: written*4096 0 0 0 1 0 1 0 1 0 1 0 0 0 0 0 0 0 0 0 1 0 0 1 0 0 0 0 0 0 0
      """))
    write_file(
      "rules",
      """
        flood: written > 10K/s over 500ms
        """,
    )
    report = """
      Recorded 1 process every 100ms for 3s, from 2027-01-08T22:00:00.000Z.
      It has no gaps.
      No claim is made about events shorter than 100ms, or inside gaps.

      flood: 2 episodes

      Episodes caught from the worst / average / best start:
      Every  Jitter  Looks/h  Starts    flood (2)  Meets 50%
      300ms    none    12000       3  2 / 2.0 / 2        yes
      500ms    none     7200       5  1 / 1.4 / 2        yes
         1s    none     3600      10  0 / 0.5 / 1         no

      Recommended: look every 500ms without jitter (7200 looks an hour).
      It's the cheapest tested schedule that catches 50% of each rule's episodes from every starting offset.

      Still missed when looking every 500ms without jitter, out of 5 starts:
      Rule   Process  PID  First seen                Length    Met  Missed  Unknown  At worst start
      flood  loader     7  2027-01-08T22:00:01.900Z   400ms  200ms       3        0  missed
      The worst start for flood is at offset 0s, and catches 1 of 2.

      """
    expect run_command(
      "replay rec rules --jitter 0 --target 50 --every 300ms --every 500ms --every 1s"
    ) == CommandResult { stdout: report }
  })
}

test "the tables have a Met column even if the rule with a window has no episodes" with scenarios {
  with_tool(() => {
    write_file("rules", "spike: fds > 100\nleak: fds > 999 1% of 1s")
    expect rows_under("Rule", run_command("episodes night rules").stdout)
      == ["spike worker 7 2027-01-08T22:00:00.100Z 100ms -"]
    expect rows_under("Rule", run_command("replay night rules --every 200ms --jitter 0").stdout)
      == ["spike worker 7 2027-01-08T22:00:00.100Z 100ms - 1 0 missed"]
  })
}

test "a window of the wrong kind, or in the wrong place, is refused by its line" with scenarios {
  with_tool(() => {
    write_file("kind", "flood: written > 10K/s over 1s\nspike: fds > 200 over 1s\n")
    write_file("place", "spike: fds > 200 50% of 1s\n\nflood: written > 10K/s in loader over 1s\n")
    expect run_command("episodes night kind")
      == refused("kind, line 2: `over DURATION` is for cpu, faults, read and written")
    expect run_command("episodes night place") == refused(
      "place, line 3: a rule can have one window, straight after its test and before `for` and `in`"
    )
  })
}
