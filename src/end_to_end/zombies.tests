// For a rule with `<` or `<=`, a process has ended once it's a zombie.
import server/scenarios { CommandResult, run_command, write_file }
import /src/main { with_tool }
import /src/sketches { sketch_file }

test "a worker that has finished isn't short of descriptors or memory" with scenarios {
  with_tool(() => {
    write_file("rec", sketch_file("""
      7 boss:    state          S  S  S  S  S  S  S  S  S  S  S S S S S S
                 fds            8  8  8  8  8  8  8  8  8  8
                 memory*1048576 20 20 20 20 20 20 20 20 20 20
      8 worker:  state          S  S  S  Z  Z  Z  Z  Z  -
                 fds            8  8  8  0
                 memory*1048576 20 20 20 0
      9 worker:  state          S  S  S  S  S  S  Z  Z  Z  Z  Z -
                 fds            8  8  8  8  8  8  0
                 memory*1048576 20 20 20 20 20 20 0
      10 worker: state          S  S  S  S  S  S  S  S  S  Z  Z Z Z Z -
                 fds            8  8  8  8  8  8  8  8  8  0
                 memory*1048576 20 20 20 20 20 20 20 20 20 0
      """))
    write_file("rules", "lost: fds < 3\ntiny: memory <= 1M\nunreaped: state is zombie\n")
    report = """
      Recorded 4 processes every 100ms for 1.6s, from 2027-01-08T22:00:00.000Z.
      It has no gaps.
      No claim is made about events shorter than 100ms, or inside gaps.

      lost: 0 episodes
      tiny: 0 episodes
      unreaped: 3 episodes

      Rule      Process  PID  First seen                Length
      unreaped  worker     8  2027-01-08T22:00:00.300Z   500ms
      unreaped  worker     9  2027-01-08T22:00:00.600Z   500ms
      unreaped  worker    10  2027-01-08T22:00:00.900Z   500ms

      """
    expect run_command("episodes rec rules") == CommandResult { stdout: report }
  })
}

test "a low level is over when its process is a zombie, for `for` and windows too" with scenarios {
  with_tool(() => {
    write_file("rec", sketch_file("""
      7 worker: state S S S S S S Z Z Z Z Z - -
                fds   8 8 8 2 2 2 0
      8 boss:   state S
                fds   8
      """))
    write_file("rules", "lost: fds < 3\nlong: fds < 3 for 400ms\noften: fds < 3 50% of 800ms\n")
    report = """
      Recorded 2 processes every 100ms for 1.3s, from 2027-01-08T22:00:00.000Z.
      It has no gaps.
      No claim is made about events shorter than 100ms, or inside gaps.

      lost: 1 episode
      long: 0 episodes
      often: 0 episodes (3 readings left out by the window)

      Rule  Process  PID  First seen                Length  Met
      lost  worker     7  2027-01-08T22:00:00.300Z   300ms    -

      """
    expect run_command("episodes rec rules") == CommandResult { stdout: report }
  })
}

test "a zombie isn't idle, but its last growth still counts for a `>` rule" with scenarios {
  with_tool(() => {
    write_file("rec", sketch_file("""
      7 worker: state        R R   R   R   R   Z    Z  Z  Z  Z  Z  Z  Z  Z  Z  -  -
                cpu*1000     0 100 100 100 100 100  0  0  0  0  0  0  0  0  0
                written*4096 0 1   1   1   1   1280 0  0  0  0  0  0  0  0  0
      8 boss:   state        S
                cpu*1000     0 50  50  50  50  50   50 50 50 50 50 50 50 50 50 50 50
                written*4096 0 1   1   1   1   1    1  1  1  1  1  1  1  1  1  1  1
      """))
    write_file(
      "rules",
      "hung: cpu < 5%\nstalled: written < 1K/s\nbusy: cpu > 80%\nflood: written > 10M/s\n",
    )
    report = """
      Recorded 2 processes every 100ms for 1.7s, from 2027-01-08T22:00:00.000Z.
      It has no gaps.
      No claim is made about events shorter than 100ms, or inside gaps.

      hung: 0 episodes
      stalled: 0 episodes
      busy: 1 episode
      flood: 1 episode

      Rule   Process  PID  First seen                Length
      busy   worker     7  2027-01-08T22:00:00.100Z  500ms+
      flood  worker     7  2027-01-08T22:00:00.500Z   100ms
      A + marks an episode that touches unrecorded time, and may have been longer.

      """
    expect run_command("episodes rec rules") == CommandResult { stdout: report }
  })
}

test "a process that was only ever a zombie still matches `in`" with scenarios {
  with_tool(() => {
    write_file("rec", sketch_file("""
      7 worker: state S S S S _ Z Z Z Z - -
                fds   8 8 2 2 _ 0
      8 boss:   state S
                fds   8
      9 helper: state Z Z Z Z Z Z -
                fds   0
      """))
    write_file("rules", "lost: fds < 3 in worker\ngone: fds < 3 in helper\n")
    report = """
      Recorded 3 processes every 100ms for 1.1s, from 2027-01-08T22:00:00.000Z.
      It has 1 gap: 100ms in all, and 100ms at the longest.
      No claim is made about events shorter than 100ms, or inside gaps.

      lost: 1 episode
      gone: 0 episodes

      Rule  Process  PID  First seen                Length
      lost  worker     7  2027-01-08T22:00:00.200Z  200ms+
      A + marks an episode that touches unrecorded time, and may have been longer.

      """
    expect run_command("episodes rec rules") == CommandResult { stdout: report }
  })
}

test "workers that have finished don't sway the recommendation" with scenarios {
  with_tool(() => {
    write_file("rec", sketch_file("""
      7 boss:   state S S S S S S S S S S S S S S S S S S S S
                fds   8 8 8 2 2 2 2 2 8 8 8 8 8 8 8
      8 worker: state S S S S S S S S S S Z -
                fds   8 8 8 8 8 8 8 8 8 8 0
      9 worker: state S S S S S S S S S S S S S S Z Z -
                fds   8 8 8 8 8 8 8 8 8 8 8 8 8 8 0
      """))
    write_file("rules", "lost: fds < 3\n")
    report = """
      Recorded 3 processes every 100ms for 2s, from 2027-01-08T22:00:00.000Z.
      It has no gaps.
      No claim is made about events shorter than 100ms, or inside gaps.

      lost: 1 episode

      Episodes caught from the worst / average / best start:
      Every  Jitter  Looks/h  Starts     lost (1)  Meets 95%
      200ms    none    18000       2  1 / 1.0 / 1        yes
      500ms    none     7200       5  1 / 1.0 / 1        yes
         1s    none     3600      10  0 / 0.5 / 1         no

      Recommended: look every 500ms without jitter (7200 looks an hour).
      It's the cheapest tested schedule that catches 95% of each rule's episodes from every starting offset.

      Nothing is missed from any tested start when looking every 500ms without jitter.

      """
    expect run_command(
      "replay rec rules --jitter 0 --target 95 --every 200ms --every 500ms --every 1000ms"
    ) == CommandResult { stdout: report }
  })
}

test "a look at a zombie can't show that its counter had stalled" with scenarios {
  with_tool(() => {
    write_file("rec", sketch_file("""
      7 worker: state        R R R R R R Z Z Z Z Z Z Z Z Z Z - -
                written*4096 0 1 1 1 0 0 0 0 0 0 0 0 0 0 0 0
      8 boss:   state        S
                written*4096 0 1 1 1 1 1 1 1 1 1 1 1 1 1 1 1 1 1
      """))
    write_file("rules", "stalled: written < 1K/s\n")
    report = """
      Recorded 2 processes every 100ms for 1.8s, from 2027-01-08T22:00:00.000Z.
      It has no gaps.
      No claim is made about events shorter than 100ms, or inside gaps.

      stalled: 1 episode

      Episodes caught from the worst / average / best start:
      Every  Jitter  Looks/h  Starts  stalled (1)  Meets 95%
      200ms    none    18000       2  0 / 0.5 / 1         no
      300ms    none    12000       3  0 / 0.0 / 0         no

      No tested schedule catches 95% of each rule's episodes from every start.

      Still missed when looking every 200ms without jitter, out of 2 starts:
      Rule     Process  PID  First seen                Length  Missed  Unknown  At worst start
      stalled  worker     7  2027-01-08T22:00:00.400Z   200ms       1        0  missed
      The worst start for stalled is at offset 0s, and catches 0 of 1.

      """
    expect run_command("replay rec rules --jitter 0 --target 95 --every 200ms --every 300ms")
      == CommandResult { exit_code: 1, stdout: report }
  })
}

test "a process that's exiting can be short of memory just before it's a zombie" with scenarios {
  with_tool(() => {
    write_file("rec", sketch_file("""
      7 boss:   state          S    S    S    S    S S S S
                memory*1048576 20
      8 worker: state          S    S    S    S    R Z -
                memory*1048576 2048 2048 2048 2048 0
      """))
    write_file("rules", "tiny: memory < 1M\nlasting: memory < 1M for 300ms\n")
    report = """
      Recorded 2 processes every 100ms for 800ms, from 2027-01-08T22:00:00.000Z.
      It has no gaps.
      No claim is made about events shorter than 100ms, or inside gaps.

      tiny: 1 episode
      lasting: 0 episodes

      Rule  Process  PID  First seen                Length
      tiny  worker     8  2027-01-08T22:00:00.400Z   100ms

      """
    expect run_command("episodes rec rules") == CommandResult { stdout: report }
  })
}
