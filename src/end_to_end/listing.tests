// What `episodes` prints: the gaps, each rule's line and the list.
import server/scenarios { CommandResult, run_command, write_file }
import /src/main { coverage, with_tool }
import /src/sketches { sketch_file }

test "a report begins with what was recorded" with scenarios {
  with_tool(() => {
    expect run_command("episodes night rules").stdout.starts_with(coverage)
  })
}

test "every gap is counted, including one before the first sample" with scenarios {
  with_tool(() => {
    write_file("patchy", sketch_file("fds _ - _ _ _ - _ _ -"))
    expect run_command("episodes patchy rules").stdout
      .contains("It has 3 gaps: 600ms in all, and 300ms at the longest.")
  })
}

test "episodes are listed by rule" with scenarios {
  listing = """

    spike: 1 episode
    stuck: 1 episode
    busy: 1 episode

    Rule   Process  PID  First seen                Length
    spike  worker     7  2027-01-08T22:00:00.100Z   100ms
    stuck  worker     7  2027-01-08T22:00:00.300Z  300ms+
    busy   worker     7  2027-01-08T22:00:00.900Z   100ms
    A + marks an episode that touches unrecorded time, and may have been longer.

    """
  with_tool(() => {
    expect run_command("episodes night rules") == CommandResult { stdout: coverage + listing }
  })
}

test "a rule that had nothing to go on says so" with scenarios {
  with_tool(() => {
    write_file("blind", "typo: fds > 1 in wroker\nflood: written > 1M/s")
    expect run_command("episodes night blind").stdout
      == coverage
        + "\ntypo: no process matches this rule\nflood: 0 episodes (written couldn't be read 10 times)\n"
  })
}

test "what was left out follows what couldn't be read, even if there's nothing to replay"
    with scenarios {
  with_tool(() => {
    write_file("rec", sketch_file("cpu*1000 0 90 ?"))
    write_file("rules", "busy: cpu > 80%")
    expect run_command("{each("episodes", "replay")} rec rules").stdout.contains(
      "busy: 0 episodes (cpu couldn't be read 1 time) (1 reading left out as too near the limit)\n"
    )
  })
}

test "a state rule says when only one of a process's threads was watched" with scenarios {
  recorded = sketch_file("""
    7 java: state   S S ?  S  T  S
            threads 1 1 40 40 40 1
    8 sh:   state   S D D  S
            threads 1
    """)
  report = """
    Recorded 2 processes every 100ms for 600ms, from 2027-01-08T22:00:00.000Z.
    It has no gaps.
    No claim is made about events shorter than 100ms, or inside gaps.

    io: 1 episode (state couldn't be read 1 time) (only one thread was watched in 1 process)
    shell: 1 episode
    stuck: 1 episode (state couldn't be read 1 time)

    Rule   Process  PID  First seen                Length
    io     sh         8  2027-01-08T22:00:00.100Z   200ms
    shell  sh         8  2027-01-08T22:00:00.100Z   200ms
    stuck  java       7  2027-01-08T22:00:00.400Z   100ms

    """
  with_tool(() => {
    write_file("rec", recorded)
    write_file(
      "rules",
      "io: state is disk-wait\nshell: state is disk-wait in sh\nstuck: state is stopped\n",
    )
    expect run_command("episodes rec rules") == CommandResult { stdout: report }
    expect run_command("replay rec rules").stdout.lines()[..8] == report.lines()[..8]
  })
}

test "`in` goes by any name that a process had, and by its first 15 bytes" with scenarios {
  with_tool(() => {
    write_file("rec", sketch_file("""
      7 sh:              fds  8  300 300  300 -
                         name sh sh  sort
      7 gzip:            fds  -  -   -    -   300 300 8
      8 settlement-work: fds  8  8   8    8   8   300 8 8
      """))
    write_file(
      "rules",
      """
        spike: fds > 200
        script: fds > 200 in sh
        long: fds > 200 in settlement-worker-a
        typo: fds > 200 in srot
        """,
    )
    report = """
      Recorded 3 processes every 100ms for 800ms, from 2027-01-08T22:00:00.000Z.
      It has no gaps.
      No claim is made about events shorter than 100ms, or inside gaps.

      spike: 3 episodes
      script: 1 episode
      long: 1 episode
      typo: no process matches this rule

      Rule    Process          PID  First seen                Length
      spike   sort               7  2027-01-08T22:00:00.100Z   300ms
      spike   gzip               7  2027-01-08T22:00:00.400Z   200ms
      spike   settlement-work    8  2027-01-08T22:00:00.500Z   100ms
      script  sort               7  2027-01-08T22:00:00.100Z   300ms
      long    settlement-work    8  2027-01-08T22:00:00.500Z   100ms

      """
    expect run_command("episodes rec rules") == CommandResult { stdout: report }
  })
}
