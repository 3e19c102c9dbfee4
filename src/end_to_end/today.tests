// What `--now` adds to the report of `replay`.
import server/scenarios { CommandResult, run_command, write_file }
import /src/main { refused, trouble, with_tool }
import /src/sketches { sketch_file }
import ./tables { listed_periods, miss_tables, rows_under }

// The worker has spikes of 100ms, 300ms, 500ms and 1.2s.
const four_spikes = sketch_file(
  "fds*100 0 0 3 0 0 0 0 0 3 3 3 0 0 0 0 3 3 3 3 3 0 0 0 0 0 3 3 3 3 3 3 3 3 3 3 3 3 0 0 0"
)

const four_spikes_overview = """
  Recorded 1 process every 100ms for 4s, from 2027-01-08T22:00:00.000Z.
  It has no gaps.
  No claim is made about events shorter than 100ms, or inside gaps.

  spike: 4 episodes

  """

fn replay_spikes(recorded: Str, options: Str) -> CommandResult {
  write_file("rec", recorded)
  write_file("rules", "spike: fds > 200\n")
  run_command("replay rec rules --jitter 0 {options}")
}

test "today's period is tried just as one from --every is, with jitter too" with scenarios {
  with_tool(() => {
    now = each("200ms", "300ms", "1.2s")
    tried = rows_under("Every", run_command("replay night rules --every 300ms --now {now}").stdout)
    expect tried.count(row => row.starts_with(now)) == 2
    expect tried
      == rows_under("Every", run_command("replay night rules --every 300ms --every {now}").stdout)
  })
}

test "the line about today's schedule follows all the recommendation's notes" with scenarios {
  with_tool(() => {
    write_file("more", trouble + "leak: fds > 999")
    expect run_command("replay night more --now 300ms").stdout.contains("""
      Record more finely to judge it.
      This says nothing about leak, which has no episodes.
      Today's schedule, every 300ms without jitter, doesn't meet the target.


      """)
  })
}

test "today's misses are marked as cured or not" with scenarios {
  with_tool(() => {
    report = """

      Episodes caught from the worst / average / best start:
      Every  Jitter  Looks/h  Starts    spike (4)  Meets 75%
      200ms    none    18000       2  3 / 3.5 / 4        yes
      300ms    none    12000       3  3 / 3.3 / 4        yes
         1s    none     3600      10  1 / 1.9 / 3         no

      Recommended: look every 300ms without jitter (12000 looks an hour).
      It's the cheapest tested schedule that catches 75% of each rule's episodes from every starting offset.
      Today's schedule, every 1s without jitter, doesn't meet the target.

      Still missed when looking every 1s without jitter, out of 10 starts:
      Rule   Process  PID  First seen                Length  Missed  Unknown  At worst start  Cured
      spike  worker     7  2027-01-08T22:00:00.200Z   100ms       9        0  missed          no
      spike  worker     7  2027-01-08T22:00:00.800Z   300ms       7        0  missed          yes
      spike  worker     7  2027-01-08T22:00:01.500Z   500ms       5        0  missed          yes
      The worst start for spike is at offset 100ms, and catches 1 of 4.

      """
    expect replay_spikes(four_spikes, "--target 75 --every 200ms --every 300ms --now 1s")
      == CommandResult { stdout: four_spikes_overview + report }
  })
}

test "today's period joins the usual ones, and can be recommended" with scenarios {
  with_tool(() => {
    report = """

      Episodes caught from the worst / average / best start:
      Every  Jitter  Looks/h  Starts    spike (4)  Meets 50%
      100ms    none    36000       1  4 / 4.0 / 4        yes
      200ms    none    18000       2  3 / 3.5 / 4        yes
      500ms    none     7200       5  2 / 2.8 / 3        yes
      600ms    none     6000       6  2 / 2.5 / 3        yes
         1s    none     3600      10  1 / 1.9 / 3         no
         2s    none     1800      20  0 / 1.1 / 2         no

      Recommended: look every 600ms without jitter (6000 looks an hour).
      It's the cheapest tested schedule that catches 50% of each rule's episodes from every starting offset.
      Today's schedule, every 600ms without jitter, meets the target.

      Still missed when looking every 600ms without jitter, out of 6 starts:
      Rule   Process  PID  First seen                Length  Missed  Unknown  At worst start  Cured
      spike  worker     7  2027-01-08T22:00:00.200Z   100ms       5        0  missed          no
      spike  worker     7  2027-01-08T22:00:00.800Z   300ms       3        0  missed          no
      spike  worker     7  2027-01-08T22:00:01.500Z   500ms       1        0  caught          no
      The worst start for spike is at offset 0s, and catches 2 of 4.

      """
    expect replay_spikes(four_spikes, "--target 50 --now 600ms")
      == CommandResult { stdout: four_spikes_overview + report }
  })
}

test "a period that --every and --now both name is tried once" with scenarios {
  with_tool(() => {
    report = """

      Episodes caught from the worst / average / best start:
      Every  Jitter  Looks/h  Starts    spike (4)  Meets 75%
      200ms    none    18000       2  3 / 3.5 / 4        yes
      300ms    none    12000       3  3 / 3.3 / 4        yes
         1s    none     3600      10  1 / 1.9 / 3         no

      Recommended: look every 300ms without jitter (12000 looks an hour).
      It's the cheapest tested schedule that catches 75% of each rule's episodes from every starting offset.
      Today's schedule, every 300ms without jitter, meets the target.

      Still missed when looking every 300ms without jitter, out of 3 starts:
      Rule   Process  PID  First seen                Length  Missed  Unknown  At worst start  Cured
      spike  worker     7  2027-01-08T22:00:00.200Z   100ms       2        0  missed          no
      The worst start for spike is at offset 0s, and catches 3 of 4.

      """
    expect replay_spikes(
      four_spikes,
      "--target 75 --every 200ms --every 300ms --every 1s --now 300ms",
    ) == CommandResult { stdout: four_spikes_overview + report }
  })
}

test "if nothing is recommended, no miss is called cured or not" with scenarios {
  with_tool(() => {
    report = """

      Episodes caught from the worst / average / best start:
      Every  Jitter  Looks/h  Starts    spike (4)  Meets 95%
      200ms    none    18000       2  3 / 3.5 / 4         no
      500ms    none     7200       5  2 / 2.8 / 3         no
         1s    none     3600      10  1 / 1.9 / 3         no

      No tested schedule catches 95% of each rule's episodes from every start.
      Today's schedule, every 1s without jitter, doesn't meet the target.

      Still missed when looking every 1s without jitter, out of 10 starts:
      Rule   Process  PID  First seen                Length  Missed  Unknown  At worst start  Cured
      spike  worker     7  2027-01-08T22:00:00.200Z   100ms       9        0  missed          -
      spike  worker     7  2027-01-08T22:00:00.800Z   300ms       7        0  missed          -
      spike  worker     7  2027-01-08T22:00:01.500Z   500ms       5        0  missed          -
      The worst start for spike is at offset 100ms, and catches 1 of 4.

      """
    expect replay_spikes(four_spikes, "--every 200ms --every 500ms --now 1s")
      == CommandResult { exit_code: 1, stdout: four_spikes_overview + report }
  })
}

test "today's table keeps the Met column and the closing lines" with scenarios {
  with_tool(() => {
    write_file("rec", sketch_file("""
      7 saver: state S S S S D D S D D S D D S S S S S S S S S S S S D D D _ S S S S S S S S S S S S
      8 writer: written*307200 0 0 0 0 0 0 0 0 0 0 0 0 0 0 1 1 1
      """))
    write_file(
      "rules",
      "slow: state is disk-wait 50% of 400ms in saver\nflood: written > 1M/s in writer\n",
    )
    report = """
      Recorded 2 processes every 100ms for 4s, from 2027-01-08T22:00:00.000Z.
      It has 1 gap: 100ms in all, and 100ms at the longest.
      No claim is made about events shorter than 100ms, or inside gaps.

      slow: 2 episodes
      flood: 1 episode

      Episodes caught from the worst / average / best start:
      Every  Jitter  Looks/h  Starts     slow (2)    flood (1)  Meets 95%
      200ms    none    18000       2  2 / 2.0 / 2  1 / 1.0 / 1        yes
      300ms    none    12000       3  1 / 1.7 / 2  1 / 1.0 / 1         no
         1s    none     3600      10  0 / 0.9 / 2  0 / 0.0 / 0         no

      Recommended: look every 200ms without jitter (18000 looks an hour).
      It's the cheapest tested schedule that catches 95% of each rule's episodes from every starting offset.
      Today's schedule, every 1s without jitter, doesn't meet the target.

      Still missed when looking every 1s without jitter, out of 10 starts:
      Rule   Process  PID  First seen                Length    Met  Missed  Unknown  At worst start  Cured
      slow   saver      7  2027-01-08T22:00:00.400Z   800ms  600ms       4        0  missed          yes
      slow   saver      7  2027-01-08T22:00:02.400Z  300ms+  300ms       6        1  missed          yes
      flood  writer     8  2027-01-08T22:00:01.400Z   300ms      -      10        0  missed          yes
      The worst start for slow is at offset 200ms, and catches 0 of 2.
      The worst start for flood is at offset 0s, and catches 0 of 1.
      A + marks an episode that touches unrecorded time, and may have been longer.
      Unknown means that a look fell in unrecorded time. It never counts as caught.

      """
    expect run_command("replay rec rules --jitter 0 --every 200ms --every 300ms --now 1s")
      == CommandResult { stdout: report }
  })
}

test "of all the schedules' misses, only today's have the Cured column" with scenarios {
  with_tool(() => {
    report = """

      Episodes caught from the worst / average / best start:
      Every  Jitter  Looks/h  Starts    spike (4)  Meets 75%
      300ms    none    12000       3  3 / 3.3 / 4        yes
         1s    none     3600      10  1 / 1.9 / 3         no
         2s    none     1800      20  0 / 1.1 / 2         no

      Recommended: look every 300ms without jitter (12000 looks an hour).
      It's the cheapest tested schedule that catches 75% of each rule's episodes from every starting offset.
      Today's schedule, every 1s without jitter, doesn't meet the target.

      Still missed when looking every 300ms without jitter, out of 3 starts:
      Rule   Process  PID  First seen                Length  Missed  Unknown  At worst start
      spike  worker     7  2027-01-08T22:00:00.200Z   100ms       2        0  missed
      The worst start for spike is at offset 0s, and catches 3 of 4.

      Still missed when looking every 1s without jitter, out of 10 starts:
      Rule   Process  PID  First seen                Length  Missed  Unknown  At worst start  Cured
      spike  worker     7  2027-01-08T22:00:00.200Z   100ms       9        0  missed          no
      spike  worker     7  2027-01-08T22:00:00.800Z   300ms       7        0  missed          yes
      spike  worker     7  2027-01-08T22:00:01.500Z   500ms       5        0  missed          yes
      The worst start for spike is at offset 100ms, and catches 1 of 4.

      Still missed when looking every 2s without jitter, out of 20 starts:
      Rule   Process  PID  First seen                Length  Missed  Unknown  At worst start
      spike  worker     7  2027-01-08T22:00:00.200Z   100ms      19        0  missed
      spike  worker     7  2027-01-08T22:00:00.800Z   300ms      17        0  missed
      spike  worker     7  2027-01-08T22:00:01.500Z   500ms      15        0  missed
      spike  worker     7  2027-01-08T22:00:02.500Z    1.2s       8        0  missed
      The worst start for spike is at offset 0s, and catches 0 of 4.

      """
    expect replay_spikes(four_spikes, "--target 75 --every 300ms --every 2s --now 1s --all-misses")
      == CommandResult { stdout: four_spikes_overview + report }
  })
}

test "if today's schedule misses nothing, a sentence says so" with scenarios {
  with_tool(() => {
    recorded = sketch_file("fds*100 0 0 0 3 3 3 3 3 0 0 0 0 0 0 3 3 3 3 3 3 3 0 0 0 0 0 0 0 0 0")
    report = """
      Recorded 1 process every 100ms for 3s, from 2027-01-08T22:00:00.000Z.
      It has no gaps.
      No claim is made about events shorter than 100ms, or inside gaps.

      spike: 2 episodes

      Episodes caught from the worst / average / best start:
      Every  Jitter  Looks/h  Starts    spike (2)  Meets 95%
      200ms    none    18000       2  2 / 2.0 / 2        yes
      500ms    none     7200       5  2 / 2.0 / 2        yes
         1s    none     3600      10  0 / 1.2 / 2         no

      Recommended: look every 500ms without jitter (7200 looks an hour).
      It's the cheapest tested schedule that catches 95% of each rule's episodes from every starting offset.
      Today's schedule, every 500ms without jitter, meets the target.

      Nothing is missed from any tested start when looking every 500ms without jitter.

      """
    expect replay_spikes(recorded, "--every 200ms --every 1s --now 500ms")
      == CommandResult { stdout: report }
  })
}

test "today's misses take the place of the usual ones" with scenarios {
  with_tool(() => {
    options = "--every 200ms --every 300ms --now 1s --target {each(75, 95)}"
    expect listed_periods(replay_spikes(four_spikes, options).stdout) == ["1s"]
  })
}

test "a faster schedule today doesn't hide what the recommended one would miss" with scenarios {
  with_tool(() => {
    // At 100ms nothing is missed, at 200ms and 300ms the first spike is, and at 500ms two are.
    for (now, every, listed) in [
      ("100ms", "300ms", "100ms 300ms"),
      ("200ms", "500ms", "200ms 500ms"),
      ("200ms", "300ms", "200ms"),
    ] {
      report = replay_spikes(four_spikes, "--target 50 --every {every} --now {now}").stdout
      expect report.contains("Recommended: look every {every} ")
      expect listed_periods(report).join(" ") == listed
    }
  })
}

test "the recommended schedule's table doesn't repeat today's, and says so" with scenarios {
  with_tool(() => {
    options = "--target 50 --every 500ms"
    expect replay_spikes(four_spikes, "{options} --now 200ms").stdout.ends_with("""
      Still missed when looking every 200ms without jitter, out of 2 starts:
      Rule   Process  PID  First seen                Length  Missed  Unknown  At worst start  Cured
      spike  worker     7  2027-01-08T22:00:00.200Z   100ms       1        0  missed          no
      The worst start for spike is at offset 100ms, and catches 3 of 4.

      Still missed when looking every 500ms without jitter, out of 5 starts:
      Rule   Process  PID  First seen                Length  Missed  Unknown  At worst start
      spike  worker     7  2027-01-08T22:00:00.800Z   300ms       2        0  missed
      The worst start for spike is at offset 100ms, and catches 2 of 4.
      This schedule's other misses are in today's table.

      """)

    // The table is whole if today's has no rows, or if every schedule's misses were asked for.
    whole = replay_spikes(four_spikes, options).stdout.split_text("\n\n").list()[4]
    for more in ["--now 100ms", "--now 200ms --all-misses"] {
      report = replay_spikes(four_spikes, "{options} {more}").stdout
      expect report.ends_with(whole) and listed_periods(report).size == 2
    }
  })
}

test "a slower schedule today doesn't hide it either" with scenarios {
  with_tool(() => {
    // Every 200ms can land only in the first episode's dips, which every 300ms can't. But
    // every 300ms can step over both of the others, and so falls short.
    write_file("rec", sketch_file("7 pool: fds 0 0 0 9 0 9 0 9 0 0 0 0 9 9 0 0 0 0 9 9 0 0 0 0"))
    write_file("rules", "spike: fds > 5 50% of 200ms")
    report = run_command("replay rec rules --jitter 0 --target 60 --every 200ms --now 300ms").stdout
    expect report.contains("Recommended: look every 200ms ")
    expect listed_periods(report) == ["300ms", "200ms"]
    expect miss_tables(report)[1]
      == ["spike pool 7 2027-01-08T22:00:00.300Z 500ms 300ms 1 0 missed"]
  })
}

test "a period that --every would refuse is refused for --now" with scenarios {
  with_tool(() => {
    write_file("leak", "leak: fds > 999")
    command = "replay night {each("rules", "leak")}"
    expect run_command("{command} --now 250ms")
      == refused("--now 250ms isn't a whole number of the recording's ticks")
    expect run_command("{command} --now 1.3s") == refused("--now 1.3s is longer than the recording")
    result = run_command("{command} --now {each("0s", "-1s", "soon", "9999999999999h")}")
    expect result.exit_code == 2 and result.stdout.is_empty() and result.stderr.contains("--now")
  })
}

test "with no episodes, --now adds nothing to the report" with scenarios {
  with_tool(() => {
    write_file("leak", "leak: fds > 999")
    expect run_command("replay night leak --now 1s") == run_command("replay night leak")
  })
}

test "a slower recommended schedule gets a table of what only it misses" with scenarios {
  with_tool(() => {
    write_file(
      "rec",
      sketch_file("fds 8 8 300 8 8 8 8 300 300 300 8 8 8 8 300 300 300 300 300 300 8 8 8 8"),
    )
    write_file("rules", "spike: fds > 200\n")
    report = """
      Recorded 1 process every 100ms for 2.4s, from 2027-01-08T22:00:00.000Z.
      It has no gaps.
      No claim is made about events shorter than 100ms, or inside gaps.

      spike: 3 episodes

      Episodes caught from the worst / average / best start:
      Every  Jitter  Looks/h  Starts    spike (3)  Meets 30%
      200ms    none    18000       2  2 / 2.5 / 3        yes
      500ms    none     7200       5  1 / 1.8 / 3        yes

      Recommended: look every 500ms without jitter (7200 looks an hour).
      It's the cheapest tested schedule that catches 30% of each rule's episodes from every starting offset.
      Today's schedule, every 200ms without jitter, meets the target.

      Still missed when looking every 200ms without jitter, out of 2 starts:
      Rule   Process  PID  First seen                Length  Missed  Unknown  At worst start  Cured
      spike  worker     7  2027-01-08T22:00:00.200Z   100ms       1        0  missed          no
      The worst start for spike is at offset 100ms, and catches 2 of 3.

      Still missed when looking every 500ms without jitter, out of 5 starts:
      Rule   Process  PID  First seen                Length  Missed  Unknown  At worst start
      spike  worker     7  2027-01-08T22:00:00.700Z   300ms       2        0  missed
      The worst start for spike is at offset 0s, and catches 1 of 3.
      This schedule's other misses are in today's table.

      """
    expect run_command("replay rec rules --jitter 0 --target 30 --every 500ms --now 200ms")
      == CommandResult { stdout: report }
  })
}
