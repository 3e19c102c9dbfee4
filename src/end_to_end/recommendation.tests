// Which schedule `replay` recommends, and what it says about it.
import server/scenarios { CommandResult, run_command, write_file }
import /src/main { coverage, refused, with_tool }
import /src/sketches { sketch_file }

test "the cheapest schedule that meets the target is recommended" with scenarios {
  with_tool(() => {
    write_file("slow", "stuck: state is stopped\nbusy: cpu > 40%\nleak: fds > 999")
    expect run_command("replay night slow --jitter 0") == CommandResult {
      stdout: coverage + """

        stuck: 1 episode
        busy: 1 episode
        leak: 0 episodes

        Episodes caught from the worst / average / best start:
        Every  Jitter  Looks/h  Starts    stuck (1)     busy (1)  leak (0)  Meets 95%
        100ms    none    36000       1  1 / 1.0 / 1  1 / 1.0 / 1         -        yes
        200ms    none    18000       2  1 / 1.0 / 1  1 / 1.0 / 1         -        yes
        500ms    none     7200       5  0 / 0.6 / 1  0 / 0.0 / 0         -         no
           1s    none     3600      10  0 / 0.3 / 1  0 / 0.0 / 0         -         no

        Recommended: look every 200ms without jitter (18000 looks an hour).
        It's the cheapest tested schedule that catches 95% of each rule's episodes from every starting offset.
        This says nothing about leak, which has no episodes.

        Nothing is missed from any tested start when looking every 200ms without jitter.

        """,
    }
  })
}

test "if no schedule meets the target, the most frequent one's misses are shown" with scenarios {
  with_tool(() => {
    result = run_command("replay night rules --every 1s --every 500ms --jitter 0")
    expect result.exit_code == 1
    expect result.stdout.ends_with("""
      No tested schedule catches 95% of each rule's episodes from every start.

      Still missed when looking every 500ms without jitter, out of 5 starts:
      Rule   Process  PID  First seen                Length  Missed  Unknown  At worst start
      spike  worker     7  2027-01-08T22:00:00.100Z   100ms       4        0  missed
      stuck  worker     7  2027-01-08T22:00:00.300Z  300ms+       1        1  unknown
      busy   worker     7  2027-01-08T22:00:00.900Z   100ms       4        1  unknown
      The worst start for spike is at offset 0s, and catches 0 of 1.
      The worst start for stuck is at offset 0s, and catches 0 of 1.
      The worst start for busy is at offset 0s, and catches 0 of 1.
      A + marks an episode that touches unrecorded time, and may have been longer.
      Unknown means that a look fell in unrecorded time. It never counts as caught.

      """)
  })
}

test "a jittered recommendation comes with its warning, a sure choice and its misses"
    with scenarios {
  set_time_limit(120s)
  with_tool(() => {
    write_file("rec", sketch_file("fds" + " 3 250 3 3".repeat(100), 1s))
    write_file("spike", "spike: fds > 100")
    text = run_command("replay rec spike --every 1s --every 4s --jitter 100 --target 5").stdout
    expect text.contains("Recommended: look every 4s with up to 3s of jitter (900 looks an hour).")
    expect text.contains("in all 200 of its random runs. Another run could do worse.")
    expect text.contains("The cheapest sure choice is to look every 1s without jitter.")
    expect text.count("spike  worker") == 100
  })
}

test "the sure choice is the cheapest fixed schedule that meets the same target" with scenarios {
  with_tool(() => {
    // Looking every 3s catches a third of the spikes, but every 4s can miss them all.
    write_file("rec", sketch_file("fds" + " 3 250 3 3".repeat(30), 1s))
    write_file("spike", "spike: fds > 100")
    text = run_command(
      "replay rec spike --every 1s --every 2s --every 3s --every 4s --jitter 100 --target 1"
    ).stdout
    expect text.contains("Recommended: look every 4s with up to 3s of jitter")
    expect text.contains("The cheapest sure choice is to look every 3s without jitter.")
  })
}

test "every schedule's misses can be listed, and a seed repeats its jitter" with scenarios {
  with_tool(() => {
    text = run_command("replay night rules --all-misses").stdout
    expect text.count("Still missed") == 6
      and text.contains("sees every recorded episode by definition")
    expect text == run_command("replay night rules --all-misses --seed 1").stdout
    expect text != run_command("replay night rules --all-misses --seed 2").stdout
  })
}

test "a quiet recording recommends nothing" with scenarios {
  with_tool(() => {
    write_file("leak", "leak: fds > 999")
    write_file("bare", sketch_file(""))
    result = run_command("replay {each("night", "bare")} leak")
    expect result.exit_code == 1 and result.stdout.ends_with("so none is recommended.\n")
  })
}

test "a period or a target that can't be judged is refused" with scenarios {
  with_tool(() => {
    expect run_command("replay night rules --every 250ms")
      == refused("--every 250ms isn't a whole number of the recording's ticks")
    expect run_command("replay night rules --every 1m")
      == refused("--every 1m0s is longer than the recording")
    expect run_command("replay night rules --target 100.01").exit_code == 2
  })
}

test "a look in the gap at the end of a recording is unknown" with scenarios {
  with_tool(() => {
    write_file("rec", sketch_file("state S S T T T T S S S S T T _ _ _ _ _ _ _ _"))
    write_file("rules", "stuck: state is stopped\n")
    report = """
      Recorded 1 process every 100ms for 2s, from 2027-01-08T22:00:00.000Z.
      It has 1 gap: 800ms in all, and 800ms at the longest.
      No claim is made about events shorter than 100ms, or inside gaps.

      stuck: 2 episodes

      Episodes caught from the worst / average / best start:
      Every  Jitter  Looks/h  Starts    stuck (2)  Meets 50%
      200ms    none    18000       2  2 / 2.0 / 2        yes
      400ms    none     9000       4  1 / 1.5 / 2        yes
         1s    none     3600      10  0 / 0.6 / 1         no

      Recommended: look every 400ms without jitter (9000 looks an hour).
      It's the cheapest tested schedule that catches 50% of each rule's episodes from every starting offset.

      Still missed when looking every 400ms without jitter, out of 4 starts:
      Rule   Process  PID  First seen                Length  Missed  Unknown  At worst start
      stuck  worker     7  2027-01-08T22:00:01.000Z  200ms+       0        2  unknown
      The worst start for stuck is at offset 0s, and catches 1 of 2.
      A + marks an episode that touches unrecorded time, and may have been longer.
      Unknown means that a look fell in unrecorded time. It never counts as caught.

      """
    expect run_command(
      "replay rec rules --jitter 0 --target 50 --every 200ms --every 400ms --every 1s"
    ) == CommandResult { stdout: report }
  })
}

test "a late read thins a slower schedule's average" with scenarios {
  with_tool(() => {
    write_file("rec", sketch_file("""
      7 loader: written        0 0 0 0 2200 0 0 0 0 0
                read_late*1000 0 0 0 0 40
      """))
    write_file("rules", "flood: written > 10000/s\n")
    report = """
      Recorded 1 process every 100ms for 1s, from 2027-01-08T22:00:00.000Z.
      It has no gaps.
      No claim is made about events shorter than 100ms, or inside gaps.

      flood: 1 episode

      Episodes caught from the worst / average / best start:
      Every  Jitter  Looks/h  Starts    flood (1)  Meets 95%
      100ms    none    36000       1  1 / 1.0 / 1        yes
      200ms    none    18000       2  0 / 0.5 / 1         no

      Recommended: look every 100ms without jitter (36000 looks an hour).
      It's the cheapest tested schedule that catches 95% of each rule's episodes from every starting offset.
      That's the recording's own spacing, which sees every recorded episode by definition. Record more finely to judge it.

      Nothing is missed from any tested start when looking every 100ms without jitter.

      """
    expect run_command("replay rec rules --jitter 0 --every 100ms --every 200ms")
      == CommandResult { stdout: report }
  })
}
