// These tests run the real main on a simulated machine.
import server/scenarios {
  CommandResult, main_host, read_file, run_command, set_disk_fault, start_command, wait, write_file,
}
import ./sketches { sketch_file }

// A worker has a spike at 0.1s, is stopped from 0.3s to 0.7s with a gap in between, and is busy in
// the tick before 0.9s.
pub const night = sketch_file("""
  fds      3 250 3 3 3 _ 3 3 3 3   3 -
  state    S S   S T T _ T S
  cpu*1000 0 0   0 0 0 _ 0 0 0 100
  """)

pub const trouble = "spike: fds > 100\nstuck: state is stopped\nbusy: cpu > 40%\n"

pub fn with_tool(scene: fn()) {
  scenarios.run(main, autostart: false, files: [("night", night), ("rules", trouble)], scene)
}

pub fn refused(message: Str) -> CommandResult {
  CommandResult { exit_code: 2, stderr: "how-often: {message}\n" }
}

const coverage = """
  Recorded 1 process every 100ms for 1.2s, from 2027-01-08T22:00:00.000Z.
  It has 1 gap: 100ms in all, and 100ms at the longest.
  No claim is made about events shorter than 100ms, or inside gaps.

  """

test "a report begins with what was recorded" with scenarios {
  with_tool(() => {
    expect run_command("episodes night rules").stdout.starts_with(coverage)
  })
}

test "every gap is counted, including one before the first sample" with scenarios {
  with_tool(() => {
    write_file("patchy", sketch_file("fds _ - _ _ _ - _ _ -"))
    expect run_command("episodes patchy rules").stdout
      .contains("It has 3 gaps: 600ms in all, and 300ms at the longest.")
  })
}

test "episodes are listed by rule" with scenarios {
  listing = """

    spike: 1 episode
    stuck: 1 episode
    busy: 1 episode

    Rule   Process  PID  First seen                Length
    spike  worker     7  2027-01-08T22:00:00.100Z   100ms
    stuck  worker     7  2027-01-08T22:00:00.300Z  300ms+
    busy   worker     7  2027-01-08T22:00:00.900Z   100ms
    A + marks an episode that touches unrecorded time, and may have been longer.

    """
  with_tool(() => {
    expect run_command("episodes night rules") == CommandResult { stdout: coverage + listing }
  })
}

test "a rule that had nothing to go on says so" with scenarios {
  with_tool(() => {
    write_file("blind", "typo: fds > 1 in wroker\nflood: written > 1M/s")
    expect run_command("episodes night blind").stdout
      == coverage
        + "\ntypo: no process matches this rule\nflood: 0 episodes (written couldn't be read 10 times)\n"
  })
}

test "the cheapest schedule that meets the target is recommended" with scenarios {
  with_tool(() => {
    write_file("slow", "stuck: state is stopped\nbusy: cpu > 40%\nleak: fds > 999")
    expect run_command("replay night slow --jitter 0") == CommandResult {
      stdout: coverage + """

        stuck: 1 episode
        busy: 1 episode
        leak: 0 episodes

        Episodes caught from the worst / average / best start:
        Every  Jitter  Looks/h  Starts    stuck (1)     busy (1)  leak (0)  Meets 95%
        100ms    none    36000       1  1 / 1.0 / 1  1 / 1.0 / 1         -        yes
        200ms    none    18000       2  1 / 1.0 / 1  1 / 1.0 / 1         -        yes
        500ms    none     7200       5  0 / 0.6 / 1  0 / 0.0 / 0         -         no
           1s    none     3600      10  0 / 0.3 / 1  0 / 0.0 / 0         -         no

        Recommended: look every 200ms without jitter (18000 looks an hour).
        It's the cheapest tested schedule that catches 95% of each rule's episodes from every starting offset.
        This says nothing about leak, which has no episodes.

        Nothing is missed from any tested start when looking every 200ms without jitter.

        """,
    }
  })
}

test "if no schedule meets the target, the most frequent one's misses are shown" with scenarios {
  with_tool(() => {
    result = run_command("replay night rules --every 1s --every 500ms --jitter 0")
    expect result.exit_code == 1
    expect result.stdout.ends_with("""
      No tested schedule catches 95% of each rule's episodes from every start.

      Still missed when looking every 500ms without jitter, out of 5 starts:
      Rule   Process  PID  First seen                Length  Missed  Unknown  At worst start
      spike  worker     7  2027-01-08T22:00:00.100Z   100ms       4        0  missed
      stuck  worker     7  2027-01-08T22:00:00.300Z  300ms+       1        1  unknown
      busy   worker     7  2027-01-08T22:00:00.900Z   100ms       4        1  unknown
      The worst start for spike is at offset 0s, and catches 0 of 1.
      The worst start for stuck is at offset 0s, and catches 0 of 1.
      The worst start for busy is at offset 0s, and catches 0 of 1.
      A + marks an episode that touches unrecorded time, and may have been longer.
      Unknown means that a look fell in unrecorded time. It never counts as caught.

      """)
  })
}

test "what was left out follows what couldn't be read, even if there's nothing to replay"
    with scenarios {
  with_tool(() => {
    write_file("rec", sketch_file("cpu*1000 0 90 ?"))
    write_file("rules", "busy: cpu > 80%")
    expect run_command("{each("episodes", "replay")} rec rules").stdout.contains(
      "busy: 0 episodes (cpu couldn't be read 1 time) (1 reading left out as too near the limit)\n"
    )
  })
}

test "a state rule says when only one of a process's threads was watched" with scenarios {
  recorded = sketch_file("""
    7 java: state   S S ?  S  T  S
            threads 1 1 40 40 40 1
    8 sh:   state   S D D  S
            threads 1
    """)
  report = """
    Recorded 2 processes every 100ms for 600ms, from 2027-01-08T22:00:00.000Z.
    It has no gaps.
    No claim is made about events shorter than 100ms, or inside gaps.

    io: 1 episode (state couldn't be read 1 time) (only one thread was watched in 1 process)
    shell: 1 episode
    stuck: 1 episode (state couldn't be read 1 time)

    Rule   Process  PID  First seen                Length
    io     sh         8  2027-01-08T22:00:00.100Z   200ms
    shell  sh         8  2027-01-08T22:00:00.100Z   200ms
    stuck  java       7  2027-01-08T22:00:00.400Z   100ms

    """
  with_tool(() => {
    write_file("rec", recorded)
    write_file(
      "rules",
      "io: state is disk-wait\nshell: state is disk-wait in sh\nstuck: state is stopped\n",
    )
    expect run_command("episodes rec rules") == CommandResult { stdout: report }
    expect run_command("replay rec rules").stdout.lines()[..8] == report.lines()[..8]
  })
}

test "a jittered recommendation comes with its warning, a sure choice and its misses"
    with scenarios {
  set_time_limit(120s)
  with_tool(() => {
    write_file("rec", sketch_file("fds" + " 3 250 3 3".repeat(100), 1s))
    write_file("spike", "spike: fds > 100")
    text = run_command("replay rec spike --every 1s --every 4s --jitter 100 --target 5").stdout
    expect text.contains("Recommended: look every 4s with up to 3s of jitter (900 looks an hour).")
    expect text.contains("in all 200 of its random runs. Another run could do worse.")
    expect text.contains("The cheapest sure choice is to look every 1s without jitter.")
    expect text.count("spike  worker") == 100
  })
}

test "the sure choice is the cheapest fixed schedule that meets the same target" with scenarios {
  with_tool(() => {
    // Looking every 3s catches a third of the spikes, but every 4s can miss them all.
    write_file("rec", sketch_file("fds" + " 3 250 3 3".repeat(30), 1s))
    write_file("spike", "spike: fds > 100")
    text = run_command(
      "replay rec spike --every 1s --every 2s --every 3s --every 4s --jitter 100 --target 1"
    ).stdout
    expect text.contains("Recommended: look every 4s with up to 3s of jitter")
    expect text.contains("The cheapest sure choice is to look every 3s without jitter.")
  })
}

test "every schedule's misses can be listed, and a seed repeats its jitter" with scenarios {
  with_tool(() => {
    text = run_command("replay night rules --all-misses").stdout
    expect text.count("Still missed") == 6
      and text.contains("sees every recorded episode by definition")
    expect text == run_command("replay night rules --all-misses --seed 1").stdout
    expect text != run_command("replay night rules --all-misses --seed 2").stdout
  })
}

test "a quiet recording recommends nothing" with scenarios {
  with_tool(() => {
    write_file("leak", "leak: fds > 999")
    write_file("bare", sketch_file(""))
    result = run_command("replay {each("night", "bare")} leak")
    expect result.exit_code == 1 and result.stdout.ends_with("so none is recommended.\n")
  })
}

test "a period or a target that can't be judged is refused" with scenarios {
  with_tool(() => {
    expect run_command("replay night rules --every 250ms")
      == refused("--every 250ms isn't a whole number of the recording's ticks")
    expect run_command("replay night rules --every 1m")
      == refused("--every 1m0s is longer than the recording")
    expect run_command("replay night rules --target 100.01").exit_code == 2
  })
}

test "a torn last line is left out, with a warning" with scenarios {
  with_tool(() => {
    write_file("torn", night + `{"at_us":12`)
    expect run_command("episodes torn rules") == CommandResult {
      stdout: run_command("episodes night rules").stdout,
      stderr: "how-often: the recording's last line is incomplete, and was left out\n",
    }
  })
}

test "bad input is refused, and the message says where" with scenarios {
  with_tool(() => {
    write_file("typo", "\nspike: fds = 3")
    write_file("blank", "# nothing yet\n")
    write_file("shuffled", night + `{"at_us":5}` + "\n")
    expect run_command("episodes night typo")
      == refused("typo, line 2: the comparisons are >, >=, < and <=")
    expect run_command("episodes night blank") == refused("blank has no rules")
    expect run_command("episodes x rules") == refused("\"x\": no such file or folder")
    expect run_command("episodes shuffled rules")
      == refused("shuffled, line 13: this sample isn't at a later tick than the one before it")
  })
}

test "a reader that goes away ends the tool with 141" with scenarios {
  with_tool(() => {
    process = start_command("episodes night rules")
    process.close_output()
    expect process.wait_for_exit(1m) == 141
  })
}
