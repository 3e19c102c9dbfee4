// These tests run the real main on a simulated machine.
import server/scenarios { CommandResult, run_command, start_command, write_file }

// A worker has a spike at 0.1s, is stopped from 0.3s to 0.7s with a gap in between, and is busy in
// the tick before 0.9s.
const night = """
  \{"how_often":1,"started":"2027-01-08T01:00:00Z","spacing_us":100000}
  \{"at_us":0,"changes":[\{"began":[7,"worker"]},\{"set":[7,"fds",3]},\{"set":[7,"state",83]},\{"set":[7,"cpu",0]}]}
  \{"at_us":100000,"changes":[\{"set":[7,"fds",250]}]}
  \{"at_us":200000,"changes":[\{"set":[7,"fds",3]}]}
  \{"at_us":300000,"changes":[\{"set":[7,"state",84]}]}
  \{"at_us":400000}
  \{"at_us":600000}
  \{"at_us":700000,"changes":[\{"set":[7,"state",83]}]}
  \{"at_us":800000}
  \{"at_us":900000,"changes":[\{"set":[7,"cpu",100000]}]}
  \{"at_us":1000000}
  \{"at_us":1100000,"changes":[\{"ended":7}]}

  """

const trouble = "spike: fds > 100\nstuck: state is stopped\nbusy: cpu > 40%\n"

fn with_tool(scene: fn()) {
  scenarios.run(main, autostart: false, files: [("night", night), ("rules", trouble)], scene)
}

fn refused(message: Str) -> CommandResult {
  CommandResult { exit_code: 2, stderr: "how-often: {message}\n" }
}

const coverage = """
  Recorded 1 process every 100ms for 1.2s, from 2027-01-08T01:00:00.000Z.
  It has 1 gap: 100ms in all, and 100ms at the longest.
  No claim is made about events shorter than 100ms, or inside gaps.

  """

test "a report begins with what was recorded" with scenarios {
  with_tool(() => {
    expect run_command("episodes night rules").stdout.starts_with(coverage)
  })
}

test "episodes are listed by rule" with scenarios {
  listing = """

    spike: 1 episode
    stuck: 1 episode
    busy: 1 episode

    Rule   Process  PID  First seen                Length
    spike  worker     7  2027-01-08T01:00:00.100Z   100ms
    stuck  worker     7  2027-01-08T01:00:00.300Z  300ms+
    busy   worker     7  2027-01-08T01:00:00.900Z   100ms
    A + marks an episode that touches unrecorded time, and may have been longer.

    """
  with_tool(() => {
    expect run_command("episodes night rules") == CommandResult { stdout: coverage + listing }
  })
}

test "a rule that had nothing to go on says so" with scenarios {
  with_tool(() => {
    write_file("blind", "typo: fds > 1 in wroker\nflood: written > 1M/s")
    expect run_command("episodes night blind").stdout
      == coverage
        + "\ntypo: no process matches this rule\nflood: 0 episodes (written couldn't be read 10 times)\n"
  })
}

test "a torn last line is left out, with a warning" with scenarios {
  with_tool(() => {
    write_file("torn", night + `{"at_us":12`)
    expect run_command("episodes torn rules") == CommandResult {
      stdout: run_command("episodes night rules").stdout,
      stderr: "how-often: the recording's last line is incomplete, and was left out\n",
    }
  })
}

test "bad input is refused, and the message says where" with scenarios {
  with_tool(() => {
    write_file("typo", "\nspike: fds = 3")
    write_file("blank", "# nothing yet\n")
    write_file("shuffled", night + `{"at_us":5}` + "\n")
    expect run_command("episodes night typo")
      == refused("typo, line 2: the comparisons are >, >=, < and <=")
    expect run_command("episodes night blank") == refused("blank has no rules")
    expect run_command("episodes x rules") == refused("\"x\": no such file or folder")
    expect run_command("episodes shuffled rules")
      == refused("shuffled, line 13: this sample isn't at a later tick than the one before it")
  })
}

test "a reader that goes away ends the tool with 141" with scenarios {
  with_tool(() => {
    process = start_command("episodes night rules")
    process.close_output()
    expect process.wait_for_exit(1m) == 141
  })
}
