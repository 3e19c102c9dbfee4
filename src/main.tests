// Runs the real main on a simulated machine. The tests here are of its input and its output as
// such. The rest are in end_to_end/, in a file for each subject, and share what's public here.
import server/scenarios { CommandResult, run_command, start_command, write_file }
import ./sketches { sketch_file }

// A worker has a spike at 0.1s, is stopped from 0.3s to 0.7s with a gap in between, and is busy in
// the tick before 0.9s.
pub const night = sketch_file("""
  fds      3 250 3 3 3 _ 3 3 3 3   3 -
  state    S S   S T T _ T S
  cpu*1000 0 0   0 0 0 _ 0 0 0 100
  """)

// How each report on that night begins.
pub const coverage = """
  Recorded 1 process every 100ms for 1.2s, from 2027-01-08T22:00:00.000Z.
  It has 1 gap: 100ms in all, and 100ms at the longest.
  No claim is made about events shorter than 100ms, or inside gaps.

  """

pub const trouble = "spike: fds > 100\nstuck: state is stopped\nbusy: cpu > 40%\n"

// The machine begins with that night in the file `night`, and its trouble in `rules`.
pub fn with_tool(scene: fn()) {
  scenarios.run(main, autostart: false, files: [("night", night), ("rules", trouble)], scene)
}

pub fn refused(message: Str) -> CommandResult {
  CommandResult { exit_code: 2, stderr: "how-often: {message}\n" }
}

test "a torn last line is left out, with a warning" with scenarios {
  with_tool(() => {
    write_file("torn", night + `{"at_us":12`)
    expect run_command("episodes torn rules") == CommandResult {
      stdout: run_command("episodes night rules").stdout,
      stderr: "how-often: the recording's last line is incomplete, and was left out\n",
    }
  })
}

test "a last line with no newline is left out, even if the rest of it is there" with scenarios {
  with_tool(() => {
    write_file("rec", sketch_file("fds 8 8 8 8 8 300").trim_end())
    write_file("rules", "spike: fds > 200\n")
    report = """
      Recorded 1 process every 100ms for 500ms, from 2027-01-08T22:00:00.000Z.
      It has no gaps.
      No claim is made about events shorter than 100ms, or inside gaps.

      spike: 0 episodes

      There are no episodes to judge a schedule by, so none is recommended.

      """
    expect run_command("replay rec rules") == CommandResult {
      exit_code: 1,
      stdout: report,
      stderr: "how-often: the recording's last line is incomplete, and was left out\n",
    }
  })
}

test "a sample after the recording's ending is refused" with scenarios {
  with_tool(() => {
    write_file("rec", sketch_file("fds 8 8 8 8 8 _ _ _") + `{"at_us":800000,"changes":[]}` + "\n")
    expect run_command("episodes rec rules")
      == refused("rec, line 8: this line comes after the end of the recording")
  })
}

test "bad input is refused, and the message says where" with scenarios {
  with_tool(() => {
    write_file("typo", "\nspike: fds = 3")
    write_file("blank", "# nothing yet\n")
    write_file("shuffled", night + `{"at_us":5}` + "\n")
    expect run_command("episodes night typo")
      == refused("typo, line 2: the comparisons are >, >=, < and <=")
    expect run_command("episodes night blank") == refused("blank has no rules")
    expect run_command("episodes x rules") == refused("\"x\": no such file or folder")
    expect run_command("episodes shuffled rules")
      == refused("shuffled, line 13: this sample isn't at a later tick than the one before it")
  })
}

test "a reader that goes away ends the tool with 141" with scenarios {
  with_tool(() => {
    process = start_command("episodes night rules")
    process.close_output()
    expect process.wait_for_exit(1m) == 141
  })
}
