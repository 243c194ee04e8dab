// These tests run the real main on a simulated machine. Those here are of the command line itself,
// and command/ has a file for each other subject.
import server/scenarios { CommandResult, run_command, start_command }

const claim_flow: [u8] = embed "../examples/claim.flow"

pub fn with_tool(scene: fn()) {
  scenarios.run(main, autostart: false, files: [("claim.flow", claim_flow)], scene)
}

pub fn rejected(message: Str) -> CommandResult {
  CommandResult { exit_code: 1, stderr: "{message}\n" }
}

pub fn too_large(limit: Int) -> Text {
  "-: refused: the table would have more than {limit} rows (see --max-rows)"
}

test "a workflow is read from a file or from standard input" with scenarios {
  with_tool(() => {
    accepted = CommandResult { stdout: "accepted\n" }
    expect run_command("check claim.flow") == accepted
    expect run_command("check -", input: "\u{feff}step a undo b") == accepted
  })
}

test "a missing file or a wrong command exits with 2" with scenarios {
  with_tool(() => {
    expect run_command("check x")
      == CommandResult { exit_code: 2, stderr: "claimflow: \"x\": no such file or folder\n" }
    expect run_command("compile claim.flow").exit_code == 2
    expect run_command("--help").stdout.contains("usage")
  })
}

test "the help lists --max-rows" with scenarios {
  with_tool(() => {
    expect run_command("{each("", "check", "table", "trace")} --help").stdout
      .contains("--max-rows N")
  })
}

test "the help mentions escalate and drop" with scenarios {
  with_tool(() => {
    help = run_command("{each("", "trace")} --help").stdout
    expect help.contains("escalate") and help.contains("drop")
  })
}

test "a reader that goes away ends the tool with 141" with scenarios {
  with_tool(() => {
    process = start_command("table claim.flow")
    process.close_output()
    expect process.wait_for_exit(1m) == 141
  })
}
