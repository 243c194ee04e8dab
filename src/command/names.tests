// Words that mean something in a workflow or a table, and can still be names.
import server/scenarios { run_command }
import ../main { with_tool }

test "recall can be a name" with scenarios {
  with_tool(() => {
    expect run_command("trace - fail cancel", input: "step recall undo b escalate").stdout
      .ends_with("  recall recall\nThe workflow is waiting for recall (with a person).\n")
    expect run_command("trace - cancel ok", input: "step a undo recall").stdout
      .ends_with("  undo a with recall\nThe workflow is waiting for recall.\n")
  })
}
