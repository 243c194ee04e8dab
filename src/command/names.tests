// Words that mean something in a workflow or a table, and can still be names.
import server/scenarios { CommandResult, run_command }
import ../main { with_tool }

test "recall can be a name" with scenarios {
  with_tool(() => {
    expect run_command("trace - fail cancel", input: "step recall undo b escalate").stdout
      .ends_with("  recall recall\nThe workflow is waiting for recall (with a person).\n")
    expect run_command("trace - cancel ok", input: "step a undo recall").stdout
      .ends_with("  undo a with recall\nThe workflow is waiting for recall.\n")
  })
}

test "escalate and drop can be names, and don't act as those words" with scenarios {
  with_tool(() => {
    flow = """
      step escalate tries 1 undo drop tries 1 escalate
      step book undo unbook
      """
    expect run_command("trace - fail done fail fail drop:drop", input: flow) == CommandResult {
      exit_code: 1,
      stdout: """
        state  phase           outcome        next       actions
        begin  -               -              1          start escalate
        1      forward         escalate:fail  3          hand over escalate
        3      forward         escalate:done  2          start book
        2      forward         book:fail      5          undo escalate with drop
        5      failing         drop:fail      9          hand over drop
        The workflow is waiting for drop (with a person).

        """,
      stderr: "claimflow: outcome 5, \"drop:drop\", doesn't fit: "
        + "the workflow is waiting for drop (with a person)\n",
    }
  })
}
