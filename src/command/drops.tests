// A person dropping an escalate step.
import server/scenarios { CommandResult, run_command, write_file }
import ../helpers { source }
import ../main { with_tool }

test "a person can drop an escalate step, and that's listed after done and back" with scenarios {
  with_tool(() => {
    flow = """
      step book tries 2 undo unbook escalate
      """
    expect run_command("table -", input: flow) == CommandResult {
      stdout: """
        state  phase           outcome      next       actions
        begin  -               -            1          start book
        1      forward         book:ok      completed  -
        1      forward         book:fail    2          retry book
        1      forward         cancel       3          -
        2      forward         book:ok      completed  -
        2      forward         book:fail    4          hand over book
        2      forward         cancel       3          -
        3      canceling       book:ok      5          undo book with unbook
        3      canceling       book:fail    canceled   -
        3      canceling       cancel       3          -
        4      forward         book:done    completed  -
        4      forward         book:back    1          retry book
        4      forward         book:drop    failed     -
        4      forward         cancel       6          recall book
        5      canceling       unbook:ok    canceled   -
        5      canceling       unbook:fail  5          retry unbook
        5      canceling       cancel       5          -
        6      canceling       book:done    5          undo book with unbook
        6      canceling       book:back    canceled   -
        6      canceling       book:drop    canceled   -
        6      canceling       cancel       6          -

        """,
    }
  })
}

test "the next alternative takes over from a step that's dropped" with scenarios {
  with_tool(() => {
    flow = """
      step open undo close
      alternatives \{
        sequence \{
          step quote undo withdraw
          step book tries 2 undo unbook escalate
        }
        step book_other undo unbook_other
      }
      """
    expect run_command("trace - ok ok fail fail back fail fail drop ok ok", input: flow)
      == CommandResult {
        stdout: """
          state  phase           outcome            next       actions
          begin  -               -                  1          start open
          1      forward         open:ok            2          start quote
          2      forward         quote:ok           4          start book
          4      forward         book:fail          8          retry book
          8      forward         book:fail          13         hand over book
          13     forward         book:back          4          retry book
          4      forward         book:fail          8          retry book
          8      forward         book:fail          13         hand over book
          13     forward         book:drop          16         undo quote with withdraw
          16     forward         withdraw:ok        5          start book_other
          5      forward         book_other:ok      completed  -
          The workflow has ended as completed.

          """,
      }
  })
}

test "a step that's dropped after a cancel starts no alternative" with scenarios {
  with_tool(() => {
    flow = """
      step open undo close
      alternatives \{
        sequence \{
          step quote undo withdraw
          step book tries 2 undo unbook escalate
        }
        step book_other undo unbook_other
      }
      """
    expect run_command("trace - ok ok fail fail cancel book:drop ok ok", input: flow)
      == CommandResult {
        stdout: """
          state  phase           outcome            next       actions
          begin  -               -                  1          start open
          1      forward         open:ok            2          start quote
          2      forward         quote:ok           4          start book
          4      forward         book:fail          8          retry book
          8      forward         book:fail          13         hand over book
          13     forward         cancel             17         recall book
          17     canceling       book:drop          12         undo quote with withdraw
          12     canceling       withdraw:ok        7          undo open with close
          7      canceling       close:ok           canceled   -
          The workflow has ended as canceled.

          """,
      }
  })
}

test "dropping the step that keeps a cancel pending lets the cancel go ahead" with scenarios {
  with_tool(() => {
    flow = """
      step open undo close
      alternatives \{
        step transfer irreversible escalate
        step cheque irreversible
      }
      """
    expect run_command("trace - ok fail cancel drop ok", input: flow) == CommandResult {
      stdout: """
        state  phase           outcome        next       actions
        begin  -               -              1          start open
        1      forward         open:ok        2          start transfer
        2      forward         transfer:fail  4          hand over transfer
        4      forward         cancel         8          recall transfer
        8      cancel_pending  transfer:drop  6          undo open with close
        6      canceling       close:ok       canceled   -
        The workflow has ended as canceled.

        """,
    }
  })
}

test "an undo can't be dropped, even if its step escalates" with scenarios {
  with_tool(() => {
    flow = """
      step order tries 1 undo return tries 1 escalate
      step book undo unbook
      """
    expect run_command("trace - fail done fail fail return:drop", input: flow) == CommandResult {
      exit_code: 1,
      stdout: """
        state  phase           outcome      next       actions
        begin  -               -            1          start order
        1      forward         order:fail   3          hand over order
        3      forward         order:done   2          start book
        2      forward         book:fail    5          undo order with return
        5      failing         return:fail  9          hand over return
        The workflow is waiting for return (with a person).

        """,
      stderr: "claimflow: outcome 5, \"return:drop\", doesn't fit: "
        + "the workflow is waiting for return (with a person)\n",
    }
  })
}

test "drop fits nothing but an escalate step that a person has" with scenarios {
  with_tool(() => {
    write_file("w", source("par( a@1* b@2^ c^ d )"))
    expect run_command("trace w c:fail b:fail b:fail drop").stdout
      .ends_with("waiting for a, c (with a person), d.\n")
    outcomes =
      each("drop", "d:drop", "fail drop", "b:fail b:drop", "c:fail back drop", "c:fail drop drop")
    result = run_command("trace w {outcomes}")
    expect result.exit_code == 1 and result.stderr.contains("drop\", doesn't fit")
  })
}
