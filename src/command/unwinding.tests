// Going forward and unwinding, in workflows that have no tries and no people.
import server/scenarios { CommandResult, run_command }
import ../helpers { source }
import ../main { with_tool }

test "the table has success, failure and cancel at each step" with scenarios {
  with_tool(() => {
    expect run_command("table -", input: source("a p!")) == CommandResult {
      stdout: """
        state  phase           outcome    next       actions
        begin  -               -          1          start a
        1      forward         a:ok       2          start p
        1      forward         a:fail     failed     -
        1      forward         cancel     3          -
        2      forward         p:ok       completed  -
        2      forward         p:fail     4          undo a with un_a
        2      forward         cancel     5          -
        3      canceling       a:ok       6          undo a with un_a
        3      canceling       a:fail     canceled   -
        3      canceling       cancel     3          -
        4      failing         un_a:ok    failed     -
        4      failing         un_a:fail  4          retry un_a
        4      failing         cancel     4          -
        5      cancel_pending  p:ok       completed  refuse cancel
        5      cancel_pending  p:fail     6          undo a with un_a
        5      cancel_pending  cancel     5          -
        6      canceling       un_a:ok    canceled   -
        6      canceling       un_a:fail  6          retry un_a
        6      canceling       cancel     6          -

        """,
    }
  })
}

test "a failure waits for the branch in flight, and a later cancel changes nothing" with scenarios {
  with_tool(() => {
    flow = "\u{feff}step open undo close # first\r\n"
      + "parallel \{\r\n"
      + "  sequence \{\r\n"
      + "    step quote undo withdraw\r\n"
      + "    step book undo unbook\r\n"
      + "  }\r\n"
      + "  step order undo return\r\n"
      + "}\r\n"
    expect run_command(
      "trace - ok quote:ok order:fail cancel book:ok unbook:fail ok ok ok",
      input: flow,
    )
      == CommandResult {
        stdout: """
          state  phase           outcome        next       actions
          begin  -               -              1          start open
          1      forward         open:ok        2          start quote, start order
          2      forward         quote:ok       4          start book
          4      forward         order:fail     13         -
          13     failing         cancel         13         -
          13     failing         book:ok        22         undo book with unbook
          22     failing         unbook:fail    22         retry unbook
          22     failing         unbook:ok      18         undo quote with withdraw
          18     failing         withdraw:ok    16         undo open with close
          16     failing         close:ok       failed     -
          The workflow has ended as failed.

          """,
      }
  })
}

test "when its inner alternatives run out, an alternative is unwound for the next" with scenarios {
  with_tool(() => {
    flow = """
      alternatives \{
        sequence \{
          step quote undo withdraw
          step hold undo unhold
          alternatives \{
            step oem undo un_oem
            step used undo un_used
          }
        }
        step cash irreversible
      }
      """
    expect run_command("trace - ok ok fail fail ok ok ok", input: flow) == CommandResult {
      stdout: """
        state  phase           outcome        next       actions
        begin  -               -              1          start quote
        1      forward         quote:ok       2          start hold
        2      forward         hold:ok        5          start oem
        5      forward         oem:fail       10         start used
        10     forward         used:fail      13         undo hold with unhold
        13     forward         unhold:ok      6          undo quote with withdraw
        6      forward         withdraw:ok    3          start cash
        3      forward         cash:ok        completed  -
        The workflow has ended as completed.

        """,
    }
  })
}
