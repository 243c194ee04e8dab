// Going forward and unwinding, in workflows that have no tries and no people.
import server/scenarios { CommandResult, run_command }
import ../helpers { source }
import ../main { with_tool }

test "the table has success, failure and cancel at each step" with scenarios {
  with_tool(() => {
    expect run_command("table -", input: source("a p!")) == CommandResult {
      stdout: """
        state  phase           outcome    next       actions
        begin  -               -          1          start a
        1      forward         a:ok       2          start p
        1      forward         a:fail     failed     -
        1      forward         cancel     3          -
        2      forward         p:ok       completed  -
        2      forward         p:fail     4          undo a with un_a
        2      forward         cancel     5          -
        3      canceling       a:ok       6          undo a with un_a
        3      canceling       a:fail     canceled   -
        3      canceling       cancel     3          -
        4      failing         un_a:ok    failed     -
        4      failing         un_a:fail  4          retry un_a
        4      failing         cancel     4          -
        5      cancel_pending  p:ok       completed  refuse cancel
        5      cancel_pending  p:fail     6          undo a with un_a
        5      cancel_pending  cancel     5          -
        6      canceling       un_a:ok    canceled   -
        6      canceling       un_a:fail  6          retry un_a
        6      canceling       cancel     6          -

        """,
    }
  })
}
