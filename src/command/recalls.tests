// Recalling a step that's no longer wanted from the person who has it.
import server/scenarios { CommandResult, run_command }
import ../main { with_tool }

test "a person who could pay is recalled when a cancel comes, and only once" with scenarios {
  with_tool(() => {
    flow = """
      step car undo release
      step pay irreversible escalate
      """
    expect run_command("trace - ok fail cancel cancel back ok", input: flow) == CommandResult {
      stdout: """
        state  phase           outcome       next       actions
        begin  -               -             1          start car
        1      forward         car:ok        2          start pay
        2      forward         pay:fail      4          hand over pay
        4      forward         cancel        8          recall pay
        8      cancel_pending  cancel        8          -
        8      cancel_pending  pay:back      6          undo car with release
        6      canceling       release:ok    canceled   -
        The workflow has ended as canceled.

        """,
    }
  })
}

test "a failure elsewhere recalls the steps that it gives up, before any undo" with scenarios {
  with_tool(() => {
    flow = """
      alternatives \{
        parallel \{
          step quote undo withdraw
          step garage undo unbook escalate
          step tow tries 1 undo untow retry
          step parts undo return
        }
        step other undo un_other
      }
      """
    expect run_command(
      "trace - quote:ok tow:fail garage:fail parts:fail cancel garage:done tow:back ok ok",
      input: flow,
    )
      == CommandResult {
        stdout: """
          state  phase           outcome        next       actions
          begin  -               -              1          start quote, start garage, start tow, start parts
          1      forward         quote:ok       2          -
          2      forward         tow:fail       14         hand over tow
          14     forward         garage:fail    57         hand over garage
          57     forward         parts:fail     157        recall garage, recall tow, undo quote with withdraw
          157    forward         cancel         249        -
          249    canceling       garage:done    240        undo garage with unbook
          240    canceling       tow:back       242        -
          242    canceling       withdraw:ok    261        -
          261    canceling       unbook:ok      canceled   -
          The workflow has ended as canceled.

          """,
      }
  })
}

test "a step that can be undone is only recalled if a pending cancel goes ahead" with scenarios {
  with_tool(() => {
    flow = """
      parallel \{
        step car tries 1 undo release retry
        step pay tries 1 irreversible retry
      }
      """
    expect run_command("trace - car:fail pay:fail cancel pay:back car:back", input: flow)
      == CommandResult {
        stdout: """
          state  phase           outcome       next       actions
          begin  -               -             1          start car, start pay
          1      forward         car:fail      3          hand over car
          3      forward         pay:fail      10         hand over pay
          10     forward         cancel        17         recall pay
          17     cancel_pending  pay:back      19         recall car
          19     canceling       car:back      canceled   -
          The workflow has ended as canceled.

          """,
      }
  })
}

test "a recall isn't taken back when the cancel is refused" with scenarios {
  with_tool(() => {
    flow = """
      parallel \{
        step pay tries 1 irreversible retry
        step letter irreversible retry
      }
      """
    expect run_command("trace - pay:fail cancel letter:ok cancel pay:back ok", input: flow)
      == CommandResult {
        stdout: """
          state  phase           outcome      next       actions
          begin  -               -            1          start pay, start letter
          1      forward         pay:fail     3          hand over pay
          3      forward         cancel       7          recall pay
          7      cancel_pending  letter:ok    6          refuse cancel
          6      committed       cancel       6          refuse cancel
          6      committed       pay:back     4          retry pay
          4      committed       pay:ok       completed  -
          The workflow has ended as completed.

          """,
      }
  })
}

test "a step that's handed back on a recall starts again if the cancel is refused" with scenarios {
  with_tool(() => {
    flow = """
      parallel \{
        step pay tries 1 irreversible retry
        step refund tries 1 irreversible retry
      }
      """
    expect run_command("trace - refund:fail pay:fail cancel pay:back refund:done ok", input: flow)
      == CommandResult {
        stdout: """
          state  phase           outcome      next       actions
          begin  -               -            1          start pay, start refund
          1      forward         refund:fail  5          hand over refund
          5      forward         pay:fail     9          hand over pay
          9      forward         cancel       14         recall pay, recall refund
          14     cancel_pending  pay:back     19         -
          19     cancel_pending  refund:done  4          refuse cancel, start pay
          4      committed       pay:ok       completed  -
          The workflow has ended as completed.

          """,
      }
  })
}

test "an undo that a person has is never recalled" with scenarios {
  with_tool(() => {
    flow = """
      parallel \{
        step order tries 1 undo return tries 1
        alternatives \{
          sequence \{
            step quote undo withdraw tries 1
            step book undo unbook
          }
          step other undo un_other
        }
      }
      """
    expect run_command(
      "trace - quote:ok book:fail withdraw:fail cancel order:fail done",
      input: flow,
    )
      == CommandResult {
        stdout: """
          state  phase           outcome        next       actions
          begin  -               -              1          start order, start quote
          1      forward         quote:ok       4          start book
          4      forward         book:fail      13         undo quote with withdraw
          13     forward         withdraw:fail  32         hand over withdraw
          32     forward         cancel         38         -
          38     canceling       order:fail     50         -
          50     canceling       withdraw:done  canceled   -
          The workflow has ended as canceled.

          """,
      }
  })
}
