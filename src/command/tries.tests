// Limiting a call's tries, and handing it to a person when they run out.
import server/scenarios { CommandResult, run_command }
import ../helpers { source }
import ../main { with_tool }

test "the table counts a step's tries, and its undo's" with scenarios {
  with_tool(() => {
    flow = """
      step book tries 2 undo unbook tries 2
      """
    expect run_command("table -", input: flow) == CommandResult {
      stdout: """
        state  phase           outcome      next       actions
        begin  -               -            1          start book
        1      forward         book:ok      completed  -
        1      forward         book:fail    2          retry book
        1      forward         cancel       3          -
        2      forward         book:ok      completed  -
        2      forward         book:fail    failed     -
        2      forward         cancel       3          -
        3      canceling       book:ok      4          undo book with unbook
        3      canceling       book:fail    canceled   -
        3      canceling       cancel       3          -
        4      canceling       unbook:ok    canceled   -
        4      canceling       unbook:fail  5          retry unbook
        4      canceling       cancel       4          -
        5      canceling       unbook:ok    canceled   -
        5      canceling       unbook:fail  6          hand over unbook
        5      canceling       cancel       5          -
        6      canceling       unbook:done  canceled   -
        6      canceling       unbook:back  4          retry unbook
        6      canceling       cancel       6          -

        """,
    }
  })
}

test "a step whose tries run out fails for good, or is handed over if it's retried" with scenarios {
  with_tool(() => {
    flow = """
      alternatives \{
        step transfer tries 2 irreversible
        step cheque irreversible
      }
      step letter tries 1 irreversible retry
      """
    expect run_command("trace - fail fail ok fail cancel letter:done", input: flow)
      == CommandResult {
        stdout: """
          state  phase           outcome        next       actions
          begin  -               -              1          start transfer
          1      forward         transfer:fail  3          retry transfer
          3      forward         transfer:fail  6          start cheque
          6      forward         cheque:ok      8          start letter
          8      committed       letter:fail    10         hand over letter
          10     committed       cancel         10         refuse cancel
          10     committed       letter:done    completed  -
          The workflow has ended as completed.

          """,
      }
  })
}

test "an undo that a person hands back has fresh tries" with scenarios {
  with_tool(() => {
    flow = """
      step open undo close
      parallel \{
        step order tries 3 undo return tries 2
        step book tries 2 undo unbook
      }
      step pay irreversible
      """
    expect run_command(
      "trace - ok fail ok book:fail book:fail fail fail back fail fail done ok",
      input: flow,
    )
      == CommandResult {
        stdout: """
          state  phase           outcome      next       actions
          begin  -               -            1          start open
          1      forward         open:ok      2          start order, start book
          2      forward         order:fail   5          retry order
          5      forward         order:ok     4          -
          4      forward         book:fail    11         retry book
          11     forward         book:fail    22         undo order with return
          22     failing         return:fail  33         retry return
          33     failing         return:fail  38         hand over return
          38     failing         return:back  22         retry return
          22     failing         return:fail  33         retry return
          33     failing         return:fail  38         hand over return
          38     failing         return:done  30         undo open with close
          30     failing         close:ok     failed     -
          The workflow has ended as failed.

          """,
      }
  })
}

test "a step that a person has is waited for when it's given up" with scenarios {
  with_tool(() => {
    flow = """
      step open undo close
      parallel \{
        step car tries 1 undo release retry
        step tries tries 3 undo drop
        step tow tries 1 undo untow retry
      }
      """
    expect run_command("trace - ok fail cancel fail fail done ok", input: flow) == CommandResult {
      stdout: """
        state  phase           outcome       next       actions
        begin  -               -             1          start open
        1      forward         open:ok       2          start car, start tries, start tow
        2      forward         car:fail      5          hand over car
        5      forward         cancel        21         recall car
        21     canceling       tries:fail    50         -
        50     canceling       tow:fail      83         -
        83     canceling       car:done      74         undo car with release
        74     canceling       release:ok    11         undo open with close
        The workflow is waiting for close.

        """,
    }
  })
}

test "a step that was held back is handed over when the cancel is refused" with scenarios {
  with_tool(() => {
    flow = """
      parallel \{
        step pay tries 1 irreversible retry
        step tell tries 2 undo untell retry
      }
      """
    expect run_command("trace - fail fail cancel fail done", input: flow) == CommandResult {
      stdout: """
        state  phase           outcome      next       actions
        begin  -               -            1          start pay, start tell
        1      forward         pay:fail     3          hand over pay
        3      forward         tell:fail    9          retry tell
        9      forward         cancel       19         recall pay
        19     cancel_pending  tell:fail    25         -
        25     cancel_pending  pay:done     16         refuse cancel, hand over tell
        The workflow is waiting for tell (with a person).

        """,
    }
  })
}

test "a hand over is listed where its retry would have been" with scenarios {
  with_tool(() => {
    flow = source("par( p!* a* b@1* c@2* )")
    expect run_command("trace - cancel a:fail b:fail c:fail p:ok", input: flow).stdout
      .contains("  refuse cancel, start a, hand over b, start c\n")
  })
}
