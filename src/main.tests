// These tests run the real main on a simulated machine.
import server/scenarios { CommandResult, run_command, start_command, write_file }
import ./helpers { source }

const claim_flow: [u8] = embed "../examples/claim.flow"

fn with_tool(scene: fn()) {
  scenarios.run(main, autostart: false, files: [("claim.flow", claim_flow)], scene)
}

fn rejected(message: Str) -> CommandResult { CommandResult { exit_code: 1, stderr: "{message}\n" } }

test "a workflow is read from a file or from standard input" with scenarios {
  with_tool(() => {
    accepted = CommandResult { stdout: "accepted\n" }
    expect run_command("check claim.flow") == accepted
    expect run_command("check -", input: "\u{feff}step a undo b") == accepted
  })
}

test "a mistake in the workflow exits with 1, and says where it is" with scenarios {
  with_tool(() => {
    expect run_command("check -", input: "step a undo b\nstep a undo c")
      == rejected("-:2:6: a is already used on line 1")
    expect run_command("check -", input: [0xff]) == rejected("-: the file isn't UTF-8")
  })
}

test "a comment that ends in a lone CR doesn't hide the step after it" with scenarios {
  with_tool(() => {
    expect run_command("check -", input: "step pay irreversible # final\rstep book undo unbook\r")
      == rejected("-:1:30: a line has to end with LF or CR LF")
  })
}

test "a missing file or a wrong command exits with 2" with scenarios {
  with_tool(() => {
    expect run_command("check x")
      == CommandResult { exit_code: 2, stderr: "claimflow: \"x\": no such file or folder\n" }
    expect run_command("compile claim.flow").exit_code == 2
    expect run_command("--help").stdout.contains("usage")
  })
}

test "an alternative that can never be tried gets a warning" with scenarios {
  with_tool(() => {
    expect run_command("check -", input: source("alt( a* b c )")) == CommandResult {
      stdout: "accepted\n",
      stderr: "-:3: warning: b never runs, since an earlier alternative can't fail\n"
        + "-:4: warning: c never runs, since an earlier alternative can't fail\n",
    }
  })
}

test "a refusal names every step at fault" with scenarios {
  with_tool(() => {
    expect run_command("check -", input: source("par( a pay! ) b")) == rejected("""
      -:2: refused: a can fail for good, and may finish after the irreversible pay (line 3)
      -:5: refused: b can fail for good, and may finish after the irreversible pay (line 3)
      """)
  })
}

test "the table has success, failure and cancel at each step" with scenarios {
  with_tool(() => {
    expect run_command("table -", input: source("a p!")) == CommandResult {
      stdout: """
        state  phase           outcome    next       actions
        begin  -               -          1          start a
        1      forward         a:ok       2          start p
        1      forward         a:fail     failed     -
        1      forward         cancel     3          -
        2      forward         p:ok       completed  -
        2      forward         p:fail     4          undo a with un_a
        2      forward         cancel     5          -
        3      canceling       a:ok       6          undo a with un_a
        3      canceling       a:fail     canceled   -
        3      canceling       cancel     3          -
        4      failing         un_a:ok    failed     -
        4      failing         un_a:fail  4          retry un_a
        4      failing         cancel     4          -
        5      cancel_pending  p:ok       completed  refuse cancel
        5      cancel_pending  p:fail     6          undo a with un_a
        5      cancel_pending  cancel     5          -
        6      canceling       un_a:ok    canceled   -
        6      canceling       un_a:fail  6          retry un_a
        6      canceling       cancel     6          -

        """,
    }
  })
}

test "a refused workflow gets no table" with scenarios {
  with_tool(() => {
    expect run_command("table -", input: source("p! a")) == rejected(
      "-:2: refused: a can fail for good, and may finish after the irreversible p (line 1)"
    )
  })
}

test "a reader that goes away ends the tool with 141" with scenarios {
  with_tool(() => {
    process = start_command("table claim.flow")
    process.close_output()
    expect process.wait_for_exit(1m) == 141
  })
}

test "a trace shows the rows that the outcomes take" with scenarios {
  with_tool(() => {
    expect run_command(
      "trace - a:ok c:fail b:ok un_b:fail un_b:ok un_a:ok",
      input: source("a par( b c )"),
    )
      == CommandResult {
        stdout: """
          state  phase           outcome    next       actions
          begin  -               -          1          start a
          1      forward         a:ok       2          start b, start c
          2      forward         c:fail     7          -
          7      failing         b:ok       10         undo b with un_b
          10     failing         un_b:fail  10         retry un_b
          10     failing         un_b:ok    13         undo a with un_a
          13     failing         un_a:ok    failed     -
          The workflow has ended as failed.

          """,
      }
  })
}

fn last_line(outcomes: Str) -> Text {
  result = run_command("trace claim.flow {outcomes}")
  expect result.exit_code == 0 and result.stderr == ""
  result.stdout.lines().last() else panic("there's no output")
}

test "a trace that runs out of outcomes says what's in flight" with scenarios {
  with_tool(() => {
    expect last_line("") == "The workflow is waiting for open_claim."
    expect last_line("open_claim:ok order_parts:ok cancel")
      == "The workflow is waiting for book_assessor, reserve_car, return_parts."
  })
}

test "a bare ok or fail is for the first call in flight" with scenarios {
  with_tool(() => {
    expect last_line("ok ok fail") == "The workflow is waiting for issue_voucher, order_parts."
    expect last_line("ok ok ok ok ok fail ok") == "The workflow has ended as completed."
    expect last_line("ok cancel ok ok fail fail ok") == "The workflow has ended as canceled."
  })
}

test "an outcome that doesn't fit stops the trace" with scenarios {
  with_tool(() => {
    word = each("open_claim:ok", "pay_garage:ok", "release_car:ok", "reserve_car", "nothing:ok")
    expect run_command("trace claim.flow ok {word} ok") == CommandResult {
      exit_code: 1,
      stdout: run_command("trace claim.flow ok").stdout,
      stderr: "claimflow: outcome 2, \"{word}\", doesn't fit: "
        + "the workflow is waiting for book_assessor, reserve_car, order_parts\n",
    }

    expect run_command("trace claim.flow fail cancel").stderr
      == "claimflow: outcome 2, \"cancel\", doesn't fit: the workflow has ended as failed\n"
  })
}

const booking = "step book undo unbook\n"

fn too_large(limit: Int) -> Text {
  "-: refused: the table would have more than {limit} rows (see --max-rows)"
}

test "a table may have exactly as many rows as the limit" with scenarios {
  with_tool(() => {
    expect run_command("table --max-rows 10 -", input: booking) == CommandResult {
      stdout: """
        state  phase           outcome      next       actions
        begin  -               -            1          start book
        1      forward         book:ok      completed  -
        1      forward         book:fail    failed     -
        1      forward         cancel       2          -
        2      canceling       book:ok      3          undo book with unbook
        2      canceling       book:fail    canceled   -
        2      canceling       cancel       2          -
        3      canceling       unbook:ok    canceled   -
        3      canceling       unbook:fail  3          retry unbook
        3      canceling       cancel       3          -

        """,
    }
  })
}

test "every command refuses a table over the limit, and is unchanged within it" with scenarios {
  with_tool(() => {
    command = each("check -", "table -", "trace -", "trace - ok", "trace - nothing:ok")
    for limit in [1, 9] {
      expect run_command("{command} --max-rows {limit}", input: booking)
        == rejected(too_large(limit))
    }

    expect run_command("{command} --max-rows 10", input: booking)
      == run_command(command, input: booking)
  })
}

test "a mistake or a late failure is reported without the size" with scenarios {
  with_tool(() => {
    command = "{each("check", "table", "trace")} --max-rows 1 -"
    expect run_command(command, input: "step a undo b\nstep a undo c")
      == rejected("-:2:6: a is already used on line 1")
    expect run_command(command, input: source("pay! book")) == rejected(
      "-:2: refused: book can fail for good, and may finish after the irreversible pay (line 1)"
    )
  })
}

test "warnings come before a refusal for size" with scenarios {
  with_tool(() => {
    expect run_command("check --max-rows 1 -", input: source("alt( a* b )")) == rejected(
      "-:3: warning: b never runs, since an earlier alternative can't fail\n{too_large(1)}"
    )
  })
}

test "a limit has to be a whole number of at least 1" with scenarios {
  with_tool(() => {
    command = each("check", "table", "trace")
    for limit in ["0", "-1", "1.5", "1e6", "1,000", "many", ""] {
      result = run_command("{command} claim.flow --max-rows {limit}")
      expect result.exit_code == 2 and result.stdout == "" and result.stderr.contains("--max-rows")
    }
  })
}

test "the help lists --max-rows" with scenarios {
  with_tool(() => {
    expect run_command("{each("", "check", "table", "trace")} --help").stdout
      .contains("--max-rows N")
  })
}

test "a step whose tries run out fails for good, or is handed over if it's retried" with scenarios {
  with_tool(() => {
    flow = """
      alternatives \{
        step transfer tries 2 irreversible
        step cheque irreversible
      }
      step letter tries 1 irreversible retry
      """
    expect run_command("trace - fail fail ok fail cancel letter:done", input: flow)
      == CommandResult {
        stdout: """
          state  phase           outcome        next       actions
          begin  -               -              1          start transfer
          1      forward         transfer:fail  3          retry transfer
          3      forward         transfer:fail  6          start cheque
          6      forward         cheque:ok      8          start letter
          8      committed       letter:fail    10         hand over letter
          10     committed       cancel         10         refuse cancel
          10     committed       letter:done    completed  -
          The workflow has ended as completed.

          """,
      }
  })
}

test "a step that was held back is handed over when the cancel is refused" with scenarios {
  with_tool(() => {
    flow = """
      parallel \{
        step pay tries 1 irreversible retry
        step tell tries 2 undo untell retry
      }
      """
    expect run_command("trace - fail fail cancel fail done", input: flow) == CommandResult {
      stdout: """
        state  phase           outcome      next       actions
        begin  -               -            1          start pay, start tell
        1      forward         pay:fail     3          hand over pay
        3      forward         tell:fail    9          retry tell
        9      forward         cancel       19         recall pay
        19     cancel_pending  tell:fail    25         -
        25     cancel_pending  pay:done     16         refuse cancel, hand over tell
        The workflow is waiting for tell (with a person).

        """,
    }
  })
}

test "a step that a person has is waited for when it's given up" with scenarios {
  with_tool(() => {
    flow = """
      step open undo close
      parallel \{
        step car tries 1 undo release retry
        step tries tries 3 undo drop
        step tow tries 1 undo untow retry
      }
      """
    expect run_command("trace - ok fail cancel fail fail done ok", input: flow) == CommandResult {
      stdout: """
        state  phase           outcome       next       actions
        begin  -               -             1          start open
        1      forward         open:ok       2          start car, start tries, start tow
        2      forward         car:fail      5          hand over car
        5      forward         cancel        21         recall car
        21     canceling       tries:fail    50         -
        50     canceling       tow:fail      83         -
        83     canceling       car:done      74         undo car with release
        74     canceling       release:ok    11         undo open with close
        The workflow is waiting for close.

        """,
    }
  })
}

test "a bare answer is for the first call that can give it" with scenarios {
  with_tool(() => {
    write_file("w", source("par( a@1* b c@1* d )"))
    expect run_command("trace w fail c:fail fail").stdout
      .ends_with("waiting for a (with a person), c (with a person), d.\n")
    expect run_command("trace w fail c:fail back done").stdout.ends_with("waiting for a, b, d.\n")
    for outcomes in ["done", "a:back", "fail a:ok", "fail a:fail", "fail b:done"] {
      result = run_command("trace w {outcomes}")
      expect result.exit_code == 1 and result.stderr.contains("doesn't fit")
    }
  })
}

test "tries don't save a workflow from being refused" with scenarios {
  with_tool(() => {
    flow = "step pay irreversible\nstep book tries 99 undo unbook tries 2\n"
    expect run_command("check -", input: flow) == rejected(
      "-:2: refused: book can fail for good, and may finish after the irreversible pay (line 1)"
    )
  })
}

test "a wrong number of tries is reported with its line and column" with scenarios {
  with_tool(() => {
    flow = "step open undo close\nstep book tries 2 undo unbook tries 0\n"
    expect run_command("check -", input: flow)
      == rejected("-:2:37: expected a number of tries from 1 to 99")
  })
}

test "the table counts a step's tries, and its undo's" with scenarios {
  with_tool(() => {
    flow = """
      step book tries 2 undo unbook tries 2
      """
    expect run_command("table -", input: flow) == CommandResult {
      stdout: """
        state  phase           outcome      next       actions
        begin  -               -            1          start book
        1      forward         book:ok      completed  -
        1      forward         book:fail    2          retry book
        1      forward         cancel       3          -
        2      forward         book:ok      completed  -
        2      forward         book:fail    failed     -
        2      forward         cancel       3          -
        3      canceling       book:ok      4          undo book with unbook
        3      canceling       book:fail    canceled   -
        3      canceling       cancel       3          -
        4      canceling       unbook:ok    canceled   -
        4      canceling       unbook:fail  5          retry unbook
        4      canceling       cancel       4          -
        5      canceling       unbook:ok    canceled   -
        5      canceling       unbook:fail  6          hand over unbook
        5      canceling       cancel       5          -
        6      canceling       unbook:done  canceled   -
        6      canceling       unbook:back  4          retry unbook
        6      canceling       cancel       6          -

        """,
    }
  })
}

test "an undo that a person hands back has fresh tries" with scenarios {
  with_tool(() => {
    flow = """
      step open undo close
      parallel \{
        step order tries 3 undo return tries 2
        step book tries 2 undo unbook
      }
      step pay irreversible
      """
    expect run_command(
      "trace - ok fail ok book:fail book:fail fail fail back fail fail done ok",
      input: flow,
    )
      == CommandResult {
        stdout: """
          state  phase           outcome      next       actions
          begin  -               -            1          start open
          1      forward         open:ok      2          start order, start book
          2      forward         order:fail   5          retry order
          5      forward         order:ok     4          -
          4      forward         book:fail    11         retry book
          11     forward         book:fail    22         undo order with return
          22     failing         return:fail  33         retry return
          33     failing         return:fail  38         hand over return
          38     failing         return:back  22         retry return
          22     failing         return:fail  33         retry return
          33     failing         return:fail  38         hand over return
          38     failing         return:done  30         undo open with close
          30     failing         close:ok     failed     -
          The workflow has ended as failed.

          """,
      }
  })
}

test "ok doesn't fit a call that a person has" with scenarios {
  with_tool(() => {
    flow = "step book undo unbook tries 1\n"
    expect run_command("trace - cancel ok fail ok", input: flow) == CommandResult {
      exit_code: 1,
      stdout: """
        state  phase           outcome      next       actions
        begin  -               -            1          start book
        1      forward         cancel       2          -
        2      canceling       book:ok      3          undo book with unbook
        3      canceling       unbook:fail  4          hand over unbook
        The workflow is waiting for unbook (with a person).

        """,
      stderr: "claimflow: outcome 4, \"ok\", doesn't fit: "
        + "the workflow is waiting for unbook (with a person)\n",
    }
  })
}

test "a hand over is listed where its retry would have been" with scenarios {
  with_tool(() => {
    flow = source("par( p!* a* b@1* c@2* )")
    expect run_command("trace - cancel a:fail b:fail c:fail p:ok", input: flow).stdout
      .contains("  refuse cancel, start a, hand over b, start c\n")
  })
}

test "a step with both retry and escalate is reported with its line and column" with scenarios {
  with_tool(() => {
    flow = "step open undo close\nstep book tries 2 undo unbook retry escalate\n"
    expect run_command("check -", input: flow)
      == rejected("-:2:37: a step can't have both retry and escalate")
  })
}

test "a person can drop an escalate step, and that's listed after done and back" with scenarios {
  with_tool(() => {
    flow = """
      step book tries 2 undo unbook escalate
      """
    expect run_command("table -", input: flow) == CommandResult {
      stdout: """
        state  phase           outcome      next       actions
        begin  -               -            1          start book
        1      forward         book:ok      completed  -
        1      forward         book:fail    2          retry book
        1      forward         cancel       3          -
        2      forward         book:ok      completed  -
        2      forward         book:fail    4          hand over book
        2      forward         cancel       3          -
        3      canceling       book:ok      5          undo book with unbook
        3      canceling       book:fail    canceled   -
        3      canceling       cancel       3          -
        4      forward         book:done    completed  -
        4      forward         book:back    1          retry book
        4      forward         book:drop    failed     -
        4      forward         cancel       6          recall book
        5      canceling       unbook:ok    canceled   -
        5      canceling       unbook:fail  5          retry unbook
        5      canceling       cancel       5          -
        6      canceling       book:done    5          undo book with unbook
        6      canceling       book:back    canceled   -
        6      canceling       book:drop    canceled   -
        6      canceling       cancel       6          -

        """,
    }
  })
}

test "the next alternative takes over from a step that's dropped" with scenarios {
  with_tool(() => {
    flow = """
      step open undo close
      alternatives \{
        sequence \{
          step quote undo withdraw
          step book tries 2 undo unbook escalate
        }
        step book_other undo unbook_other
      }
      """
    expect run_command("trace - ok ok fail fail back fail fail drop ok ok", input: flow)
      == CommandResult {
        stdout: """
          state  phase           outcome            next       actions
          begin  -               -                  1          start open
          1      forward         open:ok            2          start quote
          2      forward         quote:ok           4          start book
          4      forward         book:fail          8          retry book
          8      forward         book:fail          13         hand over book
          13     forward         book:back          4          retry book
          4      forward         book:fail          8          retry book
          8      forward         book:fail          13         hand over book
          13     forward         book:drop          16         undo quote with withdraw
          16     forward         withdraw:ok        5          start book_other
          5      forward         book_other:ok      completed  -
          The workflow has ended as completed.

          """,
      }
  })
}

test "a bare drop is for the first escalate step that a person has" with scenarios {
  with_tool(() => {
    flow = """
      step open undo close
      parallel \{
        step car tries 1 undo release retry
        step book undo unbook escalate
        step order undo return
      }
      """
    expect run_command("trace - ok fail fail drop done ok ok ok ok", input: flow) == CommandResult {
      stdout: """
        state  phase           outcome       next       actions
        begin  -               -             1          start open
        1      forward         open:ok       2          start car, start book, start order
        2      forward         car:fail      5          hand over car
        5      forward         book:fail     18         hand over book
        18     forward         book:drop     48         recall car
        48     failing         car:done      37         undo car with release
        37     failing         release:ok    60         -
        60     failing         order:ok      88         undo order with return
        88     failing         return:ok     68         undo open with close
        68     failing         close:ok      failed     -
        The workflow has ended as failed.

        """,
    }
  })
}

test "a step that's dropped after a cancel starts no alternative" with scenarios {
  with_tool(() => {
    flow = """
      step open undo close
      alternatives \{
        sequence \{
          step quote undo withdraw
          step book tries 2 undo unbook escalate
        }
        step book_other undo unbook_other
      }
      """
    expect run_command("trace - ok ok fail fail cancel book:drop ok ok", input: flow)
      == CommandResult {
        stdout: """
          state  phase           outcome            next       actions
          begin  -               -                  1          start open
          1      forward         open:ok            2          start quote
          2      forward         quote:ok           4          start book
          4      forward         book:fail          8          retry book
          8      forward         book:fail          13         hand over book
          13     forward         cancel             17         recall book
          17     canceling       book:drop          12         undo quote with withdraw
          12     canceling       withdraw:ok        7          undo open with close
          7      canceling       close:ok           canceled   -
          The workflow has ended as canceled.

          """,
      }
  })
}

test "dropping the step that keeps a cancel pending lets the cancel go ahead" with scenarios {
  with_tool(() => {
    flow = """
      step open undo close
      alternatives \{
        step transfer irreversible escalate
        step cheque irreversible
      }
      """
    expect run_command("trace - ok fail cancel drop ok", input: flow) == CommandResult {
      stdout: """
        state  phase           outcome        next       actions
        begin  -               -              1          start open
        1      forward         open:ok        2          start transfer
        2      forward         transfer:fail  4          hand over transfer
        4      forward         cancel         8          recall transfer
        8      cancel_pending  transfer:drop  6          undo open with close
        6      canceling       close:ok       canceled   -
        The workflow has ended as canceled.

        """,
    }
  })
}

test "an undo can't be dropped, even if its step escalates" with scenarios {
  with_tool(() => {
    flow = """
      step escalate undo drop tries 1 escalate
      step book undo unbook
      """
    expect run_command("trace - fail done fail fail drop:drop", input: flow) == CommandResult {
      exit_code: 1,
      stdout: """
        state  phase           outcome        next       actions
        begin  -               -              1          start escalate
        1      forward         escalate:fail  3          hand over escalate
        3      forward         escalate:done  2          start book
        2      forward         book:fail      5          undo escalate with drop
        5      failing         drop:fail      9          hand over drop
        The workflow is waiting for drop (with a person).

        """,
      stderr: "-:1: warning: the tries are for drop, and not for escalate\n"
        + "claimflow: outcome 5, \"drop:drop\", doesn't fit: "
        + "the workflow is waiting for drop (with a person)\n",
    }
  })
}

test "drop fits nothing but an escalate step that a person has" with scenarios {
  with_tool(() => {
    write_file("w", source("par( a@1* b@2^ c^ d )"))
    expect run_command("trace w c:fail b:fail b:fail drop").stdout
      .ends_with("waiting for a, c (with a person), d.\n")
    outcomes =
      each("drop", "d:drop", "fail drop", "b:fail b:drop", "c:fail back drop", "c:fail drop drop")
    result = run_command("trace w {outcomes}")
    expect result.exit_code == 1 and result.stderr.contains("drop\", doesn't fit")
  })
}

test "a row for a drop counts toward the limit" with scenarios {
  with_tool(() => {
    flow = "step book tries 2 undo unbook escalate"
    expect run_command("check --max-rows 21 -", input: flow).stdout == "accepted\n"
    expect run_command("check --max-rows 20 -", input: flow) == rejected(too_large(20))
  })
}

test "the help mentions escalate and drop" with scenarios {
  with_tool(() => {
    help = run_command("{each("", "trace")} --help").stdout
    expect help.contains("escalate") and help.contains("drop")
  })
}

test "a person who could pay is recalled when a cancel comes, and only once" with scenarios {
  with_tool(() => {
    flow = """
      step car undo release
      step pay irreversible escalate
      """
    expect run_command("trace - ok fail cancel cancel back ok", input: flow) == CommandResult {
      stdout: """
        state  phase           outcome       next       actions
        begin  -               -             1          start car
        1      forward         car:ok        2          start pay
        2      forward         pay:fail      4          hand over pay
        4      forward         cancel        8          recall pay
        8      cancel_pending  cancel        8          -
        8      cancel_pending  pay:back      6          undo car with release
        6      canceling       release:ok    canceled   -
        The workflow has ended as canceled.

        """,
    }
  })
}

test "a failure elsewhere recalls the steps that it gives up, before any undo" with scenarios {
  with_tool(() => {
    flow = """
      alternatives \{
        parallel \{
          step quote undo withdraw
          step garage undo unbook escalate
          step tow tries 1 undo untow retry
          step parts undo return
        }
        step other undo un_other
      }
      """
    expect run_command(
      "trace - quote:ok tow:fail garage:fail parts:fail cancel garage:done tow:back ok ok",
      input: flow,
    )
      == CommandResult {
        stdout: """
          state  phase           outcome        next       actions
          begin  -               -              1          start quote, start garage, start tow, start parts
          1      forward         quote:ok       2          -
          2      forward         tow:fail       14         hand over tow
          14     forward         garage:fail    57         hand over garage
          57     forward         parts:fail     157        recall garage, recall tow, undo quote with withdraw
          157    forward         cancel         249        -
          249    canceling       garage:done    240        undo garage with unbook
          240    canceling       tow:back       242        -
          242    canceling       withdraw:ok    261        -
          261    canceling       unbook:ok      canceled   -
          The workflow has ended as canceled.

          """,
      }
  })
}

test "a step that can be undone is only recalled if a pending cancel goes ahead" with scenarios {
  with_tool(() => {
    flow = """
      parallel \{
        step car tries 1 undo release retry
        step pay tries 1 irreversible retry
      }
      """
    expect run_command("trace - car:fail pay:fail cancel pay:back car:back", input: flow)
      == CommandResult {
        stdout: """
          state  phase           outcome       next       actions
          begin  -               -             1          start car, start pay
          1      forward         car:fail      3          hand over car
          3      forward         pay:fail      10         hand over pay
          10     forward         cancel        17         recall pay
          17     cancel_pending  pay:back      19         recall car
          19     canceling       car:back      canceled   -
          The workflow has ended as canceled.

          """,
      }
  })
}

test "a recall isn't taken back when the cancel is refused" with scenarios {
  with_tool(() => {
    flow = """
      parallel \{
        step pay tries 1 irreversible retry
        step letter irreversible retry
      }
      """
    expect run_command("trace - pay:fail cancel letter:ok cancel pay:back ok", input: flow)
      == CommandResult {
        stdout: """
          state  phase           outcome      next       actions
          begin  -               -            1          start pay, start letter
          1      forward         pay:fail     3          hand over pay
          3      forward         cancel       7          recall pay
          7      cancel_pending  letter:ok    6          refuse cancel
          6      committed       cancel       6          refuse cancel
          6      committed       pay:back     4          retry pay
          4      committed       pay:ok       completed  -
          The workflow has ended as completed.

          """,
      }
  })
}

test "an undo that a person has is never recalled" with scenarios {
  with_tool(() => {
    flow = """
      parallel \{
        step order tries 1 undo return tries 1
        alternatives \{
          sequence \{
            step quote undo withdraw tries 1
            step book undo unbook
          }
          step other undo un_other
        }
      }
      """
    expect run_command(
      "trace - quote:ok book:fail withdraw:fail cancel order:fail done",
      input: flow,
    )
      == CommandResult {
        stdout: """
          state  phase           outcome        next       actions
          begin  -               -              1          start order, start quote
          1      forward         quote:ok       4          start book
          4      forward         book:fail      13         undo quote with withdraw
          13     forward         withdraw:fail  32         hand over withdraw
          32     forward         cancel         38         -
          38     canceling       order:fail     50         -
          50     canceling       withdraw:done  canceled   -
          The workflow has ended as canceled.

          """,
      }
  })
}

test "recall can be a name" with scenarios {
  with_tool(() => {
    expect run_command("trace - fail cancel", input: "step recall undo b escalate").stdout
      .ends_with("  recall recall\nThe workflow is waiting for recall (with a person).\n")
    expect run_command("trace - cancel ok", input: "step a undo recall").stdout
      .ends_with("  undo a with recall\nThe workflow is waiting for recall.\n")
  })
}

test "a forgotten undo name doesn't swallow escalate" with scenarios {
  with_tool(() => {
    flow = """
      alternatives \{
        step garage tries 2 undo escalate
        step other undo un_other
      }
      """
    expect run_command("check -", input: flow)
      == rejected("-:2:28: expected a name, but an undo can't be named escalate")
  })
}

test "a retry step whose tries are its undo's is retried for ever, with a warning" with scenarios {
  with_tool(() => {
    flow = """
      step open undo close
      step order undo return tries 3 retry
      """
    expect run_command("trace - ok fail fail fail fail", input: flow) == CommandResult {
      stdout: """
        state  phase           outcome      next       actions
        begin  -               -            1          start open
        1      forward         open:ok      2          start order
        2      forward         order:fail   2          retry order
        2      forward         order:fail   2          retry order
        2      forward         order:fail   2          retry order
        2      forward         order:fail   2          retry order
        The workflow is waiting for order.

        """,
      stderr: "-:2: warning: the tries are for return, and not for order\n",
    }
  })
}

data WrittenStep { tries: workflow.Tries?, undo_tries: workflow.Tries?, policy: workflow.Policy }

fn WrittenStep.text(self, name: Str) -> Text {
  tries: Text = if @tries is some(number) { "tries {number}" } else { "" }
  undo_tries: Text = if @undo_tries is some(number) { "tries {number}" } else { "" }
  policy = if @policy == :plain { "" } else { @policy.name }
  "step {name} {tries}\n  undo un_{name} {undo_tries} {policy}"
}

// Each step is an alternative on two lines of its own, so those after a retry step never run.
fn check_warnings(command: Str, steps: [WrittenStep]) {
  var flow = "alternatives \{\n", never_run = "", misread = ""
  for at, step in steps {
    warning = "-:{2 + 2 * at}: warning:"
    flow.add("sequence \{ {step.text("s{at}")} }\n")
    if steps[..at].any(earlier => earlier.policy == :retry) {
      never_run.add("{warning} s{at} never runs, since an earlier alternative can't fail\n")
    }

    if step.policy is :retry | :escalate and step.undo_tries is not none and step.tries is none {
      misread.add("{warning} the tries are for un_s{at}, and not for s{at}\n")
    }
  }

  expect run_command("{command} --max-rows 1 -", input: "{flow}}")
    == rejected("{never_run}{misread}{too_large(1)}")
}

test "every command warns of just the steps whose tries could be misread" with scenarios {
  with_tool(() => {
    step = WrittenStep {
      tries: each(none, some(1), some(3)),
      undo_tries: each(none, some(1), some(3)),
      policy: each(workflow.Policy.all),
    }

    check_warnings(each("check", "table", "trace"), [step, step])
  })
}

test "warnings about tries come in order, after the others and before a refusal" (
  first: WrittenStep,
  others: List<WrittenStep>,
) with scenarios {
  with_tool(() => check_warnings("check", [first] + others))
}
