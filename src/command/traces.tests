// How a trace reads its outcomes, and what it prints.
import server/scenarios { CommandResult, run_command, write_file }
import ../helpers { source }
import ../main { with_tool }

test "a trace shows the rows that the outcomes take" with scenarios {
  with_tool(() => {
    expect run_command(
      "trace - a:ok c:fail b:ok un_b:fail un_b:ok un_a:ok",
      input: source("a par( b c )"),
    )
      == CommandResult {
        stdout: """
          state  phase           outcome    next       actions
          begin  -               -          1          start a
          1      forward         a:ok       2          start b, start c
          2      forward         c:fail     7          -
          7      failing         b:ok       10         undo b with un_b
          10     failing         un_b:fail  10         retry un_b
          10     failing         un_b:ok    13         undo a with un_a
          13     failing         un_a:ok    failed     -
          The workflow has ended as failed.

          """,
      }
  })
}

test "a trace that runs out of outcomes says what's in flight" with scenarios {
  with_tool(() => {
    expect last_line("") == "The workflow is waiting for open_claim."
    expect last_line("open_claim:ok order_parts:ok cancel")
      == "The workflow is waiting for book_assessor, reserve_car, return_parts."
  })
}

test "a bare ok or fail is for the first call in flight" with scenarios {
  with_tool(() => {
    expect last_line("ok ok fail") == "The workflow is waiting for issue_voucher, order_parts."
    expect last_line("ok ok ok ok ok fail ok") == "The workflow has ended as completed."
    expect last_line("ok cancel ok ok fail fail ok") == "The workflow has ended as canceled."
  })
}

test "a bare answer is for the first call that can give it" with scenarios {
  with_tool(() => {
    write_file("w", source("par( a@1* b c@1* d )"))
    expect run_command("trace w fail c:fail fail").stdout
      .ends_with("waiting for a (with a person), c (with a person), d.\n")
    expect run_command("trace w fail c:fail back done").stdout.ends_with("waiting for a, b, d.\n")
    for outcomes in ["done", "a:back", "fail a:ok", "fail a:fail", "fail b:done"] {
      result = run_command("trace w {outcomes}")
      expect result.exit_code == 1 and result.stderr.contains("doesn't fit")
    }
  })
}

test "a bare drop is for the first escalate step that a person has" with scenarios {
  with_tool(() => {
    flow = """
      step open undo close
      parallel \{
        step car tries 1 undo release retry
        step book undo unbook escalate
        step order undo return
      }
      """
    expect run_command("trace - ok fail fail drop done ok ok ok ok", input: flow) == CommandResult {
      stdout: """
        state  phase           outcome       next       actions
        begin  -               -             1          start open
        1      forward         open:ok       2          start car, start book, start order
        2      forward         car:fail      5          hand over car
        5      forward         book:fail     18         hand over book
        18     forward         book:drop     48         recall car
        48     failing         car:done      37         undo car with release
        37     failing         release:ok    60         -
        60     failing         order:ok      88         undo order with return
        88     failing         return:ok     68         undo open with close
        68     failing         close:ok      failed     -
        The workflow has ended as failed.

        """,
    }
  })
}

test "an outcome that doesn't fit stops the trace" with scenarios {
  with_tool(() => {
    word = each("open_claim:ok", "pay_garage:ok", "release_car:ok", "reserve_car", "nothing:ok")
    expect run_command("trace claim.flow ok {word} ok") == CommandResult {
      exit_code: 1,
      stdout: run_command("trace claim.flow ok").stdout,
      stderr: "claimflow: outcome 2, \"{word}\", doesn't fit: "
        + "the workflow is waiting for book_assessor, reserve_car, order_parts\n",
    }

    expect run_command("trace claim.flow fail cancel").stderr
      == "claimflow: outcome 2, \"cancel\", doesn't fit: the workflow has ended as failed\n"
  })
}

test "a cancel doesn't fit a workflow that has completed" with scenarios {
  with_tool(() => {
    flow = """
      step car undo release
      step pay irreversible
      """
    expect run_command("trace - ok ok cancel", input: flow) == CommandResult {
      exit_code: 1,
      stdout: """
        state  phase           outcome       next       actions
        begin  -               -             1          start car
        1      forward         car:ok        2          start pay
        2      forward         pay:ok        completed  -
        The workflow has ended as completed.

        """,
      stderr: "claimflow: outcome 3, \"cancel\", doesn't fit: the workflow has ended as completed\n",
    }
  })
}

test "ok doesn't fit a call that a person has" with scenarios {
  with_tool(() => {
    flow = "step book undo unbook tries 1\n"
    expect run_command("trace - cancel ok fail ok", input: flow) == CommandResult {
      exit_code: 1,
      stdout: """
        state  phase           outcome      next       actions
        begin  -               -            1          start book
        1      forward         cancel       2          -
        2      canceling       book:ok      3          undo book with unbook
        3      canceling       unbook:fail  4          hand over unbook
        The workflow is waiting for unbook (with a person).

        """,
      stderr: "claimflow: outcome 4, \"ok\", doesn't fit: "
        + "the workflow is waiting for unbook (with a person)\n",
    }
  })
}

fn last_line(outcomes: Str) -> Text {
  result = run_command("trace claim.flow {outcomes}")
  expect result.exit_code == 0 and result.stderr == ""
  result.stdout.lines().last() else panic("there's no output")
}
