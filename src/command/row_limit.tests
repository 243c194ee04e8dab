// Refusing a table that has more rows than --max-rows allows.
import server/scenarios { CommandResult, run_command }
import ../helpers { source }
import ../main { rejected, too_large, with_tool }

const booking = "step book undo unbook\n"

test "a table may have exactly as many rows as the limit" with scenarios {
  with_tool(() => {
    expect run_command("table --max-rows 10 -", input: booking) == CommandResult {
      stdout: """
        state  phase           outcome      next       actions
        begin  -               -            1          start book
        1      forward         book:ok      completed  -
        1      forward         book:fail    failed     -
        1      forward         cancel       2          -
        2      canceling       book:ok      3          undo book with unbook
        2      canceling       book:fail    canceled   -
        2      canceling       cancel       2          -
        3      canceling       unbook:ok    canceled   -
        3      canceling       unbook:fail  3          retry unbook
        3      canceling       cancel       3          -

        """,
    }
  })
}

test "every command refuses a table over the limit, and is unchanged within it" with scenarios {
  with_tool(() => {
    command = each("check -", "table -", "trace -", "trace - ok", "trace - nothing:ok")
    for limit in [1, 9] {
      expect run_command("{command} --max-rows {limit}", input: booking)
        == rejected(too_large(limit))
    }

    expect run_command("{command} --max-rows 10", input: booking)
      == run_command(command, input: booking)
  })
}

test "a row for a drop counts toward the limit" with scenarios {
  with_tool(() => {
    flow = "step book tries 2 undo unbook escalate"
    expect run_command("check --max-rows 21 -", input: flow).stdout == "accepted\n"
    expect run_command("check --max-rows 20 -", input: flow) == rejected(too_large(20))
  })
}

test "a mistake or a late failure is reported without the size" with scenarios {
  with_tool(() => {
    command = "{each("check", "table", "trace")} --max-rows 1 -"
    expect run_command(command, input: "step a undo b\nstep a undo c")
      == rejected("-:2:6: a is already used on line 1")
    expect run_command(command, input: source("pay! book")) == rejected(
      "-:2: refused: book can fail for good, and may finish after the irreversible pay (line 1)"
    )
  })
}

test "a limit has to be a whole number of at least 1" with scenarios {
  with_tool(() => {
    command = each("check", "table", "trace")
    for limit in ["0", "-1", "1.5", "1e6", "1,000", "many", ""] {
      result = run_command("{command} claim.flow --max-rows {limit}")
      expect result.exit_code == 2 and result.stdout == "" and result.stderr.contains("--max-rows")
    }
  })
}
