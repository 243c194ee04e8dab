// How the command reports a mistake in a workflow. workflow.tests has more kinds of mistake.
import server/scenarios { run_command }
import ../main { rejected, with_tool }

test "a mistake in the workflow exits with 1, and says where it is" with scenarios {
  with_tool(() => {
    expect run_command("check -", input: "step a undo b\nstep a undo c")
      == rejected("-:2:6: a is already used on line 1")
    expect run_command("check -", input: [0xff]) == rejected("-: the file isn't UTF-8")
  })
}

test "a comment that ends in a lone CR doesn't hide the step after it" with scenarios {
  with_tool(() => {
    expect run_command("check -", input: "step pay irreversible # final\rstep book undo unbook\r")
      == rejected("-:1:30: a line has to end with LF or CR LF")
  })
}

test "a step can't have the name of an undo" with scenarios {
  with_tool(() => {
    flow = """
      step open undo close
      parallel \{
        step book undo unbook
        step close irreversible
      }
      """
    expect run_command("check -", input: flow) == rejected("-:4:8: close is already used on line 1")
  })
}

test "a wrong number of tries is reported with its line and column" with scenarios {
  with_tool(() => {
    flow = "step open undo close\nstep book tries 2 undo unbook tries 0\n"
    expect run_command("check -", input: flow)
      == rejected("-:2:37: expected a number of tries from 1 to 99")
  })
}

test "a step with both retry and escalate is reported with its line and column" with scenarios {
  with_tool(() => {
    flow = "step open undo close\nstep book tries 2 undo unbook retry escalate\n"
    expect run_command("check -", input: flow)
      == rejected("-:2:37: a step can't have both retry and escalate")
  })
}

test "a forgotten undo name doesn't swallow escalate" with scenarios {
  with_tool(() => {
    flow = """
      alternatives \{
        step garage tries 2 undo escalate
        step other undo un_other
      }
      """
    expect run_command("check -", input: flow)
      == rejected("-:2:28: expected a name, but an undo can't be named escalate")
  })
}
