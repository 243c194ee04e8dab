// Refusing a workflow that can fail for good after an irreversible step.
import server/scenarios { run_command }
import ../helpers { source }
import ../main { rejected, with_tool }

test "a refusal names every step at fault" with scenarios {
  with_tool(() => {
    expect run_command("check -", input: source("par( a pay! ) b")) == rejected("""
      -:2: refused: a can fail for good, and may finish after the irreversible pay (line 3)
      -:5: refused: b can fail for good, and may finish after the irreversible pay (line 3)
      """)
  })
}

test "a refused workflow gets no table" with scenarios {
  with_tool(() => {
    expect run_command("table -", input: source("p! a")) == rejected(
      "-:2: refused: a can fail for good, and may finish after the irreversible p (line 1)"
    )
  })
}

test "tries don't save a workflow from being refused" with scenarios {
  with_tool(() => {
    flow = "step pay irreversible\nstep book tries 99 undo unbook tries 2\n"
    expect run_command("check -", input: flow) == rejected(
      "-:2: refused: book can fail for good, and may finish after the irreversible pay (line 1)"
    )
  })
}

test "an escalate step is refused in parallel with an irreversible one" with scenarios {
  with_tool(() => {
    flow = """
      parallel \{
        step pay irreversible retry
        step book tries 3 undo unbook escalate
      }
      """
    expect run_command("table -", input: flow) == rejected(
      "-:3: refused: book can fail for good, and may finish after the irreversible pay (line 2)"
    )
  })
}
