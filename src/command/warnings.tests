// The two warnings, and where they come among the other messages.
import server/scenarios { CommandResult, run_command }
import ../helpers { source }
import ../main { rejected, too_large, with_tool }
import ../workflow

test "an alternative that can never be tried gets a warning" with scenarios {
  with_tool(() => {
    expect run_command("check -", input: source("alt( a* b c )")) == CommandResult {
      stdout: "accepted\n",
      stderr: "-:3: warning: b never runs, since an earlier alternative can't fail\n"
        + "-:4: warning: c never runs, since an earlier alternative can't fail\n",
    }
  })
}

test "an alternative that can never be tried has no rows" with scenarios {
  with_tool(() => {
    flow = """
      alternatives \{
        step car undo release retry
        step cab undo uncab
      }
      """
    expect run_command("table -", input: flow) == CommandResult {
      stdout: """
        state  phase           outcome       next       actions
        begin  -               -             1          start car
        1      forward         car:ok        completed  -
        1      forward         car:fail      1          retry car
        1      forward         cancel        2          -
        2      canceling       car:ok        3          undo car with release
        2      canceling       car:fail      canceled   -
        2      canceling       cancel        2          -
        3      canceling       release:ok    canceled   -
        3      canceling       release:fail  3          retry release
        3      canceling       cancel        3          -

        """,
      stderr: "-:3: warning: cab never runs, since an earlier alternative can't fail\n",
    }
  })
}

test "a retry step whose tries are its undo's is retried for ever, with a warning" with scenarios {
  with_tool(() => {
    flow = """
      step open undo close
      step order undo return tries 3 retry
      """
    expect run_command("trace - ok fail fail fail fail", input: flow) == CommandResult {
      stdout: """
        state  phase           outcome      next       actions
        begin  -               -            1          start open
        1      forward         open:ok      2          start order
        2      forward         order:fail   2          retry order
        2      forward         order:fail   2          retry order
        2      forward         order:fail   2          retry order
        2      forward         order:fail   2          retry order
        The workflow is waiting for order.

        """,
      stderr: "-:2: warning: the tries are for return, and not for order\n",
    }
  })
}

test "an escalate step whose tries are its undo's has one try, with a warning" with scenarios {
  with_tool(() => {
    flow = """
      step order undo return tries 2 escalate
      step book undo unbook
      """
    expect run_command("trace - fail back fail done fail fail fail done", input: flow)
      == CommandResult {
        stdout: """
          state  phase           outcome      next       actions
          begin  -               -            1          start order
          1      forward         order:fail   3          hand over order
          3      forward         order:back   1          retry order
          1      forward         order:fail   3          hand over order
          3      forward         order:done   2          start book
          2      forward         book:fail    5          undo order with return
          5      failing         return:fail  9          retry return
          9      failing         return:fail  12         hand over return
          12     failing         return:done  failed     -
          The workflow has ended as failed.

          """,
        stderr: "-:1: warning: the tries are for return, and not for order\n",
      }
  })
}

test "every command warns of just the steps whose tries could be misread" with scenarios {
  with_tool(() => {
    step = WrittenStep {
      tries: each(none, some(1), some(3)),
      undo_tries: each(none, some(1), some(3)),
      policy: each(workflow.Policy.all),
    }

    check_warnings(each("check", "table", "trace"), [step, step])
  })
}

test "warnings about tries come in order, after the others and before a refusal" (
  first: WrittenStep,
  others: List<WrittenStep>,
) with scenarios {
  with_tool(() => check_warnings("check", [first] + others))
}

test "warnings come before an outcome that doesn't fit" with scenarios {
  with_tool(() => {
    result = run_command("trace - done", input: "step order undo return tries 1 escalate")
    expect result.exit_code == 1
    expect result.stderr
      == "-:1: warning: the tries are for return, and not for order\n"
        + "claimflow: outcome 1, \"done\", doesn't fit: the workflow is waiting for order\n"
  })
}

test "warnings come before a refusal for size" with scenarios {
  with_tool(() => {
    expect run_command("check --max-rows 1 -", input: source("alt( a* b )")) == rejected(
      "-:3: warning: b never runs, since an earlier alternative can't fail\n{too_large(1)}"
    )
  })
}

data WrittenStep { tries: workflow.Tries?, undo_tries: workflow.Tries?, policy: workflow.Policy }

fn WrittenStep.text(self, name: Str) -> Text {
  tries: Text = if @tries is some(number) { "tries {number}" } else { "" }
  undo_tries: Text = if @undo_tries is some(number) { "tries {number}" } else { "" }
  policy = if @policy == :plain { "" } else { @policy.name }
  "step {name} {tries}\n  undo un_{name} {undo_tries} {policy}"
}

// Each step is an alternative on two lines of its own, so those after a retry step never run.
fn check_warnings(command: Str, steps: [WrittenStep]) {
  var flow = "alternatives \{\n", never_run = "", misread = ""
  for at, step in steps {
    warning = "-:{2 + 2 * at}: warning:"
    flow.add("sequence \{ {step.text("s{at}")} }\n")
    if steps[..at].any(earlier => earlier.policy == :retry) {
      never_run.add("{warning} s{at} never runs, since an earlier alternative can't fail\n")
    }

    if step.policy is :retry | :escalate and step.undo_tries is not none and step.tries is none {
      misread.add("{warning} the tries are for un_s{at}, and not for s{at}\n")
    }
  }

  expect run_command("{command} --max-rows 1 -", input: "{flow}}")
    == rejected("{never_run}{misread}{too_large(1)}")
}
