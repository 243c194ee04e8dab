// The command line. This is the only module that reads or prints anything.
import cli
import io
import ./plans
import ./report
import ./safety
import ./tracing { Trace }
import ./transitions { RowLimit, Table }
import ./workflow

// Compiles a workflow with undo actions into a flat transition table.
data Options {
  max_rows: RowLimit = transitions.default_max_rows,  // refuse a table of more than N rows
  command: Command,
}

type Command =
  | check(file: cli.FileOrDash)  // say whether the workflow is accepted
  | table(file: cli.FileOrDash)  // print the transition table
  // follow outcomes: cancel, or ok, fail, done, back or drop, each with or without NAME: before it
  // (drop is only for an escalate step that a person has)
  | trace(file: cli.FileOrDash, outcomes: List<Text>)

Options is cli.Cli { max_rows as "--max-rows N", command as "COMMAND" }

// The input was read, but is wrong. The message may have several lines.
data Rejected { message: Text }

fn load(file: cli.FileOrDash, max_rows: RowLimit) -> Table {
  bytes = io.reader_or_stdin(file.path()).read_all()
  text = bytes.utf8() else fail Rejected { message: "{file.text()}: the file isn't UTF-8" }
  top_level = workflow.parse(text.trim_prefix("\u{feff}")) catch e {
    fail Rejected { message: "{file.text()}:{e.line}:{e.column}: {e.message}" }
  }

  plan = plans.flatten(top_level)
  for step in plan.unreachable { io.print_error("{file.text()}:{report.unreachable(step)}") }
  workflow.each_step(top_level, step => if step.has_misleading_tries() {
    io.print_error("{file.text()}:{report.misleading_tries(step)}")
  })

  safe = safety.accept(plan) catch refusal {
    lines = refusal.hazards.map(hazard => "{file.text()}:{report.hazard(plan, hazard)}")
    fail Rejected { message: lines.join("\n") }
  }

  transitions.compile(safe, max_rows) catch _ {
    fail Rejected { message: "{file.text()}: {report.too_large(max_rows)}" }
  }
}

// If an outcome doesn't fit, the trace up to there is still printed.
fn print_trace(compiled: Table, words: [Text]) {
  var followed = Trace.new(compiled)
  for word in words {
    outcome = report.read_outcome(followed, word) else break
    if not followed.follow(outcome) { panic("an outcome is only read if it has a row") }
  }

  io.with_stdout(add => report.each_trace_line(followed, line => add(line)))
  count = followed.rows.size
  if words.get(count) is some(word) {
    fail Rejected {
      message: "claimflow: outcome {count + 1}, \"{word}\", doesn't fit: the workflow {report.situation(followed)}",
    }
  }
}

fn run(command: Command, max_rows: RowLimit) {
  // Whatever the command, it only answers for a workflow whose table it has built.
  claim before io.with_stdout(_) { transitions.compile returned _ }

  match command {
    :check(file) => {
      _ = load(file, max_rows)
      io.with_stdout(add => add("accepted\n"))
    }
    :table(file) => {
      compiled = load(file, max_rows)
      io.with_stdout(add => report.each_table_line(compiled, line => add(line)))
    }
    :trace(file, outcomes) => print_trace(load(file, max_rows), outcomes)
  }
}

// cli can print the help itself, but couldn't report a failed write.
fn print_help(lines: [LogLine]) -> u8 {
  io.with_stdout(add => for line in lines { add("{line}\n") }) catch e {
    return io.report(2, "claimflow: {e}")
  }

  0
}

fn main() -> u8 {
  options = cli.read<Options>("claimflow", prints_help: false) catch e {
    return if e.reason == :help { print_help(e.help) } else { cli.report(e) }
  }

  run(options.command, options.max_rows) catch failure {
    match failure {
      Rejected(rejected) => {
        io.print_error(rejected.message)
        return 1
      }
      io.Error(e) => return io.report(2, "claimflow: {e}")
    }
  }

  0
}
