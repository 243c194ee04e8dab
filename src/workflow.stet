// A workflow as its author wrote it, and the parser for that text.
import scan
import unicode

pub type Node = step(Step) | group(Kind, Members)
pub type Kind = sequence | parallel | alternatives
pub type Members = List<Node> where it.size > 0

// How many times a call may be sent, including the first.
pub type Tries = Int where 1 <= it <= 99

// What becomes of a step that keeps failing.
pub type Policy =
  | plain     // It fails for good when its last try does.
  | retry     // It never fails for good.
  | escalate  // It goes to a person after its last try, and only fails for good if they drop it.

pub data Step {
  name: Text,
  written_tries: Tries? = none,  // See `tries` for how many it gets.
  undo: Text?,                   // An irreversible step has none.
  undo_tries: Tries? = none,     // Without this, the undo has endless tries.
  policy: Policy,
  line: Int,
}

// How many tries the step gets, or none if they're endless.
pub fn Step.tries(self) -> Tries? {
  if @written_tries is none and @policy != :retry { 1 } else { @written_tries }
}

pub fn Step.is_irreversible(self) -> Bool { @undo is none }

pub fn Step.can_fail_for_good(self) -> Bool { @policy != :retry }

// In `undo ACTION tries 3 retry`, the tries are the undo's, but could be taken for the step's.
pub fn Step.has_misleading_tries(self) -> Bool {
  @policy != :plain and @undo_tries is not none and @written_tries is none
}

// Visits the steps in the order that they're written, including any that can never run.
pub fn each_step(nodes: [Node], visit: fn(Step)) {
  for node in nodes {
    match node {
      :step(step) => visit(step)
      :group(_, members) => each_step(members, visit)
    }
  }
}

// Returns the workflow's top level, which runs as a sequence.
pub fn parse(text: Str) -> Members {
  var parser = Parser {
    input: scan.new(text, scan.Comments { line: "#" }),
    lines: scan.LineIndex.new(text),
  }

  if find_odd_line_break(text) is some(at) {
    fail parser.input.error_at(at, "a line has to end with LF or CR LF")
  }

  var nodes = List<Node>()
  while parser.input.skip_to_token() is not none {
    nodes.push(parser.node() catch TooDeep(_) {
      fail parser.input.error("groups are nested too deeply")
    })
  }

  Members.of(nodes) else fail parser.input.error("a workflow needs at least one step")
}

// Some editors begin a new line at these and some don't, so it's unclear where a comment would end.
fn find_odd_line_break(text: Str) -> Size? {
  for (at, c) in unicode.char_indices(text) {
    if c is '\u{b}' | '\u{c}' | '\u{85}' | '\u{2028}' | '\u{2029}' { return at }
    if c == '\r' and text.get(at + 1) != '\n' { return at }
  }

  none
}

const name_bytes = ascii_set_where(c => c.is_letter() or c.is_digit() or c is '_' | '-' | '.')

type Parser { input: scan.Scanner, lines: scan.LineIndex, line_by_name: Map<Text, Int> = Map() }

fn Parser.node(edit self) -> Node {
  max_depth 1000  // The step itself is a level, so it can be inside 999 groups.

  (start, word) = @word()
  if word == "step" { return :step(@step(@lines.line_at(start))) }
  kind = Kind.from_name(word)
    else fail @input.error_at(start, "expected step, sequence, parallel or alternatives")

  @input.expect_token("\{")
  var nodes = List<Node>()
  while not @input.eat_token("}") {
    if @input.is_at_end() { fail @input.error_at(start, "this group is never closed") }
    nodes.push(@node())
  }

  members = Members.of(nodes) else fail @input.error_at(start, "a group needs at least one step")
  :group(kind, members)
}

fn Parser.step(edit self, line: Int) -> Step {
  name = @new_name()
  after_name = @input.offset()
  written_tries = @tries()
  undo_offset = if written_tries is none { after_name } else { @input.offset() }
  undo: Text? = match @word().1 {
    "undo" => @undo_name()
    "irreversible" => none
    else => fail @input.error_at(undo_offset, "{name} needs \"undo ACTION\" or \"irreversible\"")
  }

  undo_tries: Tries? = if undo is none { none } else { @tries() }
  policy = @policy()
  Step { name, written_tries, undo, undo_tries, policy, line }
}

// If the name was forgotten, a step's closing "escalate" would come here, and mustn't pass for it.
fn Parser.undo_name(edit self) -> Text {
  @refuse_word("escalate", "expected a name, but an undo can't be named escalate")
  @new_name()
}

// No name can come here, so "escalate" needn't be a keyword.
fn Parser.policy(edit self) -> Policy {
  both = "a step can't have both retry and escalate"
  if @input.eat_keyword("retry", name_bytes) {
    @refuse_word("escalate", both)
    :retry
  } else if @input.eat_keyword("escalate", name_bytes) {
    @refuse_word("retry", both)
    :escalate
  } else {
    :plain
  }
}

fn Parser.refuse_word(edit self, word: Str, message: Str) {
  _ = @input.skip_to_token()
  start = @input.offset()
  if @input.eat_keyword(word, name_bytes) { fail @input.error_at(start, message) }
}

// This only comes after a name, where no other name can, so "tries" needn't be a keyword.
fn Parser.tries(edit self) -> Tries? {
  if not @input.eat_keyword("tries", name_bytes) { return none }
  (start, word) = @word()
  if word.parse_digits(10) is some(number) and Tries.of(number) is some(tries) { return tries }
  fail @input.error_at(start, "expected a number of tries from 1 to 99")
}

// Steps and undo actions share one set of names, so that an outcome can only mean one call.
fn Parser.new_name(edit self) -> Text {
  (start, name) = @word()
  if name.is_empty() or not name[0].is_letter() {
    fail @input.error_at(start, "expected a name that begins with a letter")
  }

  if is_keyword(name) {
    fail @input.error_at(start, "expected a name, but {name} is a keyword")
  }

  if @line_by_name.get(name) is some(line) {
    fail @input.error_at(start, "{name} is already used on line {line}")
  }

  @line_by_name[name] = @lines.line_at(start)
  name
}

// Returns where the next word starts, and the word, which is empty if something else comes next.
fn Parser.word(edit self) -> (Size, Text) {
  _ = @input.skip_to_token()
  (@input.offset(), @input.eat_word(name_bytes))
}

fn is_keyword(word: Str) -> Bool {
  word is "step" | "undo" | "irreversible" | "retry" or Kind.from_name(word) is not none
}
