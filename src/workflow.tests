import random

test "steps and groups are read in order" {
  text = """
    step open undo close  # A comment runs to the end of its line.
    alternatives \{
      parallel \{ step pay.v2 irreversible retry }
    }
    """
  open = Step { name: "open", undo: "close", policy: :plain, line: 1 }
  pay = Step { name: "pay.v2", undo: none, policy: :retry, line: 3 }
  expect parse(text) == [:step(open), :group(:alternatives, [:group(:parallel, [:step(pay)])])]
}

test "tries may follow a step's name or its undo's, and can be a name too" {
  step = Step { name: "a", undo: "b", policy: :plain, line: 1 }
  expect parse("step a tries 1 undo b tries 99")
    == [:step(Step { ..step, written_tries: 1, undo_tries: 99 })]
  expect parse("step tries undo b") == [:step(Step { ..step, name: "tries" })]
  expect parse("step tries tries 03 undo b")
    == [:step(Step { ..step, name: "tries", written_tries: 3 })]
  expect parse("step a undo tries") == [:step(Step { ..step, undo: "tries" })]
  expect parse("step a undo tries tries 2")
    == [:step(Step { ..step, undo: "tries", undo_tries: 2 })]
}

test "a step may end in escalate" {
  step = Step { name: "a", undo: "b", policy: :escalate, line: 1 }
  expect parse("step a undo b escalate") == [:step(step)]
  expect parse("step a irreversible escalate") == [:step(Step { ..step, undo: none })]
  expect parse("step a tries 3 undo b tries 2 escalate")
    == [:step(Step { ..step, written_tries: 3, undo_tries: 2 })]
}

fn tries_given(text: Str) -> Tries? {
  [:step(step)] = parse(text) else panic("the text is one step")
  step.tries()
}

test tries_given {
  "step a undo b"                          => 1
  "step a undo b escalate"                 => 1
  "step a irreversible escalate"           => 1
  "step a undo b retry"                    => none
  "step a undo b tries 2"                  => 1
  "step a undo b tries 2 escalate"         => 1
  "step a undo b tries 2 retry"            => none
  "step a tries 3 undo b"                  => 3
  "step a tries 3 undo b tries 2 escalate" => 3
  "step a tries 3 undo b retry"            => 3
}

test "escalate and drop can be a step's name" {
  name = each("escalate", "drop")
  expect parse("step {name} undo b") == [:step(Step { name, undo: "b", policy: :plain, line: 1 })]
}

test "an undo can be named drop, or begin with escalate" {
  name = each("drop", "escalated", "escalate.v2", "escalate-1", "escalate_it")
  step = Step { name: "a", undo: "b", policy: :plain, line: 1 }
  expect parse("step a undo {name}") == [:step(Step { ..step, undo: name })]
  expect parse("step a undo {name} retry") == [:step(Step { ..step, undo: name, policy: :retry })]
  expect parse("step a undo {name} escalate")
    == [:step(Step { ..step, undo: name, policy: :escalate })]
}

// Writes a random workflow, with random spacing and comments between its words.
type Author { rng: random.Rng, text: Text = "", line: Int = 1, steps: Int = 0 }

fn Author.write(edit self, word: Str) {
  gap = [" ", "\t", "\n", "\r\n", " # step x retry }\n"][@rng.below(5)]
  @text.add("{word}{gap}")
  @line += gap.count("\n")
}

fn Author.members(edit self, depth: Int) -> Members {
  var nodes = List<Node>()
  for _ in 0..=@rng.below(4) {
    nodes.push(if @rng.below(5) < depth { @group(depth) } else { :step(@step()) })
  }

  nodes
}

fn Author.group(edit self, depth: Int) -> Node {
  kind = Kind.all[@rng.below(3)]
  @write(kind.name)
  @write("\{")
  members = @members(depth - 1)
  @write("}")
  :group(kind, members)
}

// The names begin with keywords, so that they can be mistaken for them.
fn Author.step(edit self) -> Step {
  @steps += 1
  undo: Text? = if @rng.below(2) == 0 { "retry-{@steps}" } else { none }
  policy = Policy.all[@rng.below(Policy.all.size)]
  name = "step.{@steps}"
  line = @line
  @write("step")
  @write(name)
  written_tries = @tries()
  @write(if undo is some(action) { "undo {action}" } else { "irreversible" })
  undo_tries: Tries? = if undo is none { none } else { @tries() }
  if policy != :plain { @write(policy.name) }
  Step { name, written_tries, undo, undo_tries, policy, line }
}

fn Author.tries(edit self) -> Tries? {
  if @rng.below(2) == 0 { return none }
  tries = 1 + @rng.below(99)
  @write("tries")
  @write("{tries}")
  tries
}

test "a workflow is read as it was written" (seed: u64) {
  var author = Author { rng: random.new(seed) }
  written = author.members(4)
  expect parse(author.text) == written
}

// Otherwise the word after the gap would be taken for the name, and lose its own meaning.
test "leaving out any one name is a mistake" (seed: u64) {
  var author = Author { rng: random.new(seed) }
  _ = author.members(2)
  for name in author.text.words() {
    if not name.starts_with("step.") and not name.starts_with("retry-") { continue }
    (before, some(after)) = author.text.cut_text(name) else panic("the name is in the text")
    expect mistake_in(before + after) != "none"
  }
}

// Whitespace that isn't a space or a tab moves to a new line.
fn ends_a_line(c: Char) -> Bool {
  c.is_space() and c != '\t' and unicode.category(c).label != "Zs"
}

// Unicode's own tables say where a reader may see a new line.
test "whatever character a comment holds, it hides no later line" {
  set_time_limit(120s)
  var misread = List<Text>()
  for code in 0..=0x10ffff {
    c = Char.of(u32(code)) else continue
    text = "step a irreversible # note{c}step b irreversible"
    steps_read = parse(text).size catch _ { 0 }
    expected = if c == '\n' { 2 } else if ends_a_line(c) { 0 } else { 1 }
    if steps_read != expected { misread.push("U+{code.hex(4)}") }
  }

  expect misread == []
}

fn mistake_in(text: Str) -> Text {
  _ = parse(text) catch e { return "{e.line}:{e.column} {e.message}" }
  "none"
}

test mistake_in {
  ""                                         => "1:1 a workflow needs at least one step"
  "stop a undo b"                            => "1:1 expected step, sequence, parallel or alternatives"
  "step a undo b }"                          => "1:15 expected step, sequence, parallel or alternatives"
  "step a undo b irreversible"               => "1:15 expected step, sequence, parallel or alternatives"
  "step a\nstep b undo c"                    => "1:7 a needs \"undo ACTION\" or \"irreversible\""
  "step a undo\nstep b undo c"               => "2:1 expected a name, but step is a keyword"
  "step -a undo b"                           => "1:6 expected a name that begins with a letter"
  "step a undo"                              => "1:12 expected a name that begins with a letter"
  "step a undo b\nstep b undo c"             => "2:6 b is already used on line 1"
  "step a undo a"                            => "1:13 a is already used on line 1"
  "step a tries 2\nstep b undo c"            => "1:15 a needs \"undo ACTION\" or \"irreversible\""
  "step a tries 2 tries 2 undo b"            => "1:15 a needs \"undo ACTION\" or \"irreversible\""
  "step a tries2 undo b"                     => "1:7 a needs \"undo ACTION\" or \"irreversible\""
  "step a tries undo b"                      => "1:14 expected a number of tries from 1 to 99"
  "step a irreversible tries 2"              => "1:21 expected step, sequence, parallel or alternatives"
  "step a undo b retry tries 2"              => "1:21 expected step, sequence, parallel or alternatives"
  "step a undo b retry escalate"             => "1:21 a step can't have both retry and escalate"
  "step a irreversible escalate\n  retry"    => "2:3 a step can't have both retry and escalate"
  "step a undo b retry retry"                => "1:21 expected step, sequence, parallel or alternatives"
  "step a undo b escalate escalate"          => "1:24 expected step, sequence, parallel or alternatives"
  "step a undo b escalate tries 2"           => "1:24 expected step, sequence, parallel or alternatives"
  "step a undo b escalated"                  => "1:15 expected step, sequence, parallel or alternatives"
  "step a escalate"                          => "1:7 a needs \"undo ACTION\" or \"irreversible\""
  "step a undo escalate"                     => "1:13 expected a name, but an undo can't be named escalate"
  "step a undo # note\n  escalate retry"     => "2:3 expected a name, but an undo can't be named escalate"
  "step a undo escalate escalate"            => "1:13 expected a name, but an undo can't be named escalate"
  "parallel \{ }"                            => "1:1 a group needs at least one step"
  "parallel \{ step a undo b\n"              => "1:1 this group is never closed"
  "step a undo b\rstep c irreversible"       => "1:14 a line has to end with LF or CR LF"
  "step a undo b\r\nstep c irreversible\r\n" => "none"
}

test "a number of tries is a whole number from 1 to 99" {
  number =
    each("0", "100", "-1", "+3", "3.0", "3x", "1e1", "1_0", "two", "٣", "", "18446744073709551617")
  expect mistake_in("step a tries {number}") == "1:14 expected a number of tries from 1 to 99"
  expect mistake_in("step a undo b\n  tries {number}")
    == "2:9 expected a number of tries from 1 to 99"
}

test "a step can be inside 999 groups, but not 1,000" {
  opening = each("sequence \{\n", "parallel \{\n", "alternatives \{\n")
  expect mistake_in("{opening.repeat(999)}step a undo b{"}".repeat(999)}") == "none"
  expect mistake_in("{opening.repeat(1000)}step a undo b{"}".repeat(1000)}")
    == "1001:1 groups are nested too deeply"
}

test "groups side by side don't count toward the limit on nesting" {
  groups: List<Text> = List.filled_by(1001, i => "sequence \{ step s{i} irreversible }")
  expect parse(groups.join("\n")).size == 1001
}

test "nesting that would overflow the stack is a mistake" {
  expect mistake_in("sequence\{".repeat(100_000)).ends_with("groups are nested too deeply")
}

test "damaged text is read or reported, without a panic" (position: u8, new_char: Char?) {
  text = "step a undo b # note\nalternatives \{ parallel \{ step c irreversible retry } }"
  at = Int(position) % text.size
  damaged: Text = if new_char is some(c) { "{text[..at]}{c}{text[at + 1..]}" } else { text[..at] }
  _ = parse(damaged) catch e {
    expect e.offset <= damaged.size
    return
  }
}
