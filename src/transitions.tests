import ./helpers { plan_of }
import ./safety

fn state_count(short: Str) -> Int { compile(safety.accept(plan_of(short))).states.size }

// Each step of a sequence can be running, draining, or being undone for either of two causes, but
// the last is never undone for a failure. There are three endings.
test "paths that have the same future share their states" (extra: u8) {
  steps = Int(extra % 20) + 1
  expect state_count(List.filled_by(steps, i => "s{i}").join(" ")) == 4 * steps - 1 + 3
}

// Only a step that's going forward remembers its failures, so each extra try adds one state.
test "a count is forgotten when its step succeeds, fails for good or is given up" {
  expect state_count("a@5 b@3 c") == state_count("a b c") + 4 + 2
}

test "one try changes nothing for a step that can fail for good" {
  plain = compile(safety.accept(plan_of("par( a alt( b c ) ) p!")))
  limited = compile(safety.accept(plan_of("par( a@1 alt( b@1 c@1 ) ) p@1!")))
  expect limited.states == plain.states and limited.rows == plain.rows
}
