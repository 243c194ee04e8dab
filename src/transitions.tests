import ./helpers { plan_of }
import ./safety

fn state_count(short: Str) -> Int { compile(safety.accept(plan_of(short))).states.size }

// Each step of a sequence can be running, draining, or being undone for either of two causes, but
// the last is never undone for a failure. There are three endings.
test "paths that have the same future share their states" (extra: u8) {
  steps = Int(extra % 20) + 1
  expect state_count(List.filled_by(steps, i => "s{i}").join(" ")) == 4 * steps - 1 + 3
}
