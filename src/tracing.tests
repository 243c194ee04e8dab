import ./helpers { plan_of }
import ./safety
import ./transitions

test "an outcome that can't happen changes nothing" {
  compiled = transitions.compile(safety.accept(plan_of("a b")))
  var run = Trace.new(compiled)
  expect not run.follow(each(:succeeded(1), :undone(0), :failed(9)))
  expect run.follow(:succeeded(0))
  expect run.rows.size == 1
}
