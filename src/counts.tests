test "counts are equal however they were reached" (changes: List<(u8, u8)>) {
  var counts = Counts.new(), plain = [0; 6]
  for (step, failures) in changes {
    counts.set(step % 6, failures % 3)
    plain[step % 6] = failures % 3
  }

  var direct = Counts.new()
  for step, failures in plain {
    expect counts.get(step) == failures
    if failures > 0 { direct.set(step, failures) }
  }

  expect counts == direct
}
