import ./helpers { plan_of }

test "two steps are related by the innermost group that holds both" {
  plan = plan_of("a par( seq( b c ) alt( d e ) ) f")
  expect plan.relation(0, 3) == :sequence
  expect plan.relation(1, 2) == :sequence
  expect plan.relation(2, 3) == :parallel and plan.relation(4, 1) == :parallel
  expect plan.relation(3, 4) == :alternatives
  expect plan.relation(4, 5) == :sequence
}

test "only the first of each set of alternatives is a first choice" {
  expect plan_of("a alt( par( b alt( c d ) ) e ) f").first_choice == [0, 1, 2, 5]
}

test "a gate comes before each later member of a sequence or of alternatives" {
  expect plan_of("a par( seq( b c ) alt( d par( e f ) ) ) g").gates
      .map(gate => (gate.start, gate.end))
    == [(0, 0), (0, 6), (1, 3), (0, 0), (3, 6), (0, 0), (0, 7)]
}

fn falls_back(start: Size, end: Size, take first_choice: List<Size>) -> Fallback? {
  Fallback { abandoned: Span { start, end }, first_choice }
}

test "a failure goes to the nearest alternative that's left" {
  plan = plan_of("a alt( seq( b alt( c d ) ) par( e f ) )")
  expect plan.entries.map(entry => entry.fallback)
    == [none, falls_back(1, 4, [4, 5]), falls_back(2, 3, [3]), falls_back(1, 4, [4, 5]), none, none]
}

test "a failure gives up the alternatives so far, and the next one starts" {
  expect plan_of("alt( a b c )").entries.map(entry => entry.fallback)
    == [falls_back(0, 1, [1]), falls_back(0, 2, [2]), none]
}

fn unreachable_in(short: Str) -> Text {
  plan_of(short).unreachable.map(step => step.name).join(" ")
}

test unreachable_in {
  "alt( a^ b )"                => ""
  "alt( a b* )"                => ""
  "alt( a b* par( c d ) e ) f" => "c d e"
  "alt( alt( a b* ) c )"       => "c"
  "alt( seq( a* b ) c )"       => ""
}
