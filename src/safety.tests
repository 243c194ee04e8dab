import ./helpers { plan_of }

fn verdict(short: Str) -> Text {
  plan = plan_of(short)
  _ = accept(plan) catch refusal {
    return refusal.hazards
      .map(hazard => {
        "{plan.entries[hazard.fallible].step.name} after {plan.entries[hazard.irreversible].step.name}"
      })
      .join(", ")
  }

  "accepted"
}

test verdict {
  "a b p!"                          => "accepted"
  "a p! b* q!*"                     => "accepted"
  "p! a b"                          => "a after p, b after p"
  "p! a@99~2"                       => "a after p"
  "p! q!"                           => "q after p"
  "p! q!* a"                        => "a after p"
  "par( a p! )"                     => "a after p"
  "par( p! q!* )"                   => "p after q"
  "par( p! a* )"                    => "accepted"
  "par( seq( a p! ) b* ) c*"        => "accepted"
  "par( seq( a b* ) seq( c* p! ) )" => "a after p"
  "alt( p! q! a )"                  => "accepted"
  "alt( a p! ) b"                   => "b after p"
  "alt( seq( p! a ) b* )"           => "a after p"
  "p! alt( a b* )"                  => "a after p"
  "alt( a* p! ) b"                  => "accepted"
  "a^ p!^ b*"                       => "accepted"
  "alt( p!^ q!^ )"                  => "accepted"
  "p! a@3^"                         => "a after p"
  "p! alt( a^ b* )"                 => "a after p"
  "par( p!^ q!* )"                  => "p after q"
  "alt( a^ p! ) b"                  => "b after p"
}
