#!/bin/sh
# Runs long, wide and deep workflows through the built program, $PROGRAM.
set -eu

# Prints the lines of $1 steps, which are named s1, s2 and so on.
steps() { seq "$1" | sed 's/.*/step s& undo un_s&/'; }
choices() { seq "$1" | sed 's/.*/alternatives { step a& undo un_a& step b& undo un_b& }/'; }
branches() { echo 'parallel {'; steps "$1"; echo '}'; }

expect_equal() {
  [ "$1" = "$2" ] || { echo "expected '$2', but got '$1'"; exit 1; }
}

# The last of 3,000 steps fails, and the others are undone from the end.
steps 3000 > long.flow
"$PROGRAM" trace long.flow $(seq -f 's%g:ok' 2999) s3000:fail $(seq -f 'un_s%g:ok' 2999 -1 1) > out
expect_equal "$(tail -n 1 out)" 'The workflow has ended as failed.'

# Going forward, each of ten branches is running or done. Unwinding, each is running, being undone
# or clear. A cancel reaches all of those mixes, and a failure all that have a clear branch.
branches 10 > wide.flow
"$PROGRAM" table --max-rows 1682496 wide.flow > out
expect_equal $(wc -l < out) $((1 + 1682496))
expect_equal "$(tail -n 1 out | cut -d ' ' -f 1)" $(((1024 - 1) + (59049 - 1) + (59049 - 1024 - 1)))

# Prints a step inside $1 groups.
nested() { seq "$1" | sed 's/.*/sequence {/'; steps 1; seq "$1" | sed 's/.*/}/'; }

nested 999 > deep.flow
"$PROGRAM" trace deep.flow ok > out
expect_equal "$(tail -n 1 out)" 'The workflow has ended as completed.'

nested 1000 > deep.flow
code=0
"$PROGRAM" check deep.flow 2> err || code=$?
expect_equal "$code $(cat err)" '1 deep.flow:1001:1: groups are nested too deeply'

# Runs a command on big.flow, and expects a refusal that names the limit $1. The CPU time is capped,
# so a build that tries for the whole table is stopped before it takes the machine's memory.
cpu_seconds=20
expect_too_large() {
  limit=$1
  shift
  code=0
  (ulimit -t "$cpu_seconds"; exec "$PROGRAM" "$@") > out 2> err || code=$?
  expect_equal "$code $(cat out err)" \
    "1 big.flow: refused: the table would have more than $limit rows (see --max-rows)"
}

for workflow in 'choices 24' 'choices 100' 'branches 16' 'branches 100' 'branches 10000'; do
  $workflow > big.flow
  expect_too_large 1000000 check big.flow
  expect_too_large 1000000 table big.flow
  expect_too_large 1000000 trace big.flow ok
done

branches 10 > big.flow
expect_too_large 1682495 check --max-rows 1682495 big.flow
expect_equal "$("$PROGRAM" check --max-rows 1682496 big.flow)" accepted

# Every row here is worked out while the 1,000 branches wait for their turn.
{ choices 24; branches 1000; } > big.flow
expect_too_large 1000000 check big.flow

# Gives $1 tries to every step and undo.
with_tries() { sed -E "s/(step|undo) [a-z_0-9]+/& tries $1/g"; }

# A step has a state for each try, and one for being given up. Its undo has one for each try and one
# with a person, both failing and canceling, but the last step is never undone for a failure.
steps 1000 | with_tries 99 > tries.flow
"$PROGRAM" table tries.flow > out
expect_equal $(wc -l < out) $((2 + 3 * (1000 * (99 + 1) + 1999 * (99 + 1))))
expect_equal "$(grep -c 'hand over' out)" 1999

# Each call gets all of its 99 tries, and the undo gets 99 more when it's handed back.
fails() { seq "$1" | sed 's/.*/fail/'; }
steps 2 | with_tries 99 > tries.flow
"$PROGRAM" trace tries.flow $(fails 98) ok $(fails 99) $(fails 99) back $(fails 99) done > out
expect_equal "$(grep -c 'retry s1$' out) $(grep -c 'retry s2$' out)" '98 98'
expect_equal "$(grep -c 'retry un_s1$' out) $(grep -c 'hand over un_s1$' out)" "$((98 + 99)) 2"
expect_equal "$(tail -n 1 out)" 'The workflow has ended as failed.'

for workflow in 'choices 24' 'branches 3' 'branches 10000'; do
  $workflow | with_tries 99 > big.flow
  expect_too_large 1000000 check big.flow
done

with_escalate() { sed -E 's/undo [a-z_0-9]+( tries [0-9]+)?/& escalate/g'; }

# A step now also has two states with a person, given up or not, and each has a row for a drop.
steps 1000 | with_tries 99 | with_escalate > escalate.flow
"$PROGRAM" table escalate.flow > out
expect_equal $(wc -l < out) $((2 + 3 * (1000 * (99 + 1) + 1999 * (99 + 1)) + 4 * 2 * 1000))
expect_equal "$(grep -c ':drop ' out)" 2000

# Each of 1,000 alternatives is dropped in its turn.
{ echo 'alternatives {'; steps 1000; echo '}'; } | with_escalate > escalate.flow
"$PROGRAM" trace escalate.flow $(seq 1000 | sed 's/.*/fail drop/') > out
expect_equal "$(grep -c ':drop .* start s' out)" 999
expect_equal "$(tail -n 1 out)" 'The workflow has ended as failed.'

for workflow in 'choices 24' 'branches 16' 'branches 10000'; do
  $workflow | with_escalate > big.flow
  expect_too_large 1000000 check big.flow
done

# A refusal stays quick when many steps wait far from what holds them up, or deep inside groups.
cpu_seconds=10
group_of() { echo "$1 {"; seq "$2" | sed "s/.*/step $1& undo un_$1&/"; echo '}'; }
{ choices 24; group_of alternatives 1000; group_of parallel 1000; } > big.flow
expect_too_large 1000000 check big.flow

{ choices 24; steps 999 | sed 's/^/parallel { /'; seq 999 | sed 's/.*/}/'; } > big.flow
expect_too_large 1000000 check big.flow

# The same goes for undos. Each of these 100 steps is inside 999 groups of its own.
{ for step in $(seq 100); do nested 999 | sed "s/s1/s$step/g"; done; choices 24; } > big.flow
expect_too_large 1000000 check big.flow

# Each of 5,000 steps is compared with 5,000 irreversible ones that are inside 999 groups.
{
  steps 5000
  seq 999 | sed 's/.*/sequence {/'
  seq 5000 | sed 's/.*/step pay& irreversible retry/'
  seq 999 | sed 's/.*/}/'
  echo 'step late undo un_late'
} > late.flow
code=0
(ulimit -t "$cpu_seconds"; exec "$PROGRAM" check late.flow) 2> err || code=$?
expect_equal "$code $(cat err)" \
  '1 late.flow:11999: refused: late can fail for good, and may finish after the irreversible pay1 (line 6000)'
