#!/bin/sh
# Runs long, wide and deep workflows through the built program, $PROGRAM.
set -eu
. "$(dirname "$0")/helpers.sh"
cpu_seconds=20

# These two change every step of the workflow that's piped to them.
with_tries() { sed -E "s/(step|undo) [a-z_0-9]+/& tries $1/g"; }
with_escalate() { sed -E 's/undo [a-z_0-9]+( tries [0-9]+)?/& escalate/g'; }

fails() { seq "$1" | sed 's/.*/fail/'; }

# The last of 3,000 steps fails, and the others are undone from the end.
steps 3000 > long.flow
"$PROGRAM" trace long.flow $(seq -f 's%g:ok' 2999) s3000:fail $(seq -f 'un_s%g:ok' 2999 -1 1) > out
expect_equal "$(tail -n 1 out)" 'The workflow has ended as failed.'

# Going forward, each of ten branches is running or done. Unwinding, each is running, being undone
# or clear. A cancel reaches all of those mixes, and a failure all that have a clear branch.
group parallel 10 > wide.flow
"$PROGRAM" table --max-rows 1682496 wide.flow > out
expect_equal $(wc -l < out) $((1 + 1682496))
expect_equal "$(tail -n 1 out | cut -d ' ' -f 1)" $(((1024 - 1) + (59049 - 1) + (59049 - 1024 - 1)))
expect_equal "$("$PROGRAM" check --max-rows 1682496 wide.flow)" accepted
expect_too_large 1682495 check wide.flow --max-rows 1682495

nested 999 sequence 1 > deep.flow
"$PROGRAM" trace deep.flow ok > out
expect_equal "$(tail -n 1 out)" 'The workflow has ended as completed.'

nested 1000 sequence 1 > deep.flow
expect_rejected 'deep.flow:1001:1: groups are nested too deeply' check deep.flow

for workflow in 'choices 24' 'choices 100' \
    'group parallel 16' 'group parallel 100' 'group parallel 10000'; do
  $workflow > big.flow
  expect_too_large 1000000 check big.flow
  expect_too_large 1000000 table big.flow
  expect_too_large 1000000 trace big.flow ok
done

# Every row here is worked out while the 1,000 branches wait for their turn.
{ choices 24; group parallel 1000; } > big.flow
expect_too_large 1000000 check big.flow

# A step has a state for each try, and one for being given up. Its undo has one for each try and one
# with a person, both failing and canceling, but the last step is never undone for a failure.
steps 1000 | with_tries 99 > tries.flow
"$PROGRAM" table tries.flow > out
expect_equal $(wc -l < out) $((2 + 3 * (1000 * (99 + 1) + 1999 * (99 + 1))))
expect_equal "$(grep -c 'hand over' out)" 1999

# Each call gets all of its 99 tries, and the undo gets 99 more when it's handed back.
steps 2 | with_tries 99 > tries.flow
"$PROGRAM" trace tries.flow $(fails 98) ok $(fails 99) $(fails 99) back $(fails 99) done > out
expect_equal "$(grep -c 'retry s1$' out) $(grep -c 'retry s2$' out)" '98 98'
expect_equal "$(grep -c 'retry un_s1$' out) $(grep -c 'hand over un_s1$' out)" "$((98 + 99)) 2"
expect_equal "$(tail -n 1 out)" 'The workflow has ended as failed.'

for workflow in 'choices 24' 'group parallel 3' 'group parallel 10000'; do
  $workflow | with_tries 99 > big.flow
  expect_too_large 1000000 check big.flow
done

# A step now also has two states with a person, given up or not, and each has a row for a drop.
steps 1000 | with_tries 99 | with_escalate > escalate.flow
"$PROGRAM" table escalate.flow > out
expect_equal $(wc -l < out) $((2 + 3 * (1000 * (99 + 1) + 1999 * (99 + 1)) + 4 * 2 * 1000))
expect_equal "$(grep -c ':drop ' out)" 2000

# Each of 1,000 alternatives is dropped in its turn.
group alternatives 1000 | with_escalate > escalate.flow
"$PROGRAM" trace escalate.flow $(seq 1000 | sed 's/.*/fail drop/') > out
expect_equal "$(grep -c ':drop .* start s' out)" 999
expect_equal "$(tail -n 1 out)" 'The workflow has ended as failed.'

for workflow in 'choices 24' 'group parallel 16' 'group parallel 10000'; do
  $workflow | with_escalate > big.flow
  expect_too_large 1000000 check big.flow
done
