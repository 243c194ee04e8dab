#!/bin/sh
# However its steps are grouped, the built program, $PROGRAM, refuses a workflow quickly.
set -eu
. "$(dirname "$0")/helpers.sh"
cpu_seconds=10

# Each of these prints $2 steps, in groups of the kind $1.
buried() { nested $(($2 - 1)) "$1" "$2"; }
leaning_left() { opening $(($2 - 1)) "$1"; steps "$2" | sed '2,$s/$/ }/'; }
leaning_right() { steps "$2" | sed "\$!s/^/$1 { /"; closing $(($2 - 1)); }

# The choices alone are too large, and each of their rows is worked out while the later steps wait.
# The untried alternatives put a long way between the shape's steps and what holds them up.
for shape in group buried leaning_left leaning_right; do
  for kind in sequence parallel alternatives; do
    { choices 24; group alternatives 500 gap; $shape $kind 500; } > $shape-$kind.flow
    expect_too_large 1000000 check $shape-$kind.flow
  done
done

{ choices 24; group alternatives 1000 gap; group parallel 1000; } > far.flow
expect_too_large 1000000 check far.flow

{ choices 24; steps 999 | sed 's/^/parallel { /'; closing 999; } > deep.flow
expect_too_large 1000000 check deep.flow

# The same goes for undos. Each of these 100 steps is inside 999 groups of its own.
{ for step in $(seq 100); do nested 999 sequence 1 "s${step}_"; done; choices 24; } > undos.flow
expect_too_large 1000000 check undos.flow

# Each of 5,000 steps is compared with 5,000 irreversible ones that are inside 999 groups.
{
  steps 5000
  nested 999 sequence 5000 pay | sed 's/undo .*/irreversible retry/'
  echo 'step late undo un_late'
} > late.flow
expect_rejected \
  'late.flow:11999: refused: late can fail for good, and may finish after the irreversible pay1 (line 6000)' \
  check late.flow
