#!/bin/sh
# However its waiting steps are grouped, the built program, $PROGRAM, refuses a workflow quickly.
set -eu

# These alone are too large, and each of their rows is worked out while the later steps wait.
choices() { seq 24 | sed 's/.*/alternatives { step a& undo un_a& step b& undo un_b& }/'; }

# Each of these prints 500 steps, in groups of the kind $2, whose names begin with $1.
steps() { seq 500 | sed "s/.*/step $1& undo un_$1&/"; }
opening() { seq 499 | sed "s/.*/$1 {/"; }
closing() { seq 499 | sed 's/.*/}/'; }
flat() { echo "$2 {"; steps "$1"; echo '}'; }
buried() { opening "$2"; steps "$1"; closing; }
leaning_left() { opening "$2"; steps "$1" | sed '2,$s/$/ }/'; }
leaning_right() { steps "$1" | sed "\$!s/^/$2 { /"; closing; }

refusal='big.flow: refused: the table would have more than 1000000 rows (see --max-rows)'

# The untried alternatives put a long way between the shape's steps and what holds them up.
for shape in flat buried leaning_left leaning_right; do
  for kind in sequence parallel alternatives; do
    { choices; flat gap alternatives; $shape s $kind; } > big.flow
    code=0
    (ulimit -t 10; exec "$PROGRAM" check big.flow) > out 2>&1 || code=$?
    [ "$code $(cat out)" = "1 $refusal" ] || { echo "$shape $kind: $code $(cat out)"; exit 1; }
  done
done
