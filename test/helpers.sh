# What large.sh and shapes.sh share. With no #! line, this file isn't run as a test.

# Each of these prints a workflow, or a piece of one.

# steps COUNT [PREFIX]: the steps are named s1, s2 and so on, unless there's another prefix.
steps() { seq "$1" | sed "s/.*/step ${2:-s}& undo un_${2:-s}&/"; }

# choices COUNT: each is between two alternatives.
choices() { seq "$1" | sed 's/.*/alternatives { step a& undo un_a& step b& undo un_b& }/'; }

# opening DEPTH KIND, and closing DEPTH: the braces of groups that are one inside another.
opening() { seq "$1" | sed "s/.*/$2 {/"; }
closing() { seq "$1" | sed 's/.*/}/'; }

# nested DEPTH KIND COUNT [PREFIX]: steps that are together inside that many groups.
nested() { opening "$1" "$2"; steps "$3" "${4:-}"; closing "$1"; }

# group KIND COUNT [PREFIX]
group() { nested 1 "$@"; }

expect_equal() {
  [ "$1" = "$2" ] || { echo "expected '$2', but got '$1'"; exit 1; }
}

# expect_rejected MESSAGE ARGUMENTS...: the program prints just that message, and exits with 1.
# It's stopped after the script's $cpu_seconds, before a runaway table takes the machine's memory.
# Those limits are for the optimized build, which `stet test --thorough --scripts` makes.
expect_rejected() {
  message=$1
  shift
  code=0
  (ulimit -t "$cpu_seconds"; exec "$PROGRAM" "$@") > out 2> err || code=$?
  expect_equal "$code $(cat out err)" "1 $message"
}

# expect_too_large LIMIT COMMAND FILE [ARGUMENTS...]
expect_too_large() {
  limit=$1
  shift
  expect_rejected "$2: refused: the table would have more than $limit rows (see --max-rows)" "$@"
}
