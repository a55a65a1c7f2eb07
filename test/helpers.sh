# What the scripts share. This has no #! line, so it isn't run as a test itself.

# Runs the program, saves what it prints in the files log and errors, and checks its exit code.
expect_exit() {
  expected=$1 code=0
  shift
  "$PROGRAM" "$@" > log 2> errors || code=$?
  [ "$code" = "$expected" ] || { echo "$*: exit code $code"; cat log errors; exit 1; }
}

expect_log() {
  grep -qF -- "$1" log || { echo "expected '$1' in the log"; cat log; exit 1; }
}

# The run has to be refused, with a message that matches $1.
expect_refusal() {
  pattern=$1
  shift
  expect_exit 2 "$@"
  [ ! -s log ]
  grep -q "$pattern" errors
}

# The permanent file $1 has to hold what printf makes of $2.
expect_file() {
  printf "$2" | diff - "data/$1"
}
