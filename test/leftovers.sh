#!/bin/sh
# Kills the helper process that would end a step's processes, so that they live on. The next try
# of the step has to be safe from them. It runs the built program, $PROGRAM, in an empty folder.
set -eu
export TOP="$PWD"

# Waits up to a minute for the mark $1.
cat > waiting <<'END'
wait_for() {
  tries=0
  while [ ! -e "$TOP/marks/$1" ] && [ $((tries += 1)) -lt 600 ]; do sleep 0.1; done
}
END
. ./waiting

# The first try leaves a process, which does $LEFTOVER until the second try has begun. Then both add
# their records by the full path.
cat > post <<'END'
. "$TOP/waiting"
add() { cat "$PWD/CARDS" >> "$PWD/LEDGER"; }
keep_making_files() {
  count=0
  while [ ! -e "$TOP/marks/second" ] && [ $((count += 1)) -lt 5000000 ]; do
    true >> "$PWD/PART$((count % 500))"
  done
}

if [ ! -e "$TOP/marks/first" ]; then
  echo $PPID > "$TOP/marks/helper"
  (touch "$TOP/marks/first"; $LEFTOVER; add; touch "$TOP/marks/ended") 2> /dev/null
else
  touch "$TOP/marks/second"
  wait_for ended
  add
fi
END

printf 'job POST\nstep ADD\nreads CARDS\nextends LEDGER\nrun . "$TOP/post"\n' > deck

for LEFTOVER in 'wait_for second' keep_making_files; do
  export LEFTOVER
  for killed in helper both; do
    rm -rf data marks
    mkdir data marks
    echo 'bob 35' > data/CARDS
    "$PROGRAM" deck data > log &
    run=$! code=0
    wait_for first
    if [ $killed = helper ]; then
      kill -9 $(cat marks/helper)
      wait $run || code=$?
    else
      kill -STOP $run  # So that neither sees the other die.
      kill -9 $(cat marks/helper) $run
      wait $run 2> /dev/null || true
      "$PROGRAM" deck data > log || code=$?
    fi

    touch marks/second
    wait_for ended
    if [ $code != 0 ] || [ "$(cat data/LEDGER)" != 'bob 35' ]; then
      echo "$LEFTOVER, with $killed killed: exit code $code"
      cat log data/LEDGER
      exit 1
    fi

    # Whatever it left is cleared away once it has ended.
    "$PROGRAM" deck data > log
    [ ! -e data/.restart/work ]
  done
done
