#!/bin/sh
# Runs the built program, $PROGRAM, with a real shell and real signals. It starts in an empty folder.
set -eu
. "$(dirname "$0")/helpers.sh"

# The first example in README.md.
expect_exit 0 "$(dirname "$0")/../examples/first.deck" data
expect_log 'RESTART 1 of 2 is at SORT'
expect_file LEDGER 'ann 40\nbob 35\ncal 38\n'

# The larger deck, whose LEDGER the rest of this script goes on with.
rm -r data
expect_exit 0 "$(dirname "$0")/../examples/class.deck" data
expect_log 'RESTART 1 of 2 is at SORT'
expect_file LEDGER 'ann 800\nbob 700\ncal 760\n'

# Commands that misbehave.
ln -s LEDGER data/ALIAS
cat > unruly <<'END'
job LEAVES
  step S
    accepts 4
    run sleep 100 & exit 4
job DIES
  step S
    run kill -9 $$
job HANGS
  restarts 0
  step S
    time 200ms
    run trap '' TERM; sleep 100
job LINKS
  step S
    creates LINK
    run rm LINK; ln -s /dev/null LINK
job ALIASES
  step S
    extends ALIAS
job CHATTERS
  step S
    run seq 100000; printf '\033[2J'
END
expect_exit 1 unruly data
expect_log 'S FAILS: it left a process running'
expect_log 'S FAILS: it was killed by signal 9'
expect_log 'S FAILS: it ran past its time limit of 200ms'
expect_log "S FAILS: it didn't leave a file named LINK"
expect_log "it's a symbolic link"
expect_log 'bytes are left out'
expect_log '| 100000'
expect_log 'Night 1: 1 of 6 jobs finished.'
if grep -q "$(printf '\033')" log; then echo "a control character reached the log"; exit 1; fi

# The run is killed after a step has added its record, and a private file stays private.
chmod 600 data/LEDGER
export MARK="$PWD/mark"
cat > killed <<'END'
job LATE
  step ADD
    extends LEDGER
    run echo 'dee 1' >> LEDGER
  step PAUSE
    run [ -e "$MARK" ] || { touch "$MARK"; sleep 100; }
END
"$PROGRAM" killed data > log &
run=$!
tries=0
while [ ! -e mark ] && [ $((tries += 1)) -lt 600 ]; do sleep 0.1; done
kill -9 $run
wait $run 2> /dev/null || true
expect_file LEDGER 'ann 800\nbob 700\ncal 760\n'
expect_exit 0 killed data
expect_file LEDGER 'ann 800\nbob 700\ncal 760\ndee 1\n'
ls -l data/LEDGER | grep -q '^-rw-------'

# One job links a program and makes a secret key, and the next job runs the program.
umask 022
cat > linked <<'END'
job LINK
  step S
    creates PROGRAM KEY
    run echo 'echo hello' > PROGRAM; chmod +x PROGRAM; chmod 600 KEY; echo secret > KEY
job GO
  step S
    reads PROGRAM
    run ./PROGRAM
END
expect_exit 0 linked data
ls -l data/KEY | grep -q '^-rw-------'

# A command gets a copy of each file that its step deletes, if there's one, and may remove it.
echo 'bob 35' > data/DAILY
echo old > data/MASTER
echo x > data/SPARE
cat > sweep <<'END'
job SWEEP
  step MOVE
    extends MASTER
    deletes DAILY
    run cat DAILY | sort >> MASTER
  step SCRAP
    deletes SPARE ABSENT
    run rm SPARE && [ ! -e ABSENT ]
END
expect_exit 0 sweep data
expect_file MASTER 'old\nbob 35\n'
[ ! -e data/DAILY ]
[ ! -e data/SPARE ]

# Two jobs' files are edited by hand as they run. One edit keeps the size, and puts the time back.
export DATA="$PWD/data"
echo 'ann 20' > data/RATES
cat > edited <<'END'
job POST
  step ADD
    extends LEDGER
    run echo 'eve 2' >> LEDGER
  step MEANWHILE
    run echo 'fay 3' >> "$DATA/LEDGER"
job RAISE
  step S
    creates RATES
    run sleep 0.1; touch -r "$DATA/RATES" RATES; echo 'ann 25' > "$DATA/RATES"; touch -r RATES "$DATA/RATES"
END
expect_exit 1 edited data
expect_log 'given up: LEDGER has been edited from outside'
expect_log 'given up: RATES has been edited from outside'
expect_file LEDGER 'ann 800\nbob 700\ncal 760\ndee 1\nfay 3\n'
expect_file RATES 'ann 25\n'
