#!/bin/sh
# Restarts jobs by hand with the built program, $PROGRAM, and a real shell. It starts in an empty
# folder.
set -eu
. "$(dirname "$0")/helpers.sh"

# The walk-through in README.md.
cp "$(dirname "$0")/../examples/typo.deck" pay.deck
expect_exit 1 pay.deck data
expect_log "the latest safe step is SORT, so use --restart PAY:SORT once it's mended"
ls -l data/.restart/kept/1.PAY | grep -q '^-rw-------'
sed s/cta/cat/ pay.deck > mended.deck
expect_exit 1 mended.deck data --restart PAY:POST
expect_log 'PAY: rejected'
expect_exit 0 --restart PAY:SORT mended.deck data
expect_log 'keep EDIT, which ended with code 0'
expect_file TRAIL 'hours edited\n'
expect_file LEDGER 'ann 40\ncal 38\n'
[ -z "$(ls data/.restart/kept)" ]

# Two wrong choices and a right one. Meanwhile another job has added to a file that PAY extends.
rm -r data; mkdir data
printf 'bob\nann\n' > data/CARDS
echo old > data/TRAIL
cat > broken.deck <<'END'
job PAY
restarts 1
step EDIT
  reads CARDS
  creates HOURS
  extends TRAIL
  run cp CARDS HOURS; echo edit >> TRAIL; [ $ATTEMPT = 2 ]
step SORT
  reads HOURS
  creates TEMP.SORTED
  run sort HOURS > TEMP.SORTED
step RATE
  reads TEMP.SORTED
  creates WAGES
  extends TRAIL
  run cp TEMP.SORTED WAGES; echo rate >> TRAIL
step POST
  reads WAGES
  extends LEDGER
  run head -n 1 WAGES >> LEDGER; exit 12
job OTHER
step NOTE
  extends TRAIL
  run echo other >> TRAIL
job AUDIT
step LOOK
  reads LEDGER TRAIL
  run [ "$(echo $(cat LEDGER))" = "ann bob" ] && [ "$(echo $(cat TRAIL))" = "old other edit rate" ]
END
sed 's/restarts 1/restarts 0/; s/head -n 1/cat/; s/; exit 12//' broken.deck > mended.deck
sed 's/; \[ $ATTEMPT = 2 \]//' mended.deck > edited.deck
expect_exit 1 broken.deck data
expect_exit 1 mended.deck data --restart PAY:RATE
expect_log "can't restart at RATE: it needs TEMP.SORTED from SORT, which is gone"
expect_exit 1 edited.deck data --restart PAY:POST
expect_log "can't restart after EDIT: it has been edited"
expect_exit 0 mended.deck data --restart PAY:SORT

# The job that supplies a missing file also makes a kept step stale.
rm -r data; mkdir data
echo 'ann 40' > data/CARDS
cat > late.deck <<'END'
job PAY
restarts 1
step CHECK
  accepts 4
  run [ $ATTEMPT = 2 ] && exit 4; exit 12
step EDIT
  reads CARDS
  creates HOURS
  run cp CARDS HOURS
step RATE
  reads HOURS RATES
  extends LEDGER
  run cat HOURS RATES >> LEDGER
step WARN
  skip if CHECK = 4
  run exit 12
job AUDIT
step LOOK
  reads LEDGER
  run [ "$(echo $(cat LEDGER))" = "ann 41 rate 20" ]
END
cat > fixed.deck <<'END'
job FIX
step PUNCH
  creates CARDS RATES
  run echo ann 41 > CARDS; echo rate 20 > RATES
END
sed 's/restarts 1/restarts 0/' late.deck >> fixed.deck
expect_exit 1 late.deck data
expect_exit 1 fixed.deck data --restart PAY:RATE
expect_log "can't restart after EDIT: it's stale, as CARDS has been edited"
expect_exit 0 fixed.deck data --restart PAY
expect_log "RESTART by hand is at EDIT, the latest step that's allowed"
expect_refusal SROT fixed.deck data --night 2 --restart FIX --restart PAY:SROT

# A chmod makes no step stale. An edit does, even if it keeps the size and puts the time back.
printf 'job J\nstep READ\nreads RATES\nstep LATE\nreads MISSING\n' > stale.deck
expect_exit 1 stale.deck data
chmod 600 data/RATES
expect_exit 1 stale.deck data --restart J:LATE
expect_log 'keep READ'
touch -r data/RATES then; sleep 0.1; echo 'rate 25' > data/RATES; touch -r then data/RATES
expect_exit 1 stale.deck data --restart J:LATE
expect_log "can't restart after READ: it's stale, as RATES has been edited"
