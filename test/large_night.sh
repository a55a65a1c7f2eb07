#!/bin/sh
# Runs a large night through the built program, $PROGRAM. It starts in an empty folder.
set -eu
export BUSY="$PWD/busy"

# Every job fails once, after it has added its record. While it runs, it holds a folder named for
# its ledger, which no other job could make.
jobs=300
for job in $(seq $jobs); do
  ledger=LEDGER$((job % 10))
  cat <<END
job J$job
  step OPEN
    creates TEMP.RECORD
    run { [ \$ATTEMPT = 2 ] || mkdir "\$BUSY.$ledger"; } && echo $job > TEMP.RECORD
  step POST
    reads TEMP.RECORD
    extends $ledger
    run cat TEMP.RECORD >> $ledger; [ \$ATTEMPT = 2 ] && rmdir "\$BUSY.$ledger"
END
done > deck

# A chain of 255 steps, a mainframe's most, hands on a file. The last one fails, so all are repeated.
{
  printf 'job CHAIN\nstep S1\ncreates TEMP.F1\n'
  for step in $(seq 2 255); do
    printf 'step S%s\nreads TEMP.F%s\ncreates TEMP.F%s\n' $step $((step - 1)) $step
  done
  echo 'run [ $ATTEMPT = 2 ]'
} >> deck

# A job fails halfway through 255 steps. Each of the 126 steps that it passes over takes a search of
# 1,000 mixes of codes, the most that are tried.
{
  printf 'job MIXES\nstep MAKE\ncreates TEMP.X\n'
  printf 'step IDLE%s\n' $(seq 126)
  echo 'run [ $ATTEMPT = 2 ]'
  for check in A B C; do
    printf 'step %s\naccepts 255\n' $check
    for code in $(seq 9); do printf 'step %s\nskip if %s = %s\n' $check$code $check $code; done
  done
  for step in $(seq 48); do printf 'step D%s\nstep E%s\nskip if D%s = 0\n' $step $step $step; done
  printf 'step USE\nskip if A = 1\nreads TEMP.X\n'
} >> deck

# A file of five million records is extended twice, and the second try is kept.
mkdir data
seq 5000000 > data/BIG
printf 'job BIG\nstep S\nextends BIG\nrun echo 5000001 >> BIG; [ $ATTEMPT = 2 ]\n' >> deck

"$PROGRAM" deck data > log
[ "$(grep -c 'RESTART 1 of 2 is at OPEN' log)" = $jobs ]
[ "$(grep -c 'FAILS' log)" = $((jobs + 3)) ]
grep -q 'RESTART 1 of 2 is at MAKE, the latest step from which no lost file is needed' log
grep -q 'RESTART 1 of 2 is at S1,' log
for ledger in $(seq 10); do seq $ledger 10 $jobs | diff - data/LEDGER$((ledger % 10)); done
seq 5000001 | cmp - data/BIG

# On the next night every job is given up at its last step, and then restarted there by hand. LONG
# keeps 254 steps, and BIG keeps five million new records and a copy of the old ones.
{
  for job in $(seq $jobs); do
    printf 'job J%s\nstep POST\nextends KEPT\nrun echo %s >> KEPT\nstep LAST\nreads GO\n' $job $job
  done
  echo 'job LONG'
  for step in $(seq 254); do printf 'step S%s\nextends LONG\nrun echo %s >> LONG\n' $step $step; done
  printf 'step LAST\nreads GO\n'
  printf 'job BIG\nstep COPY\nreads BIG\ncreates COPY\nrun cp BIG COPY\n'
  printf 'step S\nextends HUGE\nrun seq 2 5000001 >> HUGE\nstep LAST\nreads GO\n'
} > deck

"$PROGRAM" deck data --night 2 > log || [ $? = 1 ]
touch data/GO
printf 1 > data/HUGE
"$PROGRAM" deck data --night 2 $(sed -n 's/^job /--restart /p' deck) > log
[ "$(grep -c 'RESTART by hand is at LAST,' log)" = $((jobs + 2)) ]
seq $jobs | diff - data/KEPT
seq 254 | diff - data/LONG
cmp data/BIG data/COPY
cmp data/BIG data/HUGE

# Those build on their own output, so they can't be rerun.
"$PROGRAM" deck data --night 2 $(sed -n 's/^job /--rerun /p' deck) > log 2> errors || [ $? = 2 ]
grep -q "J1 can't be rerun" errors

# On the third night each job makes its files afresh, and they're all rerun on a corrected input.
{
  for job in $(seq $jobs); do
    printf 'job J%s\nstep S\nreads GO\ncreates F%s\nrun cp GO F%s\n' $job $job $job
  done
  printf 'job LONG\nstep OPEN\ncreates LONG\n'
  for step in $(seq 254); do printf 'step S%s\nextends LONG\nrun echo %s >> LONG\n' $step $step; done
  printf 'job BIG\nstep OPEN\nreads GO\ncreates HUGE\nrun cp GO HUGE\n'
  printf 'step S\nextends HUGE\nrun seq 2 5000001 >> HUGE\n'
} > deck

"$PROGRAM" deck data --night 3 > log
echo 1 > data/GO
"$PROGRAM" deck data --night 3 $(sed -n 's/^job /--rerun /p' deck) > log
[ "$(grep -c 'is being rerun' log)" = $((jobs + 2)) ]
[ "$(cat data/F* | grep -cx 1)" = $jobs ]
seq 254 | diff - data/LONG
cmp data/BIG data/HUGE
