#!/bin/sh
# Runs decks that try several rules at once, with the built program, $PROGRAM, and a real shell. It
# starts in an empty folder.
set -eu
. "$(dirname "$0")/helpers.sh"
export TOP="$PWD"

# A step runs out of time, overwrites its file, leaves a process running, and then passes.
mkdir data
echo old > data/LEDGER
cat > post.deck <<'END'
job POST
restarts 3
step ADD
  extends LEDGER
  time 2s
  run echo try $ATTEMPT >> LEDGER; case $ATTEMPT in 1) sleep 8;; 2) echo new > LEDGER;; 3) sleep 8 & ;; esac
END
expect_exit 0 post.deck data
expect_file LEDGER 'old\ntry 4\n'

# A restart takes back an addition and a deletion. A step's changes to other files are dropped.
rm -r data; mkdir data
printf 'bob\nann\n' > data/CARDS
cat > pay.deck <<'END'
job PAY
step EDIT
  reads CARDS
  creates HOURS
  extends TRAIL
  run cp CARDS HOURS; echo edit $ATTEMPT >> TRAIL; echo spoiled > CARDS; echo x > SCRAP
step WARN
  skip if EDIT = 0
  run exit 12
step SORT
  skip if WARN = 0
  reads HOURS
  creates TEMP.SORTED
  extends TRAIL
  deletes HOURS
  run sort HOURS > TEMP.SORTED; echo sort $ATTEMPT >> TRAIL
step POST
  reads TEMP.SORTED
  extends LEDGER
  run cat TEMP.SORTED >> LEDGER; [ $ATTEMPT = 2 ]
END
expect_exit 0 pay.deck data
expect_file CARDS 'bob\nann\n'
expect_file TRAIL 'edit 1\nsort 2\n'
expect_file LEDGER 'ann\nbob\n'
[ ! -e data/HOURS ]
[ ! -e data/SCRAP ]

# Prints the job $1, in which TRY fails once. Each of the $2 warnings doubles the mixes of codes.
job_with_warnings() {
  printf 'job %s\nstep FIRST\ncreates TEMP.T %s\nrun echo $ATTEMPT > %s\n' $1 $1 $1
  printf 'step TRY\nrun [ $ATTEMPT = 2 ]\n'
  for at in $(seq $2); do printf 'step W%s\naccepts 4\nstep N%s\nskip if W%s = 0\n' $at $at $at; done
  printf 'step AGAIN\nskip if W1 > 4\ncreates TEMP.T\nstep USE\nreads TEMP.T\n'
}

# FEW has 512 mixes, and restarts at TRY. MANY has 1,024, and goes back to FIRST.
{ job_with_warnings FEW 9; job_with_warnings MANY 10; } > mixes.deck
expect_exit 0 mixes.deck data
expect_file FEW '1\n'
expect_file MANY '2\n'

# Each job waits for a sign of the other, so they only finish side by side.
for name in ANN BOB; do
  cat <<END
job $name
restarts 0
step MEET
  reads CARDS
  time 5s
  run cd "\$TOP"; touch $name; until [ -e ANN ] && [ -e BOB ]; do sleep 0.1; done
END
done > meet.deck
expect_exit 0 meet.deck data

# Each job fails if another is running.
rm -r data
for name in ANN BOB CAL; do
  printf 'job %s\nrestarts 0\nstep ALONE\n' $name
  echo 'run mkdir "$TOP/busy" && sleep 0.3 && rmdir "$TOP/busy"'
done > alone.deck
expect_exit 0 alone.deck data --initiators 1
expect_refusal 'BOB is named twice' alone.deck data --restart BOB --restart BOB:ALONE

# A temporary file belongs to one job.
printf 'job SORT\nstep MAKE\ncreates TEMP.X\njob POST\nstep USE\nreads TEMP.X\n' > wrong.deck
expect_refusal 'line 6' wrong.deck data

printf '# No jobs tonight.\n\n' > empty.deck
expect_exit 0 empty.deck data --night 3
echo 'Night 3: 0 of 0 jobs finished.' | diff - log
