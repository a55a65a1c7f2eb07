#!/bin/sh
# Reruns finished jobs with the built program, $PROGRAM, and a real shell. It starts in an empty
# folder.
set -eu
. "$(dirname "$0")/helpers.sh"

# The example in README.md.
cp "$(dirname "$0")/../examples/class.deck" .
expect_exit 0 class.deck data
echo 'dee 20' >> data/CARDS
expect_exit 0 class.deck data --rerun ROSTER
expect_file NAMES 'cal\nann\nbob\ndee\n'
expect_refusal 'PAYROLL.*own output in LEDGER' class.deck data --rerun PAYROLL

# A roster is rerun on corrected cards, alone and with the job that prints it, and then on bad ones.
rm -r data; mkdir data
printf 'bob 35\nann 4\n' > data/CARDS
cat > night.deck <<'END'
job ROSTER
step HEAD
  creates NAMES
  run echo roster > NAMES
step LIST
  reads CARDS
  extends NAMES
  run sort CARDS >> NAMES; ! grep -q bad CARDS
job PRINT
step COPY
  reads NAMES
  creates PAGE
  run cp NAMES PAGE
END

# Puts the job $1 before those, to punch the cards $2. The job $3 then checks for $4 and $5.
surround() {
  cat - night.deck <<END
job $1
step PUNCH
  creates CARDS
  run printf '$2' > CARDS
END
  cat <<END
job $3
step LOOK
  reads NAMES PAGE
  run [ "\$(echo \$(cat NAMES))" = "$4" ] && [ "\$(echo \$(cat PAGE))" = "$5" ]
END
}

surround FIX 'bob 35\nann 40\n' CHECK1 'roster ann 40 bob 35' 'roster ann 4 bob 35' > fixed.deck
surround SWAP 'cal 38\n' CHECK2 'roster cal 38' 'roster cal 38' > both.deck
surround SPOIL 'bad\n' CHECK3 'roster cal 38' 'roster cal 38' > bad.deck
sed 's/echo roster/echo class/' night.deck > edited.deck

expect_exit 0 night.deck data
expect_exit 0 fixed.deck data --rerun ROSTER
expect_log 'the job is being rerun: it had already finished on night 1'
expect_exit 0 both.deck data --rerun PRINT --rerun ROSTER --rerun CHECK2
expect_exit 1 bad.deck data --rerun ROSTER
expect_log 'CHECK3: held'
[ -z "$(ls data/.restart/kept)" ]
expect_exit 0 bad.deck data
expect_refusal ROSTER edited.deck data --rerun ROSTER
expect_refusal ROTSER night.deck data --rerun ROTSER
expect_refusal PRINT night.deck data --rerun PRINT --restart PRINT

# A job isn't rerun onto its own records.
printf 'job POST\nstep ADD\nextends LEDGER\nrun echo bob 700 >> LEDGER\n' > post.deck
expect_exit 0 post.deck data
expect_refusal 'POST.*LEDGER' post.deck data --rerun POST
expect_file LEDGER 'bob 700\n'

# Reruns that would double or lose records are refused, and one that builds a file afresh isn't.
rm -r data
mkdir data
echo 'bob 35' > data/CARDS
echo old > data/MASTER
echo nan > data/NAMES
cat > night.deck <<'END'
job UPDATE
step MERGE
  reads MASTER CARDS
  creates TEMP.NEW
  run cat MASTER CARDS > TEMP.NEW
step BACK
  reads TEMP.NEW
  creates MASTER
  run cp TEMP.NEW MASTER
job POST
step ADD
  reads CARDS
  extends DAILY
  run cat CARDS >> DAILY
job ROLL
step MOVE
  reads DAILY
  extends HISTORY
  deletes DAILY
  run cat DAILY >> HISTORY
job OPEN
step HEAD
  creates LEDGER
  run echo head > LEDGER
job ENTER
step ADD
  reads CARDS
  extends LEDGER
  run cat CARDS >> LEDGER
job BUILD
step CLEAR
  deletes WORK
step HEAD
  skip if CLEAR > 0
  creates TITLE
  run echo roster > TITLE
step LIST
  skip if CLEAR > 0
  reads TITLE NAMES
  extends WORK
  run cat TITLE NAMES >> WORK
job PRINT
step COPY
  reads WORK
  creates PAGE
  deletes WORK
  run cp WORK PAGE
END
printf 'job FIX\nstep PUNCH\ncreates NAMES\nrun echo ann > NAMES\n' | cat - night.deck > fixed.deck

expect_exit 0 night.deck data
expect_refusal 'UPDATE.*own output in MASTER' night.deck data --rerun UPDATE
expect_refusal 'POST.*own output in DAILY' night.deck data --rerun POST
expect_refusal 'OPEN.*ENTER has changed LEDGER' night.deck data --rerun OPEN
expect_refusal 'BUILD.*PRINT has changed WORK' night.deck data --rerun BUILD
expect_exit 0 fixed.deck data --rerun BUILD --rerun PRINT
expect_file MASTER 'old\nbob 35\n'
expect_file HISTORY 'bob 35\n'
expect_file LEDGER 'head\nbob 35\n'
expect_file PAGE 'roster\nann\n'
[ ! -e data/WORK ]
