# A night for a class of four. It starts from an empty data folder.

job LOAD
  step PUNCH
    creates CARDS
    run printf 'cal 38\nann 40\nbob 35\n' > CARDS

# POST fails halfway on the first attempt. Which step can the job restart from?
job PAYROLL
  step EDIT
    reads CARDS
    creates HOURS
    accepts 4
    run grep ' [0-9]*$' CARDS > HOURS || exit 4
  step REJECTS
    skip if EDIT = 0
    run echo "no card is valid"
  step SORT
    reads HOURS
    creates TEMP.SORTED
    run sort HOURS > TEMP.SORTED
  step RATE
    reads TEMP.SORTED
    creates TEMP.PAY
    deletes TEMP.SORTED
    run awk '{ print $1, $2 * 20 }' TEMP.SORTED > TEMP.PAY
  step POST
    reads TEMP.PAY
    extends LEDGER
    time 10s
    run head -n 2 TEMP.PAY >> LEDGER; sleep 1; [ $ATTEMPT -gt 1 ] || exit 12; tail -n +3 TEMP.PAY >> LEDGER

# This only reads CARDS, as PAYROLL does, so the two run side by side.
job ROSTER
  step LIST
    reads CARDS
    creates NAMES
    run sleep 1; cut -d ' ' -f 1 CARDS > NAMES

job AUDIT
  step TOTAL
    reads LEDGER
    run awk '{ total += $2 } END { print NR, "records, total", total }' LEDGER
