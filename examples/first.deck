job LOAD
  step PUNCH
    creates CARDS
    run printf 'cal 38\nann 40\nbob 35\n' > CARDS

job PAY
  step SORT
    reads CARDS
    creates TEMP.SORTED
    run sort CARDS > TEMP.SORTED
  # This adds its records, and then fails on the first attempt.
  step POST
    reads TEMP.SORTED
    extends LEDGER
    run cat TEMP.SORTED >> LEDGER; [ $ATTEMPT -gt 1 ] || exit 12
