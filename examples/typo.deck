# POST has a typo, so PAY is given up. README.md walks through restarting it by hand.

job PAY
  restarts 0
  step EDIT
    creates HOURS
    extends TRAIL
    run printf 'cal 38\nann 40\n' > HOURS; echo 'hours edited' >> TRAIL
  step SORT
    reads HOURS
    creates TEMP.SORTED
    run sort HOURS > TEMP.SORTED
  step POST
    reads TEMP.SORTED
    extends LEDGER
    run cta TEMP.SORTED >> LEDGER

job AUDIT
  step COUNT
    reads LEDGER
    run wc -l LEDGER
