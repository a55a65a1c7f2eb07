# Reviews

## 2027-01-09, of d29e79d
One bug was found.

### Bug: a rerun's records end up in a file twice, if another job has moved the first ones on
`data/CARDS` has the one record `bob 35`, and this is `deck`:

    job POST
    step ADD
      reads CARDS
      extends DAILY
      run cat CARDS >> DAILY
    job ROLL
    step MOVE
      reads DAILY
      extends MASTER
      deletes DAILY
      run cat DAILY >> MASTER

Run:

    tmp/main deck data
    tmp/main deck data --rerun POST
    echo 'cy 20' > data/CARDS
    tmp/main deck data --night 2

**The right answer** has `bob 35` in MASTER once. SPEC.md says that repeating a step never leaves
its appended records in a file twice, and rule 3 of NOTES.md adds "even if … its job is rerun".
README.md lets a rerun add to a missing file, but says that it doesn't add its records twice. This
is none of the gaps that it names: every addition is an `extends`, and every job is in the deck.

**What it did:** all three runs exit with 0, no log warns, and MASTER is `bob 35`, `bob 35`,
`cy 20`. It also happens in these ways:
- With `--rerun POST --rerun ROLL`. ROLL is given up "so that no record is added twice", but POST is
  saved, and night 2 leaves the same MASTER.
- Within one night. Add a job LATE that reads a missing file MORE and extends DAILY, and after it
  ROLL2, a copy of ROLL. The first run gives up LATE and holds ROLL2. Put `cy 20` in MORE and run
  with `--rerun POST`. Every job finishes, and MASTER is the same again.

### For the owner to decide
README.md or NOTES.md names the first five of these. Each was tried, and could hurt a user.
1. **A rerun of an old-master, new-master update posts its records twice,** and exits with 0. One
   step runs `cat LEDGER CARDS > TEMP.NEW`, and the next copies that to LEDGER. So does a step that
   reads and creates M with `cat CARDS >> M; sort -o M M`. Both are everyday batch jobs.
2. **A rerun can drop another job's records without a word.** OPEN creates LEDGER with a heading,
   and POST extends it. `--rerun OPEN` exits with 0, and leaves just the heading. `--rerun POST`
   is then given up, since LEDGER "may still have" its records. It takes both in one run.
3. **Naming both can lose them too.** With `--rerun OPEN --rerun POST`, let POST fail on a bad card.
   Its log says that its earlier finish still stands, but its records are gone. Mend the card and
   run without the option: that exits with 0, and LEDGER has just the heading.
4. **A hand edit after a kill in mid-save is lost.** The next run saves over it and exits with 0.
   Its log says only that the job had already finished.
5. **A restart by hand can build on a stale step.** CARDS was changed from `ann 40` to `ann 41`, with
   its time put back and a `chmod`. `--restart` kept the step that had read it, and saved `ann 40`.
6. With a hard limit of 1,024 open files, `--initiators 400` finished 3 of 400 jobs, and stopped
   with "too many files are open". The default of 32 finished them all with a limit of 256.

### Small things
- A stray file in `.restart/ready`, such as `.DS_Store`, refuses the run. The error names it.
- About 4 in 100 stops by SIGINT or SIGTERM printed "A file can't be replaced in one step, because
  the new file couldn't be given the old one's owner…" on standard error. No file was harmed.
- A saved file loses its set-group-id bit, and its other hard links keep the old records.

### What was tried, and held
- 1,200 random decks with a real shell, each run seven times with failures, skips, hand edits,
  `--restart` and `--rerun`, and with empty files and missing newlines. After each run the files
  were those of a new model that runs each saved job once, with no failure.
- 218 kills and stops of a night of 24 jobs, each followed by another run: every record once, and in
  order. Also a command that was running at a kill, `nohup`, and a second run through a link.
- Commands that flood their output, close it, stop themselves, run `kill 0`, leave a daemon, leave
  oddly named files, or run this program. Links and a pipe in a file's place.
- Odd data paths and options, a full standard output, and decks that are empty, have CR LF or aren't
  UTF-8.
- 8,000 jobs (25 s), a restart back through 1,000 steps (1 s), and 20 steps that extend a file of
  97 MB (2 s, and 1.8 GB of work files).

Not tried: power cuts, a full data disk, and running as a user other than root.
