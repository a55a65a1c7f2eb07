# Reviews
Each review describes the commit that it names. Of the four bugs below, only the second review's
bug 3, about `chmod`, is still open.

## 2027-01-09, of d29e79d
One bug was found.

### Bug: a rerun's records end up in a file twice, if another job has moved the first ones on
`data/CARDS` has the one record `bob 35`, and this is `deck`:

    job POST
    step ADD
      reads CARDS
      extends DAILY
      run cat CARDS >> DAILY
    job ROLL
    step MOVE
      reads DAILY
      extends MASTER
      deletes DAILY
      run cat DAILY >> MASTER

Run:

    tmp/main deck data
    tmp/main deck data --rerun POST
    echo 'cy 20' > data/CARDS
    tmp/main deck data --night 2

**The right answer** has `bob 35` in MASTER once. SPEC.md says that repeating a step never leaves
its appended records in a file twice, and rule 3 of NOTES.md adds "even if … its job is rerun".
README.md lets a rerun add to a missing file, but says that it doesn't add its records twice. This
is none of the gaps that it names: every addition is an `extends`, and every job is in the deck.

**What it did:** all three runs exit with 0, no log warns, and MASTER is `bob 35`, `bob 35`,
`cy 20`. It also happens in these ways:
- With `--rerun POST --rerun ROLL`. ROLL is given up "so that no record is added twice", but POST is
  saved, and night 2 leaves the same MASTER.
- Within one night. Add a job LATE that reads a missing file MORE and extends DAILY, and after it
  ROLL2, a copy of ROLL. The first run gives up LATE and holds ROLL2. Put `cy 20` in MORE and run
  with `--rerun POST`. Every job finishes, and MASTER is the same again.

### For the owner to decide
README.md or NOTES.md names the first five of these. Each was tried, and could hurt a user.
1. **A rerun of an old-master, new-master update posts its records twice,** and exits with 0. One
   step runs `cat LEDGER CARDS > TEMP.NEW`, and the next copies that to LEDGER. So does a step that
   reads and creates M with `cat CARDS >> M; sort -o M M`. Both are everyday batch jobs.
2. **A rerun can drop another job's records without a word.** OPEN creates LEDGER with a heading,
   and POST extends it. `--rerun OPEN` exits with 0, and leaves just the heading. `--rerun POST`
   is then given up, since LEDGER "may still have" its records. It takes both in one run.
3. **Naming both can lose them too.** With `--rerun OPEN --rerun POST`, let POST fail on a bad card.
   Its log says that its earlier finish still stands, but its records are gone. Mend the card and
   run without the option: that exits with 0, and LEDGER has just the heading.
4. **A hand edit after a kill in mid-save is lost.** The next run saves over it and exits with 0.
   Its log says only that the job had already finished.
5. **A restart by hand can build on a stale step.** CARDS was changed from `ann 40` to `ann 41`, with
   its time put back and a `chmod`. `--restart` kept the step that had read it, and saved `ann 40`.
6. With a hard limit of 1,024 open files, `--initiators 400` finished 3 of 400 jobs, and stopped
   with "too many files are open". The default of 32 finished them all with a limit of 256.

### Small things
- A stray file in `.restart/ready`, such as `.DS_Store`, refuses the run. The error names it.
- About 4 in 100 stops by SIGINT or SIGTERM printed "A file can't be replaced in one step, because
  the new file couldn't be given the old one's owner…" on standard error. No file was harmed.
- A saved file loses its set-group-id bit, and its other hard links keep the old records.

### What was tried, and held
- 1,200 random decks with a real shell, each run seven times with failures, skips, hand edits,
  `--restart` and `--rerun`, and with empty files and missing newlines. After each run the files
  were those of a new model that runs each saved job once, with no failure.
- 218 kills and stops of a night of 24 jobs, each followed by another run: every record once, and in
  order. Also a command that was running at a kill, `nohup`, and a second run through a link.
- Commands that flood their output, close it, stop themselves, run `kill 0`, leave a daemon, leave
  oddly named files, or run this program. Links and a pipe in a file's place.
- Odd data paths and options, a full standard output, and decks that are empty, have CR LF or aren't
  UTF-8.
- 8,000 jobs (25 s), a restart back through 1,000 steps (1 s), and 20 steps that extend a file of
  97 MB (2 s, and 1.8 GB of work files).

Not tried: power cuts, a full data disk, and running as a user other than root.

## 2027-01-09, of 91a9db7: a second review
Three more bugs were found. The one above is still there.

### Bug 1: a killed run's command lives on, and adds its records to the next run's file
`data/CARDS` has the one record `bob 35`, and this is `deck`:

    job POST
    step ADD
      reads CARDS
      extends LEDGER
      run (sleep 3; cat "$PWD/CARDS" >> "$PWD/LEDGER")

Kill the run by its program's path, and run the night again at once:

    "$PWD/tmp/main" deck data &
    sleep 1
    kill -9 $(pidof "$PWD/tmp/main")
    tmp/main deck data

**The right answer** has `bob 35` in LEDGER once. Rule 3 of NOTES.md says so "even if the command is
killed and run again". The step only touches the files that it declares, in its own folder.

**What it did:** the second run exits with 0, its log says "made an addition of 2 records to
LEDGER", and LEDGER has `bob 35` twice. A Python step that calls `Path("LEDGER").resolve()`, works
for a while and then adds to that path does the same.

It takes both of these:
- The kill also reaches the run's helper process, `stet-exec`, which that `pidof` lists. A kill of
  the run's own id, or of its process group, leaves one record. A kill of the helper alone leaves
  two with no second run: the job is restarted, and exits with 0.
- The command opens the file by its full path, after the step has begun again. With `>> LEDGER`
  there's one record.

### Bug 2: a rerun is given up over records that were never added, if the job sorts a work file
`data/CARDS` has `bob 35`, `data/ERRORS` has `old error`, and this is `deck`:

    job ROSTER
    step COPY
      reads CARDS
      creates TEMP.W
      run cp CARDS TEMP.W
    step SORT
      reads TEMP.W
      creates TEMP.W
      run sort -o TEMP.W TEMP.W
    step PRINT
      reads TEMP.W
      creates ROSTER
      extends ERRORS
      run cp TEMP.W ROSTER; sed -n '/?/p' TEMP.W >> ERRORS

Run:

    tmp/main deck data
    echo 'cy ?' >> data/CARDS
    tmp/main deck data --rerun ROSTER

**The right answer** is that the rerun finishes, with a new ROSTER, and `cy ?` in ERRORS. README.md
lets a rerun add to a file if "the job's earlier finishes on this night put no added records in it".
The first finish added nothing to any file, and SORT left TEMP.W as it was.

**What it did:** it exits with 1 and saves nothing, since "PRINT adds to ERRORS, which may still have
the records from its earlier finish". Without the step SORT, the same rerun finishes.

### Bug 3: a `chmod` that leaves a file's mode as it was counts as an edit
`data/CARDS` has `bob 35`, with mode 644. There's no RATES yet, and this is `deck`:

    job PAY
    step EDIT
      reads CARDS
      creates HOURS
      run cp CARDS HOURS
    step POST
      reads HOURS RATES

Run:

    tmp/main deck data
    echo 'bob 20' > data/RATES
    chmod -R u+w data
    tmp/main deck data --restart PAY:POST

**The right answer** is to restart at POST, as the first log advises. CARDS hasn't been edited, and
NOTES.md says "A `chmod` or `chown` isn't a change".

**What it did:** it exits with 1, and rejects the choice because "CARDS has been edited". With
`chmod g+w data/CARDS`, which does change the mode, the job finishes. Likewise, `chmod 644` of a
LEDGER that already has that mode gives up a running job that extends it, and its work is dropped.

### For the owner to decide
Each was tried, and could hurt a user. The second and third were run as root with no capabilities,
which stands in for an ordinary user.
1. **A step gets no copy of a file that it only `deletes`.** So `run rm DAILY` fails. Worse, with
   `extends MASTER`, `deletes DAILY` and no `reads`, `cat DAILY | sort >> MASTER` ends with 0. DAILY
   is deleted, MASTER gets nothing, and only `cat`'s complaint in the log tells. README.md speaks of
   "copies of the files that its step declares".
2. **Saving a shared file can lock its other users out,** with exit 0. Another user's file of mode
   644 was extended, and then belonged to the user who ran the night. A file of mode 640, in a group
   that this user isn't in, became 600, though NOTES.md says that a file keeps its permissions. The
   only warning is one line on standard error, which names no file.
3. **A file that can't be removed leaves a job half saved, and blocks the folder.** In a sticky data
   folder, a job extended A and deleted another user's B. The run exits with 3, with A changed and B
   still there. The next run exits with 2, and starts no job.
4. **An ordinary Python program can fail every time.** One that uses a `multiprocessing` pool with
   the `spawn` method, and closes it, "left a process running" in 30 tries out of 30.
5. **Damaged kept records are saved without a word.** With one bit changed in `.restart/kept`,
   `--restart` saved `ann 41` for `ann 40`, and exited with 0.

### What was tried, and held
- 605 runs in which real file calls failed with "no space left", once or from then on, while a job
  was being kept, restarted by hand or saved. After another run, each record was there once.
- Kept work cut short at every byte, which always gave the job up and changed no file.
- A file of 4.6 GB that's extended, kept and restarted by hand (under 30 s a run).
- Read-only files and locked folders with no capabilities, a dangling link, and a step that removes
  its own folder. As root, a saved file keeps its owner, access list and extended attributes.
- 600 jobs that each run their own copy of a program, and one job's orphan while another job ends.
- A run with SIGCHLD ignored, with its standard streams closed, or suspended past a time limit. A
  deck from a pipe, and extreme time limits and nights.
- 3,000 jobs that extend one file (20 s), 5,000 steps (6 s), 5,000 files in a step (7 s), and a
  restart through 900 steps with 512 mixes of codes (17 s).

Not tried: power cuts, a disk that's really full, and a real second user.
