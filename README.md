# Restart From the Right Step

This command runs a class's overnight batch jobs side by side. It's for trainees in mainframe
operations, who need to learn why a failed job can't always resume where it stopped. After a failure
it works out how far back the job must go to recreate the files it needs, undoes the output from
there on, and tries again. Its final log explains every wait, skip and restart choice.

## A first night
You declare the jobs in a text file called a *deck*. Each job is a list of steps, and each step
names the files that it uses and the shell command that it runs. This is examples/first.deck:

    job LOAD
      step PUNCH
        creates CARDS
        run printf 'cal 38\nann 40\nbob 35\n' > CARDS

    job PAY
      step SORT
        reads CARDS
        creates TEMP.SORTED
        run sort CARDS > TEMP.SORTED
      # This adds its records, and then fails on the first attempt.
      step POST
        reads TEMP.SORTED
        extends LEDGER
        run cat TEMP.SORTED >> LEDGER; [ $ATTEMPT -gt 1 ] || exit 12

Build the program, and give it the deck and a *data folder* to keep the files in. It makes the
folder if that's missing. Run this and the other examples from the top of the project.

    stet build
    tmp/main examples/first.deck tmp/first

PAY waits for LOAD, since it reads CARDS. Then POST fails. A file whose name begins with `TEMP.` is
*temporary*, and is lost in a failure, so the job has to go back to SORT. This is part of the log:

    0:00:00.0  POST FAILS: it ended with code 12, and the highest it accepts is 0
                 the temporary file TEMP.SORTED is lost
                 can't restart at POST: it needs TEMP.SORTED from SORT, which is gone
    0:00:00.0  RESTART 1 of 2 is at SORT, the latest step from which no lost file is needed
                 undo POST
                   take back an addition of 3 records to LEDGER

The second attempt passes. POST has run twice, but tmp/first/LEDGER has each record once.

The rest of this page describes [the deck](#the-deck), [what happens in a
run](#what-happens-in-a-run), [the command](#the-command), [restarts by
hand](#restarting-a-job-by-hand), [reruns](#rerunning-a-finished-job), [the limits](#limits), and
[what's proved](#whats-proved-and-whats-only-tested).

## The deck
Each line is one statement. Indentation is free, and a line that begins with `#` is a comment. Names
are in capitals. A file is temporary if its name begins with `TEMP.`, and otherwise permanent.

| Statement | Meaning |
|-|-|
| `job NAME` | Begins a job. |
| `restarts N` | How often the job may be restarted. The default is 2. |
| `step NAME` | Begins a step of that job. The rest describe the step. |
| `reads FILE…` | It needs these files. |
| `creates FILE…` | It writes these afresh, in place of any that exist. |
| `extends FILE…` | It adds records to these, with `>>`. One that's missing starts empty. If a file's last record has no newline, one is supplied before the addition, and the log says so. A step that adds nothing leaves the bytes as they were. |
| `deletes FILE…` | These are deleted when it has ended well. Its command gets a copy of each permanent one that exists, and may remove that copy. To get a temporary one, it needs `reads` too. |
| `skip if STEP > N` | Skips it by an earlier step's result code. There are also `=`, `!=`, `<`, `<=` and `>=`. If there are several of these lines, any one is enough. |
| `accepts N` | The highest result code that isn't a failure. The default is 0. |
| `time 90s` | It fails if it runs for longer. The default is no limit. |
| `run COMMAND` | A shell line, whose exit code is the result code. `$ATTEMPT` is 1, and goes up with each restart. A step with no command ends with code 0. |

A record is a line. To add to a file that isn't lines, declare it in both `reads` and `creates`.

A command runs in a folder that has only copies of the files that its step declares. **That isn't a
sandbox,** so run only decks that you trust.

## What happens in a run
- **A failure loses all of the job's temporary files.** The job restarts at the latest step from
  which no way of going on runs a step that needs one of them. So a permanent file works as a
  checkpoint. In a way of going on, each step that runs ends with a code from 0 to its `accepts`,
  and the skips follow from those codes and those of the steps before the restart.
- **A job that fails with no restarts left is given up.**
- **Permanent files change only when a job finishes.** One that's given up leaves them as they were.
- **Jobs that share a permanent file take turns** in the deck's order, unless both only read it.
- **A job is *held*, and doesn't run, if one that it would have waited for didn't finish,** even if
  that one was itself held. The exception is when both only extend the files that they share.
- **A job doesn't save over a change from outside.** If a file that it would replace or delete has
  been edited, made or removed since it started, it's given up, and the log names the file.
- **A job finishes once a night.** After mending a job, or after a crash, give the same command
  again. That runs just the jobs that are left, each from its first step.

## The command
The program takes a deck, a data folder and any of these options.

| Option | Meaning |
|-|-|
| `--night N` | Says which night this is. The default is 1, so add `--night 2` for the next night. |
| `--initiators N` | Sets how many jobs may run at once. The default is 32. |
| `--restart JOB[:STEP]` | [Restarts a given-up job](#restarting-a-job-by-hand) at a step that you choose. |
| `--rerun JOB` | [Runs a finished job again](#rerunning-a-finished-job). |

It exits with 0 if every job has finished, 1 if some haven't, 2 if it was refused or couldn't
start, and 3 if it couldn't save a job's changes or print the log.

A run is refused, and starts no job, for the first of these reasons that holds:
1. The deck or an option has a mistake.
2. Another run is using the data folder.
3. A job has finished on a later night in that data folder.
4. The deck has a job whose name has finished on this night with other statements. Comments, blank
   lines, indentation and the job's place in the deck don't count.
5. `--rerun` names a job that [isn't safe to run again](#rerunning-a-finished-job).

Before it looks for the last three, it completes what a killed run was saving, and counts that job
as finished.

## Restarting a job by hand
A job that's given up keeps the work of its good steps, so that you can mend it and go on from
there.

**A failure.** In examples/typo.deck, the job PAY has the steps EDIT, SORT and POST, and the last
has `cta` for `cat`. So PAY is given up, and the job AUDIT is held.

    tmp/main examples/typo.deck tmp/pay

    0:00:00.0  the job is given up: it's allowed 0 restarts, and has none left
                 its permanent files are as they were before it started
                 it keeps 2 steps from before POST
                 the temporary file TEMP.SORTED is lost
                 can't restart at POST: it needs TEMP.SORTED from SORT, which is gone
                 the latest safe step is SORT, so use --restart PAY:SORT once it's mended

**A wrong choice.** Mend the typo in a copy of the deck, and try the step that failed. No step runs,
and the job ends as `rejected`. It counts as unfinished, so AUDIT is held again.

    sed s/cta/cat/ examples/typo.deck > tmp/pay.deck
    tmp/main tmp/pay.deck tmp/pay --restart PAY:POST

    0:00:00.0  the job is rejected: POST is a wrong choice of restart step
                 can't restart at POST: it needs TEMP.SORTED from SORT, which is gone
                 the latest step that's allowed is SORT, so use --restart PAY:SORT

**A right choice.** EDIT isn't run again. Its changes are saved along with those of SORT and POST.

    tmp/main tmp/pay.deck tmp/pay --restart PAY:SORT

    0:00:00.0  RESTART by hand is at SORT, the latest step that's allowed
                 keep EDIT, which ended with code 0
                   keep a new HOURS of 2 records
                   keep an addition of 1 record to TRAIL
                 take back the kept step SORT

`--restart PAY` takes the latest step that's allowed, and the log says why it went no later. Give
the option once for each job. A job or step that isn't in the deck, or a job that's named twice,
refuses the run. A job that has finished that night is still skipped. Skips go by the kept codes,
`$ATTEMPT` begins at 1, and the job has a fresh count of restarts.

The choice is judged when the job's turn comes, by the deck as it is then. The first step is always
allowed. Another is allowed just when all of these hold:
1. Every step before it was kept on this night, in the same place and with the same statements. The
   other steps, and `restarts`, may be edited freely.
2. None of those steps is *stale*. One that ran is stale if a permanent file that it reads, creates
   or deletes has been edited, made or removed since the given-up job started, by hand or by another
   job.
3. It's safe, by the same rule as after a failure, with the kept codes. A step before a safe one may
   itself be unsafe.

A file that the kept steps only extend may have changed. Their records go after whatever it holds.

Work is kept when a job is given up because a step failed with no restarts left, or reads a missing
file. It's in `.restart/kept` in the data folder, and only the user who ran the job can read it. It
outlasts a rejection, a stop and a kill. It's removed when its job finishes on that night, when
newer work replaces it, or once any job finishes on a later night.

## Rerunning a finished job
A job can finish well on a wrong input. Correct the input, and give `--rerun` once for each job
that's to run again. Here the larger deck examples/class.deck is run, a missing card is added, and
the job ROSTER makes its list of names again.

    tmp/main examples/class.deck tmp/class
    echo 'dee 20' >> tmp/class/CARDS
    tmp/main examples/class.deck tmp/class --rerun ROSTER

    0:00:00.0  the job is being rerun: it had already finished on night 1

It begins at its first step, on the files as they are when its turn comes, with `$ATTEMPT` at 1. It
waits, is held and is restarted like any other job. Finished jobs that aren't named are still
skipped, even if they read what it writes. A named job that hasn't finished on this night just runs.
A job that isn't in the deck, is named twice or is also named by `--restart` refuses the run. So does
a finished job that has been edited, named or not.

A rerun that's given up, held or stopped counts as unfinished in that run, and holds later jobs. It
saves nothing and keeps no work. Its earlier finish still stands, so a later run without the option
skips it.

**A rerun that could double or lose records refuses the run.** That's so if `--rerun` names a job
that has finished on this night, and either of these holds:
1. **It builds on its own output.** It creates or extends a permanent file, and one of its steps
   takes that file in: reads it, extends it, or has a command and deletes it. That step doesn't
   count if an earlier step creates or deletes the file, and has no `skip if` that this step lacks.
2. **A later job has changed its files.** A job after it in the deck has finished on this night, and
   creates, extends or deletes a permanent file that it uses. That doesn't count if the later job
   only deletes the file (reading it or not), and is named by `--rerun` too.

The error gives the first such job in the deck, and the first of those reasons. For example, PAYROLL
extends LEDGER, so running it again would post its records twice.

    tmp/main examples/class.deck tmp/class --rerun PAYROLL

    restart: --rerun: PAYROLL can't be rerun, since it would build on its own output in LEDGER

## Limits
**Commands**
- Commands have your rights. What they do outside their folder isn't undone, or kept apart from
  other jobs.
- A step's processes end with it, unless the helper process `stet-exec` is killed. Then they may
  live on, and nothing looks for them or waits for them. Each try of a step has a folder with a path
  of its own, so what they write there is never used.
- A Python `multiprocessing` pool that uses `spawn` counts as leaving a process running, so its step
  fails.
- A step with no `time` can keep other jobs waiting for as long as it runs.
- Hundreds of initiators can run out of open files.

**Restarts**
- In choosing the step, up to 1,000 mixes of the codes still to come are tried, and mixes that skip
  the same steps count as one. Past that, a *cautious rule* takes each skip that tests a step still
  to run to go either way. That's safe, but may go back further than needed. The log says when it's
  used.
- Changed bytes in kept records aren't noticed, so a restart by hand saves them as they are.

**Reruns.** A file can't show what a command did with its records, so the refusals go by what the
deck declares, even if a file is empty or nothing was added. Some harmless reruns are refused, such
as that of a job that creates a file together with a later one that extends it. A rerun can still
double or lose records in these cases:
- A copy is made by hand, or by a command outside its folder. A hand edit to a file that the rerun
  creates is replaced, too.
- A job has been moved, renamed or taken out of the deck since it finished.
- A job is added ahead of the rerun job, and uses its output.
- The job deleted a file the first time. Put that back first, since a command whose step doesn't
  also read it goes on without it.
- A later job was to delete a file again, but its rerun doesn't finish. The file then stays.

**Changes from outside.** Other programs aren't locked out, so these limits apply to noticing a
change while a job runs, and to finding that a kept step is stale.
- The last look is just before the job's changes are saved. A change after that is lost, and so is
  one **between a kill in mid-save and the next run,** which completes the save. Run the night again
  before you edit by hand.
- It goes by a file's identity, size and times, and not by its bytes. So a `touch` counts as an
  edit, and so does a `chmod` that leaves the mode as it was.
- An edit that keeps the size can be missed if it comes within a tick of the disk's clock of the one
  before (2 s on FAT), is made through a memory mapping, or puts the time back along with a `chmod`.
- A file that's made and removed again between two looks isn't noticed. Nor is an editor that has a
  file open, and saves over the job's changes later.

**Saving**
- An ordinary user's save takes over another user's file, and may drop its group's rights.
- A saved file loses its set-group-id bit, and its other hard links keep the old records.
- A file that can't be removed leaves its job half saved, and later runs are refused until that's
  mended. A stray file in `.restart/ready` in the data folder has them refused too.
- A stop by a signal sometimes prints a harmless line about a file that "can't be replaced in one
  step".

## What's proved, and what's only tested
The proofs hold for every job, whatever codes its steps end with. They go by what the deck declares,
as it was read, and trust the disk to do what it's asked. None of them is about a crash, or about
the bytes in a file. `stet prove --thorough` checks the proofs, and `stet test --thorough --scripts`
runs the tests.

### Restarts
These are proved:
- However often a job is restarted, no step is run that reads or extends a temporary file as it was
  written before the latest restart's step.
- A restart goes back to exactly the chosen step.
- It goes back no further than it has to. For each step that it passes over, it names a lost file
  and a step that could really run and need it, and is right about whether that one is sure to run.
  The one exception is the cautious rule, which is only used past 1,000 mixes.
- In one run, a job is restarted no more often than its limit. A failed step only gives it up for
  lack of restarts once they're all used.
- A job is only saved once each step is recorded with a code that it accepts, or has been skipped as
  the recorded codes call for.

These are only tested:
- The recorded codes are the commands' own.
- What an undone step left in its folder is removed.

### Records and saving
These are proved:
- Before its command runs, a step gets a fresh copy of each file that it extends, as the steps before
  it left the file, or an empty one if there's none. It never comes from a step that was undone.
- So if commands only add to what they're given, a restart repeats no record. The file has each
  earlier step's records once, unless it has been replaced or deleted since, and none from a step
  that was undone. That leaves out whatever it held before the job started, as on a rerun.
- A step gets a copy of each other file that it takes in, unless that's missing.
- A run saves a job at most once, from its steps' final files, and only after all of those are on
  the disk. Saving replaces and removes whole files, so repeating it can't add to one.
- A job's files are watched from before its first step. It's only saved if a last look at them, once
  its changes are ready to save, has found no change from outside.

This is checked on every step:
- A file that the step extends still begins with its old records, each one whole.

These are only tested:
- The other files that a step takes in are those that it reads, and with a command, the permanent
  ones that it deletes.
- A missing final newline is supplied.
- A save puts every file in place, with the right bytes and permissions.
- A kill, a power cut or a disk failure adds no record twice, and leaves each job saved in full or
  not at all.
- A look finds the changes from outside.
- A leftover command changes no later try or run.

### Sharing files
These are proved:
- The scheduler never has two jobs running if one declares that it changes a permanent file and the
  other declares that it uses it, nor more jobs than it has initiators.
- A job waits for an earlier one just while that one hasn't ended and they share a permanent file,
  unless both only read it. After that, it's held just if such a job didn't finish, unless both only
  extend the files at issue. Otherwise it starts, unless every initiator is busy.
- The job and the file that the scheduler gives as the reason are a real cause.
- A job that reads a permanent file only starts once each earlier job that changes it has finished.
- If nothing is running, the first job that's left isn't told to wait.
- A job runs its commands and uses its files only after the scheduler has started it, and before it
  tells the scheduler that it has ended. It counts as finished there just when it has been saved.

These are only tested:
- The scheduler is given the deck's jobs and the `--initiators` limit, and is told which jobs
  finished in an earlier run.
- A waiting job is woken.
- A step's processes end with it, and its time limit is kept while another job's files are slow.

### Starting a run
These are proved:
- No job starts until the run has locked the data folder, and has taken up each save that a killed
  run left unfinished.
- After that it looks for a reason to refuse the run. If it finds one, it starts no job and exits
  with 2.
- Unless it's being rerun, a job is only started if no record is found that it has finished on this
  night.

These are only tested:
- The deck is read rightly, including which names are temporary and what each comparison means.
- The lock keeps a second run out.
- The reasons to refuse a run are found.
- The record that a job has finished is written, and is found again.

### Restarts by hand
These are proved, given the kept steps as they were read back and the files that were found to have
changed:
- A step is granted just when [the three rules](#restarting-a-job-by-hand) allow it, and the kept
  codes are ones that the job could have had. `--restart JOB` takes the latest such step.
- A step is only called unsafe if a lost file could really be needed, or by the cautious rule.
- A restart by hand never builds on an edited or stale step. No step that then runs reads or extends
  a temporary file as a kept step wrote it.
- A rejected job runs no step. After a right choice no kept step runs again, even if the job fails
  and is restarted, and the job ends with the kept codes and skips as they were.

These are only tested:
- The option is read rightly, and the files that have changed are found.
- Kept work is saved, restored and removed.
- Each kept record is saved once, and no other job's is lost.

### Reruns
These are proved:
- The jobs that may be rerun are just those that `--rerun` names, and `--restart` names none of them.
- A rerun begins at its first step and keeps no work.
- No step of a rerun takes in a permanent file that its job writes, unless an earlier step of that
  rerun has created or deleted it.
- A rerun uses no permanent file that a later finished job writes.
- If a reason is found to refuse a rerun, no job starts, and the run exits with 2.

These are only tested:
- The jobs that have finished are found, and so are the files that a step takes in.
- The refusals are just those of [the two rules](#rerunning-a-finished-job), including a later job's
  deletions, and the error names the right job and file.
- A named job isn't skipped.
- A rerun is saved in full or not at all, and its job still counts as finished.

### The log, and how the tests work
The final log is only tested. Most tests of the whole program are in src/end_to_end, and run it on a
simulated machine.
- **Nights are drawn at random,** and compared with the slow models in src/models. The files have to
  match, and so does the log, line by line. Each minute before a job starts has to have a true
  reason, and the commands are watched to run just when the log says. Each command that fails or is
  killed goes on writing.
- **Those nights are run four times,** with mends, hand edits, reruns, and right and wrong choices of
  restart step. Some are rerun with nothing corrected, which has to leave their files as they were.
  They're also stopped, killed and cut off from power.
- **Fixed decks** meet disk failures as well as power cuts, and a restart by hand and a rerun are
  killed before each file operation. Others try time limits, signals and commands that misbehave.
- **The scripts in test/** run the built program with a real shell. One kills the helper process.
