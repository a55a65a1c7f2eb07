# Restart From the Right Step

Runs a class's overnight batch jobs side by side. After a failure it works out how far back the job
must go to recreate the files it needs, undoes the output from there on, and tries again. The final
log explains every wait, skip and restart choice.

    stet build
    tmp/main examples/class.deck data

That runs the jobs in a *deck* on the files in the folder `data`. Part of its log is:

    0:00:01.0  POST FAILS: it ended with code 12, and the highest it accepts is 0
                 the temporary file TEMP.PAY is lost
                 can't restart at POST: it needs TEMP.PAY from RATE, which is gone
                 can't restart at RATE: it needs TEMP.SORTED from SORT, which is gone
    0:00:01.0  RESTART 1 of 2 is at SORT, the latest step from which no lost file is needed
                 undo POST
                   take back an addition of 2 records to LEDGER

A job finishes once a night. After mending a job, or after a crash, give the same command again to
run just the jobs that are left, each from its first step or [from one that you
choose](#restarting-a-job-by-hand). `--rerun JOB` [runs a finished job
again](#rerunning-a-finished-job). For the next night, add `--night 2`. `--initiators N` sets how
many jobs may run at once, which is otherwise 32.

A run is refused, and starts no job, for the first of these reasons that holds. It still completes
what a killed run was saving, and counts that job as finished.
- A job has finished on a later night in that data folder.
- The deck has a job whose name has finished on that night with other statements. Comments, blank
  lines, indentation and the job's place in the deck don't count.
- `--rerun` names a job that [isn't safe to run again](#rerunning-a-finished-job).

It exits with 0 if every job has finished, 1 if some haven't, 2 if it was refused or couldn't
start, and 3 if it couldn't save a job's changes or print the log.

## Restarting a job by hand
**A failure.** The job PAY has three steps, and a typo in the last. It's given up, and AUDIT is
held.

    cp examples/typo.deck tmp/pay.deck
    tmp/main tmp/pay.deck tmp/pay

    0:00:00.0  the job is given up: it's allowed 0 restarts, and has none left
                 its permanent files are as they were before it started
                 it keeps 2 steps from before POST
                 the temporary file TEMP.SORTED is lost
                 can't restart at POST: it needs TEMP.SORTED from SORT, which is gone
                 the latest safe step is SORT, so use --restart PAY:SORT once it's mended

**A wrong choice.** Change `cta` to `cat` in the copy, and try the step that failed. No step runs,
and the job ends as `rejected`. It counts as unfinished, so AUDIT is held again.

    tmp/main tmp/pay.deck tmp/pay --restart PAY:POST

    0:00:00.0  the job is rejected: POST is a wrong choice of restart step
                 can't restart at POST: it needs TEMP.SORTED from SORT, which is gone
                 the latest step that's allowed is SORT, so use --restart PAY:SORT

**A right choice.** EDIT isn't run again. Its changes are saved along with those of SORT and POST.

    tmp/main tmp/pay.deck tmp/pay --restart PAY:SORT

    0:00:00.0  RESTART by hand is at SORT, the latest step that's allowed
                 keep EDIT, which ended with code 0
                   keep a new HOURS of 2 records
                   keep an addition of 1 record to TRAIL
                 take back the kept step SORT

`--restart PAY` takes the latest step that's allowed, and the log says why it went no later. Give
the option once for each job. A job or step that isn't in the deck, or a job that's named twice,
refuses the run. A job that has finished that night is still skipped. Skips go by the kept codes,
`$ATTEMPT` begins at 1, and the job has a fresh count of restarts.

The choice is judged when the job's turn comes, by the deck as it is then. The first step is always
allowed. Another is allowed just when all of these hold:
1. Every step before it was kept on this night, in the same place and with the same statements. The
   other steps, and `restarts`, may be edited freely.
2. None of those steps is *stale*. One that ran is stale if a permanent file that it reads, creates
   or deletes has been edited, made or removed since the given-up job started, by hand or by another
   job. Noticing that has the limits that are given below.
3. It's safe, by the same rule as after a failure, with the kept codes. A step before a safe one may
   itself be unsafe.

A file that the kept steps only extend may have changed. Their records go after whatever it holds.

Work is kept when a job is given up because a step failed with no restarts left, or reads a missing
file. It's in `.restart/kept` in the data folder, and only the user who ran the job can read it. It
outlasts a rejection, a stop and a kill. It's removed when its job finishes, when newer work
replaces it, or once any job finishes on a later night.

## Rerunning a finished job
A job can finish well on a wrong input. Correct the input, and name each job that's to run again.

    tmp/main night.deck data --rerun ROSTER --rerun PRINT

    0:00:00.0  the job is being rerun: it had already finished on night 1

It begins at its first step, on the files as they are when its turn comes, with `$ATTEMPT` at 1. It
waits, is held and is restarted like any other job. Finished jobs that aren't named are still
skipped, even if they read what it writes. A named job that hasn't finished on this night just runs.
A job that isn't in the deck, is named twice or is also named by `--restart` refuses the run. So does
a finished job that has been edited, named or not.

A rerun that doesn't finish counts as unfinished in that run, and holds later jobs. It saves nothing
and keeps no work. Its earlier finish still stands, so a later run without the option skips it.

**A rerun that could double or lose records refuses the run.** That's so if `--rerun` names a job
that has finished on this night, and either of these holds:
1. **It builds on its own output.** It creates or extends a permanent file, and one of its steps
   takes that file in: reads it, extends it, or has a command and deletes it. That step doesn't
   count if an earlier step creates or deletes the file, and has no `skip if` that this step lacks.
2. **A later job has changed its files.** A job after it in the deck has finished on this night, and
   creates, extends or deletes a permanent file that it uses. That doesn't count if the later job
   only deletes the file (reading it or not), and is named by `--rerun` too.

The error gives the first such job in the deck, and the first of those reasons.

    restart: --rerun: POST can't be rerun, since it would build on its own output in DAILY
    restart: --rerun: OPEN can't be rerun, since the later job ENTER has changed LEDGER

A file can't show what a command did with its records, so that goes by what the deck declares, even
if a file is empty or nothing was added. So some harmless reruns are refused, such as OPEN together
with ENTER. And these can still double or lose records:
- A copy that's made by hand, or by a command outside its folder. A hand edit to a file that the
  rerun creates is replaced, too.
- A job that has been moved, renamed or taken out of the deck since it finished, or one that's added
  ahead of the rerun job and uses its output.
- A file that the job deleted the first time. Put it back first, since a command whose step doesn't
  also read it goes on without it.
- A later job that was to delete a file again, but whose rerun doesn't finish. The file then stays.

## The deck
Each line is one statement. Indentation is free, and a line that begins with `#` is a comment. Names
are in capitals. A file is temporary if its name begins with `TEMP.`, and otherwise permanent.

| Statement | Meaning |
|-|-|
| `job NAME` | Begins a job. |
| `restarts N` | How often the job may be restarted. The default is 2. |
| `step NAME` | Begins a step of that job. The rest describe the step. |
| `reads FILE…` | It needs these files. |
| `creates FILE…` | It writes these afresh, in place of any that exist. |
| `extends FILE…` | It adds records to these, with `>>`. One that's missing starts empty. If a file's last record has no newline, one is supplied before the addition, and the log says so. A step that adds nothing leaves the bytes as they were. |
| `deletes FILE…` | These are deleted when it has ended well. Its command gets a copy of each permanent one that exists, and may remove that copy. To get a temporary one, it needs `reads` too. |
| `skip if STEP > N` | Skips it by an earlier step's result code. There are also `=`, `!=`, `<`, `<=` and `>=`. If there are several of these lines, any one is enough. |
| `accepts N` | The highest result code that isn't a failure. The default is 0. |
| `time 90s` | It fails if it runs for longer. The default is no limit. |
| `run COMMAND` | A shell line, whose exit code is the result code. `$ATTEMPT` is 1, and goes up with each restart. A step with no command ends with code 0. |

A record is a line. To add to a file that isn't lines, declare it in both `reads` and `creates`.

A command runs in a folder that has only copies of the files that its step declares. **That isn't a
sandbox.** Commands have your rights, so run only decks that you trust. What they do outside that
folder isn't undone or kept apart from other jobs.

A step's processes end with it, unless the helper process `stet-exec` is killed. Then they may live
on, but each try of a step has a folder with a path of its own, so what they write there is never
used.

## What happens
- **A failure loses all of the job's temporary files.** The job restarts at the latest step from
  which no way of going on runs a step that needs one of them. So a permanent file works as a
  checkpoint. In a way of going on, each step that runs ends with a code from 0 to its `accepts`,
  and the skips follow from those codes and the kept ones.
- **Up to 1,000 mixes of the codes still to come are tried,** and mixes that skip the same steps
  count as one. Past that, a *cautious rule* takes each skip that tests a step still to run to go
  either way. That's safe, but may go back further than needed. The log says when it's used.
- **Jobs that share a permanent file take turns** in the deck's order, unless both only read it.
- **Permanent files change only when a job finishes.** One that's given up leaves them as they
  were. Later jobs that would have waited for it are held, unless both only extend the shared files.
- **A job doesn't save over a change from outside.** If a file that it would replace or delete has
  been edited, made or removed since it started, it's given up, and the log names the file.

Noticing such a change has limits, since other programs aren't locked out:
- The last look is just before the job's changes are saved. A change after that is lost, and so is
  one **between a kill in mid-save and the next run,** which completes the save. Run the night again
  before you edit by hand.
- It goes by a file's identity, size and times, and not by its bytes. So a `touch` counts as an
  edit. An edit that keeps the size can be missed if it comes within a tick of the disk's clock of
  the one before (2 s on FAT), is made through a memory mapping, or puts the time back along with a
  `chmod`.
- A file that's made and removed again between two looks isn't noticed. Nor is an editor that has a
  file open, and saves over the job's changes later.

## What's proved, and what's tested
The proofs hold for every job, whatever codes its steps end with. They go by what the deck declares,
as it was read, and trust the disk to do what it's asked. None of them is about a crash, or about
the bytes in a file.

**Restarts.** Proved:
- However often a job is restarted, and whatever codes its steps end with, no step is run that reads
  or extends a temporary file as it was written before the latest restart's step.
- A restart goes back to exactly the chosen step. In one run, a job is restarted no more often than
  its limit, and a failed step only gives it up for lack of restarts once they're all used.
- It goes back no further than it has to. For each step that it passes over, it names a lost file
  and a step that could really run and need it, and is right about whether that one is sure to run.
  The one exception is the cautious rule, which is only used past 1,000 mixes.
- A job is only saved once each step is recorded with a code that it accepts, or has been skipped as
  the recorded codes call for. That those are the commands' own codes is only tested.

**Restarts by hand.** Proved, given the kept steps as they were read back and the files that were
found to have changed:
- A step is granted just when [the three rules](#restarting-a-job-by-hand) allow it, and the kept
  codes are ones that the job could have had. `--restart JOB` takes the latest such step. A step is
  only called unsafe if a lost file could really be needed, or by the cautious rule.
- So a restart by hand never builds on an edited or stale step. No step that then runs reads or
  extends a temporary file as a kept step wrote it.
- A rejected job runs no step. After a right choice no kept step runs again, even if the job fails
  and is restarted, and the job ends with the kept codes and skips as they were.

Reading the option, finding which files have changed, and saving, restoring and removing kept work
are only tested. So is that each kept record is saved once and no other job's is lost. Drawn nights
are run four times, with mends, hand edits and right and wrong choices, against a model. A fixed
restart is killed before each file operation, and meets power cuts and disk failures.

**Reruns.** Proved:
- The jobs that may be rerun are just those that `--rerun` names, and `--restart` names none of them.
- A rerun begins at its first step and keeps no work.
- No step of a rerun takes in a permanent file that its job writes, unless an earlier step of that
  rerun has created or deleted it. Nor does a rerun use a permanent file that a later finished job
  writes. Finding which jobs have finished is only tested, and so is which files a step takes in.
- If a reason is found to refuse a rerun, no job starts, and the run exits with 2.

It's only tested that the refusals are just those of [the two rules](#rerunning-a-finished-job),
including a later job's deletions, and that the error names the right job and file. Drawn nights are
compared with a model of those rules. They're also rerun with nothing corrected, which has to leave
their files as they were.

It's only tested, too, that a named job isn't skipped, that a rerun is saved in full or not at all,
and that its job still counts as finished. A fixed rerun is killed before each file operation, and
meets power cuts and disk failures.

**Appended records.** Proved:
- Before its command runs, a step gets a fresh copy of each file that it extends, as the steps before
  it left the file, or an empty one if there's none. It never comes from a step that was undone.
  Supplying its final newline after that is only tested.
- So if commands only add to what they're given, a restart repeats no record. The file has each
  earlier step's records once, unless it has been replaced or deleted since, and none from a step
  that was undone. That leaves out whatever it held before the job started, as on a rerun.
- A step gets a copy of each other file that it takes in, unless that's missing. It's only tested
  that those are the files that it reads, and with a command, the permanent ones that it deletes.
- Unless it's being rerun, a job is only started if no record is found that it has finished on this
  night. Writing that record, and finding it, are only tested.
- A run saves a job at most once, from its steps' final files, and only after all of those are on
  the disk. Saving replaces and removes whole files, so repeating it can't add to one.
- No job starts until the run has locked the data folder, and has taken up each save that a killed
  run left unfinished. That the lock then keeps a second run out is only tested.
- After that it looks for a reason to refuse the run. If it finds one, it starts no job and exits
  with 2. Finding the reasons is only tested.

That a save puts every file in place, with the right bytes, is only tested. So is that a kill, a
power cut or a disk failure adds no record twice, and leaves each job saved in full or not at all.

**Sharing files.** Proved:
- The scheduler never has two jobs running if one declares that it changes a permanent file and the
  other declares that it uses it, nor more jobs than it has initiators.
- A job waits for an earlier one just while that one hasn't ended and they share a permanent file,
  unless both only read it. After that, it's held just if such a job didn't finish, unless both only
  extend the files at issue. Otherwise it starts, unless every initiator is busy. The job and the
  file that the scheduler gives as the reason are a real cause.
- So a job that reads a permanent file only starts once each earlier job that changes it has
  finished. And if nothing is running, the first job that's left isn't told to wait.
- A job runs its commands and uses its files only after the scheduler has started it, and before it
  tells the scheduler that it has ended. It counts as finished there just when it has been saved.

It's only tested that the scheduler is given the deck's jobs and the `--initiators` limit, and is
told which jobs finished in an earlier run. So is that a waiting job is woken, and that a step's
processes end with it.

**Changes from outside.** It's proved that a job's files are watched from before its first step, and
that it's only saved if a last look at them, once its changes are ready to save, has found nothing.
What a look finds is only tested.

**Only tested:**
- **The final log.** Drawn nights, which use up restarts and give repeated steps other codes, are
  compared with a model line by line. Each minute before a job starts has to have a true reason, and
  the commands are watched to run just when the log says. The lines about time limits, signals and
  commands that misbehave are tested on fixed decks.
- **The files after a night,** against that model and one in which no step fails. Drawn nights are
  also stopped, killed and cut off from power, and a fixed one meets disk failures too.
- **That a leftover command changes no later try or run.** In the drawn nights, each command that
  fails or is killed goes on writing. A script also kills the real helper process.
- Files' permissions, and that a step's time limit is kept while another job's files are slow.
- Reading the deck, which names are temporary, the meaning of each comparison, and removing what an
  undone step left in its folder.

**Checked on every step:** a file that it extends still begins with its old records, each one whole.
