# Restart From the Right Step

Runs a class's overnight batch jobs side by side. After a failure it works out how far back the job
must go to recreate the files it needs, undoes the output from there on, and tries again. The final
log explains every wait, skip and restart choice.

    stet build
    tmp/main examples/class.deck data

That runs the jobs in a *deck* on the files in the folder `data`. Part of its log is:

    0:00:01.0  POST FAILS: it ended with code 12, and the highest it accepts is 0
                 the temporary file TEMP.PAY is lost
                 can't restart at POST: it needs TEMP.PAY from RATE, which is gone
                 can't restart at RATE: it needs TEMP.SORTED from SORT, which is gone
    0:00:01.0  RESTART 1 of 2 is at SORT, the latest step from which no lost file is needed
                 undo POST
                   take back an addition of 2 records to LEDGER

A job finishes once a night. After mending a job, or after a crash, give the same command again to
run just the jobs that are left. For the next night, add `--night 2`. `--initiators N` sets how many
jobs may run at once, which is otherwise 32.

It exits with 0 if every job has finished, 1 if some haven't, 2 if it couldn't start, and 3 if it
couldn't save a job's changes or print the log.

## The deck
Each line is one statement. Indentation is free, and a line that begins with `#` is a comment. Names
are in capitals. A file is temporary if its name begins with `TEMP.`, and otherwise permanent.

| Statement | Meaning |
|-|-|
| `job NAME` | Begins a job. |
| `restarts N` | How often the job may be restarted. The default is 2. |
| `step NAME` | Begins a step of that job. The rest describe the step. |
| `reads FILE…` | It needs these files. |
| `creates FILE…` | It writes these afresh, in place of any that exist. |
| `extends FILE…` | It adds records to these, with `>>`. One that's missing starts empty. |
| `deletes FILE…` | These are deleted when it has ended well. |
| `skip if STEP > N` | Skips it by an earlier step's result code. There are also `=`, `!=`, `<`, `<=` and `>=`. If there are several of these lines, any one is enough. |
| `accepts N` | The highest result code that isn't a failure. The default is 0. |
| `time 90s` | It fails if it runs for longer. The default is no limit. |
| `run COMMAND` | A shell line, whose exit code is the result code. `$ATTEMPT` is 1, and goes up with each restart. A step with no command ends with code 0. |

A command runs in a folder that has only copies of the files that its step declares. **That isn't a
sandbox.** Commands have your rights, so run only decks that you trust. What they do outside that
folder isn't undone or kept apart from other jobs.

## What happens
- **A failure loses all of the job's temporary files.** The job restarts at the latest step from
  which no remaining step could need one of them. So a permanent file works as a checkpoint. A skip
  that depends on a step that will be run again is taken to go either way.
- **Jobs that share a permanent file take turns** in the deck's order, unless both only read it.
- **Permanent files change only when a job finishes.** One that's given up leaves them as they
  were. Later jobs that would have waited for it are held, unless both only extend the shared files.

## What's proved, and what's tested
Proved, for every job and every history of result codes:
- From the chosen restart step on, whatever codes the steps end with, no step that runs reads or
  extends a temporary file as it was written before that step.
- Each later step, up to the one that failed, is ruled out by a lost file that some step may need.
- A restart goes back to exactly the chosen step, and is only made while the job's count of restarts
  is below its limit.
- The scheduler never has two jobs running if one declares that it changes a permanent file and the
  other declares that it uses it. That a job only runs when the scheduler says so is only tested.

Only tested:
- **Appended records are never in a file twice,** and a job's changes are saved in full or not at
  all. Generated nights are compared with a model in which no step fails, and a night is simulated
  with kills, power cuts and disk failures.
- Reading the deck, the meaning of each comparison, holds, time limits, signals and the log's words.

Checked on every step: a file that it extends still begins with its old records.
