# Notes

## Open questions about the spec
There are none.

## Rules that must always hold
These hold within the limits that README.md lists.

1. No restart begins at a step whose temporary inputs are gone, or leads to such a step. One by hand
   never builds on an edited or stale step either: a wrong choice runs no step, and a right one runs
   none before the chosen step.
2. An automatic restart goes back no further than it has to, unless the skips tell apart more than
   1,000 mixes of the codes still to come, and the log says so. In one run, a job is restarted no
   more often than its limit.
3. No record is doubled or lost. Extending a file keeps each old record whole, whichever job wrote
   it, and adds each new or kept one once, even if a step is repeated or the run is killed. By what
   the deck declares, a rerun never builds on its job's earlier output, or replaces what a later
   finished job wrote.
4. A job that changes a file never runs alongside another job using that file.
5. A job's changes to permanent files are saved in full or not at all, even in a rerun or through a
   kill.
6. A job that has finished on a night only runs again on that night if `--rerun` names it, and still
   counts as finished whatever comes of that.
7. The final log explains every wait, skip and restart choice.
8. A refused run starts no job.
9. Kept work outlasts a rejection, a stop and a kill, and is as private as a step's folder.
10. A command left over from an earlier try or run never changes a later one's files.

## Other rules that a user would notice
**The deck**
- A name is a capital followed by up to 43 capitals, digits, dots, underscores or hyphens.
- It's a mistake to read a temporary file that no earlier step writes, or to both create and extend
  a file in one step.
- A test of a step that was skipped is false.

**Steps and their files**
- A step that reads a missing file gives its job up at once, since a restart wouldn't make the file.
  So does a file that can't be copied, or a link or a folder in a file's place. Deleting a missing
  file is harmless.
- A step also fails if it's killed, leaves a process running, overwrites a file that it extends or
  removes a file that it writes.
- A step that extends a file finds the supplied newline already in its copy. So if its addition
  begins with a newline, that's an empty record. An addition's own last record is saved as the step
  wrote it.
- A step that both reads and creates a file gets its old records, and may rewrite them. A command
  also gets the old records of a permanent file that its step both creates and deletes.
- Changes to a file that a step only reads are dropped. So are files that it doesn't declare, which
  the log names.
- A saved file gets the old one's owner and permissions, as far as README.md's limits allow. So a
  step's `chmod` of an existing file is dropped without a word. A new file gets the permissions that
  its step left, less the umask.
- A job looks for changes from outside when a step ends: at that step's files, or at all of them if
  it failed. So a step that fails after such a change isn't reported or restarted. A file counts if
  a kept step has changed it, or one that can't be skipped will. A `chmod` or `chown` isn't an edit
  if it changes the file's mode, owner or group.
- Only the user who runs a night can look into its steps' folders, or clear them after a kill. If a
  leftover command keeps making files in its folder, a later run removes that.

**Restarts and kept work**
- The choice of restart step goes by what the deck declares. So a step with no command is taken to
  end with any code that it accepts, and a way of going on doesn't end at a file that never existed.
- A restart also takes back the deletions of the steps that it repeats.
- Work is kept by night and name. Each time, it replaces what the job had kept on that night, even
  if it has fewer steps or none. A job that's given up for a reason that keeps no work, such as a
  change from outside, still has its older work.
- The step that's named when a job is given up is the latest safe one. Whether a step before it is
  stale is only judged at the restart.
- A restart is always at a step. So if the failed step was the last, and is taken out of the deck,
  the step before it is run again. `--restart JOB` just runs a job that has no steps.
- Kept work that can't be read, such as another user's, gives up a job that's named by `--restart`,
  unless it's to restart at its first step.

**Finished jobs and reruns**
- Finished jobs are remembered by night and name, in `.restart` in the data folder. A job's
  statements are compared word for word and in order, so even `accepts 0` makes it different. The
  spaces between words only count in a command. A job that an earlier version recorded counts as
  unchanged.
- In judging a rerun, two `skip if` lines are the same just if they have the same step, comparison
  and number. So `> 0` isn't `>= 1`.
- If several later jobs have changed a rerun's files, the refusal names the first in the deck.

**The whole run**
- A mistake in `--restart` or `--rerun` is found before the data folder is opened, whether or not
  its job has finished.
- A job holds all of its files from start to end, even those of steps that turn out to be skipped.
- Each run gives a job a fresh count of restarts.
- Ctrl-C, SIGTERM and SIGHUP stop the jobs and print the log. A run that's killed prints none.
- The log has the last 8 KiB of what each command prints.
