# Notes

## Open questions about the spec
**Should a job that's added ahead of a finished one count against its rerun?** Say that B makes
MASTER from COPY and CARDS, and has finished. A new job before it copies MASTER to COPY. Then
`--rerun B` posts its cards twice, though neither reason for a refusal holds. That's allowed, since
a job that's added ahead is also how an input gets corrected. README.md lists it as a limit.

## Rules that must always hold
1. A restart never begins at a step whose temporary inputs are gone, nor at one that leads to such
   a step.
2. An automatic restart goes back no further than it has to, unless the skips tell apart more than
   1,000 mixes of the codes still to come, and the log says so. In one run, a job is restarted no
   more often than its limit.
3. Repeating a step never leaves its appended records in a file twice, even if the command is
   killed and run again, or its job is rerun, within the limits that README.md gives for reruns.
4. A job that changes a file never runs alongside another job using that file.
5. A job's changes to permanent files are kept in full or not at all.
6. The final log explains every wait, skip and restart choice.
7. Extending a file keeps each old record whole, and adds each new one once.
8. A refused run starts no job.
9. A restart by hand never builds on an edited or stale step, or leads to a step whose temporary
   inputs are gone. A wrong choice runs no step, and a right one runs none before the chosen step.
10. Each kept record is saved once, and no other job's record is lost, even through a kill.
11. Kept work outlasts a rejection, a stop and a kill, and is as private as a step's folder.
12. A job that has finished on a night only runs again on that night if `--rerun` names it.
13. A rerun is saved in full or not at all, and the job still counts as finished afterwards, even
    through a kill.
14. A command left over from an earlier try or run never changes a later one's files.
15. By what the deck declares, a rerun never builds on its job's earlier output, or replaces what a
    later finished job wrote.

## Other rules that a user would notice
- A step runs a real shell command on real files. Every result code but 0 is a failure, unless the
  step accepts more.
- A name is a capital followed by up to 43 capitals, digits, dots, underscores or hyphens.
- A deck with a mistake runs no job. It's a mistake to read a temporary file that no earlier step
  writes, or to both create and extend a file in one step.
- A test of a step that was skipped is false.
- The choice of restart step goes by what the deck declares. So a step with no command is taken to
  end with any code that it accepts, and a way of going on doesn't end at a file that never existed.
- A step that reads a missing file gives its job up at once, since a restart wouldn't make the file.
  So does a file that can't be copied, or a link or a folder in a file's place. Deleting a missing
  file is harmless.
- A step also fails if it's killed, leaves a process running, overwrites a file that it extends or
  removes a file that it writes.
- A step that extends a file finds the supplied newline already in its copy. So if its addition
  begins with a newline, that's an empty record. An addition's own last record is saved as the step
  wrote it.
- A step that both reads and creates a file gets its old records, and may rewrite them. A command
  also gets the old records of a permanent file that its step both creates and deletes.
- Changes to a file that a step only reads are dropped. So are files that it doesn't declare, which
  the log names.
- An existing file keeps its own permissions, so a step's `chmod` of it is dropped without a word. A
  new file gets those that its step left, less the umask.
- A job looks for changes from outside when a step ends: at that step's files, or at all of them if
  it failed. So a step that fails after such a change isn't reported or restarted. A file counts if
  a kept step has changed it, or one that can't be skipped will. A `chmod` or `chown` isn't a
  change.
- Only the user who runs a night can look into its steps' folders, or clear them after a kill.
- A leftover command isn't looked for, waited for or killed. If it keeps making files in its folder,
  a later run removes that.
- A restart also takes back the deletions of the steps that it repeats.
- A job holds all of its files from start to end, even those of steps that turn out to be skipped.
- Work is kept by night and name. So a job that's given up or finishes on one night leaves alone
  what it has kept on a later one, and giving up leaves alone what it has kept on an earlier one.
- Each time that a job's work is kept, it replaces what was kept before, even if it has fewer steps
  or none. A job that's given up for any other reason, such as a change from outside, keeps nothing
  new, and its older work stays.
- The step that's named when a job is given up is the latest safe one. Whether a step before it is
  stale is only judged at the restart.
- A restart is always at a step. So if the failed step was the last, and is taken out of the deck,
  the step before it is run again. `--restart JOB` just runs a job that has no steps.
- Kept work that can't be read, such as another user's, gives up a job that's named by `--restart`,
  unless it's to restart at its first step.
- A mistake in `--restart` or `--rerun` is found before the data folder is opened, whether or not
  its job has finished.
- In judging a rerun, two `skip if` lines are the same just if they have the same step, comparison
  and number. So `> 0` isn't `>= 1`.
- If several later jobs have changed a rerun's files, the refusal names the first in the deck.
- A rerun that's held or stopped is unfinished in that run, like one that's given up.
- A job that follows a held job is held by the same rule as if that one had been given up.
- A job that was given up, stopped or killed begins at its first step in the next run, unless
  `--restart` names it or it had finished before. Either way it has a fresh count of restarts.
- Ctrl-C, SIGTERM and SIGHUP stop the jobs and print the log. A run that's killed prints none.
- Finished jobs are remembered by night and name, in `.restart` in the data folder. A job's
  statements are compared word for word and in order, so even `accepts 0` makes it different. The
  spaces between words only count in a command. A job that an earlier version recorded counts as
  unchanged.
- A second run on the same data folder is refused.
- A job waits for as long as a step with no time limit runs.
- The log has the last 8 KiB of what each command prints.
