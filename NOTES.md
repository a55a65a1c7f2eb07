# Notes

## Open questions about the spec
SPEC.md is a short brief. These are the choices that its owner is likeliest to want changed.

- **What does a step do?** It runs a real shell command on real files. The brief could also mean
  pretend programs.
- **When are temporary files gone?** All of a job's are lost when it fails, as on a mainframe, and
  not only those that a step has deleted.
- **Which result codes are failures?** All but 0, unless the step says that it accepts more.
- **What's left of a job that's given up?** Nothing, so that submitting it again can't add its
  records twice. A real mainframe would keep what its good steps wrote.
- **Do later jobs run after one is given up?** Not those that share a file with it which either of
  them changes, since they'd see stale data or spoil its rerun. But if both only extend the file,
  the later one goes ahead, so that one trainee's mistake doesn't stop the whole class.

## Rules that must always hold
1. A restart never begins at a step whose temporary inputs are gone, nor at one that leads to such
   a step.
2. A restart goes back no further than it has to, and a job is restarted no more often than its
   limit.
3. Repeating a step never leaves its appended records in a file twice, even if the command is
   killed and run again.
4. A job that changes a file never runs alongside another job using that file.
5. A job's changes to permanent files are kept in full or not at all.
6. The final log explains every wait, skip and restart choice.
