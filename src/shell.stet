// Runs a step's command.
import exec
import ./jobs { Code }

// The log keeps this much of the end of what a command prints.
const max_printed_bytes = 8192

pub type Exit = code(Code) | abend(reason: Text)

// `printed` is the end of its output and errors, and `omitted_bytes` is the size of the rest.
pub data Run { exit: Exit, printed: List<u8>, omitted_bytes: Int }

pub fn run(command: Str, folder: Path, attempt: Int, time_limit: Duration) -> Run {
  options = exec.Start {
    folder: folder.any_links(),
    error: :same_as_output,
    settings: [exec.any_env("ATTEMPT", "{attempt}")],
    // Nothing that the command starts may go on writing after the step has ended.
    group: :tree(0s),
  }

  program = exec.any_shell("/bin/sh", command)
  var printed = List<u8>(), omitted_bytes = 0
  exit = {
    result = exec.run_streaming(program, options, time_limit, on_output: chunk => {
      printed.extend(chunk)
      excess = max(printed.size - max_printed_bytes, 0)
      printed.remove_range(0, excess)
      omitted_bytes += excess
    })

    exit_of(result.status)
  } catch e {
    Exit.abend(describe(e.reason, time_limit))
  }

  Run { exit, printed, omitted_bytes }
}

fn exit_of(status: exec.ExitStatus) -> Exit {
  match status {
    :exited(code) => :code(Code.of(code) else panic("an exit code is one byte"))
    :killed(signal) => :abend("it was killed by signal {signal}")
    else => panic("a command that ran to its end has exited or been killed")
  }
}

fn describe(cause: exec.FailureCause, time_limit: Duration) -> Text {
  match cause {
    :timed_out => "it ran past its time limit of {time_limit}"
    // A run only fails with an exit code if the command's other processes had to be killed.
    :output_incomplete | :exited(_) => "it left a process running"
    :killed(signal) => "it was killed by signal {signal}"
    else => "its command couldn't run: {cause}"
  }
}
