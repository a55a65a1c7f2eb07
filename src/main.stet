// restart DECK
import cli
import io
import system
import ./deck

// Checks a deck of batch jobs.
data Options {
  deck: cli.File,  // the file that declares the jobs
}

Options is cli.Cli { deck as "DECK" }

fn report_error(exit_code: u8, message: Str) -> u8 {
  io.report(exit_code, "restart: {system.unquoted_line(message)}")
}

fn main() -> u8 {
  options = cli.read<Options>("restart") catch e { return cli.report(e) }
  text = io.read_text(options.deck.path()) catch e { return report_error(2, "{e}") }
  jobs = deck.parse(text) catch e {
    return report_error(2, "line {e.line_number} of the deck: {e.problem}")
  }

  Console.print("The deck has {jobs.size.with_noun("job", "jobs")}.")
  0
}
