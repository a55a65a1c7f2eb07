// One job's part of the final log.
import printf

pub type JobLog { night_began: MonotonicTime, pub readonly text: Text = "" }

pub fn JobLog.new(night_began: MonotonicTime) -> JobLog { JobLog { night_began } }

// Adds a line, after the time since the run began.
pub fn JobLog.note(edit self, line: Str) {
  @text.add("  {timestamp(Clock.monotonic() - @night_began)}  {line}\n")
}

// Adds a line that belongs to the one above. It may hold anything that a command made up.
pub fn JobLog.detail(edit self, line: Str) {
  one_line = line.replace("\n", " ").replace("\t", " ")
  @text.add("               {printf.replace_control_chars(one_line)}\n")
}

fn timestamp(elapsed: Duration) -> Text {
  seconds = elapsed.seconds()
  tenths = elapsed.ms() / 100 % 10
  "{seconds / 3600}:{(seconds / 60 % 60).zero_pad(2)}:{(seconds % 60).zero_pad(2)}.{tenths}"
}

expect timestamp(0s) == "0:00:00.0"
expect timestamp(11h + 2m + 3450ms) == "11:02:03.4"
