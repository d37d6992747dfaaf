// pagewalk [FILE]
//
// Walks a two-level guest page table for each address that's typed, and explains the result.
import cli
import io
import ./session { Session }
import ./table_text

// Explains how a two-level page table translates each address that you type, or why it faults.
data Options {
  file: cli.File?,  // the table to start from, in place of the sample; it's never changed
}

Options is cli.Cli { file as "FILE" }

fn starting_text(file: cli.File?) -> Text {
  if file is some(named) { io.read_text(named.path()) } else { table_text.sample }
}

fn run_lines(edit session: Session) {
  var input = io.stdin()
  while input.read_line() is some(line) {
    if session.run_line(line.utf8_lossy()) is :quit { return }
  }
}

fn run(options: Options) -> u8 {
  var session = Session(starting_text(options.file))
  run_lines(edit session)
  if session.has_complained { 1 } else { 0 }
}

fn main() -> u8 {
  options = cli.read<Options>("pagewalk") catch e { return cli.report(e) }
  run(options) catch e {
    io.print_error("pagewalk: {e}")
    2
  }
}
