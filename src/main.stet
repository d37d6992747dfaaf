// pagewalk [FILE]
//
// Walks a two-level guest page table for each address that's typed, and explains the result.
import cli
import io
import sockets
import user
import ./commands
import ./input
import ./session { Session }
import ./table_text

// The program itself changes no file but the editor's temporary one, so it never changes FILE.
claim never uses files except [files.read, user.any_editor]

// Explains how a two-level page table translates each address that you type, or why it faults.
data Options {
  file: cli.File?,  // the table to start from, in place of the sample; it's never changed
}

Options is cli.Cli { file as "FILE" }

// A file is decoded as what an editor saves is, so a copy of a table that worked can be read.
fn starting_text(file: cli.File?) -> Text {
  if file is some(named) { io.read(named.path()).utf8_lossy() } else { table_text.sample }
}

fn run(options: Options) -> u8 {
  var session = Session(starting_text(options.file))
  if not Terminal.is_terminal(:input) {
    input.run_piped_lines(edit session)
    return if session.has_complained { 1 } else { 0 }
  }

  // The table is only in memory, so Ctrl-C mustn't end the run.
  sockets.receive_signals([:int], interrupts => {
    if options.file is none { session.edit_table() }
    Console.print(commands.help)
    input.run_prompt(edit session, interrupts)
  })

  0
}

fn main() -> u8 {
  options = cli.read<Options>("pagewalk") catch e { return cli.report(e) }
  run(options) catch e {
    io.print_error("pagewalk: {e}")
    2
  }
}
