// pagewalk [FILE]
//
// Walks a two-level guest page table for each address that's typed, and explains the result.
import cli
import io
import sockets
import user
import ./commands
import ./input
import ./keeping { Keeper, Keeping }
import ./messages
import ./session { Session }
import ./table_text

// The program itself only writes the file that keeps its table.
claim never uses files except [files.read, user.any_editor, Keeper.save, Keeper.discard]

// Explains how a two-level page table translates each address that you type, or why it faults.
data Options {
  file: cli.File?,  // the table to start from, in place of the sample; it's never changed
}

Options is cli.Cli { file as "FILE" }

// A file is decoded as what an editor saves is, so a copy of a table that worked can be read.
fn starting_text(file: cli.File?) -> Text {
  if file is some(named) { io.read(named.path()).utf8_lossy() } else { table_text.sample }
}

fn run(options: Options) -> u8 {
  text = starting_text(options.file)
  if not Terminal.is_terminal(:input) { return run_piped(text) }

  keeping = Keeping.in_file(Keeper(text))
  var session = Session(text, keeping)

  // The top of input.stet says how this keeps Ctrl-C from ending the run.
  sockets.receive_signals([:int], interrupts => {
    run_at_terminal(edit session, interrupts, opens_editor: options.file is none)
  })
}

fn run_piped(take text: Text) -> u8 {
  var session = Session(text, :this_run_only)
  if session.mistake() is some(mistake) { fail mistake }
  input.run_piped_lines(edit session)
  if session.has_complained or session.has_undecided_answer { 1 } else { 0 }
}

fn run_at_terminal(
  edit session: Session,
  interrupts: sockets.SignalQueue,
  opens_editor: Bool,
) -> u8 {
  proved require session.keeping.first_text() == session.text

  // However the prompt ends, a text that has changed is handed over, and one that hasn't isn't.
  claim if session.text == old session.text {
    Keeper.hand_over never called
  } else {
    Keeper.hand_over(text: session.text) called
  }

  session.point_out_any_mistake()
  if opens_editor { session.edit_table() }
  Console.print(commands.help)
  exit_code: u8 = {
    input.run_prompt(edit session, interrupts)
    0
  } catch e {
    report("{e}")
  }

  if session.finish() { exit_code } else { 1 }
}

fn report(problem: Str) -> u8 {
  messages.print_problem(problem)
  2
}

fn main() -> u8 {
  options = cli.read<Options>(messages.program_name) catch e { return cli.report(e) }
  run(options) catch e { report("{e}") }
}
