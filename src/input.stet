// Feeds a session its lines, from a prompt with history or from plain standard input.
import io
import screen_io
import sockets
import tasks
import terminal
import unix
import user
import extra/prompt
import ./commands
import ./session { Session }

const prompt_label = "walk> "

pub fn run_prompt(edit session: Session, interrupts: sockets.SignalQueue) {
  claim session.keeping.first_text() == (old session.keeping).first_text()

  var line_editor = prompt.Input.new(prompt_label, [])
  loop {
    answer = ask(edit line_editor) catch terminal.NoTerminal(_) {
      run_plain_prompt(edit session, interrupts)
      return
    }

    match answer {
      :text(typed) => {
        // Leaving these out of the history lets Up recall the last address after an edit.
        if is_edit_or_help(typed) { line_editor.pop_history() }

        // A paste may have several lines.
        for line in typed.lines() {
          if session.run_line(line) is :quit { return }
        }
      }
      :interrupted => {}
      :eof => return
    }
  }
}

// Ctrl-C is a key while the line is being edited, but a signal just before and after, and
// terminal.prompt would end the program for that.
fn ask(edit line_editor: prompt.Input) -> prompt.LineResult {
  with Signals = SignalsButCtrlC {} {
    terminal.prompt(screen => with screen_io.ScreenIo = screen { line_editor.read() })
  }
}

// Code that asks to catch Ctrl-C gets only its other signals, so that one stays with main's queue.
type SignalsButCtrlC {}

SignalsButCtrlC is Signals {
  forward open_queue, release, received, exit_with_signal

  fn catch(self, these: [unix.SignalKind], mutes: Bool, ms: Int) -> Signals.catch {
    Signals.catch(these.filter(signal => signal != :int), mutes, ms)
  }
}

fn is_edit_or_help(typed: Str) -> Bool {
  command = commands.parse(typed) catch _ { return false }
  command is :edit_table | :help
}

// Reads lines as the terminal itself edits them. At Ctrl-C it drops the line, and sends a signal.
fn run_plain_prompt(edit session: Session, interrupts: sockets.SignalQueue) {
  var reader = io.stdin()
  loop {
    io.write_stdout(prompt_label)
    typed = tasks.cancel_when(
      () => reader.read_line(),
      () => { _ = interrupts.next() },
    ) catch io.Error { reason: :canceled, .. } {
      reader.skip(reader.buffered().size)  // Ctrl-D may have passed on the start of the line.
      io.write_stdout("\n")
      continue
    }

    line = typed else return
    if session.run_line(line.utf8_lossy()) is :quit { return }
  }
}

// An editor inherits standard input, and would take the lines after "edit" for its keys. So the
// terminal becomes standard input, if there is one.
pub fn run_piped_lines(edit session: Session) {
  // No editor starts while there's anything for it to take from the pipe.
  claim before user.any_editor(_, _, _) {
    terminal.take_over_input returned _ or io.Reader.read_line returned none
  }

  piped = terminal.take_over_input() catch _ {
    // There's no terminal, or the input is something like a folder, which reading will report.
    run_lines_without_terminal(edit session)
    return
  }

  with Stdin = piped { run_stdin_lines(edit session) }
}

fn run_stdin_lines(edit session: Session) {
  var reader = io.stdin()
  while reader.read_line() is some(line) {
    if session.run_line(line.utf8_lossy()) is :quit { return }
  }
}

// Here the editor has to share standard input, so it only starts once all of that has been read.
fn run_lines_without_terminal(edit session: Session) {
  var reader = io.stdin(), waiting = List<Text>()
  while reader.read_line() is some(bytes) {
    line = bytes.utf8_lossy()
    if not waiting.is_empty() or is_edit(line) {
      waiting.push(line)
    } else if session.run_line(line) is :quit {
      return
    }
  }

  for line in waiting {
    if session.run_line(line) is :quit { return }
  }
}

fn is_edit(line: Str) -> Bool {
  (commands.parse(line) is :edit_table) catch _ { false }
}
