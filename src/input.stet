// Feeds a session its lines, from a prompt with history or from plain standard input.
//
// Ctrl-C mustn't end a run at a terminal. So main catches its signal for all of such a run, which
// then only waits in the queue `interrupts`.
// - The plain prompt reads that queue, since the signal is how it learns that a line was dropped.
// - The full prompt never reads it. While a line is being edited Ctrl-C is just a key, and at any
//   other time there's no line to drop.
// - terminal.prompt would take the signal away from the queue, and end the program for one that
//   came just before or after the editing. SignalsButCtrlC keeps it from doing so.
import io
import screen_io
import sockets
import tasks
import terminal
import unix
import user
import extra/prompt
import ./commands
import ./session { Session }

const prompt_label = "walk> "

// Runs each line that `next_line` gives, until it gives none or the line is quit.
fn run_lines<E>(edit session: Session, next_line: fn() -> Text? fails E) fails E {
  claim session.keeping.first_text() == (old session.keeping).first_text()

  while next_line() is some(line) {
    if session.run_line(line) is :quit { return }
  }
}

fn read_line(edit reader: io.Reader) -> Text? { (try reader.read_line()).utf8_lossy() }

// Returns none for a line that will be refused.
fn command_in(line: Str) -> commands.Command? {
  some(commands.parse(line)) catch _ { none }
}

pub fn run_prompt(edit session: Session, interrupts: sockets.SignalQueue) {
  claim session.keeping.first_text() == (old session.keeping).first_text()

  run_full_prompt(edit session) catch terminal.NoTerminal(_) {
    var reader = io.stdin()
    run_lines(edit session, () => ask_plainly(edit reader, interrupts))
  }
}

fn run_full_prompt(edit session: Session) {
  var line_editor = prompt.Input.new(prompt_label, []), waiting = Deque<Text>()
  run_lines(edit session, () => {
    while waiting.is_empty() {
      // A paste may have several lines.
      typed = try ask_with_history(edit line_editor)
      for line in typed.lines() { waiting.push_back(line) }
    }

    waiting.pop_front()
  })
}

// Returns none at the end of the input.
fn ask_with_history(edit line_editor: prompt.Input) -> Text? {
  loop {
    answer = with Signals = SignalsButCtrlC {} {
      terminal.prompt(screen => with screen_io.ScreenIo = screen { line_editor.read() })
    }

    match answer {
      :text(typed) => {
        // Leaving these out of the history lets Up recall the last address after an edit.
        if command_in(typed) is some(:edit_table | :help) { line_editor.pop_history() }
        return typed
      }
      :interrupted => {}
      :eof => return none
    }
  }
}

type SignalsButCtrlC {}

SignalsButCtrlC is Signals {
  forward open_queue, release, received, exit_with_signal

  fn catch(self, these: [unix.SignalKind], mutes: Bool, ms: Int) -> Signals.catch {
    Signals.catch(these.filter(signal => signal != :int), mutes, ms)
  }
}

// Reads a line as the terminal itself edits it. Returns none at the end of the input.
fn ask_plainly(edit reader: io.Reader, interrupts: sockets.SignalQueue) -> Text? {
  loop {
    io.write_stdout(prompt_label)
    return tasks.cancel_when(
      () => read_line(edit reader),
      () => { _ = interrupts.next() },
    ) catch io.Error { reason: :canceled, .. } {
      reader.skip(reader.buffered().size)  // Ctrl-D may have passed on the start of the line.
      io.write_stdout("\n")
      continue
    }
  }
}

// An editor inherits standard input, and would take the lines after "edit" for its keys. So the
// terminal becomes standard input, if there is one.
pub fn run_piped_lines(edit session: Session) {
  // No editor starts while there's anything for it to take from the pipe.
  claim before user.any_editor(_, _, _) {
    terminal.take_over_input returned _ or io.Reader.read_line returned none
  }

  piped = terminal.take_over_input() catch _ {
    // There's no terminal, or the input is something like a folder, which reading will report.
    run_lines_without_terminal(edit session)
    return
  }

  with Stdin = piped {
    var reader = io.stdin()
    run_lines(edit session, () => read_line(edit reader))
  }
}

// Here the editor has to share standard input, so it only starts once all of that has been read.
fn run_lines_without_terminal(edit session: Session) {
  var reader = io.stdin(), waiting = Deque<Text>(), is_all_read = false
  run_lines(edit session, () => {
    if is_all_read { return waiting.pop_front() }

    line = try read_line(edit reader)
    if command_in(line) is some(:edit_table) {
      while read_line(edit reader) is some(later) { waiting.push_back(later) }
      is_all_read = true
    }

    line
  })
}
