// Feeds a session its lines, from a prompt with history or from plain standard input.
import io
import screen_io
import terminal
import extra/prompt
import ./commands
import ./session { Session }

const prompt_label = "walk> "

pub fn run_prompt(edit session: Session) {
  var line_editor = prompt.Input.new(prompt_label, [])
  loop {
    answer = terminal.prompt(screen => with screen_io.ScreenIo = screen {
      line_editor.read()
    }) catch terminal.NoTerminal(_) {
      run_plain_lines(edit session, prompt_label)
      return
    }

    match answer {
      :text(typed) => {
        // Leaving these out of the history lets Up recall the last address after an edit.
        if is_edit_or_help(typed) { line_editor.pop_history() }

        // A paste may have several lines.
        for line in typed.lines() {
          if session.run_line(line) is :quit { return }
        }
      }
      :interrupted => {}
      :eof => return
    }
  }
}

fn is_edit_or_help(typed: Str) -> Bool {
  command = commands.parse(typed) catch _ { return false }
  command is :edit_table | :help
}

// An editor inherits standard input, and would take the lines after "edit" for its keys. So the
// terminal becomes standard input, if there is one.
pub fn run_piped_lines(edit session: Session) {
  piped = terminal.take_over_input() catch _ {
    // There's no terminal, or the input is something like a folder, which reading will report.
    run_plain_lines(edit session, label: "")
    return
  }

  with Stdin = piped { run_plain_lines(edit session, label: "") }
}

// Prints the label before it reads each line.
fn run_plain_lines(edit session: Session, label: Str) {
  var reader = io.stdin()
  loop {
    if not label.is_empty() { io.write_stdout(label) }
    line = reader.read_line() else return
    if session.run_line(line.utf8_lossy()) is :quit { return }
  }
}
