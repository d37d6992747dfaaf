// Opens a table's text in the user's editor.
import exec
import io
import terminal
import user

// A problem is worded for the user, and leaves the table as it was.
pub type Edit = saved(Text) | problem(Text)

pub fn open(text: Str) -> Edit {
  edited = run_on_terminal(text) catch e { return :problem("couldn't edit the table: {e}") }
  match take edited {
    :saved(new_text) => :saved(new_text)
    :no_editor => :problem("to edit the table, set VISUAL or EDITOR, as in: EDITOR=vi pagewalk")
    :failed(status) => :problem(failure(status))
    :draft_left(draft, status) => :problem("{failure(status)}; what you saved is in {draft}")
  }
}

// The editor draws on the terminal, if there is one, even when the answers go to a file or a pipe.
fn run_on_terminal(text: Str) -> user.EditResult {
  terminal.take_over_output(
    () => user.any_editor(text, io.temp_folder(), ".txt")
  ) catch terminal.NoTerminal(_) {
    user.any_editor(text, io.temp_folder(), ".txt")
  }
}

fn failure(status: exec.ExitStatus) -> Text {
  "the editor {how_it_ended(status)}, so the table is unchanged"
}

fn how_it_ended(status: exec.ExitStatus) -> Text {
  match status {
    :exited(code) => "exited with code {code}"
    :killed(signal) => "was killed by signal {signal}"
    :not_runnable | :failed(_) => "couldn't be started"
    :timed_out | :needs_terminal | :too_large | :canceled => "was stopped"
  }
}
