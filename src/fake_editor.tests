// Stands in for the user's editor on a simulated machine, where it runs as a process of its own.
import io
import server/scenarios { main_host }

// What happens in one run of the editor, in this order.
pub data Visit {
  saves: Text? = none,
  removes_file: Bool = false,
  fills_disk: Bool = false,
  exit_code: u8 = 0,
}

// A test plans each visit with `answer_next`. An editor that's opened without one fails the test.
pub port Writer {
  visit(opened: Text, has_keyboard: Bool, has_screen: Bool) -> Visit
}

pub fn plan(visit: Visit) { Writer.visit.answer_next(visit) }

// The text that the editor was opened on, for each visit so far.
pub fn opened() -> List<Text> { Writer.visit.calls.map(call => copy call.args.opened) }

pub fn always_had_terminal() -> Bool {
  Writer.visit.calls.all(call => call.args.has_keyboard and call.args.has_screen)
}

// The paths of the drafts and tables that are left on the machine.
pub fn temporary_files() -> List<Text> {
  main_host().edit_disk(disk => disk.files.keys().filter(path => path.starts_with("/tmp/")))
}

pub fn run() -> u8 {
  // std/user starts a shell, and names the file in this variable.
  file = Env.get("APP_FILE") else panic("the editor wasn't given a file")
  visit_file("{file}") catch e { panic("the editor couldn't use its file: {e}") }
}

fn visit_file(file: Path) -> u8 {
  visit =
    Writer.visit(io.read_text(file), Terminal.is_terminal(:input), Terminal.is_terminal(:output))
  if visit.saves is some(text) { io.save(file, text) }
  if visit.removes_file { io.remove(file) }
  if visit.fills_disk {
    main_host().edit_disk(disk => { disk.fullness = :full })
  }

  visit.exit_code
}
