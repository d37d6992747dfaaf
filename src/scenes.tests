// Runs the real main on a simulated machine, for the tests of whole runs.
import extra/tui
import server/scenarios {
  CommandResult, HostProcess, becomes_true, run_command, start_command, write_file,
}
import ./fake_editor { temporary_files }
import ./main as program
import ./table_text

// The machine has each of these three texts in a file of the same name.
pub const mine = "directory\n0x0 PWU 0x1\ntable 0x1\n0x0 PWU 0xabcde\n"
pub const broken = "directory\n0x0 PWX 0x1\n"
pub const pasted = """
  cr3 0x00100018
  0000000000100080: 0x00101067 0x00102025 0x00000000 0x00103007
  0000000000100c00: 0x000001e3 0x004011e1 0x008020e3
  0x100ffc: 0x00100063 0x55555067
  0000000000101120: 0x12340025 0x12341067 0x123420a5 0x0005a3e0

  """

pub fn with_tool(settings: [Str] = [], scene: fn()) {
  scenarios.run(
    program.main,
    autostart: false,
    settings: settings,
    files: [("mine", mine), ("broken", broken), ("pasted", pasted)],
    other_programs: _ => fake_editor.run(),
    scene,
  )
}

// An xterm gets the full prompt, and a dumb terminal the plain one.
pub fn with_editor(term: Str = "xterm", scene: fn()) {
  with_tool(["EDITOR=fake", "TERM={term}"], scene)
}

// Returns the sample, with these bits in place of its entry 0x04a's P-U.
pub fn sample_with(bits: Str) -> Text { table_text.sample.replace("0x04a  P-U", "0x04a  {bits}") }

// What the program says.

pub const loaded_sample = "Loaded 4 directory entries and 4 page tables."

pub const unchanged =
  `The table is unchanged. If your editor is still open, make it wait, as in: EDITOR="code --wait"`

// This is the sample's answer to "w user 0x0804a123".
pub const spec_example = """
  user write of 0x0804a123: directory index 0x020, table index 0x04a, offset 0x123
    directory[0x020]      present, writable, user, table frame 0x00101
    table 0x00101[0x04a]  present, read-only, user, page frame 0x12342
  page fault at 0x0804a123, page table level: write denied (W is clear)

  """

pub fn kept_line(path: Str) -> Text {
  "Your table is in {path}. Give that as FILE to go on with it."
}

// Piped runs.

pub fn run_on(text: Str, input: Str) -> CommandResult {
  write_file("guest", text)
  run_command("guest", input: input)
}

// Returns what's printed for these lines, none of which may get a complaint. With "" for the file,
// they're answered from the sample.
pub fn output_of(file: Str, input: Str, exit_code: u8 = 0) -> Text {
  run = run_command(file, input: input)
  expect run.exit_code == exit_code and run.stderr == ""
  run.stdout.trim_suffix("\n")
}

// Runs at a terminal.

pub const up = "\u{1b}[A"
pub const ctrl_c = "\u{3}"
pub const ctrl_d = "\u{4}"

pub fn screen(tool: HostProcess) -> Text {
  var pane = tui.Pane.new(160, 60, 0)
  _ = pane.push(tool.terminal_output().bytes)
  pane.frame(0).text().trim()
}

// Types the keys, and waits for the screen to end with the text.
pub fn press(tool: HostProcess, keys: Str, expected: Str) {
  tool.type_text(keys)
  expect becomes_true(1s, () => screen(tool).ends_with(expected))
}

pub fn start_at_terminal(arguments: Str) -> HostProcess {
  tool = start_command(arguments, has_terminal: true)
  press(tool, "", "walk>")
  tool
}

// Types the keys that end the run, and returns the file that it says the table is in.
pub fn leave_and_keep(tool: HostProcess, keys: Str) -> Text {
  tool.type_text(keys)
  expect tool.wait_for_exit(1s) == 0
  [path] = temporary_files() else panic("there isn't exactly one temporary file")
  expect tool.terminal_output().trim().ends_with(kept_line(path))
  copy path
}
