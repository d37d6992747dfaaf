// Runs the real main through any order of edits and walks, beside a model of rules 6 to 10.
import server/scenarios { HostProcess, read_file, set_disk_fault, start_command, wait }
import ./fake_editor { Visit, temporary_files }
import ./main as program

// Each text that's written has its own number, so an answer shows which one it came from.
data Version { number: Int, has_mistake: Bool }

fn Version.page(self) -> Text { "0x{@number.hex(5)}" }

// The entries come before the mistake, so a walk could be answered from the part that was read.
fn Version.text(self) -> Text {
  "# Version {@number}, é\r\ndirectory\n\t0x0 PWU 0x1 \ntable 0x1\n0x0 pwu {@page()}\n"
    + "\n".repeat(@number)
    + if @has_mistake { "0x1 PWX 0x2" } else { "" }
}

// What one typed line prints.
data Reply { stdout: Text = "", stderr: Text = "" }

fn complaint(message: Str) -> Reply { Reply { stderr: "pagewalk: {message}\n" } }

// Returns the complaint about its mistake if it has one, and otherwise the answer.
fn Version.reply(self, answer: Str) -> Reply {
  if not @has_mistake { return Reply { stdout: "{answer}\n" } }
  complaint("line {6 + @number}: {table_text.Problem.bad_bits.message}; type edit to fix the table")
}

fn Version.walk_reply(self) -> Reply {
  @reply("""
    kernel read of 0x00000123: directory index 0x000, table index 0x000, offset 0x123
      directory[0x000]      present, writable, user, table frame 0x00001
      table 0x00001[0x000]  present, writable, user, page frame {@page()}
    physical address {@page()}123
    """)
}

fn Version.load_reply(self) -> Reply {
  @reply("Loaded 1 directory entry and 1 page table, for this run only.")
}

fn Version.unchanged_reply(self) -> Reply {
  notice = "The table is unchanged. If your editor is still open, make it wait, as in: "
    + `EDITOR="code --wait"`
  Reply { stdout: "{notice}\n", stderr: @reply("").stderr }
}

type Action =
  | walk
  | mistype
  | save_table
  | save_mistake
  | save_first_table
  | save_again
  | save_nothing
  | fail_at_once
  | fail_after_table
  | fail_after_mistake
  | remove_file
  | edit_with_full_disk

// One line to enter, what the editor then does if it opens, and what should be printed.
data Step { line: Text, visit: Visit? = none, has_full_disk: Bool = false, reply: Reply }

const first_version = Version { number: 0, has_mistake: false }
const draft_words = "; what you saved is in "
const file_error = "pagewalk: couldn't edit the table: "

// What a run should do. `opened` has the text that each editor is opened on.
type Model {
  saved: Version = first_version,
  last_number: Int = 0,
  steps: List<Step> = [],
  opened: List<Text> = [],
  drafts: List<Text> = [],
}

fn Model.new(actions: [Action]) -> Model {
  var model = Model {}
  for action in actions { model.act(action) }
  model
}

// Whatever came before, the editor opens on the text that was last saved, byte for byte.
fn Model.open_editor(edit self, visit: Visit, reply: Reply) {
  @opened.push(@saved.text())
  @steps.push(Step { line: "edit", visit, reply })
}

fn Model.new_version(edit self, has_mistake: Bool) -> Version {
  @last_number += 1
  Version { number: @last_number, has_mistake }
}

fn Model.save(edit self, version: Version) {
  reply = if version == @saved { version.unchanged_reply() } else { version.load_reply() }
  @open_editor(Visit { saves: version.text() }, reply)
  @saved = version
}

fn Model.act(edit self, action: Action) {
  unchanged = "the editor exited with code 3, so the table is unchanged"
  refusal = Reply { stderr: "{file_error}REASON\n" }
  match action {
    :walk => @steps.push(Step { line: "0x123", reply: @saved.walk_reply() })
    :mistype => {
      @steps.push(Step { line: "0x12g", reply: complaint(commands.Problem.bad_address.message) })
    }
    :save_table | :save_mistake => @save(@new_version(has_mistake: action == :save_mistake))
    :save_first_table => @save(first_version)
    :save_again => @save(@saved)
    :save_nothing => @open_editor(Visit {}, @saved.unchanged_reply())
    :fail_at_once => @open_editor(Visit { exit_code: 3 }, complaint(unchanged))
    :fail_after_table | :fail_after_mistake => {
      draft = @new_version(has_mistake: action == :fail_after_mistake).text()
      reply = complaint("{unchanged}{draft_words}DRAFT")
      @open_editor(Visit { saves: draft, exit_code: 3 }, reply)
      @drafts.push(draft)
    }
    :remove_file => @open_editor(Visit { removes_file: true }, refusal)
    :edit_with_full_disk => @steps.push(Step { line: "edit", has_full_disk: true, reply: refusal })
  }
}

// The model can't know the name of a temporary file, so it has a word in its place.
fn without_file_names(stderr: Str) -> Text {
  lines = stderr.split('\n').map(line => {
    if line.starts_with(file_error) { return "{file_error}REASON" }
    (start, draft) = line.cut_text(draft_words)
    if draft is none { "{line}" } else { "{start}{draft_words}DRAFT" }
  })

  lines.join("\n")
}

// Types each line at the prompt, once the one before it has been answered.
fn Model.check_each_step(self, tool: HostProcess) {
  wait(1s)
  for step in @steps {
    (stdout_size, stderr_size) = (tool.stdout().size, tool.stderr().size)
    if step.visit is some(visit) { fake_editor.plan(visit) }
    if step.has_full_disk { set_disk_fault(:full) }
    tool.type_text("{step.line}\n")
    wait(1s)
    if step.has_full_disk { set_disk_fault(:ok) }
    expect tool.stdout()[stdout_size..] == step.reply.stdout + "walk> "
    expect without_file_names(tool.stderr()[stderr_size..]) == step.reply.stderr
  }
}

// The starting file is untouched, and each draft outlasts the later edits and the run.
fn Model.check_files(self, stderr: Str) {
  expect fake_editor.opened() == @opened
  expect read_file("mine") == first_version.text()
  paths = stderr.lines().filter_map(line => line.cut_text(draft_words).1)
  expect paths.map(path => read_file(path)) == @drafts.map(draft => some(copy draft))
}

fn expect_replies(tool: HostProcess, steps: [Step]) {
  expect tool.stdout() == steps.map(step => copy step.reply.stdout).join("")
  expect without_file_names(tool.stderr()) == steps.map(step => copy step.reply.stderr).join("")
}

type BatchSize = Int where 1 <= it <= 30

// The lines arrive in batches, a second apart, with no terminal. Edits wait for the last batch,
// so the disk can't be filled for just one of them, and that's left to the runs at a terminal.
fn check_piped_run(actions: [Action], batch_size: BatchSize) {
  model = Model(actions.filter(action => action != :edit_with_full_disk))
  first_edit = model.steps.find_where(step => step.line == "edit") else model.steps.size
  for step in model.steps {
    if step.visit is some(visit) { fake_editor.plan(visit) }
  }

  tool = start_command("mine")
  var sent = 0
  for batch in model.steps.chunks(batch_size) {
    tool.type_text(batch.map(step => "{step.line}\n").join(""))
    wait(1s)
    sent += batch.size
    if sent <= first_edit { expect_replies(tool, model.steps[..sent]) }
  }

  // A real editor would share the pipe, though the simulated one doesn't.
  expect fake_editor.opened().is_empty()

  tool.close_input()
  exit_code = tool.wait_for_exit(10s)
  expect_replies(tool, model.steps)
  expect exit_code == if model.steps.any(step => not step.reply.stderr.is_empty()) { 1 } else { 0 }
  model.check_files(tool.stderr())
  expect temporary_files().size == model.drafts.size
}

type Ending = quit | exit | end_of_input

// However the run is left, the user still has the text that was last saved.
fn check_terminal_run(actions: [Action], ending: Ending, has_full_disk: Bool) {
  model = Model(actions)
  tool = start_command("mine", has_piped_output: true, has_terminal: true)
  model.check_each_step(tool)

  stderr_size = tool.stderr().size
  if has_full_disk { set_disk_fault(:full, optional: true) }
  if ending is :end_of_input { tool.close_input() } else { tool.type_text("{ending.name}\n") }
  exit_code = tool.wait_for_exit(1s)
  last_words = tool.stderr()[stderr_size..]
  kept = temporary_files().filter(path => not tool.stderr().contains("{draft_words}{path}"))
  text = model.saved.text()
  if model.saved == first_version {
    expect exit_code == 0 and last_words == "" and kept.is_empty()
  } else if has_full_disk {
    (reason, rest) = last_words.cut('\n')
    expect exit_code == 1 and reason.contains("the disk is full") and kept.is_empty()
    expect rest == if text.ends_with("\n") { text } else { text + "\n" }
  } else {
    expect exit_code == 0 and kept.map(path => read_file(path)) == [some(text)]
    expect last_words == "Your table is in {kept[0]}. Give that as FILE to go on with it.\n"
  }

  model.check_files(tool.stderr())
}

fn with_editor(scene: fn()) {
  scenarios.run(
    program.main,
    autostart: false,
    settings: ["EDITOR=fake", "TERM=dumb"],
    files: [("mine", first_version.text())],
    other_programs: _ => fake_editor.run(),
    scene,
  )
}

test "after any two actions, the last text that was saved is walked and reopened" with scenarios {
  (first, second) = (each(Action.all), each(Action.all))
  actions: List<Action> = [first, :walk, second, :walk, :save_nothing]
  is_piped = each(false, true)
  with_editor(() => if is_piped {
    check_piped_run(actions, batch_size: 1)
  } else {
    check_terminal_run(actions, :quit, has_full_disk: false)
  })
}

type Actions = List<Action> where it.size <= 24

test "any order of edits and walks agrees with the model, and no editor opens on an open pipe" (
  actions: Actions,
  batch_size: BatchSize,
) with scenarios {
  with_editor(() => check_piped_run(actions + [:walk, :save_nothing], batch_size))
}

test "at a terminal, no way of leaving loses the last text that was saved" (
  actions: Actions,
  ending: Ending,
  has_full_disk: Bool,
) with scenarios {
  with_editor(() => check_terminal_run(actions + [:walk, :save_nothing], ending, has_full_disk))
}

test "a piped edit on a full disk is refused, and the table stays as it was" with scenarios {
  with_editor(() => {
    tool = start_command("mine")
    set_disk_fault(:full)
    tool.type_text("edit\n0x123\n")
    tool.close_input()
    expect tool.wait_for_exit(1s) == 1
    expect_replies(tool, Model([:edit_with_full_disk, :walk]).steps)
  })
}
