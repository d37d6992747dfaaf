// Runs the real main through any order of edits and walks, beside a model of rules 3 to 6 and 9 in
// NOTES.md.
import server/scenarios {
  HostProcess, read_file, remove_file, set_disk_fault, start_command, wait, write_file,
}
import ./fake_editor { Visit, temporary_files }
import ./scenes { kept_line, with_editor }

// Each text that's written has its own number, so an answer shows which one it came from.
data Version { number: Int, has_mistake: Bool }

fn Version.page(self) -> Text { "0x{@number.hex(5)}" }

// The entries come before the mistake, so a walk could be answered from the part that was read.
fn Version.text(self) -> Text {
  "# Version {@number}, é\r\ndirectory\n\t0x0 PWU 0x1 \ntable 0x1\n0x0 pwu {@page()}\n"
    + "\n".repeat(@number)
    + if @has_mistake { "0x1 PWX 0x2" } else { "" }
}

// What one typed line prints.
data Reply { stdout: Text = "", stderr: Text = "" }

fn complaint(message: Str) -> Reply { Reply { stderr: "pagewalk: {message}\n" } }

// Returns the complaint about its mistake if it has one, and otherwise the answer.
fn Version.reply(self, answer: Str) -> Reply {
  if not @has_mistake { return Reply { stdout: "{answer}\n" } }
  complaint("line {6 + @number}: {table_text.Problem.bad_bits.message}; type edit to fix the table")
}

fn Version.walk_reply(self) -> Reply {
  @reply("""
    kernel read of 0x00000123: directory index 0x000, table index 0x000, offset 0x123
      directory[0x000]      present, writable, user, table frame 0x00001
      table 0x00001[0x000]  present, writable, user, page frame {@page()}
    physical address {@page()}123
    """)
}

fn Version.load_reply(self, is_piped: Bool) -> Reply {
  @reply(
    "Loaded 1 directory entry and 1 page table{if is_piped { ", for this run only" } else { "" }}."
  )
}

fn Version.unchanged_reply(self) -> Reply {
  Reply { stdout: "{scenes.unchanged}\n", stderr: @reply("").stderr }
}

type Action =
  | walk
  | mistype
  | save_table
  | save_mistake
  | save_first_table
  | save_again
  | save_nothing
  | fail_at_once
  | fail_after_table
  | fail_after_mistake
  | remove_file
  | edit_with_full_disk
  | save_and_fill_disk
  | delete_kept_file
  | take_kept_name

// What someone else does at the name that the run last gave for its table.
type Meddling = deletes_table | writes_other_file

// One line to enter, what the editor then does if it opens, and what should be printed.
data Step {
  line: Text,
  visit: Visit? = none,
  has_full_disk: Bool = false,
  meddling: Meddling? = none,
  reply: Reply,
  kept: Version? = none,  // what the run's file holds afterward
}

const first_version = Version { number: 0, has_mistake: false }
const draft_words = "; what you saved is in "
const file_error = "pagewalk: couldn't edit the table: "
const keep_error = "pagewalk: couldn't keep your table: "
const other_text = "This file isn't the run's."

fn kept_path(line: Str) -> Str? {
  (try line.strip_prefix("Your table is in ")).strip_suffix(". Give that as FILE to go on with it.")
}

// What a run should do. `opened` has the text that each editor is opened on.
type Model {
  is_piped: Bool,
  saved: Version = first_version,
  kept: Version? = none,
  last_number: Int = 0,
  steps: List<Step> = [],
  opened: List<Text> = [],
  drafts: List<Text> = [],
}

fn Model.new(actions: [Action], is_piped: Bool) -> Model {
  var model = Model { is_piped }
  for action in actions {
    model.act(action)
    model.steps[model.steps.size - 1].kept = model.kept
  }

  model
}

// Whatever came before, the editor opens on the text that was last saved, byte for byte.
fn Model.open_editor(edit self, visit: Visit, reply: Reply) {
  @opened.push(@saved.text())
  @steps.push(Step { line: "edit", visit, reply })
}

fn Model.new_version(edit self, has_mistake: Bool) -> Version {
  @last_number += 1
  Version { number: @last_number, has_mistake }
}

fn Model.save(edit self, version: Version, fills_disk: Bool = false) {
  var reply = if version == @saved {
    version.unchanged_reply()
  } else {
    version.load_reply(@is_piped)
  }

  if version != @saved and not @is_piped {
    if version == first_version {
      @kept = none
    } else if fills_disk {
      reply.stderr = "{keep_error}REASON\n{reply.stderr}"
    } else {
      @kept = version
      reply.stderr = "{kept_line("FILE")}\n{reply.stderr}"
    }
  }

  @open_editor(Visit { saves: version.text(), fills_disk }, reply)
  @saved = version
}

fn Model.act(edit self, action: Action) {
  unchanged = "the editor exited with code 3, so the table is unchanged"
  refusal = Reply { stderr: "{file_error}REASON\n" }
  match action {
    :walk => @steps.push(Step { line: "0x123", reply: @saved.walk_reply() })
    :mistype => {
      @steps.push(Step { line: "0x12g", reply: complaint(commands.Problem.bad_address.message) })
    }
    :save_table | :save_mistake => @save(@new_version(has_mistake: action == :save_mistake))
    :save_first_table => @save(first_version)
    :save_again => @save(@saved)
    :save_nothing => @open_editor(Visit {}, @saved.unchanged_reply())
    :fail_at_once => @open_editor(Visit { exit_code: 3 }, complaint(unchanged))
    :fail_after_table | :fail_after_mistake => {
      draft = @new_version(has_mistake: action == :fail_after_mistake).text()
      reply = complaint("{unchanged}{draft_words}DRAFT")
      @open_editor(Visit { saves: draft, exit_code: 3 }, reply)
      @drafts.push(draft)
    }
    :remove_file => @open_editor(Visit { removes_file: true }, refusal)
    :edit_with_full_disk => @steps.push(Step { line: "edit", has_full_disk: true, reply: refusal })
    :save_and_fill_disk => @save(@new_version(has_mistake: false), fills_disk: true)
    :delete_kept_file | :take_kept_name => {
      meddling: Meddling = if action == :delete_kept_file {
        :deletes_table
      } else {
        :writes_other_file
      }

      @steps.push(Step { line: "", meddling, reply: Reply {} })
      @kept = none
    }
  }
}

// The model can't know the name of a temporary file, so it has a word in its place.
fn without_file_names(stderr: Str) -> Text {
  lines = stderr.split('\n').map(line => {
    if line.starts_with(file_error) { return "{file_error}REASON" }
    if line.starts_with(keep_error) and line.contains("the disk is full") {
      return "{keep_error}REASON"
    }

    if kept_path(line) is not none { return kept_line("FILE") }
    (start, draft) = line.cut_text(draft_words)
    if draft is none { "{line}" } else { "{start}{draft_words}DRAFT" }
  })

  lines.join("\n")
}

fn kept_paths(tool: HostProcess) -> List<Text> {
  tool.stderr().lines().filter_map(line => kept_path(line)).map(path => "{path}")
}

// Beside the drafts, the run has at most one file, which is the one that it last named. It leaves
// others' files alone, and only changes its name for one of those.
fn expect_kept(tool: HostProcess, kept: Version?, others: Set<Text>) {
  named = kept_paths(tool)
  own = temporary_files()
    .filter(path => not others.has(path) and not tool.stderr().contains("{draft_words}{path}"))
  if kept is some(version) {
    expect own.size == 1 and own == named.last_items(1)
    expect read_file(own[0]) == version.text()
  } else {
    expect own.is_empty()
  }

  expect others.all(path => read_file(path) == other_text)
  expect Set.of(named).difference(others).size <= 1
}

// Types each line at the prompt, once the one before it has been answered. Returns the paths of the
// files that someone else wrote.
fn Model.check_each_step(self, tool: HostProcess) -> Set<Text> {
  var others = Set<Text>()
  wait(1s)
  for step in @steps {
    (stdout_size, stderr_size) = (tool.stdout().size, tool.stderr().size)
    if step.visit is some(visit) { fake_editor.plan(visit) }
    if step.has_full_disk { set_disk_fault(:full) }
    if step.meddling is some(meddling)
        and kept_paths(tool).last() is some(path)
        and not others.has(path) {
      match meddling {
        :deletes_table => remove_file(path)
        :writes_other_file => {
          write_file(path, other_text)
          others.add(path)
        }
      }
    }

    tool.type_text("{step.line}\n")
    wait(1s)
    set_disk_fault(:ok)
    expect_kept(tool, step.kept, others)
    expect tool.stdout()[stdout_size..] == step.reply.stdout + "walk> "
    expect without_file_names(tool.stderr()[stderr_size..]) == step.reply.stderr
  }

  others
}

// The starting file is untouched, and each draft outlasts the later edits and the run.
fn Model.check_files(self, stderr: Str) {
  expect fake_editor.opened() == @opened
  expect read_file("first") == first_version.text()
  paths = stderr.lines().filter_map(line => line.cut_text(draft_words).1)
  expect paths.map(path => read_file(path)) == @drafts.map(draft => some(copy draft))
}

fn expect_replies(tool: HostProcess, steps: [Step]) {
  expect tool.stdout() == steps.map(step => copy step.reply.stdout).join("")
  expect without_file_names(tool.stderr()) == steps.map(step => copy step.reply.stderr).join("")
}

fn start_on_first_version(has_terminal: Bool) -> HostProcess {
  write_file("first", first_version.text())
  start_command("first", has_piped_output: has_terminal, has_terminal: has_terminal)
}

type BatchSize = Int where 1 <= it <= 30

// The lines arrive in batches, a second apart, with no terminal. Edits wait for the last batch,
// so the disk can't be filled for just one of them, and that's left to the runs at a terminal.
fn check_piped_run(actions: [Action], batch_size: BatchSize) {
  model = Model(
    actions.filter(action => action is not :edit_with_full_disk | :save_and_fill_disk),
    is_piped: true,
  )
  first_edit = model.steps.find_where(step => step.line == "edit") else model.steps.size
  for step in model.steps {
    if step.visit is some(visit) { fake_editor.plan(visit) }
  }

  tool = start_on_first_version(has_terminal: false)
  var sent = 0
  for batch in model.steps.chunks(batch_size) {
    tool.type_text(batch.map(step => "{step.line}\n").join(""))
    wait(1s)
    sent += batch.size
    if sent <= first_edit { expect_replies(tool, model.steps[..sent]) }
  }

  // A real editor would share the pipe, though the simulated one doesn't.
  expect fake_editor.opened().is_empty()

  tool.close_input()
  exit_code = tool.wait_for_exit(10s)
  expect_replies(tool, model.steps)
  expect exit_code == if model.steps.any(step => not step.reply.stderr.is_empty()) { 1 } else { 0 }
  model.check_files(tool.stderr())
  expect temporary_files().size == model.drafts.size
}

type Ending = quit | exit | end_of_input | hangup | sigterm | sigkill | sigquit

// Returns true if the run gets to finish by itself.
fn end_run(tool: HostProcess, ending: Ending) -> Bool {
  match ending {
    :quit | :exit => tool.type_text("{ending.name}\n")
    :end_of_input => tool.close_input()
    :hangup => tool.signal(:hup)
    :sigterm => tool.signal(:term)
    :sigkill => tool.signal(:kill)
    :sigquit => tool.signal(:quit)
  }

  ending is :quit | :exit | :end_of_input
}

// However the run ends, the user still has the text that was last saved.
fn check_terminal_run(actions: [Action], ending: Ending, has_full_disk: Bool) {
  model = Model(actions, is_piped: false)
  tool = start_on_first_version(has_terminal: true)
  others = model.check_each_step(tool)

  stderr_size = tool.stderr().size
  if has_full_disk { set_disk_fault(:full, optional: true) }
  can_finish = end_run(tool, ending)
  exit_code = tool.wait_for_exit(1s)
  last_words = tool.stderr()[stderr_size..]
  text = model.saved.text()
  if not can_finish {
    expect exit_code is not none and last_words == ""
    expect_kept(tool, model.kept, others)
  } else if model.saved == first_version {
    expect exit_code == 0 and last_words == ""
    expect_kept(tool, none, others)
  } else if has_full_disk and model.kept != model.saved {
    (reason, rest) = last_words.cut('\n')
    expect exit_code == 1 and reason.contains("the disk is full")
    expect rest == if text.ends_with("\n") { text } else { text + "\n" }
    expect_kept(tool, model.kept, others)
  } else {
    expect exit_code == 0 and without_file_names(last_words) == "{kept_line("FILE")}\n"
    expect_kept(tool, model.saved, others)
  }

  model.check_files(tool.stderr())
}

test "after any two actions, the last text that was saved is walked and reopened" with scenarios {
  (first, second) = (each(Action.all), each(Action.all))
  actions: List<Action> = [first, :walk, second, :walk, :save_nothing]
  is_piped = each(false, true)
  with_editor("dumb", () => if is_piped {
    check_piped_run(actions, batch_size: 1)
  } else {
    check_terminal_run(actions, :quit, has_full_disk: false)
  })
}

test "whatever became of the kept file, the next edit or the end keeps the text" with scenarios {
  trouble: Action = each(:save_and_fill_disk, :delete_kept_file, :take_kept_name)
  next: Action = each(:walk, :save_mistake, :save_first_table, :save_and_fill_disk)
  (ending, has_full_disk) = (each(Ending.quit, Ending.sigkill), each(false, true))
  with_editor("dumb", () => check_terminal_run([:save_table, trouble, next], ending, has_full_disk))
}

type Actions = List<Action> where it.size <= 24

test "any order of edits and walks agrees with the model, and no editor opens on an open pipe" (
  actions: Actions,
  batch_size: BatchSize,
) with scenarios {
  with_editor("dumb", () => check_piped_run(actions + [:walk, :save_nothing], batch_size))
}

test "at a terminal, no way of ending loses the last text that was saved" (
  actions: Actions,
  ending: Ending,
  has_full_disk: Bool,
) with scenarios {
  with_editor(
    "dumb",
    () => check_terminal_run(actions + [:walk, :save_nothing], ending, has_full_disk),
  )
}

test "a piped edit on a full disk is refused, and the table stays as it was" with scenarios {
  with_editor("dumb", () => {
    tool = start_on_first_version(has_terminal: false)
    set_disk_fault(:full)
    tool.type_text("edit\n0x123\n")
    tool.close_input()
    expect tool.wait_for_exit(1s) == 1
    expect_replies(tool, Model([:edit_with_full_disk, :walk], is_piped: true).steps)
  })
}
