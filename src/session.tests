// Runs the real main through any order of edits and walks, beside a model of rules 6 and 7.
import server/scenarios { HostProcess, read_file, set_disk_fault, start_command, wait, write_file }
import ./fake_editor { Visit }
import ./main as program

// Each text that's written has its own number, so an answer shows which one it came from.
data Version { number: Int, has_mistake: Bool }

fn Version.page(self) -> Text { "0x{@number.hex(5)}" }

// The entries come before the mistake, so a walk could be answered from the part that was read.
fn Version.text(self) -> Text {
  "# Version {@number}, é\r\ndirectory\n\t0x0 PWU 0x1 \ntable 0x1\n0x0 pwu {@page()}\n"
    + "\n".repeat(@number)
    + if @has_mistake { "0x1 PWX 0x2" } else { "" }
}

// What one typed line prints.
data Reply { stdout: Text = "", stderr: Text = "" }

fn complaint(message: Str) -> Reply { Reply { stderr: "pagewalk: {message}\n" } }

// Returns the complaint about its mistake if it has one, and otherwise the answer.
fn Version.reply(self, answer: Str) -> Reply {
  if not @has_mistake { return Reply { stdout: "{answer}\n" } }
  complaint("line {6 + @number}: {table_text.Problem.bad_bits.message}; type edit to fix the table")
}

fn Version.walk_reply(self) -> Reply {
  @reply("""
    kernel read of 0x00000123: directory index 0x000, table index 0x000, offset 0x123
      directory[0x000]      present, writable, user, table frame 0x00001
      table 0x00001[0x000]  present, writable, user, page frame {@page()}
    physical address {@page()}123
    """)
}

fn Version.load_reply(self) -> Reply {
  @reply("Loaded 1 directory entry and 1 page table, for this run only.")
}

type Action =
  | walk
  | mistype
  | save_table
  | save_mistake
  | save_nothing
  | fail_at_once
  | fail_after_table
  | fail_after_mistake
  | remove_file
  | edit_with_full_disk

// The running tool, and the model of what it should hold.
type Run {
  tool: HostProcess,
  saved: Version,
  last_number: Int = 0,
  drafts: List<(Text, Version)> = [],
  has_complained: Bool = false,
}

fn Run.enter(edit self, line: Str) -> Reply {
  (stdout_size, stderr_size) = (@tool.stdout().size, @tool.stderr().size)
  @tool.type_text("{line}\n")
  wait(1s)
  reply = Reply { stdout: @tool.stdout()[stdout_size..], stderr: @tool.stderr()[stderr_size..] }
  if not reply.stderr.is_empty() { @has_complained = true }
  reply
}

// Whatever came before, the editor opens on the text that was last saved, byte for byte.
fn Run.open_editor(edit self, visit: Visit) -> Reply {
  earlier = fake_editor.opened()
  fake_editor.plan(visit)
  reply = @enter("edit")
  expect fake_editor.opened() == earlier + [@saved.text()]
  reply
}

fn Run.new_version(edit self, has_mistake: Bool) -> Version {
  @last_number += 1
  Version { number: @last_number, has_mistake }
}

fn expect_file_error(reply: Reply) {
  expect reply.stdout == "" and reply.stderr.starts_with("pagewalk: couldn't edit the table: ")
}

fn Run.act(edit self, action: Action) {
  unchanged = "the editor exited with code 3, so the table is unchanged"
  match action {
    :walk => expect @enter("0x123") == @saved.walk_reply()
    :mistype => expect @enter("0x12g") == complaint(commands.Problem.bad_address.message)
    :save_table | :save_mistake => {
      version = @new_version(has_mistake: action == :save_mistake)
      expect @open_editor(Visit { saves: version.text() }) == version.load_reply()
      @saved = version
    }
    :save_nothing => expect @open_editor(Visit {}) == @saved.load_reply()
    :fail_at_once => expect @open_editor(Visit { exit_code: 3 }) == complaint(unchanged)
    :fail_after_table | :fail_after_mistake => {
      version = @new_version(has_mistake: action == :fail_after_mistake)
      reply = @open_editor(Visit { saves: version.text(), exit_code: 3 })
      draft = reply.stderr.words().list().last() else panic("nothing was reported")
      expect reply == complaint("{unchanged}; what you saved is in {draft}")
      @drafts.push((draft, version))
    }
    :remove_file => expect_file_error(@open_editor(Visit { removes_file: true }))
    :edit_with_full_disk => {
      set_disk_fault(:full)
      expect_file_error(@enter("edit"))
      set_disk_fault(:ok)
    }
  }
}

fn check_run(actions: [Action]) {
  first = Version { number: 0, has_mistake: false }
  write_file("mine", first.text())
  var run = Run { tool: start_command("mine"), saved: first }
  for action in actions { run.act(action) }
  run.tool.close_input()
  expect run.tool.wait_for_exit(1s) == if run.has_complained { 1 } else { 0 }

  // The starting file is untouched, and each draft outlasts the later edits and the run.
  expect read_file("mine") == first.text()
  for (path, version) in run.drafts { expect read_file(path) == version.text() }
}

fn with_editor(scene: fn()) {
  scenarios.run(
    program.main,
    autostart: false,
    settings: ["EDITOR=fake"],
    other_programs: _ => fake_editor.run(),
    scene,
  )
}

test "after any two actions, the last text that was saved is walked and reopened" with scenarios {
  (first, second) = (each(Action.all), each(Action.all))
  with_editor(() => check_run([first, :walk, second, :walk, :save_nothing]))
}

type Actions = List<Action> where it.size <= 24

test "any order of edits and walks agrees with the model" (actions: Actions) with scenarios {
  with_editor(() => check_run(actions + [:walk, :save_nothing]))
}
