// Whole runs that keep an edited table in a file, or have no need to.
import server/scenarios {
  CommandResult, HostProcess, read_file, remove_file, run_command, start_command, wait, write_file,
}
import ./fake_editor { Visit, temporary_files }
import ./scenes {
  ctrl_d, kept_line, leave_and_keep, loaded_sample, mine, press, sample_with, screen,
  start_at_terminal, with_editor, with_tool,
}
import ./table_text

// Starts from a copy of the sample, and saves each of these as its entry 0x04a's bits.
fn edit_a_copy(edits: [Str]) -> HostProcess {
  write_file("copy", table_text.sample)
  tool = start_at_terminal("copy")
  for bits in edits {
    fake_editor.plan(Visit { saves: sample_with(bits) })
    tool.type_text("edit\r")
    wait(1s)
  }

  tool
}

test "leaving keeps the edited table, and the next run can go on with it" with scenarios {
  keys = each(ctrl_d, "quit\r", "exit\r")
  with_editor(() => {
    fake_editor.plan(Visit { saves: sample_with("PWU") })
    path = leave_and_keep(start_at_terminal(""), keys)
    expect read_file(path) == sample_with("PWU")
    expect run_command(path, input: "w user 0x0804a123").stdout
      .ends_with("physical address 0x12342123\n")
  })
}

test "an edit is kept and named before the prompt, so no signal can lose it" with scenarios {
  with_editor(each("xterm", "dumb"), () => {
    fake_editor.plan(Visit { saves: sample_with("PWU") })
    tool = start_at_terminal("")
    expect temporary_files().size == 1
    path = copy temporary_files()[0]
    expect tool.stderr().starts_with("{kept_line(path)}\n")
    expect tool.stdout().starts_with("{loaded_sample}\n")

    tool.signal(each(:hup, :term, :kill, :quit))
    expect tool.wait_for_exit(10s) is not none
    expect temporary_files() == [path] and read_file(path) == sample_with("PWU")
  })
}

test "one file serves the whole run, and has the last text even with a mistake" with scenarios {
  with_editor(() => {
    tool = edit_a_copy(["PWU", "PWX"])
    path = leave_and_keep(tool, "quit\r")
    expect tool.stderr().count(kept_line(path)) == 3
    expect read_file(path) == sample_with("PWX") and read_file("copy") == table_text.sample
  })
}

test "a kept file that's been deleted is written again on leaving" with scenarios {
  with_editor(() => {
    tool = edit_a_copy(["PWU"])
    remove_file(temporary_files()[0])
    expect read_file(leave_and_keep(tool, "quit\r")) == sample_with("PWU")
    expect read_file("copy") == table_text.sample
  })
}

test "a run that ends with an error at the prompt keeps the table too" with scenarios {
  with_editor("dumb", () => {
    fake_editor.plan(Visit { saves: mine })
    tool = start_command("", has_piped_output: true, has_terminal: true)
    wait(1s)
    remove_file(temporary_files()[0])
    tool.close_output()
    tool.type_text("\n")
    expect tool.wait_for_exit(1s) == 2
    expect temporary_files().map(path => read_file(path)) == [some(copy mine)]
  })
}

test "a table that can't be kept is printed, after the reason" with scenarios {
  with_editor(() => {
    fake_editor.plan(Visit { saves: sample_with("PWU"), fills_disk: true })
    tool = start_at_terminal("")
    expect screen(tool).contains("the disk is full\n{loaded_sample}")
    tool.type_text("quit\r")
    expect tool.wait_for_exit(1s) == 1
    shown = tool.terminal_output().replace("\r\n", "\n")
    expect shown.count("pagewalk: couldn't keep your table: ") == 2
    expect shown.ends_with("the disk is full. Here is its text:\n{sample_with("PWU")}")
  })
}

test "a kept table with a mistake can be fixed at a terminal, but not piped to" with scenarios {
  with_editor(each("xterm", "dumb"), () => {
    fake_editor.plan(Visit { saves: sample_with("PWX") })
    path = leave_and_keep(start_at_terminal(""), "quit\r")
    expect read_file(path) == sample_with("PWX")

    mistake = "pagewalk: line 16: {table_text.Problem.bad_bits.message}"
    tool = start_at_terminal(path)
    expect tool.stderr().count("{mistake}; type edit to fix the table") == 1
    press(tool, "0x0804a123\r", "type edit to fix the table\nwalk>")
    expect tool.stderr().count(mistake) == 2 and not screen(tool).contains("directory index")

    fake_editor.plan(Visit { saves: sample_with("PWU") })
    press(tool, "edit\r", "{loaded_sample}\nwalk>")
    press(tool, "0x0804a123\r", "physical address 0x12342123\nwalk>")
    expect fake_editor.opened() == [table_text.sample, sample_with("PWX")]

    expect run_command(path, input: "0x0804a123\n")
      == CommandResult { exit_code: 2, stderr: "{mistake}\n" }
  })
}

test "a table that's changed back isn't kept" with scenarios {
  with_editor(() => {
    tool = edit_a_copy(["PWU", "P-U"])
    expect temporary_files().is_empty()
    tool.type_text("quit\r")
    expect tool.wait_for_exit(1s) == 0
    expect screen(tool).count(loaded_sample) == 2 and screen(tool).count("Your table") == 1
    expect temporary_files().is_empty() and read_file("copy") == table_text.sample
  })
}

test "a file's mistake that's left as it was isn't kept again" with scenarios {
  with_tool(() => {
    tool = start_at_terminal("broken")
    tool.type_text(ctrl_d)
    expect tool.wait_for_exit(1s) == 0 and temporary_files().is_empty()
  })
}

test "a piped edit is for that run only" with scenarios {
  with_editor(() => {
    fake_editor.plan(Visit { saves: sample_with("PWU") })
    expect run_command("", input: "edit\n") == CommandResult {
      stdout: "Loaded 4 directory entries and 4 page tables, for this run only.\n",
    }

    expect temporary_files().is_empty()
  })
}

test "a run that begins with a kept file keeps its edits in another" with scenarios {
  with_editor(() => {
    first = leave_and_keep(edit_a_copy(["PWU"]), "quit\r")
    tool = start_at_terminal(first)
    fake_editor.plan(Visit { saves: sample_with("P-U") })
    press(tool, "edit\r", "{loaded_sample}\nwalk>")
    [second] = temporary_files().filter(path => path != first) else panic("there's no second file")
    expect tool.stderr().contains(kept_line(second))
    expect read_file(second) == sample_with("P-U") and read_file(first) == sample_with("PWU")

    fake_editor.plan(Visit { saves: sample_with("PWU") })
    tool.type_text("edit\r")
    wait(1s)
    expect temporary_files() == [first]

    tool.type_text("quit\r")
    expect tool.wait_for_exit(1s) == 0 and tool.stderr().count("Your table") == 1
    expect temporary_files() == [first] and read_file(first) == sample_with("PWU")
  })
}
