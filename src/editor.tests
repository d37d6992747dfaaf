// Whole runs that open the editor. session.tests compares any order of edits with a model.
import server/scenarios { CommandResult, run_command, start_command }
import ./commands
import ./fake_editor { Visit }
import ./scenes {
  broken, ctrl_d, loaded_sample, mine, press, sample_with, screen, spec_example, start_at_terminal,
  unchanged, up, with_editor, with_tool,
}
import ./table_text

const write_denied = "page fault at 0x0804a123, page table level: write denied (W is clear)\nwalk>"

test "edit, a changed bit, Up and Enter give a new answer" with scenarios {
  with_editor(() => {
    fake_editor.plan(Visit {})
    tool = start_at_terminal("")
    press(tool, "w user 0x0804a123\r", write_denied)

    fake_editor.plan(Visit { saves: sample_with("PWU") })
    press(tool, "edit\r", "{loaded_sample}\nwalk>")
    press(tool, "{up}\r", "physical address 0x12342123\nwalk>")
    expect fake_editor.opened() == [table_text.sample, table_text.sample]
  })
}

test "at a terminal, a run begins with the editor unless it has a file" with scenarios {
  with_tool(() => {
    expect screen(start_at_terminal("")).contains("set VISUAL or EDITOR")
    expect not screen(start_at_terminal("mine")).contains("set VISUAL or EDITOR")
  })
}

test "a file or piped input starts no editor" with scenarios {
  with_editor(() => {
    _ = start_at_terminal("mine")
    expect run_command("", input: "w user 0x0804a123") == CommandResult { stdout: spec_example }
    expect fake_editor.opened().is_empty()
  })
}

test "the table that's saved at the start is the one that's walked and reopened" with scenarios {
  with_editor(each("xterm", "dumb"), () => {
    fake_editor.plan(Visit { saves: mine })
    tool = start_at_terminal("")
    press(tool, "0x1\r", "physical address 0xabcde001\nwalk>")

    fake_editor.plan(Visit {})
    press(tool, "edit\r", "{unchanged}\nwalk>")
    expect fake_editor.opened() == [table_text.sample, mine]
  })
}

test "a mistake at the start isn't answered from the sample, and can be fixed" with scenarios {
  with_editor(() => {
    fake_editor.plan(Visit { saves: broken })
    tool = start_at_terminal("")
    refusal = "pagewalk: line 2: {table_text.Problem.bad_bits.message}; type edit to fix the table"
    press(tool, "0x1\r", "type edit to fix the table\nwalk>")
    expect tool.terminal_output().count(refusal) == 2
    expect not screen(tool).contains("directory index")

    fake_editor.plan(Visit { saves: mine })
    press(tool, "edit\r", "Loaded 1 directory entry and 1 page table.\nwalk>")
    press(tool, "{up}\r", "physical address 0xabcde001\nwalk>")
    expect fake_editor.opened() == [table_text.sample, broken]

    // At a terminal, the complaints have been seen, and don't set the exit code.
    tool.type_text(ctrl_d)
    expect tool.wait_for_exit(1s) == 0
  })
}

test "an editor that fails at the start leaves the sample" with scenarios {
  with_editor(() => {
    fake_editor.plan(Visit { saves: each(none, some(copy mine)), exit_code: 3 })
    tool = start_at_terminal("")
    expect screen(tool).starts_with("pagewalk: the editor exited with code 3")
    press(tool, "w user 0x0804a123\r", write_denied)
  })
}

test "with no editor, the table stays as it was" with scenarios {
  with_tool(() => {
    expect run_command("", input: "edit\nw user 0x0804a123\n") == CommandResult {
      exit_code: 1,
      stdout: spec_example,
      stderr: "pagewalk: to edit the table, set VISUAL or EDITOR, as in: EDITOR=vi pagewalk\n",
    }
  })
}

test "an edit that changes nothing says so, which isn't an error" with scenarios {
  with_editor(() => {
    answer = run_command("", input: "0x08049010\n").stdout
    expect answer.ends_with("physical address 0x12341010\n")
    fake_editor.plan(Visit {})
    expect run_command("", input: "edit\n0x08049010\n")
      == CommandResult { stdout: "{unchanged}\n{answer}" }
  })
}

test "the edit at the start says so if it changes nothing" with scenarios {
  with_editor(() => {
    fake_editor.plan(Visit {})
    expect start_at_terminal("").stdout().starts_with("{unchanged}\n{commands.help}\n")
  })
}

test "however the streams are redirected, each editor has the terminal" with scenarios {
  (is_input_piped, has_piped_output) = (each(false, true), each(false, true))
  with_editor(each("xterm", "dumb"), () => {
    fake_editor.plan(Visit { saves: mine.replace("0xabcde", "0x11111") })
    fake_editor.plan(Visit { saves: mine.replace("0xabcde", "0x22222") })
    lines = "0x1\nedit\n0x2\nedit\n0x3\nquit\n"
    tool = start_command(
      "mine",
      piped_input: if is_input_piped { some(lines.bytes) } else { none },
      has_piped_output: has_piped_output,
      has_terminal: true,
    )

    if not is_input_piped { tool.type_text(lines) }
    expect tool.wait_for_exit(1s) == 0
    expect fake_editor.opened().size == 2 and fake_editor.always_had_terminal()
    expect tool.stdout().lines().filter(line => line.starts_with("physical")) == [
      "physical address 0xabcde001",
      "physical address 0x11111002",
      "physical address 0x22222003",
    ]
  })
}
