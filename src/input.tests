// Whole runs that type, paste or pipe their lines. Ctrl-C has its own tests, in ctrl_c.tests.
import server/scenarios { run_command, write_file }
import ./fake_editor { Visit }
import ./scenes {
  kept_line, leave_and_keep, press, sample_with, screen, start_at_terminal, up, with_editor,
  with_tool,
}
import ./table_text

test "Up recalls the addresses that were tried, and skips edit and help" with scenarios {
  with_tool(() => {
    tool = start_at_terminal("mine")
    press(tool, "0x1\r", "physical address 0xabcde001\nwalk>")
    press(tool, "w 0x2\r", "physical address 0xabcde002\nwalk>")
    press(tool, "edit\r", "EDITOR=vi pagewalk\nwalk>")
    press(tool, "help\r", "or quit.\nwalk>")
    press(tool, up, "walk> w 0x2")
    press(tool, up, "walk> 0x1")
    press(tool, "\r", "physical address 0xabcde001\nwalk>")
    tool.type_text("quit\r")
    expect tool.wait_for_exit(1s) == 0
  })
}

test "Up recalls a mistyped line, so that it can be corrected" with scenarios {
  with_tool(() => {
    tool = start_at_terminal("mine")
    press(tool, "w user\r", "{commands.Problem.no_address.message}\nwalk>")
    press(tool, up, "walk> w user")
    press(tool, " 0x1\r", "physical address 0xabcde001\nwalk>")
  })
}

test "each line of a paste is walked" with scenarios {
  with_tool(() => {
    tool = start_at_terminal("mine")
    press(tool, "\u{1b}[200~0x1\r0x2\u{1b}[201~\r", "physical address 0xabcde002\nwalk>")
    expect screen(tool).contains("physical address 0xabcde001")
  })
}

test "a dumb terminal gets a plain prompt" with scenarios {
  with_tool(["TERM=dumb"], () => {
    tool = start_at_terminal("")
    press(tool, "0x08048001\n", "physical address 0x12340001\nwalk>")
    expect not tool.terminal_output().contains("\u{1b}")
  })
}

test "at the prompt, help shows the size, and an access can have one" with scenarios {
  with_tool(() => {
    tool = start_at_terminal("mine")
    expect screen(tool).contains("size=N")
    press(tool, "size=2 0x1\r", "physical addresses 0xabcde001 to 0xabcde002\nwalk>")
  })
}

fn expect_one_allowed_write(stdout: Str) {
  expect stdout.count("directory index") == 1
  expect stdout.ends_with("\nphysical address 0x12342123\n")
}

test "with no terminal, quit ends the lines that waited for an edit" with scenarios {
  with_editor(() => {
    fake_editor.plan(Visit { saves: sample_with("PWU") })
    run = run_command("", input: "edit\nw user 0x0804a123\nquit\n0x0\nnonsense\n")
    expect run.exit_code == 0 and run.stderr == ""
    expect run.stdout.starts_with(
      "Loaded 4 directory entries and 4 page tables, for this run only.\nuser write"
    )
    expect_one_allowed_write(run.stdout)
  })
}

test "a paste goes on after its edit, and stops at its quit" with scenarios {
  with_editor("xterm", () => {
    write_file("copy", table_text.sample)
    tool = start_at_terminal("copy")
    fake_editor.plan(Visit { saves: sample_with("PWU") })
    path = leave_and_keep(tool, "\u{1b}[200~edit\rw user 0x0804a123\rquit\r0x0\u{1b}[201~\r")
    expect_one_allowed_write(tool.stdout())
    expect tool.stderr().count(kept_line(path)) == 2
  })
}
