// Whole runs that type at the prompt. Ctrl-C has its own tests, in ctrl_c.tests.
import server/scenarios
import ./scenes { press, screen, start_at_terminal, up, with_tool }

test "Up recalls the addresses that were tried, and skips edit and help" with scenarios {
  with_tool(() => {
    tool = start_at_terminal("mine")
    press(tool, "0x1\r", "physical address 0xabcde001\nwalk>")
    press(tool, "w 0x2\r", "physical address 0xabcde002\nwalk>")
    press(tool, "edit\r", "EDITOR=vi pagewalk\nwalk>")
    press(tool, "help\r", "or quit.\nwalk>")
    press(tool, up, "walk> w 0x2")
    press(tool, up, "walk> 0x1")
    press(tool, "\r", "physical address 0xabcde001\nwalk>")
    tool.type_text("quit\r")
    expect tool.wait_for_exit(1s) == 0
  })
}

test "Up recalls a mistyped line, so that it can be corrected" with scenarios {
  with_tool(() => {
    tool = start_at_terminal("mine")
    press(tool, "w user\r", "{commands.Problem.no_address.message}\nwalk>")
    press(tool, up, "walk> w user")
    press(tool, " 0x1\r", "physical address 0xabcde001\nwalk>")
  })
}

test "each line of a paste is walked" with scenarios {
  with_tool(() => {
    tool = start_at_terminal("mine")
    press(tool, "\u{1b}[200~0x1\r0x2\u{1b}[201~\r", "physical address 0xabcde002\nwalk>")
    expect screen(tool).contains("physical address 0xabcde001")
  })
}

test "a dumb terminal gets a plain prompt" with scenarios {
  with_tool(["TERM=dumb"], () => {
    tool = start_at_terminal("")
    press(tool, "0x08048001\n", "physical address 0x12340001\nwalk>")
    expect not tool.terminal_output().contains("\u{1b}")
  })
}

test "at the prompt, help shows the size, and an access can have one" with scenarios {
  with_tool(() => {
    tool = start_at_terminal("mine")
    expect screen(tool).contains("size=N")
    press(tool, "size=2 0x1\r", "physical addresses 0xabcde001 to 0xabcde002\nwalk>")
  })
}
