// Whole runs in which Ctrl-C is pressed at a terminal.
import server/scenarios { HostProcess, read_file, remove_file, set_disk_fault, wait }
import ./fake_editor { Visit, temporary_files }
import ./scenes {
  ctrl_c, ctrl_d, leave_and_keep, mine, press, start_at_terminal, up, with_editor, with_tool,
}

// Ctrl-C is a key while the line editor is open, which turns bracketed paste on. At any other time
// a real terminal sends a signal, which the simulated one doesn't.
fn press_ctrl_c(tool: HostProcess) {
  shown = tool.terminal_output()
  (opened, closed) = (shown.split_text("\u{1b}[?2004h").list(), "\u{1b}[?2004l")
  is_key = opened.size > 1 and not opened[opened.size - 1].contains(closed)
  if is_key { tool.type_text(ctrl_c) } else { tool.signal(:int) }
}

test "Ctrl-C drops the line, and Ctrl-D ends the run" with scenarios {
  with_tool(() => {
    tool = start_at_terminal("mine")
    press(tool, "0xf", "walk> 0xf")
    press(tool, ctrl_c, "\nwalk>")
    press(tool, "0x1\r", "physical address 0xabcde001\nwalk>")
    tool.type_text(ctrl_d)
    expect tool.wait_for_exit(1s) == 0
  })
}

test "Ctrl-C on a dumb terminal doesn't end the run, or lose the table" with scenarios {
  with_editor("dumb", () => {
    fake_editor.plan(Visit { saves: mine })
    tool = start_at_terminal("")
    tool.signal(:int)
    expect tool.wait_for_exit(1s) is none
    press(tool, "0x1\r", "physical address 0xabcde001\nwalk>")
  })
}

test "whenever Ctrl-C is pressed, the run goes on with the table that was saved" with scenarios {
  delay = Duration.from_ms(each(0..80))
  with_editor(each("xterm", "dumb"), () => {
    fake_editor.plan(Visit { saves: mine })
    tool = start_at_terminal("")
    fake_editor.plan(Visit {})
    tool.type_text("edit\r")
    wait(delay)
    press_ctrl_c(tool)
    expect tool.wait_for_exit(1s) is none
    press(tool, "0x1\r", "physical address 0xabcde001\nwalk>")
  })
}

test "whenever Ctrl-C is pressed after quit, the table is kept" with scenarios {
  delay = Duration.from_ms(each(0..40))
  with_editor(each("xterm", "dumb"), () => {
    fake_editor.plan(Visit { saves: mine })
    tool = start_at_terminal("")
    remove_file(temporary_files()[0])  // Now quit has to write it again.
    set_disk_fault(:slow(10ms))
    tool.type_text("quit\r")
    wait(1ms + delay)
    press_ctrl_c(tool)
    expect tool.wait_for_exit(5s) == 0
    expect temporary_files().map(path => read_file(path)) == [some(copy mine)]
  })
}

type Keys = address | part_of_line | enter | edit_line | interrupt
type Pause = Int where 0 <= it <= 40
type Typing = List<(Keys, Pause)> where it.size <= 12

// The signal can be sent just before the line editor takes the keys, and arrive at any time after.
test "no run at a terminal is ended by Ctrl-C's signal, or loses its table or history" (
  typing: Typing,
  is_dumb: Bool,
) with scenarios {
  with_editor(if is_dumb { "dumb" } else { "xterm" }, () => {
    fake_editor.plan(Visit { saves: mine })
    tool = start_at_terminal("")
    press(tool, "0x1\r", "physical address 0xabcde001\nwalk>")
    for (keys, pause) in typing {
      match keys {
        :address => tool.type_text("0x2\r")
        :part_of_line => tool.type_text("w ")
        :enter => tool.type_text("\r")
        :edit_line => {
          fake_editor.plan(Visit {})
          press(tool, "\r", "walk>")
          tool.type_text("edit\r")
        }
        :interrupt => tool.signal(:int)
      }

      wait(Duration.from_ms(pause))
    }

    expect tool.wait_for_exit(10s) is none
    press(tool, "\r0x3\r", "physical address 0xabcde003\nwalk>")
    if not is_dumb {
      press(tool, "{up.repeat(30)}\r", "physical address 0xabcde001\nwalk>")
    }

    expect read_file(leave_and_keep(tool, "quit\r")) == mine
  })
}
