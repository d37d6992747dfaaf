// These tests run the real main on a simulated machine.
import server/scenarios { CommandResult, run_command }
import ./commands

fn with_tool(scene: fn()) {
  files: List<(Str, [u8])> = [
    ("mine", "directory\n0x0 PWU 0x1\ntable 0x1\n0x0 PWU 0xabcde\n".bytes),
    ("broken", "directory\n0x0 PWX 0x1\n".bytes),
  ]
  scenarios.run(main, autostart: false, files: files, scene)
}

const spec_example = """
  user write of 0x0804a123: directory index 0x020, table index 0x04a, offset 0x123
    directory[0x020]      present, writable, user, table frame 0x00101
    table 0x00101[0x04a]  present, read-only, user, page frame 0x12342
  page fault at 0x0804a123, page table level: write denied (W is clear)

  """

test "the spec's example faults in the sample table, which is an answer and no error"
    with scenarios {
  with_tool(() => {
    expect run_command("", input: "w user 0x0804a123") == CommandResult { stdout: spec_example }
  })
}

test "a file takes the sample's place" with scenarios {
  with_tool(() => {
    expect run_command("mine", input: "0xfff\n").stdout.ends_with("physical address 0xabcdefff\n")
  })
}

test "a file that's missing or has a mistake is refused" with scenarios {
  with_tool(() => {
    expect run_command("x", input: "0x0\n")
      == CommandResult { exit_code: 2, stderr: "pagewalk: \"x\": no such file or folder\n" }
    expect run_command("broken", input: "0x0\n") == CommandResult {
      exit_code: 2,
      stderr: "pagewalk: line 2: {table_text.Problem.bad_bits.message}\n",
    }
  })
}

test "a line that's refused doesn't stop the rest, but sets the exit code" with scenarios {
  with_tool(() => {
    expect run_command("", input: concat([[u8(0xff)], "\nw user 0x0804a123\n"])) == CommandResult {
      exit_code: 1,
      stdout: spec_example,
      stderr: "pagewalk: {commands.Problem.unknown_word.message}\n",
    }
  })
}

test "blank lines are skipped, help is shown and quit ends the run" with scenarios {
  with_tool(() => {
    expect run_command("", input: "\nhelp\nquit\n0x0\n")
      == CommandResult { stdout: "{commands.help}\n" }
  })
}

test "with no editor, the table stays as it was" with scenarios {
  with_tool(() => {
    expect run_command("", input: "edit\nw user 0x0804a123\n") == CommandResult {
      exit_code: 1,
      stdout: spec_example,
      stderr: "pagewalk: to edit the table, set VISUAL or EDITOR, as in: EDITOR=vi pagewalk\n",
    }
  })
}
