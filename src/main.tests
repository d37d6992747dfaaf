// Whole runs that try the command line, FILE and piped lines.
import server/scenarios { CommandResult, run_command, write_file }
import ./scenes { mine, spec_example, with_tool }

test "the spec's example faults in the sample table, which is an answer and no error"
    with scenarios {
  with_tool(() => {
    expect run_command("", input: "w user 0x0804a123") == CommandResult { stdout: spec_example }
  })
}

test "a file takes the sample's place" with scenarios {
  with_tool(() => {
    expect run_command("mine", input: "0xfff\n").stdout.ends_with("physical address 0xabcdefff\n")
  })
}

test "a file that's missing or has a mistake is refused" with scenarios {
  with_tool(() => {
    expect run_command("x", input: "0x0\n")
      == CommandResult { exit_code: 2, stderr: "pagewalk: \"x\": no such file or folder\n" }
    expect run_command("broken", input: "0x0\n") == CommandResult {
      exit_code: 2,
      stderr: "pagewalk: line 2: {table_text.Problem.bad_bits.message}\n",
    }
  })
}

test "a line that's refused doesn't stop the rest, but sets the exit code" with scenarios {
  with_tool(() => {
    expect run_command("", input: concat([[u8(0xff)], "\nw user 0x0804a123\n"])) == CommandResult {
      exit_code: 1,
      stdout: spec_example,
      stderr: "pagewalk: {commands.Problem.unknown_word.message}\n",
    }
  })
}

test "blank lines are skipped, help is shown and quit ends the run" with scenarios {
  with_tool(() => {
    expect run_command("", input: "\nhelp\nquit\n0x0\n")
      == CommandResult { stdout: "{commands.help}\n" }
  })
}

test "a bad command line is refused" with scenarios {
  with_tool(() => {
    refused = run_command(each("mine broken", "--table mine"), input: "0x0\n")
    expect refused.exit_code == 2 and refused.stdout == ""
  })
}

test "a file is read even if a comment isn't UTF-8" with scenarios {
  with_tool(() => {
    write_file("latin", concat(["# caf", [u8(0xe9)], "\n", mine]))
    expect run_command("latin", input: "0x1\n") == run_command("mine", input: "0x1\n")
  })
}

test "elsewhere in a file, a byte that isn't UTF-8 is a mistake, with its line" with scenarios {
  with_tool(() => {
    write_file("latin", concat(["directory\n0x0 PWU 0x1", [u8(0xe9)], "\n"]))
    expect run_command("latin", input: "0x1\n") == CommandResult {
      exit_code: 2,
      stderr: "pagewalk: line 2: {table_text.Problem.bad_frame.message}\n",
    }
  })
}
