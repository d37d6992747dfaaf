// Whole runs that try the command line, FILE and piped lines.
import server/scenarios { CommandResult, run_command, write_file }
import ./scenes { mine, spec_example, with_tool }

test "the spec's example faults in the sample table, which is an answer and no error"
    with scenarios {
  with_tool(() => {
    expect run_command("", input: "w user 0x0804a123") == CommandResult { stdout: spec_example }
  })
}

test "a file takes the sample's place" with scenarios {
  with_tool(() => {
    expect run_command("mine", input: "0xfff\n").stdout.ends_with("physical address 0xabcdefff\n")
  })
}

test "a file that's missing or has a mistake is refused" with scenarios {
  with_tool(() => {
    expect run_command("x", input: "0x0\n")
      == CommandResult { exit_code: 2, stderr: "pagewalk: \"x\": no such file or folder\n" }
    expect run_command("broken", input: "0x0\n") == CommandResult {
      exit_code: 2,
      stderr: "pagewalk: line 2: {table_text.Problem.bad_bits.message}\n",
    }
  })
}

test "a line that's refused doesn't stop the rest, but sets the exit code" with scenarios {
  with_tool(() => {
    expect run_command("", input: concat([[u8(0xff)], "\nw user 0x0804a123\n"])) == CommandResult {
      exit_code: 1,
      stdout: spec_example,
      stderr: "pagewalk: {commands.Problem.unknown_word.message}\n",
    }
  })
}

test "each kind of unclear line gets its own reason" with scenarios {
  input = """
    x 0x1
    0x100000000
    0x1 0x2
    r w 0x1
    user kernel 0x1
    size=3 0x1
    size=2 size=2 0x1
    size=2 0xffffffff
    """

  with_tool(() => {
    expect run_command("", input: input) == CommandResult {
      exit_code: 1,
      stderr: """
        pagewalk: expected r or w, user or kernel, and an address with its 0x (try help)
        pagewalk: an address has to be from 0x00000000 to 0xffffffff
        pagewalk: give just one address
        pagewalk: give just one of r and w
        pagewalk: give just one of user and kernel
        pagewalk: a size has to be size=1, size=2, size=4, size=8 or size=16
        pagewalk: give just one size
        pagewalk: this access runs past address 0xffffffff

        """,
    }
  })
}

test "blank lines are skipped, help is shown and quit ends the run" with scenarios {
  with_tool(() => {
    expect run_command("", input: "\nhelp\nquit\n0x0\n")
      == CommandResult { stdout: "{commands.help}\n" }
  })
}

test "a bad command line is refused" with scenarios {
  with_tool(() => {
    refused = run_command(each("mine broken", "--table mine"), input: "0x0\n")
    expect refused.exit_code == 2 and refused.stdout == ""
  })
}

test "a file is read even if a comment isn't UTF-8" with scenarios {
  with_tool(() => {
    write_file("latin", concat(["# caf", [u8(0xe9)], "\n", mine]))
    expect run_command("latin", input: "0x1\n") == run_command("mine", input: "0x1\n")
  })
}

test "elsewhere in a file, a byte that isn't UTF-8 is a mistake, with its line" with scenarios {
  with_tool(() => {
    write_file("latin", concat(["directory\n0x0 PWU 0x1", [u8(0xe9)], "\n"]))
    expect run_command("latin", input: "0x1\n") == CommandResult {
      exit_code: 2,
      stderr: "pagewalk: line 2: {table_text.Problem.bad_frame.message}\n",
    }
  })
}
