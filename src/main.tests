// These tests run the real main on a simulated machine.
import server/scenarios { CommandResult, run_command, write_file }
import ./fake_editor { Visit }
import ./scenes {
  ctrl_d, mine, output_of, pasted, press, run_on, spec_example, start_at_terminal, with_editor,
  with_tool,
}

test "the spec's example faults in the sample table, which is an answer and no error"
    with scenarios {
  with_tool(() => {
    expect run_command("", input: "w user 0x0804a123") == CommandResult { stdout: spec_example }
  })
}

test "a file takes the sample's place" with scenarios {
  with_tool(() => {
    expect run_command("mine", input: "0xfff\n").stdout.ends_with("physical address 0xabcdefff\n")
  })
}

test "a file that's missing or has a mistake is refused" with scenarios {
  with_tool(() => {
    expect run_command("x", input: "0x0\n")
      == CommandResult { exit_code: 2, stderr: "pagewalk: \"x\": no such file or folder\n" }
    expect run_command("broken", input: "0x0\n") == CommandResult {
      exit_code: 2,
      stderr: "pagewalk: line 2: {table_text.Problem.bad_bits.message}\n",
    }
  })
}

test "a line that's refused doesn't stop the rest, but sets the exit code" with scenarios {
  with_tool(() => {
    expect run_command("", input: concat([[u8(0xff)], "\nw user 0x0804a123\n"])) == CommandResult {
      exit_code: 1,
      stdout: spec_example,
      stderr: "pagewalk: {commands.Problem.unknown_word.message}\n",
    }
  })
}

test "blank lines are skipped, help is shown and quit ends the run" with scenarios {
  with_tool(() => {
    expect run_command("", input: "\nhelp\nquit\n0x0\n")
      == CommandResult { stdout: "{commands.help}\n" }
  })
}

test "a bad command line is refused" with scenarios {
  with_tool(() => {
    refused = run_command(each("mine broken", "--table mine"), input: "0x0\n")
    expect refused.exit_code == 2 and refused.stdout == ""
  })
}

test "a file is read even if a comment isn't UTF-8" with scenarios {
  with_tool(() => {
    write_file("latin", concat(["# caf", [u8(0xe9)], "\n", mine]))
    expect run_command("latin", input: "0x1\n") == run_command("mine", input: "0x1\n")
  })
}

test "elsewhere in a file, a byte that isn't UTF-8 is a mistake, with its line" with scenarios {
  with_tool(() => {
    write_file("latin", concat(["directory\n0x0 PWU 0x1", [u8(0xe9)], "\n"]))
    expect run_command("latin", input: "0x1\n") == CommandResult {
      exit_code: 2,
      stderr: "pagewalk: line 2: {table_text.Problem.bad_frame.message}\n",
    }
  })
}

test "with cr3, a frame that has no heading is unknown, which sets the exit code" with scenarios {
  with_editor(() => {
    fake_editor.plan(Visit { saves: "cr3 0x5018\ndirectory\n0x0 PWU 0x1" })
    expect run_command("", input: "edit\n0x0\n0x400000\n") == CommandResult {
      exit_code: 1,
      stdout: """
        Loaded 1 entry in 1 frame, with the directory at 0x00005000.
        kernel read of 0x00000000: directory index 0x000, table index 0x000, offset 0x000
          directory[0x000]      present, writable, user, table frame 0x00001 (0x00001007 at 0x00005000)
          table 0x00001[0x000]  unknown
        can't tell: the word at 0x00001000 isn't in the dump
        kernel read of 0x00400000: directory index 0x001, table index 0x000, offset 0x000
          directory[0x001]      not present (no entry is written, so 0x00000000 at 0x00005004)
        page fault at 0x00400000, directory level: not present (P is clear), error code 0x0

        """,
    }
  })
}

test "at a terminal, can't tell doesn't set the exit code" with scenarios {
  with_tool(() => {
    write_file("guest", "cr3 0x5000")
    tool = start_at_terminal("guest")
    press(tool, "0x0\r", "can't tell: the word at 0x00005000 isn't in the dump\nwalk>")
    tool.type_text(ctrl_d)
    expect tool.wait_for_exit(1s) == 0
  })
}

test "a pasted dump is walked, with each word and where it lies" with scenarios {
  with_tool(() => {
    expect output_of("pasted", "w user 0x0804a123") == """
      user write of 0x0804a123: directory index 0x020, table index 0x04a, offset 0x123
        directory[0x020]      present, writable, user, table frame 0x00101 (0x00101067 at 0x00100080)
        table 0x00101[0x04a]  present, read-only, user, page frame 0x12342 (0x123420a5 at 0x00101128)
      page fault at 0x0804a123, page table level: write denied (W is clear), error code 0x7
      """
    expect output_of("pasted", "r user 0x0804a123").ends_with("\nphysical address 0x12342123")
    expect output_of("pasted", "0x08000010").ends_with("\nphysical address 0x55555010")
  })
}

test "a pasted entry that isn't present says only that" with scenarios {
  with_tool(() => {
    expect output_of("pasted", "r user 0x0804b000").ends_with("""

        table 0x00101[0x04b]  not present (0x0005a3e0 at 0x0010112c)
      page fault at 0x0804b000, page table level: not present (P is clear), error code 0x4
      """)
    expect output_of("pasted", "w 0x08800000").ends_with(
      "\npage fault at 0x08800000, directory level: not present (P is clear), error code 0x2"
    )
  })
}

test "a word that wasn't pasted is named, and the lines after it are answered" with scenarios {
  with_tool(() => {
    expect output_of("pasted", "w user 0x08400000\n0x0804c000\n0x40000000\n", exit_code: 1) == """
      user write of 0x08400000: directory index 0x021, table index 0x000, offset 0x000
        directory[0x021]      present, read-only, user, table frame 0x00102 (0x00102025 at 0x00100084)
        table 0x00102[0x000]  unknown
      can't tell: the word at 0x00102000 isn't in the dump
      kernel read of 0x0804c000: directory index 0x020, table index 0x04c, offset 0x000
        directory[0x020]      present, writable, user, table frame 0x00101 (0x00101067 at 0x00100080)
        table 0x00101[0x04c]  unknown
      can't tell: the word at 0x00101130 isn't in the dump
      kernel read of 0x40000000: directory index 0x100, table index 0x000, offset 0x000
        directory[0x100]      unknown
      can't tell: the word at 0x00100400 isn't in the dump
      """
  })
}

test "a pasted directory can map 4 MB pages" with scenarios {
  with_tool(() => {
    expect output_of("pasted", "w 0xc0100123\n0xc07fffff") == """
      kernel write of 0xc0100123: directory index 0x300, offset 0x100123
        directory[0x300]      present, writable, kernel only, 4 MB page frame 0x00000 (0x000001e3 at 0x00100c00)
      physical address 0x00100123
      kernel read of 0xc07fffff: directory index 0x301, offset 0x3fffff
        directory[0x301]      present, read-only, kernel only, 4 MB page frame 0x00400 (0x004011e1 at 0x00100c04)
      physical address 0x007fffff
      """
    expect output_of("pasted", "r user 0xc0100123").ends_with(
      "\npage fault at 0xc0100123, directory level: user access denied (U is clear), error code 0x5"
    )
    expect output_of("pasted", "0xc0800000", exit_code: 1) == """
      kernel read of 0xc0800000: directory index 0x302, offset 0x000000
        directory[0x302]      present, writable, kernel only, 4 MB page frame 0x00800 (0x008020e3 at 0x00100c08)
      can't tell: the 4 MB entry has some of bits 21 to 13 set
      """
  })
}

test "a pasted directory can map itself" with scenarios {
  with_tool(() => {
    expect output_of("pasted", "0xfffff080").ends_with("\nphysical address 0x00100080")
    expect output_of("pasted", "w 0xffc20128").ends_with("\nphysical address 0x00101128")
    expect output_of("pasted", "0xfff01123").ends_with("""

        table 0x00100[0x301]  present, read-only, kernel only, page frame 0x00401 (0x004011e1 at 0x00100c04)
      physical address 0x00401123
      """)
  })
}

test "an edit can add a heading beside the rows" with scenarios {
  with_editor(() => {
    fake_editor.plan(Visit { saves: pasted + "table 0x00103\n0x001 P-U 0x00777\n" })
    expect output_of("pasted", "edit\nr user 0x08c01abc\nr user 0x08c02000\n") == """
      Loaded 14 entries in 3 frames, with the directory at 0x00100000.
      user read of 0x08c01abc: directory index 0x023, table index 0x001, offset 0xabc
        directory[0x023]      present, writable, user, table frame 0x00103 (0x00103007 at 0x0010008c)
        table 0x00103[0x001]  present, read-only, user, page frame 0x00777 (0x00777005 at 0x00103004)
      physical address 0x00777abc
      user read of 0x08c02000: directory index 0x023, table index 0x002, offset 0x000
        directory[0x023]      present, writable, user, table frame 0x00103 (0x00103007 at 0x0010008c)
        table 0x00103[0x002]  not present (no entry is written, so 0x00000000 at 0x00103008)
      page fault at 0x08c02000, page table level: not present (P is clear), error code 0x4
      """
  })
}

test "an entry that's left out under a heading doesn't pass for a word of the guest's"
    with scenarios {
  text = "cr3 0x100000\n0x100080: 0x00101067\ntable 0x00101\n0x049 PWU 0x12341\n0x04b --- 0x0\n"
  with_tool(() => {
    expect run_on(text, "0x0804a123") == CommandResult {
      stdout: """
        kernel read of 0x0804a123: directory index 0x020, table index 0x04a, offset 0x123
          directory[0x020]      present, writable, user, table frame 0x00101 (0x00101067 at 0x00100080)
          table 0x00101[0x04a]  not present (no entry is written, so 0x00000000 at 0x00101128)
        page fault at 0x0804a123, page table level: not present (P is clear), error code 0x0

        """,
    }

    expect run_on(text, "0x0804b123").stdout.lines()[2]
      == "  table 0x00101[0x04b]  not present (0x00000000 at 0x0010112c)"
    expect run_on("cr3 0x100000\ndirectory", "0x40000000").stdout.lines()[1]
      == "  directory[0x100]      not present (no entry is written, so 0x00000000 at 0x00100400)"
    expect output_of("pasted", "0x08800000").lines()[1]
      == "  directory[0x022]      not present (0x00000000 at 0x00100088)"
  })
}

test "a mistake in a pasted dump is pointed out, with a reason that fits it" with scenarios {
  mistakes: List<(Str, table_text.Problem)> = [
    ("0x101124: 0x12341067", :second_word),
    ("directory", :heading_after_row),
    ("table 0x00101", :heading_after_row),
    ("0x102002: 0x00000001", :unaligned_row),
    ("0xfffffffc: 0x00000001 0x00000002", :row_past_end),
    ("0x102000: 12340025", :bad_word),
    ("0x102000: 0x100000000", :bad_word),
    ("0x102000:", :empty_row),
    ("cr3 0x00100000", :late_cr3),
  ]

  with_tool(() => {
    for (line, problem) in mistakes {
      expect run_on(pasted + line, "0x0\n")
        == CommandResult { exit_code: 2, stderr: "pagewalk: line 6: {problem.message}\n" }
    }

    expect run_on(pasted.trim_prefix("cr3 0x00100018\n"), "0x0\n") == CommandResult {
      exit_code: 2,
      stderr: "pagewalk: line 1: {table_text.Problem.row_without_cr3.message}\n",
    }
  })
}

test "a pasted word that doesn't have eight digits is a mistake" with scenarios {
  with_tool(() => {
    for words in ["0x12340025 0x12341", "0x0", "0x0000000012340025"] {
      expect run_on("{pasted}0x102000: {words}", "0x08400000\n") == CommandResult {
        exit_code: 2,
        stderr: "pagewalk: line 6: a word has to be from 0x00000000 to 0xffffffff, "
          + "with its 0x and exactly eight digits\n",
      }
    }

    expect run_on("{pasted}0x102000: 0x00000000", "0x08400000\n").stdout.ends_with(
      "\npage fault at 0x08400000, page table level: not present (P is clear), error code 0x0\n"
    )
  })
}

test "a row's address needs its 0x or eight digits" with scenarios {
  with_tool(() => {
    for address in ["1120", "101120", "0101120"] {
      run = run_on(pasted.replace("0000000000101120", address), "0x08049120\n")
      expect run.exit_code == 2 and run.stdout == ""
      expect run.stderr
        == "pagewalk: line 5: a row's address needs its 0x or at least eight digits, "
          + "to show that its front wasn't cut off\n"
    }

    for address in ["00101120", "000000101120", "0x101120"] {
      expect run_on(pasted.replace("0000000000101120", address), "0x08049120\n").stdout
        .ends_with("\nphysical address 0x12341120\n")
    }
  })
}

test "a sized access gives its size, and its first and last physical addresses" with scenarios {
  with_tool(() => {
    expect output_of("", "w user size=4 0x08049120") == """
      user write of 4 bytes at 0x08049120: directory index 0x020, table index 0x049, offset 0x120
        directory[0x020]      present, writable, user, table frame 0x00101
        table 0x00101[0x049]  present, writable, user, page frame 0x12341
      physical addresses 0x12341120 to 0x12341123
      """

    unaligned = output_of("", "0xc0101233 SIZE=16")
    expect unaligned.starts_with("kernel read of 16 bytes at 0xc0101233:")
    expect unaligned.ends_with("\nphysical addresses 0x00401233 to 0x00401242")
    expect output_of("", "size=1 w user 0x08049120") == output_of("", "w user 0x08049120")
    expect output_of("pasted", "w size=8 0xc0100120") == """
      kernel write of 8 bytes at 0xc0100120: directory index 0x300, offset 0x100120
        directory[0x300]      present, writable, kernel only, 4 MB page frame 0x00000 (0x000001e3 at 0x00100c00)
      physical addresses 0x00100120 to 0x00100127
      """
  })
}

test "a sized access's fault or can't tell keeps its wording and exit code" with scenarios {
  with_tool(() => {
    expect output_of("", "w user 0x0804a120 size=8") == """
      user write of 8 bytes at 0x0804a120: directory index 0x020, table index 0x04a, offset 0x120
        directory[0x020]      present, writable, user, table frame 0x00101
        table 0x00101[0x04a]  present, read-only, user, page frame 0x12342
      page fault at 0x0804a120, page table level: write denied (W is clear)
      """
    expect output_of("pasted", "r user size=2 0x0804b010").ends_with(
      "\npage fault at 0x0804b010, page table level: not present (P is clear), error code 0x4"
    )
    expect output_of("pasted", "size=4 0x40000000", exit_code: 1)
      .ends_with("\ncan't tell: the word at 0x00100400 isn't in the dump")
  })
}

test "an access that runs over its page's end is answered from both pages" with scenarios {
  with_tool(() => {
    expect output_of("", "w user size=4 0x08049ffe") == """
      user write of 4 bytes at 0x08049ffe: directory index 0x020, table index 0x049, offset 0xffe
        directory[0x020]      present, writable, user, table frame 0x00101
        table 0x00101[0x049]  present, writable, user, page frame 0x12341
      continues in the next page at 0x0804a000: directory index 0x020, table index 0x04a, offset 0x000
        directory[0x020]      present, writable, user, table frame 0x00101
        table 0x00101[0x04a]  present, read-only, user, page frame 0x12342
      page fault at 0x0804a000, page table level: write denied (W is clear)
      """
    expect output_of("", "r user size=4 0x08049ffe")
      .ends_with("\nphysical addresses 0x12341ffe to 0x12342001")
    expect run_on(table_text.sample.replace("0x12342", "0x00777"), "size=4 0x08049ffe").stdout
      .ends_with("\nphysical addresses 0x12341ffe to 0x12341fff, then 0x00777000 to 0x00777001\n")
    expect output_of("pasted", "size=2 0x08000fff", exit_code: 1)
      .ends_with("\ncan't tell: the word at 0x00101004 isn't in the dump")
  })
}

test "a fault gives the address of the first byte that fails" with scenarios {
  with_tool(() => {
    expect output_of("", "r user size=4 0x0804affe") == """
      user read of 4 bytes at 0x0804affe: directory index 0x020, table index 0x04a, offset 0xffe
        directory[0x020]      present, writable, user, table frame 0x00101
        table 0x00101[0x04a]  present, read-only, user, page frame 0x12342
      continues in the next page at 0x0804b000: directory index 0x020, table index 0x04b, offset 0x000
        directory[0x020]      present, writable, user, table frame 0x00101
        table 0x00101[0x04b]  not present, writable, user, page frame 0x12343
      page fault at 0x0804b000, page table level: not present (P is clear)
      """
    expect output_of("", "w user size=4 0x0804affe")
      .ends_with("\npage fault at 0x0804affe, page table level: write denied (W is clear)")
    expect output_of("pasted", "w size=4 0xc03ffffe").ends_with(
      "\npage fault at 0xc0400000, directory level: write denied (W is clear), error code 0x3"
    )
    expect output_of("pasted", "r user size=2 0x0804afff").ends_with(
      "\npage fault at 0x0804b000, page table level: not present (P is clear), error code 0x4"
    )
  })
}

test "a size that's refused gets a reason that fits, and the run goes on" with scenarios {
  refusals: List<(Str, commands.Problem)> = [
    ("size=3 0x08049120", :bad_size),
    ("size=0 0x08049120", :bad_size),
    ("size=32 0x08049120", :bad_size),
    ("size=0x4 0x08049120", :bad_size),
    ("size=04 0x08049120", :bad_size),
    ("size= 0x08049120", :bad_size),
    ("size=4 size=4 0x08049120", :two_sizes),
    ("size=4", :no_address),
    ("size=4 0xfffffffd", :past_end),
    ("size=4 0xfffffffe", :past_end),
  ]

  with_tool(() => {
    for (line, problem) in refusals {
      expect run_command("", input: "{line}\nw user 0x0804a123\n") == CommandResult {
        exit_code: 1,
        stdout: spec_example,
        stderr: "pagewalk: {problem.message}\n",
      }
    }
  })
}
