// Whole runs on a text that has cr3.
import server/scenarios { CommandResult, run_command, write_file }
import ./fake_editor { Visit }
import ./scenes {
  ctrl_d, output_of, pasted, press, run_on, start_at_terminal, with_editor, with_tool,
}
import ./table_text

test "a pasted dump is walked, with each word and where it lies" with scenarios {
  with_tool(() => {
    expect output_of("pasted", "w user 0x0804a123") == """
      user write of 0x0804a123: directory index 0x020, table index 0x04a, offset 0x123
        directory[0x020]      present, writable, user, table frame 0x00101 (0x00101067 at 0x00100080)
        table 0x00101[0x04a]  present, read-only, user, page frame 0x12342 (0x123420a5 at 0x00101128)
      page fault at 0x0804a123, page table level: write denied (W is clear), error code 0x7
      """
    expect output_of("pasted", "r user 0x0804a123").ends_with("\nphysical address 0x12342123")
    expect output_of("pasted", "0x08000010").ends_with("\nphysical address 0x55555010")
  })
}

test "a pasted entry that isn't present says only that" with scenarios {
  with_tool(() => {
    expect output_of("pasted", "r user 0x0804b000").ends_with("""

        table 0x00101[0x04b]  not present (0x0005a3e0 at 0x0010112c)
      page fault at 0x0804b000, page table level: not present (P is clear), error code 0x4
      """)
    expect output_of("pasted", "w 0x08800000").ends_with(
      "\npage fault at 0x08800000, directory level: not present (P is clear), error code 0x2"
    )
  })
}

test "a word that wasn't pasted is named, and the lines after it are answered" with scenarios {
  with_tool(() => {
    expect output_of("pasted", "w user 0x08400000\n0x0804c000\n0x40000000\n", exit_code: 1) == """
      user write of 0x08400000: directory index 0x021, table index 0x000, offset 0x000
        directory[0x021]      present, read-only, user, table frame 0x00102 (0x00102025 at 0x00100084)
        table 0x00102[0x000]  unknown
      can't tell: the word at 0x00102000 isn't in the dump
      kernel read of 0x0804c000: directory index 0x020, table index 0x04c, offset 0x000
        directory[0x020]      present, writable, user, table frame 0x00101 (0x00101067 at 0x00100080)
        table 0x00101[0x04c]  unknown
      can't tell: the word at 0x00101130 isn't in the dump
      kernel read of 0x40000000: directory index 0x100, table index 0x000, offset 0x000
        directory[0x100]      unknown
      can't tell: the word at 0x00100400 isn't in the dump
      """
  })
}

test "a pasted directory can map 4 MB pages" with scenarios {
  with_tool(() => {
    expect output_of("pasted", "w 0xc0100123\n0xc07fffff") == """
      kernel write of 0xc0100123: directory index 0x300, offset 0x100123
        directory[0x300]      present, writable, kernel only, 4 MB page frame 0x00000 (0x000001e3 at 0x00100c00)
      physical address 0x00100123
      kernel read of 0xc07fffff: directory index 0x301, offset 0x3fffff
        directory[0x301]      present, read-only, kernel only, 4 MB page frame 0x00400 (0x004011e1 at 0x00100c04)
      physical address 0x007fffff
      """
    expect output_of("pasted", "r user 0xc0100123").ends_with(
      "\npage fault at 0xc0100123, directory level: user access denied (U is clear), error code 0x5"
    )
    expect output_of("pasted", "0xc0800000", exit_code: 1) == """
      kernel read of 0xc0800000: directory index 0x302, offset 0x000000
        directory[0x302]      present, writable, kernel only, 4 MB page frame 0x00800 (0x008020e3 at 0x00100c08)
      can't tell: the 4 MB entry has some of bits 21 to 13 set
      """
  })
}

test "a pasted directory can map itself" with scenarios {
  with_tool(() => {
    expect output_of("pasted", "0xfffff080").ends_with("\nphysical address 0x00100080")
    expect output_of("pasted", "w 0xffc20128").ends_with("\nphysical address 0x00101128")
    expect output_of("pasted", "0xfff01123").ends_with("""

        table 0x00100[0x301]  present, read-only, kernel only, page frame 0x00401 (0x004011e1 at 0x00100c04)
      physical address 0x00401123
      """)
  })
}

test "with cr3, a frame that has no heading is unknown, which sets the exit code" with scenarios {
  with_editor(() => {
    fake_editor.plan(Visit { saves: "cr3 0x5018\ndirectory\n0x0 PWU 0x1" })
    expect run_command("", input: "edit\n0x0\n0x400000\n") == CommandResult {
      exit_code: 1,
      stdout: """
        Loaded 1 entry in 1 frame, with the directory at 0x00005000.
        kernel read of 0x00000000: directory index 0x000, table index 0x000, offset 0x000
          directory[0x000]      present, writable, user, table frame 0x00001 (0x00001007 at 0x00005000)
          table 0x00001[0x000]  unknown
        can't tell: the word at 0x00001000 isn't in the dump
        kernel read of 0x00400000: directory index 0x001, table index 0x000, offset 0x000
          directory[0x001]      not present (no entry is written, so 0x00000000 at 0x00005004)
        page fault at 0x00400000, directory level: not present (P is clear), error code 0x0

        """,
    }
  })
}

test "at a terminal, can't tell doesn't set the exit code" with scenarios {
  with_tool(() => {
    write_file("guest", "cr3 0x5000")
    tool = start_at_terminal("guest")
    press(tool, "0x0\r", "can't tell: the word at 0x00005000 isn't in the dump\nwalk>")
    tool.type_text(ctrl_d)
    expect tool.wait_for_exit(1s) == 0
  })
}

test "an edit can add a heading beside the rows" with scenarios {
  with_editor(() => {
    fake_editor.plan(Visit { saves: pasted + "table 0x00103\n0x001 P-U 0x00777\n" })
    expect output_of("pasted", "edit\nr user 0x08c01abc\nr user 0x08c02000\n") == """
      Loaded 14 entries in 3 frames, with the directory at 0x00100000.
      user read of 0x08c01abc: directory index 0x023, table index 0x001, offset 0xabc
        directory[0x023]      present, writable, user, table frame 0x00103 (0x00103007 at 0x0010008c)
        table 0x00103[0x001]  present, read-only, user, page frame 0x00777 (0x00777005 at 0x00103004)
      physical address 0x00777abc
      user read of 0x08c02000: directory index 0x023, table index 0x002, offset 0x000
        directory[0x023]      present, writable, user, table frame 0x00103 (0x00103007 at 0x0010008c)
        table 0x00103[0x002]  not present (no entry is written, so 0x00000000 at 0x00103008)
      page fault at 0x08c02000, page table level: not present (P is clear), error code 0x4
      """
  })
}

test "an entry that's left out under a heading doesn't pass for a word of the guest's"
    with scenarios {
  text = "cr3 0x100000\n0x100080: 0x00101067\ntable 0x00101\n0x049 PWU 0x12341\n0x04b --- 0x0\n"
  with_tool(() => {
    expect run_on(text, "0x0804a123") == CommandResult {
      stdout: """
        kernel read of 0x0804a123: directory index 0x020, table index 0x04a, offset 0x123
          directory[0x020]      present, writable, user, table frame 0x00101 (0x00101067 at 0x00100080)
          table 0x00101[0x04a]  not present (no entry is written, so 0x00000000 at 0x00101128)
        page fault at 0x0804a123, page table level: not present (P is clear), error code 0x0

        """,
    }

    expect run_on(text, "0x0804b123").stdout.lines()[2]
      == "  table 0x00101[0x04b]  not present (0x00000000 at 0x0010112c)"
    expect run_on("cr3 0x100000\ndirectory", "0x40000000").stdout.lines()[1]
      == "  directory[0x100]      not present (no entry is written, so 0x00000000 at 0x00100400)"
    expect output_of("pasted", "0x08800000").lines()[1]
      == "  directory[0x022]      not present (0x00000000 at 0x00100088)"
  })
}

test "a mistake in a pasted dump is pointed out, with a reason that fits it" with scenarios {
  mistakes: List<(Str, table_text.Problem)> = [
    ("0x101124: 0x12341067", :second_word),
    ("directory", :heading_after_row),
    ("table 0x00101", :heading_after_row),
    ("0x102002: 0x00000001", :unaligned_row),
    ("0xfffffffc: 0x00000001 0x00000002", :row_past_end),
    ("0x102000: 12340025", :bad_word),
    ("0x102000: 0x100000000", :bad_word),
    ("0x102000:", :empty_row),
    ("cr3 0x00100000", :late_cr3),
  ]

  with_tool(() => {
    for (line, problem) in mistakes {
      expect run_on(pasted + line, "0x0\n")
        == CommandResult { exit_code: 2, stderr: "pagewalk: line 6: {problem.message}\n" }
    }

    expect run_on(pasted.trim_prefix("cr3 0x00100018\n"), "0x0\n") == CommandResult {
      exit_code: 2,
      stderr: "pagewalk: line 1: {table_text.Problem.row_without_cr3.message}\n",
    }
  })
}

test "a pasted word that doesn't have eight digits is a mistake" with scenarios {
  with_tool(() => {
    for words in ["0x12340025 0x12341", "0x0", "0x0000000012340025"] {
      expect run_on("{pasted}0x102000: {words}", "0x08400000\n") == CommandResult {
        exit_code: 2,
        stderr: "pagewalk: line 6: a word has to be from 0x00000000 to 0xffffffff, "
          + "with its 0x and exactly eight digits\n",
      }
    }

    expect run_on("{pasted}0x102000: 0x00000000", "0x08400000\n").stdout.ends_with(
      "\npage fault at 0x08400000, page table level: not present (P is clear), error code 0x0\n"
    )
  })
}

test "a row's address needs its 0x or eight digits" with scenarios {
  with_tool(() => {
    for address in ["1120", "101120", "0101120"] {
      run = run_on(pasted.replace("0000000000101120", address), "0x08049120\n")
      expect run.exit_code == 2 and run.stdout == ""
      expect run.stderr
        == "pagewalk: line 5: a row's address needs its 0x or at least eight digits, "
          + "to show that its front wasn't cut off\n"
    }

    for address in ["00101120", "000000101120", "0x101120"] {
      expect run_on(pasted.replace("0000000000101120", address), "0x08049120\n").stdout
        .ends_with("\nphysical address 0x12341120\n")
    }
  })
}

test "an edit can take cr3 away, and an earlier can't tell still sets the exit code"
    with scenarios {
  with_editor(() => {
    fake_editor.plan(Visit { saves: "" })
    expect run_on("cr3 0x5000", "0x0\nedit\n0x0\n") == CommandResult {
      exit_code: 1,
      stdout: """
        kernel read of 0x00000000: directory index 0x000, table index 0x000, offset 0x000
          directory[0x000]      unknown
        can't tell: the word at 0x00005000 isn't in the dump
        Loaded 0 directory entries and 0 page tables, for this run only.
        kernel read of 0x00000000: directory index 0x000, table index 0x000, offset 0x000
          directory[0x000]      not present (no entry is written for this index)
        page fault at 0x00000000, directory level: not present (P is clear)

        """,
    }
  })
}

test "a row that's unaligned or empty is only taken for a row with cr3" with scenarios {
  (row, reason) = each(
    ("0x1122: 0x12340025", "a row's address has to be a multiple of 4"),
    ("0x1120:", "a row needs at least one word after its address"),
  )

  with_tool(() => {
    expect run_on("cr3 0x0\n{row}", "0x0\n")
      == CommandResult { exit_code: 2, stderr: "pagewalk: line 2: {reason}\n" }
    expect run_on("directory\n{row}", "0x0\n") == CommandResult {
      exit_code: 2,
      stderr: `pagewalk: line 2: expected "directory", "table FRAME" or an entry, `
        + "such as \"0x020 PWU 0x00101\"\n",
    }
  })
}
