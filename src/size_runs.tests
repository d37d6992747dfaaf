// Whole runs whose accesses have a size.
import server/scenarios { CommandResult, run_command }
import ./commands
import ./scenes { output_of, run_on, spec_example, with_tool }
import ./table_text

test "a sized access gives its size, and its first and last physical addresses" with scenarios {
  with_tool(() => {
    expect output_of("", "w user size=4 0x08049120") == """
      user write of 4 bytes at 0x08049120: directory index 0x020, table index 0x049, offset 0x120
        directory[0x020]      present, writable, user, table frame 0x00101
        table 0x00101[0x049]  present, writable, user, page frame 0x12341
      physical addresses 0x12341120 to 0x12341123
      """

    unaligned = output_of("", "0xc0101233 SIZE=16")
    expect unaligned.starts_with("kernel read of 16 bytes at 0xc0101233:")
    expect unaligned.ends_with("\nphysical addresses 0x00401233 to 0x00401242")
    expect output_of("", "size=1 w user 0x08049120") == output_of("", "w user 0x08049120")
    expect output_of("pasted", "w size=8 0xc0100120") == """
      kernel write of 8 bytes at 0xc0100120: directory index 0x300, offset 0x100120
        directory[0x300]      present, writable, kernel only, 4 MB page frame 0x00000 (0x000001e3 at 0x00100c00)
      physical addresses 0x00100120 to 0x00100127
      """
  })
}

test "a sized access's fault or can't tell keeps its wording and exit code" with scenarios {
  with_tool(() => {
    expect output_of("", "w user 0x0804a120 size=8") == """
      user write of 8 bytes at 0x0804a120: directory index 0x020, table index 0x04a, offset 0x120
        directory[0x020]      present, writable, user, table frame 0x00101
        table 0x00101[0x04a]  present, read-only, user, page frame 0x12342
      page fault at 0x0804a120, page table level: write denied (W is clear)
      """
    expect output_of("pasted", "r user size=2 0x0804b010").ends_with(
      "\npage fault at 0x0804b010, page table level: not present (P is clear), error code 0x4"
    )
    expect output_of("pasted", "size=4 0x40000000", exit_code: 1)
      .ends_with("\ncan't tell: the word at 0x00100400 isn't in the dump")
  })
}

test "an access that runs over its page's end is answered from both pages" with scenarios {
  with_tool(() => {
    expect output_of("", "w user size=4 0x08049ffe") == """
      user write of 4 bytes at 0x08049ffe: directory index 0x020, table index 0x049, offset 0xffe
        directory[0x020]      present, writable, user, table frame 0x00101
        table 0x00101[0x049]  present, writable, user, page frame 0x12341
      continues in the next page at 0x0804a000: directory index 0x020, table index 0x04a, offset 0x000
        directory[0x020]      present, writable, user, table frame 0x00101
        table 0x00101[0x04a]  present, read-only, user, page frame 0x12342
      page fault at 0x0804a000, page table level: write denied (W is clear)
      """
    expect output_of("", "r user size=4 0x08049ffe")
      .ends_with("\nphysical addresses 0x12341ffe to 0x12342001")
    expect run_on(table_text.sample.replace("0x12342", "0x00777"), "size=4 0x08049ffe").stdout
      .ends_with("\nphysical addresses 0x12341ffe to 0x12341fff, then 0x00777000 to 0x00777001\n")
    expect output_of("pasted", "size=2 0x08000fff", exit_code: 1)
      .ends_with("\ncan't tell: the word at 0x00101004 isn't in the dump")
  })
}

test "a fault gives the address of the first byte that fails" with scenarios {
  with_tool(() => {
    expect output_of("", "r user size=4 0x0804affe") == """
      user read of 4 bytes at 0x0804affe: directory index 0x020, table index 0x04a, offset 0xffe
        directory[0x020]      present, writable, user, table frame 0x00101
        table 0x00101[0x04a]  present, read-only, user, page frame 0x12342
      continues in the next page at 0x0804b000: directory index 0x020, table index 0x04b, offset 0x000
        directory[0x020]      present, writable, user, table frame 0x00101
        table 0x00101[0x04b]  not present, writable, user, page frame 0x12343
      page fault at 0x0804b000, page table level: not present (P is clear)
      """
    expect output_of("", "w user size=4 0x0804affe")
      .ends_with("\npage fault at 0x0804affe, page table level: write denied (W is clear)")
    expect output_of("pasted", "w size=4 0xc03ffffe").ends_with(
      "\npage fault at 0xc0400000, directory level: write denied (W is clear), error code 0x3"
    )
    expect output_of("pasted", "r user size=2 0x0804afff").ends_with(
      "\npage fault at 0x0804b000, page table level: not present (P is clear), error code 0x4"
    )
  })
}

test "a size that's refused gets a reason that fits, and the run goes on" with scenarios {
  refusals: List<(Str, commands.Problem)> = [
    ("size=3 0x08049120", :bad_size),
    ("size=0 0x08049120", :bad_size),
    ("size=32 0x08049120", :bad_size),
    ("size=0x4 0x08049120", :bad_size),
    ("size=04 0x08049120", :bad_size),
    ("size= 0x08049120", :bad_size),
    ("size=4 size=4 0x08049120", :two_sizes),
    ("size=4", :no_address),
    ("size=4 0xfffffffd", :past_end),
    ("size=4 0xfffffffe", :past_end),
  ]

  with_tool(() => {
    for (line, problem) in refusals {
      expect run_command("", input: "{line}\nw user 0x0804a123\n") == CommandResult {
        exit_code: 1,
        stdout: spec_example,
        stderr: "pagewalk: {problem.message}\n",
      }
    }
  })
}

test "an access can run from a 4 MB page into an entry that's left out, or one that's listed"
    with scenarios {
  text = "cr3 0x5000\n0x5000: 0x00800087 0x00006007\ntable 0x6\n"
  with_tool(() => {
    expect run_on(text, "w user size=4 0x003ffffe") == CommandResult {
      stdout: """
        user write of 4 bytes at 0x003ffffe: directory index 0x000, offset 0x3ffffe
          directory[0x000]      present, writable, user, 4 MB page frame 0x00800 (0x00800087 at 0x00005000)
        continues in the next page at 0x00400000: directory index 0x001, table index 0x000, offset 0x000
          directory[0x001]      present, writable, user, table frame 0x00006 (0x00006007 at 0x00005004)
          table 0x00006[0x000]  not present (no entry is written, so 0x00000000 at 0x00006000)
        page fault at 0x00400000, page table level: not present (P is clear), error code 0x6

        """,
    }

    expect run_on(text + "0x000 PWU 0xc00", "w user size=4 0x003ffffe").stdout
      .ends_with("\nphysical addresses 0x00bffffe to 0x00c00001\n")
  })
}

test "an access can run into a table that isn't written" with scenarios {
  text = "directory\n0x0 PWU 0x1\n0x1 PWU 0x2\ntable 0x1\n0x3ff PWU 0x7\n"
  with_tool(() => {
    lines = run_on(text, "size=2 0x003fffff").stdout.lines()
    expect lines.size == 7
      and lines[5..] == [
        "  table 0x00002[0x000]  not present (no table is written for this frame)",
        "page fault at 0x00400000, page table level: not present (P is clear)",
      ]
  })
}
