import ./table_text

fn user_write(text: Str, address: paging.Address) -> List<Text> {
  walk(table_text.parse(text), Access { address, is_write: true, is_user: true })
}

test "a successful walk shows both entries and the physical address" {
  access = Access { address: 0xc010_0abc, is_write: false, is_user: false }
  expect walk(table_text.parse(table_text.sample), access) == [
    "kernel read of 0xc0100abc: directory index 0x300, table index 0x100, offset 0xabc",
    "  directory[0x300]      present, writable, kernel only, table frame 0x00104",
    "  table 0x00104[0x100]  present, read-only, kernel only, page frame 0x00400",
    "physical address 0x00400abc",
  ]
}

test "a walk stops at a directory entry that isn't present" {
  expect user_write(table_text.sample, 0xbfff_fff0) == [
    "user write of 0xbffffff0: directory index 0x2ff, table index 0x3ff, offset 0xff0",
    "  directory[0x2ff]      not present, writable, user, table frame 0x00103",
    "page fault at 0xbffffff0, directory level: not present (P is clear)",
  ]
}

test "an entry or a table that was never written is pointed out" {
  expect user_write("", 0)[1]
    == "  directory[0x000]      not present (no entry is written for this index)"
  expect user_write("directory\n0x0 PWU 0x7\ntable 0x7", 0x1000)[2]
    == "  table 0x00007[0x001]  not present (no entry is written for this index)"
  expect user_write("directory\n0x0 PWU 0x7", 0x1000)[2]
    == "  table 0x00007[0x001]  not present (no table is written for this frame)"
}

// The spec's rules for a fault, worked out from the bits as they're written.
fn expected_fault(levels: [(Str, Str)], access: Access) -> Text? {
  for (name, bits) in levels {
    if not bits.has('P') { return "{name} level: not present (P is clear)" }
  }

  for (name, bits) in levels {
    lacks_w = access.is_write and not bits.has('W')
    lacks_u = access.is_user and not bits.has('U')
    if lacks_w and lacks_u {
      return "{name} level: write and user access denied (W and U are clear)"
    }

    if lacks_w { return "{name} level: write denied (W is clear)" }
    if lacks_u { return "{name} level: user access denied (U is clear)" }
  }

  none
}

test "every combination of bits and access ends as the spec says" {
  all_bits = ["---", "--U", "-W-", "-WU", "P--", "P-U", "PW-", "PWU"]
  (upper, lower) = (all_bits[each(0..8)], all_bits[each(0..8)])
  access = Access { address: 0x0804_a123, is_write: each(false, true), is_user: each(false, true) }
  tables = table_text.parse("directory\n0x20 {upper} 0x1\ntable 0x1\n0x4a {lower} 0xfffff")
  expected = match expected_fault([("directory", upper), ("page table", lower)], access) {
    some(fault) => "page fault at 0x0804a123, {fault}"
    none => "physical address 0xfffff123"
  }

  lines = walk(tables, access)
  expect lines.size == if upper.has('P') { 4 } else { 3 }
  expect lines[lines.size - 1] == expected
}
