import ./table_text

fn tables_of(text: Str) -> Tables {
  :tables(tables) = table_text.parse(text) else panic("the text has a cr3 line")
  tables
}

fn user_write(text: Str, address: paging.Address) -> List<Text> {
  walk(tables_of(text), Access { address, is_write: true, is_user: true })
}

test "a successful walk shows both entries and the physical address" {
  access = Access { address: 0xc010_0abc, is_write: false, is_user: false }
  expect walk(tables_of(table_text.sample), access) == [
    "kernel read of 0xc0100abc: directory index 0x300, table index 0x100, offset 0xabc",
    "  directory[0x300]      present, writable, kernel only, table frame 0x00104",
    "  table 0x00104[0x100]  present, read-only, kernel only, page frame 0x00400",
    "physical address 0x00400abc",
  ]
}

test "a walk stops at a directory entry that isn't present" {
  expect user_write(table_text.sample, 0xbfff_fff0) == [
    "user write of 0xbffffff0: directory index 0x2ff, table index 0x3ff, offset 0xff0",
    "  directory[0x2ff]      not present, writable, user, table frame 0x00103",
    "page fault at 0xbffffff0, directory level: not present (P is clear)",
  ]
}

test "an entry or a table that was never written is pointed out" {
  expect user_write("", 0)[1]
    == "  directory[0x000]      not present (no entry is written for this index)"
  expect user_write("directory\n0x0 PWU 0x7\ntable 0x7", 0x1000)[2]
    == "  table 0x00007[0x001]  not present (no entry is written for this index)"
  expect user_write("directory\n0x0 PWU 0x7", 0x1000)[2]
    == "  table 0x00007[0x001]  not present (no table is written for this frame)"
}

// The spec's rules for a fault, worked out from the bits as they're written.
fn expected_fault(levels: [(Str, Str)], access: Access) -> Text? {
  for (name, bits) in levels {
    if not bits.has('P') { return "{name} level: not present (P is clear)" }
  }

  for (name, bits) in levels {
    lacks_w = access.is_write and not bits.has('W')
    lacks_u = access.is_user and not bits.has('U')
    if lacks_w and lacks_u {
      return "{name} level: write and user access denied (W and U are clear)"
    }

    if lacks_w { return "{name} level: write denied (W is clear)" }
    if lacks_u { return "{name} level: user access denied (U is clear)" }
  }

  none
}

// These write and split numbers a bit or a digit at a time, and share nothing with the program.
fn spelled(number: Int, digit_count: Int) -> Text {
  var text = "0x"
  for place in reverse 0..digit_count { text.push_char(hex_digits[number / 16.pow(place) % 16]) }
  text
}

const hex_digits: List<Char> = "0123456789abcdef".char_list()

fn bit_range(address: Int, high: Int, low: Int) -> Int {
  var value = 0
  for bit in reverse low..=high { value = value * 2 + address / 2.pow(bit) % 2 }
  value
}

table Bits | written: Str | words: Str {
  clear    | "---"        | "not present, read-only, kernel only"
  u        | "--U"        | "not present, read-only, user"
  w        | "-W-"        | "not present, writable, kernel only"
  wu       | "-WU"        | "not present, writable, user"
  p        | "P--"        | "present, read-only, kernel only"
  pu       | "P-U"        | "present, read-only, user"
  pw       | "PW-"        | "present, writable, kernel only"
  pwu      | "PWU"        | "present, writable, user"
}

data Written { bits: Bits, frame: paging.Frame }

// Writes a table that has these two entries for the access, among others that it mustn't read, and
// checks every line of the answer.
fn check_answer(access: Access, upper: Written, lower: Written) {
  address = spelled(access.address, 8)
  (upper_index, lower_index) =
    (bit_range(access.address, 31, 22), bit_range(access.address, 21, 12))
  (in_directory, in_table) = (spelled(upper_index, 3), spelled(lower_index, 3))
  offset = spelled(bit_range(access.address, 11, 0), 3)
  (table, page) = (spelled(upper.frame, 5), spelled(lower.frame, 5))
  (other_table, other_page) = (spelled(upper.frame ^ 1, 5), spelled(lower.frame ^ 1, 5))
  tables = tables_of("""
    table {other_table}
      {in_table} PWU {other_page}
    directory
      {spelled(upper_index ^ 1, 3)} PWU {other_table}
      {in_directory} {upper.bits.written} {table}
    table {table}
      {in_table} {lower.bits.written} {page}
      {spelled(lower_index ^ 1, 3)} PWU {other_page}
    """)

  mode = if access.is_user { "user" } else { "kernel" }
  kind = if access.is_write { "write" } else { "read" }
  var expected: List<Text> = [
    "{mode} {kind} of {address}: directory index {in_directory}, table index {in_table}, offset {offset}",
    "  directory[{in_directory}]      {upper.bits.words}, table frame {table}",
  ]

  if upper.bits.written.has('P') {
    expected.push("  table {table}[{in_table}]  {lower.bits.words}, page frame {page}")
  }

  levels: List<(Str, Str)> = [("directory", upper.bits.written), ("page table", lower.bits.written)]
  expected.push(match expected_fault(levels, access) {
    some(fault) => "page fault at {address}, {fault}"
    none => "physical address {page}{offset[2..]}"
  })

  expect walk(tables, access) == expected
}

test "every combination of bits and access is explained as the spec says" {
  address = each(0, 0x0804_a123, 0xffff_ffff)
  check_answer(
    Access { address, is_write: each(false, true), is_user: each(false, true) },
    Written { bits: each(Bits.all), frame: 0x1 },
    Written { bits: each(Bits.all), frame: 0xfffff },
  )
}

test "each bit of an address or a frame shows in its own place" {
  bit = 1 << each(0..32)
  access = Access { address: bit, is_write: true, is_user: true }
  upper = Written { bits: :pwu, frame: bit % 0x10_0000 }
  check_answer(access, upper, Written { bits: each(:pwu, :pu), frame: bit / 0x1000 })
}

test "any access through any entries is explained as the spec says" (
  access: Access,
  upper: Written,
  lower: Written,
) {
  check_answer(access, upper, lower)
}

// Answers a user's write of 0x0804a123 from these words of frame 0x100, which has the directory.
fn dumped_answer(words: [(paging.Index, Word)]) -> Answer {
  var memory = Dump { directory_frame: 0x100, by_heading: Map(), by_row: Map() }
  for (index, word) in words { memory.by_row.get_or_insert(0x100, Map())[index] = word }
  dump_walk(memory, Access { address: 0x0804_a123, is_write: true, is_user: true })
}

test "a dump's answer has each word and where it lies, and a fault's error code" {
  expect dumped_answer([(0x020, 0x10_0067), (0x04a, 0x5_a3e6)]) == Answer {
    lines: [
      "user write of 0x0804a123: directory index 0x020, table index 0x04a, offset 0x123",
      "  directory[0x020]      present, writable, user, table frame 0x00100 (0x00100067 at 0x00100080)",
      "  table 0x00100[0x04a]  not present (0x0005a3e6 at 0x00100128)",
      "page fault at 0x0804a123, page table level: not present (P is clear), error code 0x6",
    ],
    is_decided: true,
  }
}

test "a 4 MB page has no table index" {
  expect dumped_answer([(0x020, 0x40_1085)]).lines == [
    "user write of 0x0804a123: directory index 0x020, offset 0x04a123",
    "  directory[0x020]      present, read-only, user, 4 MB page frame 0x00400 (0x00401085 at 0x00100080)",
    "page fault at 0x0804a123, directory level: write denied (W is clear), error code 0x7",
  ]
}

test "an unknown word is named, and neither kind of can't tell is decided" {
  expect dumped_answer([]) == Answer {
    lines: [
      "user write of 0x0804a123: directory index 0x020, table index 0x04a, offset 0x123",
      "  directory[0x020]      unknown",
      "can't tell: the word at 0x00100080 isn't in the dump",
    ],
    is_decided: false,
  }

  expect not dumped_answer([(0x020, 0x2087)]).is_decided
}
