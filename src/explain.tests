import ./fixtures { user_write }
import ./table_text { parse }

// Without cr3, every answer is decided.
fn lines_of(tables: Contents, access: Access) -> List<Text> {
  answered = answer(tables, access)
  expect answered.is_decided
  answered.lines
}

test "a successful walk shows both entries and the physical address" {
  access = Access { address: 0xc010_0abc, is_write: false, is_user: false }
  expect lines_of(parse(table_text.sample), access) == [
    "kernel read of 0xc0100abc: directory index 0x300, table index 0x100, offset 0xabc",
    "  directory[0x300]      present, writable, kernel only, table frame 0x00104",
    "  table 0x00104[0x100]  present, read-only, kernel only, page frame 0x00400",
    "physical address 0x00400abc",
  ]
}

test "a walk stops at a directory entry that isn't present" {
  expect lines_of(parse(table_text.sample), user_write(0xbfff_fff0)) == [
    "user write of 0xbffffff0: directory index 0x2ff, table index 0x3ff, offset 0xff0",
    "  directory[0x2ff]      not present, writable, user, table frame 0x00103",
    "page fault at 0xbffffff0, directory level: not present (P is clear)",
  ]
}

test "an entry or a table that was never written is pointed out" {
  expect lines_of(parse(""), user_write(0))[1]
    == "  directory[0x000]      not present (no entry is written for this index)"
  expect lines_of(parse("directory\n0x0 PWU 0x7\ntable 0x7"), user_write(0x1000))[2]
    == "  table 0x00007[0x001]  not present (no entry is written for this index)"
  expect lines_of(parse("directory\n0x0 PWU 0x7"), user_write(0x1000))[2]
    == "  table 0x00007[0x001]  not present (no table is written for this frame)"
}

// The spec's rules for a fault, worked out from the bits as they're written.
fn expected_fault(levels: [(Str, Str)], access: Access) -> Text? {
  for (name, bits) in levels {
    if not bits.has('P') { return "{name} level: not present (P is clear)" }
  }

  for (name, bits) in levels {
    lacks_w = access.is_write and not bits.has('W')
    lacks_u = access.is_user and not bits.has('U')
    if lacks_w and lacks_u {
      return "{name} level: write and user access denied (W and U are clear)"
    }

    if lacks_w { return "{name} level: write denied (W is clear)" }
    if lacks_u { return "{name} level: user access denied (U is clear)" }
  }

  none
}

// These write and split numbers a bit or a digit at a time, and share nothing with the program.
fn spelled(number: Int, digit_count: Int) -> Text {
  var text = "0x"
  for place in reverse 0..digit_count { text.push_char(hex_digits[number / 16.pow(place) % 16]) }
  text
}

const hex_digits: List<Char> = "0123456789abcdef".char_list()

fn bit_range(address: Int, high: Int, low: Int) -> Int {
  var value = 0
  for bit in reverse low..=high { value = value * 2 + address / 2.pow(bit) % 2 }
  value
}

table Bits | written: Str | words: Str {
  clear    | "---"        | "not present, read-only, kernel only"
  u        | "--U"        | "not present, read-only, user"
  w        | "-W-"        | "not present, writable, kernel only"
  wu       | "-WU"        | "not present, writable, user"
  p        | "P--"        | "present, read-only, kernel only"
  pu       | "P-U"        | "present, read-only, user"
  pw       | "PW-"        | "present, writable, kernel only"
  pwu      | "PWU"        | "present, writable, user"
}

// Works out a sized access's answer from each of its bytes' own answers, one byte after another.
fn expected_sized(access: Access, answer_for: fn(Access) -> List<Text>) -> List<Text> {
  if access.size == 1 { return answer_for(access) }
  var lines = List<Text>(), ranges = List<(Int, Int)>()
  for address in access.address..access.address + access.size {
    var answered = answer_for(Access { ..access, address, size: 1 })
    outcome = answered.pop() else panic("the answer is empty")
    page_size = if answered[1].contains("4 MB") { 0x40_0000 } else { 0x1000 }
    if address == access.address {
      answered[0] = answered[0].replace(" of ", " of {access.size} bytes at ")
      lines.append(answered)
    } else if address % page_size == 0 {
      answered[0] =
        "continues in the next page at {answered[0].cut_text(" of ").1 else panic("no of")}"
      lines.append(answered)
    }

    digits = outcome.strip_prefix("physical address 0x") else return lines + [outcome]

    physical = digits.parse_digits(16) else panic("the address isn't hexadecimal")
    if ranges.last() is some((_, last)) and last + 1 == physical {
      ranges[ranges.size - 1].1 = physical
    } else {
      ranges.push((physical, physical))
    }
  }

  spelled_ranges = ranges.map(((first, last)) => "{spelled(first, 8)} to {spelled(last, 8)}")
  lines + ["physical addresses {spelled_ranges.join(", then ")}"]
}

data Written { bits: Bits, frame: paging.Frame }

// Writes a table that has these two entries for the access, among others that it mustn't read, and
// checks every line of the answer.
fn check_answer(sized: Access, upper: Written, lower: Written) {
  access = Access { ..sized, size: 1 }
  address = spelled(access.address, 8)
  (upper_index, lower_index) =
    (bit_range(access.address, 31, 22), bit_range(access.address, 21, 12))
  (in_directory, in_table) = (spelled(upper_index, 3), spelled(lower_index, 3))
  offset = spelled(bit_range(access.address, 11, 0), 3)
  (table, page) = (spelled(upper.frame, 5), spelled(lower.frame, 5))
  (other_table, other_page) = (spelled(upper.frame ^ 1, 5), spelled(lower.frame ^ 1, 5))
  tables = parse("""
    table {other_table}
      {in_table} PWU {other_page}
    directory
      {spelled(upper_index ^ 1, 3)} PWU {other_table}
      {in_directory} {upper.bits.written} {table}
    table {table}
      {in_table} {lower.bits.written} {page}
      {spelled(lower_index ^ 1, 3)} PWU {other_page}
    """)

  mode = if access.is_user { "user" } else { "kernel" }
  kind = if access.is_write { "write" } else { "read" }
  var expected: List<Text> = [
    "{mode} {kind} of {address}: directory index {in_directory}, table index {in_table}, offset {offset}",
    "  directory[{in_directory}]      {upper.bits.words}, table frame {table}",
  ]

  if upper.bits.written.has('P') {
    expected.push("  table {table}[{in_table}]  {lower.bits.words}, page frame {page}")
  }

  levels: List<(Str, Str)> = [("directory", upper.bits.written), ("page table", lower.bits.written)]
  expected.push(match expected_fault(levels, access) {
    some(fault) => "page fault at {address}, {fault}"
    none => "physical address {page}{offset[2..]}"
  })

  expect lines_of(tables, access) == expected
  expect lines_of(tables, sized) == expected_sized(sized, byte => lines_of(tables, byte))
}

test "every combination of bits and access is explained as the spec says" {
  address = each(0, 0x0804_a123, 0xffff_ffff)
  check_answer(
    Access { address, is_write: each(false, true), is_user: each(false, true) },
    Written { bits: each(Bits.all), frame: 0x1 },
    Written { bits: each(Bits.all), frame: 0xfffff },
  )
}

test "each bit of an address or a frame shows in its own place" {
  bit = 1 << each(0..32)
  access = user_write(bit)
  upper = Written { bits: :pwu, frame: bit % 0x10_0000 }
  check_answer(access, upper, Written { bits: each(:pwu, :pu), frame: bit / 0x1000 })
}

test "any access through any entries is explained as the spec says" (
  access: Access,
  upper: Written,
  lower: Written,
) {
  check_answer(access, upper, lower)
}

// Answers a user's write of 0x0804a123 from these words of frame 0x100, which has the directory.
fn dumped_answer(words: [(paging.Index, Word)]) -> Answer {
  var memory = Dump { directory_frame: 0x100, by_heading: Map(), by_row: Map() }
  for (index, word) in words { memory.by_row.get_or_insert(0x100, Map())[index] = word }
  answer(:dump(memory), user_write(0x0804_a123))
}

test "a dump's answer has each word and where it lies, and a fault's error code" {
  expect dumped_answer([(0x020, 0x10_0067), (0x04a, 0x5_a3e6)]) == Answer {
    lines: [
      "user write of 0x0804a123: directory index 0x020, table index 0x04a, offset 0x123",
      "  directory[0x020]      present, writable, user, table frame 0x00100 (0x00100067 at 0x00100080)",
      "  table 0x00100[0x04a]  not present (0x0005a3e6 at 0x00100128)",
      "page fault at 0x0804a123, page table level: not present (P is clear), error code 0x6",
    ],
    is_decided: true,
  }
}

test "a 4 MB page has no table index" {
  expect dumped_answer([(0x020, 0x40_1085)]).lines == [
    "user write of 0x0804a123: directory index 0x020, offset 0x04a123",
    "  directory[0x020]      present, read-only, user, 4 MB page frame 0x00400 (0x00401085 at 0x00100080)",
    "page fault at 0x0804a123, directory level: write denied (W is clear), error code 0x7",
  ]
}

test "an unknown word is named, and neither kind of can't tell is decided" {
  expect dumped_answer([]) == Answer {
    lines: [
      "user write of 0x0804a123: directory index 0x020, table index 0x04a, offset 0x123",
      "  directory[0x020]      unknown",
      "can't tell: the word at 0x00100080 isn't in the dump",
    ],
    is_decided: false,
  }

  expect not dumped_answer([(0x020, 0x2087)]).is_decided
}

// A model of the walk through a dump, written from README.md. Memory is its words by address.

fn is_set(word: Int, bit: Int) -> Bool { bit_range(word, bit, bit) == 1 }

fn bits_of(word: Int) -> Bits {
  Bits.all[4 * bit_range(word, 0, 0) + 2 * bit_range(word, 1, 1) + bit_range(word, 2, 2)]
}

fn expected_dump_answer(cr3: Int, memory: Map<Int, Int>, access: Access) -> List<Text> {
  address = access.address
  start = "{if access.is_user { "user" } else { "kernel" }} {if access.is_write { "write" } else { "read" }} "
    + "of {spelled(address, 8)}: directory index {spelled(bit_range(address, 31, 22), 3)}, "
  var lines: List<Text> = [
    start + "table index {spelled(bit_range(address, 21, 12), 3)}, offset {spelled(address, 3)}",
  ]

  var levels = List<(Str, Str)>()
  var frame = bit_range(cr3, 31, 12)
  var offset = bit_range(address, 11, 0)
  for is_directory in [true, false] {
    index = if is_directory { bit_range(address, 31, 22) } else { bit_range(address, 21, 12) }
    place = if is_directory {
      "  directory[{spelled(index, 3)}]      "
    } else {
      "  table {spelled(frame, 5)}[{spelled(index, 3)}]  "
    }

    at = spelled(frame * 4096 + index * 4, 8)
    word = memory.get(frame * 4096 + index * 4)
      else return lines + [place + "unknown", "can't tell: the word at {at} isn't in the dump"]

    levels.push((if is_directory { "directory" } else { "page table" }, bits_of(word).written))
    origin = "({spelled(word, 8)} at {at})"
    if not is_set(word, 0) {
      lines.push(place + "not present {origin}")
      break
    }

    if is_directory and is_set(word, 7) {
      frame = bit_range(word, 31, 22) * 1024
      offset = bit_range(address, 21, 0)
      lines[0] = start + "offset {spelled(offset, 6)}"
      lines.push(place + "{bits_of(word).words}, 4 MB page frame {spelled(frame, 5)} {origin}")
      if bit_range(word, 21, 13) == 0 { break }
      return lines + ["can't tell: the 4 MB entry has some of bits 21 to 13 set"]
    }

    frame = bit_range(word, 31, 12)
    label = if is_directory { "table frame" } else { "page frame" }
    lines.push(place + "{bits_of(word).words}, {label} {spelled(frame, 5)} {origin}")
  }

  fault = expected_fault(levels, access)
    else return lines + ["physical address {spelled(frame * 4096 + offset, 8)}"]
  var code = if fault.contains("denied") { 1 } else { 0 }
  if access.is_write { code += 2 }
  if access.is_user { code += 4 }
  lines + ["page fault at {spelled(address, 8)}, {fault}, error code {spelled(code, 1)}"]
}

// Pastes these two words where the walk would look for them, and checks every line of the answer.
fn check_dump_answer(cr3: Word, access: Access, upper: Word?, lower: Word?) {
  var memory = Map<Int, Int>()
  if upper is some(parent) {
    if lower is some(word) {
      memory[bit_range(parent, 31, 12) * 4096 + bit_range(access.address, 21, 12) * 4] = word
    }

    memory[bit_range(cr3, 31, 12) * 4096 + bit_range(access.address, 31, 22) * 4] = parent
  }

  rows = memory.map((address, word) => "{spelled(address, 8)}: {spelled(word, 8)}\n")
  answered = answer(parse("cr3 {spelled(cr3, 8)}\n{rows.join("")}"), access)
  expect answered.lines == expected_sized(access, byte => expected_dump_answer(cr3, memory, byte))
  expect answered.is_decided == not answered.lines.any(line => line.starts_with("can't tell"))
}

test "every combination of pasted bits and access is explained as README.md says" {
  access = Access { address: 0x0804_a123, is_write: each(false, true), is_user: each(false, true) }
  upper = each(0..8) + each(0x1000, 0x1080, 0xffc0_1080, 0x2080)
  check_dump_answer(0x5000, access, upper, none)
  for bits in 0..8 { check_dump_answer(0x5000, access, upper, 0x1234_5080 + bits) }
}

test "each bit of cr3, an address or a pasted word has just its own effect" {
  bit = 1 << each(0..32)
  access = user_write(each(0, bit))
  check_dump_answer(bit, access, none, none)
  check_dump_answer(each(0x5000, bit), access, each(0x07, 0x87) ^ bit, 0x07 ^ bit)
  check_dump_answer(0x5000, access, 0x07, 0x07 ^ bit)
}

test "any access through any pasted words is explained as README.md says" (
  cr3: Word,
  access: Access,
  upper: Word?,
  lower: Word?,
) {
  check_dump_answer(cr3, access, upper, lower)
}

// There are few frames and indexes, so that the tables often lead to each other and to themselves.
type Few = Int where 0 <= it <= 2

fn entry_at(listed: Map<(Few, Few), (Bits, Few)>, frame: Few, index: Int) -> (Bits, Few)? {
  listed.get((frame, try Few.of(index)))
}

fn as_left_out(line: Str) -> Text { line.replace("(", "(no entry is written, so ") }

test "a table answers under headings as dumped in full, but shows what's left out" (
  listed: Map<(Few, Few), (Bits, Few)>,
) {
  var headings = "cr3 0x1000\n", rows = "cr3 0x1000\n0x0:"
  for frame in 0..=2 {
    headings.add(if frame == 1 { "directory\n" } else { "table 0x{frame}\n" })
    for index in 0..=2 {
      if listed.get((frame, index)) is some((bits, target)) {
        headings.add("0x{index} {bits.written} 0x{target}\n")
        flags = Int(bits.written.has('P'))
          + 2 * Int(bits.written.has('W'))
          + 4 * Int(bits.written.has('U'))
        rows.add(" 0x0000{target}00{flags}")
      } else {
        rows.add(" 0x00000000")
      }
    }

    rows.add(" 0x00000000".repeat(1021))
  }

  for place in 0..16 {
    access = user_write(place / 4 * 0x40_0000 + place % 4 * 0x1000)
    var expected = answer(parse(rows), access)
    parent = entry_at(listed, 1, place / 4)
    if parent is none {
      expected.lines[1] = as_left_out(expected.lines[1])
    } else if parent is some((bits, frame))
        and bits.written.has('P')
        and entry_at(listed, frame, place % 4) is none {
      expected.lines[2] = as_left_out(expected.lines[2])
    }

    expect answer(parse(headings), access) == expected
  }
}

// Calls `check` with each size and kind of access, at each address from 16 bytes below the
// boundary.
fn each_access_near(boundary: Address, check: fn(Access)) {
  for address in boundary - 16..=boundary {
    for size in [2, 4, 8, 16] {
      check(Access { address, is_write: false, is_user: false, size })
      check(user_write(address, size))
    }
  }
}

test "near a page's end, a sized access is answered as its bytes are" {
  (first, second, frame) = (each(Bits.all).written, each(Bits.all).written, each(0x6, 0x7, 0x8))
  tables = parse("""
    directory
      0x0 PWU 0x1
      0x1 {second} 0x2
    table 0x1
      0x000 {first} 0x7
      0x001 {second} 0x{frame}
      0x3ff {first} 0x7
    table 0x2
      0x000 PWU 0x{frame}
    """)

  each_access_near(each(0x1000, 0x40_0000), access => {
    expect lines_of(tables, access) == expected_sized(access, byte => lines_of(tables, byte))
  })
}

test "near a page's end in a dump, a sized access is answered as its bytes are" {
  // A table, one that denies the user, a missing one, an unknown one, and four kinds of 4 MB page.
  parents: List<Word?> = [none, 0x1007, 0x1003, 0x1006, 0x9007, 0x87, 0x40_0087, 0x85, 0x2087]
  pages: List<Word?> = [none, 0x40_0007, 0x3f_f007, 0x8005, 0x8006]
  var memory = Map.of_pairs([(0x1004, 0x40_0007), (0x1ffc, 0x3f_f007)])
  if parents[each(0..9)] is some(word) { memory[0x5000] = word }
  if parents[each(0..9)] is some(word) { memory[0x5004] = word }
  if pages[each(0..5)] is some(word) { memory[0x1000] = word }
  rows = memory.map((address, word) => "{spelled(address, 8)}: {spelled(word, 8)}\n")
  pasted = parse("cr3 0x5000\n{rows.join("")}")

  each_access_near(each(0x1000, 0x2000, 0x40_0000), access => {
    answered = answer(pasted, access)
    expect answered.lines
      == expected_sized(access, byte => expected_dump_answer(0x5000, memory, byte))
    expect answered.is_decided == not answered.lines.any(line => line.starts_with("can't tell"))
  })
}
