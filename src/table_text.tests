fn tables_of(text: Str) -> Tables {
  :tables(tables) = parse(text) else panic("the text has a cr3 line")
  tables
}

fn dump_of(text: Str) -> Dump {
  :dump(memory) = parse(text) else panic("the text has no cr3 line")
  memory
}

test "each bit and the frame are read from their own place" {
  tables = tables_of("directory\n0x1 P-- 0xa\n0x2 -W- 0xb\ntable 0xfffff\n0x3ff --U 0xc")
  clear = Entry { is_present: false, is_writable: false, is_user: false, frame: 0 }
  expect tables.directory.get(1) == Entry { ..clear, is_present: true, frame: 0xa }
  expect tables.directory.get(2) == Entry { ..clear, is_writable: true, frame: 0xb }
  expect tables.by_frame.get(0xfffff)?.get(0x3ff) == Entry { ..clear, is_user: true, frame: 0xc }
}

test "case, spacing, comments, line endings and the order of sections don't matter" {
  expect parse("\u{feff}TABLE 0X0A#é\r\n\r\n\t0x02\tp-u  0xB \r\n Directory\r\n0x1 pWu 0xa # x\r\n")
    == parse("directory\n0x1 PWU 0xa\ntable 0xa\n0x2 P-U 0xb")
}

test "a text with no entries maps nothing" {
  expect tables_of(each("", "# nothing", "directory"))
    == Tables { directory: Map(), by_frame: Map() }
}

test "the sample has no mistakes" { expect tables_of(sample).by_frame.size == 4 }

fn expect_mistake(text: Str, line_number: Int, problem: Problem) {
  _ = parse(text) catch mistake {
    expect mistake == Mistake { line_number, problem }
    return
  }

  panic("the text was accepted")
}

test "a mistake is reported with its line" {
  expect_mistake("# comment\n\n0x1 PWU 0x1", 3, :outside_section)
  expect_mistake(
    each("table", "dir", "directory 0x1", "0x1 PWU", "0x1 P W U 0x1"),
    1,
    :unknown_line,
  )
  expect_mistake("directory\n{each("0x400", "1", "-0x1")} PWU 0x1", 2, :bad_index)
  expect_mistake("directory\n0x1 {each("PW", "WPU", "PWUU", "111", "Pé")} 0x1", 2, :bad_bits)
  expect_mistake("directory\n0x1 PWU {each("0x100000", "101")}", 2, :bad_frame)
  expect_mistake("table 0x100000", 1, :bad_frame)
}

test "a carriage return inside a line is a mistake, and never hides what follows it" {
  expect_mistake(sample.replace("\n", "\r"), 1, :inner_return)
  expect_mistake("directory\n0x1 PWU 0x1 # code\r0x2 PWU 0x2\n", 2, :inner_return)
  expect_mistake("table\r0x1", 1, :inner_return)
  expect parse("\rdirectory\r\r\n0x1 PWU 0x1 # code\r") == parse("directory\n0x1 PWU 0x1")
}

test "nothing is silently replaced by a later line" {
  expect_mistake("directory\ntable 0x1\ndirectory", 3, :second_directory)
  expect_mistake("table 0x1\ntable 0x2\ntable 0x01", 3, :second_table)
  expect_mistake("{each("directory", "table 0x1")}\n0x1 PWU 0x1\n0x01 --- 0x2", 3, :second_entry)
}

test "cr3 gives the directory's frame, whose heading can be written either way" {
  memory = dump_of("# mine\n\nCR3 0xfffff018\n{each("directory", "table 0xfffff")}\n0x1 P-U 0xa")
  expect memory.directory_frame == 0xfffff and memory.by_heading.keys() == [0xfffff]
  expect memory.by_heading[0xfffff].get(1)
    == Entry { is_present: true, is_writable: false, is_user: true, frame: 0xa }
}

test "the sample's last comment shows a dump that has no mistakes" {
  example = sample.lines().filter_map(line => line.strip_prefix("#   "))
  expect dump_of(example.join("\n")).entry_count() == 8
}

test "cr3 comes once, first, with one 32-bit value" {
  expect_mistake(each("cr3", "cr3 100000", "cr3 0x100000000", "cr3 0x1 0x2"), 1, :bad_cr3)
  expect_mistake("{each("cr3 0x0", "directory", "table 0x1")}\n\ncr3 0x0", 3, :late_cr3)
}

test "with cr3, no frame has two headings" {
  (first, second) = (each("directory", "table 0x1"), each("directory", "table 0x1"))
  expect_mistake("cr3 0x1000\n{first}\n{second}", 3, :second_heading)
  expect_mistake("cr3 0x1000\ntable 0x2\ntable 0x2", 3, :second_table)
}

test "a row's words lie 4 bytes apart, and may run into the next frame" {
  address = each("0x100ff8", "00100FF8", "0X0100ff8", "0000000000100ff8")
  rows = dump_of(
    "cr3 0x0\n{address}: 0x00000001\t0xFFFFFFFF 0x00000000 # c\r\nfffffffc: 0x00000004"
  ).by_row
  expect rows == Map.of_pairs([
    (0x100, Map.of_pairs([(0x3fe, 1), (0x3ff, 0xffff_ffff)])),
    (0x101, Map.of_pairs([(0, 0)])),
    (0xfffff, Map.of_pairs([(0x3ff, 4)])),
  ])
}

test "a row doesn't end the section above it" {
  expect parse("cr3 0x0\ntable 0x1\n0x2000: 0x00000001\n0x0 PWU 0x1")
    == parse("cr3 0x0\n0x2000: 0x00000001\ntable 0x1\n0x0 PWU 0x1")
  expect_mistake("cr3 0x0\n0x2000: 0x00000001\n0x0 PWU 0x1", 3, :outside_section)
}

test "a row's address is one aligned 32-bit number, and is followed by a space" {
  address = each("0x", "0x0x0", "-4", "g0", "0:", "100000000", "10000000000000000")
  expect_mistake("cr3 0x0\n{address}: 0x00000001", 2, :bad_row_address)
  expect_mistake("cr3 0x0\n{each("0x0:0x00000001", "0x0 0x00000001")}", 2, :unknown_in_dump)
}

test "a row can't run into a word or a heading's frame that's already given" {
  expect_mistake("cr3 0x0\n0x2000: 0x00000001\n0x1ffc: 0x00000001 0x00000001", 3, :second_word)
  expect_mistake(
    "cr3 0x2000\n{each("directory", "table 0x2")}\n0x1ffc: 0x00000001 0x00000001",
    3,
    :row_after_heading,
  )
  expect_mistake(
    "cr3 0x2000\n0x1ffc: 0x00000001 0x00000001\n{each("directory", "table 0x2")}",
    3,
    :heading_after_row,
  )
}

test "without cr3, a row asks for it, and other lines with a colon are faulty headings or entries" {
  expect_mistake(
    "directory\n{each("0x0: 0x00000001", "00000000: 0x00000001 0x00000002")}\ncr3 0x0",
    2,
    :row_without_cr3,
  )
  expect_mistake("directory:", 1, :unknown_line)
  expect_mistake(each("20:", "table: 0x1"), 1, :unknown_line)
  expect_mistake("directory\n{each("0x020", "20")}: PWU 0x1", 2, :bad_index)
}

test "without cr3, each kind of faulty row is a faulty entry if it has three parts, or else unknown" {
  start = each("0x1122: 0x00000001", "g0: 0x00000001", "20: 1", "0x0: 00000001")
  expect_mistake("directory\n{start} 0x00000002 # comment", 2, :bad_index)
  expect_mistake("directory\n{start} # comment", 2, :unknown_line)
  expect_mistake("directory\n0xfffffffc: 0x00000001 0x00000002", 2, :bad_index)
  expect_mistake("directory\n0xfffffffc:{" 0x00000001".repeat(3)}", 2, :unknown_line)
}

test "a row's address without 0x has at least eight digits, with cr3 or without" {
  address = each("0", "2").repeat(each(0..8))
  expect_mistake("{each("cr3 0x0", "directory")}\n{address}: 0x00000001", 2, :short_row_address)
}

test "a row's word has exactly eight digits, with cr3 or without" {
  word = "0x" + each("0", "1").repeat(each(0, 1, 5, 7, 9, 16))
  row = each("0x0: {word}", "0x0: {word} 0x00000001", "0x0: 0x00000001 {word} # comment")
  expect_mistake("{each("cr3 0x0", "directory")}\n{row}\n", 2, :bad_word)
}

test "wherever a paste is cut off, each word that's read from it is whole" {
  row = "0000000000101120: 0x12340025 0x12341067"
  text = "cr3 0x0\n{row[..each(1..=row.size)]}{each("", "\n", "\r\n")}"
  if text.contains(row) {
    expect dump_of(text).by_row[0x101].values() == [0x1234_0025, 0x1234_1067]
  } else if text.trim().ends_with("0x12340025") {
    expect dump_of(text).by_row[0x101].values() == [0x1234_0025]
  } else {
    expect parse(text) fails Mistake { line_number: 2, .. }
  }
}

type Width = Int where 1 <= it <= 20

test "wherever a paste begins in a good row, it's refused or the row stays where it was" (
  place: Address,
  width: Width,
  has_0x: Bool,
  word: Word,
) {
  digits = (place / 16 * 16).hex(width)
  address = if has_0x { "0x{digits}" } else { digits.pad_start(8, '0') }
  row = "{address}:{" 0x{word.hex(8)}".repeat(4)}"
  whole = dump_of("cr3 0x0\n{row}")
  for at in 1..row.size {
    expect real_reading("cr3 0x0\n{row[at..]}") is :refused(2)
      or dump_of("cr3 0x0\n{row[at..]}") == whole
  }
}

fn written(entries: Entries) -> Text {
  var text = ""
  for index, entry in entries {
    present = if entry.is_present { "P" } else { "-" }
    writable = if entry.is_writable { "W" } else { "-" }
    user = if entry.is_user { "U" } else { "-" }
    text.add("0x{index.hex(1)} {present}{writable}{user} 0x{entry.frame.hex(1)}\n")
  }

  text
}

test "any table reads back as it was written" (tables: Tables) {
  var text = "directory\n{written(tables.directory)}"
  for frame, entries in tables.by_frame { text.add("table 0x{frame.hex(1)}\n{written(entries)}") }
  expect tables_of(text) == tables
}

// A second reader, written from README.md and NOTES.md, which shares no code with the real one.

type Reading = read(Contents) | refused(line_number: Int)

fn plain_words(line: Str) -> List<Text> {
  var words: List<Text> = [""]
  for char in line.chars {
    if char == '#' { break }
    if char is ' ' | '\t' | '\r' | '\u{c}' {
      words.push("")
    } else {
      words[words.size - 1].push_char(char.lower_ascii())
    }
  }

  words.filter(word => word != "")
}

fn plain_number(word: Str, limit: Int) -> Int? {
  if not word.starts_with("0x") or word == "0x" { return none }
  var number = 0
  for digit in word.bytes[2..] {
    number = number * 16 + try "0123456789abcdef".bytes.find(digit)
    if number > limit { return none }
  }

  number
}

// Returns each word of a row with its address.
fn plain_row(start: Str, words: [Text]) -> List<(Int, Int)>? {
  if words.is_empty() or (start.size < 8 and not start.has('x')) { return none }
  var address = try (plain_number(start, 0xffff_ffff) else plain_number("0x{start}", 0xffff_ffff))
  var placed = List<(Int, Int)>()
  for word in words {
    if address % 4 != 0 or address > 0xffff_ffff or word.size != 10 { return none }
    placed.push((address, try plain_number(word, 0xffff_ffff)))
    address += 4
  }

  placed
}

// Returns none if any of the lines has a mistake.
fn plain_contents(lines: [Str]) -> Contents? {
  var cr3_frame: Int? = none, placed = List<(Int, Int)>()
  var sections = List<(Int?, Entries)>()  // Without cr3, the directory has no frame.
  for at, line in lines {
    if line.split('\r').filter(piece => not piece.is_blank()).size > 1 { return none }
    words = plain_words(line)
    match words {
      [] => {}
      ["cr3", value] if lines[..at].all(above => plain_words(above).is_empty()) => {
        cr3_frame = (try plain_number(value, 0xffff_ffff)) / 0x1000
      }
      [start, ..] if start.ends_with(":") and cr3_frame is not none => {
        placed.append(try plain_row(start[..start.size - 1], words[1..]))
      }
      ["directory"] => sections.push((cr3_frame, Map()))
      ["table", frame] => sections.push((some(try plain_number(frame, 0xfffff)), Map()))
      [index_word, bits, frame] => {
        if bits is not "---" | "--u" | "-w-" | "-wu" | "p--" | "p-u" | "pw-" | "pwu" { return none }
        index = try plain_number(index_word, 0x3ff)
        if sections.is_empty() or sections[sections.size - 1].1.has(index) { return none }
        sections[sections.size - 1].1[index] = Entry {
          is_present: bits.has('p'),
          is_writable: bits.has('w'),
          is_user: bits.has('u'),
          frame: try plain_number(frame, 0xfffff),
        }
      }
      else => return none
    }
  }

  var tables = Tables { directory: Map(), by_frame: Map() }
  for (name, entries) in sections {
    if sections.count(other => other.0 == name) > 1 { return none }
    if name is some(frame) { tables.by_frame[frame] = entries } else { tables.directory = entries }
  }

  directory_frame = cr3_frame else return :tables(tables)
  var memory = Dump { directory_frame, by_heading: tables.by_frame, by_row: Map() }
  for (address, word) in placed {
    frame = address >> 12
    if placed.count(other => other.0 == address) > 1 or memory.by_heading.has(frame) { return none }
    memory.by_row.get_or_insert(frame, Map())[(address >> 2) & 0x3ff] = word
  }

  :dump(memory)
}

fn plain_reading(text: Str) -> Reading {
  lines = text.trim_prefix("\u{feff}").split('\n').list()
  if plain_contents(lines) is some(contents) { return :read(contents) }
  var count = 1
  while plain_contents(lines[..count]) is not none { count += 1 }
  :refused(count)
}

fn real_reading(text: Str) -> Reading {
  :read(parse(text) catch mistake { return :refused(mistake.line_number) })
}

fn expect_same_reading(bytes: [u8]) {
  text = bytes.utf8_lossy()
  expect real_reading(text) == plain_reading(text)
}

test "a damaged table is read just as it stands, or refused at its first mistake" (
  position: u16,
  new_byte: u8?,
) {
  var bytes = copy sample.bytes
  at = Int(position) % bytes.size
  if new_byte is some(byte) { bytes[at] = byte } else { bytes.truncate(at) }
  expect_same_reading(bytes)
}

// One changed digit can put a number out of range here, or repeat an index or a table.
const small =
  "directory\n0x3ff P-U 0xfffff\n0x3fe -W- 0x1 # c\ntable 0x1\n0x3ff PWU 0x2\ntable 0x2\n"

// Here it can also move a row onto another, into a heading's frame or past the end.
const small_dump = "cr3 0xffff1000\ndirectory\n00002ffc: 0x00000001 0xffffffff\n0x1 P-U 0x2\n0x3004: 0x00000000\nfffffff8: 0x00000001 0x00000002\ntable 0x4"

test "no slip of one byte is guessed at" {
  text: Str = each(small, small_dump)
  at = each(0..text.size)
  (before, after) = (text.bytes[..at], text.bytes[at + 1..])
  expect_same_reading(before + after)
  for byte in u8(0)..=u8(255) {
    expect_same_reading(concat([before, [byte], after]))
    expect_same_reading(concat([before, [byte], text.bytes[at..]]))
  }
}

test "lines in any order are read just as they stand, or refused at the first mistake" {
  choices: List<Str> = [
    "",
    "directory",
    "table 0x0",
    "table 0x1",
    "0x0 PWU 0x1",
    "0x00 --- 0x2",
    "0x1 P-U 0x0",
    "0x1 PWU",
  ]

  start = "{choices[each(0..8)]}\n{choices[each(0..8)]}"
  for third in choices {
    for fourth in choices {
      for fifth in choices { expect_same_reading("{start}\n{third}\n{fourth}\n{fifth}") }
    }
  }
}

test "cr3, headings and rows in any order are read as they stand, or refused at the first mistake" {
  choices: List<Str> = [
    "# comment",
    "cr3 0x1000",
    "directory",
    "table 0x1",
    "table 0x2",
    "0x0 PWU 0x1",
    "0x1ffc: 0x00000001",
    "0x1ffc: 0x00000002 0x00000003",
    "0x2000: 0x00000003 0x00000004",
    "0x2004: 0x00000005",
  ]

  start = "{choices[each(0..10)]}\n{choices[each(0..10)]}"
  for third in choices {
    for fourth in choices {
      for fifth in choices { expect_same_reading("{start}\n{third}\n{fourth}\n{fifth}") }
    }
  }
}
