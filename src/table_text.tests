test "each bit and the frame are read from their own place" {
  tables = parse("directory\n0x1 P-- 0xa\n0x2 -W- 0xb\ntable 0xfffff\n0x3ff --U 0xc")
  clear = Entry { is_present: false, is_writable: false, is_user: false, frame: 0 }
  expect tables.directory.get(1) == Entry { ..clear, is_present: true, frame: 0xa }
  expect tables.directory.get(2) == Entry { ..clear, is_writable: true, frame: 0xb }
  expect tables.by_frame.get(0xfffff)?.get(0x3ff) == Entry { ..clear, is_user: true, frame: 0xc }
}

test "case, spacing, comments, line endings and the order of sections don't matter" {
  expect parse("\u{feff}TABLE 0X0A#é\r\n\r\n\t0x02\tp-u  0xB \r\n Directory\r\n0x1 pWu 0xa # x\r\n")
    == parse("directory\n0x1 PWU 0xa\ntable 0xa\n0x2 P-U 0xb")
}

test "a text with no entries maps nothing" {
  expect parse(each("", "# nothing", "directory")) == Tables { directory: Map(), by_frame: Map() }
}

test "the sample has no mistakes" { expect parse(sample).by_frame.size == 4 }

fn expect_mistake(text: Str, line_number: Int, problem: Problem) {
  _ = parse(text) catch mistake {
    expect mistake == Mistake { line_number, problem }
    return
  }

  panic("the text was accepted")
}

test "a mistake is reported with its line" {
  expect_mistake("# comment\n\n0x1 PWU 0x1", 3, :outside_section)
  expect_mistake(
    each("table", "dir", "directory 0x1", "0x1 PWU", "0x1 P W U 0x1"),
    1,
    :unknown_line,
  )
  expect_mistake("directory\n{each("0x400", "1", "-0x1")} PWU 0x1", 2, :bad_index)
  expect_mistake("directory\n0x1 {each("PW", "WPU", "PWUU", "111", "Pé")} 0x1", 2, :bad_bits)
  expect_mistake("directory\n0x1 PWU {each("0x100000", "101")}", 2, :bad_frame)
  expect_mistake("table 0x100000", 1, :bad_frame)
}

test "a carriage return inside a line is a mistake, and never hides what follows it" {
  expect_mistake(sample.replace("\n", "\r"), 1, :inner_return)
  expect_mistake("directory\n0x1 PWU 0x1 # code\r0x2 PWU 0x2\n", 2, :inner_return)
  expect_mistake("table\r0x1", 1, :inner_return)
  expect parse("\rdirectory\r\r\n0x1 PWU 0x1 # code\r") == parse("directory\n0x1 PWU 0x1")
}

test "nothing is silently replaced by a later line" {
  expect_mistake("directory\ntable 0x1\ndirectory", 3, :second_directory)
  expect_mistake("table 0x1\ntable 0x2\ntable 0x01", 3, :second_table)
  expect_mistake("{each("directory", "table 0x1")}\n0x1 PWU 0x1\n0x01 --- 0x2", 3, :second_entry)
}

fn written(entries: Entries) -> Text {
  var text = ""
  for index, entry in entries {
    present = if entry.is_present { "P" } else { "-" }
    writable = if entry.is_writable { "W" } else { "-" }
    user = if entry.is_user { "U" } else { "-" }
    text.add("0x{index.hex(1)} {present}{writable}{user} 0x{entry.frame.hex(1)}\n")
  }

  text
}

test "any table reads back as it was written" (tables: Tables) {
  var text = "directory\n{written(tables.directory)}"
  for frame, entries in tables.by_frame { text.add("table 0x{frame.hex(1)}\n{written(entries)}") }
  expect parse(text) == tables
}

test "a damaged table is read, or refused at one of its lines" (position: u16, new_byte: u8?) {
  var bytes = copy sample.bytes
  at = Int(position) % bytes.size
  if new_byte is some(byte) { bytes[at] = byte } else { bytes.truncate(at) }
  text = bytes.utf8_lossy()
  _ = parse(text) catch mistake {
    expect 1 <= mistake.line_number <= text.lines().size
    return
  }
}
