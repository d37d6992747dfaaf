// The format, as the claims use it. It's written from README.md and NOTES.md, and calls none
// of the reader's code.
part of table_text

// Returns what a line says by itself, or none if it isn't written correctly.
spec fn meaning(line: Str) -> Line? {
  if line.trim().has('\r') { return none }
  words = line.bytes.cut('#').0.map(byte => byte.lower_ascii()).word_list()
  match words {
    [] => :blank
    [first, ..] if first.last() == ':' => :row(try row_meaning(first[..first.size - 1], words[1..]))
    ["cr3", value] if hex.is_number_up_to(value, 0xffff_ffff) => :cr3(hex.value_of(value) / 4096)
    ["directory"] => :heading(:directory)
    ["table", frame] if hex.is_number_up_to(frame, 0xf_ffff) =>
      :heading(:page_table(hex.value_of(frame)))
    [index, bits, frame] if hex.is_number_up_to(index, 0x3ff) => if entry_meaning(bits, frame)
        is some(entry) {
      :entry(hex.value_of(index), entry)
    } else {
      none
    }
    else => none
  }
}

spec fn row_meaning(address: [u8], words: [[u8]]) -> Row? {
  if not address.starts_with("0x") and address.size < 8 { return none }
  with_0x = if address.starts_with("0x") { address } else { "0x".bytes + address }
  if not hex.is_number_up_to(with_0x, 0xffff_ffff) { return none }
  start = hex.value_of(with_0x)
  if start % 4 != 0 or words.is_empty() or start + 4 * words.size - 1 > 0xffff_ffff { return none }
  if not every word in words { is_word(word) } { return none }
  Row { start, words: words.map(word => hex.value_of(word)) }
}

spec fn is_word(word: [u8]) -> Bool {
  hex.is_number_up_to(word, 0xffff_ffff) and word.size == 2 + 8
}

// Returns the word that has the byte at this address.
spec fn Row.word_at(self, address: Int) -> Word? {
  if address >= @start { @words.get((address - @start) / 4) } else { none }
}

spec fn Row.reaches(self, frame: Frame) -> Bool {
  @start / 4096 <= frame <= (@start + 4 * @words.size - 1) / 4096
}

spec fn entry_meaning(bits: [u8], frame: [u8]) -> Entry? {
  [p, w, u] = bits else return none
  if not (p is 'p' | '-' and w is 'w' | '-' and u is 'u' | '-') { return none }
  if not hex.is_number_up_to(frame, 0xf_ffff) { return none }
  Entry {
    is_present: p != '-',
    is_writable: w != '-',
    is_user: u != '-',
    frame: hex.value_of(frame),
  }
}

spec fn are_blank(lines: [Str]) -> Bool {
  every line in lines { meaning(line) == Line.blank }
}

spec fn written_cr3(lines: [Str]) -> Frame? {
  last = try lines.last()
  if meaning(last) is some(:cr3(frame)) { frame } else { written_cr3(lines[..lines.size - 1]) }
}

// With cr3, "directory" is the heading for its frame.
spec fn section_of(heading: Section, cr3_frame: Frame?) -> Section {
  if heading == :directory and cr3_frame is some(frame) { :page_table(frame) } else { heading }
}

spec fn begun_by(line: Line?, cr3_frame: Frame?) -> Section? {
  if line is some(:heading(heading)) { section_of(heading, cr3_frame) } else { none }
}

spec fn last_heading(lines: [Str]) -> Section? {
  last = try lines.last()
  above = lines[..lines.size - 1]
  begun_by(meaning(last), written_cr3(above)) else last_heading(above)
}

spec fn has_heading(lines: [Str], section: Section) -> Bool {
  last = lines.last() else return false
  above = lines[..lines.size - 1]
  begun_by(meaning(last), written_cr3(above)) == section or has_heading(above, section)
}

spec fn written_entry(lines: [Str], section: Section, index: Index) -> Entry? {
  last = try lines.last()
  above = lines[..lines.size - 1]
  if meaning(last) is some(:entry(at, entry)) and at == index and last_heading(above) == section {
    return entry
  }

  written_entry(above, section, index)
}

spec fn written_word(lines: [Str], address: Address) -> Word? {
  last = try lines.last()
  if meaning(last) is some(:row(row)) and row.word_at(address) is some(word) { return word }
  written_word(lines[..lines.size - 1], address)
}

spec fn has_row_in(lines: [Str], frame: Frame) -> Bool {
  last = lines.last() else return false
  meaning(last) is some(:row(row)) and row.reaches(frame)
    or has_row_in(lines[..lines.size - 1], frame)
}

spec fn is_mistake(line: Str, above: [Str]) -> Bool {
  said = meaning(line) else return true
  match said {
    :blank => false
    :cr3(_) => not are_blank(above)
    :heading(heading) => {
      section = section_of(heading, written_cr3(above))
      has_heading(above, section) or section is :page_table(frame) and has_row_in(above, frame)
    }
    :row(row) => written_cr3(above) is none or any address: Address {
      row.word_at(address) is not none
        and (written_word(above, address) is not none
          or has_heading(above, :page_table(address / 4096)))
    }
    :entry(index, _) => match last_heading(above) {
      some(section) => written_entry(above, section, index) is not none
      none => true
    }
  }
}

spec fn has_no_mistake(lines: [Str]) -> Bool {
  every at, line in lines { not is_mistake(line, lines[..at]) }
}

spec fn entry_in(
  directory: Entries,
  by_frame: Map<Frame, Entries>,
  section: Section,
  index: Index,
) -> Entry? {
  match section {
    :directory => directory.get(index)
    :page_table(frame) => (try by_frame.get(frame)).get(index)
  }
}

spec fn word_in(by_row: Rows, address: Address) -> Word? {
  (try by_row.get(address / 4096)).get(address % 4096 / 4)
}

spec fn cr3_in(contents: Contents) -> Frame? {
  if contents is :dump(memory) { memory.directory_frame } else { none }
}

spec fn has_table(contents: Contents, frame: Frame) -> Bool {
  match contents {
    :tables(tables) => tables.by_frame.has(frame)
    :dump(memory) => memory.by_heading.has(frame)
  }
}

spec fn loaded_entry(contents: Contents, section: Section, index: Index) -> Entry? {
  match contents {
    :tables(tables) => entry_in(tables.directory, tables.by_frame, section, index)
    :dump(memory) => entry_in(Map(), memory.by_heading, section, index)
  }
}

// No entry that's been written is dropped, replaced by a later line or moved to another table.
pub proof fn keeps_every_entry(text: Str, at: Int) {
  spec lines = text.trim_prefix("\u{feff}").lines()

  require 0 <= at < lines.size

  claim if parse(text) returns contents {
    if meaning(lines[at]) is some(:entry(index, entry)) {
      last_heading(lines[..at]) is some(section) and loaded_entry(contents, section, index) == entry
    }
  }

  if has_no_mistake(lines) { stays_written(lines, at) }
}

proof fn stays_written(lines: [Str], at: Int) {
  require has_no_mistake(lines), 0 <= at < lines.size
  claim if meaning(lines[at]) is some(:entry(index, entry)) {
    last_heading(lines[..at]) is some(section) and written_entry(lines, section, index) == entry
  }

  if at < lines.size - 1 { stays_written(lines[..lines.size - 1], at) }
}

// However a word is cut short, what's left of it isn't read as a number.
pub proof fn refuses_a_cut_word(whole: Str, cut: Str) {
  require whole.starts_with(cut) and cut.size < whole.size
  claim if parse_word(whole) succeeds { parse_word(cut) fails }
}

// However much of its front a good row's address loses, the row isn't put anywhere else.
pub proof fn never_moves_a_cut_row(address: Str, cut: Str, words: [Str]) {
  require address.ends_with(cut)
  claim if parse_row(address, words) returns whole and parse_row(cut, words) returns rest {
    rest.start == whole.start
  }

  spec digits = address.trim_prefix("0x").bytes
  if 8 <= cut.size <= digits.size { drops_only_zeros(digits, digits.size - cut.size, 8) }
}

// A number that fits in `width` digits is spelled by any end of it that has at least that many.
proof fn drops_only_zeros(digits: [u8], at: Int, width: Int) {
  require 0 <= at and 0 <= width <= 8 and width <= digits.size - at
  claim if value_of_digits(digits, 16) < 1 << (4 * width) {
    value_of_digits(digits[at..], 16) == value_of_digits(digits, 16)
  }

  if at < digits.size {
    drops_only_zeros(digits[..digits.size - 1], at, max(width - 1, 0))
  }
}
