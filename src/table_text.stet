// Reads a page table from the text that its user writes. sample_table.txt shows the format.
part table_format

import ./dump { Dump, Rows }
import ./hex
import ./paging { Address, Entries, Entry, Frame, Index, Tables, Word }
import ./walking { Contents }

pub const sample: Str = embed "sample_table.txt"

pub table Problem   | message: Str {
  unknown_line      | "expected \"directory\", \"table FRAME\" or an entry, such as \"0x020 PWU 0x00101\""
  inner_return      | "a carriage return is inside this line; end each line with LF or CR LF"
  outside_section   | "an entry has to come after a \"directory\" or \"table FRAME\" line"
  bad_index         | "an index has to be from 0x000 to 0x3ff, with its 0x"
  bad_bits          | "the bits have to be P, W and U in that order, with - for one that's clear, as in P-U"
  bad_frame         | "a frame has to be from 0x00000 to 0xfffff, with its 0x"
  second_directory  | "the directory is already written above"
  second_table      | "a table with this frame is already written above"
  second_entry      | "an entry with this index is already written above"
  bad_cr3           | "cr3 needs one value, from 0x00000000 to 0xffffffff, with its 0x"
  late_cr3          | "cr3 has to come just once, before anything but comments and blank lines"
  second_heading    | "CR3's frame, which is the directory, already has a heading above"
  unknown_in_dump   | "expected a heading, an entry, or a row such as \"0x100080: 0x00101067\", with a space after its colon"
  row_without_cr3   | "a row needs a \"cr3 VALUE\" line at the top of the text, such as \"cr3 0x00100000\""
  bad_row_address   | "a row's address has to be hexadecimal, from 0x00000000 to 0xffffffff"
  short_row_address | "a row's address needs its 0x or at least eight digits, to show that its front wasn't cut off"
  unaligned_row     | "a row's address has to be a multiple of 4"
  empty_row         | "a row needs at least one word after its address"
  bad_word          | "a word has to be from 0x00000000 to 0xffffffff, with its 0x and exactly eight digits"
  row_past_end      | "this row runs past address 0xffffffff"
  second_word       | "a word of this row is already given above"
  row_after_heading | "a word of this row is in a frame that already has a heading above"
  heading_after_row | "a row above already gives a word in this heading's frame"
}

pub data Mistake { line_number: Int, problem: Problem }

Mistake is Shown {
  fn text(self) -> Text { "line {@line_number}: {@problem.message}" }
}

// With cr3, the directory is a frame like any other, and its section is that frame's page table.
type Section = directory | page_table(Frame)
type Line = blank | cr3(Frame) | heading(Section) | entry(Index, Entry) | row(Row)

// Words that lie 4 bytes apart.
type Row { start: Address, words: List<Word> }
  where start % 4 == 0 and words.size > 0 and start + 4 * words.size <= 0x1_0000_0000

// Fails with the first Mistake in the text.
pub fn parse(text: Str) -> Contents {
  spec lines = text.trim_prefix("\u{feff}").lines()

  claim never panics
  claim succeeds == has_no_mistake(lines)
  claim if fails mistake {
    1 <= mistake.line_number <= lines.size
      and has_no_mistake(lines[..mistake.line_number - 1])
      and is_mistake(lines[mistake.line_number - 1], lines[..mistake.line_number - 1])
  }

  claim if succeeds { cr3_in(result) == written_cr3(lines) }

  // The tables have just the entries and the page tables that are written.
  claim if succeeds {
    every section: Section, index: Index {
      loaded_entry(result, section, index) == written_entry(lines, section, index)
    }
  }

  claim if succeeds {
    every frame: Frame {
      has_table(result, frame) == has_heading(lines, :page_table(frame))
    }
  }

  // A dump has just the words that its rows give.
  claim if succeeds and result is :dump(memory) {
    (every address: Address {
      word_in(memory.by_row, address) == written_word(lines, address)
    }) and every frame: Frame { memory.by_row.has(frame) == has_row_in(lines, frame) }
  }

  var builder = Builder {}
  for at, line in text.trim_prefix("\u{feff}").lines() {
    invariant has_no_mistake(lines[..at])
    invariant builder.is_at_start() == are_blank(lines[..at])
    invariant builder.cr3_frame == written_cr3(lines[..at])
    invariant builder.section == last_heading(lines[..at])
    invariant every section: Section { builder.has(section) == has_heading(lines[..at], section) }
    invariant every section: Section, index: Index {
      builder.entry(section, index) == written_entry(lines[..at], section, index)
    }

    invariant every frame: Frame { builder.by_row.has(frame) == has_row_in(lines[..at], frame) }
    invariant every address: Address {
      word_in(builder.by_row, address) == written_word(lines[..at], address)
    }

    builder.add(parse_line(line)) catch found {
      problem = if builder.cr3_frame is none { reason_without_cr3(found, line) } else { found }
      fail Mistake { line_number: at + 1, problem }
    }
  }

  match builder.cr3_frame {
    some(frame) =>
      :dump(Dump { directory_frame: frame, by_heading: builder.by_frame, by_row: builder.by_row })
    none => :tables(Tables { directory: builder.directory, by_frame: builder.by_frame })
  }
}

// Fails with the reason that fits a text with cr3.
fn parse_line(line: Str) -> Line {
  claim succeeds == (meaning(line) is not none)
  claim if succeeds { meaning(line) == result }

  // Some editors show a lone CR as a line break, and a comment would then hide the lines after it.
  if line.trim().has('\r') { fail Problem.inner_return }

  content = content_of(line)
  words = content.words().list()
  match words {
    [] => :blank
    [first, ..] if first.strip_suffix(":") is some(address) => :row(parse_row(address, words[1..]))
    ["cr3", value] => :cr3(parse_cr3(value) >> 12)
    ["cr3", ..] => fail Problem.bad_cr3
    ["directory"] => :heading(:directory)
    ["table", frame] => :heading(:page_table(parse_frame(frame)))
    [index, bits, frame] => :entry(parse_index(index), parse_entry(bits, frame))
    else => fail Problem.unknown_in_dump
  }
}

// Drops the comment, and puts the rest in lower case.
fn content_of(line: Str) -> Text { line.cut('#').0.lower_ascii() }

// Without cr3, a line such as "0x020: PWU 0x1" is more likely a slip in an entry than a row. So a
// faulty row only keeps its reason if that's a number's length, and all its words have their 0x.
fn reason_without_cr3(problem: Problem, line: Str) -> Problem {
  content = content_of(line)
  words = content.words().list()
  has_0x_words = words.size > 1 and words[1..].all(word => word.starts_with("0x"))
  match problem {
    :unknown_in_dump => :unknown_line
    :short_row_address | :bad_word if has_0x_words => problem
    :short_row_address | :bad_word | :bad_row_address | :unaligned_row | :empty_row
      | :row_past_end => if words.size == 3 { :bad_index } else { :unknown_line }
    else => problem
  }
}

fn parse_row(address: Str, words: [Str]) -> Row {
  claim succeeds == (row_meaning(address, words) is not none)
  claim if succeeds { row_meaning(address, words) == result }

  // Eight digits hold all 32 bits, so a cut that leaves that many has only taken zeros.
  if address.size < 8 and address.bytes.all(byte => byte.to_digit(16) is not none) {
    fail Problem.short_row_address
  }

  number = address.trim_prefix("0x").parse_digits(16) else fail Problem.bad_row_address
  start = Address.of(number) else fail Problem.bad_row_address
  if start % 4 != 0 { fail Problem.unaligned_row }
  if words.is_empty() { fail Problem.empty_row }
  if start + 4 * words.size > 0x1_0000_0000 { fail Problem.row_past_end }
  Row { start, words: words.map(word => parse_word(word)) }
}

fn parse_entry(bits: Str, frame: Str) -> Entry {
  [present, writable, user] = bits.bytes else fail Problem.bad_bits
  Entry {
    is_present: parse_bit(present, 'p'),
    is_writable: parse_bit(writable, 'w'),
    is_user: parse_bit(user, 'u'),
    frame: parse_frame(frame),
  }
}

fn parse_bit(written: u8, letter: u8) -> Bool {
  if written != letter and written != '-' { fail Problem.bad_bits }
  written == letter
}

fn parse_index(word: Str) -> Index {
  Index.of(hex.parse(word) else fail Problem.bad_index) else fail Problem.bad_index
}

fn parse_frame(word: Str) -> Frame {
  Frame.of(hex.parse(word) else fail Problem.bad_frame) else fail Problem.bad_frame
}

fn parse_cr3(word: Str) -> Word {
  Word.of(hex.parse(word) else fail Problem.bad_cr3) else fail Problem.bad_cr3
}

// Only its length shows that a word wasn't cut off in a paste.
fn parse_word(word: Str) -> Word {
  if word.size != "0x00000000".size { fail Problem.bad_word }
  Word.of(hex.parse(word) else fail Problem.bad_word) else fail Problem.bad_word
}

// What's been read so far, and the section that the next entry belongs to.
type Builder {
  cr3_frame: Frame? = none,
  directory: Entries = Map(),
  has_directory: Bool = false,
  by_frame: Map<Frame, Entries> = Map(),
  by_row: Rows = Map(),
  section: Section? = none,
}
  claim if @section is some(:page_table(frame)) { @by_frame.has(frame) }
  claim if @cr3_frame is not none or @section is none {
    @section != Section.directory and @directory.is_empty()
  }

fn Builder.is_at_start(self) -> Bool { @cr3_frame is none and @section is none }

spec fn Builder.has(self, section: Section) -> Bool {
  match section {
    :directory => @has_directory
    :page_table(frame) => @by_frame.has(frame)
  }
}

spec fn Builder.is_taken(self, section: Section) -> Bool {
  @has(section) or section is :page_table(frame) and @by_row.has(frame)
}

spec fn has_room_for(by_frame: Map<Frame, Entries>, by_row: Rows, row: Row) -> Bool {
  every address: Address {
    if row.word_at(address) is not none {
      not by_frame.has(address / 4096) and word_in(by_row, address) is none
    }
  }
}

spec fn has_gained(after: Rows, before: Rows, row: Row) -> Bool {
  (every frame: Frame {
    after.has(frame) == (before.has(frame) or row.reaches(frame))
  })
    and every address: Address {
      word_in(after, address) == (row.word_at(address) else word_in(before, address))
    }
}

spec fn Builder.entry(self, section: Section, index: Index) -> Entry? {
  entry_in(@directory, @by_frame, section, index)
}

fn Builder.add(edit self, line: Line) {
  claim succeeds == match line {
    :blank => true
    :cr3(_) => (old self).is_at_start()
    :heading(heading) => not (old self).is_taken(section_of(heading, old @cr3_frame))
    :row(row) => old @cr3_frame is not none and has_room_for(old @by_frame, old @by_row, row)
    :entry(index, _) => old @section is some(section) and (old self).entry(section, index) is none
  }

  claim if succeeds {
    @cr3_frame == if line is :cr3(frame) { some(frame) } else { old @cr3_frame }
  }

  claim if succeeds {
    @section == (begun_by(line, old @cr3_frame) else old @section)
  }

  claim if succeeds {
    every section: Section {
      @has(section) == ((old self).has(section) or begun_by(line, old @cr3_frame) == section)
    }
  }

  claim if succeeds {
    every section: Section, index: Index {
      @entry(section, index)
        == if line is :entry(at, entry) and at == index and old @section == section {
          some(entry)
        } else {
          (old self).entry(section, index)
        }
    }
  }

  claim if succeeds {
    if line is :row(row) {
      has_gained(@by_row, old @by_row, row)
    } else {
      identical(@by_row, old @by_row)
    }
  }

  match line {
    :blank => {}
    :cr3(frame) => {
      if not @is_at_start() { fail Problem.late_cr3 }
      @cr3_frame = frame
    }
    :heading(section) => @begin(section)
    :entry(index, entry) => match @section else fail Problem.outside_section {
      :directory => add_entry(edit @directory, index, entry)
      :page_table(frame) => add_entry(edit @by_frame.get_or_insert(frame, Map()), index, entry)
    }
    :row(row) => {
      if @cr3_frame is none { fail Problem.row_without_cr3 }
      add_row(edit @by_row, @by_frame, row)
    }
  }
}

fn Builder.begin(edit self, heading: Section) {
  section = match (heading, @cr3_frame) {
    (:directory, some(frame)) => Section.page_table(frame)
    else => heading
  }

  match section {
    :directory => {
      if @has_directory { fail Problem.second_directory }
      @has_directory = true
    }
    :page_table(frame) => {
      if @by_frame.has(frame) {
        fail if @cr3_frame == frame { Problem.second_heading } else { Problem.second_table }
      }

      if @by_row.has(frame) { fail Problem.heading_after_row }
      @by_frame[frame] = Map()
    }
  }

  @section = section
}

fn add_entry(edit entries: Entries, index: Index, entry: Entry) {
  if entries.has(index) { fail Problem.second_entry }
  entries[index] = entry
}

fn add_row(edit by_row: Rows, by_frame: Map<Frame, Entries>, row: Row) {
  claim succeeds == has_room_for(by_frame, old by_row, row)
  claim if succeeds { has_gained(by_row, old by_row, row) }

  for at, word in row.words {
    spec end = row.start + 4 * at

    invariant every frame: Frame {
      by_row.has(frame)
        == ((old by_row).has(frame) or at > 0 and row.start / 4096 <= frame <= (end - 1) / 4096)
    }

    invariant every address: Address {
      if row.start <= address < end {
        word_in(by_row, address) == row.word_at(address)
          and word_in(old by_row, address) is none
          and not by_frame.has(address / 4096)
      } else {
        word_in(by_row, address) == word_in(old by_row, address)
      }
    }

    address = row.start + 4 * at
    (frame, index) = (address / 4096, address % 4096 / 4)
    if by_frame.has(frame) { fail Problem.row_after_heading }
    edit words = by_row.get_or_insert(frame, Map())
    if words.has(index) { fail Problem.second_word }
    words[index] = word
  }
}
