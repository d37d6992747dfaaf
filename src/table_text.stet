// Reads a page table from the text that its user writes. sample_table.txt shows the format.
part table_format

import ./hex
import ./paging { Entries, Entry, Frame, Index, Tables }

pub const sample: Str = embed "sample_table.txt"

pub table Problem  | message: Str {
  unknown_line     | "expected \"directory\", \"table FRAME\" or an entry, such as \"0x020 PWU 0x00101\""
  inner_return     | "a carriage return is inside this line; end each line with LF or CR LF"
  outside_section  | "an entry has to come after a \"directory\" or \"table FRAME\" line"
  bad_index        | "an index has to be from 0x000 to 0x3ff, with its 0x"
  bad_bits         | "the bits have to be P, W and U in that order, with - for one that's clear, as in P-U"
  bad_frame        | "a frame has to be from 0x00000 to 0xfffff, with its 0x"
  second_directory | "the directory is already written above"
  second_table     | "a table with this frame is already written above"
  second_entry     | "an entry with this index is already written above"
}

pub data Mistake { line_number: Int, problem: Problem }

Mistake is Shown {
  fn text(self) -> Text { "line {@line_number}: {@problem.message}" }
}

type Section = directory | page_table(Frame)
type Line = blank | heading(Section) | entry(Index, Entry)

// Fails with the first Mistake in the text.
pub fn parse(text: Str) -> Tables {
  spec lines = text.trim_prefix("\u{feff}").lines()

  claim never panics
  claim succeeds == has_no_mistake(lines)
  claim if fails mistake {
    1 <= mistake.line_number <= lines.size
      and has_no_mistake(lines[..mistake.line_number - 1])
      and is_mistake(lines[mistake.line_number - 1], lines[..mistake.line_number - 1])
  }

  // The tables have just the entries and the page tables that are written.
  claim if succeeds {
    every section: Section, index: Index {
      entry_in(result.directory, result.by_frame, section, index)
        == written_entry(lines, section, index)
    }
  }

  claim if succeeds {
    every frame: Frame {
      result.by_frame.has(frame) == has_heading(lines, :page_table(frame))
    }
  }

  var builder = Builder {}
  for at, line in text.trim_prefix("\u{feff}").lines() {
    invariant has_no_mistake(lines[..at])
    invariant builder.section == last_heading(lines[..at])
    invariant every section: Section { builder.has(section) == has_heading(lines[..at], section) }
    invariant every section: Section, index: Index {
      builder.entry(section, index) == written_entry(lines[..at], section, index)
    }

    builder.add(parse_line(line)) catch problem { fail Mistake { line_number: at + 1, problem } }
  }

  Tables { directory: builder.directory, by_frame: builder.by_frame }
}

fn parse_line(line: Str) -> Line {
  claim succeeds == (meaning(line) is not none)
  claim if succeeds { meaning(line) == result }

  // Some editors show a lone CR as a line break, and a comment would then hide the lines after it.
  if line.trim().has('\r') { fail Problem.inner_return }

  (content, _comment) = line.cut('#')
  lower = content.lower_ascii()
  match lower.words().list() {
    [] => :blank
    ["directory"] => :heading(:directory)
    ["table", frame] => :heading(:page_table(parse_frame(frame)))
    [index, bits, frame] => :entry(parse_index(index), parse_entry(bits, frame))
    else => fail Problem.unknown_line
  }
}

fn parse_entry(bits: Str, frame: Str) -> Entry {
  [present, writable, user] = bits.bytes else fail Problem.bad_bits
  Entry {
    is_present: parse_bit(present, 'p'),
    is_writable: parse_bit(writable, 'w'),
    is_user: parse_bit(user, 'u'),
    frame: parse_frame(frame),
  }
}

fn parse_bit(written: u8, letter: u8) -> Bool {
  if written != letter and written != '-' { fail Problem.bad_bits }
  written == letter
}

fn parse_index(word: Str) -> Index {
  Index.of(hex.parse(word) else fail Problem.bad_index) else fail Problem.bad_index
}

fn parse_frame(word: Str) -> Frame {
  Frame.of(hex.parse(word) else fail Problem.bad_frame) else fail Problem.bad_frame
}

// What's been read so far, and the section that the next entry belongs to.
type Builder {
  directory: Entries = Map(),
  has_directory: Bool = false,
  by_frame: Map<Frame, Entries> = Map(),
  section: Section? = none,
}
  claim if @section is some(:page_table(frame)) { @by_frame.has(frame) }

spec fn Builder.has(self, section: Section) -> Bool {
  match section {
    :directory => @has_directory
    :page_table(frame) => @by_frame.has(frame)
  }
}

spec fn Builder.entry(self, section: Section, index: Index) -> Entry? {
  entry_in(@directory, @by_frame, section, index)
}

fn Builder.add(edit self, line: Line) {
  claim succeeds == match line {
    :blank => true
    :heading(section) => not (old self).has(section)
    :entry(index, _) => old @section is some(section) and (old self).entry(section, index) is none
  }

  claim if succeeds {
    @section == if line is :heading(section) { some(section) } else { old @section }
  }

  claim if succeeds {
    every section: Section {
      @has(section) == ((old self).has(section) or line == :heading(section))
    }
  }

  claim if succeeds {
    every section: Section, index: Index {
      @entry(section, index)
        == if line is :entry(at, entry) and at == index and old @section == section {
          some(entry)
        } else {
          (old self).entry(section, index)
        }
    }
  }

  match line {
    :blank => {}
    :heading(section) => @begin(section)
    :entry(index, entry) => match @section else fail Problem.outside_section {
      :directory => add_entry(edit @directory, index, entry)
      :page_table(frame) => add_entry(edit @by_frame.get_or_insert(frame, Map()), index, entry)
    }
  }
}

fn Builder.begin(edit self, section: Section) {
  match section {
    :directory => {
      if @has_directory { fail Problem.second_directory }
      @has_directory = true
    }
    :page_table(frame) => {
      if @by_frame.has(frame) { fail Problem.second_table }
      @by_frame[frame] = Map()
    }
  }

  @section = section
}

fn add_entry(edit entries: Entries, index: Index, entry: Entry) {
  if entries.has(index) { fail Problem.second_entry }
  entries[index] = entry
}
