// The format, as the claims use it. It's written from README.md and NOTES.md, and calls none
// of the reader's code.
part of table_text

// Returns what a line says by itself, or none if it isn't written correctly.
spec fn meaning(line: Str) -> Line? {
  if line.trim().has('\r') { return none }
  match line.bytes.cut('#').0.map(byte => byte.lower_ascii()).word_list() {
    [] => :blank
    ["directory"] => :heading(:directory)
    ["table", frame] if hex.is_number_up_to(frame, 0xf_ffff) =>
      :heading(:page_table(hex.value_of(frame)))
    [index, bits, frame] if hex.is_number_up_to(index, 0x3ff) => if entry_meaning(bits, frame)
        is some(entry) {
      :entry(hex.value_of(index), entry)
    } else {
      none
    }
    else => none
  }
}

spec fn entry_meaning(bits: [u8], frame: [u8]) -> Entry? {
  [p, w, u] = bits else return none
  if not (p is 'p' | '-' and w is 'w' | '-' and u is 'u' | '-') { return none }
  if not hex.is_number_up_to(frame, 0xf_ffff) { return none }
  Entry {
    is_present: p != '-',
    is_writable: w != '-',
    is_user: u != '-',
    frame: hex.value_of(frame),
  }
}

spec fn last_heading(lines: [Str]) -> Section? {
  last = try lines.last()
  if meaning(last) is some(:heading(section)) {
    section
  } else {
    last_heading(lines[..lines.size - 1])
  }
}

spec fn has_heading(lines: [Str], section: Section) -> Bool {
  last = lines.last() else return false
  meaning(last) == Line.heading(section) or has_heading(lines[..lines.size - 1], section)
}

spec fn written_entry(lines: [Str], section: Section, index: Index) -> Entry? {
  last = try lines.last()
  above = lines[..lines.size - 1]
  if meaning(last) is some(:entry(at, entry)) and at == index and last_heading(above) == section {
    return entry
  }

  written_entry(above, section, index)
}

spec fn is_mistake(line: Str, above: [Str]) -> Bool {
  said = meaning(line) else return true
  match said {
    :blank => false
    :heading(section) => has_heading(above, section)
    :entry(index, _) => match last_heading(above) {
      some(section) => written_entry(above, section, index) is not none
      none => true
    }
  }
}

spec fn has_no_mistake(lines: [Str]) -> Bool {
  every at, line in lines { not is_mistake(line, lines[..at]) }
}

spec fn entry_in(
  directory: Entries,
  by_frame: Map<Frame, Entries>,
  section: Section,
  index: Index,
) -> Entry? {
  match section {
    :directory => directory.get(index)
    :page_table(frame) => (try by_frame.get(frame)).get(index)
  }
}

// No entry that's been written is dropped, replaced by a later line or moved to another table.
pub proof fn keeps_every_entry(text: Str, at: Int) {
  spec lines = text.trim_prefix("\u{feff}").lines()

  require 0 <= at < lines.size

  claim if parse(text) returns tables {
    if meaning(lines[at]) is some(:entry(index, entry)) {
      last_heading(lines[..at]) is some(section)
        and entry_in(tables.directory, tables.by_frame, section, index) == entry
    }
  }

  if has_no_mistake(lines) { stays_written(lines, at) }
}

proof fn stays_written(lines: [Str], at: Int) {
  require has_no_mistake(lines), 0 <= at < lines.size
  claim if meaning(lines[at]) is some(:entry(index, entry)) {
    last_heading(lines[..at]) is some(section) and written_entry(lines, section, index) == entry
  }

  if at < lines.size - 1 { stays_written(lines[..lines.size - 1], at) }
}
