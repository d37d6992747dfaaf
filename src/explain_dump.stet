// Puts a walk through a dump into words.
part of explain

// It's undecided if its last line is "can't tell".
pub data Answer { lines: List<Text>, is_decided: Bool }

pub fn dump_walk(memory: Dump, access: Access) -> Answer {
  spec followed = span.through_dump(memory, access)

  claim never panics
  claim result.is_decided == span.is_certain(followed.outcome)
  claim result.lines
    == dump_page_words(memory, opening_words(access), access.address)
      + (if followed.second is none {
        []
      } else {
        dump_page_words(memory, "continues in the next page at", (access.address / 4096 + 1) * 4096)
      })
      + [dump_outcome_words(followed.outcome, access)]

  spanned = span.through_dump(memory, access)
  var lines = dump_page_lines(memory, opening(access), access.address, spanned.first)
  if spanned.second is some(walked) {
    lines.append(dump_page_lines(memory, continuation, span.next_page(access).address, walked))
  }

  lines.push(dump_outcome_line(spanned.outcome, access))
  Answer { lines, is_decided: spanned.outcome.is_decided() }
}

fn dump_page_lines(memory: Dump, lead: Str, address: Address, walked: dump.Walk) -> List<Text> {
  var lines = directory_lines(lead, address, walked.directory, memory.leaves_out(walked.directory))
  if walked.page_table is some(reading) {
    lines.push(dump_table_line(reading, memory.leaves_out(reading)))
  }

  lines
}

// The directory's word also decides how the address splits, so this returns the address's line too.
fn directory_lines(lead: Str, address: Address, reading: Reading, is_left_out: Bool) -> List<Text> {
  claim result.size == 2
  claim result[0] == dump_address_words(lead, address, reading.word)
  claim result[1] == dump_directory_words(reading.frame, reading.index, reading.word, is_left_out)

  if reading.word is some(word) and dump.maps_large_page(word) {
    page = Entry { ..dump.decode(word), frame: dump.large_page_frame(word) }
    return [
      "{address_start(lead, address)}, offset {hex.large_offset(dump.large_offset(address))}",
      directory_line(
        reading.index,
        "{describe(page, "4 MB page frame")} ({source(word, reading)})",
      ),
    ]
  }

  [
    address_line(lead, address),
    directory_line(reading.index, describe_word(reading, is_left_out, "table frame")),
  ]
}

fn dump_table_line(reading: Reading, is_left_out: Bool) -> Text {
  claim result == dump_table_words(reading.frame, reading.index, reading.word, is_left_out)

  table_line(reading.frame, reading.index, describe_word(reading, is_left_out, "page frame"))
}

fn describe_word(reading: Reading, is_left_out: Bool, frame_label: Str) -> Text {
  claim result
    == reading_words(reading.frame, reading.index, reading.word, is_left_out, frame_label)

  word = reading.word else return "unknown"
  if is_left_out {
    return "not present (no entry is written, so {source(word, reading)})"
  }

  entry = dump.decode(word)
  if not entry.is_present { return "not present ({source(word, reading)})" }
  "{describe(entry, frame_label)} ({source(word, reading)})"
}

fn source(word: Word, reading: Reading) -> Text {
  "{hex.word(word)} at {hex.address(reading.address())}"
}

fn dump_outcome_line(outcome: Outcome, access: Access) -> Text {
  claim result == dump_outcome_words(outcome, access)

  :of_byte(:fault(_, _, cause)) = outcome else return outcome_line(outcome)
  "{outcome_line(outcome)}, error code 0x{error_code(cause, access)}"
}

// This is what an x86 pushes for the fault. It's under 8, so it reads the same in any base.
fn error_code(cause: Cause, access: Access) -> Int {
  Int(cause != :not_present) + 2 * Int(access.is_write) + 4 * Int(access.is_user)
}

// The terms that the claims use. They're written from README.md, and share only hex.stet with the
// code.

spec fn leads_to_table(known: Word?) -> Bool {
  known is some(word) and dump.entry_of(word).is_present and not dump.has_bit_7(word)
}

spec fn is_large(word: Word) -> Bool { dump.entry_of(word).is_present and dump.has_bit_7(word) }

spec fn dump_page_words(memory: Dump, lead: [u8], address: Address) -> [[u8]] {
  first = dump.selected_directory_word(memory, address)
  second = dump.selected_table_word(memory, address)
  (directory, upper, lower) = (memory.directory_frame, address / 0x40_0000, address / 4096 % 1024)
  top = [
    dump_address_words(lead, address, first),
    dump_directory_words(directory, upper, first, dump.is_left_out(memory, directory, upper)),
  ]

  if first is some(parent) and leads_to_table(first) {
    frame = parent / 4096
    return top + [dump_table_words(frame, lower, second, dump.is_left_out(memory, frame, lower))]
  }

  top
}

spec fn dump_address_words(lead: [u8], address: Address, first: Word?) -> [u8] {
  if first is some(word) and is_large(word) {
    return lead
      + " {hex.address(address)}: directory index {hex.index(address / 0x40_0000)}, "
      + "offset {hex.large_offset(address % 0x40_0000)}"
  }

  address_words(lead, address)
}

spec fn dump_directory_words(
  frame: paging.Frame,
  index: paging.Index,
  known: Word?,
  is_left_out: Bool,
) -> [u8] {
  place = "  directory[{hex.index(index)}]      ".bytes
  if known is some(word) and is_large(word) {
    page = Entry { ..dump.entry_of(word), frame: word / 0x40_0000 * 1024 }
    return place + entry_words(page, "4 MB page frame") + source_words(frame, index, word)
  }

  place + reading_words(frame, index, known, is_left_out, "table frame")
}

spec fn dump_table_words(
  frame: paging.Frame,
  index: paging.Index,
  known: Word?,
  is_left_out: Bool,
) -> [u8] {
  "  table {hex.frame(frame)}[{hex.index(index)}]  ".bytes
    + reading_words(frame, index, known, is_left_out, "page frame")
}

spec fn reading_words(
  frame: paging.Frame,
  index: paging.Index,
  known: Word?,
  is_left_out: Bool,
  frame_label: [u8],
) -> [u8] {
  word = known else return "unknown"
  if is_left_out {
    return "not present (no entry is written, so {hex.word(word)} at {hex.address(frame * 4096 + index * 4)})"
  }

  if not dump.entry_of(word).is_present {
    return "not present".bytes + source_words(frame, index, word)
  }

  entry_words(dump.entry_of(word), frame_label) + source_words(frame, index, word)
}

spec fn source_words(frame: paging.Frame, index: paging.Index, word: Word) -> [u8] {
  " ({hex.word(word)} at {hex.address(frame * 4096 + index * 4)})"
}

spec fn dump_outcome_words(outcome: Outcome, access: Access) -> [u8] {
  :of_byte(:fault(_, _, cause)) = outcome else return outcome_words(outcome)
  outcome_words(outcome) + ", error code " + code_words(access, cause != :not_present)
}

spec fn code_words(access: Access, is_denied: Bool) -> Str {
  match (access.is_user, access.is_write) {
    (false, false) => if is_denied { "0x1" } else { "0x0" }
    (false, true) => if is_denied { "0x3" } else { "0x2" }
    (true, false) => if is_denied { "0x5" } else { "0x4" }
    (true, true) => if is_denied { "0x7" } else { "0x6" }
  }
}

// The two are one entry's line, but only the first says that the entry isn't written.
spec fn adds_note(noted: [u8], bare: [u8]) -> Bool {
  at = "  directory[0x000]      not present (".size
  bare.size >= at and noted == bare[..at] + "no entry is written, so " + bare[at..]
}

spec fn differ_only_in_notes(first: [[u8]], second: [[u8]]) -> Bool {
  first.size == second.size and every at, line in first {
    line == second[at] or adds_note(line, second[at]) or adds_note(second[at], line)
  }
}

spec fn have_same_words(first: Dump, second: Dump) -> Bool {
  first.directory_frame == second.directory_frame
    and every frame: paging.Frame, index: paging.Index {
      dump.known_word(first, frame, index) == dump.known_word(second, frame, index)
    }
}

// Whether words came from headings or rows makes no difference to an answer, but for that note.
pub proof fn headings_answer_as_rows(written: Dump, dumped: Dump, access: Access) {
  require have_same_words(written, dumped)

  spec first = dump_walk(written, access)
  spec second = dump_walk(dumped, access)

  claim first.is_decided == second.is_decided and first.lines.last() == second.lines.last()
  claim differ_only_in_notes(first.lines, second.lines)

  // The walks are the same, so only the wording of each page's entries can differ.
  prove span.through_dump(written, access) == span.through_dump(dumped, access)
  pages_read_alike(written, dumped, opening_words(access), access.address)
  if access.address < 0xffff_f000 {
    // The access may run into the next page.
    pages_read_alike(
      written,
      dumped,
      "continues in the next page at",
      (access.address / 4096 + 1) * 4096,
    )
  }
}

proof fn pages_read_alike(written: Dump, dumped: Dump, lead: [u8], address: Address) {
  require have_same_words(written, dumped)
  claim differ_only_in_notes(
    dump_page_words(written, lead, address),
    dump_page_words(dumped, lead, address),
  )

  zero_takes_note(written.directory_frame, address / 0x40_0000)
  if dump.selected_directory_word(written, address) is some(parent) {
    zero_takes_note(parent / 4096, address / 4096 % 1024)
  }
}

proof fn zero_takes_note(frame: paging.Frame, index: paging.Index) {
  claim adds_note(
    dump_directory_words(frame, index, 0, true),
    dump_directory_words(frame, index, 0, false),
  )
  claim adds_note(dump_table_words(frame, index, 0, true), dump_table_words(frame, index, 0, false))
}
