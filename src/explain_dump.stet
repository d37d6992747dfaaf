// Puts a walk through a dump into words.
part of explain

// It's undecided if its last line is "can't tell".
pub data Answer { lines: List<Text>, is_decided: Bool }

pub fn dump_walk(memory: Dump, access: Access) -> Answer {
  spec address = access.address
  spec first = dump.selected_directory_word(memory, address)
  spec second = dump.selected_table_word(memory, address)
  spec outcome = dump.right_outcome(memory, access)

  claim never panics
  claim result.is_decided == (outcome is :decided(_))
  claim result.lines.size == if leads_to_table(first) { 4 } else { 3 }
  claim result.lines[0] == dump_access_words(access, first)
  claim result.lines[1] == dump_directory_words(memory.directory_frame, address / 0x40_0000, first)
  claim if first is some(parent) and leads_to_table(first) {
    result.lines[2] == dump_table_words(parent / 4096, address / 4096 % 1024, second)
  }

  claim result.lines[result.lines.size - 1] == dump_outcome_words(outcome, access)

  walked = memory.walk(access)
  var lines = directory_lines(access, walked.directory)
  if walked.page_table is some(reading) { lines.push(dump_table_line(reading)) }
  lines.push(dump_outcome_line(walked.outcome, access))
  Answer { lines, is_decided: walked.outcome is :decided(_) }
}

// The directory's word also decides how the address splits, so this returns the access's line too.
fn directory_lines(access: Access, reading: Reading) -> List<Text> {
  claim result.size == 2
  claim result[0] == dump_access_words(access, reading.word)
  claim result[1] == dump_directory_words(reading.frame, reading.index, reading.word)

  if reading.word is some(word) and dump.maps_large_page(word) {
    page = Entry { ..dump.decode(word), frame: dump.large_page_frame(word) }
    return [
      "{access_start(access)}, offset {hex.large_offset(dump.large_offset(access.address))}",
      directory_line(reading.index, "{describe(page, "4 MB page frame")} {source(word, reading)}"),
    ]
  }

  [access_line(access), directory_line(reading.index, describe_word(reading, "table frame"))]
}

fn dump_table_line(reading: Reading) -> Text {
  claim result == dump_table_words(reading.frame, reading.index, reading.word)

  table_line(reading.frame, reading.index, describe_word(reading, "page frame"))
}

fn describe_word(reading: Reading, frame_label: Str) -> Text {
  claim result == reading_words(reading.frame, reading.index, reading.word, frame_label)

  word = reading.word else return "unknown"
  entry = dump.decode(word)
  if not entry.is_present { return "not present {source(word, reading)}" }
  "{describe(entry, frame_label)} {source(word, reading)}"
}

fn source(word: Word, reading: Reading) -> Text {
  "({hex.word(word)} at {hex.address(reading.address())})"
}

fn dump_outcome_line(outcome: dump.Outcome, access: Access) -> Text {
  claim result == dump_outcome_words(outcome, access)

  match outcome {
    :decided(decided) => if decided is :fault(_, _, cause) {
      "{outcome_line(decided)}, error code 0x{error_code(cause, access)}"
    } else {
      outcome_line(decided)
    }
    :unknown_word(address) => "can't tell: the word at {hex.address(address)} isn't in the dump"
    :depends_on_processor => "can't tell: the 4 MB entry has some of bits 21 to 13 set"
  }
}

// This is what an x86 pushes for the fault. It's under 8, so it reads the same in any base.
fn error_code(cause: Cause, access: Access) -> Int {
  Int(cause != :not_present) + 2 * Int(access.is_write) + 4 * Int(access.is_user)
}

// The terms that the claims use. They're written from the ticket, and share only hex.stet with the
// code.

spec fn leads_to_table(known: Word?) -> Bool {
  known is some(word) and dump.entry_of(word).is_present and not dump.has_bit_7(word)
}

spec fn is_large(word: Word) -> Bool { dump.entry_of(word).is_present and dump.has_bit_7(word) }

spec fn dump_access_words(access: Access, first: Word?) -> [u8] {
  address = access.address
  start = "{access_words(access)} of {hex.address(address)}: ".bytes
    + "directory index {hex.index(address / 0x40_0000)}, "
  if first is some(word) and is_large(word) {
    return start + "offset {hex.large_offset(address % 0x40_0000)}"
  }

  start + "table index {hex.index(address / 4096 % 1024)}, offset {hex.offset(address % 4096)}"
}

spec fn dump_directory_words(frame: paging.Frame, index: paging.Index, known: Word?) -> [u8] {
  place = "  directory[{hex.index(index)}]      ".bytes
  if known is some(word) and is_large(word) {
    page = Entry { ..dump.entry_of(word), frame: word / 0x40_0000 * 1024 }
    return place + entry_words(page, "4 MB page frame") + source_words(frame, index, word)
  }

  place + reading_words(frame, index, known, "table frame")
}

spec fn dump_table_words(frame: paging.Frame, index: paging.Index, known: Word?) -> [u8] {
  "  table {hex.frame(frame)}[{hex.index(index)}]  ".bytes
    + reading_words(frame, index, known, "page frame")
}

spec fn reading_words(
  frame: paging.Frame,
  index: paging.Index,
  known: Word?,
  frame_label: [u8],
) -> [u8] {
  word = known else return "unknown"
  if not dump.entry_of(word).is_present {
    return "not present".bytes + source_words(frame, index, word)
  }

  entry_words(dump.entry_of(word), frame_label) + source_words(frame, index, word)
}

spec fn source_words(frame: paging.Frame, index: paging.Index, word: Word) -> [u8] {
  " ({hex.word(word)} at {hex.address(frame * 4096 + index * 4)})"
}

spec fn dump_outcome_words(outcome: dump.Outcome, access: Access) -> [u8] {
  match outcome {
    :decided(:physical(address)) => "physical address {hex.address(address)}"
    :decided(:one_range(range)) => "physical addresses ".bytes + range_words(range)
    :decided(:two_ranges(head, tail)) =>
      "physical addresses ".bytes + range_words(head) + ", then " + range_words(tail)
    :decided(:fault(address, level, cause)) => "page fault at {hex.address(address)}, ".bytes
      + (if level == :directory { "directory level: " } else { "page table level: " })
      + cause_words(cause)
      + ", error code "
      + code_words(access, cause != :not_present)
    :unknown_word(address) => "can't tell: the word at {hex.address(address)} isn't in the dump"
    :depends_on_processor => "can't tell: the 4 MB entry has some of bits 21 to 13 set"
  }
}

spec fn cause_words(cause: Cause) -> Str {
  match cause {
    :not_present => "not present (P is clear)"
    :write => "write denied (W is clear)"
    :user => "user access denied (U is clear)"
    :write_and_user => "write and user access denied (W and U are clear)"
  }
}

spec fn code_words(access: Access, is_denied: Bool) -> Str {
  match (access.is_user, access.is_write) {
    (false, false) => if is_denied { "0x1" } else { "0x0" }
    (false, true) => if is_denied { "0x3" } else { "0x2" }
    (true, false) => if is_denied { "0x5" } else { "0x4" }
    (true, true) => if is_denied { "0x7" } else { "0x6" }
  }
}

// It makes no difference to an answer whether a word came from a heading or a row.
pub proof fn headings_answer_as_rows(written: Dump, dumped: Dump, access: Access) {
  require written.directory_frame == dumped.directory_frame
  require every frame: paging.Frame, index: paging.Index {
    dump.known_word(written, frame, index) == dump.known_word(dumped, frame, index)
  }

  claim dump_walk(written, access) == dump_walk(dumped, access)
}
