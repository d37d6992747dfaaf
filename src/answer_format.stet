// An answer's wording, as the claims use it. It's written from README.md, and shares only hex.stet
// with the code.
part of explain

spec fn access_words(access: Access) -> Str {
  match (access.is_user, access.is_write) {
    (false, false) => "kernel read"
    (false, true) => "kernel write"
    (true, false) => "user read"
    (true, true) => "user write"
  }
}

spec fn opening_words(access: Access) -> [u8] {
  access_words(access).bytes + match access.size {
    1 => " of"
    2 => " of 2 bytes at"
    4 => " of 4 bytes at"
    8 => " of 8 bytes at"
    else => " of 16 bytes at"
  }
}

spec fn address_words(lead: [u8], address: Address, is_large: Bool) -> [u8] {
  start = lead + " {hex.address(address)}: directory index {hex.index(address / 0x40_0000)}, "
  if is_large {
    return start + "offset {hex.large_offset(address % 0x40_0000)}"
  }

  start + "table index {hex.index(address / 4096 % 1024)}, offset {hex.offset(address % 4096)}"
}

spec fn page_words(lead: [u8], walked: Walk) -> [[u8]] {
  top = [
    address_words(lead, walked.address, walked.directory is :large_page(_, _)),
    directory_words(walked.address / 0x40_0000, walked.directory),
  ]

  (frame, reading) = walked.page_table else return top
  top + [table_words(frame, walked.address / 4096 % 1024, reading)]
}

spec fn directory_words(index: paging.Index, reading: Reading) -> [u8] {
  "  directory[{hex.index(index)}]      ".bytes + reading_words(reading, "table frame")
}

spec fn table_words(frame: paging.Frame, index: paging.Index, reading: Reading) -> [u8] {
  "  table {hex.frame(frame)}[{hex.index(index)}]  ".bytes + reading_words(reading, "page frame")
}

spec fn reading_words(reading: Reading, frame_label: [u8]) -> [u8] {
  match reading {
    :entry(entry) => entry_words(entry, frame_label)
    :no_entry => "not present (no entry is written for this index)"
    :no_table => "not present (no table is written for this frame)"
    :word(word, at) => if dump.entry_of(word).is_present {
      entry_words(dump.entry_of(word), frame_label) + source_words(word, at)
    } else {
      "not present".bytes + source_words(word, at)
    }
    :large_page(word, at) => {
      page = Entry { ..dump.entry_of(word), frame: word / 0x40_0000 * 1024 }
      entry_words(page, "4 MB page frame") + source_words(word, at)
    }
    :left_out(at) => "not present (no entry is written, so {hex.word(0)} at {hex.address(at)})"
    :unknown(_) => "unknown"
  }
}

spec fn source_words(word: Word, at: Address) -> [u8] { " ({hex.word(word)} at {hex.address(at)})" }

spec fn entry_words(entry: Entry, frame_label: [u8]) -> [u8] {
  (if entry.is_present { "present, " } else { "not present, " }).bytes
    + (if entry.is_writable { "writable, " } else { "read-only, " })
    + (if entry.is_user { "user, " } else { "kernel only, " })
    + frame_label
    + " {hex.frame(entry.frame)}"
}

spec fn one_byte_words(tables: paging.Tables, access: Access) -> [u8] {
  first = paging.selected_directory_entry(tables, access.address)
  second = paging.selected_table_entry(tables, access.address)
  fault = "page fault at {hex.address(access.address)}, ".bytes
  if not paging.is_present(first) { return fault + "directory level: not present (P is clear)" }
  if not paging.is_present(second) { return fault + "page table level: not present (P is clear)" }
  if denial_words(first, access) is some(words) { return fault + "directory level: " + words }
  if denial_words(second, access) is some(words) { return fault + "page table level: " + words }
  page = second else return []
  "physical address {hex.address(page.frame * 4096 + access.address % 4096)}"
}

spec fn last_words(contents: Contents, access: Access, outcome: Outcome) -> [u8] {
  :of_byte(:fault(_, _, cause)) = outcome else return outcome_words(outcome)
  if contents is :tables(_) { return outcome_words(outcome) }
  outcome_words(outcome) + ", error code " + code_words(access, cause != :not_present)
}

spec fn code_words(access: Access, is_denied: Bool) -> Str {
  match (access.is_user, access.is_write) {
    (false, false) => if is_denied { "0x1" } else { "0x0" }
    (false, true) => if is_denied { "0x3" } else { "0x2" }
    (true, false) => if is_denied { "0x5" } else { "0x4" }
    (true, true) => if is_denied { "0x7" } else { "0x6" }
  }
}

spec fn outcome_words(outcome: Outcome) -> [u8] {
  match outcome {
    :of_byte(:physical(address)) => "physical address {hex.address(address)}"
    :one_range(range) => "physical addresses ".bytes + range_words(range)
    :two_ranges(head, tail) =>
      "physical addresses ".bytes + range_words(head) + ", then " + range_words(tail)
    :of_byte(:fault(address, level, cause)) => "page fault at {hex.address(address)}, ".bytes
      + (if level == :directory { "directory level: " } else { "page table level: " })
      + cause_words(cause)
    :of_byte(:unknown_word(address)) =>
      "can't tell: the word at {hex.address(address)} isn't in the dump"
    :of_byte(:depends_on_processor) => "can't tell: the 4 MB entry has some of bits 21 to 13 set"
  }
}

spec fn cause_words(cause: Cause) -> Str {
  match cause {
    :not_present => "not present (P is clear)"
    :write => "write denied (W is clear)"
    :user => "user access denied (U is clear)"
    :write_and_user => "write and user access denied (W and U are clear)"
  }
}

spec fn range_words(range: Range) -> [u8] {
  "{hex.address(range.first)} to {hex.address(range.last)}"
}

spec fn denial_words(listed: Entry?, access: Access) -> Str? {
  entry = try listed
  lacks_w = access.is_write and not entry.is_writable
  lacks_u = access.is_user and not entry.is_user
  if lacks_w and lacks_u { return "write and user access denied (W and U are clear)" }
  if lacks_w { return "write denied (W is clear)" }
  if lacks_u { "user access denied (U is clear)" } else { none }
}

// The two are one entry's line, but only the first says that the entry isn't written.
spec fn adds_note(noted: [u8], bare: [u8]) -> Bool {
  at = "  directory[0x000]      not present (".size
  bare.size >= at and noted == bare[..at] + "no entry is written, so " + bare[at..]
}

spec fn differ_only_in_notes(first: [[u8]], second: [[u8]]) -> Bool {
  first.size == second.size and every at, line in first {
    line == second[at] or adds_note(line, second[at]) or adds_note(second[at], line)
  }
}

spec fn have_same_words(first: Dump, second: Dump) -> Bool {
  first.directory_frame == second.directory_frame
    and every frame: paging.Frame, index: paging.Index {
      dump.known_word(first, frame, index) == dump.known_word(second, frame, index)
    }
}

// Whether words came from headings or rows makes no difference to an answer, but for that note.
pub proof fn headings_answer_as_rows(written: Dump, dumped: Dump, access: Access) {
  require have_same_words(written, dumped)

  spec first = answer(:dump(written), access)
  spec second = answer(:dump(dumped), access)

  claim first.is_decided == second.is_decided and first.lines.last() == second.lines.last()
  claim differ_only_in_notes(first.lines, second.lines)

  // The walks read the same words, so only the wording of each page's entries can differ.
  spec one = span.follow(:dump(written), access)
  spec other = span.follow(:dump(dumped), access)
  span.ignores_what_was_not_pasted(written, dumped, access)
  prove span.read_same_words(one, other)
  pages_read_alike(opening_words(access), one.first, other.first)
  if one.second is some(next) and other.second is some(other_next) {
    pages_read_alike("continues in the next page at", next, other_next)
  }
}

proof fn pages_read_alike(lead: [u8], one: Walk, other: Walk) {
  require walking.with_zeros(one) == walking.with_zeros(other)
  claim differ_only_in_notes(page_words(lead, one), page_words(lead, other))

  if one.directory is :left_out(at) { zero_takes_note(0, one.address / 0x40_0000, at) }
  if other.directory is :left_out(at) { zero_takes_note(0, one.address / 0x40_0000, at) }
  if one.page_table is some((frame, :left_out(at))) {
    zero_takes_note(frame, one.address / 4096 % 1024, at)
  }

  if other.page_table is some((frame, :left_out(at))) {
    zero_takes_note(frame, one.address / 4096 % 1024, at)
  }
}

proof fn zero_takes_note(frame: paging.Frame, index: paging.Index, at: Address) {
  claim adds_note(directory_words(index, :left_out(at)), directory_words(index, :word(0, at)))
  claim adds_note(table_words(frame, index, :left_out(at)), table_words(frame, index, :word(0, at)))
}
