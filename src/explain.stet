// Puts a walk into words.
part explain_dump

import ./dump { Dump }
import ./hex
import ./paging { Access, Address, Cause, Entry, Level, Reading, Tables, Walk, Word }
import ./span { Outcome, Range }

const continuation = "continues in the next page at"

// For each page that's walked, returns a line for the address and one for each entry that's read.
// The last line is the outcome.
pub fn walk(tables: Tables, access: Access) -> List<Text> {
  spec first = paging.selected_directory_entry(tables, access.address)
  spec second = paging.selected_table_entry(tables, access.address)
  spec followed = span.through_tables(tables, access)

  claim never panics
  claim result
    == page_words(opening_words(access), followed.first)
      + (if followed.second is some(walked) {
        page_words("continues in the next page at", walked)
      } else {
        []
      })
      + [outcome_words(followed.outcome)]

  claim if access.size == 1 {
    result[result.size - 1] == one_byte_words(first, second, access)
  }

  spanned = span.through_tables(tables, access)
  var lines = page_lines(opening(access), spanned.first)
  if spanned.second is some(walked) { lines.append(page_lines(continuation, walked)) }
  lines.push(outcome_line(spanned.outcome))
  lines
}

// Returns the words that come before the address.
fn opening(access: Access) -> Text {
  claim result == opening_words(access)

  mode = if access.is_user { "user" } else { "kernel" }
  kind = if access.is_write { "write" } else { "read" }
  if access.size == 1 { "{mode} {kind} of" } else { "{mode} {kind} of {access.size} bytes at" }
}

fn page_lines(lead: Str, walked: Walk) -> List<Text> {
  claim result == page_words(lead, walked)

  address = walked.address
  var lines: List<Text> = [
    address_line(lead, address, is_large: walked.directory is :large_page(_, _)),
    directory_line(paging.directory_index(address), walked.directory),
  ]

  if walked.page_table is some((frame, reading)) {
    lines.push(table_line(frame, paging.table_index(address), reading))
  }

  lines
}

fn address_line(lead: Str, address: Address, is_large: Bool) -> Text {
  claim result == address_words(lead, address, is_large)

  directory_index = hex.index(paging.directory_index(address))
  start = "{lead} {hex.address(address)}: directory index {directory_index}"
  if is_large {
    return "{start}, offset {hex.large_offset(dump.large_offset(address))}"
  }

  table_index = hex.index(paging.table_index(address))
  "{start}, table index {table_index}, offset {hex.offset(paging.offset(address))}"
}

fn directory_line(index: paging.Index, reading: Reading) -> Text {
  claim result == directory_words(index, reading)

  place = "directory[{hex.index(index)}]"
  "  {place.pad_end(table_place(0, 0).size)}  {describe(reading, "table frame")}"
}

fn table_line(frame: paging.Frame, index: paging.Index, reading: Reading) -> Text {
  claim result == table_words(frame, index, reading)

  "  {table_place(frame, index)}  {describe(reading, "page frame")}"
}

fn table_place(frame: paging.Frame, index: paging.Index) -> Text {
  "table {hex.frame(frame)}[{hex.index(index)}]"
}

fn describe(reading: Reading, frame_label: Str) -> Text {
  claim result == reading_words(reading, frame_label)

  match reading {
    :entry(entry) => describe_entry(entry, frame_label)
    :no_entry => "not present (no entry is written for this index)"
    :no_table => "not present (no table is written for this frame)"
    :word(word, at) => {
      entry = dump.decode(word)
      if not entry.is_present { return "not present ({source(word, at)})" }
      "{describe_entry(entry, frame_label)} ({source(word, at)})"
    }
    :large_page(word, at) => {
      page = Entry { ..dump.decode(word), frame: dump.large_page_frame(word) }
      "{describe_entry(page, "4 MB page frame")} ({source(word, at)})"
    }
    :left_out(at) => "not present (no entry is written, so {source(0, at)})"
    :unknown(_) => "unknown"
  }
}

fn source(word: Word, at: Address) -> Text { "{hex.word(word)} at {hex.address(at)}" }

fn describe_entry(entry: Entry, frame_label: Str) -> Text {
  claim result == entry_words(entry, frame_label)

  present = if entry.is_present { "present" } else { "not present" }
  writable = if entry.is_writable { "writable" } else { "read-only" }
  user = if entry.is_user { "user" } else { "kernel only" }
  "{present}, {writable}, {user}, {frame_label} {hex.frame(entry.frame)}"
}

fn outcome_line(outcome: Outcome) -> Text {
  claim result == outcome_words(outcome)

  match outcome {
    :of_byte(:physical(address)) => "physical address {hex.address(address)}"
    :one_range(range) => "physical addresses {range_text(range)}"
    :two_ranges(head, tail) => "physical addresses {range_text(head)}, then {range_text(tail)}"
    :of_byte(:fault(address, level, cause)) =>
      "page fault at {hex.address(address)}, {level_name(level)} level: {reason(cause)}"
    :of_byte(:unknown_word(address)) =>
      "can't tell: the word at {hex.address(address)} isn't in the dump"
    :of_byte(:depends_on_processor) => "can't tell: the 4 MB entry has some of bits 21 to 13 set"
  }
}

fn range_text(range: Range) -> Text { "{hex.address(range.first)} to {hex.address(range.last)}" }

table level_name(level: Level) -> Str {
  :directory  => "directory"
  :page_table => "page table"
}

table reason(cause: Cause) -> Str {
  :not_present    => "not present (P is clear)"
  :write          => "write denied (W is clear)"
  :user           => "user access denied (U is clear)"
  :write_and_user => "write and user access denied (W and U are clear)"
}

// The terms that the claims use. They're written from the spec, and share only hex.stet with the
// code.

spec fn access_words(access: Access) -> Str {
  match (access.is_user, access.is_write) {
    (false, false) => "kernel read"
    (false, true) => "kernel write"
    (true, false) => "user read"
    (true, true) => "user write"
  }
}

spec fn opening_words(access: Access) -> [u8] {
  access_words(access).bytes + match access.size {
    1 => " of"
    2 => " of 2 bytes at"
    4 => " of 4 bytes at"
    8 => " of 8 bytes at"
    else => " of 16 bytes at"
  }
}

spec fn address_words(lead: [u8], address: Address, is_large: Bool) -> [u8] {
  start = lead + " {hex.address(address)}: directory index {hex.index(address / 0x40_0000)}, "
  if is_large {
    return start + "offset {hex.large_offset(address % 0x40_0000)}"
  }

  start + "table index {hex.index(address / 4096 % 1024)}, offset {hex.offset(address % 4096)}"
}

spec fn page_words(lead: [u8], walked: Walk) -> [[u8]] {
  top = [
    address_words(lead, walked.address, walked.directory is :large_page(_, _)),
    directory_words(walked.address / 0x40_0000, walked.directory),
  ]

  (frame, reading) = walked.page_table else return top
  top + [table_words(frame, walked.address / 4096 % 1024, reading)]
}

spec fn directory_words(index: paging.Index, reading: Reading) -> [u8] {
  "  directory[{hex.index(index)}]      ".bytes + reading_words(reading, "table frame")
}

spec fn table_words(frame: paging.Frame, index: paging.Index, reading: Reading) -> [u8] {
  "  table {hex.frame(frame)}[{hex.index(index)}]  ".bytes + reading_words(reading, "page frame")
}

spec fn reading_words(reading: Reading, frame_label: [u8]) -> [u8] {
  match reading {
    :entry(entry) => entry_words(entry, frame_label)
    :no_entry => "not present (no entry is written for this index)"
    :no_table => "not present (no table is written for this frame)"
    :word(word, at) => if dump.entry_of(word).is_present {
      entry_words(dump.entry_of(word), frame_label) + source_words(word, at)
    } else {
      "not present".bytes + source_words(word, at)
    }
    :large_page(word, at) => {
      page = Entry { ..dump.entry_of(word), frame: word / 0x40_0000 * 1024 }
      entry_words(page, "4 MB page frame") + source_words(word, at)
    }
    :left_out(at) => "not present (no entry is written, so {hex.word(0)} at {hex.address(at)})"
    :unknown(_) => "unknown"
  }
}

spec fn source_words(word: Word, at: Address) -> [u8] { " ({hex.word(word)} at {hex.address(at)})" }

spec fn entry_words(entry: Entry, frame_label: [u8]) -> [u8] {
  (if entry.is_present { "present, " } else { "not present, " }).bytes
    + (if entry.is_writable { "writable, " } else { "read-only, " })
    + (if entry.is_user { "user, " } else { "kernel only, " })
    + frame_label
    + " {hex.frame(entry.frame)}"
}

spec fn one_byte_words(first: Entry?, second: Entry?, access: Access) -> [u8] {
  fault = "page fault at {hex.address(access.address)}, ".bytes
  if not paging.is_present(first) { return fault + "directory level: not present (P is clear)" }
  if not paging.is_present(second) { return fault + "page table level: not present (P is clear)" }
  if denial_words(first, access) is some(words) { return fault + "directory level: " + words }
  if denial_words(second, access) is some(words) { return fault + "page table level: " + words }
  page = second else return []
  "physical address {hex.address(page.frame * 4096 + access.address % 4096)}"
}

spec fn outcome_words(outcome: Outcome) -> [u8] {
  match outcome {
    :of_byte(:physical(address)) => "physical address {hex.address(address)}"
    :one_range(range) => "physical addresses ".bytes + range_words(range)
    :two_ranges(head, tail) =>
      "physical addresses ".bytes + range_words(head) + ", then " + range_words(tail)
    :of_byte(:fault(address, level, cause)) => "page fault at {hex.address(address)}, ".bytes
      + (if level == :directory { "directory level: " } else { "page table level: " })
      + cause_words(cause)
    :of_byte(:unknown_word(address)) =>
      "can't tell: the word at {hex.address(address)} isn't in the dump"
    :of_byte(:depends_on_processor) => "can't tell: the 4 MB entry has some of bits 21 to 13 set"
  }
}

spec fn cause_words(cause: Cause) -> Str {
  match cause {
    :not_present => "not present (P is clear)"
    :write => "write denied (W is clear)"
    :user => "user access denied (U is clear)"
    :write_and_user => "write and user access denied (W and U are clear)"
  }
}

spec fn range_words(range: Range) -> [u8] {
  "{hex.address(range.first)} to {hex.address(range.last)}"
}

spec fn denial_words(listed: Entry?, access: Access) -> Str? {
  entry = try listed
  lacks_w = access.is_write and not entry.is_writable
  lacks_u = access.is_user and not entry.is_user
  if lacks_w and lacks_u { return "write and user access denied (W and U are clear)" }
  if lacks_w { return "write denied (W is clear)" }
  if lacks_u { "user access denied (U is clear)" } else { none }
}
