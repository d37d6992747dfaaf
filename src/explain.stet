// Puts a walk into words.
part explain_dump

import ./dump { Dump }
import ./hex
import ./paging { Access, Address, Cause, Entry, Level, Reading, Word }
import ./span { Outcome, Range }
import ./walking { Contents, Walk }

// It's undecided if its last line is "can't tell".
pub data Answer { lines: List<Text>, is_decided: Bool }

// For each page that's walked, an answer has a line for the address and one for each entry that's
// read. The last line is the outcome.
pub fn answer(contents: Contents, access: Access) -> Answer {
  spec followed = span.follow(contents, access)

  claim never panics
  claim result.is_decided == span.is_certain(followed.outcome)
  claim result.lines
    == page_words(opening_words(access), followed.first)
      + (if followed.second is some(walked) {
        page_words("continues in the next page at", walked)
      } else {
        []
      })
      + [last_words(contents, access, followed.outcome)]

  claim if contents is :tables(tables) and access.size == 1 {
    result.lines[result.lines.size - 1] == one_byte_words(tables, access)
  }

  spanned = span.follow(contents, access)
  var lines = page_lines(opening(access), spanned.first)
  if spanned.second is some(walked) {
    lines.append(page_lines("continues in the next page at", walked))
  }

  lines.push(last_line(contents, access, spanned.outcome))
  Answer { lines, is_decided: spanned.outcome.is_decided() }
}

// Returns the words that come before the address.
fn opening(access: Access) -> Text {
  claim result == opening_words(access)

  mode = if access.is_user { "user" } else { "kernel" }
  kind = if access.is_write { "write" } else { "read" }
  if access.size == 1 { "{mode} {kind} of" } else { "{mode} {kind} of {access.size} bytes at" }
}

fn page_lines(lead: Str, walked: Walk) -> List<Text> {
  claim result == page_words(lead, walked)

  address = walked.address
  var lines: List<Text> = [
    address_line(lead, address, is_large: walked.directory is :large_page(_, _)),
    directory_line(paging.directory_index(address), walked.directory),
  ]

  if walked.page_table is some((frame, reading)) {
    lines.push(table_line(frame, paging.table_index(address), reading))
  }

  lines
}

fn address_line(lead: Str, address: Address, is_large: Bool) -> Text {
  claim result == address_words(lead, address, is_large)

  directory_index = hex.index(paging.directory_index(address))
  start = "{lead} {hex.address(address)}: directory index {directory_index}"
  if is_large {
    return "{start}, offset {hex.large_offset(dump.large_offset(address))}"
  }

  table_index = hex.index(paging.table_index(address))
  "{start}, table index {table_index}, offset {hex.offset(paging.offset(address))}"
}

fn directory_line(index: paging.Index, reading: Reading) -> Text {
  claim result == directory_words(index, reading)

  place = "directory[{hex.index(index)}]"
  "  {place.pad_end(table_place(0, 0).size)}  {describe(reading, "table frame")}"
}

fn table_line(frame: paging.Frame, index: paging.Index, reading: Reading) -> Text {
  claim result == table_words(frame, index, reading)

  "  {table_place(frame, index)}  {describe(reading, "page frame")}"
}

fn table_place(frame: paging.Frame, index: paging.Index) -> Text {
  "table {hex.frame(frame)}[{hex.index(index)}]"
}

fn describe(reading: Reading, frame_label: Str) -> Text {
  claim result == reading_words(reading, frame_label)

  match reading {
    :entry(entry) => describe_entry(entry, frame_label)
    :no_entry => "not present (no entry is written for this index)"
    :no_table => "not present (no table is written for this frame)"
    :word(word, at) => {
      entry = dump.decode(word)
      if not entry.is_present { return "not present ({source(word, at)})" }
      "{describe_entry(entry, frame_label)} ({source(word, at)})"
    }
    :large_page(word, at) => {
      page = Entry { ..dump.decode(word), frame: dump.large_page_frame(word) }
      "{describe_entry(page, "4 MB page frame")} ({source(word, at)})"
    }
    :left_out(at) => "not present (no entry is written, so {source(0, at)})"
    :unknown(_) => "unknown"
  }
}

fn source(word: Word, at: Address) -> Text { "{hex.word(word)} at {hex.address(at)}" }

fn describe_entry(entry: Entry, frame_label: Str) -> Text {
  claim result == entry_words(entry, frame_label)

  present = if entry.is_present { "present" } else { "not present" }
  writable = if entry.is_writable { "writable" } else { "read-only" }
  user = if entry.is_user { "user" } else { "kernel only" }
  "{present}, {writable}, {user}, {frame_label} {hex.frame(entry.frame)}"
}

// Only a dump's fault has an error code.
fn last_line(contents: Contents, access: Access, outcome: Outcome) -> Text {
  claim result == last_words(contents, access, outcome)

  if contents is :dump(_) and outcome is :of_byte(:fault(_, _, cause)) {
    return "{outcome_line(outcome)}, error code 0x{error_code(cause, access)}"
  }

  outcome_line(outcome)
}

// This is what an x86 pushes for the fault. It's under 8, so it reads the same in any base.
fn error_code(cause: Cause, access: Access) -> Int {
  Int(cause != :not_present) + 2 * Int(access.is_write) + 4 * Int(access.is_user)
}

fn outcome_line(outcome: Outcome) -> Text {
  claim result == outcome_words(outcome)

  match outcome {
    :of_byte(:physical(address)) => "physical address {hex.address(address)}"
    :one_range(range) => "physical addresses {range_text(range)}"
    :two_ranges(head, tail) => "physical addresses {range_text(head)}, then {range_text(tail)}"
    :of_byte(:fault(address, level, cause)) =>
      "page fault at {hex.address(address)}, {level_name(level)} level: {reason(cause)}"
    :of_byte(:unknown_word(address)) =>
      "can't tell: the word at {hex.address(address)} isn't in the dump"
    :of_byte(:depends_on_processor) => "can't tell: the 4 MB entry has some of bits 21 to 13 set"
  }
}

fn range_text(range: Range) -> Text { "{hex.address(range.first)} to {hex.address(range.last)}" }

table level_name(level: Level) -> Str {
  :directory  => "directory"
  :page_table => "page table"
}

table reason(cause: Cause) -> Str {
  :not_present    => "not present (P is clear)"
  :write          => "write denied (W is clear)"
  :user           => "user access denied (U is clear)"
  :write_and_user => "write and user access denied (W and U are clear)"
}

// The terms that the claims use. They're written from the spec, and share only hex.stet with the
// code.

spec fn access_words(access: Access) -> Str {
  match (access.is_user, access.is_write) {
    (false, false) => "kernel read"
    (false, true) => "kernel write"
    (true, false) => "user read"
    (true, true) => "user write"
  }
}

spec fn opening_words(access: Access) -> [u8] {
  access_words(access).bytes + match access.size {
    1 => " of"
    2 => " of 2 bytes at"
    4 => " of 4 bytes at"
    8 => " of 8 bytes at"
    else => " of 16 bytes at"
  }
}

spec fn address_words(lead: [u8], address: Address, is_large: Bool) -> [u8] {
  start = lead + " {hex.address(address)}: directory index {hex.index(address / 0x40_0000)}, "
  if is_large {
    return start + "offset {hex.large_offset(address % 0x40_0000)}"
  }

  start + "table index {hex.index(address / 4096 % 1024)}, offset {hex.offset(address % 4096)}"
}

spec fn page_words(lead: [u8], walked: Walk) -> [[u8]] {
  top = [
    address_words(lead, walked.address, walked.directory is :large_page(_, _)),
    directory_words(walked.address / 0x40_0000, walked.directory),
  ]

  (frame, reading) = walked.page_table else return top
  top + [table_words(frame, walked.address / 4096 % 1024, reading)]
}

spec fn directory_words(index: paging.Index, reading: Reading) -> [u8] {
  "  directory[{hex.index(index)}]      ".bytes + reading_words(reading, "table frame")
}

spec fn table_words(frame: paging.Frame, index: paging.Index, reading: Reading) -> [u8] {
  "  table {hex.frame(frame)}[{hex.index(index)}]  ".bytes + reading_words(reading, "page frame")
}

spec fn reading_words(reading: Reading, frame_label: [u8]) -> [u8] {
  match reading {
    :entry(entry) => entry_words(entry, frame_label)
    :no_entry => "not present (no entry is written for this index)"
    :no_table => "not present (no table is written for this frame)"
    :word(word, at) => if dump.entry_of(word).is_present {
      entry_words(dump.entry_of(word), frame_label) + source_words(word, at)
    } else {
      "not present".bytes + source_words(word, at)
    }
    :large_page(word, at) => {
      page = Entry { ..dump.entry_of(word), frame: word / 0x40_0000 * 1024 }
      entry_words(page, "4 MB page frame") + source_words(word, at)
    }
    :left_out(at) => "not present (no entry is written, so {hex.word(0)} at {hex.address(at)})"
    :unknown(_) => "unknown"
  }
}

spec fn source_words(word: Word, at: Address) -> [u8] { " ({hex.word(word)} at {hex.address(at)})" }

spec fn entry_words(entry: Entry, frame_label: [u8]) -> [u8] {
  (if entry.is_present { "present, " } else { "not present, " }).bytes
    + (if entry.is_writable { "writable, " } else { "read-only, " })
    + (if entry.is_user { "user, " } else { "kernel only, " })
    + frame_label
    + " {hex.frame(entry.frame)}"
}

spec fn one_byte_words(tables: paging.Tables, access: Access) -> [u8] {
  first = paging.selected_directory_entry(tables, access.address)
  second = paging.selected_table_entry(tables, access.address)
  fault = "page fault at {hex.address(access.address)}, ".bytes
  if not paging.is_present(first) { return fault + "directory level: not present (P is clear)" }
  if not paging.is_present(second) { return fault + "page table level: not present (P is clear)" }
  if denial_words(first, access) is some(words) { return fault + "directory level: " + words }
  if denial_words(second, access) is some(words) { return fault + "page table level: " + words }
  page = second else return []
  "physical address {hex.address(page.frame * 4096 + access.address % 4096)}"
}

spec fn last_words(contents: Contents, access: Access, outcome: Outcome) -> [u8] {
  :of_byte(:fault(_, _, cause)) = outcome else return outcome_words(outcome)
  if contents is :tables(_) { return outcome_words(outcome) }
  outcome_words(outcome) + ", error code " + code_words(access, cause != :not_present)
}

spec fn code_words(access: Access, is_denied: Bool) -> Str {
  match (access.is_user, access.is_write) {
    (false, false) => if is_denied { "0x1" } else { "0x0" }
    (false, true) => if is_denied { "0x3" } else { "0x2" }
    (true, false) => if is_denied { "0x5" } else { "0x4" }
    (true, true) => if is_denied { "0x7" } else { "0x6" }
  }
}

spec fn outcome_words(outcome: Outcome) -> [u8] {
  match outcome {
    :of_byte(:physical(address)) => "physical address {hex.address(address)}"
    :one_range(range) => "physical addresses ".bytes + range_words(range)
    :two_ranges(head, tail) =>
      "physical addresses ".bytes + range_words(head) + ", then " + range_words(tail)
    :of_byte(:fault(address, level, cause)) => "page fault at {hex.address(address)}, ".bytes
      + (if level == :directory { "directory level: " } else { "page table level: " })
      + cause_words(cause)
    :of_byte(:unknown_word(address)) =>
      "can't tell: the word at {hex.address(address)} isn't in the dump"
    :of_byte(:depends_on_processor) => "can't tell: the 4 MB entry has some of bits 21 to 13 set"
  }
}

spec fn cause_words(cause: Cause) -> Str {
  match cause {
    :not_present => "not present (P is clear)"
    :write => "write denied (W is clear)"
    :user => "user access denied (U is clear)"
    :write_and_user => "write and user access denied (W and U are clear)"
  }
}

spec fn range_words(range: Range) -> [u8] {
  "{hex.address(range.first)} to {hex.address(range.last)}"
}

spec fn denial_words(listed: Entry?, access: Access) -> Str? {
  entry = try listed
  lacks_w = access.is_write and not entry.is_writable
  lacks_u = access.is_user and not entry.is_user
  if lacks_w and lacks_u { return "write and user access denied (W and U are clear)" }
  if lacks_w { return "write denied (W is clear)" }
  if lacks_u { "user access denied (U is clear)" } else { none }
}
