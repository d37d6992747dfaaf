// Puts a walk into words.
part explain_dump

import ./dump { Dump, Reading, Word }
import ./hex
import ./paging { Access, Address, Cause, Entry, Level, Step, Tables }
import ./span { Outcome, Range }

const continuation = "continues in the next page at"

// For each page that's walked, returns a line for the address and one for each entry that's read.
// The last line is the outcome.
pub fn walk(tables: Tables, access: Access) -> List<Text> {
  spec first = paging.selected_directory_entry(tables, access.address)
  spec second = paging.selected_table_entry(tables, access.address)
  spec followed = span.through_tables(tables, access)

  claim never panics
  claim result
    == page_words(tables, opening_words(access), access.address)
      + (if followed.second is none {
        []
      } else {
        page_words(tables, "continues in the next page at", (access.address / 4096 + 1) * 4096)
      })
      + [outcome_words(followed.outcome)]

  claim if access.size == 1 {
    result[result.size - 1] == one_byte_words(first, second, access)
  }

  spanned = span.through_tables(tables, access)
  var lines = page_lines(opening(access), access.address, spanned.first)
  if spanned.second is some(walked) {
    lines.append(page_lines(continuation, span.next_page(access).address, walked))
  }

  lines.push(outcome_line(spanned.outcome))
  lines
}

// Returns the words that come before the address.
fn opening(access: Access) -> Text {
  claim result == opening_words(access)

  mode = if access.is_user { "user" } else { "kernel" }
  kind = if access.is_write { "write" } else { "read" }
  if access.size == 1 { "{mode} {kind} of" } else { "{mode} {kind} of {access.size} bytes at" }
}

fn page_lines(lead: Str, address: Address, walked: paging.Walk) -> List<Text> {
  [address_line(lead, address)] + walked.steps.map(step => step_line(step))
}

fn address_line(lead: Str, address: Address) -> Text {
  table_index = hex.index(paging.table_index(address))
  offset = hex.offset(paging.offset(address))
  "{address_start(lead, address)}, table index {table_index}, offset {offset}"
}

fn address_start(lead: Str, address: Address) -> Text {
  "{lead} {hex.address(address)}: directory index {hex.index(paging.directory_index(address))}"
}

fn step_line(step: Step) -> Text {
  claim result == match step {
    :directory(index, entry) => directory_words(index, entry)
    :page_table(frame, index, entry) => table_words(frame, index, true, entry)
    :missing_table(frame, index) => table_words(frame, index, false, none)
  }

  match step {
    :directory(index, entry) => directory_line(index, describe(entry, "table frame"))
    :page_table(frame, index, entry) => table_line(frame, index, describe(entry, "page frame"))
    :missing_table(frame, index) =>
      table_line(frame, index, "not present (no table is written for this frame)")
  }
}

fn directory_line(index: paging.Index, contents: Str) -> Text {
  claim result == "  directory[{hex.index(index)}]      ".bytes + contents

  place = "directory[{hex.index(index)}]"
  "  {place.pad_end(table_place(0, 0).size)}  {contents}"
}

fn table_line(frame: paging.Frame, index: paging.Index, contents: Str) -> Text {
  "  {table_place(frame, index)}  {contents}"
}

fn table_place(frame: paging.Frame, index: paging.Index) -> Text {
  "table {hex.frame(frame)}[{hex.index(index)}]"
}

fn describe(listed: Entry?, frame_label: Str) -> Text {
  claim result == entry_words(listed, frame_label)

  entry = listed else return "not present (no entry is written for this index)"
  present = if entry.is_present { "present" } else { "not present" }
  writable = if entry.is_writable { "writable" } else { "read-only" }
  user = if entry.is_user { "user" } else { "kernel only" }
  "{present}, {writable}, {user}, {frame_label} {hex.frame(entry.frame)}"
}

fn outcome_line(outcome: Outcome) -> Text {
  claim result == outcome_words(outcome)

  match outcome {
    :of_byte(:physical(address)) => "physical address {hex.address(address)}"
    :one_range(range) => "physical addresses {range_text(range)}"
    :two_ranges(head, tail) => "physical addresses {range_text(head)}, then {range_text(tail)}"
    :of_byte(:fault(address, level, cause)) =>
      "page fault at {hex.address(address)}, {level_name(level)} level: {reason(cause)}"
    :of_byte(:unknown_word(address)) =>
      "can't tell: the word at {hex.address(address)} isn't in the dump"
    :of_byte(:depends_on_processor) => "can't tell: the 4 MB entry has some of bits 21 to 13 set"
  }
}

fn range_text(range: Range) -> Text { "{hex.address(range.first)} to {hex.address(range.last)}" }

table level_name(level: Level) -> Str {
  :directory  => "directory"
  :page_table => "page table"
}

table reason(cause: Cause) -> Str {
  :not_present    => "not present (P is clear)"
  :write          => "write denied (W is clear)"
  :user           => "user access denied (U is clear)"
  :write_and_user => "write and user access denied (W and U are clear)"
}

// The terms that the claims use. They're written from the spec, and share only hex.stet with the
// code.

spec fn access_words(access: Access) -> Str {
  match (access.is_user, access.is_write) {
    (false, false) => "kernel read"
    (false, true) => "kernel write"
    (true, false) => "user read"
    (true, true) => "user write"
  }
}

spec fn opening_words(access: Access) -> [u8] {
  access_words(access).bytes + match access.size {
    1 => " of"
    2 => " of 2 bytes at"
    4 => " of 4 bytes at"
    8 => " of 8 bytes at"
    else => " of 16 bytes at"
  }
}

spec fn address_words(lead: [u8], address: Address) -> [u8] {
  lead
    + " {hex.address(address)}: directory index {hex.index(address / 0x40_0000)}, "
    + "table index {hex.index(address / 4096 % 1024)}, offset {hex.offset(address % 4096)}"
}

spec fn page_words(tables: Tables, lead: [u8], address: Address) -> [[u8]] {
  first = paging.selected_directory_entry(tables, address)
  second = paging.selected_table_entry(tables, address)
  top = [address_words(lead, address), directory_words(address / 0x40_0000, first)]
  if first is some(parent) and parent.is_present {
    is_written = tables.by_frame.has(parent.frame)
    return top + [table_words(parent.frame, address / 4096 % 1024, is_written, second)]
  }

  top
}

spec fn directory_words(index: paging.Index, listed: Entry?) -> [u8] {
  "  directory[{hex.index(index)}]      ".bytes + entry_words(listed, "table frame")
}

spec fn table_words(
  frame: paging.Frame,
  index: paging.Index,
  is_written: Bool,
  listed: Entry?,
) -> [u8] {
  place = "  table {hex.frame(frame)}[{hex.index(index)}]  ".bytes
  if not is_written {
    return place + "not present (no table is written for this frame)"
  }

  place + entry_words(listed, "page frame")
}

spec fn entry_words(listed: Entry?, frame_label: [u8]) -> [u8] {
  entry = listed else return "not present (no entry is written for this index)"
  (if entry.is_present { "present, " } else { "not present, " }).bytes
    + (if entry.is_writable { "writable, " } else { "read-only, " })
    + (if entry.is_user { "user, " } else { "kernel only, " })
    + frame_label
    + " {hex.frame(entry.frame)}"
}

spec fn one_byte_words(first: Entry?, second: Entry?, access: Access) -> [u8] {
  fault = "page fault at {hex.address(access.address)}, ".bytes
  if not paging.is_present(first) { return fault + "directory level: not present (P is clear)" }
  if not paging.is_present(second) { return fault + "page table level: not present (P is clear)" }
  if denial_words(first, access) is some(words) { return fault + "directory level: " + words }
  if denial_words(second, access) is some(words) { return fault + "page table level: " + words }
  page = second else return []
  "physical address {hex.address(page.frame * 4096 + access.address % 4096)}"
}

spec fn outcome_words(outcome: Outcome) -> [u8] {
  match outcome {
    :of_byte(:physical(address)) => "physical address {hex.address(address)}"
    :one_range(range) => "physical addresses ".bytes + range_words(range)
    :two_ranges(head, tail) =>
      "physical addresses ".bytes + range_words(head) + ", then " + range_words(tail)
    :of_byte(:fault(address, level, cause)) => "page fault at {hex.address(address)}, ".bytes
      + (if level == :directory { "directory level: " } else { "page table level: " })
      + cause_words(cause)
    :of_byte(:unknown_word(address)) =>
      "can't tell: the word at {hex.address(address)} isn't in the dump"
    :of_byte(:depends_on_processor) => "can't tell: the 4 MB entry has some of bits 21 to 13 set"
  }
}

spec fn cause_words(cause: Cause) -> Str {
  match cause {
    :not_present => "not present (P is clear)"
    :write => "write denied (W is clear)"
    :user => "user access denied (U is clear)"
    :write_and_user => "write and user access denied (W and U are clear)"
  }
}

spec fn range_words(range: Range) -> [u8] {
  "{hex.address(range.first)} to {hex.address(range.last)}"
}

spec fn denial_words(listed: Entry?, access: Access) -> Str? {
  entry = try listed
  lacks_w = access.is_write and not entry.is_writable
  lacks_u = access.is_user and not entry.is_user
  if lacks_w and lacks_u { return "write and user access denied (W and U are clear)" }
  if lacks_w { return "write denied (W is clear)" }
  if lacks_u { "user access denied (U is clear)" } else { none }
}
