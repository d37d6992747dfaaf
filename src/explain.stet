// Puts a walk into words.
part answer_format

import ./dump { Dump }
import ./hex
import ./paging { Access, Address, Cause, Entry, Level, Reading, Word }
import ./span { Outcome, Range }
import ./walking { Contents, Walk }

// It's undecided if its last line is "can't tell".
pub data Answer { lines: List<Text>, is_decided: Bool }

// For each page that's walked, an answer has a line for the address and one for each entry that's
// read. The last line is the outcome.
pub fn answer(contents: Contents, access: Access) -> Answer {
  spec followed = span.follow(contents, access)

  claim never panics
  claim result.is_decided == span.is_certain(followed.outcome)
  claim result.lines
    == page_words(opening_words(access), followed.first)
      + (if followed.second is some(walked) {
        page_words("continues in the next page at", walked)
      } else {
        []
      })
      + [last_words(contents, access, followed.outcome)]

  claim if contents is :tables(tables) and access.size == 1 {
    result.lines[result.lines.size - 1] == one_byte_words(tables, access)
  }

  spanned = span.follow(contents, access)
  var lines = page_lines(opening(access), spanned.first)
  if spanned.second is some(walked) {
    lines.append(page_lines("continues in the next page at", walked))
  }

  lines.push(last_line(contents, access, spanned.outcome))
  Answer { lines, is_decided: spanned.outcome.is_decided() }
}

// Returns the words that come before the address.
fn opening(access: Access) -> Text {
  claim result == opening_words(access)

  mode = if access.is_user { "user" } else { "kernel" }
  kind = if access.is_write { "write" } else { "read" }
  if access.size == 1 { "{mode} {kind} of" } else { "{mode} {kind} of {access.size} bytes at" }
}

fn page_lines(lead: Str, walked: Walk) -> List<Text> {
  claim result == page_words(lead, walked)

  address = walked.address
  var lines: List<Text> = [
    address_line(lead, address, is_large: walked.directory is :large_page(_, _)),
    directory_line(paging.directory_index(address), walked.directory),
  ]

  if walked.page_table is some((frame, reading)) {
    lines.push(table_line(frame, paging.table_index(address), reading))
  }

  lines
}

fn address_line(lead: Str, address: Address, is_large: Bool) -> Text {
  claim result == address_words(lead, address, is_large)

  directory_index = hex.index(paging.directory_index(address))
  start = "{lead} {hex.address(address)}: directory index {directory_index}"
  if is_large {
    return "{start}, offset {hex.large_offset(dump.large_offset(address))}"
  }

  table_index = hex.index(paging.table_index(address))
  "{start}, table index {table_index}, offset {hex.offset(paging.offset(address))}"
}

// The spaces line the entry up with a table's.
fn directory_line(index: paging.Index, reading: Reading) -> Text {
  claim result == directory_words(index, reading)

  "  directory[{hex.index(index)}]      {describe(reading, "table frame")}"
}

fn table_line(frame: paging.Frame, index: paging.Index, reading: Reading) -> Text {
  claim result == table_words(frame, index, reading)

  "  table {hex.frame(frame)}[{hex.index(index)}]  {describe(reading, "page frame")}"
}

fn describe(reading: Reading, frame_label: Str) -> Text {
  claim result == reading_words(reading, frame_label)

  match reading {
    :entry(entry) => describe_entry(entry, frame_label)
    :no_entry => "not present (no entry is written for this index)"
    :no_table => "not present (no table is written for this frame)"
    :word(word, at) => {
      entry = dump.decode(word)
      if not entry.is_present { return "not present ({source(word, at)})" }
      "{describe_entry(entry, frame_label)} ({source(word, at)})"
    }
    :large_page(word, at) => {
      page = Entry { ..dump.decode(word), frame: dump.large_page_frame(word) }
      "{describe_entry(page, "4 MB page frame")} ({source(word, at)})"
    }
    :left_out(at) => "not present (no entry is written, so {source(0, at)})"
    :unknown(_) => "unknown"
  }
}

fn source(word: Word, at: Address) -> Text { "{hex.word(word)} at {hex.address(at)}" }

fn describe_entry(entry: Entry, frame_label: Str) -> Text {
  claim result == entry_words(entry, frame_label)

  present = if entry.is_present { "present" } else { "not present" }
  writable = if entry.is_writable { "writable" } else { "read-only" }
  user = if entry.is_user { "user" } else { "kernel only" }
  "{present}, {writable}, {user}, {frame_label} {hex.frame(entry.frame)}"
}

// Only a dump's fault has an error code.
fn last_line(contents: Contents, access: Access, outcome: Outcome) -> Text {
  claim result == last_words(contents, access, outcome)

  if contents is :dump(_) and outcome is :of_byte(:fault(_, _, cause)) {
    return "{outcome_line(outcome)}, error code 0x{error_code(cause, access)}"
  }

  outcome_line(outcome)
}

// This is what an x86 pushes for the fault. It's under 8, so it reads the same in any base.
fn error_code(cause: Cause, access: Access) -> Int {
  Int(cause != :not_present) + 2 * Int(access.is_write) + 4 * Int(access.is_user)
}

fn outcome_line(outcome: Outcome) -> Text {
  claim result == outcome_words(outcome)

  match outcome {
    :of_byte(:physical(address)) => "physical address {hex.address(address)}"
    :one_range(range) => "physical addresses {range_text(range)}"
    :two_ranges(head, tail) => "physical addresses {range_text(head)}, then {range_text(tail)}"
    :of_byte(:fault(address, level, cause)) =>
      "page fault at {hex.address(address)}, {level_name(level)} level: {reason(cause)}"
    :of_byte(:unknown_word(address)) =>
      "can't tell: the word at {hex.address(address)} isn't in the dump"
    :of_byte(:depends_on_processor) => "can't tell: the 4 MB entry has some of bits 21 to 13 set"
  }
}

fn range_text(range: Range) -> Text { "{hex.address(range.first)} to {hex.address(range.last)}" }

table level_name(level: Level) -> Str {
  :directory  => "directory"
  :page_table => "page table"
}

table reason(cause: Cause) -> Str {
  :not_present    => "not present (P is clear)"
  :write          => "write denied (W is clear)"
  :user           => "user access denied (U is clear)"
  :write_and_user => "write and user access denied (W and U are clear)"
}
