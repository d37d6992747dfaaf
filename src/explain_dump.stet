// Puts a walk through a dump into words.
part of explain

// It's undecided if its last line is "can't tell".
pub data Answer { lines: List<Text>, is_decided: Bool }

pub fn dump_walk(memory: Dump, access: Access) -> Answer {
  spec followed = span.through_dump(memory, access)

  claim never panics
  claim result.is_decided == span.is_certain(followed.outcome)
  claim result.lines
    == page_words(opening_words(access), followed.first)
      + (if followed.second is some(walked) {
        page_words("continues in the next page at", walked)
      } else {
        []
      })
      + [dump_outcome_words(followed.outcome, access)]

  spanned = span.through_dump(memory, access)
  var lines = page_lines(opening(access), spanned.first)
  if spanned.second is some(walked) { lines.append(page_lines(continuation, walked)) }
  lines.push(dump_outcome_line(spanned.outcome, access))
  Answer { lines, is_decided: spanned.outcome.is_decided() }
}

fn dump_outcome_line(outcome: Outcome, access: Access) -> Text {
  claim result == dump_outcome_words(outcome, access)

  :of_byte(:fault(_, _, cause)) = outcome else return outcome_line(outcome)
  "{outcome_line(outcome)}, error code 0x{error_code(cause, access)}"
}

// This is what an x86 pushes for the fault. It's under 8, so it reads the same in any base.
fn error_code(cause: Cause, access: Access) -> Int {
  Int(cause != :not_present) + 2 * Int(access.is_write) + 4 * Int(access.is_user)
}

// The terms that the claims use. They're written from README.md, and share only hex.stet with the
// code.

spec fn dump_outcome_words(outcome: Outcome, access: Access) -> [u8] {
  :of_byte(:fault(_, _, cause)) = outcome else return outcome_words(outcome)
  outcome_words(outcome) + ", error code " + code_words(access, cause != :not_present)
}

spec fn code_words(access: Access, is_denied: Bool) -> Str {
  match (access.is_user, access.is_write) {
    (false, false) => if is_denied { "0x1" } else { "0x0" }
    (false, true) => if is_denied { "0x3" } else { "0x2" }
    (true, false) => if is_denied { "0x5" } else { "0x4" }
    (true, true) => if is_denied { "0x7" } else { "0x6" }
  }
}

// The two are one entry's line, but only the first says that the entry isn't written.
spec fn adds_note(noted: [u8], bare: [u8]) -> Bool {
  at = "  directory[0x000]      not present (".size
  bare.size >= at and noted == bare[..at] + "no entry is written, so " + bare[at..]
}

spec fn differ_only_in_notes(first: [[u8]], second: [[u8]]) -> Bool {
  first.size == second.size and every at, line in first {
    line == second[at] or adds_note(line, second[at]) or adds_note(second[at], line)
  }
}

spec fn have_same_words(first: Dump, second: Dump) -> Bool {
  first.directory_frame == second.directory_frame
    and every frame: paging.Frame, index: paging.Index {
      dump.known_word(first, frame, index) == dump.known_word(second, frame, index)
    }
}

// Whether words came from headings or rows makes no difference to an answer, but for that note.
pub proof fn headings_answer_as_rows(written: Dump, dumped: Dump, access: Access) {
  require have_same_words(written, dumped)

  spec first = dump_walk(written, access)
  spec second = dump_walk(dumped, access)

  claim first.is_decided == second.is_decided and first.lines.last() == second.lines.last()
  claim differ_only_in_notes(first.lines, second.lines)

  // The walks read the same words, so only the wording of each page's entries can differ.
  spec one = span.through_dump(written, access)
  spec other = span.through_dump(dumped, access)
  span.ignores_what_was_not_pasted(written, dumped, access)
  prove span.read_same_words(one, other)
  pages_read_alike(opening_words(access), one.first, other.first)
  if one.second is some(next) and other.second is some(other_next) {
    pages_read_alike("continues in the next page at", next, other_next)
  }
}

proof fn pages_read_alike(lead: [u8], one: Walk, other: Walk) {
  require dump.with_zeros(one) == dump.with_zeros(other)
  claim differ_only_in_notes(page_words(lead, one), page_words(lead, other))
}
