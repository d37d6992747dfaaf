// Puts a walk through a dump into words.
part of explain

// The terms that the claims use. They're written from README.md, and share only hex.stet with the
// code.

// The two are one entry's line, but only the first says that the entry isn't written.
spec fn adds_note(noted: [u8], bare: [u8]) -> Bool {
  at = "  directory[0x000]      not present (".size
  bare.size >= at and noted == bare[..at] + "no entry is written, so " + bare[at..]
}

spec fn differ_only_in_notes(first: [[u8]], second: [[u8]]) -> Bool {
  first.size == second.size and every at, line in first {
    line == second[at] or adds_note(line, second[at]) or adds_note(second[at], line)
  }
}

spec fn have_same_words(first: Dump, second: Dump) -> Bool {
  first.directory_frame == second.directory_frame
    and every frame: paging.Frame, index: paging.Index {
      dump.known_word(first, frame, index) == dump.known_word(second, frame, index)
    }
}

// Whether words came from headings or rows makes no difference to an answer, but for that note.
pub proof fn headings_answer_as_rows(written: Dump, dumped: Dump, access: Access) {
  require have_same_words(written, dumped)

  spec first = answer(:dump(written), access)
  spec second = answer(:dump(dumped), access)

  claim first.is_decided == second.is_decided and first.lines.last() == second.lines.last()
  claim differ_only_in_notes(first.lines, second.lines)

  // The walks read the same words, so only the wording of each page's entries can differ.
  spec one = span.follow(:dump(written), access)
  spec other = span.follow(:dump(dumped), access)
  span.ignores_what_was_not_pasted(written, dumped, access)
  prove span.read_same_words(one, other)
  pages_read_alike(opening_words(access), one.first, other.first)
  if one.second is some(next) and other.second is some(other_next) {
    pages_read_alike("continues in the next page at", next, other_next)
  }
}

proof fn pages_read_alike(lead: [u8], one: Walk, other: Walk) {
  require walking.with_zeros(one) == walking.with_zeros(other)
  claim differ_only_in_notes(page_words(lead, one), page_words(lead, other))
}
