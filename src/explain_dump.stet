// Puts a walk through a dump into words.
part of explain

// It's undecided if its last line is "can't tell".
pub data Answer { lines: List<Text>, is_decided: Bool }

pub fn dump_walk(memory: Dump, access: Access) -> Answer {
  walked = memory.walk(access)
  var lines = directory_lines(access, walked.directory)
  if walked.page_table is some(reading) {
    lines.push(
      entry_line(table_place(reading.frame, reading.index), describe_word(reading, "page frame"))
    )
  }

  lines.push(dump_outcome_line(walked.outcome, access))
  Answer { lines, is_decided: walked.outcome is :decided(_) }
}

// The directory's word also decides how the address splits, so this returns the access's line too.
fn directory_lines(access: Access, reading: Reading) -> List<Text> {
  place = directory_place(reading.index)
  if reading.word is some(word) and dump.maps_large_page(word) {
    page = Entry { ..dump.decode(word), frame: dump.large_page_frame(word) }
    return [
      "{access_start(access)}, offset {hex.large_offset(dump.large_offset(access.address))}",
      entry_line(place, "{describe(page, "4 MB page frame")} {source(word, reading)}"),
    ]
  }

  [access_line(access), entry_line(place, describe_word(reading, "table frame"))]
}

fn describe_word(reading: Reading, frame_label: Str) -> Text {
  word = reading.word else return "unknown"
  entry = dump.decode(word)
  if not entry.is_present { return "not present {source(word, reading)}" }
  "{describe(entry, frame_label)} {source(word, reading)}"
}

fn source(word: Word, reading: Reading) -> Text {
  "({hex.word(word)} at {hex.address(reading.address())})"
}

fn dump_outcome_line(outcome: dump.Outcome, access: Access) -> Text {
  match outcome {
    :decided(decided) => if decided is :fault(_, _, cause) {
      "{outcome_line(decided)}, error code 0x{error_code(cause, access)}"
    } else {
      outcome_line(decided)
    }
    :unknown_word(address) => "can't tell: the word at {hex.address(address)} isn't in the dump"
    :depends_on_processor => "can't tell: the 4 MB entry has some of bits 21 to 13 set"
  }
}

// This is what an x86 pushes for the fault. It's under 8, so it reads the same in any base.
fn error_code(cause: Cause, access: Access) -> Int {
  Int(cause != :not_present) + 2 * Int(access.is_write) + 4 * Int(access.is_user)
}
