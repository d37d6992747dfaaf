// Puts a walk into words.
import ./hex
import ./paging { Access, Cause, Entry, Level, Outcome, Step, Tables }

// Returns a line for the access, one for each entry that's read and one for the outcome.
pub fn walk(tables: Tables, access: Access) -> List<Text> {
  walked = paging.walk(tables, access)
  [access_line(access)] + walked.steps.map(step => step_line(step)) + [outcome_line(walked.outcome)]
}

fn access_line(access: Access) -> Text {
  mode = if access.is_user { "user" } else { "kernel" }
  kind = if access.is_write { "write" } else { "read" }
  directory_index = hex.index(paging.directory_index(access.address))
  table_index = hex.index(paging.table_index(access.address))
  offset = hex.offset(paging.offset(access.address))
  "{mode} {kind} of {hex.address(access.address)}: "
    + "directory index {directory_index}, table index {table_index}, offset {offset}"
}

fn step_line(step: Step) -> Text {
  (place, contents) = match step {
    :directory(index, entry) => ("directory[{hex.index(index)}]", describe(entry, "table frame"))
    :page_table(frame, index, entry) => (table_place(frame, index), describe(entry, "page frame"))
    :missing_table(frame, index) =>
      (table_place(frame, index), copy "not present (no table is written for this frame)")
  }

  "  {place.pad_end(table_place(0, 0).size)}  {contents}"
}

fn table_place(frame: paging.Frame, index: paging.Index) -> Text {
  "table {hex.frame(frame)}[{hex.index(index)}]"
}

fn describe(listed: Entry?, frame_label: Str) -> Text {
  entry = listed else return "not present (no entry is written for this index)"
  present = if entry.is_present { "present" } else { "not present" }
  writable = if entry.is_writable { "writable" } else { "read-only" }
  user = if entry.is_user { "user" } else { "kernel only" }
  "{present}, {writable}, {user}, {frame_label} {hex.frame(entry.frame)}"
}

fn outcome_line(outcome: Outcome) -> Text {
  match outcome {
    :physical(address) => "physical address {hex.address(address)}"
    :fault(address, level, cause) =>
      "page fault at {hex.address(address)}, {level_name(level)} level: {reason(cause)}"
  }
}

table level_name(level: Level) -> Str {
  :directory  => "directory"
  :page_table => "page table"
}

table reason(cause: Cause) -> Str {
  :not_present    => "not present (P is clear)"
  :write          => "write denied (W is clear)"
  :user           => "user access denied (U is clear)"
  :write_and_user => "write and user access denied (W and U are clear)"
}
