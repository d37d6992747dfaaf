// What the program says about a table, and how it reports a problem. explain.stet has its answers.
import io
import ./hex
import ./walking { Contents }

pub const program_name = "pagewalk"

pub const unchanged_notice =
  `The table is unchanged. If your editor is still open, make it wait, as in: EDITOR="code --wait"`

pub fn print_problem(problem: Str) { io.print_error("{program_name}: {problem}") }

pub fn loaded_line(contents: Contents, is_kept: Bool) -> Text {
  match contents {
    :tables(tables) => {
      directory_size = tables.directory.size.with_noun("directory entry", "directory entries")
      table_count = tables.by_frame.size.with_noun("page table", "page tables")
      caveat = if is_kept { "" } else { ", for this run only" }
      "Loaded {directory_size} and {table_count}{caveat}."
    }
    :dump(memory) => {
      entry_count = memory.entry_count().with_noun("entry", "entries")
      frame_count = memory.frame_count().with_noun("frame")
      directory = hex.address(memory.directory_frame << 12)
      "Loaded {entry_count} in {frame_count}, with the directory at {directory}."
    }
  }
}
