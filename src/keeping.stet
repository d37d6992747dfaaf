// Leaves the user with a table's text when the run that holds it ends.
import codec
import io

// Returns false if the text had to be printed, because no file could be written.
pub fn keep(text: Str) -> Bool {
  claim result == (io.save_new_private(data: text.bytes) returned _)
  claim result or Stderr.write(text.bytes) called

  // Other users may share the folder, so the name can't be guessed.
  path: Path = "{io.temp_folder()}/pagewalk-{codec.hex(Random.bytes(6))}.txt"
  io.save_new_private(path, text) catch e {
    io.print_error("pagewalk: couldn't keep your table: {e}. Here is its text:")
    print_exactly(text)
    return false
  }

  io.print_error("Your table is in {path}. Give that as FILE to go on with it.")
  true
}

// io.print_error would escape some characters. If this fails too, there's nowhere left to say so.
fn print_exactly(text: Str) {
  _ = Stderr.write(text)
  if not text.ends_with("\n") { _ = Stderr.write("\n") }
}
