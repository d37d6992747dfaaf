// Keeps a changed table in one private file, so that it outlives the run however that ends.
import codec
import file_details
import io
import ./messages

// A run at a terminal keeps its table in a file, and a piped run doesn't.
pub type Keeping = this_run_only | in_file(Keeper)

// Returns the text that the run began with, or none if it keeps nothing.
pub spec fn Keeping.first_text(self) -> Text? {
  if self is :in_file(keeper) { keeper.first_text } else { none }
}

pub fn Keeping.update(edit self, text: Str) {
  if edit self is :in_file(keeper) { keeper.keep(text) }
}

// Returns false if the text needs keeping, and couldn't be left in a file.
pub fn Keeping.finish(edit self, text: Str) -> Bool {
  claim if (old self).first_text() is some(first) and first != text {
    Keeper.hand_over(text: text) returned result
  } else {
    Keeper.hand_over never called and result
  }

  if edit self is :in_file(keeper) and keeper.needs_keeping(text) { return keeper.hand_over(text) }
  true
}

pub type Keeper {
  first_text: Text,
  path: Path,
  written: io.Stat? = none,  // the file as this run last saved it
}

// It writes nothing yet.
pub fn Keeper.new(first_text: Str) -> Keeper { Keeper { first_text, path: new_path() } }

// Other users may share the folder, so the name can't be guessed.
fn new_path() -> Path {
  "{io.temp_folder()}/pagewalk-{codec.hex(Random.bytes(6))}.txt"
}

// The user already has the text that the run began with.
fn Keeper.needs_keeping(self, text: Str) -> Bool { text != @first_text }

// Brings the file up to date with an edit, or removes it if it's no longer needed.
fn Keeper.keep(edit self, text: Str) {
  // A changed text is in the file that's named, or else the user is told that it isn't.
  claim before announce(path) { was_saved(path, text) }
  claim text == old @first_text or announce called or (Keeper.save failed and io.print_error called)
  claim if text == old @first_text {
    Keeper.discard called and Keeper.save never called
  } else {
    Keeper.discard never called
  }

  if not @needs_keeping(text) {
    @discard() catch e {
      messages.print_problem("couldn't remove your earlier table: {e}")
    }

    return
  }

  @save(text) catch e {
    messages.print_problem("couldn't keep your table: {e}")
    return
  }

  announce(@path)
}

// Names the file as the run ends, once it's sure to have the text. Returns false if the text had to
// be printed, because no file could be written.
fn Keeper.hand_over(edit self, text: Str) -> Bool {
  claim result == (was_saved(@path, text) or Keeper.holds(text: text) returned true)
  claim if result { announce(@path) called } else { Stderr.write(text.bytes) called }

  if not @holds(text) {
    @save(text) catch e {
      messages.print_problem("couldn't keep your table: {e}. Here is its text:")
      print_exactly(text)
      return false
    }
  }

  announce(@path)
  true
}

// A file that can't be read is no use to the user either.
fn Keeper.holds(self, text: Str) -> Bool {
  claim if result { io.read(@path) returned text.bytes }

  (@occupant() is :own_file and io.read(@path) == text.bytes) catch _ { false }
}

fn Keeper.save(edit self, text: Str) {
  claim never uses files except [files.read, io.save_private, io.save_new_private]
  claim @written == old @written
    or (was_written(@path, text) and last look_at(@path) returned found and found == @written)
  claim before io.save_private(path, _) {
    path == old @path and last Keeper.occupant returned :own_file
  }

  occupant = @occupant()
  if occupant is :other_file { @path = new_path() }
  if occupant is :own_file {
    io.save_private(@path, text)
  } else {
    io.save_new_private(@path, text)
  }

  @written = look_at(@path)
}

fn Keeper.discard(edit self) {
  claim never uses files except [files.read, io.remove]
  claim if succeeds {
    (Keeper.occupant returned :own_file) == (io.remove returned _)
  }

  claim before io.remove(path, _) {
    path == old @path and last Keeper.occupant returned :own_file
  }

  if @occupant() is :own_file { io.remove(@path) }
  @written = none
}

// The user knows the name, and may have moved the file, changed it or put another in its place.
type Occupant = nothing | own_file | other_file

fn Keeper.occupant(self) -> Occupant {
  claim if succeeds and result == :own_file {
    last look_at(@path) returned some(found) and @written == found
  }

  found = look_at(@path) else return :nothing
  if @written == found { :own_file } else { :other_file }
}

// Unlike io.stat, this doesn't follow a link.
fn look_at(path: Path) -> io.Stat? {
  found = try file_details.metadata(path, follow: false)
  io.Stat {
    kind: found.kind,
    size: found.size,
    modified: found.modified,
    device: found.device,
    inode: found.inode,
  }
}

fn announce(path: Path) {
  io.print_error("Your table is in {path}. Give that as FILE to go on with it.")
}

// io.print_error would escape some characters. If this fails too, there's nowhere left to say so.
fn print_exactly(text: Str) {
  _ = Stderr.write(text)
  if not text.ends_with("\n") { _ = Stderr.write("\n") }
}

// The terms that the claims use.

spec fn was_written(path: Path, text: Str) -> Bool {
  io.save_private(path, text.bytes) returned _ or io.save_new_private(path, text.bytes) returned _
}

spec fn was_saved(path: Path, text: Str) -> Bool {
  Keeper.save returned _ and was_written(path, text)
}
