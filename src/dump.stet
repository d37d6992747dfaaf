// What's known of a real guest's physical memory, and the walk that reads its entries from there.
import ./paging { Access, Address, Entries, Entry, Frame, Index, Outcome, Reading, Walk, Word }

pub type Rows = Map<Frame, Map<Index, Word>>
pub type LargeOffset = Int where 0 <= it <= 0x3f_ffff

// A frame with a heading is known in full. Of any other, only the words that rows give are known.
pub data Dump { directory_frame: Frame, by_heading: Map<Frame, Entries>, by_row: Rows }

pub fn Dump.frame_count(self) -> Int { @by_heading.size + @by_row.size }

pub fn Dump.entry_count(self) -> Int {
  (@by_heading.map((_, entries) => entries.size) + @by_row.map((_, words) => words.size)).sum()
}

pub fn decode(word: Word) -> Entry {
  claim result == entry_of(word)

  Entry {
    is_present: (word & 1) != 0,
    is_writable: (word & 2) != 0,
    is_user: (word & 4) != 0,
    frame: word >> 12,
  }
}

fn encode(entry: Entry) -> Word {
  entry.frame * 4096 + Int(entry.is_user) * 4 + Int(entry.is_writable) * 2 + Int(entry.is_present)
}

// This is for a directory's word. Bit 7 means nothing in a page table.
fn maps_large_page(word: Word) -> Bool {
  claim result == (entry_of(word).is_present and has_bit_7(word))

  (word & 0x81) == 0x81
}

pub fn large_page_frame(word: Word) -> Frame {
  claim result == word / 0x40_0000 * 1024

  (word >> 22) << 10
}

fn has_reserved_bits(word: Word) -> Bool { (word & 0x3f_e000) != 0 }

pub fn large_offset(address: Address) -> LargeOffset { address & 0x3f_ffff }

pub fn Dump.read(self, frame: Frame, index: Index) -> Reading {
  claim result == reading_at(self, frame, index)

  at = frame * 4096 + index * 4
  if @by_heading.get(frame) is some(entries) {
    return if entries.get(index) is some(entry) { :word(encode(entry), at) } else { :left_out(at) }
  }

  if @by_row.get(frame)?.get(index) is some(word) { :word(word, at) } else { :unknown(at) }
}

pub fn Dump.read_directory(self, index: Index) -> Reading {
  claim result == directory_reading(self, index)

  match @read(@directory_frame, index) {
    :word(word, at) if maps_large_page(word) => :large_page(word, at)
    other => other
  }
}

// Walks the access's first byte.
pub fn Dump.walk(self, access: Access) -> Walk {
  spec first = selected_directory_word(self, access.address)

  claim never panics
  claim result.address == access.address
  claim result.directory == directory_reading(self, access.address / 0x40_0000)

  // A page table is read only through a present entry that doesn't map a 4 MB page.
  claim result.page_table
    == if first is some(parent) and entry_of(parent).is_present and not has_bit_7(parent) {
      some((parent / 4096, reading_at(self, parent / 4096, access.address / 4096 % 1024)))
    } else {
      none
    }

  claim result.outcome == right_outcome(self, access)

  address = access.address
  directory = @read_directory(paging.directory_index(address))
  if directory is :large_page(word, _) {
    return Walk { address, directory, outcome: large_page_outcome(access, word) }
  }

  parent = present_entry(directory)
    else return Walk { address, directory, outcome: dead_end(address, :directory, directory) }

  // The directory's permissions wait for the table's entry, since a missing page is blamed first.
  reading = @read(parent.frame, paging.table_index(address))
  outcome = match present_entry(reading) {
    some(page) => paging.check_permissions(access, parent, page)
    none => dead_end(address, :page_table, reading)
  }

  Walk { address, directory, page_table: (parent.frame, reading), outcome }
}

fn present_entry(reading: Reading) -> Entry? {
  :word(word, _) = reading else return none
  entry = decode(word)
  if entry.is_present { entry } else { none }
}

// Decides a walk that finds no present entry at this level.
fn dead_end(address: Address, level: paging.Level, reading: Reading) -> Outcome {
  if reading is :unknown(at) { :unknown_word(at) } else { :fault(address, level, :not_present) }
}

fn large_page_outcome(access: Access, word: Word) -> Outcome {
  if has_reserved_bits(word) { return :depends_on_processor }
  if decode(word).denial(access) is some(cause) { return :fault(access.address, :directory, cause) }

  :physical((large_page_frame(word) << 12) | large_offset(access.address))
}

// The terms that the claims use. They're written from README.md, and share no code with the walk.

pub spec fn known_word(dump: Dump, frame: Frame, index: Index) -> Word? {
  if not dump.by_heading.has(frame) { return (try dump.by_row.get(frame)).get(index) }
  entry = dump.by_heading[frame].get(index) else return 0
  entry.frame * 4096
    + (if entry.is_present { 1 } else { 0 })
    + (if entry.is_writable { 2 } else { 0 })
    + (if entry.is_user { 4 } else { 0 })
}

pub spec fn reading_at(dump: Dump, frame: Frame, index: Index) -> Reading {
  at = frame * 4096 + index * 4
  if dump.by_heading.has(frame) and not dump.by_heading[frame].has(index) { return :left_out(at) }
  if known_word(dump, frame, index) is some(word) { :word(word, at) } else { :unknown(at) }
}

pub spec fn directory_reading(dump: Dump, index: Index) -> Reading {
  reading = reading_at(dump, dump.directory_frame, index)
  if reading is :word(word, at) and entry_of(word).is_present and has_bit_7(word) {
    return :large_page(word, at)
  }

  reading
}

spec fn as_pasted(reading: Reading) -> Reading {
  if reading is :left_out(at) { :word(0, at) } else { reading }
}

// Returns the walk as it would be if each entry that's left out were a row's 0.
pub spec fn with_zeros(walked: Walk) -> Walk {
  Walk {
    ..walked,
    directory: as_pasted(walked.directory),
    page_table: if walked.page_table is some((frame, reading)) {
      some((frame, as_pasted(reading)))
    } else {
      none
    },
  }
}

pub spec fn selected_directory_word(dump: Dump, address: Address) -> Word? {
  known_word(dump, dump.directory_frame, address / 0x40_0000)
}

pub spec fn selected_table_word(dump: Dump, address: Address) -> Word? {
  known_word(dump, (try selected_directory_word(dump, address)) / 4096, address / 4096 % 1024)
}

pub spec fn entry_of(word: Word) -> Entry {
  Entry {
    is_present: word % 2 == 1,
    is_writable: word / 2 % 2 == 1,
    is_user: word / 4 % 2 == 1,
    frame: word / 4096,
  }
}

pub spec fn has_bit_7(word: Word) -> Bool { word / 128 % 2 == 1 }

spec fn denied_by(word: Word, access: Access) -> paging.Cause? {
  lacks_w = access.is_write and not entry_of(word).is_writable
  lacks_u = access.is_user and not entry_of(word).is_user
  if lacks_w and lacks_u { return :write_and_user }
  if lacks_w { return :write }
  if lacks_u { :user } else { none }
}

pub spec fn right_outcome(dump: Dump, access: Access) -> Outcome {
  address = access.address
  parent = selected_directory_word(dump, address)
    else return :unknown_word(dump.directory_frame * 4096 + address / 0x40_0000 * 4)

  if not entry_of(parent).is_present { return :fault(address, :directory, :not_present) }
  if has_bit_7(parent) {
    if parent / 0x2000 % 512 != 0 { return :depends_on_processor }
    if denied_by(parent, access) is some(cause) { return :fault(address, :directory, cause) }

    return :physical(parent / 0x40_0000 * 0x40_0000 + address % 0x40_0000)
  }

  page = selected_table_word(dump, address)
    else return :unknown_word(parent / 4096 * 4096 + address / 4096 % 1024 * 4)

  if not entry_of(page).is_present { return :fault(address, :page_table, :not_present) }
  if denied_by(parent, access) is some(cause) { return :fault(address, :directory, cause) }

  if denied_by(page, access) is some(cause) { return :fault(address, :page_table, cause) }
  :physical(page / 4096 * 4096 + address % 4096)
}
