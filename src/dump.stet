// What's known of a real guest's physical memory, and the walk that reads its entries from there.
import ./paging { Access, Address, Entries, Entry, Frame, Index, Outcome }

pub type Word = Int where 0 <= it <= 0xffff_ffff
pub type Rows = Map<Frame, Map<Index, Word>>
pub type LargeOffset = Int where 0 <= it <= 0x3f_ffff

// A frame with a heading is known in full. Of any other, only the words that rows give are known.
pub data Dump { directory_frame: Frame, by_heading: Map<Frame, Entries>, by_row: Rows }

// One word that a walk needed, which is none if it's unknown.
pub data Reading { frame: Frame, index: Index, word: Word? }

pub data Walk { directory: Reading, page_table: Reading? = none, outcome: Outcome }

pub fn Dump.frame_count(self) -> Int { @by_heading.size + @by_row.size }

pub fn Dump.entry_count(self) -> Int {
  (@by_heading.map((_, entries) => entries.size) + @by_row.map((_, words) => words.size)).sum()
}

pub fn Reading.address(self) -> Address { @frame * 4096 + @index * 4 }

pub fn decode(word: Word) -> Entry {
  claim result == entry_of(word)

  Entry {
    is_present: (word & 1) != 0,
    is_writable: (word & 2) != 0,
    is_user: (word & 4) != 0,
    frame: word >> 12,
  }
}

fn encode(entry: Entry) -> Word {
  entry.frame * 4096 + Int(entry.is_user) * 4 + Int(entry.is_writable) * 2 + Int(entry.is_present)
}

// This is for a directory's word. Bit 7 means nothing in a page table.
pub fn maps_large_page(word: Word) -> Bool {
  claim result == (entry_of(word).is_present and has_bit_7(word))

  (word & 0x81) == 0x81
}

pub fn large_page_frame(word: Word) -> Frame {
  claim result == word / 0x40_0000 * 1024

  (word >> 22) << 10
}

fn has_reserved_bits(word: Word) -> Bool { (word & 0x3f_e000) != 0 }

pub fn large_offset(address: Address) -> LargeOffset { address & 0x3f_ffff }

fn Dump.word(self, frame: Frame, index: Index) -> Word? {
  claim result == known_word(self, frame, index)

  entries = @by_heading.get(frame) else return @by_row.get(frame)?.get(index)
  if entries.get(index) is some(entry) { encode(entry) } else { 0 }
}

// Returns true if the word is 0 only because its entry isn't listed under its frame's heading.
pub fn Dump.leaves_out(self, reading: Reading) -> Bool {
  @by_heading.get(reading.frame) is some(entries) and not entries.has(reading.index)
}

fn Dump.read(self, frame: Frame, index: Index) -> Reading {
  Reading { frame, index, word: @word(frame, index) }
}

// Walks the access's first byte.
pub fn Dump.walk(self, access: Access) -> Walk {
  spec address = access.address
  spec first = selected_directory_word(self, address)

  claim never panics
  claim result.directory
    == Reading { frame: @directory_frame, index: address / 0x40_0000, word: first }

  // A page table is read only through a present entry that doesn't map a 4 MB page.
  claim result.page_table
    == if first is some(parent) and entry_of(parent).is_present and not has_bit_7(parent) {
      some(Reading {
        frame: parent / 4096,
        index: address / 4096 % 1024,
        word: selected_table_word(self, address),
      })
    } else {
      none
    }

  claim result.outcome == right_outcome(self, access)

  directory = @read(@directory_frame, paging.directory_index(access.address))
  word = directory.word else return Walk { directory, outcome: :unknown_word(directory.address()) }
  parent = decode(word)
  if not parent.is_present {
    return Walk { directory, outcome: not_present(access, :directory) }
  }

  if maps_large_page(word) {
    return Walk { directory, outcome: large_page_outcome(access, word) }
  }

  page_table = @read(parent.frame, paging.table_index(access.address))
  Walk { directory, page_table, outcome: small_page_outcome(access, parent, page_table) }
}

fn large_page_outcome(access: Access, word: Word) -> Outcome {
  if has_reserved_bits(word) { return :depends_on_processor }
  if decode(word).denial(access) is some(cause) { return :fault(access.address, :directory, cause) }

  :physical((large_page_frame(word) << 12) | large_offset(access.address))
}

// The directory's permissions wait for the table's word, since a missing page is blamed first.
fn small_page_outcome(access: Access, parent: Entry, page_table: Reading) -> Outcome {
  page = decode(page_table.word else return :unknown_word(page_table.address()))
  if not page.is_present { return not_present(access, :page_table) }
  paging.check_permissions(access, parent, page)
}

fn not_present(access: Access, level: paging.Level) -> Outcome {
  :fault(access.address, level, :not_present)
}

// The terms that the claims use. They're written from README.md, and share no code with the walk.

pub spec fn known_word(dump: Dump, frame: Frame, index: Index) -> Word? {
  if not dump.by_heading.has(frame) { return (try dump.by_row.get(frame)).get(index) }
  entry = dump.by_heading[frame].get(index) else return 0
  entry.frame * 4096
    + (if entry.is_present { 1 } else { 0 })
    + (if entry.is_writable { 2 } else { 0 })
    + (if entry.is_user { 4 } else { 0 })
}

// The word is known only because its frame has a heading.
pub spec fn is_left_out(dump: Dump, frame: Frame, index: Index) -> Bool {
  dump.by_heading.has(frame) and not dump.by_heading[frame].has(index)
}

pub spec fn selected_directory_word(dump: Dump, address: Address) -> Word? {
  known_word(dump, dump.directory_frame, address / 0x40_0000)
}

pub spec fn selected_table_word(dump: Dump, address: Address) -> Word? {
  known_word(dump, (try selected_directory_word(dump, address)) / 4096, address / 4096 % 1024)
}

pub spec fn entry_of(word: Word) -> Entry {
  Entry {
    is_present: word % 2 == 1,
    is_writable: word / 2 % 2 == 1,
    is_user: word / 4 % 2 == 1,
    frame: word / 4096,
  }
}

pub spec fn has_bit_7(word: Word) -> Bool { word / 128 % 2 == 1 }

spec fn denied_by(word: Word, access: Access) -> paging.Cause? {
  lacks_w = access.is_write and not entry_of(word).is_writable
  lacks_u = access.is_user and not entry_of(word).is_user
  if lacks_w and lacks_u { return :write_and_user }
  if lacks_w { return :write }
  if lacks_u { :user } else { none }
}

pub spec fn right_outcome(dump: Dump, access: Access) -> Outcome {
  address = access.address
  parent = selected_directory_word(dump, address)
    else return :unknown_word(dump.directory_frame * 4096 + address / 0x40_0000 * 4)

  if not entry_of(parent).is_present { return :fault(address, :directory, :not_present) }
  if has_bit_7(parent) {
    if parent / 0x2000 % 512 != 0 { return :depends_on_processor }
    if denied_by(parent, access) is some(cause) { return :fault(address, :directory, cause) }

    return :physical(parent / 0x40_0000 * 0x40_0000 + address % 0x40_0000)
  }

  page = selected_table_word(dump, address)
    else return :unknown_word(parent / 4096 * 4096 + address / 4096 % 1024 * 4)

  if not entry_of(page).is_present { return :fault(address, :page_table, :not_present) }
  if denied_by(parent, access) is some(cause) { return :fault(address, :directory, cause) }

  if denied_by(page, access) is some(cause) { return :fault(address, :page_table, cause) }
  :physical(page / 4096 * 4096 + address % 4096)
}
