// What's known of a real guest's physical memory, and the walk that reads its entries from there.
import ./paging { Access, Address, Entries, Entry, Frame, Index }

pub type Word = Int where 0 <= it <= 0xffff_ffff
pub type Rows = Map<Frame, Map<Index, Word>>
pub type LargeOffset = Int where 0 <= it <= 0x3f_ffff

// A frame with a heading is known in full. Of any other, only the words that rows give are known.
pub data Dump { directory_frame: Frame, by_heading: Map<Frame, Entries>, by_row: Rows }

// One word that a walk needed, which is none if it's unknown.
pub data Reading { frame: Frame, index: Index, word: Word? }

pub type Outcome = decided(paging.Outcome) | unknown_word(Address) | depends_on_processor

pub data Walk { directory: Reading, page_table: Reading? = none, outcome: Outcome }

pub fn Dump.frame_count(self) -> Int { @by_heading.size + @by_row.size }

pub fn Dump.entry_count(self) -> Int {
  (@by_heading.map((_, entries) => entries.size) + @by_row.map((_, words) => words.size)).sum()
}

pub fn Reading.address(self) -> Address { @frame * 4096 + @index * 4 }

pub fn decode(word: Word) -> Entry {
  Entry {
    is_present: (word & 1) != 0,
    is_writable: (word & 2) != 0,
    is_user: (word & 4) != 0,
    frame: word >> 12,
  }
}

fn encode(entry: Entry) -> Word {
  entry.frame * 4096 + Int(entry.is_user) * 4 + Int(entry.is_writable) * 2 + Int(entry.is_present)
}

// These three are for the directory's words. Bit 7 means nothing in a page table.
pub fn maps_large_page(word: Word) -> Bool { (word & 0x81) == 0x81 }
pub fn large_page_frame(word: Word) -> Frame { (word >> 22) << 10 }
fn has_reserved_bits(word: Word) -> Bool { (word & 0x3f_e000) != 0 }

pub fn large_offset(address: Address) -> LargeOffset { address & 0x3f_ffff }

fn Dump.word(self, frame: Frame, index: Index) -> Word? {
  entries = @by_heading.get(frame) else return @by_row.get(frame)?.get(index)
  if entries.get(index) is some(entry) { encode(entry) } else { 0 }
}

fn Dump.read(self, frame: Frame, index: Index) -> Reading {
  Reading { frame, index, word: @word(frame, index) }
}

pub fn Dump.walk(self, access: Access) -> Walk {
  directory = @read(@directory_frame, paging.directory_index(access.address))
  word = directory.word else return Walk { directory, outcome: :unknown_word(directory.address()) }
  parent = decode(word)
  if not parent.is_present {
    return Walk { directory, outcome: not_present(access, :directory) }
  }

  if maps_large_page(word) {
    return Walk { directory, outcome: large_page_outcome(access, word) }
  }

  page_table = @read(parent.frame, paging.table_index(access.address))
  Walk { directory, page_table, outcome: small_page_outcome(access, parent, page_table) }
}

fn large_page_outcome(access: Access, word: Word) -> Outcome {
  if has_reserved_bits(word) { return :depends_on_processor }
  if decode(word).denial(access) is some(cause) {
    return :decided(:fault(access.address, :directory, cause))
  }

  :decided(:physical((large_page_frame(word) << 12) | large_offset(access.address)))
}

// The directory's permissions wait for the table's word, since a missing page is blamed first.
fn small_page_outcome(access: Access, parent: Entry, page_table: Reading) -> Outcome {
  page = decode(page_table.word else return :unknown_word(page_table.address()))
  if not page.is_present { return not_present(access, :page_table) }
  :decided(paging.check_permissions(access, parent, page))
}

fn not_present(access: Access, level: paging.Level) -> Outcome {
  :decided(:fault(access.address, level, :not_present))
}
