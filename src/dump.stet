// What's known of a real guest's physical memory, and how entries are read from its words.
import ./paging { Address, Entries, Entry, Frame, Index, Reading, Word }

pub type Rows = Map<Frame, Map<Index, Word>>
pub type LargeOffset = Int where 0 <= it <= 0x3f_ffff

// A frame with a heading is known in full. Of any other, only the words that rows give are known.
pub data Dump { directory_frame: Frame, by_heading: Map<Frame, Entries>, by_row: Rows }

pub fn Dump.frame_count(self) -> Int { @by_heading.size + @by_row.size }

pub fn Dump.entry_count(self) -> Int {
  (@by_heading.map((_, entries) => entries.size) + @by_row.map((_, words) => words.size)).sum()
}

pub fn decode(word: Word) -> Entry {
  claim result == entry_of(word)

  Entry {
    is_present: (word & 1) != 0,
    is_writable: (word & 2) != 0,
    is_user: (word & 4) != 0,
    frame: word >> 12,
  }
}

fn encode(entry: Entry) -> Word {
  entry.frame * 4096 + Int(entry.is_user) * 4 + Int(entry.is_writable) * 2 + Int(entry.is_present)
}

// This is for a directory's word. Bit 7 means nothing in a page table.
fn maps_large_page(word: Word) -> Bool {
  claim result == (entry_of(word).is_present and has_bit_7(word))

  (word & 0x81) == 0x81
}

pub fn large_page_frame(word: Word) -> Frame {
  claim result == word / 0x40_0000 * 1024

  (word >> 22) << 10
}

pub fn has_reserved_bits(word: Word) -> Bool { (word & 0x3f_e000) != 0 }

pub fn large_offset(address: Address) -> LargeOffset { address & 0x3f_ffff }

pub fn Dump.read(self, frame: Frame, index: Index) -> Reading {
  claim result == reading_at(self, frame, index)

  at = frame * 4096 + index * 4
  if @by_heading.get(frame) is some(entries) {
    return if entries.get(index) is some(entry) { :word(encode(entry), at) } else { :left_out(at) }
  }

  if @by_row.get(frame)?.get(index) is some(word) { :word(word, at) } else { :unknown(at) }
}

pub fn Dump.read_directory(self, index: Index) -> Reading {
  claim result == directory_reading(self, index)

  match @read(@directory_frame, index) {
    :word(word, at) if maps_large_page(word) => :large_page(word, at)
    other => other
  }
}

// The terms that the claims use. They're written from README.md, and share no code with the walk.

pub spec fn known_word(dump: Dump, frame: Frame, index: Index) -> Word? {
  if not dump.by_heading.has(frame) { return (try dump.by_row.get(frame)).get(index) }
  entry = dump.by_heading[frame].get(index) else return 0
  entry.frame * 4096
    + (if entry.is_present { 1 } else { 0 })
    + (if entry.is_writable { 2 } else { 0 })
    + (if entry.is_user { 4 } else { 0 })
}

pub spec fn reading_at(dump: Dump, frame: Frame, index: Index) -> Reading {
  at = frame * 4096 + index * 4
  if dump.by_heading.has(frame) and not dump.by_heading[frame].has(index) { return :left_out(at) }
  if known_word(dump, frame, index) is some(word) { :word(word, at) } else { :unknown(at) }
}

pub spec fn directory_reading(dump: Dump, index: Index) -> Reading {
  reading = reading_at(dump, dump.directory_frame, index)
  if reading is :word(word, at) and entry_of(word).is_present and has_bit_7(word) {
    return :large_page(word, at)
  }

  reading
}

pub spec fn entry_of(word: Word) -> Entry {
  Entry {
    is_present: word % 2 == 1,
    is_writable: word / 2 % 2 == 1,
    is_user: word / 4 % 2 == 1,
    frame: word / 4096,
  }
}

spec fn has_bit_7(word: Word) -> Bool { word / 128 % 2 == 1 }
