// A two-level page table, the addresses that it translates, and how its entries are read.

pub type Address = Int where 0 <= it <= 0xffff_ffff
pub type Word = Int where 0 <= it <= 0xffff_ffff
pub type Frame = Int where 0 <= it <= 0xf_ffff
pub type Index = Int where 0 <= it <= 0x3ff
pub type Offset = Int where 0 <= it <= 0xfff
pub type AccessSize = Int where 1 <= it <= 16 and it is 1 | 2 | 4 | 8 | 16

// The frame holds a page table if the entry is in the directory, and a page if it's in a table.
pub data Entry { is_present: Bool, is_writable: Bool, is_user: Bool, frame: Frame }

// An index that isn't listed stands for an entry that isn't present.
pub type Entries = Map<Index, Entry>

// The directory, and each page table by the frame that it's in.
pub data Tables { directory: Entries, by_frame: Map<Frame, Entries> }

pub data Access { address: Address, is_write: Bool, is_user: Bool, size: AccessSize = 1 }
  where address + size <= 0x1_0000_0000

pub fn Access.last_address(self) -> Address { @address + @size - 1 }

pub type Level = directory | page_table
pub type Cause = not_present | write | user | write_and_user

// What a walk finds in an entry's place. The first three come from a text without cr3. The others
// come from a dump, and have the address of the entry's word.
pub type Reading =
  | entry(Entry)
  | no_entry  // the index isn't listed
  | no_table  // no table is written for the frame
  | word(Word, Address)
  | large_page(Word, Address)  // a directory's word that maps a 4 MB page
  | left_out(Address)          // 0, because the entry isn't listed under its frame's heading
  | unknown(Address)

pub fn directory_index(address: Address) -> Index { address >> 22 }
pub fn table_index(address: Address) -> Index { (address >> 12) & 0x3ff }
pub fn offset(address: Address) -> Offset { address & 0xfff }

pub fn Tables.read_directory(self, index: Index) -> Reading { read_entry(@directory, index) }

pub fn Tables.read(self, frame: Frame, index: Index) -> Reading {
  read_entry(@by_frame.get(frame) else return :no_table, index)
}

fn read_entry(entries: Entries, index: Index) -> Reading {
  if entries.get(index) is some(entry) { :entry(entry) } else { :no_entry }
}

// Returns the reason that this entry's permission bits deny the access, if they do.
pub fn Entry.denial(self, access: Access) -> Cause? {
  denies_write = access.is_write and not @is_writable
  denies_user = access.is_user and not @is_user
  match (denies_write, denies_user) {
    (true, true) => :write_and_user
    (true, false) => :write
    (false, true) => :user
    (false, false) => none
  }
}

// The terms that the claims use. They're written from the spec, and share no code with the walk.

pub spec fn selected_directory_entry(tables: Tables, address: Address) -> Entry? {
  tables.directory.get(address / 0x40_0000)
}

pub spec fn selected_table_entry(tables: Tables, address: Address) -> Entry? {
  parent = try selected_directory_entry(tables, address)
  entries = try tables.by_frame.get(parent.frame)
  entries.get(address / 4096 % 1024)
}

pub spec fn directory_reading(tables: Tables, index: Index) -> Reading {
  if tables.directory.has(index) { :entry(tables.directory[index]) } else { :no_entry }
}

pub spec fn reading_at(tables: Tables, frame: Frame, index: Index) -> Reading {
  if not tables.by_frame.has(frame) { return :no_table }
  if tables.by_frame[frame].has(index) { :entry(tables.by_frame[frame][index]) } else { :no_entry }
}

pub spec fn is_present(listed: Entry?) -> Bool { listed is some(entry) and entry.is_present }
