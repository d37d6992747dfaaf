// A two-level page table, and the walk that translates an address through it.

pub type Address = Int where 0 <= it <= 0xffff_ffff
pub type Word = Int where 0 <= it <= 0xffff_ffff
pub type Frame = Int where 0 <= it <= 0xf_ffff
pub type Index = Int where 0 <= it <= 0x3ff
pub type Offset = Int where 0 <= it <= 0xfff
pub type AccessSize = Int where 1 <= it <= 16 and it is 1 | 2 | 4 | 8 | 16

// The frame holds a page table if the entry is in the directory, and a page if it's in a table.
pub data Entry { is_present: Bool, is_writable: Bool, is_user: Bool, frame: Frame }

// An index that isn't listed stands for an entry that isn't present.
pub type Entries = Map<Index, Entry>

// The directory, and each page table by the frame that it's in.
pub data Tables { directory: Entries, by_frame: Map<Frame, Entries> }

pub data Access { address: Address, is_write: Bool, is_user: Bool, size: AccessSize = 1 }
  where address + size <= 0x1_0000_0000

pub fn Access.last_address(self) -> Address { @address + @size - 1 }

pub type Level = directory | page_table
pub type Cause = not_present | write | user | write_and_user

// What becomes of one byte. The last two are "can't tell".
pub type Outcome =
  | physical(Address)
  | fault(Address, Level, Cause)
  | unknown_word(Address)
  | depends_on_processor

// What a walk finds in an entry's place. The first three come from a text without cr3. The others
// come from a dump, and have the address of the entry's word.
pub type Reading =
  | entry(Entry)
  | no_entry  // the index isn't listed
  | no_table  // no table is written for the frame
  | word(Word, Address)
  | large_page(Word, Address)  // a directory's word that maps a 4 MB page
  | left_out(Address)          // 0, because the entry isn't listed under its frame's heading
  | unknown(Address)

// A page table is given with the frame that it's in.
pub data Walk {
  address: Address,
  directory: Reading,
  page_table: (Frame, Reading)? = none,
  outcome: Outcome,
}

pub fn directory_index(address: Address) -> Index { address >> 22 }
pub fn table_index(address: Address) -> Index { (address >> 12) & 0x3ff }
pub fn offset(address: Address) -> Offset { address & 0xfff }

pub fn Tables.read_directory(self, index: Index) -> Reading { read_entry(@directory, index) }

pub fn Tables.read(self, frame: Frame, index: Index) -> Reading {
  read_entry(@by_frame.get(frame) else return :no_table, index)
}

fn read_entry(entries: Entries, index: Index) -> Reading {
  if entries.get(index) is some(entry) { :entry(entry) } else { :no_entry }
}

// Returns the reason that this entry's permission bits deny the access, if they do.
pub fn Entry.denial(self, access: Access) -> Cause? {
  denies_write = access.is_write and not @is_writable
  denies_user = access.is_user and not @is_user
  match (denies_write, denies_user) {
    (true, true) => :write_and_user
    (true, false) => :write
    (false, true) => :user
    (false, false) => none
  }
}

// Decides an access once both of its entries are known to be present.
pub fn check_permissions(access: Access, directory_entry: Entry, table_entry: Entry) -> Outcome {
  if directory_entry.denial(access) is some(cause) {
    return :fault(access.address, :directory, cause)
  }

  if table_entry.denial(access) is some(cause) { return :fault(access.address, :page_table, cause) }

  :physical((table_entry.frame << 12) | offset(access.address))
}

// Walks the access's first byte.
pub fn walk(tables: Tables, access: Access) -> Walk {
  spec first = selected_directory_entry(tables, access.address)
  spec second = selected_table_entry(tables, access.address)

  claim never panics

  // An access succeeds exactly when both levels allow it.
  claim (result.outcome is :physical(_)) == (allows(first, access) and allows(second, access))

  claim if result.outcome is :physical(physical) {
    second is some(page) and physical == page.frame * 4096 + access.address % 4096
  }

  claim if result.outcome is not :physical(_) {
    result.outcome is :fault(address, level, cause)
      and address == access.address
      and if not is_present(first) {
        level == :directory and cause == :not_present
      } else if not is_present(second) {
        level == :page_table and cause == :not_present
      } else if not allows(first, access) {
        level == :directory and blames_right_bits(cause, first, access)
      } else {
        level == :page_table and blames_right_bits(cause, second, access)
      }
  }

  // The readings are the entries that were read, and a table is read only through a present entry.
  claim result.address == access.address
  claim result.directory == directory_reading(tables, access.address / 0x40_0000)
  claim result.page_table
    == if first is some(parent) and parent.is_present {
      some((parent.frame, reading_at(tables, parent.frame, access.address / 4096 % 1024)))
    } else {
      none
    }

  address = access.address
  directory = tables.read_directory(directory_index(address))
  parent = if_present(directory)
    else return Walk { address, directory, outcome: :fault(address, :directory, :not_present) }

  reading = tables.read(parent.frame, table_index(address))
  outcome: Outcome = match if_present(reading) {
    some(page) => check_permissions(access, parent, page)
    none => :fault(address, :page_table, :not_present)
  }

  Walk { address, directory, page_table: (parent.frame, reading), outcome }
}

fn if_present(reading: Reading) -> Entry? {
  if reading is :entry(entry) and entry.is_present { entry } else { none }
}

// The terms that the claims use. They're written from the spec, and share no code with the walk.

pub spec fn selected_directory_entry(tables: Tables, address: Address) -> Entry? {
  tables.directory.get(address / 0x40_0000)
}

pub spec fn selected_table_entry(tables: Tables, address: Address) -> Entry? {
  parent = try selected_directory_entry(tables, address)
  entries = try tables.by_frame.get(parent.frame)
  entries.get(address / 4096 % 1024)
}

pub spec fn directory_reading(tables: Tables, index: Index) -> Reading {
  if tables.directory.has(index) { :entry(tables.directory[index]) } else { :no_entry }
}

pub spec fn reading_at(tables: Tables, frame: Frame, index: Index) -> Reading {
  if not tables.by_frame.has(frame) { return :no_table }
  if tables.by_frame[frame].has(index) { :entry(tables.by_frame[frame][index]) } else { :no_entry }
}

pub spec fn is_present(listed: Entry?) -> Bool { listed is some(entry) and entry.is_present }

pub spec fn allows(listed: Entry?, access: Access) -> Bool {
  listed is some(entry)
    and entry.is_present
    and (entry.is_writable or not access.is_write)
    and (entry.is_user or not access.is_user)
}

spec fn blames_right_bits(cause: Cause, listed: Entry?, access: Access) -> Bool {
  listed is some(entry)
    and cause != :not_present
    and (cause is :write | :write_and_user) == (access.is_write and not entry.is_writable)
    and (cause is :user | :write_and_user) == (access.is_user and not entry.is_user)
}

// A student is never sent after the wrong bit: a read isn't blamed on the writable bit, and the
// kernel isn't blamed on the user bit.
pub proof fn blames_only_what_was_asked(tables: Tables, access: Access) {
  claim if walk(tables, access).outcome is :fault(_, _, cause) {
    (access.is_write or cause is not :write | :write_and_user)
      and (access.is_user or cause is not :user | :write_and_user)
  }
}

// Whatever anyone can reach, a kernel read reaches too, at the same physical address.
pub proof fn kernel_reads_all_that_others_reach(tables: Tables, access: Access) {
  spec kernel_read = Access { address: access.address, is_write: false, is_user: false }
  claim if walk(tables, access).outcome is :physical(physical) {
    walk(tables, kernel_read).outcome == :physical(physical)
  }
}
