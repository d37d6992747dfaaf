// The walk that translates one byte's address, with cr3 or without.
import ./dump { Dump }
import ./paging { Access, Address, Cause, Entry, Frame, Level, Reading, Tables, Word }

// What a table's text describes. A text that has a cr3 line is a dump.
pub type Contents = tables(Tables) | dump(Dump)

// What becomes of one byte. The last two are "can't tell".
pub type Outcome =
  | physical(Address)
  | fault(Address, Level, Cause)
  | unknown_word(Address)
  | depends_on_processor

// A page table is given with the frame that it's in.
pub data Walk {
  address: Address,
  directory: Reading,
  page_table: (Frame, Reading)? = none,
  outcome: Outcome,
}

// Walks the access's first byte.
pub fn walk(contents: Contents, access: Access) -> Walk {
  claim never panics
  claim result.address == access.address
  claim result.directory == first_reading(contents, access.address)

  // A page table is read only through a present entry that doesn't map a 4 MB page.
  claim result.page_table
    == if entry_in(result.directory) is some(parent) and parent.is_present {
      some((parent.frame, second_reading(contents, parent.frame, access.address)))
    } else {
      none
    }

  claim result.outcome == right_outcome(contents, access)

  address = access.address
  directory = read_directory(contents, paging.directory_index(address))
  if directory is :large_page(word, _) {
    return Walk { address, directory, outcome: large_page_outcome(access, word) }
  }

  parent = present_entry(directory)
    else return Walk { address, directory, outcome: dead_end(address, :directory, directory) }

  // The directory's permissions wait for the table's entry, since a missing page is blamed first.
  reading = read_table(contents, parent.frame, paging.table_index(address))
  outcome = match present_entry(reading) {
    some(page) => check_permissions(access, parent, page)
    none => dead_end(address, :page_table, reading)
  }

  Walk { address, directory, page_table: (parent.frame, reading), outcome }
}

fn read_directory(contents: Contents, index: paging.Index) -> Reading {
  match contents {
    :tables(tables) => tables.read_directory(index)
    :dump(memory) => memory.read_directory(index)
  }
}

fn read_table(contents: Contents, frame: Frame, index: paging.Index) -> Reading {
  match contents {
    :tables(tables) => tables.read(frame, index)
    :dump(memory) => memory.read(frame, index)
  }
}

// Returns the entry that leads on to a page table or a 4 KB page, if there's one.
fn present_entry(reading: Reading) -> Entry? {
  entry = match reading {
    :entry(listed) => listed
    :word(word, _) => dump.decode(word)
    :no_entry | :no_table | :large_page(_, _) | :left_out(_) | :unknown(_) => return none
  }

  if entry.is_present { entry } else { none }
}

// Decides a walk that finds no present entry at this level.
fn dead_end(address: Address, level: Level, reading: Reading) -> Outcome {
  if reading is :unknown(at) { :unknown_word(at) } else { :fault(address, level, :not_present) }
}

// Decides an access once both of its entries are known to be present.
fn check_permissions(access: Access, directory_entry: Entry, table_entry: Entry) -> Outcome {
  if directory_entry.denial(access) is some(cause) {
    return :fault(access.address, :directory, cause)
  }

  if table_entry.denial(access) is some(cause) { return :fault(access.address, :page_table, cause) }

  :physical((table_entry.frame << 12) | paging.offset(access.address))
}

fn large_page_outcome(access: Access, word: Word) -> Outcome {
  if dump.has_reserved_bits(word) { return :depends_on_processor }
  if dump.decode(word).denial(access) is some(cause) {
    return :fault(access.address, :directory, cause)
  }

  :physical((dump.large_page_frame(word) << 12) | dump.large_offset(access.address))
}

// The terms that the claims use. They're written from SPEC.md and README.md, and share no code with
// the walk.

spec fn first_reading(contents: Contents, address: Address) -> Reading {
  match contents {
    :tables(tables) => paging.directory_reading(tables, address / 0x40_0000)
    :dump(memory) => dump.directory_reading(memory, address / 0x40_0000)
  }
}

spec fn second_reading(contents: Contents, frame: Frame, address: Address) -> Reading {
  match contents {
    :tables(tables) => paging.reading_at(tables, frame, address / 4096 % 1024)
    :dump(memory) => dump.reading_at(memory, frame, address / 4096 % 1024)
  }
}

spec fn entry_in(reading: Reading) -> Entry? {
  if reading is :entry(entry) { return entry }
  if reading is :word(word, _) { dump.entry_of(word) } else { none }
}

spec fn denied_by(entry: Entry, access: Access) -> Cause? {
  lacks_w = access.is_write and not entry.is_writable
  lacks_u = access.is_user and not entry.is_user
  if lacks_w and lacks_u { return :write_and_user }
  if lacks_w { return :write }
  if lacks_u { :user } else { none }
}

spec fn right_outcome(contents: Contents, access: Access) -> Outcome {
  address = access.address
  first = first_reading(contents, address)
  if first is :unknown(at) { return :unknown_word(at) }
  if first is :large_page(word, _) {
    if word / 0x2000 % 512 != 0 { return :depends_on_processor }
    if denied_by(dump.entry_of(word), access) is some(cause) {
      return :fault(address, :directory, cause)
    }

    return :physical(word / 0x40_0000 * 0x40_0000 + address % 0x40_0000)
  }

  parent = entry_in(first) else return :fault(address, :directory, :not_present)
  if not parent.is_present { return :fault(address, :directory, :not_present) }

  second = second_reading(contents, parent.frame, address)
  if second is :unknown(at) { return :unknown_word(at) }
  page = entry_in(second) else return :fault(address, :page_table, :not_present)
  if not page.is_present { return :fault(address, :page_table, :not_present) }

  if denied_by(parent, access) is some(cause) { return :fault(address, :directory, cause) }
  if denied_by(page, access) is some(cause) { return :fault(address, :page_table, cause) }
  :physical(page.frame * 4096 + address % 4096)
}

spec fn as_pasted(reading: Reading) -> Reading {
  if reading is :left_out(at) { :word(0, at) } else { reading }
}

// Returns the walk as it would be if each entry that's left out were a row's 0.
pub spec fn with_zeros(walked: Walk) -> Walk {
  Walk {
    ..walked,
    directory: as_pasted(walked.directory),
    page_table: if walked.page_table is some((frame, reading)) {
      some((frame, as_pasted(reading)))
    } else {
      none
    },
  }
}

spec fn allows(listed: Entry?, access: Access) -> Bool {
  listed is some(entry)
    and entry.is_present
    and (entry.is_writable or not access.is_write)
    and (entry.is_user or not access.is_user)
}

spec fn blames_right_bits(cause: Cause, listed: Entry?, access: Access) -> Bool {
  listed is some(entry)
    and cause != :not_present
    and (cause is :write | :write_and_user) == (access.is_write and not entry.is_writable)
    and (cause is :user | :write_and_user) == (access.is_user and not entry.is_user)
}

// Without cr3, a walk does just what SPEC.md says, and never answers "can't tell".
pub proof fn follows_the_spec(tables: Tables, access: Access) {
  spec first = paging.selected_directory_entry(tables, access.address)
  spec second = paging.selected_table_entry(tables, access.address)
  spec outcome = walk(:tables(tables), access).outcome

  // An access succeeds exactly when both levels allow it.
  claim (outcome is :physical(_)) == (allows(first, access) and allows(second, access))

  claim if outcome is :physical(physical) {
    second is some(page) and physical == page.frame * 4096 + access.address % 4096
  } else {
    outcome is :fault(address, level, cause)
      and address == access.address
      and if not paging.is_present(first) {
        level == :directory and cause == :not_present
      } else if not paging.is_present(second) {
        level == :page_table and cause == :not_present
      } else if not allows(first, access) {
        level == :directory and blames_right_bits(cause, first, access)
      } else {
        level == :page_table and blames_right_bits(cause, second, access)
      }
  }
}

// A student is never sent after the wrong bit: a read isn't blamed on the writable bit, and the
// kernel isn't blamed on the user bit.
pub proof fn blames_only_what_was_asked(contents: Contents, access: Access) {
  claim if walk(contents, access).outcome is :fault(_, _, cause) {
    (access.is_write or cause is not :write | :write_and_user)
      and (access.is_user or cause is not :user | :write_and_user)
  }
}

// Whatever anyone can reach, a kernel read reaches too, at the same physical address.
pub proof fn kernel_reads_all_that_others_reach(contents: Contents, access: Access) {
  spec kernel_read = Access { address: access.address, is_write: false, is_user: false }
  claim if walk(contents, access).outcome is :physical(physical) {
    walk(contents, kernel_read).outcome == :physical(physical)
  }
}
