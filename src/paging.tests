// Walks through tables that have no cr3.
import ./fixtures { user_write }
import ./walking { Outcome, Walk, walk }

const address = 0x0804_a123  // Directory index 0x020, table index 0x04a, offset 0x123.

fn entry(bits: Str, frame: Frame) -> Entry {
  Entry { is_present: bits.has('P'), is_writable: bits.has('W'), is_user: bits.has('U'), frame }
}

// Returns tables that map `address` through two entries with these bits.
fn tables_with(directory_bits: Str, table_bits: Str) -> Tables {
  var tables = Tables { directory: Map(), by_frame: Map() }
  tables.directory[0x020] = entry(directory_bits, 0x101)
  tables.by_frame.get_or_insert(0x101, Map())[0x04a] = entry(table_bits, 0x12345)
  tables
}

// Walks a user's write of `address` through two entries with these bits.
fn outcome_with(directory_bits: Str, table_bits: Str) -> Outcome {
  walk(:tables(tables_with(directory_bits, table_bits)), user_write(address)).outcome
}

test "an address splits into 10, 10 and 12 bits" {
  expect (directory_index(address), table_index(address), offset(address)) == (0x020, 0x04a, 0x123)
  top = 0xffff_ffff
  expect (directory_index(top), table_index(top), offset(top)) == (0x3ff, 0x3ff, 0xfff)
}

test "a walk joins the page frame and the offset" {
  expect outcome_with("PWU", "PWU") == :physical(0x1234_5123)
}

test "the first entry that isn't present is blamed, before any permission" {
  expect outcome_with("-WU", "---") == :fault(address, :directory, :not_present)
  expect outcome_with("P--", "-WU") == :fault(address, :page_table, :not_present)
}

test "the first level that denies the access is blamed, whichever bit it is" {
  expect outcome_with("P-U", "PW-") == :fault(address, :directory, :write)
  expect outcome_with("PW-", "P-U") == :fault(address, :directory, :user)
  expect outcome_with("PWU", "P-U") == :fault(address, :page_table, :write)
  expect outcome_with("PWU", "P--") == :fault(address, :page_table, :write_and_user)
}

test "the kernel needs no user bit, but can't write to a read-only page" {
  tables = tables_with("PW-", "P--")
  kernel_read = Access { address, is_write: false, is_user: false }
  expect walk(:tables(tables), kernel_read).outcome == :physical(0x1234_5123)
  expect walk(:tables(tables), Access { ..kernel_read, is_write: true }).outcome
    == :fault(address, :page_table, :write)
}

test "a frame with no table has no present entries" {
  tables = Tables { ..tables_with("PWU", "PWU"), by_frame: Map() }
  expect walk(:tables(tables), Access { address, is_write: false, is_user: false }) == Walk {
    address,
    directory: :entry(entry("PWU", 0x101)),
    page_table: (0x101, :no_table),
    outcome: :fault(address, :page_table, :not_present),
  }
}
