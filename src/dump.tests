// Walks through dumps.
import ./fixtures { user_write }
import ./walking { Outcome, Walk }

const address = 0x0804_a123  // Directory index 0x020, table index 0x04a, offset 0x123.

// Returns a dump of these words, by their addresses, whose directory is at 0x100000.
fn dump_with(words: [(Address, Word)]) -> Dump {
  var dump = Dump { directory_frame: 0x100, by_heading: Map(), by_row: Map() }
  for (at, word) in words {
    dump.by_row.get_or_insert(at / 4096, Map())[at % 4096 / 4] = word
  }

  dump
}

fn Dump.walk(self, access: paging.Access) -> Walk { walking.walk(:dump(self), access) }

// The directory's word has to name frame 0x101 for the table's to be read.
fn outcome(directory_word: Word, table_word: Word) -> Outcome {
  dump_with([(0x10_0080, directory_word), (0x10_1128, table_word)])
    .walk(user_write(address)).outcome
}

test "a walk reads the two words that the address selects" {
  expect dump_with([(0x10_0080, 0x10_1007), (0x10_1128, 0x1234_5007)]).walk(user_write(address))
    == Walk {
      address,
      directory: :word(0x10_1007, 0x10_0080),
      page_table: (0x101, :word(0x1234_5007, 0x10_1128)),
      outcome: :physical(0x1234_5123),
    }
}

test "bits 0, 1 and 2 are P, W and U, and the other flags are ignored" {
  expect outcome(0x10_1f7f, 0x1234_5fff) == :physical(0x1234_5123)
  expect outcome(0x10_1ffe, 0x1234_5007) == :fault(address, :directory, :not_present)
  expect outcome(0x10_1001, 0x1234_5ffe) == :fault(address, :page_table, :not_present)
  expect outcome(0x10_1005, 0x1234_5003) == :fault(address, :directory, :write)
  expect outcome(0x10_1007, 0x1234_5003) == :fault(address, :page_table, :user)
}

test "a walk stops at a word that's unknown, even if the directory denies the access" {
  expect dump_with([(0x10_0084, 0x10_1007)]).walk(user_write(address)).outcome
    == :unknown_word(0x10_0080)
  expect outcome(each(0x10_2007, 0x10_2001), 0x1234_5007) == :unknown_word(0x10_2128)
}

test "an entry under a heading is a word, and one that isn't listed there is left out" {
  var dump = dump_with([(0x10_0080, 0x10_1007)])
  dump.by_heading[0x101] = Map()
  expect dump.walk(user_write(address)).page_table == (0x101, :left_out(0x10_1128))

  entry = Entry { is_present: true, is_writable: false, is_user: true, frame: 0x777 }
  dump.by_heading[0x101][0x04a] = entry
  expect dump.walk(user_write(address)).page_table == (0x101, :word(0x77_7005, 0x10_1128))
}

test "the directory can serve as a page table" {
  access = user_write(0xffff_f080)
  expect dump_with([(0x10_0ffc, 0x10_0007)]).walk(access).outcome == :physical(0x10_0080)
}

test "a 4 MB entry decides the access alone, and its bit 12 is ignored" {
  expect dump_with([(0x10_0080, 0xffc0_1fff)]).walk(user_write(address)) == Walk {
    address,
    directory: :large_page(0xffc0_1fff, 0x10_0080),
    outcome: :physical(0xffc4_a123),
  }

  expect outcome(0x40_0085, 0) == :fault(address, :directory, :write)
  expect outcome(0x40_0081, 0) == :fault(address, :directory, :write_and_user)
}

test "any of bits 21 to 13 leaves a present 4 MB entry undecided, whatever it allows" {
  bit = 1 << each(13..=21)
  expect outcome(bit | each(0x87, 0x81), 0) == :depends_on_processor
  expect outcome(bit | 0x86, 0) == :fault(address, :directory, :not_present)
}
