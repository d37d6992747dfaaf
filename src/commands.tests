test "an access is read in any order, case and spacing" {
  line = each("w user 0x0804a123", "0x804A123 USER Write", "  user\tw 0X0804a123 ")
  expect parse(line) == :walk(Access { address: 0x0804_a123, is_write: true, is_user: true })
}

test "an access is a kernel read unless it says otherwise" {
  kernel_read = Access { address: 0, is_write: false, is_user: false }
  expect parse(each("0x0", "r kernel 0x0", "read supervisor 0x0")) == :walk(kernel_read)
  expect parse("w 0x0") == :walk(Access { ..kernel_read, is_write: true })
  expect parse("user 0x0") == :walk(Access { ..kernel_read, is_user: true })
}

test "any access reads back as it was typed" (access: Access) {
  kind = if access.is_write { "w" } else { "r" }
  mode = if access.is_user { "user" } else { "kernel" }
  line = "{kind} {mode} 0x{access.address.hex(1)}"
  expect parse(line) == :walk(Access { ..access, size: 1 })
  expect parse("{line} size={access.size}") == :walk(access)
}

test "an address has at most 32 bits" {
  expect parse("0xffffffff") is :walk(Access { address: 0xffff_ffff, .. })
  expect parse(each("0x100000000", "0x10000000000000000", "0x", "0xg")) fails :bad_address
}

test "a size comes anywhere, in either case, and needn't divide the address" {
  size = each(1, 2, 4, 8, 16)
  line = each("size={size} w 0x123", "w SIZE={size} 0x123", "w 0x123 Size={size}")
  expect parse(line) == :walk(Access { address: 0x123, is_write: true, is_user: false, size })
}

test "a size is written just so, and only once" {
  written = each("", "0", "3", "32", "04", "0x4", "+4", "4.0", "4b", "160", "=4")
  expect parse("size={written} 0x1") fails :bad_size
  expect parse("size=1 size={each(1, 4)} 0x1") fails :two_sizes
  expect parse(each("size 0x1", "size = 4 0x1", "size4 0x1")) fails :unknown_word
}

test "an access may end at the last address, but not run past it" {
  size = each(2, 4, 8, 16)
  last_start = 0x1_0000_0000 - size
  expect parse("size={size} 0x{last_start.hex(8)}") is :walk(_)
  expect parse("size={size} 0x{(last_start + 1).hex(8)}") fails :past_end
}

test "an unclear line is refused" {
  expect parse(each("x 0x1", "08048000", "-0x1", "edit now")) fails :unknown_word
  expect parse("w user") fails :no_address
  expect parse("0x1 0x2") fails :two_addresses
  expect parse("r w 0x1") fails :two_kinds
  expect parse("user kernel 0x1") fails :two_modes
}

test "a blank line, edit, help and quit are read in each of their spellings" {
  expect parse(each("", " \t")) == :blank
  expect parse(each("edit", " EDIT ")) == :edit_table
  expect parse(each("help", "?")) == :help
  expect parse(each("quit", "exit")) == :quit
}
