// How numbers are written, in the table, at the prompt and in the answers.
import ./dump { LargeOffset }
import ./paging { Address, Frame, Index, Offset, Word }

// The 0x is required, so that nobody has to guess whether 1000 is decimal.
pub fn parse(word: Str) -> Int? {
  claim never panics
  claim (result is not none) == is_number_up_to(word, Int.max_value())
  claim if result is some(value) { value == value_of(word) }

  digits = try (word.strip_prefix("0x") else word.strip_prefix("0X"))
  digits.parse_digits(16)
}

pub fn address(value: Address) -> Text {
  claim spells(result, value, 8)

  "0x{value.hex(8)}"
}

pub fn frame(value: Frame) -> Text {
  claim spells(result, value, 5)

  "0x{value.hex(5)}"
}

pub fn index(value: Index) -> Text {
  claim spells(result, value, 3)

  "0x{value.hex(3)}"
}

pub fn offset(value: Offset) -> Text {
  claim spells(result, value, 3)

  "0x{value.hex(3)}"
}

pub fn large_offset(value: LargeOffset) -> Text {
  claim spells(result, value, 6)

  "0x{value.hex(6)}"
}

pub fn word(value: Word) -> Text {
  claim spells(result, value, 8)

  "0x{value.hex(8)}"
}

// The terms that the claims use.

spec fn is_number(word: [u8]) -> Bool {
  word.size > 2
    and word[0] == '0'
    and word[1] is 'x' | 'X'
    and every digit in word[2..] { digit is '0'..='9' | 'a'..='f' | 'A'..='F' }
}

pub spec fn is_number_up_to(word: [u8], limit: Int) -> Bool {
  is_number(word) and value_of(word) <= limit
}

pub spec fn value_of(word: [u8]) -> Int {
  if word.size > 2 { value_of_digits(word[2..], 16) } else { 0 }
}

spec fn spells(word: [u8], value: Int, digit_count: Int) -> Bool {
  is_number(word) and value_of(word) == value and word.size == 2 + digit_count
}

expect parse("0x0804a123") == 0x0804_a123
expect parse("0XfF") == 255
expect parse(each("", "0x", "10", "0x-1", "0x+1", "0xg", "0x0x1", "0x10000000000000000")) is none
