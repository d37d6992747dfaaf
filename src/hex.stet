// How numbers are written, in the table, at the prompt and in the answers.
import ./paging { Address, Frame, Index, Offset }

// The 0x is required, so that nobody has to guess whether 1000 is decimal.
pub fn parse(word: Str) -> Int? {
  digits = try (word.strip_prefix("0x") else word.strip_prefix("0X"))
  digits.parse_digits(16)
}

pub fn address(value: Address) -> Text { "0x{value.hex(8)}" }
pub fn frame(value: Frame) -> Text { "0x{value.hex(5)}" }
pub fn index(value: Index) -> Text { "0x{value.hex(3)}" }
pub fn offset(value: Offset) -> Text { "0x{value.hex(3)}" }

expect parse("0x0804a123") == 0x0804_a123
expect parse("0XfF") == 255
expect parse(each("", "0x", "10", "0x-1", "0x+1", "0xg", "0x0x1", "0x10000000000000000")) is none
