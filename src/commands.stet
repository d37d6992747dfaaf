// Reads a line that's typed at the prompt.
import ./hex
import ./paging { Access, AccessSize, Address }

pub type Command = blank | walk(Access) | edit_table | help | quit

pub const help = """
  Type an access, such as: w user 0x0804a123
    r or w           a read or a write (r if left out)
    user or kernel   who makes it (kernel if left out)
    size=N           its bytes: 1, 2, 4, 8 or 16 (1 if left out)
    0x...            the address, in hexadecimal
  Or type edit to reopen the table, help to see this, or quit.
  """

pub table Problem | message: Str {
  unknown_word    | "expected r or w, user or kernel, and an address with its 0x (try help)"
  bad_address     | "an address has to be from 0x00000000 to 0xffffffff"
  no_address      | "the address is missing, as in: w user 0x0804a123"
  two_addresses   | "give just one address"
  two_kinds       | "give just one of r and w"
  two_modes       | "give just one of user and kernel"
  bad_size        | "a size has to be size=1, size=2, size=4, size=8 or size=16"
  two_sizes       | "give just one size"
  past_end        | "this access runs past address 0xffffffff"
}

// Fails with a Problem.
pub fn parse(line: Str) -> Command {
  spec typed = line.bytes.map(byte => byte.lower_ascii()).word_list()

  claim never panics
  claim succeeds == (other_command(typed) is not none or is_access(typed))
  claim if succeeds {
    if result is :walk(access) { asks_for(typed, access) } else { other_command(typed) == result }
  }

  lower = line.lower_ascii()
  words = lower.words().list()
  match words {
    [] => :blank
    ["edit"] => :edit_table
    ["help"] | ["?"] => :help
    ["quit"] | ["exit"] => :quit
    else => :walk(parse_access(words))
  }
}

// The words are in lower case, and may come in any order.
fn parse_access(words: [Str]) -> Access {
  proved require every word in words { not word.has('X') }
  claim succeeds == is_access(words)
  claim if succeeds { asks_for(words, result) }

  var address: Address? = none, is_write: Bool? = none, is_user: Bool? = none
  var size: AccessSize? = none
  for at, word in words {
    spec done = words[..at]

    invariant every earlier in done { is_known(earlier) }
    invariant done.count(earlier => is_kind(earlier)) == Int(is_write is not none)
    invariant done.count(earlier => is_mode(earlier)) == Int(is_user is not none)
    invariant done.count(earlier => is_address(earlier)) == Int(address is not none)
    invariant done.count(earlier => is_size(earlier)) == Int(size is not none)
    invariant (is_write == true) == any earlier in done { earlier is "w" | "write" }
    invariant (is_user == true) == any earlier in done { earlier == "user" }
    invariant every earlier in done {
      if is_address(earlier) { address is some(value) and value == hex.value_of(earlier) }
    }

    invariant every earlier in done {
      if is_size(earlier) { size == size_given_by(earlier) }
    }

    match word {
      "r" | "read" => set_once(edit is_write, false, :two_kinds)
      "w" | "write" => set_once(edit is_write, true, :two_kinds)
      "user" => set_once(edit is_user, true, :two_modes)
      "kernel" | "supervisor" => set_once(edit is_user, false, :two_modes)
      _ if word.starts_with("size=") => set_once(edit size, parse_size(word), :two_sizes)
      else => set_once(edit address, parse_address(word), :two_addresses)
    }
  }

  start = address else fail Problem.no_address
  byte_count = size else 1
  if start + byte_count > 0x1_0000_0000 { fail Problem.past_end }
  Access {
    address: start,
    is_write: is_write else false,
    is_user: is_user else false,
    size: byte_count,
  }
}

fn set_once<T>(edit slot: T?, take value: T, if_repeated: Problem) {
  if slot is not none { fail if_repeated }
  slot = some(value)
}

fn parse_address(word: Str) -> Address {
  if not word.starts_with("0x") { fail Problem.unknown_word }
  Address.of(hex.parse(word) else fail Problem.bad_address) else fail Problem.bad_address
}

fn parse_size(word: Str) -> AccessSize {
  match word {
    "size=1" => 1
    "size=2" => 2
    "size=4" => 4
    "size=8" => 8
    "size=16" => 16
    else => fail Problem.bad_size
  }
}

// The terms that the claims use. They're written from README.md and NOTES.md.

spec fn other_command(words: [[u8]]) -> Command? {
  if words.is_empty() { return :blank }
  if words.size > 1 { return none }
  match words[0] {
    "edit" => :edit_table
    "help" | "?" => :help
    "quit" | "exit" => :quit
    else => none
  }
}

spec fn is_kind(word: [u8]) -> Bool { word is "r" | "read" | "w" | "write" }
spec fn is_mode(word: [u8]) -> Bool { word is "user" | "kernel" | "supervisor" }
spec fn is_address(word: [u8]) -> Bool { hex.is_number_up_to(word, 0xffff_ffff) }

spec fn is_size(word: [u8]) -> Bool {
  word is "size=1" | "size=2" | "size=4" | "size=8" | "size=16"
}

spec fn size_given_by(word: [u8]) -> Int {
  if word.size == 6 { Int(word[5]) - 48 } else { 16 }
}

spec fn is_known(word: [u8]) -> Bool {
  is_kind(word) or is_mode(word) or is_address(word) or is_size(word)
}

spec fn is_access(words: [[u8]]) -> Bool {
  words.count(word => is_address(word)) == 1
    and words.count(word => is_kind(word)) <= 1
    and words.count(word => is_mode(word)) <= 1
    and words.count(word => is_size(word)) <= 1
    and (every word in words { is_known(word) })
    and every address in words {
      every size in words {
        if is_address(address) and is_size(size) {
          hex.value_of(address) + size_given_by(size) - 1 <= 0xffff_ffff
        }
      }
    }
}

spec fn asks_for(words: [[u8]], access: Access) -> Bool {
  is_access(words)
    and access.is_write == (any word in words { word is "w" | "write" })
    and access.is_user == (any word in words { word == "user" })
    and (access.size == 1 or any word in words { is_size(word) })
    and (every word in words {
      if is_size(word) { access.size == size_given_by(word) }
    })
    and every word in words {
      if is_address(word) { access.address == hex.value_of(word) }
    }
}
