// Reads a line that's typed at the prompt.
import ./hex
import ./paging { Access, Address }

pub type Command = blank | walk(Access) | edit_table | help | quit

pub const help = """
  Type an access, such as: w user 0x0804a123
    r or w           a read or a write (r if left out)
    user or kernel   who makes it (kernel if left out)
    0x...            the address, in hexadecimal
  Or type edit to reopen the table, help to see this, or quit.
  """

pub table Problem | message: Str {
  unknown_word    | "expected r or w, user or kernel, and an address with its 0x (try help)"
  bad_address     | "an address has to be from 0x00000000 to 0xffffffff"
  no_address      | "the address is missing, as in: w user 0x0804a123"
  two_addresses   | "give just one address"
  two_kinds       | "give just one of r and w"
  two_modes       | "give just one of user and kernel"
}

// Fails with a Problem.
pub fn parse(line: Str) -> Command {
  spec typed = line.bytes.map(byte => byte.lower_ascii()).word_list()

  claim never panics
  claim succeeds == (other_command(typed) is not none or is_access(typed))
  claim if succeeds {
    if result is :walk(access) { asks_for(typed, access) } else { other_command(typed) == result }
  }

  lower = line.lower_ascii()
  words = lower.words().list()
  match words {
    [] => :blank
    ["edit"] => :edit_table
    ["help"] | ["?"] => :help
    ["quit"] | ["exit"] => :quit
    else => :walk(parse_access(words))
  }
}

// The words are in lower case, and may come in any order.
fn parse_access(words: [Str]) -> Access {
  proved require every word in words { not word.has('X') }
  claim succeeds == is_access(words)
  claim if succeeds { asks_for(words, result) }

  var address: Address? = none, is_write: Bool? = none, is_user: Bool? = none
  for at, word in words {
    spec done = words[..at]

    invariant every earlier in done { is_kind(earlier) or is_mode(earlier) or is_address(earlier) }
    invariant done.count(earlier => is_kind(earlier)) == Int(is_write is not none)
    invariant done.count(earlier => is_mode(earlier)) == Int(is_user is not none)
    invariant done.count(earlier => is_address(earlier)) == Int(address is not none)
    invariant (is_write == true) == any earlier in done { earlier is "w" | "write" }
    invariant (is_user == true) == any earlier in done { earlier == "user" }
    invariant every earlier in done {
      if is_address(earlier) { address is some(value) and value == hex.value_of(earlier) }
    }

    match word {
      "r" | "read" => set_once(edit is_write, false, :two_kinds)
      "w" | "write" => set_once(edit is_write, true, :two_kinds)
      "user" => set_once(edit is_user, true, :two_modes)
      "kernel" | "supervisor" => set_once(edit is_user, false, :two_modes)
      else => set_once(edit address, parse_address(word), :two_addresses)
    }
  }

  Access {
    address: address else fail Problem.no_address,
    is_write: is_write else false,
    is_user: is_user else false,
  }
}

fn set_once<T>(edit slot: T?, take value: T, if_repeated: Problem) {
  if slot is not none { fail if_repeated }
  slot = some(value)
}

fn parse_address(word: Str) -> Address {
  if not word.starts_with("0x") { fail Problem.unknown_word }
  Address.of(hex.parse(word) else fail Problem.bad_address) else fail Problem.bad_address
}

// The terms that the claims use. They're written from README.md and NOTES.md.

spec fn other_command(words: [[u8]]) -> Command? {
  if words.is_empty() { return :blank }
  if words.size > 1 { return none }
  match words[0] {
    "edit" => :edit_table
    "help" | "?" => :help
    "quit" | "exit" => :quit
    else => none
  }
}

spec fn is_kind(word: [u8]) -> Bool { word is "r" | "read" | "w" | "write" }
spec fn is_mode(word: [u8]) -> Bool { word is "user" | "kernel" | "supervisor" }
spec fn is_address(word: [u8]) -> Bool { hex.is_number_up_to(word, 0xffff_ffff) }

spec fn is_access(words: [[u8]]) -> Bool {
  words.count(word => is_address(word)) == 1
    and words.count(word => is_kind(word)) <= 1
    and words.count(word => is_mode(word)) <= 1
    and every word in words { is_kind(word) or is_mode(word) or is_address(word) }
}

spec fn asks_for(words: [[u8]], access: Access) -> Bool {
  is_access(words)
    and access.is_write == (any word in words { word is "w" | "write" })
    and access.is_user == (any word in words { word == "user" })
    and every word in words {
      if is_address(word) { access.address == hex.value_of(word) }
    }
}
