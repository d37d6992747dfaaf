// Reads a line that's typed at the prompt.
import ./hex
import ./paging { Access, Address }

pub type Command = blank | walk(Access) | edit_table | help | quit

pub const help = """
  Type an access, such as: w user 0x0804a123
    r or w           a read or a write (r if left out)
    user or kernel   who makes it (kernel if left out)
    0x...            the address, in hexadecimal
  Or type edit to reopen the table, help to see this, or quit.
  """

pub table Problem | message: Str {
  unknown_word    | "expected r or w, user or kernel, and an address with its 0x (try help)"
  bad_address     | "an address has to be from 0x00000000 to 0xffffffff"
  no_address      | "the address is missing, as in: w user 0x0804a123"
  two_addresses   | "give just one address"
  two_kinds       | "give just one of r and w"
  two_modes       | "give just one of user and kernel"
}

// Fails with a Problem.
pub fn parse(line: Str) -> Command {
  lower = line.lower_ascii()
  words = lower.words().list()
  match words {
    [] => :blank
    ["edit"] => :edit_table
    ["help"] | ["?"] => :help
    ["quit"] | ["exit"] => :quit
    else => :walk(parse_access(words))
  }
}

// The words may come in any order.
fn parse_access(words: [Str]) -> Access {
  var address: Address? = none, is_write: Bool? = none, is_user: Bool? = none
  for word in words {
    match word {
      "r" | "read" => set_once(edit is_write, false, :two_kinds)
      "w" | "write" => set_once(edit is_write, true, :two_kinds)
      "user" => set_once(edit is_user, true, :two_modes)
      "kernel" | "supervisor" => set_once(edit is_user, false, :two_modes)
      else => set_once(edit address, parse_address(word), :two_addresses)
    }
  }

  Access {
    address: address else fail Problem.no_address,
    is_write: is_write else false,
    is_user: is_user else false,
  }
}

fn set_once<T>(edit slot: T?, take value: T, if_repeated: Problem) {
  if slot is not none { fail if_repeated }
  slot = some(value)
}

fn parse_address(word: Str) -> Address {
  if not word.starts_with("0x") { fail Problem.unknown_word }
  Address.of(hex.parse(word) else fail Problem.bad_address) else fail Problem.bad_address
}
