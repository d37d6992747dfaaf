// Builds the tables, dumps and accesses that several modules' tests use.
import ./dump { Dump }
import ./paging { Access, AccessSize, Address, Tables }
import ./table_text

pub fn tables_of(text: Str) -> Tables {
  :tables(tables) = table_text.parse(text) else panic("the text has a cr3 line")
  tables
}

pub fn dump_of(text: Str) -> Dump {
  :dump(memory) = table_text.parse(text) else panic("the text has no cr3 line")
  memory
}

pub fn user_write(address: Address, size: AccessSize = 1) -> Access {
  Access { address, is_write: true, is_user: true, size }
}
