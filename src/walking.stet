// The walk that translates one byte's address, with cr3 or without.
import ./dump { Dump }
import ./paging { Access, Tables, Walk }

// What a table's text describes. A text that has a cr3 line is a dump.
pub type Contents = tables(Tables) | dump(Dump)

// Walks the access's first byte.
pub fn walk(contents: Contents, access: Access) -> Walk {
  match contents {
    :tables(tables) => paging.walk(tables, access)
    :dump(memory) => memory.walk(access)
  }
}
