// Follows all of an access's bytes, into the next page if they run over the end of the first.
import ./dump { Dump }
import ./paging { Access, Address, Outcome, Range, Tables }

// The second walk is of the next page's first byte, and is made only if the first succeeds. The
// outcome is the whole access's.
pub data TableSpan { first: paging.Walk, second: paging.Walk? = none, outcome: Outcome }
pub data DumpSpan { first: dump.Walk, second: dump.Walk? = none, outcome: dump.Outcome }

pub fn through_tables(tables: Tables, access: Access) -> TableSpan {
  first = paging.walk(tables, access)
  :physical(start) = first.outcome else return TableSpan { first, outcome: first.outcome }
  if not runs_over(access, is_large: false) {
    return TableSpan { first, outcome: in_one_page(access, start) }
  }

  second = paging.walk(tables, next_page(access))
  TableSpan { first, second, outcome: in_two_pages(access, start, second.outcome) }
}

pub fn through_dump(memory: Dump, access: Access) -> DumpSpan {
  first = memory.walk(access)
  :decided(:physical(start)) = first.outcome else return DumpSpan { first, outcome: first.outcome }
  if not runs_over(access, is_large: first.page_table is none) {
    return DumpSpan { first, outcome: :decided(in_one_page(access, start)) }
  }

  second = memory.walk(next_page(access))
  :decided(next) = second.outcome else return DumpSpan { first, second, outcome: second.outcome }
  DumpSpan { first, second, outcome: :decided(in_two_pages(access, start, next)) }
}

fn runs_over(access: Access, is_large: Bool) -> Bool {
  shift = if is_large { 22 } else { 12 }
  (access.address >> shift) != (access.last_address() >> shift)
}

// Returns an access of the first byte in the page where this one ends.
pub fn next_page(access: Access) -> Access {
  Access { ..access, address: access.last_address() / 4096 * 4096, size: 1 }
}

fn in_one_page(access: Access, start: Address) -> Outcome {
  if access.size == 1 { return :physical(start) }
  :one_range(Range { first: start, last: start + access.size - 1 })
}

fn in_two_pages(access: Access, start: Address, second: Outcome) -> Outcome {
  // A fault gives the address that was typed, whichever page it's in (NOTES.md, rule 5).
  if second is :fault(_, level, cause) { return :fault(access.address, level, cause) }

  :physical(next) = second else panic("a walk ends in one address or a fault")
  head = Range { first: start, last: start / 4096 * 4096 + 4095 }
  tail = Range { first: next, last: next + paging.offset(access.last_address()) }
  if head.last + 1 == tail.first {
    :one_range(Range { first: head.first, last: tail.last })
  } else {
    :two_ranges(head, tail)
  }
}
