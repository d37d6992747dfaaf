// Follows all of an access's bytes, into the next page if they run over the end of the first.
import ./dump { Dump }
import ./paging { Access, Address }
import ./walking { Contents, Walk }

// The physical addresses of bytes that lie together.
pub data Range { first: Address, last: Address }

// An access of one byte gets that byte's outcome, and so does any access whose bytes don't all
// land, from the first that doesn't. Any other gets ranges.
pub type Outcome = of_byte(walking.Outcome) | one_range(Range) | two_ranges(Range, Range)

// Returns false for "can't tell".
pub fn Outcome.is_decided(self) -> Bool {
  claim result == is_certain(self)

  self is not :of_byte(:unknown_word(_) | :depends_on_processor)
}

// The second walk is of the next page's first byte, and is made only if the first succeeds. The
// outcome is the whole access's.
pub data Span { first: Walk, second: Walk? = none, outcome: Outcome }

pub fn follow(contents: Contents, access: Access) -> Span {
  spec page_size = if walking.walk(contents, access).directory is :large_page(_, _) {
    0x40_0000
  } else {
    4096
  }

  spec room = page_size - access.address % page_size

  claim never panics
  claim result.first == walking.walk(contents, access)
  claim result.second
    == if result.first.outcome is :physical(_) and access.size > room {
      some(walking.walk(contents, byte_of(access, room)))
    } else {
      none
    }

  claim if access.size == 1 { result.outcome == :of_byte(result.first.outcome) }

  // An access succeeds exactly when each of its bytes would, and each lands where it would alone.
  claim is_success(result.outcome) == all_land(contents, access, access.size)
  claim if is_success(result.outcome) {
    has_shape(result.outcome, access.size) and every at in 0..access.size {
      outcome_at(contents, access, at) is :physical(physical)
        and physical == place_of(result.outcome, at)
    }
  }

  // Otherwise the first byte that doesn't land decides, and a fault has its address.
  claim every at in 0..access.size {
    if all_land(contents, access, at) and outcome_at(contents, access, at) is not :physical(_) {
      result.outcome == :of_byte(outcome_at(contents, access, at))
    }
  }

  first = walking.walk(contents, access)
  :physical(start) = first.outcome else return Span { first, outcome: :of_byte(first.outcome) }
  if not runs_over(access, is_large: first.directory is :large_page(_, _)) {
    return Span { first, outcome: in_one_page(access, start) }
  }

  second = walking.walk(contents, next_page(access))
  :physical(next) = second.outcome
    else return Span { first, second, outcome: :of_byte(second.outcome) }
  Span { first, second, outcome: in_two_pages(access, start, next) }
}

fn runs_over(access: Access, is_large: Bool) -> Bool {
  shift = if is_large { 22 } else { 12 }
  (access.address >> shift) != (access.last_address() >> shift)
}

// Returns an access of the first byte in the page where this one ends.
fn next_page(access: Access) -> Access {
  Access { ..access, address: access.last_address() / 4096 * 4096, size: 1 }
}

fn in_one_page(access: Access, start: Address) -> Outcome {
  if access.size == 1 { return :of_byte(:physical(start)) }
  :one_range(Range { first: start, last: start + access.size - 1 })
}

fn in_two_pages(access: Access, start: Address, next: Address) -> Outcome {
  head = Range { first: start, last: start / 4096 * 4096 + 4095 }
  tail = Range { first: next, last: next + paging.offset(access.last_address()) }
  if head.last + 1 == tail.first {
    :one_range(Range { first: head.first, last: tail.last })
  } else {
    :two_ranges(head, tail)
  }
}

// The terms that the claims use. They speak of single bytes, and share no code with the above.

spec fn byte_of(access: Access, at: Int) -> Access {
  require 0 <= at < access.size

  Access { address: access.address + at, is_write: access.is_write, is_user: access.is_user }
}

// Returns what the byte at this position would get by itself.
spec fn outcome_at(contents: Contents, access: Access, at: Int) -> walking.Outcome {
  require 0 <= at < access.size

  walking.walk(contents, byte_of(access, at)).outcome
}

spec fn all_land(contents: Contents, access: Access, count: Int) -> Bool {
  require count <= access.size

  every at in 0..count { outcome_at(contents, access, at) is :physical(_) }
}

spec fn is_success(outcome: Outcome) -> Bool {
  outcome is :of_byte(:physical(_)) | :one_range(_) | :two_ranges(_, _)
}

pub spec fn is_certain(outcome: Outcome) -> Bool {
  is_success(outcome) or outcome is :of_byte(:fault(_, _, _))
}

spec fn size_of(range: Range) -> Int { range.last - range.first + 1 }

// There's one address for each byte, and bytes that lie together are in one range.
spec fn has_shape(outcome: Outcome, size: Int) -> Bool {
  match outcome {
    :of_byte(:physical(_)) => size == 1
    :one_range(range) => size > 1 and size_of(range) == size
    :two_ranges(head, tail) => size_of(head) > 0
      and size_of(tail) > 0
      and size_of(head) + size_of(tail) == size
      and tail.first != head.last + 1
    :of_byte(_) => false
  }
}

// Returns the physical address that an outcome gives for the byte at this position.
spec fn place_of(outcome: Outcome, at: Int) -> Int? {
  match outcome {
    :of_byte(:physical(address)) => address
    :one_range(range) => range.first + at
    :two_ranges(head, tail) => if at < size_of(head) {
      head.first + at
    } else {
      tail.first + at - size_of(head)
    }
    :of_byte(_) => none
  }
}

// The two differ only where one has an entry that's left out, and the other a word that's 0.
pub spec fn read_same_words(one: Span, other: Span) -> Bool {
  one.outcome == other.outcome
    and walking.with_zeros(one.first) == walking.with_zeros(other.first)
    and match (one.second, other.second) {
      (some(next), some(other_next)) => walking.with_zeros(next) == walking.with_zeros(other_next)
      (none, none) => true
      else => false
    }
}

spec fn walk_alike(part: Dump, whole: Dump, access: Access) -> Bool {
  (one, other) = (walking.walk(:dump(part), access), walking.walk(:dump(whole), access))
  one.outcome is :unknown_word(_) or walking.with_zeros(one) == walking.with_zeros(other)
}

// Nobody is sent to mend the wrong page: a fault's address is one of the access's bytes, and gives
// that same fault when it's tried alone.
pub proof fn fault_repeats_at_its_address(contents: Contents, access: Access) {
  spec outcome = follow(contents, access).outcome

  claim if outcome is :of_byte(:fault(address, _, _)) {
    access.address <= address < access.address + access.size
      and follow(contents, byte_of(access, address - access.address)).outcome == outcome
  }
}

// Whatever the rest of memory holds, pasting it wouldn't change where a byte lands, or a fault.
pub proof fn ignores_what_was_not_pasted(part: Dump, whole: Dump, access: Access) {
  require part.directory_frame == whole.directory_frame
  require every frame: paging.Frame, index: paging.Index {
    if dump.known_word(part, frame, index) is some(word) {
      dump.known_word(whole, frame, index) == word
    }
  }

  claim if is_certain(follow(:dump(part), access).outcome) {
    read_same_words(follow(:dump(whole), access), follow(:dump(part), access))
  }

  // Each page's walk reads the same words.
  prove walk_alike(part, whole, access)
  prove walk_alike(part, whole, next_page(access))
}

// Nobody is sent to dump a word that they've already given, for either page.
pub proof fn asks_only_for_what_is_missing(memory: Dump, access: Access) {
  claim if follow(:dump(memory), access).outcome is :of_byte(:unknown_word(address)) {
    address % 4 == 0 and dump.known_word(memory, address / 4096, address % 4096 / 4) is none
  }
}
