// Builds the accesses that several modules' tests use.
import ./paging { Access, AccessSize, Address }

pub fn user_write(address: Address, size: AccessSize = 1) -> Access {
  Access { address, is_write: true, is_user: true, size }
}
