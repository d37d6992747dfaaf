# A two-level guest page table. Save it and leave the editor to try addresses.
#
# An entry is INDEX BITS FRAME. Every number is hexadecimal, with its 0x.
# The bits are P (present), W (writable) and U (user), with - for one that's clear.
# An entry that isn't listed isn't present.

directory               # Indexed by address bits 31 to 22. Each frame holds a table.
  0x020  PWU  0x00101   # 0x08000000  the program
  0x100  P-U  0x00102   # 0x40000000  a library, read-only at this level
  0x2ff  -WU  0x00103   # 0xbfc00000  the stack, whose table is swapped out
  0x300  PW-  0x00104   # 0xc0000000  the kernel

table 0x00101           # Indexed by address bits 21 to 12. Each frame holds a page.
  0x048  P-U  0x12340   # 0x08048000  code
  0x049  PWU  0x12341   # 0x08049000  data
  0x04a  P-U  0x12342   # 0x0804a000  a copy-on-write page
  0x04b  -WU  0x12343   # 0x0804b000  a page that's swapped out

table 0x00102
  0x000  PWU  0x20000   # 0x40000000

table 0x00103
  0x3ff  PWU  0x30000   # 0xbffff000

table 0x00104
  0x100  P--  0x00400   # 0xc0100000  kernel code
  0x101  PW-  0x00401   # 0xc0101000  kernel data

# To walk a real guest's tables, replace all of this with its CR3, and then paste the rows that
# QEMU's "xp /1024xw ADDRESS" prints. Headings still work beside them, for frames with no row.
#
#   cr3 0x00100000
#   0000000000100080: 0x00101067 0x00102025 0x00000000 0x00103007
#   0000000000101120: 0x12340025 0x12341067 0x123420a5 0x0005a3e0
