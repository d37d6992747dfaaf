#!/bin/sh
# Pipes addresses into the built program, $PROGRAM. It runs in an empty folder.
set -eu

# A complaint keeps its place among the answers.
code=0
printf '0x0\nw user\nr user 0x0804a123\n' | "$PROGRAM" > out 2>&1 || code=$?
test "$code" = 1
diff - out <<'END'
kernel read of 0x00000000: directory index 0x000, table index 0x000, offset 0x000
  directory[0x000]      not present (no entry is written for this index)
page fault at 0x00000000, directory level: not present (P is clear)
pagewalk: the address is missing, as in: w user 0x0804a123
user read of 0x0804a123: directory index 0x020, table index 0x04a, offset 0x123
  directory[0x020]      present, writable, user, table frame 0x00101
  table 0x00101[0x04a]  present, read-only, user, page frame 0x12342
physical address 0x12342123
END
