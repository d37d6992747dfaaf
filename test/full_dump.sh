#!/bin/sh
# Gives the built program, $PROGRAM, a full dump of a directory and 1,024 tables, and edits it once.
set -eu
unset VISUAL

# Each page is mapped to itself. A word is printed as its frame and then its flags.
awk 'function row(frame, at, first) {
  printf "%013x%03x: 0x%05x007 0x%05x007 0x%05x007 0x%05x007\n",
    frame, at * 4, first, first + 1, first + 2, first + 3
}
BEGIN {
  print "cr3 0x00100000"
  for (d = 0; d < 1024; d += 4) row(256, d, 257 + d)
  for (d = 0; d < 1024; d++) for (t = 0; t < 1024; t += 4) row(257 + d, t, d * 1024 + t)
}' > dump

echo 'w user 0xffffffff' | timeout 10 "$PROGRAM" dump > out
diff - out <<'END'
user write of 0xffffffff: directory index 0x3ff, table index 0x3ff, offset 0xfff
  directory[0x3ff]      present, writable, user, table frame 0x00500 (0x00500007 at 0x00100ffc)
  table 0x00500[0x3ff]  present, writable, user, page frame 0xfffff (0xfffff007 at 0x00500ffc)
physical address 0xffffffff
END

awk 'BEGIN {
  print "edit"
  for (page = 0; page < 1048576; page += 11) printf "w user 0x%xabc\n", page
}' > typed
awk 'BEGIN {
  for (page = 0; page < 1048576; page += 11) printf "physical address 0x%05xabc\n", page
}' > expected

EDITOR='echo "# edited" >>' "$PROGRAM" dump < typed > out
grep -qx 'Loaded 1,049,600 entries in 1,025 frames, with the directory at 0x00100000.' out
grep '^physical' out | cmp - expected
