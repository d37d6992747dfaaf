#!/bin/sh
# Gives the built program, $PROGRAM, a table that maps all 1,048,576 pages, and edits it once.
set -eu
unset VISUAL

# Pages are mapped in reverse order, so the first has frame 0xfffff and the last has frame 0.
awk 'BEGIN {
  print "directory"
  for (d = 0; d < 1024; d++) printf "0x%x PWU 0x%x\n", d, d
  for (d = 0; d < 1024; d++) {
    printf "table 0x%x\n", d
    for (t = 0; t < 1024; t++) printf "0x%x PWU 0x%x\n", t, 1048575 - d * 1024 - t
  }
}' > table

awk 'BEGIN {
  print "edit"
  for (page = 0; page < 1048576; page += 11) printf "w user 0x%xfff\n", page
}' > typed
awk 'BEGIN {
  for (page = 0; page < 1048576; page += 11) printf "physical address 0x%05xfff\n", 1048575 - page
}' > expected

EDITOR='echo "# edited" >>' "$PROGRAM" table < typed > out
grep -q '^Loaded 1,024 directory entries and 1,024 page tables' out
grep '^physical' out | cmp - expected

# An access that runs over a page's end goes on in the frame below.
awk 'BEGIN {
  for (page = 0; page < 1048575; page += 11) printf "w user size=16 0x%xffc\n", page
}' > typed
awk 'BEGIN {
  for (f = 1048575; f > 0; f -= 11)
    printf "physical addresses 0x%05xffc to 0x%05xfff, then 0x%05x000 to 0x%05x00b\n", f, f, f - 1, f - 1
}' > expected

"$PROGRAM" table < typed > out
grep '^physical' out | cmp - expected

# At a terminal, all of the edited table is kept.
PYTHONPATH=$(dirname "$0") python3 -B - <<'END'
from on_terminal import Run

run = Run("dumb", 'exec "$PROGRAM" table', editor='echo "# edited" >>')
run.type("edit\rquit\r")
assert run.exit_code() == 0
run.expect_kept(open("table").read() + "# edited\n")
END
