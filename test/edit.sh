#!/bin/sh
# Edits the table of the built program, $PROGRAM, with small scripts in an editor's place.
set -eu
unset VISUAL
mkdir drafts
export TMPDIR="$PWD/drafts"
printf 'directory # mine\n0x0 PWU 0x1\ntable 0x1\n0x0 P-U 0xabcde\n' > table
cp table original

# Takes the editor's script, the typed lines and the exit code. What the program prints, apart from
# the steps of its walks, has to match standard input.
expect_session() {
  printf '%s\n' "$1" > editor
  code=0
  printf "$2" | EDITOR="sh editor" "$PROGRAM" table > out 2>&1 || code=$?
  grep -v -e '^  ' -e 'directory index' out | sed 's/saved is in .*/saved is in DRAFT/' > brief
  diff - brief
  test "$code" = "$3"
}

# A changed bit changes the next walk.
expect_session 'sed s/P-U/PWU/ "$1" > new; cat new > "$1"' 'w 0x123\nedit\nw 0x123\n' 0 <<'END'
page fault at 0x00000123, page table level: write denied (W is clear)
Loaded 1 directory entry and 1 page table, for this run only.
physical address 0xabcde123
END

# A mistake stops the walks, and the next edit starts from the text that has it.
expect_session 'sed -e s/0xZ/0x77777/ -e s/0xabcde/0xZ/ "$1" > new; cat new > "$1"' \
  'edit\n0x123\nedit\n0x123\n' 1 <<'END'
pagewalk: line 4: a frame has to be from 0x00000 to 0xfffff, with its 0x; type edit to fix the table
pagewalk: line 4: a frame has to be from 0x00000 to 0xfffff, with its 0x; type edit to fix the table
Loaded 1 directory entry and 1 page table, for this run only.
physical address 0x77777123
END
grep -q '# mine' new

# A mistake that an edit leaves as it was is pointed out again, after the notice.
expect_session 'sed s/P-U/PWX/ "$1" > new; cmp -s new "$1" || cat new > "$1"' 'edit\nedit\n' 1 <<'END'
pagewalk: line 4: the bits have to be P, W and U in that order, with - for one that's clear, as in P-U; type edit to fix the table
The table is unchanged. If your editor is still open, make it wait, as in: EDITOR="code --wait"
pagewalk: line 4: the bits have to be P, W and U in that order, with - for one that's clear, as in P-U; type edit to fix the table
END

expect_session 'exit 3' 'edit\n0x123\n' 1 <<'END'
pagewalk: the editor exited with code 3, so the table is unchanged
physical address 0xabcde123
END
test -z "$(ls -A drafts)"

# If the editor fails after a save, the user is told where that text is.
expect_session 'echo "# draft" > "$1"; exit 1' 'edit\n0x123\n' 1 <<'END'
pagewalk: the editor exited with code 1, so the table is unchanged; what you saved is in DRAFT
physical address 0xabcde123
END
test "$(cat "$(sed -n 's/.*saved is in //p' out)")" = '# draft'

# An editor that's killed after a mistake doesn't bring back the older table, or lose the text.
expect_session 'if grep -q 0xZ "$1"; then echo "# more" >> "$1"; kill -9 $$; fi; echo 0xZ > "$1"' \
  'edit\nedit\n0x123\n' 1 <<'END'
pagewalk: line 1: expected "directory", "table FRAME" or an entry, such as "0x020 PWU 0x00101"; type edit to fix the table
pagewalk: the editor was killed by signal 9, so the table is unchanged; what you saved is in DRAFT
pagewalk: line 1: expected "directory", "table FRAME" or an entry, such as "0x020 PWU 0x00101"; type edit to fix the table
END
printf '0xZ\n# more\n' | cmp - "$(sed -n 's/.*saved is in //p' out)"

# VISUAL is used in place of EDITOR.
echo edit | VISUAL=true EDITOR=false "$PROGRAM" table > out
grep -q '^The table is unchanged' out

# With no shell to run it, the editor can't be started.
printf 'edit\n0x123\n' | PATH=/nowhere EDITOR=true "$PROGRAM" table > out 2>&1 && exit 1
grep -qx "pagewalk: the editor couldn't be started, so the table is unchanged" out
grep -qx 'physical address 0xabcde123' out

cmp table original
