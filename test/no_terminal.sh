#!/bin/sh
# Pipes "edit" into the built program, $PROGRAM, when it has no controlling terminal, as under cron.
set -eu
unset VISUAL
if ! setsid --version 2>&1 | grep -q util-linux; then
  echo "this needs util-linux's setsid, to leave the terminal" > "$SKIP_FILE"
  exit 0
fi

mkdir drafts here
export TMPDIR="$PWD/drafts"
access='w user 0x0804a123'
fault='page fault at 0x0804a123, page table level: write denied (W is clear)'
pagewalk() { timeout 30 setsid -w "$PROGRAM"; }

# This editor copies all of its own input to a file, and then sets W.
cat > editor <<'END'
cat > taken
sed '16s/P-U/PWU/' "$1" > new
cat new > "$1"
END
export EDITOR='sh editor'

# The line before "edit" is answered at once, and the late one after it gets the new table.
type_lines() {
  echo "$access"
  timeout 20 sh -c 'until grep -qs "^page fault" out; do sleep 0.1; done'
  echo edit
  sleep 1
  echo "$access"
}
type_lines | pagewalk > out
grep -v -e '^  ' -e 'directory index' out > brief
diff - brief <<END
$fault
Loaded 4 directory entries and 4 page tables, for this run only.
physical address 0x12342123
END
test ! -s taken
test -z "$(ls -A drafts)"

# There are more lines than the program would read ahead by chance.
{ echo edit; yes "$access" | head -n 20000; } > typed
for command in 'cat typed | pagewalk' 'pagewalk < typed'; do
  eval "$command" > out
  test "$(grep -c '^physical address 0x12342123' out)" = 20000
  test ! -s taken
done

# To ed, the access would be a command to write a file.
if command -v ed > /dev/null; then
  export EDITOR=ed
  (echo edit; sleep 1; echo "$access") | (cd here; pagewalk) > out
  test "$(tail -n 1 out)" = "$fault"
  test -z "$(ls -A here)"
fi
