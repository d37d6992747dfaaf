#!/bin/sh
# Edits a table on a real terminal, while the built program, $PROGRAM, has its streams redirected.
set -eu
unset VISUAL
if ! script --version 2>&1 | grep -q util-linux; then
  echo "this needs util-linux's script, for a terminal" > "$SKIP_FILE"
  exit 0
fi

export TMPDIR="$PWD" EDITOR="sh editor" TERM=xterm SHELL=/bin/sh

# The editor asks for a page frame, and puts it in place of the one at 0x0804a000.
cat > editor <<'END'
set -e
echo 'new frame?'
read -r frame
sed "s/0x12342/$frame/" "$1" > new
cat new > "$1"
END

# Takes a shell command and the keys to type. What the terminal shows goes in the file "screen".
on_terminal() { printf "$2" | timeout 20 script -qec "$1" /dev/null > screen; }

# There are more addresses than the program reads ahead, and the editor must get none of them.
{ echo edit; yes 'r user 0x0804a123' | head -n 5000; } > typed
for command in 'cat typed | "$PROGRAM"' '"$PROGRAM" < typed'; do
  on_terminal "$command" '0xabcde\r'
  test "$(grep -c '^physical address 0xabcde123' screen)" = 5000
done

# The editor shows on the terminal, and the file gets just what the program prints.
echo 'r user 0x0804a123' | "$PROGRAM" | sed s/0x12342/0xabcde/ > answer
{ echo 'Loaded 4 directory entries and 4 page tables.'; echo help | "$PROGRAM"; } |
  cat - answer > expected
on_terminal '"$PROGRAM" > log' '0xabcde\rr user 0x0804a123\rquit\r'
grep -q 'new frame?' screen
diff expected log

# Input that can't be read is still named.
on_terminal '"$PROGRAM" < .; echo "exit code $?"' ''
grep -q '"standard input": it.s a folder' screen
grep -q '^exit code 2' screen
