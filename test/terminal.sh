#!/bin/sh
# Does the main job with the built program, $PROGRAM, on a real terminal: edit, change a bit, Up and
# Enter. This shows what a simulated one can't, that the editor and the prompt share the keyboard.
set -eu
unset VISUAL
if ! script --version 2>&1 | grep -q util-linux; then
  echo "this needs util-linux's script, for a terminal" > "$SKIP_FILE"
  exit 0
fi

mkdir drafts
export TMPDIR="$PWD/drafts" EDITOR="sh editor" TERM=xterm SHELL=/bin/sh

# The editor asks for a sed command, and saves the result under a new inode, as many editors do.
# Then it waits for Enter, or for Ctrl-C to make it fail.
cat > editor <<'END'
set -e
stty -a | grep -q ' icanon'
printf 'change? '
read -r change
sed "$change" "$1" > "$1.new"
cp "$1.new" saved
mv "$1.new" "$1"
printf 'leave? '
read -r _
END

# Waits until the output has the text, after what the last call waited for.
seen=0
await() {
  for _ in $(seq 300); do
    found=$(tail -c "+$((seen + 1))" out | grep -aboF -e "$1" | head -n 1)
    if [ -n "$found" ]; then
      seen=$((seen + ${found%%:*} + ${#1}))
      return
    fi
    sleep 0.1
  done
  echo "never saw: $1" >&2
  cat -v out >&2
  exit 1
}

# Waits for the text, and then types the keys.
at() { await "$1"; printf "$2"; }

up='\033[A'
type_session() {
  at 'change? ' 's/0x12342/0xabcde/\r'
  at 'leave? ' '\r'
  at 'walk>' 'w user 0x0804a123\r'
  await 'page fault at 0x0804a123, page table level: write denied (W is clear)'

  at 'walk>' 'edit\r'
  at 'change? ' '/0x04a/s/P-U/PWU/\r'
  at 'leave? ' '\r'
  at 'walk>' "$up\r"
  await 'physical address 0xabcde123'

  # Ctrl-C ends just the editor. The table is unchanged, and what was saved is kept.
  at 'walk>' 'edit\r'
  at 'change? ' 's/0xabcde/0x77777/\r'
  at 'leave? ' '\003'
  await 'so the table is unchanged; what you saved is in'
  at 'walk>' "$up\r"
  await 'physical address 0xabcde123'

  at 'walk>' '\004'
  touch finished
}

# Here Ctrl-C is a signal. It drops the line, even a part that Ctrl-D has passed on.
type_dumb_session() {
  at 'change? ' 's/0x12342/0xabcde/\r'
  at 'leave? ' '\r'
  at 'walk>' 'w \004user'
  at 'user' '\003'
  at 'walk>' '0x0804a123\r'
  await 'kernel read of 0x0804a123'
  await 'physical address 0xabcde123'

  at 'walk>' '\004'
  touch finished
}

# Even root can't write in a folder that's gone.
type_session_without_folder() {
  at 'change? ' '/0x04a/s/P-U/PWU/\r'
  at 'leave? ' '\r'
  await 'walk>'
  rm -r drafts
  printf 'quit\r'
  await "couldn't keep your table: "
  await 'no such file or folder'
  touch finished
}

# Takes the function that types, and the exit code if it isn't 0.
on_terminal() {
  : > out
  code=0
  "$1" | timeout 50 script -qec 'exec "$PROGRAM"' /dev/null > out || code=$?
  rm finished
  test "$code" = "${2:-0}"
}

kept_file() { sed -n 's/.*Your table is in \(.*\)\. Give that as FILE to go on with it\..*/\1/p' out | uniq; }

on_terminal type_session
grep -q '0x04a  PWU  0x77777' drafts/*
grep -q '0x04a  PWU  0xabcde' "$(kept_file)"

export TERM=dumb
on_terminal type_dumb_session
cmp saved "$(kept_file)"
test "$(stat -c %a "$(kept_file)")" = 600

on_terminal type_session_without_folder 1
tr -d '\r' < out | sed '1,/Here is its text:$/d' | cmp - saved
