#!/usr/bin/env python3
# Edits a table on a real terminal, while the built program, $PROGRAM, has its streams redirected.
import os, subprocess, sys

sys.dont_write_bytecode = True
from on_terminal import Run

# The editor asks for a page frame, and puts it in place of the one at 0x0804a000.
with open("editor", "w") as editor:
    editor.write("""
set -e
echo 'new frame?'
read -r frame
sed "s/0x12342/$frame/" "$1" > new
cat new > "$1"
""")

ACCESS = "r user 0x0804a123"


def shown_by(command, keys, exit_code=0):
    run = Run("xterm", command, editor="sh editor")
    run.type(keys)
    assert run.exit_code() == exit_code
    return run.shown


def piped(line):
    return subprocess.check_output(os.environ["PROGRAM"], input=f"{line}\n", text=True)


# There are more addresses than the program reads ahead, and the editor must get none of them.
with open("typed", "w") as typed:
    typed.write("edit\n" + f"{ACCESS}\n" * 5000)
for command in 'cat typed | "$PROGRAM"', '"$PROGRAM" < typed':
    assert shown_by(command, "0xabcde\r").count("\nphysical address 0xabcde123") == 5000

# The editor shows on the terminal, and the file gets just what the program prints.
assert "new frame?" in shown_by('"$PROGRAM" > log', f"0xabcde\r{ACCESS}\rquit\r")
assert open("log", newline="").read() == (
    "Loaded 4 directory entries and 4 page tables.\n"
    + piped("help")
    + piped(ACCESS).replace("0x12342", "0xabcde")
)

# Input that can't be read is still named.
assert "\"standard input\": it's a folder" in shown_by('"$PROGRAM" < .', "", exit_code=2)
