#!/usr/bin/env python3
# Does the main job with the built program, $PROGRAM, on a real terminal: edit, change a bit, Up and
# Enter. This shows what a simulated one can't, that the editor and the prompt share the keyboard.
import os, re, shutil, sys

sys.dont_write_bytecode = True
from on_terminal import CTRL_C, CTRL_D, UP, Run

# The editor asks for a sed command, and saves the result under a new inode, as many editors do.
# Then it waits for Enter, or for Ctrl-C to make it fail.
with open("editor", "w") as editor:
    editor.write("""
set -e
stty -a | grep -q ' icanon'
printf 'change? '
read -r change
sed "$change" "$1" > "$1.new"
cp "$1.new" saved
mv "$1.new" "$1"
printf 'leave? '
read -r _
""")


def change(run, command, leave_by="\r"):
    run.answer("change? ", f"{command}\r")
    run.answer("leave? ", leave_by)


def start(term, command):
    run = Run(term, editor="sh editor")
    change(run, command)
    return run


run = start("xterm", "s/0x12342/0xabcde/")
run.answer("walk>", "w user 0x0804a123\r")
run.expect("page fault at 0x0804a123, page table level: write denied (W is clear)")

run.answer("walk>", "edit\r")
change(run, "/0x04a/s/P-U/PWU/")
run.answer("walk>", UP + "\r")
run.expect("physical address 0xabcde123")
table = open("saved").read()
assert "0x04a  PWU  0xabcde" in table

# Ctrl-C ends just the editor. The table is unchanged, and what was saved is left in a draft.
run.answer("walk>", "edit\r")
change(run, "s/0xabcde/0x77777/", leave_by=CTRL_C)
run.expect("so the table is unchanged; what you saved is in")
run.answer("walk>", UP + "\r")
run.expect("physical address 0xabcde123")

run.answer("walk>", CTRL_D)
assert run.exit_code() == 0
[draft] = re.findall("what you saved is in (.*)\r", run.shown)
assert "0x04a  PWU  0x77777" in open(draft).read()
os.remove(draft)
run.expect_kept(table)

# Here Ctrl-C is a signal. It drops the line, even a part that Ctrl-D has passed on.
run = start("dumb", "s/0x12342/0xabcde/")
run.answer("walk>", f"w {CTRL_D}user")
run.answer("user", CTRL_C)
run.answer("walk>", "0x0804a123\r")
run.expect("kernel read of 0x0804a123")
run.expect("physical address 0xabcde123")
run.answer("walk>", CTRL_D)
assert run.exit_code() == 0
run.expect_kept()

# Even root can't write in a folder that's gone.
run = start("dumb", "/0x04a/s/P-U/PWU/")
run.expect("walk>")
shutil.rmtree(run.folder)
run.type("quit\r")
run.expect("couldn't keep your table: ")
run.expect("no such file or folder")
assert run.exit_code() == 1
assert run.shown.replace("\r", "").split("Here is its text:\n")[1] == open("saved").read()
