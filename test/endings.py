#!/usr/bin/env python3
# Saves an edit in the built program, $PROGRAM, and then ends the run in ways that it can't refuse.
import os, shutil, signal, sys

sys.dont_write_bytecode = True
from on_terminal import CTRL_C, Run


def start(term, *command):
    run = Run(term, *command)
    run.expect("walk>")
    return run


for term in "dumb", "xterm":
    run = start(term)
    run.close()
    run.expect_kept()
    assert "Loaded 4 directory entries and 4 page tables.\r\n" in run.shown

    for number in signal.SIGTERM, signal.SIGKILL:
        run = start(term)
        os.kill(run.pid, number)
        run.exit_code()
        run.expect_kept()

    # The full prompt takes Ctrl-\ for a key, except while it's answering.
    run = start(term)
    run.type("0x1000\r" * 100)
    run.expect("page fault")
    run.type("\x1c")
    run.read(0.2)
    run.close()
    run.expect_kept()

    for reader in "head -3", "true":
        run = Run(term, f'"$PROGRAM" | {reader}')
        run.expect("Your table is in")
        run.expect("\n")
        run.close()
        run.expect_kept()

    run = start(term, '"$PROGRAM" 2>&1 | tee log')
    run.type(CTRL_C)
    run.close()
    run.expect_kept()

# What's put at the kept file's name is left alone, even a link to that file or a copy of it.
for put in os.symlink, shutil.copy2:
    run = start("dumb")
    [name] = os.listdir(run.folder)
    path = f"{run.folder}/{name}"
    os.rename(path, "moved")
    put(os.path.abspath("moved"), path)
    inode = os.lstat(path).st_ino
    run.type("quit\r")
    assert run.exit_code() == 0
    assert os.lstat(path).st_ino == inode
    os.remove(path)
    run.expect_kept()
