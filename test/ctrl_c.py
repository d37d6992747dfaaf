#!/usr/bin/env python3
# Presses Ctrl-C while the built program, $PROGRAM, is answering lines that were typed ahead.
import sys, time

sys.dont_write_bytecode = True
from on_terminal import CTRL_C, UP, Run


def start(lines):
    run = Run("xterm")
    run.expect("walk>")
    run.type("0x08048001\r")
    run.expect("physical address 0x12340001")
    run.type(lines)
    return run


def expect_going_on(run):
    """The run still has its table and its oldest line of history, and ends well."""
    run.type("w user 0x0804a123\r")
    run.expect("physical address 0x12342123")
    run.type(UP * 5 + "\r")
    run.expect("physical address 0x12340001")
    run.type("quit\r")
    assert run.exit_code() == 0
    run.expect_kept()


# Nothing reads these terminals' output, for longer than a signal's period of grace.
stalled = [start("0x08049120\r" * 100), start("0x1000\r" * 500), start("w 0x0\r" * 300)]
time.sleep(1)
for run in stalled:
    run.type(CTRL_C)
time.sleep(8)
for run in stalled:
    run.read(1)
    expect_going_on(run)

# Here the output is read all along.
for answered in range(0, 480, 8):
    run = start("0x1000\r" * 500)
    for _ in range(answered):
        run.expect("page fault")
    run.type(CTRL_C)
    expect_going_on(run)
