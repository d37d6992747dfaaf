# Reviews

The Ctrl-C bug below has since been fixed, and so have items 3, 4, 7 and 9, item 1 at a terminal, and the row's address in item 2.

## 2027-01-07, after sizes were added (2e1fcee)

**No bug found.** All of this was tried on the built program:
- **Answers.** 300,000 accesses on 600 random tables and dumps, against a separate model that walks each byte. They had every size, 4 MB pages, directories that map themselves, unknown words and the top of memory, and 32,261 ran into a second page. Every outcome and exit code agreed.
- **Text.** Pastes that were cut, wrapped, run together or given twice, QEMU's prompt and errors among the rows, 64-bit words, CR LF, a byte-order mark, UTF-16, odd sizes, and the program's output piped into itself.
- **Terminals,** full and dumb. vim and ed, editors that fail, are interrupted or save late, Ctrl-C, Ctrl-D, Ctrl-Z, background jobs, redirected streams, an odd TMPDIR, and 4,096 lines typed ahead or pasted.
- **The largest input.** A million accesses take under 5 s on a full dump, on a row of four million words, or on a million frames.

### For the owner to decide
These aren't counted as bugs, since README.md or NOTES.md allows each. I saw each happen, and each could hurt a user.
1. **Saved edits can be lost without a word.** No table is kept if the terminal closes or SIGTERM arrives at the plain prompt (TERM=dumb, or `> log 2>&1`), or at Ctrl-\ there. The full prompt survives all three, or keeps the table. Nothing is kept under `tmp/main | head -3` either, or after a piped `edit`, even one made by hand in vim. Should the table be kept as soon as it's saved?
2. **Only a row's words are checked for being cut short.** A text that ends in `0x049 PWU 0x123`, cut from `0x12341`, gives physical address 0x00123120 for `0x08049120`. A row whose address is cut from `0000000000101120:` to `1120:` is put at 0x1120, and gives physical addresses to any walk that reads there. The ticket keeps these numbers as they were.
3. **A heading fills in memory that was never pasted.** With `cr3 0x100000`, `0x100080: 0x00101067`, `table 0x00101` and `0x049 PWU 0x12341`, the access `0x0804a123` shows `not present (0x00000000 at 0x00101128)` and faults. That looks just like a word from the guest. Should the line say that no entry was written?
4. **A fault in an access's second page isn't at CR2's address.** With the sample, `w user size=4 0x08049ffe` says `page fault at 0x08049ffe`, in a page that's writable. An x86 reports 0x0804a000. This is the first open question in NOTES.md.
5. **With no terminal, an editor can take lines from a named pipe.** A second writer's `w user 0x0804a123`, sent during an edit, went to the editor. It got no answer, and the run exited with 0.
6. **A comment that isn't UTF-8 is changed.** `# café`, saved in Latin-1, is kept with U+FFFD for its last letter, and with no warning.

## 2027-01-07, a second look at the same code (c796227)

**One bug found.** This review looked where the first didn't, all on the built program:
- **Timing.** Ctrl-C and Ctrl-\ while pasted lines are answered, while a full dump is loaded or kept, and on a slow or stalled terminal.
- **The prompt.** History around `edit`, `help`, repeats and searches, control characters in a paste, 20,000 lines pasted and recalled, and tiny windows.
- **The editor.** One that removes, empties or replaces its file, or leaves the terminal raw, and signals or a hangup while it's open.
- **Streams and files.** Full and closed outputs, a socket as input, `tee`, and a FILE that's a link, a slow pipe, the terminal or removed during the run. Also odd line ends, and more damaged rows.

### Bug: one Ctrl-C can end the run, and can lose the saved table
**Input.** At the full prompt (TERM=xterm), save an edit, send many addresses as plain keys, as tmux's `paste-buffer` does, and press Ctrl-C once while they're being answered.

**Right answer.** The prompt comes back, and `quit` then keeps the table. NOTES.md says that Ctrl-C "doesn't end a run whose input is a terminal", and that such a run "keeps its table as it ends, even with an error at the prompt". README.md excuses a closed terminal or a killed run, but here the terminal stays open and nobody sends anything but Ctrl-C. The plain prompt (TERM=dumb) survived every try.

**What it did.**
- **The edit is lost without a word** if the terminal isn't taking output at the Ctrl-C, and stays that way for some seconds, as over a stalled connection. The run dies of SIGINT, with no file, no text and no message. That happened 8 times in 8 with the script below. It depends on where the output stalls: 500 lines of `0x1000` did the same, and 200 of `w user 0x0804a123` didn't. A flood of Ctrl-C, 0.3 ms apart, also lost the table with no stall, 2 times in 24.
- **Otherwise the run ends** with `pagewalk: the question was interrupted` and status 130, though the table is kept. That happened 8 times in 60 with 500 lines of `0x1000`, 2 in 30 in tmux, 3 in 24 on a terminal read at 115,200 baud, and 3 in 40 just after Enter on a bracketed paste.

Run this from the project's top. It should print `still running`, and prints `ended by signal 2, kept: []`. With `sleep(1)` for `sleep(8)`, the run still ends, but a file is kept.

```python
import os, pty, select, tempfile, time
folder = tempfile.mkdtemp()
pid, terminal = pty.fork()
if pid == 0:
    os.environ.update(TERM="xterm", TMPDIR=folder, VISUAL="sed -i /0x04a/s/P-U/PWU/")
    os.execv("tmp/main", ["tmp/main"])

def show():
    try:
        while select.select([terminal], [], [], 1)[0] and os.read(terminal, 65536): pass
    except OSError: time.sleep(1)

show()
os.write(terminal, b"0x08049120\r" * 100)
time.sleep(1)
os.write(terminal, b"\x03")
time.sleep(8)  # Nothing reads the terminal's output.
show()
ended, status = os.waitpid(pid, os.WNOHANG)
print(f"ended by signal {os.WTERMSIG(status)}, kept: {os.listdir(folder)}" if ended else "still running")
```

### For the owner to decide
These follow the six above, and aren't counted as bugs.

7. **The full prompt doesn't always survive Ctrl-\ either,** though item 1 says so. Pressed while 500 pasted lines were answered, it ended 6 runs in 30, and 3 of those kept no table. Keeping the table as soon as it's saved, as item 1 asks, would cover this.
8. **Lines that follow `edit` at a terminal go to the editor,** unless they came in a bracketed paste. With ed, `edit` and `w user 0x0804a123` sent together gave no answer, and ed wrote a file whose name began `user 0x0804a123`. Rule 10 covers only piped lines.
9. **Under `tmp/main 2>&1 | tee log`, Ctrl-C ends the run,** since it ends `tee`. The table is kept, but its name is never shown.
