# Reviews

## 2027-01-07, after sizes were added (2e1fcee)

**No bug found.** All of this was tried on the built program:
- **Answers.** 300,000 accesses on 600 random tables and dumps, against a separate model that walks each byte. They had every size, 4 MB pages, directories that map themselves, unknown words and the top of memory, and 32,261 ran into a second page. Every outcome and exit code agreed.
- **Text.** Pastes that were cut, wrapped, run together or given twice, QEMU's prompt and errors among the rows, 64-bit words, CR LF, a byte-order mark, UTF-16, odd sizes, and the program's output piped into itself.
- **Terminals,** full and dumb. vim and ed, editors that fail, are interrupted or save late, Ctrl-C, Ctrl-D, Ctrl-Z, background jobs, redirected streams, an odd TMPDIR, and 4,096 lines typed ahead or pasted.
- **The largest input.** A million accesses take under 5 s on a full dump, on a row of four million words, or on a million frames.

### For the owner to decide
These aren't counted as bugs, since README.md or NOTES.md allows each. I saw each happen, and each could hurt a user.
1. **Saved edits can be lost without a word.** No table is kept if the terminal closes or SIGTERM arrives at the plain prompt (TERM=dumb, or `> log 2>&1`), or at Ctrl-\ there. The full prompt survives all three, or keeps the table. Nothing is kept under `tmp/main | head -3` either, or after a piped `edit`, even one made by hand in vim. Should the table be kept as soon as it's saved?
2. **Only a row's words are checked for being cut short.** A text that ends in `0x049 PWU 0x123`, cut from `0x12341`, gives physical address 0x00123120 for `0x08049120`. A row whose address is cut from `0000000000101120:` to `1120:` is put at 0x1120, and gives physical addresses to any walk that reads there. The ticket keeps these numbers as they were.
3. **A heading fills in memory that was never pasted.** With `cr3 0x100000`, `0x100080: 0x00101067`, `table 0x00101` and `0x049 PWU 0x12341`, the access `0x0804a123` shows `not present (0x00000000 at 0x00101128)` and faults. That looks just like a word from the guest. Should the line say that no entry was written?
4. **A fault in an access's second page isn't at CR2's address.** With the sample, `w user size=4 0x08049ffe` says `page fault at 0x08049ffe`, in a page that's writable. An x86 reports 0x0804a000. This is the first open question in NOTES.md.
5. **With no terminal, an editor can take lines from a named pipe.** A second writer's `w user 0x0804a123`, sent during an edit, went to the editor. It got no answer, and the run exited with 0.
6. **A comment that isn't UTF-8 is changed.** `# café`, saved in Latin-1, is kept with U+FFFD for its last letter, and with no warning.
