# Notes

## Open questions
- **Does a kernel write to a read-only page fault?** The spec makes no exception for the kernel, so it faults, as on an x86 with CR0.WP set.
- **Which cause is reported when one entry denies both the write and the user?** Both, since setting just one of the bits wouldn't cure the fault. When the two levels deny different things, only the directory's cause is reported.
- **What if a present directory entry names a frame that has no table written for it?** It's read as a table with no present entries, and the walk says that the table is missing.
- **Should edits outlast the run?** The spec names no file to keep them in, so they don't. A FILE to start from is only read. `quit`, Ctrl-D and a closed terminal drop the edits without asking.
- **Should a piped `edit` be refused when there's no terminal, as under cron or in a background job?** It's allowed, so that a script can stand in for the editor. But the editor then shares standard input. One that reads it, such as ed or vi, takes the lines after `edit` as its own commands, and they may go unanswered with no warning.
- **Should an editor that returns at once get a warning?** One with its own window, such as `code` without `--wait`, looks just like an editor that was left with no change. The old table is reported as loaded, and what's saved later is never read.

## Rules that must always hold
1. A successful walk gives me the page frame shifted left 12 bits plus my offset, from the entries that bits 31 to 22 and 21 to 12 select.
2. My access succeeds exactly when both levels are present and both allow it.
3. If an entry isn't present, the fault names the first such level, and never blames a permission.
4. A write or user fault names the first level that denies my access, and the bit that does.
5. I'm shown the entries that the walk read, and no others, and a fault gives the address that I typed.
6. A walk uses the table just as I last saved it. A mistake in it, or in an address, is pointed out and never guessed at.
7. A mistake in my table, or an editor that fails, doesn't cost me what I wrote.

## Other rules
- The editor opens at the start only if standard input is a terminal and no FILE is given. With no editor set, the run goes on with the table that it has.
- A table's first mistake is reported with its line. A repeated directory, table or index is a mistake. So is a carriage return between two parts of a line, since editors differ on whether it ends the line.
- After an edit with a mistake, addresses are refused until it's fixed, and `edit` reopens the text as it was saved.
- Bytes that aren't UTF-8, from the editor or a FILE, are read as U+FFFD. That's a mistake outside a comment. In a comment, it's what the next `edit` shows.
- If the editor fails, the table is unchanged. Anything that it had saved stays in a temporary file, whose name is printed.
- The editor uses the terminal even if addresses are piped in or answers are sent elsewhere. Piped addresses after `edit` are answered when it ends.
- Case doesn't matter, and an access's words may come in any order. `read`, `write`, `supervisor`, `?` and `exit` are accepted too.
- History lasts for one run. It keeps mistyped lines, so that they can be corrected, but not `edit` or `help`. A paste of several lines is kept whole, as one entry. A dumb terminal has no history.
- Ctrl-C drops the line that's being typed, and doesn't end a run whose input is a terminal.
- A fault is an answer, and exits with 0. Without a terminal, the exit code is 1 if a line was refused or an edit went wrong. It's 2 for a bad command line, input that can't be read or a FILE with a mistake.
