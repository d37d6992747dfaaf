# Notes

## Open questions
- **Does rule 10 cover a named pipe that's opened again after its input has ended?** The input ends when its last writer closes it, and nothing later is answered. But with no terminal the editor still shares that pipe, so it can read what a new writer sends. std/user can't give it another input.

## Rules that must always hold
1. A successful walk gives me the page frame shifted left 12 bits plus my offset, from the entries that bits 31 to 22 and 21 to 12 select.
2. My access succeeds exactly when both levels are present and both allow it.
3. If an entry isn't present, the fault names the first such level, and never blames a permission.
4. A write or user fault names the first level that denies my access, and the bit that does.
5. I'm shown the entries that the walk read, and no others, and a fault gives the address that I typed.
6. A walk uses the table just as I last saved it. A mistake in it, or in an address, is pointed out and never guessed at.
7. A mistake in my table, or an editor that fails, doesn't cost me what I wrote.
8. Leaving a run at a terminal by `quit`, `exit` or Ctrl-D never costs me what I saved in the editor.
9. I'm told whenever an edit that ended well changed nothing.
10. No line that I pipe in ever reaches the editor.

## Other rules
- A kernel write to a read-only page faults, as on an x86 with CR0.WP set.
- An entry that denies both the write and the user reports both. When the two levels deny different things, only the directory's cause is reported.
- A frame that has no table written for it has nothing present, and the walk says that the table is missing.
- The editor opens at the start only if standard input is a terminal and no FILE is given. With no editor set, the run goes on with the table that it has.
- A table's first mistake is reported with its line. A repeated directory, table or index is a mistake. So is a carriage return between two parts of a line, since editors differ on whether it ends the line.
- After an edit with a mistake, addresses are refused until it's fixed, and `edit` reopens the text as it was saved.
- A FILE with a mistake is treated in the same way if the input is a terminal. With other input it ends the run.
- When an editor ends well and leaves the text exactly as it was, "The table is unchanged" takes the place of the "Loaded" line, on standard output. That isn't an error. A mistake in the text is pointed out after it.
- Bytes that aren't UTF-8, from the editor or a FILE, are read as U+FFFD. That's a mistake outside a comment. In a comment, it's what the next `edit` shows, and what a kept table has.
- If the editor fails, the table is unchanged. Anything that it had saved stays in a temporary file, whose name is printed.
- A run whose input is a terminal keeps its table as it ends, even with an error at the prompt, if the text differs from the one that it began with. The file is new, is in the temporary folder and is private to the user. Its name goes to standard error. If it can't be written, the reason and then the text go there instead.
- The editor uses the terminal even if addresses are piped in or answers are sent elsewhere. Piped addresses after `edit` are answered when it ends. With no terminal, `edit` first waits for the end of the input.
- Case doesn't matter, and an access's words may come in any order. `read`, `write`, `supervisor`, `?` and `exit` are accepted too.
- History lasts for one run. It keeps mistyped lines, so that they can be corrected, but not `edit` or `help`. A paste of several lines is kept whole, as one entry. A dumb terminal has no history.
- Ctrl-C drops the line that's being typed, and doesn't end a run whose input is a terminal.
- A fault is an answer, and exits with 0. If the input is a terminal, the exit code is 1 only when the table can't be kept. With other input, it's 1 if a line was refused or an edit went wrong, and 2 for a FILE with a mistake. It's 2 for a bad command line or input that can't be read.
