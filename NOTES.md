# Notes

## Rules that must always hold
1. A successful walk gives me the page frame shifted left 12 bits plus my offset, from the entries that bits 31 to 22 and 21 to 12 select. For a 4 MB page, the frame is the directory entry's with its low ten bits clear, and the offset is bits 21 to 0.
2. My access succeeds exactly when both levels are present and both allow it. A 4 MB page has only the directory's level. The answer is "can't tell" instead if the walk needs a word that's unknown, or if a 4 MB entry has any of bits 21 to 13 set.
3. If an entry isn't present, the fault names the first such level, and never blames a permission.
4. A write or user fault names the first level that denies my access, and the bit that does.
5. I'm shown the entries that the walk read, and no others, and a fault gives the address of the first byte that fails. Tried alone as one byte of the same kind of access, that address gives that same fault.
6. A walk uses the table just as I last saved it. A mistake in it, or in an address, is pointed out and never guessed at.
7. A mistake in my table, or an editor that fails, doesn't cost me what I wrote.
8. Leaving a run at a terminal by `quit`, `exit` or Ctrl-D never costs me what I saved in the editor.
9. I'm told whenever an edit that ended well changed nothing.
10. No line that I pipe in, up to the end of the input, ever reaches the editor.
11. No physical address or fault that I'm given depends on memory that I didn't paste.
12. With `cr3`, a table gives the same answers written under headings as dumped in full, except that an entry that isn't listed says that no entry is written.
13. A text without `cr3` gets the same answers as it did before dumps could be pasted.
14. An access without a size gets the same answer as it did before sizes, from any text that's still accepted, apart from those words in rule 12.
15. A word that was cut short is never read as a number, and a good row that loses its front is never put at another address.
16. Rules 1 to 4 hold for each page that my access touches, in order. So it succeeds only if every one of its bytes would, and each byte lands where it would by itself.
17. However a run at a terminal ends, a changed table that I saved before the last prompt is in the file that I was told of, unless I was told that it couldn't be written.
18. No file is replaced or removed but the one that this run keeps its table in.

## Other rules
- A kernel write to a read-only page faults, as on an x86 with CR0.WP set.
- A second size is refused, even if both agree. `size=1` is the same as no size.
- If an access's first page gives a fault or "can't tell", that's the answer, whatever the next page would give.
- An entry that denies both the write and the user reports both. When the two levels deny different things, only the directory's cause is reported.
- Without `cr3`, a frame that has no table written for it has nothing present, and the walk says that the table is missing. With `cr3`, its words are unknown unless rows give them.
- With `cr3`, an entry that isn't present shows only that, its word and where that lies, and whether it was left out under a heading. A walk that needs an unknown word stops there, even if the directory denies the access.
- With `cr3`, the "Loaded" line counts the entries and words that are given, and the frames that have a heading or a word.
- With `cr3`, `table FRAME` for CR3's frame is the same heading as `directory`.
- A row needs a space after its colon. A word that's given twice is a mistake even if both agree.
- Without `cr3`, a row that's written correctly is a mistake whose reason asks for `cr3`, even if that line comes later. If its address is too short, or a word after its 0x isn't eight digits, the reason asks for those digits first.
- The editor opens at the start only if standard input is a terminal and no FILE is given. With no editor set, the run goes on with the table that it has.
- A table's first mistake is reported with its line. A repeated directory, table or index is a mistake. So is a carriage return between two parts of a line, since editors differ on whether it ends the line.
- After an edit with a mistake, addresses are refused until it's fixed, and `edit` reopens the text as it was saved.
- A FILE with a mistake is treated in the same way if the input is a terminal. With other input it ends the run.
- When an editor ends well and leaves the text exactly as it was, "The table is unchanged" takes the place of the "Loaded" line, on standard output. That isn't an error. A mistake in the text is pointed out after it.
- Bytes that aren't UTF-8, from the editor or a FILE, are read as U+FFFD. That's a mistake outside a comment. In a comment, it's what the next `edit` shows, and what a kept table has.
- If the editor fails, the table is unchanged. Anything that it had saved stays in a temporary file, whose name is printed.
- A table is kept, and its file named on standard error, before the edit's "Loaded" line or complaint. The file is named again as the run ends, even with an error at the prompt. An edit that changes nothing neither writes nor names it.
- The kept file has one name for the whole run, even if it's removed and written again. But once someone changes it, or puts anything else at that name, that's left alone and the table gets a new name.
- If an edit can't be kept, the file stays as the edit before left it. If the file can't be removed, the reason is printed and the run goes on.
- The editor uses the terminal even if addresses are piped in or answers are sent elsewhere. Piped addresses after `edit` are answered when it ends. With no terminal, `edit` first waits for the end of the input.
- Case doesn't matter, and an access's words may come in any order. `read`, `write`, `supervisor`, `?` and `exit` are accepted too.
- History lasts for one run. It keeps mistyped lines, so that they can be corrected, but not `edit` or `help`. A paste of several lines is kept whole, as one entry. A dumb terminal has no history.
- Ctrl-C drops the line that's being typed, and doesn't end a run whose input is a terminal, except as README.md says. The table and the history stay. The terminal may drop lines that were typed ahead, and output that it hasn't shown yet.
- A fault is an answer, and exits with 0. If the input is a terminal, the exit code is 1 only when the table can't be kept. With other input, it's 1 if a line was refused, an answer was "can't tell" or an edit went wrong, and 2 for a FILE with a mistake. It's 2 for a bad command line or input that can't be read.
