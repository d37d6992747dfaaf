# Notes

## Rules that must always hold
1. My access succeeds exactly when each page that it touches is present and allows it at both levels, and each byte lands where it would by itself: at its page's frame shifted left 12 bits, plus its offset. Otherwise the first page that fails gives the answer.
   - Bits 31 to 22 and 21 to 12 select a page's two entries. A 4 MB page has only the directory's, its frame is that entry's with the low ten bits clear, and its offset is bits 21 to 0.
   - A fault names the first level that isn't present, and then blames no permission. If both are present, it names the first level that denies my access, and the bits that do.
   - The answer is "can't tell" instead if the walk needs a word that's unknown, or if a 4 MB entry has any of bits 21 to 13 set.
2. I'm shown the entries that the walk read, and no others. A fault gives the address of the first byte that fails, which gives that same fault when I try it alone in the same kind of access.
3. A walk uses the table just as I last saved it. A mistake in it, or in an address, is pointed out and never guessed at. So a word that was cut short is never read as a number, and a good row that loses its front is never put at another address.
4. What I save in the editor isn't lost to a mistake in it, to an editor that fails, or to the end of a run at a terminal. However that run ends, a changed table that I saved before the last prompt is in the file that I was told of, unless I was told that it couldn't be written. Even then, `quit`, `exit` and Ctrl-D leave me the text.
5. I'm told whenever an edit that ended well changed nothing.
6. No line that I pipe in, up to the end of the input, ever reaches the editor.
7. No physical address or fault that I'm given depends on memory that I didn't paste.
8. With `cr3`, a table gives the same answers written under headings as dumped in full, except that an entry that isn't listed says that no entry is written.
9. No file is replaced or removed but the one that this run keeps its table in.

## Other rules

### Answers
- A kernel write to a read-only page faults even without `cr3`.
- Without `cr3`, a frame that has no table written for it has nothing present, and the walk says that the table is missing.
- With `cr3`, an entry that isn't present is shown without its other bits or its frame.
- A walk that needs an unknown word stops there, even if the directory denies the access.

### The table's text
- Case doesn't matter. A row needs a space after its colon.
- A table's first mistake is reported with its line. A repeated directory, table, index or word is a mistake, even if both agree. So is a carriage return between two parts of a line, since editors differ on whether it ends the line.
- Without `cr3`, a row that's written correctly is a mistake whose reason asks for `cr3`, even if that line comes later. If its address is too short, or a word after its 0x isn't eight digits, the reason asks for those digits first. Any other faulty row is taken for a faulty heading or entry.
- Bytes that aren't UTF-8, from the editor or a FILE, are read as U+FFFD. That's a mistake outside a comment. In a comment, it's what the next `edit` shows, and what a kept table has.

### Editing and keeping
- The editor opens at the start only if standard input is a terminal and no FILE is given. With no editor set, the run goes on with the table that it has.
- The editor uses the terminal even if answers are sent elsewhere. Piped addresses after `edit` are answered when it ends.
- If the editor fails, anything that it had saved stays in a temporary file, whose name is printed.
- With `cr3`, the "Loaded" line counts the entries and words that are given, and the frames that have a heading or a word.
- "The table is unchanged" takes the place of the "Loaded" line, on standard output, and isn't an error. A mistake in the text is pointed out after it. Such an edit neither writes the kept file nor names it.
- The kept file is named on standard error, before the edit's "Loaded" line or complaint. It's named again even if the run ends with an error at the prompt.
- The kept file has one name for the whole run, even if it's removed and written again. But once someone changes it, or puts anything else at that name, that's left alone and the table gets a new name.
- If an edit can't be kept, the file stays as the edit before left it. If the file can't be removed, the reason is printed and the run goes on.

### The prompt
- Case doesn't matter, and an access's words may come in any order. `read`, `write`, `supervisor`, `?` and `exit` are accepted too.
- A second size is refused, even if both agree. `size=1` is answered as if no size were given.
- History lasts for one run. It keeps mistyped lines, so that they can be corrected, but not `edit` or `help`. A paste of several lines is kept whole, as one entry. A dumb terminal has no history.
- Ctrl-C drops the line that's being typed, and the terminal may drop output that it hasn't shown yet.

### Exit codes
- A fault is an answer, and exits with 0. If the input is a terminal, the exit code is 1 only when the table can't be kept. With other input, it's 1 if a line was refused, an answer was "can't tell" or an edit went wrong, and 2 for a FILE with a mistake. It's 2 for a bad command line or input that can't be read.
