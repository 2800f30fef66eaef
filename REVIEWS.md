# Reviews

## 2027-01-07, of b130dca
**No bug found.** Everything was tried from a separate program that adds the package.

- **Answers.** About 300,000 random edits, checked after every 30 against a new plain scan with its own UTF-8 decoder: the text, positions, jumps, lines, steps and every question about anchors. The texts were up to 20 MB, with broken UTF-8, CRs, long runs that have no width, edits at pages' edges, and tab widths from 1 to 65,535. A short run passed without AVX-512 too.
- **Sizes.** One line of 5 GB at the widest tab, six indexes edited in tasks at once, and the least and greatest Int as an offset. README.md's samples, the demo and slow/importer.sh give the right answers.
- **Speed.** Nine texts of 300 MB, such as random bytes, all tabs, all NULs, stray continuation bytes, emoji and Arabic. In each, a jump, a step or a small edit averaged under 10 µs. With a million anchors piled at one offset, a keystroke there took about 0.5 µs, and a million handles made quick keys for a `Map`.
- **Memory.** It stayed level while a log was appended to and trimmed 16 million times.

### For the owner to decide
These are gaps that README.md or NOTES.md already names. Each was seen, and could hurt a user.

1. **A handle from another index, or from before an undo, can remove the wrong anchor without warning.**
   - Index "one two three", keep a copy, and place `hit` at 4. Undo by going back to the copy, and place `bookmark` at 8. Now `hit == bookmark`, `anchor_offset(hit)` is 8, and `remove_anchor(hit)` returns true and removes the bookmark.
   - With two files open, the first anchor placed in each has the same handle, so either one removes the other.
   - This isn't a rare clash: it comes with the first anchor placed. Should such a handle name nothing?
2. **Indenting every line doubles the memory.** A log of 100 MB took 109 MB, and 215 MB after a tab was inserted at the start of each line. Four million more edits took it only to 217 MB. Is that acceptable for a replace-all in a huge file?
3. **Memory that's freed a little at a time is kept.** A log of 100 MB that was trimmed a line at a time to 500 bytes still took 111 MB. NOTES.md says that you've settled this one.
4. **A tab width outside 1 to 65,535 panics.** With a 0 or 65,536 that's read at run time, as from a settings file, `TextIndex(text, tab_width: n)` stops the caller. README.md gives the range. Should it fail instead, as a bad offset does?
