# Reviews

## 2027-01-07, of b130dca
**No bug found.** Everything was tried from a separate program that adds the package.

- **Answers.** About 300,000 random edits, checked after every 30 against a new plain scan with its own UTF-8 decoder: the text, positions, jumps, lines, steps and every question about anchors. The texts were up to 20 MB, with broken UTF-8, CRs, long runs that have no width, edits at pages' edges, and tab widths from 1 to 65,535. A short run passed without AVX-512 too.
- **Sizes.** One line of 5 GB at the widest tab, six indexes edited in tasks at once, and the least and greatest Int as an offset. README.md's samples, the demo and slow/importer.sh give the right answers.
- **Speed.** Nine texts of 300 MB, such as random bytes, all tabs, all NULs, stray continuation bytes, emoji and Arabic. In each, a jump, a step or a small edit averaged under 10 µs. With a million anchors piled at one offset, a keystroke there took about 0.5 µs, and a million handles made quick keys for a `Map`.
- **Memory.** It stayed level while a log was appended to and trimmed 16 million times.

### For the owner to decide
These are gaps that README.md or NOTES.md already names. Each was seen, and could hurt a user.

1. **A handle from another index, or from before an undo, can remove the wrong anchor without warning.**
   - Index "one two three", keep a copy, and place `hit` at 4. Undo by going back to the copy, and place `bookmark` at 8. Now `hit == bookmark`, `anchor_offset(hit)` is 8, and `remove_anchor(hit)` returns true and removes the bookmark.
   - With two files open, the first anchor placed in each has the same handle, so either one removes the other.
   - This isn't a rare clash: it comes with the first anchor placed. Should such a handle name nothing?
2. **Indenting every line doubles the memory.** A log of 100 MB took 109 MB, and 215 MB after a tab was inserted at the start of each line. Four million more edits took it only to 217 MB. Is that acceptable for a replace-all in a huge file?
3. **Memory that's freed a little at a time is kept.** A log of 100 MB that was trimmed a line at a time to 500 bytes still took 111 MB. NOTES.md says that you've settled this one.
4. **A tab width outside 1 to 65,535 panics.** With a 0 or 65,536 that's read at run time, as from a settings file, `TextIndex(text, tab_width: n)` stops the caller. README.md gives the range. Should it fail instead, as a bad offset does?

## 2027-01-07, of cb44007
**One bug, in memory. No wrong answer was found.** This review looked where the last one didn't, again from a separate program that adds the package.

### Bug: a text of 4 MB needs 69 MB, and runs out of memory where it would easily fit
**Input.** `line` is the 50 bytes `"2027-01-06T09:00:00Z\tINFO\tworker-7\trequest served\n"`.

```stet
text = line.repeat(80_000)  // 4 MB
tasks.isolated(limits: tasks.Limits { memory: 64 << 20 }, () => TextIndex(text).line_count())
```

**The right answer** is 80,001. README.md says that a new index takes about 8% more memory than its text, which is 4.3 MB here. It allows that a call may run out of memory, but this one has 16 times the size of its text. A text of 3.9 MB is indexed even under a limit of 8 MB.

**What it did.** It was stopped: `task stopped: Memory (its limit is 65536 KB, and it's using 3266 KB and asked for 65392 KB more)`. This begins just above 3,928,320 bytes, and shows in these ways too:

| Where | With texts of 3.9 MB | With texts of 4 MB |
|-|-|-|
| In `tasks.isolated` with no limit set, on a machine with 24 GB | 400 open | Opening 400, which is 1.6 GB of text, runs out of memory |
| Kept in a shared value by tasks, with `STET_MEMORY=1G` | 100 open | The 14th runs out of memory, at 56 MB of text |
| In a plain `main` built for wasm32-wasip1 | 200 open | The 61st ends the program: "The program ran out of memory." |

One keystroke can do it. Under a limit of 32 MB, index `line.repeat(78_566)` and type "x" at 1000, 1001 and so on. The 65th key stops the task, and the index and its edits go with it.

A native `main` isn't stopped, and its resident memory looks right: 200 texts of 4 MB took 886 MB, but 14.7 GB of address space. So measuring resident memory won't show this.

### What else was tried
- **Every character.** Each Unicode character but tab and LF was put between two letters, and a step each way agreed with its width. The widths of those in Unicode 14 match Python's tables, but for the soft hyphen and the Hangul jamo, as `unicode.char_width` says, and 189 rare ones such as the trigrams. Those come from Stet's library.
- **Other builds.** 36,000 random edits, with anchors and undo by copy, gave the same answers in a plain build, with `--dev`, `--min` and `--no-avx512`, in JavaScript and in Wasm. The last text and each copy that was kept matched a plain list. `stet release` passes in a scratch clone.
- **Threads.** Indexing and pasting 20 MB kept the text right inside a parallel loop, and so did pasting it in a canceled task.
- **Memory and pauses.** Up to 100,000 small indexes at once, 20 rounds of loading and emptying 300 MB, and placing and removing an anchor at a slab's edge. Going back to a copy of 300 MB made no keystroke take over 1 ms.

### For the owner to decide
The last review's four questions are still open. These two are new.

1. **Deleting just over half of a text nearly doubles its memory for a moment.** Cutting 300 MB down to 140 MB took it from 318 MB to 605 MB, and then to 170 MB. In a task that's limited to 450 MB, that deletion ran out of memory, while cutting it down to 160 MB worked. README.md says only that a call may run out of memory. Should a deletion need that much?
2. **Each copy for undo costs as much as the whole index.** At 300 MB, one took about 100 ms and 315 MB, even when just one letter had changed. README.md speaks of undoing by a copy, and doesn't give that cost. Should it?
