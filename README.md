# textpos

A Stet package for text editors. It holds a text of any size, converts among byte offsets, lines and screen columns, and keeps those answers current through edits. On 300 MB, a jump takes about half a microsecond and a keystroke half that, even if it's all one line.

Add it to your program with `stet add PATH/TO/THIS/FOLDER local/textpos`.

```stet
import local/textpos { Position, TextIndex }

fn main() {
  var index = TextIndex("id\tname\n7\t日本語\n", tab_width: 4)
  index.insert(8, "1234")

  position = index.position_of(17) else panic("17 is in the text")
  Console.print("line {position.line}, column {position.column}")  // line 1, column 10

  offset = index.offset_of(Position { line: 1, column: 6 }) else panic("there's a line 1")
  Console.print("offset {offset}")  // offset 13, where the tab that covers column 6 starts
}
```

For a longer example, run `stet build demo/main.stet -o tmp/demo && tmp/demo`.

| Call | What it does |
|-|-|
| `TextIndex(text, tab_width = 8)` | Indexes a copy of any bytes. The tab width is from 1 to 65,535. |
| `position_of(offset)` | Returns the line and column of an offset. |
| `offset_of(position)` | Returns the offset of the character that covers a line and column. |
| `line_start(line)`, `line_end(line)` | Return where a line starts, and where its LF or CR LF does. |
| `size()`, `line_count()` | Count the bytes and the lines. |
| `slice(start, end)` | Copies part of the text. |
| `insert(offset, bytes)`, `delete(start, end)`, `replace(start, end, bytes)` | Edit the text. |

A question about something outside the text returns none, and an edit outside it fails with `BadRange`.

## How it counts
- Offsets, lines and columns start at 0, and a range leaves out its `end`.
- A line ends at LF or CR LF. There's always one more line than there are LFs.
- A tab reaches to the next tab stop. Any other character is as wide as `unicode.char_width` says: 2 for East Asian wide characters and most emoji, 0 for accents and other marks that take no space, for control characters and for most format characters, and otherwise 1. So a mark that does take space, such as Hindi's ा, is 1 wide, and a jump can land just before it. Each is measured alone, so an emoji that's joined from several is as wide as all its parts.
- A byte that isn't part of valid UTF-8 is kept, and is 1 wide.
- A column inside a tab or a wide character gives that character's start, and one past the end of a line gives that line's end. An offset inside a character has that character's position.
- An edit may start or end at any byte. So to load a file without holding it twice, start with `TextIndex("")` and insert each piece that you read at `size()`.

## How it works
- **Summaries** (summary.stet). A stretch of text is summed up by its size, its count of newlines, and what it does to a column. That last takes only two numbers however many tabs there are: the width before the first tab, and the width from that tab's stop onward.
- **The tree** (tree.stet, ruler.stet). The text is in pages of about 4 KB, under a B-tree with up to 63 children to a branch. Each branch keeps its children's summaries as running totals, which are searched with vector instructions. Each page does the same for its chunks of about 256 bytes (page.stet), so a jump reads one chunk. The pages are kept in slabs of up to 64 MB (pool.stet), so that a growing text is never moved whole.
- **Reading a chunk** (chunk.stet, widths.stet). Newlines, tabs and widths are found 64 bytes at a time. A character's width is guessed from its first byte, and a chunk where any guess is wrong is flagged when it's indexed, and then decoded whenever it's read.
- **Edits** (editing.stet). An edit refreshes the chunks that it touches and the summaries above them. One that carries on from the last only measures the bytes that it adds or removes (caret.stet). One that doesn't fit its page adds or drops pages (reshaping.stet), and if it makes four or more, they're made on all cores. That links Stet's threads into your program, which adds about 1 MB to it.

`stet build bench/sitting.stet -o tmp/sitting && tmp/sitting` times an editor's long sitting with 300 MB of text. These are milliseconds on four cores of a shared Xeon with AVX-512, where runs differ by a fifth or more.

| | A log | One line of fields | Russian and Chinese |
|-|-:|-:|-:|
| Index it whole | 80 | 80 | 70 |
| Index it in pieces of 64 KB | 200 | 160 | 180 |
| A million keystrokes, each with the cursor's position | 190 | 220 | 240 |
| 10,000 cuts and pastes of up to 64 KB | 150 | 150 | 140 |
| A million offsets to positions | 410 | 420 | 370 |
| A million positions to offsets | 480 | 480 | 510 |
| 20,000 screens of up to 50 lines | 370 | 20 | 540 |
| A million short lines appended | 110 | 140 | 120 |

The table is from before the pages were put in slabs. Timed in turns with that build, indexing whole takes up to a quarter longer, and a jump up to a tenth longer.

On one core, indexing takes about 220 ms either way, and the rest is the same. Text with many combining marks, such as Hindi or Thai, has to be decoded, and a jump in it takes up to about 1 µs.

A new index takes about 8% more memory than its text, and at least 8 KB. Each paste or cut that crosses a page leaves about half a page empty, and that sitting adds about another 8%. Typing over 64 bytes into a full page splits it, so edits in every page can double the memory.

## What's proved, and what's tested
The claims are on the calls in textpos.stet. They compare each with the plain scan in scan.stet, which goes a byte at a time from the start of the text and knows nothing of chunks or pages. Those two files are all that you need to read, and proofs/ has the lemmas.

Proved, for any bytes, any tab width and any edits that came before:
- **Answers.** `size`, `line_count`, `position_of`, `offset_of`, `line_start`, `line_end` and `slice` give exactly what the plain scan does, and give none only for what's outside the text. So where the chunks split never changes an answer.
- **Edits.** A new index holds the text that it was given. An accepted edit replaces the bytes that it names and no others. An edit is refused exactly when its offsets aren't a range of the text, and then it changes nothing.
- **Jumps.** `offset_of` never gives an offset on another line, inside a character, or between a CR and its LF. It opens at most two pages, `line_end` opens at most three, and `position_of` and `line_start` open at most one.
- **Growth.** No list of pages is over 64 MB, so making room for a page never has more than one such slab to move. That claim is in pool.stet.
- **No panics.** Every call ends, and no index is out of range and no sum overflows. So the 16-bit and 32-bit totals are wide enough at every tab width, and a page always has room for its edit.

Where the proofs stop:
- Indexing or editing may still run out of memory, or panic in `too_many_pages`, which is meant for a text that needs over 2^32 pages (about 16 TB). The one function that calls it is proved to do so only when the pool has no free page and would pass that many. An edit also recurses for each level of the tree, and isn't proved to fit on the stack. That ordinary use meets none of these is only tested.
- The code and the plain scan both take `unicode.char_width` and UTF-8 decoding from Stet's library. The proofs assume that library's claims, that work on several cores gives a plain loop's result, and that the helpers which the claims call return.
- The tables of characters whose widths are guessed aren't proved to be made correctly. The build tries every character that they let through, and stops if one is wrong.
- The compiler still keeps its run-time checks, and `stet add` tells a caller of about 270 guards that could panic, 13 calls of `panic` and 4 loops that may not end. It counts without the claims, which rule out all but what's listed here.
- The first `stet prove` of a program that uses the package proves much of the package again, which takes about a minute. `stet build` doesn't. slow/importer.sh tries that, and the gate doesn't run it.

Only tested:
- **What a keystroke or a jump touches.** Each is made on a tree whose other pages and branches are cut off, and a keystroke has to leave all of those as they were (tree.tests). One that splits or merges a branch may also touch the pages at either end of it.
- **That the tree stays shallow and its pages full enough,** that freed pages are used again or given back, and that typing keeps its caret.
- **Speed, and answers at full size.** test/full-size.sh takes four texts of 300 MB. In each it checks the cursor through about 500 runs of typing and backspacing, makes 10,000 edits, and then checks the whole text and 100,000 jumps each way. It fails if keystrokes or jumps average over 20 µs. test/growth.sh grows a log to 600 MB, and fails if any one edit takes over 50 ms. test/sitting.sh runs the sitting above, and compares its answers with those that an earlier design gave.
- **That scan.stet means what "How it counts" says.** The tests compare the package with answers that were worked out by hand, and with a second plain scan (tests/plain.stet) that goes a character at a time. They use broken UTF-8, random edits and long runs of typing, on tiny chunks and on real ones.
