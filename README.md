# textpos

A Stet package for text editors. It holds a text of any size, converts among byte offsets, lines and screen columns, and keeps those answers current through edits. On 300 MB, a jump takes about half a microsecond and a keystroke half that, even if it's all one line.

Add it to your program with `stet add PATH/TO/THIS/FOLDER local/textpos`.

```stet
import local/textpos { Position, TextIndex }

fn main() {
  var index = TextIndex("id\tname\n7\t日本語\n", tab_width: 4)
  index.insert(8, "1234")

  position = index.position_of(17) else panic("17 is in the text")
  Console.print("line {position.line}, column {position.column}")  // line 1, column 10

  offset = index.offset_of(Position { line: 1, column: 6 }) else panic("there's a line 1")
  Console.print("offset {offset}")  // offset 13, where the tab that covers column 6 starts
}
```

For a longer example, run `stet build demo/main.stet -o tmp/demo && tmp/demo`.

| Call | What it does |
|-|-|
| `TextIndex(text, tab_width = 8)` | Indexes a copy of any bytes. The tab width is from 1 to 65,535. |
| `position_of(offset)` | Returns the line and column of an offset. |
| `offset_of(position)` | Returns the offset of the character that covers a line and column. |
| `line_start(line)`, `line_end(line)` | Return where a line starts, and where its LF or CR LF does. |
| `size()`, `line_count()` | Count the bytes and the lines. |
| `slice(start, end)` | Copies part of the text. |
| `insert(offset, bytes)`, `delete(start, end)`, `replace(start, end, bytes)` | Edit the text. |

A question about something outside the text returns none, and an edit outside it fails with `BadRange`.

## How it counts
- Offsets, lines and columns start at 0, and a range leaves out its `end`.
- A line ends at LF or CR LF. There's always one more line than there are LFs.
- A tab reaches to the next tab stop. Any other character is as wide as `unicode.char_width` says: 2 for East Asian wide characters and most emoji, 0 for combining marks and control characters, and otherwise 1. Each is measured alone, so an emoji that's joined from several is as wide as all its parts.
- A byte that isn't part of valid UTF-8 is kept, and is 1 wide.
- A column inside a tab or a wide character gives that character's start, and one past the end of a line gives that line's end. An offset inside a character has that character's position.
- An edit may start or end at any byte. So to load a file without holding it twice, start with `TextIndex("")` and insert each piece that you read at `size()`.

## How it works
- **Summaries** (summary.stet). A stretch of text is summed up by its size, its count of newlines, and what it does to a column. That last takes only two numbers however many tabs there are: the width before the first tab, and the width from that tab's stop onward.
- **The tree** (tree.stet, ruler.stet). The text is in pages of about 4 KB, under a B-tree with up to 63 children to a branch. Each branch keeps its children's summaries as running totals, which are searched with vector instructions. Each page does the same for its chunks of about 256 bytes (page.stet), so a jump reads one chunk.
- **Reading a chunk** (chunk.stet, widths.stet). Newlines, tabs and widths are found 64 bytes at a time. A character's width is guessed from its first byte, and a chunk where any guess is wrong is flagged when it's indexed, and then decoded whenever it's read.
- **Edits** (editing.stet). An edit refreshes the chunks that it touches and the summaries above them. One that carries on from the last only measures the bytes that it adds or removes (caret.stet). One that doesn't fit its page adds or drops pages (reshaping.stet), and if it makes four or more, they're made on all cores. That links Stet's threads into your program, which adds about 1 MB to it.

`stet build bench/sitting.stet -o tmp/sitting && tmp/sitting` times an editor's long sitting with 300 MB of text. These are milliseconds on four cores of a shared Xeon with AVX-512, where runs differ by a fifth or more.

| | A log | One line of fields | Russian and Chinese |
|-|-:|-:|-:|
| Index it whole | 80 | 80 | 70 |
| Index it in pieces of 64 KB | 200 | 160 | 180 |
| A million keystrokes, each with the cursor's position | 190 | 220 | 240 |
| 10,000 cuts and pastes of up to 64 KB | 150 | 150 | 140 |
| A million offsets to positions | 410 | 420 | 370 |
| A million positions to offsets | 480 | 480 | 510 |
| 20,000 screens of up to 50 lines | 370 | 20 | 540 |
| A million short lines appended | 110 | 140 | 120 |

On one core, indexing takes about 220 ms either way, and the rest is the same. Text with many combining marks, such as Hindi or Thai, has to be decoded, and a jump in it takes up to about 1 µs.

A new index takes about 8% more memory than its text, and at least 8 KB. Each paste or cut that crosses a page leaves about half a page empty, so by the end of that sitting it's about 16%.

## What's proved, and what's tested
Proved, for calls that return:
- Joining two summaries gives one that moves a cursor exactly as the two would in turn, from any column and at any tab width.
- Taking a character's width off the end of a summary, as a backspace does, gives one that leaves a cursor that much further left.
- The next tab stop after a column is the first multiple of the tab width that's past it.
- An edit is refused exactly when its offsets aren't a range within `size()`, and a refused edit changes nothing.

Only tested, against a plain scan from the start (tests/plain.stet):
- That the vector code reads a chunk correctly, that the running totals agree with the summaries that they're made from, that the tree keeps its text, its balance and its summaries through edits and typing, and so that every answer is the plain scan's wherever the chunks split. The tests use tiny chunks, broken UTF-8 and random edits, and ask for every offset and column. Both sides take character widths from Stet's library, and UTF-8 decoding too, except where widths are guessed. Those guesses are checked for every character up to U+1FFFF.
- That a jump stays on its line, and never lands inside a character or a CR LF.
- Speed and answers at full size. test/full-size.sh makes 10,000 edits to each of four texts of 300 MB, and then checks the whole text and 100,000 jumps each way. test/sitting.sh runs the sitting above, and compares its answers with those that an earlier design gave.

Indexes and sums that the compiler couldn't prove safe are checked at run time.
