# textpos

A Stet package for text editors. It holds a text of any size, converts among byte offsets, lines and screen columns, and keeps those answers current through edits. On 300 MB, a jump or a keystroke takes a few microseconds, even if it's all one line.

Add it to your program with `stet add PATH/TO/THIS/FOLDER local/textpos`.

```stet
import local/textpos { Position, TextIndex }

fn main() {
  var index = TextIndex("id\tname\n7\t日本語\n", tab_width: 4)
  index.insert(8, "1234")

  position = index.position_of(17) else panic("17 is in the text")
  Console.print("line {position.line}, column {position.column}")  // line 1, column 10

  offset = index.offset_of(Position { line: 1, column: 6 }) else panic("there's a line 1")
  Console.print("offset {offset}")  // offset 13, where the tab that covers column 6 starts
}
```

For a longer example, run `stet build demo/main.stet -o tmp/demo && tmp/demo`.

| Call | What it does |
|-|-|
| `TextIndex(text, tab_width = 8)` | Indexes a copy of any bytes. The tab width is from 1 to 65,535. |
| `position_of(offset)` | Returns the line and column of an offset. |
| `offset_of(position)` | Returns the offset of the character that covers a line and column. |
| `line_start(line)`, `line_end(line)` | Return where a line starts, and where its LF or CR LF does. |
| `size()`, `line_count()` | Count the bytes and the lines. |
| `slice(start, end)` | Copies part of the text. |
| `insert(offset, bytes)`, `delete(start, end)`, `replace(start, end, bytes)` | Edit the text. |

A question about something outside the text returns none, and an edit outside it fails with `BadRange`.

## How it counts
- Offsets, lines and columns start at 0, and a range leaves out its `end`.
- A line ends at LF or CR LF. There's always one more line than there are LFs.
- A tab reaches to the next tab stop. Any other character is as wide as `unicode.char_width` says: 2 for East Asian wide characters and most emoji, 0 for combining marks and control characters, and otherwise 1. Each is measured alone, so an emoji that's joined from several is as wide as all its parts.
- A byte that isn't part of valid UTF-8 is kept, and is 1 wide.
- A column inside a tab or a wide character gives that character's start, and one past the end of a line gives that line's end. An offset inside a character has that character's position.
- An edit may start or end at any byte. So to load a file without holding it twice, start with `TextIndex("")` and insert each piece that you read at `size()`.

## How it works
The text is in chunks of up to 1 KB, under a B-tree with up to 16 children to a node (tree.stet). Each node keeps its size, its count of newlines, and what it does to a column (summary.stet). That last takes only two numbers however many tabs there are: the width before the first tab, and the width from that tab's stop onward. A jump walks down the tree and reads a chunk, and an edit refreshes the chunks that it touches and the summaries above them. Chunks are searched for newlines and tabs 64 bytes at a time, with vector instructions (scan.stet). A new index takes about a tenth more memory than its text.

`stet build bench/main.stet -o tmp/bench && tmp/bench` gave these times on one core of a Xeon, for 300 MB of text.

| Text | Index it | Edit at a random place | Offset to position | Position to offset |
|-|-:|-:|-:|-:|
| A log | 0.2 s | 3 µs | 1 µs | 1 µs |
| One line, mostly tabs | 1.3 s | 11 µs | 3 µs | 3 µs |
| One line of Chinese | 1.1 s | 10 µs | 3 µs | 3 µs |

## What's proved, and what's tested
Proved, for calls that return:
- Joining two summaries gives one that moves a cursor exactly as the two would in turn, from any column and at any tab width.
- The next tab stop after a column is the first multiple of the tab width that's past it.
- An edit is refused exactly when its offsets aren't a range within `size()`, and a refused edit changes nothing.

Only tested, against a plain scan from the start (tests/plain.stet):
- That the vector code reads a chunk correctly, that the tree keeps its text, its balance and its summaries through edits, and so that every answer is the plain scan's wherever the chunks split. The tests use tiny chunks, broken UTF-8 and random edits, and ask for every offset and column. Both sides take their UTF-8 decoding and character widths from Stet's library.
- That a jump stays on its line, and never lands inside a character or a CR LF.
- Speed and answers at full size. test/full-size.sh makes 10,000 edits to each of four texts of 300 MB, and then checks the whole text and 100,000 jumps each way.

Indexes and sums that the compiler couldn't prove safe are checked at run time.
