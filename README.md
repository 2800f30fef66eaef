# textpos

textpos is a Stet package for text editors. It holds a text of any size, converts among byte offsets, lines and screen columns, and keeps those answers current through edits. On 300 MB, a jump or a keystroke usually takes under a microsecond, even if it's all one line. It also keeps millions of anchors, which are places that follow the text through edits, and it can undo and redo.

## An example
Make a program, and add the package to it. `$TEXTPOS` stands for the path of this folder.

```sh
stet new editor tool empty
cd editor
stet add "$TEXTPOS" local/textpos
```

Put this in src/main.stet. It jumps to a column, places a bookmark there, makes an edit, and then undoes and redoes it.

```stet
import local/textpos { Anchor, Position, TextIndex }

fn show(when: Str, index: TextIndex, bookmark: Anchor) {
  offset = index.anchor_offset(bookmark) else panic("the bookmark is there")
  position = index.position_of(offset) else panic("an anchor is in the text")
  Console.print("{when}: byte {offset} is line {position.line}, column {position.column}")
}

fn main() {
  var index = TextIndex("id\tname\n7\t日本語\n", tab_width: 4)
  cursor = index.offset_of(Position { line: 1, column: 6 }) else panic("there's a line 1")
  bookmark = index.place_anchor(cursor)
  show("At first", index, bookmark)

  before = copy index
  index.insert(8, "1234")  // This pushes the tab on line 1 to its next stop.
  show("After typing", index, bookmark)

  after = copy index
  index.restore(before)
  show("After undo", index, bookmark)
  index.restore(after)
  show("After redo", index, bookmark)
}
```

Then `stet run src/main.stet` prints this:

```text
At first: byte 13 is line 1, column 6
After typing: byte 17 is line 1, column 10
After undo: byte 13 is line 1, column 6
After redo: byte 17 is line 1, column 10
```

For a longer example that draws the cursor, run `stet run demo/main.stet` in this folder.

## What's proved
The claims are on the calls in textpos.stet. They compare each call with the plain scan in scan.stet, which goes a byte at a time from the start of the text and knows nothing of the chunks and pages that the index keeps it in. That file also says how an anchor is moved by hand. Those two files, and `is_in_order` in anchors.stet, are all that you need to read, and proofs/ has the lemmas.

All of this is proved for any bytes, any tab width from 1 to 65,535 and any edits that came before.
- **Answers.** `size`, `line_count`, `position_of`, `offset_of`, `line_start`, `line_end` and `slice` give exactly what the plain scan does, and give none only for what's outside the text. So where the chunks split never changes an answer.
- **Edits.** A new index holds the text that it was given. An accepted edit replaces the bytes that it names and no others. An edit is refused exactly when its offsets aren't a range of the text, and then it changes nothing.
- **Jumps.** `offset_of` never gives an offset on another line, inside a character, or between a CR and its LF. However large the text, `position_of` and `line_start` read at most one of its 4 KB pages, `offset_of` two and `line_end` three.
- **Steps.** A step goes to the nearest stop strictly on the side that you asked for, so it always moves that way and skips none. It gives none only if that side has no stop, or the offset is outside the text. From a stop, a step that has an answer is undone by a step the other way. The stops are exactly the offsets that `offset_of` can give.
- **Anchors.** Until it's removed, an anchor is exactly where moving it by hand, edit by edit, would put it, and leans as it did. After that its handle never names another, and only `restore` brings it back. Placing one is refused only outside the text. Placing or removing one changes neither the text nor any other anchor, and a refused edit moves none.
- **Undo and redo.** After `restore`, the text is the copy's, and every handle names just what it names in the copy. No call, not even `restore`, lets an index give out the same handle twice.
- **Finding anchors.** `anchors_between` lists each anchor in its range once, and no other, by offset and then in the order placed. `count_anchors` gives that list's size. `next_anchor_offset` and `previous_anchor_offset` find the nearest anchor strictly on their side, and give none only if there isn't one or the offset is outside the text.
- **The anchors' tree is balanced.** If one side of a node has n anchors, the other has at most 3n + 2 (proofs/balance.stet).
- **Memory.** The text is kept in slabs of at most 64 MB (allocating.stet), and the anchors in slabs of at most 65,536 (slab_list.stet), so neither is ever one huge block that has to move as it grows. A new anchor takes a removed one's place if there is one (roster.stet).
- **No panics.** Apart from the cases below, every call ends and none panics, whatever offset, position or handle it's given. So no total overflows, even at the widest tabs.

## Where the proofs stop
- **A tab width outside 1 to 65,535 panics.** Check one that comes from a user with `textpos.TabWidth.of(n)`, which gives none for it.
- **The rules for anchors are about one index and the handles that it gave out.** They don't cover a handle from another index or from a copy in which you placed anchors separately, or overwriting an index with a copy. After `index = kept`, a handle that's newer than the copy can name the next anchor that you place, and `remove_anchor` would then remove that one.
- No call's time is proved, nor how much memory an index takes in all. A call may still run out of memory.
- Indexing or editing panics if a text runs out of ids for its pages, which takes over 4.2 billion of them (about 16 TB, or half that if edits have left them half full), and placing an anchor panics once 2^56 have been placed in one index. An edit or a list of anchors also recurses for each level of a tree, and isn't proved to fit on the stack. It's only tested that ordinary use meets none of these.
- The code and the plain scan both take `unicode.char_width` and UTF-8 decoding from Stet's library. The proofs assume that library's claims, that work on several cores gives a plain loop's result, and that the helpers which the claims call return.
- The tables of characters whose widths are guessed aren't proved to be made correctly. The build tries every character that they let through, and stops if one is wrong.
- The compiler still keeps its run-time checks, and `stet add` tells a caller of about 360 guards that could panic, 7 calls of `panic` and 9 loops that may not end. It counts without the claims, which rule out all but what's listed here.
- The first `stet prove` of a program that uses the package proves much of the package again, which takes up to about two minutes. `stet build` doesn't. slow/importer.sh tries that, and you have to run it by hand.

## What's only tested
- **A keystroke or a jump touches only a few pages.** Each is made on a tree whose other pages and branches are cut off, and a keystroke has to leave all of those as they were (walking.tests). One that splits or merges a branch may also touch the pages at either end of it.
- **A step reads only a few pages,** however much it passes over. It's made on a tree that's cut off in the same way (walking.tests).
- **The text's tree stays shallow, and its pages stay full enough** (walking.tests, tree.tests). Freed pages are used again or given back (reshaping.tests), and ordinary typing takes the quickest path (editing.tests).
- **It's quick and right at full size.** test/full-size.sh takes four texts of 300 MB. In each it checks the cursor through about 500 runs of typing and backspacing, makes 10,000 edits, and then checks the whole text, and 100,000 jumps and about as many steps each way. It also steps over 300 MB of accents. It fails if keystrokes, jumps or steps average over 20 µs. test/growth.sh grows a log to 600 MB, and fails if any one edit takes over 50 ms. test/sitting.sh runs the sitting under "Speed", and compares its answers with recorded digests.
- **It keeps to the bounds under "Memory".** test/memory.sh runs under real limits. It makes new indexes of sizes from 0 to 300 MB, and grows about 200 others by pieces of many sizes, at the end, the start or a cursor. It also makes about 400 deletions, and measures what each gives back.
- **An undo costs about as much as a copy.** test/undo.sh fails if `restore` takes much over twice as long as a copy, and test/memory.sh if it holds a third index or loses what was reserved.
- **Anchors stay quick.** test/anchors.sh places a million and checks where they end up. It fails if a kind of call averages over 100 µs, or if listing them all or deleting the text takes over 2 s. key_tree.tests shifts a tree that's cut off but for one path.
- **scan.stet moves an anchor as "Anchors" says,** and copies are independent. test/anchoring.tests has cases that were worked out by hand, and compares random sessions with a plain list, some of them with undo and redo.
- **scan.stet means what "How it counts" says.** The tests compare the package with answers that were worked out by hand, and with a second plain scan (test/plain.stet) that goes a character at a time. They use broken UTF-8, random edits and long runs of typing, on tiny chunks and on real ones.

To check all of this, run `stet prove --thorough` and then `stet test --thorough --scripts` in this folder. `sh slow/readme.sh` checks the example above.

## The calls
| Call | What it does |
|-|-|
| `TextIndex(text, tab_width = 8)` | Indexes a copy of any bytes. The tab width is from 1 to 65,535. |
| `position_of(offset)` | Returns the line and column of an offset. |
| `offset_of(position)` | Returns the offset of the character that covers a line and column. |
| `step_left(offset)`, `step_right(offset)` | Return where the left or right arrow goes, which is the nearest offset strictly on that side where the cursor can stop. They return none if there's no such place, and don't wrap around. |
| `line_start(line)`, `line_end(line)` | Return where a line starts, and where its LF or CR LF does. |
| `size()`, `line_count()` | Count the bytes and the lines. |
| `slice(start, end)` | Copies part of the text. |
| `insert(offset, bytes)`, `delete(start, end)`, `replace(start, end, bytes)` | Edit the text. |
| `restore(kept)` | Takes the index to a copy that you kept of it, for undo and redo. |

A question about something outside the text returns none, and an edit outside it fails with `BadRange`.

## How it counts
- Offsets, lines and columns start at 0, and a range leaves out its `end`.
- A line ends at LF or CR LF, and a CR by itself ends none. There's always one more line than there are LFs.
- A tab reaches to the next tab stop. Any other character is as wide as `unicode.char_width` says: 2 for East Asian wide characters and most emoji, 0 for accents and other marks that take no space, for control characters and for most format characters, and otherwise 1. So a mark that does take space, such as Hindi's ा, is 1 wide, and a jump can land just before it. Each is measured alone, so an emoji that's joined from several is as wide as all its parts, and a jump can land inside it, or inside a flag.
- A byte that isn't part of valid UTF-8 is kept, and is 1 wide.
- A column inside a tab or a wide character gives that character's start, and one past the end of a line gives that line's end. An offset inside a character has that character's position.
- The cursor can stop just where a jump can land: at a line's end, and before a tab, a character that has width or a byte that isn't valid UTF-8. So a step crosses one of those, or one LF or CR LF, and passes over whatever has no width, such as an accent or a CR by itself. If the text begins with a byte order mark, the first stop is after it. A step may start from any offset from 0 to `size()`, even inside a character.
- An edit may start or end at any byte. So to load a file without holding it twice, start with `TextIndex("")` and insert each piece that you read at `size()`.

## Anchors
An anchor is a place that follows the text through edits. Use anchors for selections, bookmarks, diagnostics and search hits.

| Call | What it does |
|-|-|
| `place_anchor(offset, lean = :left)` | Returns a new anchor's handle, an `Anchor`. It fails with `BadRange` unless the offset is from 0 to `size()`. |
| `remove_anchor(anchor)` | Removes it, and returns whether it was there. Its handle has no answer again, unless you restore a copy that has it. |
| `anchor_offset(anchor)`, `anchor_position(anchor)` | Return where it is now. The offset is never rounded, even inside a character or a CR LF. |
| `anchors_between(first, last)` | Lists each `anchor` with its `offset`, by offset and then in the order placed. **Both ends are included.** |
| `count_anchors(first, last)` | Counts those, without visiting them. |
| `next_anchor_offset(offset)`, `previous_anchor_offset(offset)` | Return the nearest offset that has an anchor, strictly after or before. They don't wrap around. |

An offset outside the text, or a backward range, gives none, and not an empty list or 0.

No edit removes an anchor or changes its lean. This is where an edit puts one:

| Where the anchor was | If it leans `:left` | If it leans `:right` |
|-|-|-|
| Before the edit, or at the start of what's removed | It stays | The same |
| Strictly inside what's removed, or at an edit that removes nothing | Before the new bytes | After the new bytes |
| After the edit, or at the end of what's removed | It moves by the change in size | The same |

Handles can be compared, and can be the keys of a `Map`. A copy of an index has the same anchors under the same handles, and from then on the two are independent. A handle from elsewhere never causes a panic, but it isn't detected either: it names either nothing or some unrelated anchor, which `remove_anchor` would remove. That goes for one from another index, or from a copy in which you placed anchors separately. It also goes for the newer handles if you simply overwrite an index with a copy, so use `restore`.

## Undo and redo
To undo or redo, keep a `copy` of the index, and later pass it to `restore`. The text and anchors are then exactly the copy's, under the same handles, so an anchor that you removed since is back. Any other handle that the index has given out names nothing, and none that it gives out later equals an earlier one. The copy is unchanged, so you can restore it again.

**A copy shares nothing with its index,** however little has changed. For 300 MB it takes 100 to 120 ms, and as much memory again as the index. `restore` takes no longer, and frees the old text first. A copy leaves out what was reserved ahead, so if you edit the copy itself, one edit may have to wait while its last 64 MB or less is moved. That took about 1 ms on Linux, and doesn't happen after `restore`.

## Memory
What an index *needs* is the least memory limit that it works under, which counts what's reserved and never touched. These bounds leave out anchors, and your own copy of the text.

- **A new index** needs at most a quarter more than its text, plus 1 MB. It usually takes about 8% more, and at least 8 KB.
- **One that's loaded in pieces, appended to or typed into** reserves ahead, by at most 70 MB. It needs at most two and a half times its text, plus 1 MB.
- **A deletion** needs at most a quarter more than the index already had, besides what it may reserve ahead. One that leaves under a tenth of the text gives back the unused memory, if that's over 1 MB. Any other keeps it for later edits, so a text that's trimmed a little at a time keeps its memory. Of what's given back, the allocator may hold on to about 70 MB for the rest of your program.
- **Edits all through a text** may double what it needs, beyond those bounds. Typing over 64 bytes into a full page splits it, and each paste or cut that crosses a page leaves about half a page empty. The long sitting under "Speed" adds about 8%.

A million anchors take 48 MB, besides 16 bytes for each handle that you keep. A removed one takes 8 bytes more, until the next one that's placed uses its memory again, whichever way that leans. That memory is kept for as long as the index is.

## Speed
`stet build bench/sitting.stet -o tmp/sitting && tmp/sitting` times an editor's long sitting with 300 MB of text. These are milliseconds on four cores of a shared Xeon with AVX-512, and each is the median of nine runs, which differ by a third or more.

| | A log | One line of fields | Russian and Chinese |
|-|-:|-:|-:|
| Index it whole | 120 | 110 | 120 |
| Index it in pieces of 64 KB | 210 | 220 | 270 |
| A million keystrokes, each with the cursor's position | 340 | 350 | 410 |
| 10,000 cuts and pastes of up to 64 KB | 270 | 220 | 220 |
| A million offsets to positions | 640 | 580 | 580 |
| A million positions to offsets | 670 | 600 | 710 |
| 20,000 screens of up to 50 lines | 510 | 20 | 730 |
| A million short lines appended | 140 | 130 | 150 |

That index has no anchors. On one core, indexing takes about 260 ms either way, and the rest is no slower. Text with many combining marks, such as Hindi or Thai, has to be decoded, and a jump in it takes about 1.2 µs.

A step from a random offset in 300 MB takes 0.4 to 1.5 µs, and about 1.5 µs if it passes over 300 MB of accents. `stet build bench/full_size.stet -o tmp/full_size && tmp/full_size` prints those times.

`stet build bench/anchoring.stet -o tmp/anchoring && tmp/anchoring` times a million anchors in the log, half of them leaning each way, or as many as you give it. These are microseconds for one call, on the same machine. Questions and removals are at random places, so they mostly wait for memory.

| | A million anchors | Ten million |
|-|-:|-:|
| Type a letter, with them spread out (0.3 with no anchors) | 0.7 | 1.0 |
| Type a letter, with all of them piled where the typing began | 0.7 | 0.9 |
| Backspace there | 0.6 | 0.8 |
| Place one, in order | 0.7 | 0.8 |
| Place one at random | 2.5 | 5.0 |
| Remove one | 1.7 | 3.0 |
| Get one's offset | 1.9 | 3.0 |
| Get one's position | 2.7 | 4.3 |
| Count those up to an offset | 3.8 | 6.6 |
| Find the previous one | 3.6 | 5.3 |
| List those in 6 KB, which is 20 or 200 | 5.2 | 14 |
| List them all | 76,000 | 760,000 |
| Delete the whole text | 30,000 | 300,000 |

## How it works
- **Summaries** (summary.stet). A stretch of text is summed up by its size, its count of newlines, and what it does to a column. That last takes only two numbers however many tabs there are: the width before the first tab, and the width from that tab's stop onward.
- **The tree** (tree.stet, walking.stet, ruler.stet). The text is in pages of about 4 KB, under a B-tree with up to 63 children to a branch. Each branch keeps its children's summaries as running totals, which are searched with vector instructions. Each page does the same for its chunks of about 256 bytes (page.stet), so a jump reads one chunk. The pages are kept in slabs of up to 64 MB (pool.stet, allocating.stet). A growing text gets another slab, which about doubles its room until it reaches that size, and the pages that it has stay where they are. memory/rules.stet has the rules for how much is reserved and given back, and says why they keep the bounds above.
- **Reading a chunk** (chunk.stet, widths.stet). Newlines, tabs and widths are found 64 bytes at a time. A character's width is guessed from its first byte, and a chunk where any guess is wrong is flagged when it's indexed, and then decoded whenever it's read.
- **Steps** (tree.stet). A step finds a neighboring byte's position and jumps there, so it never reads along a run of characters that have no width.
- **Edits** (editing.stet). An edit refreshes the chunks that it touches and the summaries above them. One that carries on from the last only measures the bytes that it adds or removes (caret.stet). One that doesn't fit its page adds or drops pages (reshaping.stet), and if it makes four or more, they're made on all cores (pieces.stet). That links Stet's threads into your program, which adds about 1 MB to it.
- **Anchors** (anchors.stet). They're in a balanced binary tree of their own, where each knows only its distance from its parent (key_tree.stet). All that lean left come before all that lean right, so no edit changes their order. An edit follows a path or two down to each kind, and visits those strictly inside what it removes. A handle has the place of its node, and a serial that's never used again (roster.stet).
