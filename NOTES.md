# Notes

## Open questions
1. Does rule 13 cover a plain copy that I edit without `restore`? I took it not to. Such a copy leaves out what was reserved ahead, so one edit may move up to 64 MB of it, which took about 1 ms. Ruling that out would have every copy hold the reserved memory too.

## Rules that must always hold
1. Every answer is the one that a plain scan from the start of the text would give, however many edits came before.
2. Where the chunks happen to split never changes an answer, even on one enormous line full of tabs.
3. An edit changes the bytes that I named and no others, and an edit that's refused changes nothing.
4. A jump to a line and column never leaves my cursor on another line, inside a character, or between a CR and its LF.
5. A keystroke, a jump or a step stays quick however large the file or long the line: it touches a few pages of 4 KB and the summaries above them.
6. Until I remove it, every anchor is found exactly where moving it by hand, edit by edit, would put it. However often I undo and redo by `restore`, a handle names its own anchor or nothing, and none is given out twice.
7. Anchors never change the text or an answer about it, and a refused edit moves none.
8. A keystroke or a jump stays quick however many anchors there are. A list may take longer for each anchor that it returns, and an edit for each one strictly inside what it removes.
9. A step that has an answer always moves the way that I asked, and never skips a place where the cursor can stop.
10. From a place where the cursor can stop, a step one way, if it has an answer, and then a step the other way bring me back.
11. At every size, a new index needs at most a quarter more than its text, plus 1 MB. One that's loaded in pieces, appended to or typed into needs at most two and a half times its text, plus 1 MB, and never reserves over 70 MB ahead. What it *needs* is the least memory limit that it works under.
12. A deletion needs at most a quarter more than the index already had, besides what it may reserve ahead. One that leaves under a tenth of the text gives back the unused memory, where that's over 1 MB.
13. No keystroke waits for a growing text to be moved, even after `restore`.

## Other rules
The owner has settled these:
- Any bytes are accepted and kept as they are, and an edit may start or end inside a character.
- A line ends at LF or CR LF. A CR by itself ends none.
- Each character is measured alone, so a jump can land inside a joined emoji or a flag, or before a vowel sign that takes space.
- A text that's trimmed a little at a time keeps its memory for later edits.
- Edits all through a text may double what it needs, beyond the bounds above.
- A tab width outside 1 to 65,535 panics.
- A handle isn't detected if it's from another index, or from a copy in which I placed anchors separately, or if I simply overwrite an index with a copy. It never causes a panic: it names either nothing or some unrelated anchor.

About the text:
- A jump passes over characters that have no width, so it never lands between a letter and its accent. If a line begins with one, such as a byte order mark, column 0 is after it and `line_start` is before it.
- An offset between a CR and its LF has the same position as the CR.
- A negative column has no offset.
- An index keeps the tab width that it was made with. To change it, index the text again.
- Memory that a deletion frees is kept for later edits. It's given back when one edit, even a replacement, leaves under a tenth of the text, and about 1 MB or more is unused.
- A text can have up to about 2^32 pages, which is about 16 TB, or half that if edits have left them half full. Indexing or inserting more than that panics.

About steps:
- The cursor can stop just where a jump can land: before a tab, a character that has width or a byte that isn't valid UTF-8, and at a line's end.
- So a CR LF is one step, and a CR by itself is passed over, like any other control character that has no width.
- From any offset from 0 to the size, a step goes to the nearest stop strictly on that side. From between a CR and its LF, that's the line's end or the next line's column 0.
- There's no answer if that side has no stop, or the offset is outside the text.

About anchors:
- An anchor can be placed at any offset from 0 to the size, and any other fails with `BadRange`. It leans left unless I ask for right. Its offset is never rounded.
- An anchor before an edit stays, and one after it moves by the change in size. No edit removes one or changes its lean.
- Where nothing is removed, an anchor at the edit stays if it leans left, and goes after the new bytes if it leans right. So does one strictly inside what's removed, where staying means going to the start. One at the start of what's removed stays, and one at its end goes after the new bytes, however they lean.
- A list or a count includes both its ends. A list is by offset, with ties in the order placed. The next and the previous anchor are strictly after and before, and don't wrap around.
- An offset outside the text, or a backward range, has no list, count, next or previous. So there's no next anchor after -1.
- A removed anchor's memory is kept for the next one that's placed, whichever way it leans.
- A copy of an index has the same anchors under the same handles.
- `restore` takes an index to a copy that I kept, earlier or later. The text and anchors are then exactly the copy's, so a removed anchor can come back, and nothing else brings one back. The copy is unchanged, and can be used again.
- `restore` takes no longer than making a copy.
- `restore` doesn't check that it's given a copy of that index. Given another index, it takes that one's tab width too, and handles aren't detected, as above.
- One index can have 2^56 anchors placed in it over its life, which would take centuries. Placing another panics.
