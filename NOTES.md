# Notes

## Rules that must always hold
1. Every answer is the one that a plain scan from the start of the text would give, however many edits came before, and wherever the chunks happen to split. Anchors never change the text or an answer about it.
2. An edit changes the bytes that I named and no others. One that's refused changes nothing, and moves no anchor.
3. A jump to a line and column never leaves my cursor on another line, inside a character, or between a CR and its LF.
4. A step that has an answer always moves the way that I asked, and never skips a place where the cursor can stop. If it started from such a place, a step the other way brings me back.
5. Until I remove it, every anchor is found exactly where moving it by hand, edit by edit, would put it. However often I undo and redo by `restore`, a handle names its own anchor or nothing, and none is given out twice.
6. A keystroke, a jump or a step stays quick however large the file, however long the line and however many anchors there are. Of the text, it touches a few pages of 4 KB and the summaries above them, and it never waits for a growing text to be moved, even after `restore`. A list may take longer for each anchor that it returns, and an edit for each one strictly inside what it removes. README.md gives the limit for a plain copy that I edit.
7. At every size, a new index needs at most a quarter more than its text, plus 1 MB. One that's loaded in pieces, appended to or typed into needs at most two and a half times its text, plus 1 MB, and never reserves over 70 MB ahead. What it *needs* is the least memory limit that it works under.
8. A deletion needs at most a quarter more than the index already had, besides what it may reserve ahead. Any one edit that leaves under a tenth of the text, even a replacement, gives back the unused memory, where that's over 1 MB.

## Other rules
- A jump passes over characters that have no width, so it never lands between a letter and its accent. If a line begins with one, such as a byte order mark, column 0 is after it and `line_start` is before it.
- An offset between a CR and its LF has the same position as the CR.
- A negative column has no offset.
- An index keeps the tab width that it was made with. To change it, index the text again.
- `restore` doesn't check that it's given a copy of that index. Given another index, it takes that one's tab width too, and the two indexes' handles aren't told apart.
