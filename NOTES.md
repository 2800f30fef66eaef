# Notes

## Open questions
- SPEC.md doesn't say whether the text is always valid UTF-8. Logs often aren't, so any bytes are accepted and kept as they are, and an edit may start or end inside a character.
- SPEC.md doesn't say what ends a line. Here it's LF or CR LF. A CR by itself doesn't.
- SPEC.md leaves widths to the builder. Here each character is measured alone, so a jump can land inside a joined emoji or a flag, or before a vowel sign that takes space. The alternative is to measure whole graphemes, which have no limit on their size.
- SPEC.md doesn't say when memory goes back. Here a text that's trimmed a little at a time keeps all of it, until one edit removes more than it leaves. The alternative is to compact the pages, which would make some small edit slow, or a call that does so on request.

## Rules that must always hold
1. Every answer is the one that a plain scan from the start of the text would give, however many edits came before.
2. Where the chunks happen to split never changes an answer, even on one enormous line full of tabs.
3. An edit changes the bytes that I named and no others, and an edit that's refused changes nothing.
4. A jump to a line and column never leaves my cursor on another line, inside a character, or between a CR and its LF.
5. A keystroke or a jump stays quick however large the file or long the line: it touches a few pages of 4 KB and the summaries above them.

## Other rules
- A jump passes over characters that have no width, so it never lands between a letter and its accent. If a line begins with one, such as a byte order mark, column 0 is after it and `line_start` is before it.
- An offset between a CR and its LF has the same position as the CR.
- A negative column has no offset.
- An index keeps the tab width that it was made with. To change it, index the text again.
- Memory that a deletion frees is kept for later edits. It's given back when one edit removes more text than it leaves, and over 1 MB is unused.
- A text can have up to 2^32 pages, which is about 16 TB, or half that if edits have left them half full. Indexing or inserting more than that panics.
