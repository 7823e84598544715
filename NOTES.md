# Notes

## Rules that must always hold
1. Joining any list of words and splitting it again gives me the same list, empty words included.
2. Pieces that touch are one word, quoted or not, and only an unquoted blank separates words.
3. A line with an unclosed quote is never passed off as finished, and I'm told where that quote opened. That holds under `:windows` too, though Windows itself accepts such a line.
4. Nothing is expanded or made up: each character of a word is a character of my line, and the map says which.
5. The word and the quote that I'm told my cursor is in are the ones that splitting finds there.
6. A completion reads back as exactly the word that I gave, and the text before that word stays as I typed it.
7. In a finished line, a completion, Tab and choosing change no other word, and the line stays finished.
8. In a line with an unclosed quote, a completion never deletes a blank that's after my cursor, or anything beyond that blank.
9. Tab never takes away what I typed. My word only grows, the text before that word and after my cursor is all still there, and under `:posix` no byte is deleted or changed.
10. Tab never chooses for me. Unless the word is done, a second Tab finds the same matches and changes nothing.
11. After Tab finishes my word, or I choose a match, that word up to the cursor is the kept text and the match. If I asked to ignore case, the letters that I typed may keep theirs.
12. Under `:posix`, `sh` and an interactive bash read an argument that Tab finishes as this package does, apart from a `~` or a variable that I began. That assumes plain other words and no control characters.

## Other rules
Here `|` is the cursor.

### Splitting and writing
- Of backslashes that are halved, the map points to the first half. Of a doubled quote, it points to the second mark.
- The last word of an unfinished line is what's been typed of it, less half an escape. It runs to the end of the line, and may be empty.
- A word is written bare if it can be, and otherwise in single quotes under `:posix` and double quotes under the others. `:posix` also quotes any ASCII character that a real shell could expand or obey, including `=` unless the word begins with `-`.

### The cursor
- A cursor at either edge of a word is in that word. Between words, its index is the one that a new word would get.
- No quote is reported between the halves of a doubled mark, as in `"a"|"b"`.
- A character is a Unicode code point, both for a cursor and for what Tab adds. So Tab can stop between a letter and a combining accent.

### Completing, Tab and choosing
- A completion is written in the quote that the cursor is in, or else the one that begins the word, or else as `quote` would write it. Its quote is always closed, and the cursor goes just after it.
- A space goes after the new cursor only where a completion, or a word that Tab begins, would otherwise touch what comes next.
- A POSIX backslash and line feed that touch the end of a word are part of that word, so Tab doesn't edit just before them. A new word that Tab begins just before them would touch them.
- In README.md's rules for a line with an unclosed quote, the mark of the cursor's quote counts as its closing mark even where splitting finds it escaped or doubled, as in `cd "C:\|" /q` on Windows. That goes for a completion and for Tab.
- A candidate that's given twice has the place among the matches where it was first given.
- A POSIX backslash in double quotes doesn't escape a `!`, so Tab only reports the matches after `"a\!`.
- When Tab moves the cursor past a closing mark that I typed, its edit replaces that mark and writes it again.
- When choosing changes nothing, its edit is an empty one at the cursor, as Tab's is. But a completion's edit replaces its word even if the text comes out the same.
