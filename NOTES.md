# Notes

## Open questions about the spec
- **Which conventions?** It says "several" and describes two, which are taken to be a POSIX shell's and the Microsoft C runtime's. A third, with no backslash escapes at all, is added.
- **Is an unclosed quote incomplete on Windows too?** Windows itself accepts one. The spec makes no exception, so it's incomplete under every convention.
- **What does a position count?** Bytes of UTF-8 from 0, as Stet's own strings do.
- **Does a completion add to the word, or replace it?** It replaces it, so that it can also correct what was typed.
- **Is a quote open between the halves of a doubled mark?** None is reported there, as in `"a"|"b"`.
- **Should `join` quote a shell's keywords?** It doesn't, so a line that begins with `done` or `if` splits back, but is a syntax error in a real shell.

## Rules that must always hold
1. Joining any list of words and splitting it again gives me the same list, empty words included.
2. Pieces that touch are one word, quoted or not, and only an unquoted blank separates words.
3. A line with an unclosed quote is never passed off as finished, and I'm told where that quote opened.
4. Nothing is expanded or made up: each character of a word is a character of my line, and the map says which.
5. The word and the quote that I'm told my cursor is in are the ones that splitting finds there.
6. A completion reads back as exactly the word that I chose, and the text before that word stays as I typed it.
7. In a finished line, a completion changes no other word, and the line stays finished.
8. In a line with an unclosed quote, a completion never deletes a blank that's after my cursor, or anything beyond that blank.

## Other rules
- On Windows the first word is read like any other, though the C runtime has no escapes in a program's name. That only matters for a name that has a quote in it, or a backslash before its closing quote.
- Of backslashes that are halved, the map points to the first half. Of a doubled quote, it points to the second mark.
- The last word of an unfinished line is what's been typed of it, less half an escape. It runs to the end of the line, and may be empty.
- A word is written bare if it can be, and otherwise in single quotes under `:posix` and double quotes under the others. `:posix` also quotes any ASCII character that a real shell could expand or obey, including `=` unless the word begins with `-`.
- A cursor at either edge of a word is in that word. Between words, its index is the one that a new word would get.
- The cursor's quote depends only on the text before it. So does its prefix, apart from the run of Windows backslashes that README.md describes.
- A completion is written in the quote that the cursor is in, or else the one that begins the word, or else as `quote` would write it. Its quote is always closed, and the cursor goes just after it.
- A completion is followed by a new space only where it would otherwise touch what comes next.
- In README.md's rule for a line with an unclosed quote, the mark of the cursor's quote counts as its closing mark even where splitting finds it escaped or doubled, as in `cd "C:\|" /q` on Windows, where `|` is the cursor.
