# Notes

## Rules that must always hold
1. Joining any list of words and splitting it again gives me the same list, empty words included.
2. Pieces that touch are one word, quoted or not, and only an unquoted blank separates words.
3. A line with an unclosed quote is never passed off as finished, under any convention, and I'm told where that quote opened.
4. Nothing is expanded or made up: each character of a word is a character of my line, and the map says which.
5. The word and the quote that I'm told my cursor is in are the ones that splitting finds there.
6. A completion reads back as exactly the word that I chose, and the text before that word stays as I typed it.
7. In a finished line, a completion changes no other word, and the line stays finished.
8. In a line with an unclosed quote, a completion never deletes a blank that's after my cursor, or anything beyond that blank.
9. Tab never takes away what I typed. My word only grows, the text before that word and after my cursor is all still there, and under `:posix` no byte is deleted or changed.
10. Tab never chooses for me. Unless the word is done, a second Tab finds the same matches and changes nothing.
11. In a finished line, Tab changes no other word, and the line stays finished.
12. Tab ignores case only when it's asked to. With that option off, it compares byte for byte.
13. With it on, a word that Tab finishes reads back as its match, apart from the case of the letters that I typed and anything kept up to an `=`.
14. Under `:posix`, `sh` and an interactive bash read an argument that Tab finishes as this package does, apart from a `~` or a variable that I began. That assumes plain other words and no control characters.
15. After I choose, my word up to the cursor is the kept text and the match, apart from the case of letters that I typed.
16. In a finished line, choosing changes no other word, and the line stays finished.

## Other rules
- There are three conventions: a POSIX shell's, the Microsoft C runtime's, and one with doubled marks and no backslash escapes.
- An unclosed quote is incomplete on Windows too, though Windows itself accepts one.
- A position counts bytes of UTF-8 from 0, as Stet's own strings do.
- On Windows the first word is read like any other, though the C runtime has no escapes in a program's name.
- Of backslashes that are halved, the map points to the first half. Of a doubled quote, it points to the second mark.
- The last word of an unfinished line is what's been typed of it, less half an escape. It runs to the end of the line, and may be empty.
- A word is written bare if it can be, and otherwise in single quotes under `:posix` and double quotes under the others. `:posix` also quotes any ASCII character that a real shell could expand or obey, including `=` unless the word begins with `-`.
- `join` and `quote` leave a shell's keywords bare.
- A cursor at either edge of a word is in that word. Between words, its index is the one that a new word would get.
- The cursor's quote depends only on the text before it. So does its prefix, apart from the run of Windows backslashes that README.md describes.
- No quote is reported between the halves of a doubled mark, as in `"a"|"b"`, where `|` is the cursor.
- A completion replaces its word, and doesn't just add to it, so that it can also correct what was typed.
- A completion is written in the quote that the cursor is in, or else the one that begins the word, or else as `quote` would write it. Its quote is always closed, and the cursor goes just after it.
- A completion is followed by a new space only where it would otherwise touch what comes next.
- In README.md's rules for a line with an unclosed quote, the mark of the cursor's quote counts as its closing mark even where splitting finds it escaped or doubled, as in `cd "C:\|" /q` on Windows. That goes for a completion and for Tab.
- A candidate that's given twice has the place among the matches where it was first given.
- The characters that Tab won't cut are Unicode code points, as for a cursor. It can stop between a letter and a combining accent.
- A POSIX backslash and line feed that touch the end of a word are part of that word, so Tab doesn't edit just before them. Where Tab begins a new word just before them, it puts a space after the cursor, so that the word doesn't join the next line's.
- A POSIX backslash in double quotes doesn't escape a `!`, so Tab only reports the matches after `"a\!`.
- When Tab moves the cursor past a closing mark that I typed, its edit replaces that mark and writes it again. When Tab or choosing changes nothing, its edit is an empty one at the cursor.
- A completion's edit replaces its word even if the text comes out the same.
