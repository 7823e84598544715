# Notes

## Open questions about the spec
- **Which conventions?** It says "several" and describes two, which are taken to be a POSIX shell's and the Microsoft C runtime's. A third, with no backslash escapes at all, is added.
- **Is an unclosed quote incomplete on Windows too?** Windows itself accepts one. The spec makes no exception, so it's incomplete under every convention.
- **What does a position count?** Bytes of UTF-8 from 0, as Stet's own strings do.
- **Does a completion add to the word, or replace it?** It replaces it, so that it can also correct what was typed.
- **Which quote is the stray one?** `cp "my f|ile" a "other` and `cp "my fi| "old files"` each have three marks, and splitting pairs the first two. That's what was meant in the first line, but in the second, replacing the cursor's word would delete `"old`. So `complete` guesses, by the last rule below. Rule 6 is about the words that splitting finds, except where that rule takes the cursor's quote as the unclosed one. Some lines can be read both ways, and these are guessed wrong:
  - Later text is deleted in `cut "fi| -d" "` and `git "fi| --m="fix: "`, which have the shape of `cp "my| file" "`. It's also deleted in `cp |"my fi "old files"`, where the cursor is in no quote.
  - Nothing is deleted in `cp "my| old dir"/x --to="other`, but the later marks are paired differently. Nor is it in `cp "my f|ile`, where `ile` becomes a word of its own.
- **Should a completion ever delete a blank that's after the cursor?** It does, to replace all of `"my| old file"`. But a line that's being edited can be finished by accident, and then the next argument goes too: `cp "my fi| "other`, `cp 'my fi| 'it'\''s'`, `cp my\| backup/`, and on Windows `xcopy "C:\src\|" "D:\dst\"`. Replacing only up to the cursor would never delete later text, here or above, but would leave `old file"` behind. The caller could also be given the choice.
- **Should the prefix look past the cursor?** It doesn't, so that `"C:\|"` has the prefix `C:\` on Windows. But in `"C:\my dir\\|"`, which `complete` itself writes, the prefix ends in two backslashes where the word has one, so no file matches it. Likewise no quote is reported between the halves of a doubled mark, as in `"a"|"b"`.
- **Should `join` quote a shell's keywords?** It doesn't, so a line that begins with `done` or `if` splits back, but is a syntax error in a real shell.

## Rules that must always hold
1. Joining any list of words and splitting it again gives me the same list, empty words included.
2. Pieces that touch are one word, quoted or not, and only an unquoted blank separates words.
3. A line with an unclosed quote is never passed off as finished, and I'm told where that quote opened.
4. Nothing is expanded or made up: each character of a word is a character of my line, and the map says which.
5. The word and the quote that I'm told my cursor is in are the ones that splitting finds there.
6. A completion reads back as exactly the word that I chose, and doesn't damage my other words.

## Other rules
- On Windows the first word is read like any other, though the C runtime has no escapes in a program's name. That only matters for a name that has a quote in it, or a backslash before its closing quote.
- Of backslashes that are halved, the map points to the first half. Of a doubled quote, it points to the second mark.
- The last word of an unfinished line is what's been typed of it, less half an escape. It runs to the end of the line, and may be empty.
- A word is written bare if it can be, and otherwise in single quotes under `:posix` and double quotes under the others. `:posix` also quotes any ASCII character that a real shell could expand or obey, including `=` unless the word begins with `-`.
- A cursor at either edge of a word is in that word. Between words, its index is the one that a new word would get.
- The cursor's quote and prefix depend only on the text before it.
- A completion is written in the quote that the cursor is in, or else the one that begins the word, or else as `quote` would write it. Its quote is always closed, and the cursor goes just after it.
- A completion is followed by a new space only where it would otherwise touch what comes next.
- If the cursor's word has an unclosed quote, a completion keeps all that's after the cursor, apart from a closing mark that's right at it.
- If the unclosed quote is in a later word, a completion replaces the cursor's whole word. The exception is a cursor in a quote that seems to be the unclosed one, which is treated as above. For that, the cursor's word has to have a blank after the cursor, and closing the quote at the cursor has to leave none open. Then either of these is enough:
  - What would be kept is *well quoted*. It begins with a blank, and each of its words that has both a blank and a mark is in quotes from end to end.
  - The cursor's word doesn't end with that quote's mark, and the later quote doesn't begin its word.
