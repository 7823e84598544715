# Notes

## Open questions about the spec
- **Which conventions?** It says "several" and describes two, which are taken to be a POSIX shell's and the Microsoft C runtime's. A third, with no backslash escapes at all, is added.
- **Is an unclosed quote incomplete on Windows too?** Windows itself accepts one. The spec makes no exception, so it's incomplete under every convention.
- **What does a position count?** Bytes of UTF-8 from 0, as Stet's own strings do.
- **Does a completion add to the word, or replace it?** It replaces it, so that it can also correct what was typed.

## Rules that must always hold
1. Joining any list of words and splitting it again gives me the same list, empty words included.
2. Pieces that touch are one word, quoted or not, and only an unquoted blank separates words.
3. A line with an unclosed quote is never passed off as finished, and I'm told where that quote opened.
4. Nothing is expanded or made up: each character of a word is a character of my line, and the map says which.
5. The word and the quote that I'm told my cursor is in are the ones that splitting finds there.
6. A completion reads back as exactly the word that I chose, and doesn't damage my other words.
