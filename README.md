# wordsplit
Splits a command line into words under several quoting conventions, joins words back into a line, and tells an editor which word and which open quote its cursor is in. It expands nothing, and uses no files, network or clock.

Add it to a Stet program with `stet add DIR local/wordsplit`, where DIR is this folder.

```stet
import local/wordsplit

expect wordsplit.split(`cp "my file" it\'s ''`, :posix) == ["cp", "my file", "it's", ""]
expect wordsplit.join(["dir", `C:\my dir\`], :windows) == `dir "C:\my dir\\"`

// An unclosed quote is a failure that says where it opened.
expect wordsplit.split(`echo 'hi`, :posix) fails :quote(wordsplit.OpenQuote { mark: :single, at: 5 })

// Each word says where it's written, and where each of its bytes came from.
expect wordsplit.parse(`ls a"b c"`, :posix)[1].span == wordsplit.Span { start: 3, end: 9 }
expect wordsplit.parse(`ls a"b c"`, :posix)[1].sources == [3, 5, 6, 7]

// The user has typed `cp "my f` and pressed Tab.
expect wordsplit.locate(`cp "my f`, 8, :posix).prefix == "my f"
expect wordsplit.complete(`cp "my f`, 8, "my file $1", :posix).line == `cp "my file \$1"`
```

demo/main.stet is a whole program to start from.

| Call | What it returns |
|-|-|
| `split(line, convention)` | The words. It fails with `Incomplete` if a quote is open, or if a POSIX line ends in half an escape. |
| `parse(line, convention)` | The same, as `Word`s that have `text`, `span` and `sources`. |
| `parse_partial(line, convention)` | The `words` of any line, and why it's `incomplete` if it is. |
| `quote(word, convention)`, `join(words, convention)` | Text that splits back into the word or words. |
| `locate(line, cursor, convention)` | The `index` of the cursor's word, the `word`, its `prefix` before the cursor, and the open `quote`. |
| `complete(line, cursor, word, convention)` | The new `line` and `cursor` with `word` in place of the cursor's word, and the same change as `replaced` and `inserted`. |

The `prefix` is what the word would be if the line ended at the cursor, with one exception. Under `:windows`, if the cursor is right before a `"` and right after a run of backslashes of even length, the prefix has half of that run. So just inside the closing mark of `"C:\my dir\\"`, it's `C:\my dir\`.

Positions count bytes of UTF-8 from 0. A cursor that's outside the line or inside a character fails with `BadCursor`.

## Conventions
| | Quotes | Backslashes | Blanks |
|-|-|-|-|
| `:posix`, as in `sh` | `'…'` and `"…"` | One escapes any character outside quotes, only `$`, `` ` ``, `"` or `\` in double quotes, and nothing in single quotes. Outside single quotes, one before a line feed joins the lines. | Space, tab, LF |
| `:windows`, as in Microsoft's C runtime | `"…"`, with `""` for a quote inside | They count only before `"`. There each pair is one backslash, and an odd one escapes the quote. | Space, tab |
| `:doubled` | `'…'` and `"…"`, with the mark written twice for itself | They're ordinary. | Space, tab, LF, CR |

This isn't a shell. `$`, `*`, `#`, `;` and `|` are ordinary characters, so the words don't tell you what a shell would run. A `:windows` line is for starting a program directly, and isn't escaped for cmd.exe, a batch file or PowerShell.

Two limits matter if the line goes on to a real shell or to Windows:
- `join` leaves a shell's keywords bare. `join(["done", "x"], :posix)` is `done x`, which splits back, but is a syntax error in `sh`.
- Under `:windows`, a program's name is read like any other word, though the C runtime has no escapes there. So `"C:\dir\"p.exe a` is incomplete. That only matters for a name that has a quote in it, or a backslash before its closing quote.

## Completing in a line with an unclosed quote
A line can't say which of its quotes is the stray one. A quote out of place is easy to see and mend, but lost text isn't, so in a line that has an unclosed quote anywhere, `complete` follows one rule:
- The cursor's whole word is replaced only if its own quotes are all closed and it has no blank after the cursor. A quoted or escaped blank counts.
- Otherwise nothing after the cursor is deleted, except the closing mark of the cursor's quote if it's right at the cursor.

```stet
// The cursor is after `my f` in both.
expect wordsplit.complete(`cp "my file" a "other`, 8, "my fig", :posix).line == `cp "my fig" a "other`
expect wordsplit.complete(`cp "my f "old files"`, 8, "my fig", :posix).line == `cp "my fig" "old files"`
```

There are two limits. The first is that the rule can leave the tail of the old word behind, pair later marks differently, and leave a quote open.

```stet
// The cursor is after `my`.
expect wordsplit.complete(`cp "my old file" "other`, 6, "my fig", :posix).line == `cp "my fig" old file" "other`
```

The second is that in a line with no unclosed quote, `complete` replaces the whole word that splitting finds, even if the marks paired up by accident. To see what a completion would delete, look at `replaced`.

```stet
// The cursor is after `my fi`. This is a finished line of two words, so `other` goes too.
expect wordsplit.complete(`cp "my fi "other`, 9, "my file", :posix).line == `cp "my file"`
```

## What's proved
For every input, under each convention. The claims are in wordsplit.stet and proved.stet.
- **Joining.** Splitting a joined list succeeds and returns the same list, empty words included.
- **Splitting.** A line's words, their spans, and whether and why it's incomplete are those of the grammar in grammar.stet, which doesn't use the reader's tables. In it, pieces that touch are one word, and only an unquoted blank ends one. This covers the words of an unfinished line too.
- **An incomplete line.** The reported mark opens a quote that nothing after it closes. A reported backslash is the line's last byte.
- **The map.** Each byte of a word is the line's byte at the position in `sources`. Those positions rise, and lie inside the word's span. Spans are in order, don't touch, and don't cut a character.
- **The cursor.** `locate` and `complete` fail only for a cursor that's outside the line or inside a character, and always for one. `locate` gives the word of `parse_partial` that touches the cursor, if there is one, and counts those that end before it. Its prefix and quote are what splitting finds in the text before the cursor, apart from the halved run above. That quote opens inside the word. The word begins with the prefix, except under `:windows` when the cursor is inside a run of backslashes, or between a backslash and the mark that it escapes.
- **A completion.** The new line has the same earlier words and then exactly the chosen one, with the cursor at its end and outside any quote. `replaced` and `inserted` give that same line. The text before the word stays as it was typed. A finished line stays finished.
- **The words after a completion,** as splitting finds them, are unchanged in a line with no unclosed quote, and wherever the rule above replaces the whole word. Anywhere else, a completion deletes nothing after the cursor but the mark of the cursor's quote, if that's right at it. What's kept is read as it would be on its own.
- **A line with an unclosed quote.** A completion never deletes a blank that's after the cursor, or anything beyond that blank. If the cursor is in a quote and a blank comes next, the later words are those of the rest of the line, and no quote is left open unless that rest has its own.
- No call panics.

## What's only tested
- That the grammar is the conventions that people know. `:posix` splitting is compared with Stet's shlex, and `:windows` is checked against Microsoft's documented examples, and not on Windows itself. All three are compared with a plain model on generated lines, and on every line of up to six characters drawn from a letter, a space, a line feed, a backslash and the two quotes.
- Which byte the map names where several equal ones would do, as with halved backslashes and doubled marks. The same model checks that.
- How a word is written: when it's left bare, which quote a completion uses, and when a space follows it. A real `sh` reads back what's joined and completed under `:posix`, with each ASCII character but NUL.
- Lines of a million words. Each call takes time and memory in proportion to the line.
