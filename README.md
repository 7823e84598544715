# wordsplit
Splits a command line into words under several quoting conventions, joins words back into a line, and tells an editor which word and which open quote its cursor is in. It expands nothing, and uses no files, network or clock.

Add it to a Stet program with `stet add DIR local/wordsplit`, where DIR is this folder.

```stet
import local/wordsplit

expect wordsplit.split(`cp "my file" it\'s ''`, :posix) == ["cp", "my file", "it's", ""]
expect wordsplit.join(["dir", `C:\my dir\`], :windows) == `dir "C:\my dir\\"`

// An unclosed quote is a failure that says where it opened.
expect wordsplit.split(`echo 'hi`, :posix) fails :quote(wordsplit.OpenQuote { mark: :single, at: 5 })

// Each word says where it's written, and where each of its bytes came from.
expect wordsplit.parse(`ls a"b c"`, :posix)[1].span == wordsplit.Span { start: 3, end: 9 }
expect wordsplit.parse(`ls a"b c"`, :posix)[1].sources == [3, 5, 6, 7]

// The user has typed `cp "my f` and pressed Tab.
expect wordsplit.locate(`cp "my f`, 8, :posix).prefix == "my f"
expect wordsplit.complete(`cp "my f`, 8, "my file $1", :posix).line == `cp "my file \$1"`
```

demo/main.stet is a whole program to start from.

| Call | What it returns |
|-|-|
| `split(line, convention)` | The words. It fails with `Incomplete` if a quote is open, or if a POSIX line ends in half an escape. |
| `parse(line, convention)` | The same, as `Word`s that have `text`, `span` and `sources`. |
| `parse_partial(line, convention)` | The `words` of any line, and why it's `incomplete` if it is. |
| `quote(word, convention)`, `join(words, convention)` | Text that splits back into the word or words. |
| `locate(line, cursor, convention)` | The `index` of the cursor's word, the `word`, its `prefix` before the cursor, and the open `quote`. |
| `complete(line, cursor, word, convention)` | The new `line` and `cursor` with `word` in place of the cursor's word, and the same change as `replaced` and `inserted`. |

Positions count bytes of UTF-8 from 0. A cursor that's outside the line or inside a character fails with `BadCursor`.

## Conventions
| | Quotes | Backslashes | Blanks |
|-|-|-|-|
| `:posix`, as in `sh` | `'…'` and `"…"` | One escapes any character outside quotes, only `$`, `` ` ``, `"` or `\` in double quotes, and nothing in single quotes. Outside single quotes, one before a line feed joins the lines. | Space, tab, LF |
| `:windows`, as in Microsoft's C runtime | `"…"`, with `""` for a quote inside | They count only before `"`. There each pair is one backslash, and an odd one escapes the quote. | Space, tab |
| `:doubled` | `'…'` and `"…"`, with the mark written twice for itself | They're ordinary. | Space, tab, LF, CR |

This isn't a shell. `$`, `*`, `#`, `;` and `|` are ordinary characters, so the words don't tell you what a shell would run. A `:windows` line is for starting a program directly, and isn't escaped for cmd.exe, a batch file or PowerShell.

## What's proved
For every input, under each convention:
- Splitting a joined list succeeds and returns the same list, empty words included (proved.stet).
- Each byte of a parsed word is the line's byte at the position in `sources`. Those positions rise, and lie inside the word's span. Spans are in order, don't touch, and don't cut a character.
- When a line is reported as incomplete, it has that kind of quote mark, or its last backslash, at the reported position.
- No call panics.

## What's only tested
- That the conventions are the ones above: where words end, which bytes they keep, which lines are incomplete, and that the reported mark is the one that opened the quote. These are compared with a plain model on generated lines, and on every line of up to six characters drawn from a letter, a space, a line feed, a backslash and the two quotes.
- `:posix` splitting is also compared with Stet's shlex, and a real `sh` reads back what's joined and completed. `:windows` is checked against Microsoft's documented examples, and not on Windows itself.
- What `locate` and `complete` return, at each cursor of generated lines and of every such line of up to five characters.
- Lines of a million words. Each call takes time and memory in proportion to the line.
