# wordsplit
Splits a command line into words under several quoting conventions, joins words back into a line, and tells an editor which word and which open quote its cursor is in. It expands nothing, and uses no files, network or clock.

Add it to a Stet program with `stet add DIR local/wordsplit`, where DIR is this folder.

```stet
import local/wordsplit

expect wordsplit.split(`cp "my file" it\'s ''`, :posix) == ["cp", "my file", "it's", ""]
expect wordsplit.join(["dir", `C:\my dir\`], :windows) == `dir "C:\my dir\\"`

// An unclosed quote is a failure that says where it opened.
expect wordsplit.split(`echo 'hi`, :posix) fails :quote(wordsplit.OpenQuote { mark: :single, at: 5 })

// Each word says where it's written, and where each of its bytes came from.
expect wordsplit.parse(`ls a"b c"`, :posix)[1].span == wordsplit.Span { start: 3, end: 9 }
expect wordsplit.parse(`ls a"b c"`, :posix)[1].sources == [3, 5, 6, 7]

// The user has typed `cp "my f` and pressed Tab, which adds what the matches share.
const files: List<wordsplit.Candidate> = [
  wordsplit.Candidate { word: "my file $1" },
  wordsplit.Candidate { word: "my files/", kind: :continuing },
]

expect wordsplit.tab(`cp "my f`, 8, :posix, files).completion.line == `cp "my file`

// The user picks one of those matches from a menu.
expect wordsplit.choose(`cp "my f`, 8, :posix, files[0]).line == `cp "my file \$1" `

// Or the editor finds its own matches, and puts the chosen one in place of the word.
expect wordsplit.locate(`cp "my f`, 8, :posix).prefix == "my f"
expect wordsplit.complete(`cp "my f`, 8, "my file $1", :posix).line == `cp "my file \$1"`
```

demo/main.stet is a whole program to start from.

| Call | What it returns |
|-|-|
| `split(line, convention)` | The words. It fails with `Incomplete` if a quote is open, or if a POSIX line ends in half an escape. |
| `parse(line, convention)` | The same, as `Word`s that have `text`, `span` and `sources`. |
| `parse_partial(line, convention)` | The `words` of any line, and why it's `incomplete` if it is. |
| `quote(word, convention)`, `join(words, convention)` | Text that splits back into the word or words. |
| `locate(line, cursor, convention)` | The `index` of the cursor's word, the `word`, its `prefix` before the cursor, and the open `quote`. |
| `complete(line, cursor, word, convention)` | The new `line` and `cursor` with `word` in place of the cursor's word, and the same change as `replaced` and `inserted`. |
| `tab(line, cursor, convention, candidates)` | The `matches`, the `kept` text that comes before a match in the word, and a `completion` like the one above that only adds to what was typed. Add `ignore_case: true` to match names in any case. |
| `choose(line, cursor, convention, chosen)` | The completion for one of Tab's matches. Pass the same `ignore_case` as to `tab`. |

The `prefix` is what the word would be if the line ended at the cursor, with one exception. Under `:windows`, if the cursor is right before a `"` and right after a run of backslashes of even length, the prefix has half of that run. So just inside the closing mark of `"C:\my dir\\"`, it's `C:\my dir\`.

Positions count bytes of UTF-8 from 0. A cursor that's outside the line or inside a character fails with `BadCursor`.

## Conventions
| | Quotes | Backslashes | Blanks |
|-|-|-|-|
| `:posix`, as in `sh` | `'…'` and `"…"` | One escapes any character outside quotes, only `$`, `` ` ``, `"` or `\` in double quotes, and nothing in single quotes. Outside single quotes, one before a line feed joins the lines. | Space, tab, LF |
| `:windows`, as in Microsoft's C runtime | `"…"`, with `""` for a quote inside | They count only before `"`. There each pair is one backslash, and an odd one escapes the quote. | Space, tab |
| `:doubled` | `'…'` and `"…"`, with the mark written twice for itself | They're ordinary. | Space, tab, LF, CR |

This isn't a shell. `$`, `*`, `#`, `;` and `|` are ordinary characters, so the words don't tell you what a shell would run. A `:windows` line is for starting a program directly, and isn't escaped for cmd.exe, a batch file or PowerShell.

Under `:posix`, Tab and `complete` write a `!` in double quotes as `"\!"`, as in `"Hello"\!"World.txt"`, since an interactive bash would obey it there.

Two limits matter if the line goes on to a real shell or to Windows:
- `join` leaves a shell's keywords bare. `join(["done", "x"], :posix)` is `done x`, which splits back, but is a syntax error in `sh`.
- Under `:windows`, a program's name is read like any other word, though the C runtime has no escapes there. So `"C:\dir\"p.exe a` is incomplete. That only matters for a name that has a quote in it, or a backslash before its closing quote.

## Tab
A `Candidate` is an unquoted `word`, whose `kind` is `:final`, like a file, or `:continuing`, like a folder. The matches are those that begin with the cursor's prefix, byte for byte, in the order given, each once. One that's given both ways is continuing. If none matches and the prefix has an `=`, they're matched against what follows its first `=`. If that finds any, the *kept text* is the prefix up to and including that `=`. Otherwise it's empty. A match stands for only what follows the kept text, so never pass one to `complete` without it.

Tab extends the word to the longest beginning that all the matches share, in whole characters. The word is *done* if there's just one match and it's final. Then its quote is closed, and at the end of the line a space is added. Otherwise the quote stays as it was, with the cursor in it. But under `:windows`, the cursor goes past a closing mark that now follows a backslash.

Here `|` is the cursor, and the candidates that end in `/` or `\` are continuing.

| Convention | Before | Candidates | After |
|-|-|-|-|
| `:posix` | `cd ~/Doc\|` | `~/Documents/`, `~/Downloads/` | `cd ~/Documents/\|` |
| `:posix` | `cp "my\|` | `my café`, `my cafè` | `cp "my caf\|` |
| `:posix` | `cat 'it\|'` | `it's` | `cat 'it'\''s' \|` |
| `:posix` | `tar --file=ba\|` | `backup 1.tar` | `tar --file=backup\ 1.tar \|` |
| `:windows` | `dir C:\Pro\| /s` | `C:\Program Files\` | `dir "C:\Program Files\\"\| /s` |

The addition goes at the cursor, escaped as its place needs. There are two exceptions. Windows backslashes right before the cursor are doubled or halved as the word needs. And outside a quote, `:windows` and `:doubled` have no escapes for a blank, so there the word is written afresh, as `complete` writes it.

Tab has two limits:
- **It won't edit inside a word.** It edits between words and at the end of one, which includes just inside its closing mark. In a line with an unclosed quote, a quoted blank right after the cursor, or right after that mark, counts as the end too. Anywhere else, as in `cp m|y x`, or right after half a POSIX escape, as in `cp my\|`, it only reports the matches. That includes `cp "my fi| "other`, whose marks have paired up by accident.
- **Under `:posix`, it won't add to what a shell would obey.** The next section has the rule.

### What a shell would obey
Tab escapes only what it adds. After a typed `*` or `$`, a file's name would become part of a pattern or a command, as in `rm *.txt` or `cat "$(touch ran)"`. So under `:posix`, Tab only reports the matches if the cursor's word has one of these, unescaped, before the cursor:
- Outside quotes: any of `*?[{()<>&;|`, or a `#` that begins the word.
- Outside single quotes: a backtick, a `!`, or a `$` that isn't followed at once, before the cursor, by an ASCII letter or `_`.

So `cat Q&|` stays as it is, while `cat Q\&|` and `cat "Q&|` are completed. The rule has three limits:
- **It stops some harmless lines.** `cd ${HOME}/|` stops Tab too, though `cd $HOME/|` doesn't.
- **Other words aren't looked at.** One of them can change how a shell reads this one, as in `eval cat a|`.
- **A typed `~` or `$HOME` is still expanded.** So `cat $H|` with the file `$HOME` gives `cat $HOME |`, which a shell won't read as that file's name. Use `complete` where the whole word has to be literal.

### Choosing a match
When the user picks one of Tab's matches, pass it to `choose`.
- **At a place where Tab edits,** choosing does what Tab would if that match were its only candidate.
- **Anywhere else,** it's a completion with the kept text and the match together. That writes the whole word afresh, so a `~` or a variable is then quoted, and a shell won't expand it.

| Before | Chosen | After |
|-|-|-|
| `mkdir -p ~/Do\|` | `~/Documents/` | `mkdir -p ~/Documents/\|` |
| `mkdir -p ~/D\|o` | `~/Documents/` | `mkdir -p '~/Documents/'\|` |
| `sort --output=my\| data.txt` | `my report.pdf` | `sort --output=my\ report.pdf\| data.txt` |
| `rm *\|` | `*.txt` | `rm '*.txt'\|` |

Pass the line and cursor that Tab was given. Its new ones will do too if the word isn't done, but then what Tab added counts as typed, and keeps its case. A candidate that doesn't match changes nothing.

### Ignoring case
With `ignore_case: true`, under any convention, the letters A to Z count as the same as a to z. It's off unless you ask for it.

```stet
const names: List<wordsplit.Candidate> = [
  wordsplit.Candidate { word: "README.md" },
  wordsplit.Candidate { word: "report.txt" },
]

expect wordsplit.tab("type rea", 8, :windows, names, ignore_case: true).completion.line == "type reaDME.md "
expect wordsplit.tab("type re", 7, :windows, names, ignore_case: true).completion.line == "type report.txt "
```

- **The right case wins.** If any candidates begin with the prefix byte for byte, Tab does just what it does without the option. Otherwise the matches are those that begin with it, ignoring case. Only if there's still none is what follows the first `=` tried, in the same two steps.
- Matches are reported as they were given, and those that differ only in case are separate.
- Matches that were found by ignoring case extend the word to the longest beginning that they share, ignoring case. What's added is spelled as in the first of them, and what was typed keeps its case. With `README` and `Readme`, `cat r|` gives `cat rEADME|`.
- Matches in the right case extend it only as far as they agree byte for byte. So with those two, `cat R|` doesn't change. If it became `cat README|`, the next Tab would choose that file.

The option has two limits:
- **It knows only A to Z.** Every other character is compared exactly, so `é` doesn't match `École`.
- **It's only for names whose case doesn't matter,** since the word keeps the case that was typed. Where case does matter, `reaDME.md` isn't the file `README.md`. There, call `complete` with the kept text and the match together, which writes the match as it was given.

```stet
test "correcting a match's case keeps the option" {
  backup = wordsplit.Candidate { word: "backup 1.tar" }
  pressed = wordsplit.tab("tar --file=BA", 13, :posix, [backup], ignore_case: true)
  word = pressed.kept + pressed.matches[0].word
  expect wordsplit.complete("tar --file=BA", 13, word, :posix).line == "tar '--file=backup 1.tar'"
}
```

## Completing in a line with an unclosed quote
A line can't say which of its quotes is the stray one. A quote out of place is easy to see and mend, but lost text isn't, so in a line that has an unclosed quote anywhere, `complete` follows one rule:
- The cursor's whole word is replaced only if its own quotes are all closed and it has no blank after the cursor. A quoted or escaped blank counts.
- Otherwise nothing after the cursor is deleted, except the closing mark of the cursor's quote if it's right at the cursor.

```stet
// The cursor is after `my f` in both.
expect wordsplit.complete(`cp "my file" a "other`, 8, "my fig", :posix).line == `cp "my fig" a "other`
expect wordsplit.complete(`cp "my f "old files"`, 8, "my fig", :posix).line == `cp "my fig" "old files"`
```

There are two limits. The first is that the rule can leave the tail of the old word behind, pair later marks differently, and leave a quote open.

```stet
// The cursor is after `my`.
expect wordsplit.complete(`cp "my old file" "other`, 6, "my fig", :posix).line == `cp "my fig" old file" "other`
```

The second is that in a line with no unclosed quote, `complete` replaces the whole word that splitting finds, even if the marks paired up by accident. To see what a completion would delete, look at `replaced`.

```stet
// The cursor is after `my fi`. This is a finished line of two words, so `other` goes too.
expect wordsplit.complete(`cp "my fi "other`, 9, "my file", :posix).line == `cp "my file"`
```

## What's proved
These rules hold for every input, under each convention, and for Tab and choosing with `ignore_case` on or off. The claims are in wordsplit.stet and proved.stet.

Wherever a rule speaks of words, it means the words that this package finds. They may not be the ones that the user meant, if quote marks have paired up by accident. Nor is it proved that a real shell, or Windows, reads the same words.

No call panics. `locate`, `complete`, `tab` and `choose` fail if the cursor is outside the line or inside a character, and never otherwise. The edit that `complete`, `tab` or `choose` reports, as `replaced` and `inserted`, gives its new line. If Tab leaves the line and the cursor as they were, its edit is an empty one at the cursor.

### Splitting and joining
- **A joined list splits back** into the same list, empty words included.
- **Every line is split by the grammar** in grammar.stet, which is written apart from the code. In it, pieces that touch are one word, and only an unquoted blank ends one. It settles the words, their spans, and whether and why the line is incomplete.
- **An incomplete line is reported at the right place:** the mark that opens the unclosed quote, or the backslash that ends the line.
- **The map is true.** Each byte of a word is the line's byte at the position in `sources`. Those positions rise, and lie inside the word's span. Spans are in order, don't touch, and don't cut a character.

### The cursor
- **`locate` gives the word that touches the cursor,** if there is one. Its `index` is the number of words that end before the cursor.
- **The prefix and the quote come from splitting the text before the cursor,** except that Windows backslashes before a `"` are halved as described above. The quote opens inside the cursor's word.
- **The word begins with the prefix.** The exception is under `:windows`, with the cursor inside a run of backslashes, or between a backslash and the mark that it escapes.

### `complete`
- **The chosen word reads back exactly,** with the cursor at its end and outside any quote.
- **What's before that word stays** as it was typed, and has the same words.
- **In a line with no unclosed quote, no other word changes,** and a finished line stays finished.
- **In a line with an unclosed quote, it follows the rule above.** Where it replaces the whole word, no other word changes. Otherwise it deletes nothing after the cursor but a closing mark that's right at it. So it never deletes a blank that's after the cursor, or anything beyond that blank.
- **What's kept after the new word is read as if it were a line of its own.** So completing `cp "my f| "old files"` leaves `old files` as one word, and no quote open.

### Tab
- **The matches are exactly those described above,** in that order and with those kinds. So is the kept text, and it and any match together begin with the prefix, apart from case if that's ignored.
- **Tab adds what the matches share,** as described above, and spells it as the first match does. It does so at each place where it's said to edit, and elsewhere it changes nothing.
- **Where it edits, a done word reads back as its match,** with its quote closed. It can differ in two ways: it keeps what was typed up to an `=`, and if case was ignored, the typed letters keep their case.
- **Under `:posix`, Tab never adds to a word that has what's listed under "What a shell would obey".** It leaves the line and the cursor as they were.
- **Tab takes nothing away.** The text before the word and after the cursor is all still there, and the word up to the new cursor begins with the old prefix. Under `:posix`, Tab only adds text at the cursor, and perhaps a space at the end of the line.
- **Tab doesn't choose.** Unless the word is done, a second Tab finds the same matches, and changes neither the line nor the cursor.
- **In a finished line, Tab changes no other word.** The cursor's word only grows, and the line stays finished. In a line with an unclosed quote, the text after the cursor may split into other words than it did.

### Choosing
- **It follows the two rules under "Choosing a match",** and where Tab edits under `:posix`, the text before the cursor stays as it was typed.
- **The word up to the new cursor is the kept text and the match,** whichever other candidates Tab was given. Where Tab edits and case is ignored, the typed letters keep their case.
- **In a finished line, it changes no other word,** and the line stays finished.

## What's only tested
- That the grammar is the conventions that people know. `:posix` splitting is compared with Stet's shlex, and `:windows` is checked against Microsoft's documented examples, and not on Windows itself. All three are compared with a plain model on generated lines, and on every line of up to six characters drawn from a letter, a space, a line feed, a backslash and the two quotes.
- Which byte the map names where several equal ones would do, as with halved backslashes and doubled marks. The same model checks that.
- How a word is written: when it's left bare, which quote a completion uses, and when a space follows it. A real `sh` reads back what's joined and completed under `:posix`, with each ASCII character but NUL.
- Where Tab leaves the cursor, that the quote of a word that isn't done stays as it was, and when a space follows. These are tried at each cursor of every line of up to four of those characters, and on generated lines.
- Which characters Tab escapes, and how. A real `sh` reads back the words that Tab writes from their first character under `:posix`, in each kind of quote and outside one.
- That a shell obeys nothing else in a word that Tab finishes. `sh` and an interactive bash read back every word of two printable characters that Tab or `complete` writes, and the words that Tab finishes after any two were typed, apart from `/`, `~` and a variable.
- Lines of a million words, and a million candidates with `ignore_case` on and off. Each call takes time and memory in proportion to the line and the candidates.
