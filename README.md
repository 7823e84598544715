# wordsplit
A launcher or a task runner stores a command as one string, and needs it as a list of arguments. This package splits such a line into words, joins words into a line, and does Tab completion for a line editor. It expands nothing, and uses no files, network or clock.

Add it to a Stet program with `stet add DIR local/wordsplit`, where DIR is this folder. Then put this in src/main.stet, and run it with `stet run src/main.stet`.

```stet
import local/wordsplit

fn main() {
  stored = `cp "my file" it\'s`
  for word in wordsplit.split(stored, :posix) { Console.print(word) }
}
```
```text
cp
my file
it's
```

`:posix` reads quotes as `sh` does. The other conventions are `:windows` and `:doubled`. [demo/main.stet](demo/main.stet) is a longer example.

## Tab and choosing
Give `tab` the line, the cursor and your candidates, unquoted. A candidate is `:final`, like a file, or `:continuing`, like a folder. Tab adds what the matches share. If the user then picks a match from a menu, pass it to `choose`.

```stet
test "Tab, and then a choice" {
  files = [
    wordsplit.Candidate { word: "my file $1" },
    wordsplit.Candidate { word: "my files/", kind: :continuing },
  ]

  pressed = wordsplit.tab(`cp "my f`, 8, :posix, files)
  expect pressed.completion.line == `cp "my file`
  expect wordsplit.choose(`cp "my f`, 8, :posix, pressed.matches[0]).line == `cp "my file \$1" `
}
```

Here and below, `|` is the cursor, and candidates that end in `/` or `\` are continuing.

| Convention | Before | Candidates | After Tab |
|-|-|-|-|
| `:posix` | `cd ~/Doc\|` | `~/Documents/`, `~/Downloads/` | `cd ~/Documents/\|` |
| `:posix` | `cat 'it\|'` | `it's` | `cat 'it'\''s' \|` |
| `:posix` | `tar --file=ba\|` | `backup 1.tar` | `tar --file=backup\ 1.tar \|` |
| `:windows` | `dir C:\Pro\| /s` | `C:\Program Files\` | `dir "C:\Program Files\\"\| /s` |

## The exact rules
| Call | What it does |
|-|-|
| `split(line, convention)` | It returns the words. It fails with `Incomplete`, which says where, if a quote is open or a POSIX line ends in half an escape. |
| `parse(line, convention)` | It does the same, but each `Word` has its `text`, its `span` and the `sources` of its bytes. |
| `parse_partial(line, convention)` | It returns any line's `words`, and why it's `incomplete` if it is. |
| `quote(word, convention)`, `join(words, convention)` | They write text that splits back into those words. |
| `locate(line, cursor, convention)` | It returns the cursor's `word`, that word's `index` and `prefix`, and the open `quote`. |
| `complete(line, cursor, word, convention)` | It puts `word` in place of the cursor's word. |
| `tab(line, cursor, convention, candidates)` | It returns the `matches`, the `kept` text and a `completion`. |
| `choose(line, cursor, convention, chosen)` | It returns the completion for one match. |

A `Completion` has the new `line` and `cursor`, and the same change as `replaced` and `inserted`. If Tab changes nothing, that edit is an empty one at the cursor. Positions count bytes of UTF-8 from 0. A cursor that's outside the line or inside a character fails with `BadCursor`.

### Conventions
| | Quotes | Backslashes | Blanks |
|-|-|-|-|
| `:posix` | `'…'` and `"…"` | One escapes any character outside quotes, only `$`, `` ` ``, `"` or `\` in double quotes, and nothing in single quotes. Outside single quotes, one before a line feed joins the lines. | Space, tab, LF |
| `:windows`, as in Microsoft's C runtime | `"…"`, with `""` for a quote inside | They count only before `"`. There each pair is one backslash, and an odd one escapes the quote. | Space, tab |
| `:doubled` | `'…'` and `"…"`, with the mark written twice for itself | They're ordinary. | Space, tab, LF, CR |

Under `:posix`, a `!` in double quotes is written as `"\!"`, since an interactive bash would obey it there.

### The prefix
The prefix is what the cursor's word would be if the line ended at the cursor, and the quote is the one that would then be open. But under `:windows`, an even run of backslashes is halved if the cursor is between it and a `"`. So the prefix in `"C:\my dir\\|"` is `C:\my dir\`.

### Matching
The matches are the candidates that begin with the prefix, byte for byte, in the order given, each once. One that's given both ways is continuing.

If none matches, they're matched against what follows the prefix's first `=`. If that finds any, the *kept text* is the prefix up to and including that `=`. Otherwise it's empty. Never pass a match to `complete` without the kept text.

With `ignore_case: true`, either of those tries that finds nothing is repeated at once, with A to Z the same as a to z. So the right case wins. Matches are reported as they were given, and those that differ only in case are separate.

### What Tab writes
Tab extends the word to the longest beginning that the matches share, in whole characters. It compares them byte for byte, unless they were found by ignoring case. What it adds is spelled as in the first match, and what was typed keeps its case. With `README` and `Readme`, ignoring case, `cat r|` gives `cat rEADME|`, and `cat R|` doesn't change.

The word is *done* if there's just one match and it's final. Then its quote is closed, and at the end of the line a space is added. Otherwise the quote stays as it was, with the cursor in it. But under `:windows`, the cursor goes past a closing mark that now follows a backslash.

The addition goes at the cursor, escaped as its place needs. Windows backslashes right before the cursor are doubled or halved to suit. Outside a quote, `:windows` and `:doubled` can't escape a blank, so Tab writes the word afresh, as `complete` does.

### Where Tab edits
Tab edits between words and at the end of one, which includes just inside its closing mark. In a line with an unclosed quote, a quoted blank right after the cursor or that mark counts as the end too. Anywhere else, or right after half a POSIX escape, it only reports the matches.

Under `:posix`, it also won't add to what a shell would obey, or a file's name could become a pattern or a command. It only reports the matches if the word has one of these, unescaped, before the cursor:
- Outside quotes, it stops for any of `*?[{()<>&;|`, or a `#` that begins the word.
- Outside single quotes, it stops for a backtick, a `!`, or a `$` that isn't followed at once, before the cursor, by an ASCII letter or `_`.

### Choosing
Where Tab edits, choosing does what Tab would if that match were its only candidate. Anywhere else, it calls `complete` with the kept text and the match, which quotes a typed `~` or variable. A candidate that doesn't match changes nothing.

Pass the line, cursor and `ignore_case` that Tab was given. Tab's new line and cursor will do if the word isn't done, but what Tab added then counts as typed, and keeps its case.

### Completing with an unclosed quote
A line can't say which quote is the stray one. So if it has an unclosed quote anywhere, `complete` replaces the whole word only if that word's quotes are closed and it has no blank after the cursor, even a quoted or escaped one. Otherwise it deletes nothing after the cursor, except the closing mark of the cursor's quote if that's right at the cursor.

## Limits
**This isn't a shell.**
- `$`, `*`, `#`, `;` and `|` are ordinary characters, and `$'…'` isn't a kind of quote.
- The caller trims a line's CR LF, and splits off comments and further commands. `rm old.txt # keep` is four words.
- Control characters are quoted, but stay in the line as they are, so a line isn't safe to send to a terminal as keys.
- `join` leaves a shell's keywords, such as `done`, bare.
- A `:windows` line isn't escaped for cmd.exe, a batch file or PowerShell.
- Under `:windows`, a program's name is read like any other word, though the C runtime has no escapes there.

**Tab guards only its own word against a shell.**
- Another word can change how a shell reads this one, as in `eval cat a|`.
- A typed `~` or `$HOME` is still expanded. Use `complete` where the whole word has to be literal.
- Some harmless words stop Tab, such as `${HOME}/|`.

**`ignore_case` is for names whose case doesn't matter.**
- It knows only A to Z, so `é` doesn't match `École`.
- The word keeps the typed case, as in `reaDME.md`. To correct that, call `complete` with the kept text and the match.

**A completion can't tell what a stray quote or backslash meant.**
- With an unclosed quote, it can leave the old word's tail behind, pair later marks differently, and leave a quote open.
- Without one, it replaces the whole word that splitting finds, so `cp "my fi| "other` loses `other`. `replaced` shows what would go.
- Where Tab doesn't edit, choosing has `complete`'s limits, so it can delete a later argument in a line that's finished by accident. Choosing `my file` for `cp my\| backup/` gives `cp 'my file'|`.

## What's proved
These rules hold for every input, under each convention, with `ignore_case` on or off. They speak of the words that this package finds, which may not be those that a user meant or a shell reads. Beside each is its law, or the call in [wordsplit.stet](wordsplit.stet) that claims it.

No call panics. The calls that take a cursor fail for a bad one, and never otherwise. The edit that a call reports gives its new line.

| [Splitting and joining](laws/splitting.stet) | Law |
|-|-|
| A joined list splits back, empty words included. | `joined_words_split_back` |
| The words, their spans and why a line is incomplete follow grammar.stet, which is written apart from the code. | `any_line_is_read_by_the_grammar` |
| An incomplete line is reported at its unclosed mark or last backslash. | `parse_partial` |
| Each byte of a word is the line's byte at its source. Sources rise, inside the span. Spans are in order, don't touch, and don't cut a character. | `parse_partial` |

| [The cursor](laws/cursor.stet) | Law |
|-|-|
| The word is the one that touches the cursor, and the index counts those that end before it. The prefix and the quote are as described. | `locate` |
| That quote opens inside the cursor's word. | `the_cursors_quote_is_open_in_its_word` |
| The word begins with the prefix, except inside a run of Windows backslashes, or before a mark that they escape. | `the_prefix_begins_the_word` |

| [Completing](laws/completing.stet) | Law |
|-|-|
| The word reads back exactly, after the same earlier words, with the cursor at its end and outside any quote. What follows is read as a line of its own. | `complete` |
| The text before that word stays as it was typed. | `a_completion_leaves_earlier_text_alone` |
| Where the whole word is replaced, no other changes. A finished line stays finished. | `a_completion_changes_just_one_word` |
| Otherwise only a closing mark is deleted after the cursor. | `a_word_in_doubt_is_cut_at_the_cursor` |
| With an unclosed quote, all is kept from the next blank on. | `nothing_is_deleted_from_a_blank_on` |
| If that blank is at the cursor, in a quote, the later words are those of the text after it. | `later_words_survive_an_open_quote` |

| [Tab](laws/tab.stet) | Law |
|-|-|
| If nothing changes, the edit is empty. | `tab_reports_its_edit` |
| The matches and the kept text are as described. | `tab_finds_exactly_the_matches` |
| The kept text and a match begin with the prefix, apart from any ignored case. | `the_kept_text_and_a_match_begin_with_the_prefix` |
| Where Tab edits, it adds what the matches share, and closes a done word's quote. | `tab_writes_what_the_matches_share` |
| Elsewhere it changes nothing. | `tab_changes_nothing_elsewhere` |
| Ignoring case, a word that it finishes is the kept text and the match, apart from the typed case. | `a_done_word_names_its_match` |
| It never adds to what's listed as obeyed by a shell. | `tab_never_adds_to_what_a_shell_would_obey` |
| The text before the word and after the cursor stays, and the word still begins with the prefix. Under `:posix`, Tab only adds. | `tab_keeps_what_was_typed` |
| Unless the word is done, a second Tab finds the same matches and changes nothing. | `a_second_tab_changes_nothing` |
| A finished line stays finished, and only the cursor's word changes, by growing. An unclosed quote can change how later words split. | `tab_only_grows_one_word_of_a_finished_line` |

| [Choosing](laws/choosing.stet) | Law |
|-|-|
| It's Tab or a completion, as described. | `choose` |
| Where Tab edits under `:posix`, the text before the cursor stays. | `choosing_keeps_what_was_typed` |
| The word up to the new cursor is the kept text and the match, in the typed case where Tab edits. | `the_chosen_word_is_the_kept_text_and_the_match` |
| A finished line stays finished, and no other word changes. | `choosing_changes_one_word_of_a_finished_line` |

## What's only tested
- Tests check that the grammar is the conventions that people know. They compare it with a plain model, Stet's shlex and Microsoft's documented examples, but not with Windows itself.
- That model also checks which of several equal bytes a source names.
- Tests check which quotes and escapes are written, when a space follows, where Tab leaves the cursor, and that the quote of a word that isn't done stays as it was. Tab is tried on generated lines of up to 512 keys, and choosing on up to 128.
- A real `sh` reads back each ASCII character but NUL, as `join`, `complete` and Tab write it. Both `sh` and an interactive bash read back every word of two printable characters that Tab or `complete` writes, and the words that Tab finishes after any two were typed, apart from `/`, `~` and a variable.
- A script runs a million words and a million candidates. Each call takes time and memory in proportion to its input.
