# Reviews

## 2027-01-07, at aad19ca
Below, `|` marks the cursor, and the convention is `:posix` unless it says otherwise.

### What was tried
All of it ran from a separate program that added the package with `stet add`.
- 600,000 random lines, cursors and candidates, under each convention and with `ignore_case` on and off, against a separate model of README.md's rules. They had quotes, backslashes, `=`, line breaks, NUL, characters of up to four bytes, and repeated candidates. No answer differed.
- 3,500 lines split and 2,000 lists joined, against dash and bash. Lines that Python's `shlex.join` and `list2cmdline` wrote from known words split back into them. No answer differed. Windows itself wasn't tried.
- A million words, marks, backslashes or candidates, including ties, repeats, names that differ only in case, and one huge word among small ones. Time grew in proportion. The slowest was 1.7 s, for a million matches of 400 bytes each.
- Bad cursors, README.md's examples, the demo, and the limits that README.md and NOTES.md name.

### Bugs
**1. Choosing one of Tab's matches, as README.md and the demo show, deletes the option before an `=`.** Each call does what it's documented to do. It's the two together that lose text.
- Input: `tar --file=BA|`, with the candidate `backup 1.tar` and `ignore_case: true`. Tab's match is `backup 1.tar`. Where case matters, README.md says to "pass the match to `complete`".
- Right answer: a line that reads as `tar` and `--file=backup 1.tar`. A match that was found after an `=` stands for just that part of the word, and Tab itself keeps `--file=`.
- What it did: `tar 'backup 1.tar'|`. Nothing in Tab's answer says that the match was for only part of the word.
- The demo's menu does the same without `ignore_case`. `show_tab("sort --output=my data.txt", 16)` offers `sort 'my report.pdf' data.txt`, so the output file becomes an input.

### For the owner to decide
These follow the documented rules, but could hurt a user. The worst is first.
1. **After a typed `$` in double quotes, Tab can turn a file's name into a command.** `cat "$|` with the files `$(touch ran)` and `notes` gives `cat "$(touch ran)" |`, and `sh` ran that `touch`. The user typed only the `$`. README.md warns that it's expanded, but not that whoever named the file chooses what runs. Outside a quote, the `(` is escaped.
2. **A shell obeys more of what was typed than the `$` and `~` that README.md names.** `rm *|` with the files `*.txt`, `a.txt` and `b.txt` has one match, and gives `rm *.txt |`. In `sh`, that removed all three. Likewise `cat Q&|` with `Q&A.txt` gives `cat Q&A.txt |`, which is two commands.
3. **`complete` deletes later arguments where a line is finished by accident.** The owner has accepted this for `cp "my fi| "other`. It also takes the destination from `cp my\| backup/`, and under `:windows` from `xcopy "C:\src\|" "D:\dst\"`. An apostrophe does the like before the cursor: `echo don't cp my|` with `my file` gives `echo 'my file'|`. Tab changes none of these lines.
4. **A `!` is written as it is in double quotes.** `printf %s "a|` with `a!!b` gives `printf %s "a!!b"`, from Tab and from `complete`. An interactive bash put its last command in place of the `!!`. README.md offers `complete` for a word that has to be literal, and names no exception.
5. **Tab can close a quote that was already closed further on,** if another is unclosed. `cp "my| file" "other` with `my file` gives `cp "my file"| file" "other`. That line counts as finished, and its last word is `file other`.
6. **A `:windows` line isn't escaped for a batch file.** `join(["run.bat", "a&calc"], :windows)` is `run.bat a&calc`. README.md says so, but a launcher may not know that the program it was given is one.
7. **With `ignore_case`, a prefix in the right case isn't extended past a difference in case.** This is the open question in NOTES.md. It includes a prefix whose last part is still empty: under `:windows`, `dir C:\|` with `C:\Program Files\` and `C:\program data\` doesn't change. The ticket's answer would break rule 10, and nothing is lost this way.

## 2027-01-07, at d55d65e
A second review of the same code, which looked where the first didn't. Its bug is still there. `|` and the convention are as above.

### What was tried
All of it ran from a separate program that added the package. Most ran through that program's JavaScript and Wasm builds, which agreed wherever they were compared. The bug below was also seen in a native build.
- NOTES.md's smaller rules about the cursor and the reported edit, and pressing Tab or completing twice: 4 million Tabs, at every cursor of every line of up to five characters drawn from a letter, a space, a line feed, a backslash, `=` and the two quotes. This found the bug.
- 150,000 sessions of typing a known path key by key, with Tab pressed at random, in generated folders. They had open and closed quotes, `--o=`, later arguments and `ignore_case`. The 135,000 that the simulated typist could finish all ended in the intended words.
- 39,500 lines of real scripts, against Python's `shlex`. They differed only in a backslash before `$` or a backtick, which Python keeps in double quotes and `sh` doesn't. Every non-ASCII character was joined and read back by dash and bash, and so was a line nested in seven `sh -c`s.
- 100,000 words or candidates took at most 0.5 s in JavaScript and Wasm. Natively, `split` and `locate` on 8 MB of one-letter words peaked at 770 MB, and that grew in proportion.
- `stet release` passes. Windows itself wasn't tried.

### Bugs
**1. Under `:windows` and `:doubled`, a Tab that changes nothing can report an edit.** It's minor, since the line and the cursor are right.
- Input: `cp report.txt| x` under `:windows`, with the final candidate `report.txt`. That's the second Tab after `cp rep| x`. `cp "my file"| x` with `my file` under `:doubled` does the same.
- Right answer: `replaced` is 13..13 and `inserted` is empty, as under `:posix`. NOTES.md says "When Tab changes nothing, its edit is an empty one at the cursor", and so does the comment on `Tab.completion`.
- What it did: `replaced` is 3..13 and `inserted` is `report.txt`. An editor that goes by the edit would mark its buffer as changed, and add an undo step that does nothing.

### For the owner to decide
These follow the documented rules, but could hurt a user. The worst is first.
1. **A comment or a second line becomes more arguments.** `rm old.txt # keep notes.txt` splits into five words, so a task runner would remove `notes.txt`. So would `rm old.txt`, a line feed and `cat notes.txt`. README.md says that `#` is ordinary and a line feed is a blank, but a stored command may well have either.
2. **A `~` is only expanded if the user typed it and Tab finished the word.** `mkdir -p ~/Do|` matches `~/Documents/` and `~/Downloads/`. Choosing the first with `complete`, as the demo's menu does, gives `'~/Documents/'`. With `new` typed after it, `sh` made a folder named `~` in the current one. Tab also escapes a `~` that it adds: `cd |` with the demo's `~/Shared files/` gives `cd \~/Shared\ files/|`.
3. **Control characters in a name are quoted, but stay in the line as they are.** `cat a|` with a name that holds an ESC puts that ESC in the line that the editor draws. And a joined line isn't safe to send to a terminal as keys: for `cat` and a word made of `a`, Ctrl-U, `touch ran` and CR, an interactive bash ran the `touch`. README.md names neither limit.
4. **`$'…'` gives another word, with no warning.** bash's `printf %q` writes a word with a tab in it as `$'a\tb'`, which splits into `$a\tb`. Its `$'it\'s\n'` is reported as incomplete. README.md says that `$` is ordinary, but doesn't name this kind of quote.
5. **A line's ending can stay in its last word.** `del a.txt` and CR LF gives `a.txt` with both under `:windows`, and with the CR under `:posix`. That follows README.md's table, so a caller has to trim a line that it reads from a file.
6. **Under `:windows`, the `\\` that begins a network path counts as one backslash just inside a closing mark.** `dir "\\|"` with the continuing `\Windows\` gives `dir "\Windows\\"|`, which is a local folder. Without the closing mark, there's no match. This is the owner's rule for halving.
