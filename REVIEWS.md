# Reviews

## 2027-01-07, at aad19ca
Below, `|` marks the cursor, and the convention is `:posix` unless it says otherwise.

### What was tried
All of it ran from a separate program that added the package with `stet add`.
- 600,000 random lines, cursors and candidates, under each convention and with `ignore_case` on and off, against a separate model of README.md's rules. They had quotes, backslashes, `=`, line breaks, NUL, characters of up to four bytes, and repeated candidates. No answer differed.
- 3,500 lines split and 2,000 lists joined, against dash and bash. Lines that Python's `shlex.join` and `list2cmdline` wrote from known words split back into them. No answer differed. Windows itself wasn't tried.
- A million words, marks, backslashes or candidates, including ties, repeats, names that differ only in case, and one huge word among small ones. Time grew in proportion. The slowest was 1.7 s, for a million matches of 400 bytes each.
- Bad cursors, README.md's examples, the demo, and the limits that README.md and NOTES.md name.

### Bugs
**1. Choosing one of Tab's matches, as README.md and the demo show, deletes the option before an `=`.** Each call does what it's documented to do. It's the two together that lose text.
- Input: `tar --file=BA|`, with the candidate `backup 1.tar` and `ignore_case: true`. Tab's match is `backup 1.tar`. Where case matters, README.md says to "pass the match to `complete`".
- Right answer: a line that reads as `tar` and `--file=backup 1.tar`. A match that was found after an `=` stands for just that part of the word, and Tab itself keeps `--file=`.
- What it did: `tar 'backup 1.tar'|`. Nothing in Tab's answer says that the match was for only part of the word.
- The demo's menu does the same without `ignore_case`. `show_tab("sort --output=my data.txt", 16)` offers `sort 'my report.pdf' data.txt`, so the output file becomes an input.

### For the owner to decide
These follow the documented rules, but could hurt a user. The worst is first.
1. **After a typed `$` in double quotes, Tab can turn a file's name into a command.** `cat "$|` with the files `$(touch ran)` and `notes` gives `cat "$(touch ran)" |`, and `sh` ran that `touch`. The user typed only the `$`. README.md warns that it's expanded, but not that whoever named the file chooses what runs. Outside a quote, the `(` is escaped.
2. **A shell obeys more of what was typed than the `$` and `~` that README.md names.** `rm *|` with the files `*.txt`, `a.txt` and `b.txt` has one match, and gives `rm *.txt |`. In `sh`, that removed all three. Likewise `cat Q&|` with `Q&A.txt` gives `cat Q&A.txt |`, which is two commands.
3. **`complete` deletes later arguments where a line is finished by accident.** The owner has accepted this for `cp "my fi| "other`. It also takes the destination from `cp my\| backup/`, and under `:windows` from `xcopy "C:\src\|" "D:\dst\"`. An apostrophe does the like before the cursor: `echo don't cp my|` with `my file` gives `echo 'my file'|`. Tab changes none of these lines.
4. **A `!` is written as it is in double quotes.** `printf %s "a|` with `a!!b` gives `printf %s "a!!b"`, from Tab and from `complete`. An interactive bash put its last command in place of the `!!`. README.md offers `complete` for a word that has to be literal, and names no exception.
5. **Tab can close a quote that was already closed further on,** if another is unclosed. `cp "my| file" "other` with `my file` gives `cp "my file"| file" "other`. That line counts as finished, and its last word is `file other`.
6. **A `:windows` line isn't escaped for a batch file.** `join(["run.bat", "a&calc"], :windows)` is `run.bat a&calc`. README.md says so, but a launcher may not know that the program it was given is one.
7. **With `ignore_case`, a prefix in the right case isn't extended past a difference in case.** This is the open question in NOTES.md. It includes a prefix whose last part is still empty: under `:windows`, `dir C:\|` with `C:\Program Files\` and `C:\program data\` doesn't change. The ticket's answer would break rule 10, and nothing is lost this way.
