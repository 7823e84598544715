import wordsplit { BadCursor, Candidate, Convention, Span, complete, tab }
import ./lines { draw, file, folder, with_cursor }

fn matches(drawn: Str, candidates: [Candidate], ignore_case: Bool = false) -> List<Candidate> {
  (line, cursor) = with_cursor(drawn)
  tab(line, cursor, :posix, candidates, ignore_case).matches
}

fn tabbed(
  drawn: Str,
  candidates: [Candidate],
  convention: Convention = :posix,
  ignore_case: Bool = false,
) -> Text {
  (line, cursor) = with_cursor(drawn)
  draw(tab(line, cursor, convention, candidates, ignore_case).completion)
}

test "the matches begin with the prefix, byte for byte, and come in order, each once" {
  cafes = [file("my café"), file("notes"), file("my cafè"), file("my café")]
  expect matches(`cp "my|`, cafes) == [file("my café"), file("my cafè")]
  expect matches("ls a|", [file("ab"), file("Ab"), file("ba"), file("a")])
    == [file("ab"), file("a")]
  expect matches("ls |", [file("b"), file("")]) == [file("b"), file("")]
  expect matches("ls z|", [file("a")]) == []
  expect matches("ls |", []) == []
}

test "a candidate that's given both ways is continuing" {
  expect matches("|", [file("a"), file("b"), folder("a")]) == [folder("a"), file("b")]
  expect matches("|", [folder("a"), file("b"), file("a")]) == [folder("a"), file("b")]
}

test "if nothing else matches, what follows the first = does" {
  expect matches("tar --file=ba|", [file("backup 1.tar"), file("notes")]) == [file("backup 1.tar")]
  expect matches("a=b|", [file("bc"), file("a=bd")]) == [file("a=bd")]
  expect matches("a=b=c|", [file("cd"), file("b=ce")]) == [file("b=ce")]
  expect matches("a=b=c|", [file("cd")]) == []
  expect matches("a|=b", [file("bc")]) == []
}

test "the kept text is what comes before the part of the prefix that matched" {
  backup = file("backup 1.tar")
  kept = tab("tar --file=BA", 13, :posix, [backup], ignore_case: true).kept
  expect kept == "--file="
  expect complete("tar --file=BA", 13, kept + backup.word, :posix).line
    == "tar '--file=backup 1.tar'"
  expect tab(`"a b"=c=`, 8, :posix, [file("c=d")]).kept == "a b="
  expect tab("make CC=g", 9, :posix, [file("CC=gcc"), file("go")], each(false, true)).kept == ""
  expect tab("tar --file=zz", 13, :posix, [backup], each(false, true)).kept == ""
}

test "a cursor outside the line or inside a character is refused" {
  at = each(Int.min_value(), -1, 1, 3, Int.max_value())
  expect tab("é", at, each(Convention.all), [file("é")]) fails BadCursor { .. }
}

test "outside a POSIX quote, what was typed stays, and the addition has backslashes" {
  expect tabbed("cd ~/Doc|", [folder("~/Documents/"), folder("~/Downloads/")]) == "cd ~/Documents/|"
  expect tabbed(`cp my\ f| dest`, [file("my file (1).txt")]) == `cp my\ file\ \(1\).txt| dest`
  expect tabbed(`cp "a b"|`, [folder(`a b'é"$\`)]) == `cp "a b"\'é\"\$\\|`
  expect tabbed(`cp a\\|`, [folder(`a\b`)]) == `cp a\\b|`
  expect tabbed("cd |", [folder("~/")]) == `cd \~/|`
  expect tabbed("cp a|", [file("a\nb\n")]) == "cp a'\n'b'\n' |"
}

test "a control character is escaped, but stays in the line as it is" {
  expect tabbed("cat a|", [file("a\u{1b}b")]) == "cat a\\\u{1b}b |"
}

test "only what's added is escaped, so a shell still expands a $ that was typed" {
  expect tabbed("cat $H|", [file("$HOME")]) == "cat $HOME |"
  expect tabbed("cat |", [file("$HOME")]) == `cat \$HOME |`
}

test "after something that a shell would obey, Tab only reports the matches" {
  (drawn, name) = each(
    (`cat "$|`, "$(touch ran)"),
    ("rm *|", "*.txt"),
    ("cat Q&|", "Q&A.txt"),
    ("cat #|", "#notes#"),
    (`cat "Hello!|`, "Hello!World.txt"),
    (`cd ${HOME}/|`, `${HOME}/notes`),
  )
  expect matches(drawn, [file(name), file("a.txt")]) == [file(name)]
  expect tabbed(drawn, [file(name), file("a.txt")]) == drawn
}

test "Tab still edits if that's escaped or quoted, in another word, or under another convention" {
  expect tabbed(`cat Q\&|`, [file("Q&A.txt")]) == `cat Q\&A.txt |`
  expect tabbed(`cat "Q&|`, [file("Q&A.txt")]) == `cat "Q&A.txt" |`
  expect tabbed("cat '$|", [file("$(touch ran)")]) == "cat '$(touch ran)' |"
  expect tabbed("ls *; cat Q|", [file("Q&A.txt")]) == `ls *; cat Q\&A.txt |`
  expect tabbed("cat Q&|", [file("Q&A.txt")], each(:windows, :doubled)) == "cat Q&A.txt |"
}

test "a variable's name doesn't stop Tab, and nor does a # inside a word" {
  expect tabbed("cd $HOME/Doc|", [folder("$HOME/Documents/")]) == "cd $HOME/Documents/|"
  expect tabbed("cd C#|", [folder("C#/")]) == "cd C#/|"
}

test "an = is left bare only in an option" {
  expect tabbed("tar --fi|", [folder("--file=")]) == "tar --file=|"
  expect tabbed("tar |", [folder("--file=")]) == "tar --file=|"
  expect tabbed("tar '-'|", [folder("-f=")]) == "tar '-'f=|"
  expect tabbed("env a|", [folder("a-b=")]) == `env a-b\=|`
}

test "a word keeps what comes before a value that matched" {
  candidates = [file("backup 1.tar"), file("notes")]
  expect tabbed("tar --file=ba|", candidates) == `tar --file=backup\ 1.tar |`
  expect tabbed("tar --file=ba|", candidates, each(:windows, :doubled))
    == `tar "--file=backup 1.tar" |`
  expect tabbed("tar --file=|", [file("")]) == "tar --file= |"
}

test "several matches give the beginning that they share, in whole characters" {
  convention = each(Convention.all)
  expect tabbed("git che|", [file("check"), file("checkout")], convention) == "git check|"
  expect tabbed("cp c|", [file("café"), file("cafè")], convention) == "cp caf|"
}

test "nothing changes with no match, or with nothing to add to a word that isn't done" {
  convention = each(Convention.all)
  expect tabbed("ls z|", [file("a")], convention) == "ls z|"
  expect tabbed(`ls a"b"|`, [file("abc"), file("abd")], convention) == `ls a"b"|`
  expect tabbed(`ls a"b"|`, [file("ab"), folder("ab")], convention) == `ls a"b"|`
  expect tabbed("ls |", [folder("")], convention) == "ls |"
}

test "a done word is followed by a space only at the end of the line" {
  convention = each(Convention.all)
  expect tabbed(each("ls |", "ls a|", "ls ab|"), [file("ab"), file("ab")], convention) == "ls ab |"
  expect tabbed(each("ls | c", "ls a| c", "ls ab| c"), [file("ab")], convention) == "ls ab| c"
}

test "a done word that's empty is written once" {
  expect tabbed(each("ls |", "ls ''|"), [file("")]) == "ls '' |"
  expect tabbed(each("ls |", `ls ""|`), [file("")], each(:windows, :doubled)) == `ls "" |`
}

test "outside a quote under the other conventions, the word is written afresh" {
  expect tabbed(`dir C:\Pro| /s`, [folder(`C:\Program Files\`)], :windows)
    == `dir "C:\Program Files\\"| /s`
  expect tabbed(`dir "C:\Program Files\\"a| /s`, [file(`C:\Program Files\app.exe`)], :windows)
    == `dir "C:\Program Files\app.exe"| /s`
  expect tabbed("cd my|", [folder("my dir/")], :doubled) == `cd "my dir/"|`
  expect tabbed("cd 'it'|", [folder("it's/")], :doubled) == "cd 'it''s/'|"
}

test "inside a word, or after half an escape, Tab only reports the matches" {
  drawn = each(`cp my\| backup/`, `cp my\|`, "cp m|y x", "cp |my", "cp \\|\n", "cp my|\\\n x")
  expect matches(drawn, [file("my file")]) == [file("my file")]
  expect tabbed(drawn, [file("my file")]) == drawn
}

test "a new word doesn't join the one on a continued line" {
  expect tabbed("cp |\\\ny", [each(file("a"), folder("a"))]) == "cp a| \\\ny"
  expect tabbed("cp a\\\n|", [file("ab")]) == "cp a\\\nb |"
}

test "in a quote, the addition is escaped as that quote needs" {
  expect tabbed("cat 'it|'", [file("it's")]) == `cat 'it'\''s' |`
  expect tabbed("cat 'it|'", [file("it's")], :doubled) == "cat 'it''s' |"
  expect tabbed(`cat "$a|`, [folder(`$a$ '"\`)]) == `cat "$a\$ '\"\\|`
  expect tabbed(`cat 'a\|`, [folder(`a\"\`)]) == `cat 'a\"\|`
  expect tabbed(`cat "a|"`, [folder(`a'"`)], :doubled) == `cat "a'""|"`
  expect tabbed(`cat "a|"`, [folder(`a\"`)], :windows) == `cat "a\\\"|"`
}

test "a ! is written outside POSIX double quotes, where an interactive bash would obey it" {
  hello = [file("Hello!World.txt")]
  expect tabbed(`cat "Hel|`, hello) == `cat "Hello"\!"World.txt" |`
  expect tabbed(`cat "a|"`, [file("a!!b")]) == `cat "a"\!""\!"b" |`
  expect tabbed("cat 'Hel|", hello) == "cat 'Hello!World.txt' |"
  expect tabbed(`cat "Hel|`, hello, each(:windows, :doubled)) == `cat "Hello!World.txt" |`

  both = [file("a!b"), file("a!c")]
  expect tabbed(each(`cat "a|`, `cat "a"\!"|`), both) == `cat "a"\!"|`
  expect matches(`cat "a"\!"|`, both) == both
}

test "a quote stays open or closed, with the cursor in it, until the word is done" {
  convention = each(Convention.all)
  cafes = [file("my café"), file("notes"), file("my cafè"), file("my café")]
  expect tabbed(each(`cp "my|`, `cp "my caf|`), cafes, convention) == `cp "my caf|`
  expect tabbed("cd 'my|' x", [folder("my dir/")]) == "cd 'my dir/|' x"
}

test "a done word's quote is closed, by the mark at the cursor if there is one" {
  convention = each(Convention.all)
  drawn = each(`x"|`, `x"|"`, `x"a|`, `x"a|"`)
  expect tabbed(drawn, [file("xa")], convention) == `x"a" |`
  expect tabbed(drawn + " b", [file("xa")], convention) == `x"a"| b`
  expect tabbed(each(`"|`, `"|"`), [file("")], convention) == `"" |`
}

test "Windows backslashes before the cursor are doubled or halved as the word needs" {
  expect tabbed(`dir "C:\|"`, [folder(`C:\my dir\`)], :windows) == `dir "C:\my dir\\"|`
  expect tabbed(`cl /out="C:\my|`, [folder(`C:\my dir\`)], :windows) == `cl /out="C:\my dir\|`
  expect tabbed(`dir "C:\my dir\\|"`, [file(`C:\my dir\a.txt`)], :windows)
    == `dir "C:\my dir\a.txt" |`
  expect tabbed(each(`"a\|`, `"a\|"`, `"a\\|"`), [file(`a\`)], :windows) == `"a\\" |`
  expect tabbed(`"a\|`, [folder(`a\"`)], :windows) == `"a\\\"|`
  expect tabbed(`"\\|`, [folder(`\\host`)], :windows) == `"\\host|`
}

test "with nothing to add, the cursor stays before a Windows mark" {
  drawn = each(`"a\|"`, `"a\\|"`)
  expect tabbed(drawn, [folder(`a\`)], :windows) == drawn
}

test "a quoted blank ends the word in a line with an unclosed quote" {
  expect tabbed(`cp "my fi| "other file"`, [file("my file")]) == `cp "my file"| "other file"`
  expect tabbed(`cp "my| x`, [folder("my dir/")]) == `cp "my dir/| x`
  expect tabbed(`cp "my| old" "x`, [file("my file")]) == `cp "my file"| old" "x`
  expect tabbed(`cd "C:\|" /q`, [folder(`C:\a`)], :windows) == `cd "C:\a|" /q`
}

test "elsewhere in a quote, Tab only reports the matches" {
  drawn = each(`cp "my fi| "other`, `"m|y"`, `"m|y`, `"m|"y`, `"my\|`, `"my| a" b\`, `my|" a`)
  expect matches(drawn, [file("my file")]) == [file("my file")]
  expect tabbed(drawn, [file("my file")]) == drawn
  expect tabbed(`"a\|" b"`, [file(`a\b`)], :windows) == `"a\|" b"`
  expect tabbed(`"a|"" b`, [file("ab")], :doubled) == `"a|"" b`
}

test "the edit is what was added, and any closing mark that the cursor passed" {
  added = tab("cd 'my' x", 6, :posix, [folder("my dir/")]).completion
  expect (added.replaced, added.inserted) == (Span { start: 6, end: 6 }, " dir/")
  closed = tab("cd 'my'", 6, :posix, [file("my dir")]).completion
  expect (closed.replaced, closed.inserted) == (Span { start: 6, end: 7 }, " dir' ")
  same = tab("cd my x", 4, :posix, [file("my dir")]).completion
  expect (same.replaced, same.inserted) == (Span { start: 4, end: 4 }, "")
}

test "a done word that's already written gives an empty edit at the cursor" {
  bare = tab("cp report.txt x", 13, :windows, [file("report.txt")]).completion
  expect (bare.replaced, bare.inserted) == (Span { start: 13, end: 13 }, "")
  quoted = tab(`cp "my file" x`, 12, :doubled, [file("my file")]).completion
  expect (quoted.replaced, quoted.inserted) == (Span { start: 12, end: 12 }, "")
}

test "case is ignored only on request" {
  programs = [folder(`C:\Program Files\`)]
  expect tabbed(`dir c:\pro| /s`, programs, :windows, ignore_case: true)
    == `dir "c:\program Files\\"| /s`
  expect tab(`dir c:\pro /s`, 10, :windows, programs, ignore_case: true).matches == programs
  expect tabbed(`dir c:\pro| /s`, programs, :windows, ignore_case: false) == `dir c:\pro| /s`
  expect tab(`dir c:\pro /s`, 10, :windows, programs).matches == []
}

test "the right case wins, and otherwise what was typed keeps its case" {
  convention = each(Convention.all)
  files = [file("README.md"), file("report.txt")]
  expect tabbed("type re|", files, convention, ignore_case: true) == "type report.txt |"
  expect tabbed("type rea|", files, convention, ignore_case: true) == "type reaDME.md |"
  expect tabbed("cat readme|", [file("README")], convention, ignore_case: true) == "cat readme |"
}

test "what the matches share in any case is spelled as in the first" {
  notes = [file("My Notes 1.txt"), file("MY NOTES 2.txt")]
  expect tabbed(`cat "my|`, notes, ignore_case: true) == `cat "my Notes |`
  expect matches(`cat "my|`, notes, ignore_case: true) == notes
  expect tabbed(`cat "my|`, notes.reversed(), ignore_case: true) == `cat "my NOTES |`
}

test "candidates that differ only in case are separate matches" {
  readmes = [file("README"), file("Readme")]
  expect tabbed("cat r|", readmes, ignore_case: true) == "cat rEADME|"
  expect matches("cat r|", readmes, ignore_case: true) == readmes
  expect matches("cat r|", readmes + [folder("Readme"), file("README")], ignore_case: true)
    == [file("README"), folder("Readme")]
}

test "matches in the right case are extended byte for byte, or a second Tab would choose" {
  readmes = [file("README"), file("Readme")]
  drawn = each("cat |", "cat R|")
  expect tabbed(drawn, readmes, ignore_case: true) == "cat R|"
  expect matches(drawn, readmes, ignore_case: true) == readmes
  expect tabbed("cc --in=m|", [file("main.C"), file("main.c")], ignore_case: true)
    == "cc --in=main.|"
}

test "the whole prefix is tried in both ways before what follows its =" {
  expect tabbed("tar --file=ba|", [file("Backup 1.tar")], ignore_case: true)
    == `tar --file=backup\ 1.tar |`
  expect tabbed("make CC=g|", [file("cc=gcc"), file("go")], ignore_case: true) == "make CC=gcc |"
  expect matches("make CC=g|", [file("cc=gcc"), file("go")], ignore_case: true) == [file("cc=gcc")]
  expect matches("make CC=g|", [file("GCC"), file("go")], ignore_case: true) == [file("go")]
}

test "only the case of A to Z is ignored" {
  drawn = each("cat é|", "cat [|", "cat @|")
  others = [file("École"), file("\{a"), file("`a")]
  expect matches(drawn, others, ignore_case: true) == []
  expect tabbed(drawn, others, ignore_case: true) == drawn

  cafes = [file("café"), file("Cafè")]
  expect matches("cat CAF|", cafes, ignore_case: true) == cafes
  expect tabbed("cat CAF|", cafes, ignore_case: true) == "cat CAF|"
  expect tabbed("cat a|", [file("AZ["), file("Az\{")], ignore_case: true) == "cat aZ|"
}

test "ignoring case doesn't change how Tab quotes, or where it edits" {
  expect tabbed("cat 'IT|'", [file("it's")], :doubled, ignore_case: true) == "cat 'IT''s' |"
  expect matches("cp M|y x", [file("my file")], ignore_case: true) == [file("my file")]
  expect tabbed("cp M|y x", [file("my file")], ignore_case: true) == "cp M|y x"
}
