import wordsplit { BadCursor, Candidate, Convention, Span, choose, tab }
import ./lines { draw, file, folder, with_cursor }

fn chosen(
  drawn: Str,
  candidate: Candidate,
  convention: Convention = :posix,
  ignore_case: Bool = false,
) -> Text {
  (line, cursor) = with_cursor(drawn)
  draw(choose(line, cursor, convention, candidate, ignore_case))
}

test "where Tab edits, choosing only adds to what was typed" {
  expect chosen("mkdir -p ~/Do|", folder("~/Documents/")) == "mkdir -p ~/Documents/|"
  expect chosen("cd ~/do|", folder("~/Documents/"), ignore_case: true) == "cd ~/documents/|"
  expect chosen("cd ~/|", folder("~/")) == "cd ~/|"
  expect chosen("sort --output=my| data.txt", file("my report.pdf"))
    == `sort --output=my\ report.pdf| data.txt`
  expect chosen(`cat "a"\!"|`, file("a!b")) == `cat "a"\!"b" |`
  expect chosen(`cd "my| x`, folder("my dir/"), each(Convention.all)) == `cd "my dir/| x`
}

test "inside a word, it's a completion with the kept text and the match" {
  expect chosen("sort --output=m|y data.txt", file("my report.pdf"))
    == "sort '--output=my report.pdf'| data.txt"
  expect chosen("sort --output=M|y", file("my report.pdf"), :windows, ignore_case: true)
    == `sort "--output=my report.pdf"|`
  expect chosen("mkdir -p ~/D|o", folder("~/Documents/")) == "mkdir -p '~/Documents/'|"
}

test "after something that a shell would obey, the whole name is quoted" {
  expect chosen(`cat "$|`, file("$(touch ran)")) == `cat "\$(touch ran)"|`
  expect chosen("rm *|", file("*.txt")) == "rm '*.txt'|"
  expect chosen("cat Q&|", file("Q&A.txt")) == "cat 'Q&A.txt'|"
  expect chosen("cat #|", file("#notes#")) == "cat '#notes#'|"
}

test "where Tab doesn't edit, it has a completion's limits" {
  expect chosen(`cp my\| backup/`, file("my file")) == "cp 'my file'|"
  expect chosen(`cp m|y "other`, file("my file")) == `cp 'my file'| "other`
}

test "it keeps the user's kind of quote" {
  expect chosen("cd 'i|t' x", folder("it's/"), :doubled) == "cd 'it''s/'| x"
  expect chosen(`dir "C:\|"`, folder(`C:\my dir\`), :windows) == `dir "C:\my dir\\"|`
}

test "a backslash in double quotes doesn't escape a !, so only choosing writes that name" {
  name = file(`a\!b`)
  pressed = tab(`cat "a\!`, 8, :posix, [name])
  expect pressed.matches == [name]
  expect draw(pressed.completion) == `cat "a\!|`
  expect chosen(`cat "a\!|`, name) == `cat "a\\"\!"b"|`
}

test "in Tab's new line, what Tab added counts as typed, and keeps its case" {
  readmes = [file("README"), file("Readme")]
  expect draw(tab("cat r", 5, :posix, readmes, ignore_case: true).completion) == "cat rEADME|"
  expect chosen("cat r|", file("Readme"), ignore_case: true) == "cat readme |"
  expect chosen("cat rEADME|", file("Readme"), ignore_case: true) == "cat rEADME |"
}

test "choosing a word that's already written gives an empty edit at the cursor" {
  same = choose("cp a x", 4, :posix, file("a"))
  expect (same.replaced, same.inserted) == (Span { start: 4, end: 4 }, "")
}

test "a candidate that doesn't match changes nothing" {
  drawn = each("tar --file=BA|", "tar --file=B|A")
  expect chosen(drawn, file("backup 1.tar"), each(Convention.all)) == drawn
}

test "a cursor outside the line or inside a character is refused" {
  expect choose("é", each(-1, 1, 3), each(Convention.all), file("é")) fails BadCursor { .. }
}
