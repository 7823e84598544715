import wordsplit { BadCursor, Candidate, Convention, choose }
import ./lines { file, folder, with_cursor }

fn chosen(
  drawn: Str,
  candidate: Candidate,
  convention: Convention = :posix,
  ignore_case: Bool = false,
) -> Text {
  (line, cursor) = with_cursor(drawn)
  done = choose(line, cursor, convention, candidate, ignore_case)
  "{done.line[..done.cursor]}|{done.line[done.cursor..]}"
}

test "where Tab edits, choosing only adds to what was typed" {
  expect chosen("mkdir -p ~/Do|", folder("~/Documents/")) == "mkdir -p ~/Documents/|"
  expect chosen("cd ~/do|", folder("~/Documents/"), ignore_case: true) == "cd ~/documents/|"
  expect chosen("cd ~/|", folder("~/")) == "cd ~/|"
  expect chosen("sort --output=my| data.txt", file("my report.pdf"))
    == `sort --output=my\ report.pdf| data.txt`
  expect chosen(`cat "a"\!"|`, file("a!b")) == `cat "a"\!"b" |`
  expect chosen(`cd "my| x`, folder("my dir/"), each(Convention.all)) == `cd "my dir/| x`
}

test "inside a word, it's a completion with the kept text and the match" {
  expect chosen("sort --output=m|y data.txt", file("my report.pdf"))
    == "sort '--output=my report.pdf'| data.txt"
  expect chosen("sort --output=M|y", file("my report.pdf"), :windows, ignore_case: true)
    == `sort "--output=my report.pdf"|`
  expect chosen("mkdir -p ~/D|o", folder("~/Documents/")) == "mkdir -p '~/Documents/'|"
}

test "after something that a shell would obey, the whole name is quoted" {
  expect chosen(`cat "$|`, file("$(touch ran)")) == `cat "\$(touch ran)"|`
  expect chosen("rm *|", file("*.txt")) == "rm '*.txt'|"
  expect chosen("cat Q&|", file("Q&A.txt")) == "cat 'Q&A.txt'|"
  expect chosen("cat #|", file("#notes#")) == "cat '#notes#'|"
}

test "a candidate that doesn't match changes nothing" {
  drawn = each("tar --file=BA|", "tar --file=B|A")
  expect chosen(drawn, file("backup 1.tar"), each(Convention.all)) == drawn
}

test "a cursor outside the line or inside a character is refused" {
  expect choose("é", each(-1, 1, 3), each(Convention.all), file("é")) fails BadCursor { .. }
}
