import wordsplit { BadCursor, Convention, complete, locate, parse_partial }
import ./lines { Key, cursors, short_texts, typed, with_cursor }

fn completed(drawn: Str, word: Str, convention: Convention) -> Text {
  (line, cursor) = with_cursor(drawn)
  done = complete(line, cursor, word, convention)
  "{done.line[..done.cursor]}|{done.line[done.cursor..]}"
}

test "a completion replaces the whole word, and is quoted if it has to be" {
  expect completed("cp fi|xx y", "file", :posix) == "cp file| y"
  expect completed(`cp my\ | y`, "my file", :posix) == "cp 'my file'| y"
  expect completed(`cp my\|`, "", :posix) == "cp ''|"
  expect completed(`cd C:\m|`, `C:\my dir\`, :windows) == `cd "C:\my dir\\"|`
}

test "it keeps the user's kind of quote, and closes it" {
  expect completed(`cp "a|`, `a$"\`, :posix) == `cp "a\$\"\\"|`
  expect completed("cp \"|", "`", :posix) == "cp \"\\`\"|"
  expect completed(`cp 'it|' y`, "it's", :posix) == `cp 'it'\''s'| y`
  expect completed(`cp 'it|`, "it's", :doubled) == `cp 'it''s'|`
  expect completed(`cp "my dir/"f|`, "my dir/file", :posix) == `cp "my dir/file"|`
  expect completed(`cp --to="a|`, "--to=a b", :posix) == `cp "--to=a b"|`
}

test "between words, it adds one" {
  expect completed("|", "a", :posix) == "a|"
  expect completed("cp | y", "a b", :posix) == "cp 'a b'| y"
  expect completed("cp |\\\ny", "a", :posix) == "cp a| \\\ny"
  expect completed("cp \\|\ny", "a", :posix) == "cp a| \\\ny"
}

test "an unclosed quote doesn't cost the user the rest of the line" {
  expect completed(`cp "my fi| backup/`, "my file", :posix) == `cp "my file"| backup/`
  expect completed(`cp "my fi| "old files"`, "my file", :posix) == `cp "my file"| "old files"`
  expect completed(`cp "my fi|backup/`, "my file", :posix) == `cp "my file"| backup/`
  expect completed(`cp fi|"a b c`, "file", :posix) == `cp file| "a b c`
  expect completed(`cp fi|xx "a b`, "file", :posix) == `cp file| "a b`
  expect completed(`cd "C:\|" /q`, `C:\my dir`, :windows) == `cd "C:\my dir"| /q`
}

test "a cursor outside the line or inside a character is refused" {
  expect complete("é", each(-1, 1, 3), "a", :posix) fails BadCursor { .. }
}

fn expect_completes(line: Str, word: Str, convention: Convention) {
  was = parse_partial(line, convention)
  for cursor in cursors(line) {
    here = locate(line, cursor, convention)
    done = complete(line, cursor, word, convention)
    expect done.line == "{line[..done.replaced.start]}{done.inserted}{line[done.replaced.end..]}"

    now = parse_partial(done.line, convention)
    expect now.words[..here.index] == was.words[..here.index]
    expect now.words[here.index].text == word and now.words[here.index].span.end == done.cursor
    expect parse_partial(done.line[..done.cursor], convention).incomplete is none

    if was.incomplete is some(:quote(_)) {
      // Which words come later is a guess. So after the cursor, only a closing mark may be removed,
      // or the rest of a word that plainly ends.
      is_mark = done.replaced.end == cursor + 1 and line[cursor] == here.quote?.mark.byte
      ends_plainly = here.quote is none and done.replaced.end < line.size
      expect done.replaced.end <= cursor or is_mark or ends_plainly
      expect done.replaced.end <= (here.word?.span.end else cursor)
    } else {
      later = was.words[here.index + Int(here.word is not none)..]
      expect now.words[here.index + 1..].map(each => each.text) == later.map(each => each.text)
      expect now.incomplete is none or was.incomplete is not none
    }
  }
}

test "at each cursor of every short line, a completion reads back and spares the other words" {
  convention = each(Convention.all)
  word = each("b", "", `'é \"\`)
  for line in short_texts(5) { expect_completes(line, word, convention) }
}

test "every short word reads back, in each kind of quote" {
  convention = each(Convention.all)
  line = each("a", "'a", `"a`)
  for word in short_texts(5) { expect_completes(line, word, convention) }
}

test "the same holds for generated ones" (
  convention: Convention,
  line: List<Key>,
  word: List<Key>,
) {
  expect_completes(typed(line), typed(word), convention)
}
