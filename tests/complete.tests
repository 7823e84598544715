import wordsplit { BadCursor, Convention, Mark, Span, complete, join, locate, parse_partial, quote }
import ./lines { Key, cursors, draw, short_texts, text_of, with_cursor }

fn completed(drawn: Str, word: Str, convention: Convention) -> Text {
  (line, cursor) = with_cursor(drawn)
  draw(complete(line, cursor, word, convention))
}

test "a completion replaces the whole word, and is quoted if it has to be" {
  expect completed("cp fi|xx y", "file", :posix) == "cp file| y"
  expect completed(`cp my\ | y`, "my file", :posix) == "cp 'my file'| y"
  expect completed(`cp my\|`, "", :posix) == "cp ''|"
  expect completed(`cd C:\m|`, `C:\my dir\`, :windows) == `cd "C:\my dir\\"|`
}

test "it keeps the user's kind of quote, and closes it" {
  expect completed(`cp "a|`, `a$"\`, :posix) == `cp "a\$\"\\"|`
  expect completed("cp \"|", "`", :posix) == "cp \"\\`\"|"
  expect completed(`cp 'it|' y`, "it's", :posix) == `cp 'it'\''s'| y`
  expect completed(`cp 'it|`, "it's", :doubled) == `cp 'it''s'|`
  expect completed(`cp "my dir/"f|`, "my dir/file", :posix) == `cp "my dir/file"|`
  expect completed(`cp --to="a|`, "--to=a b", :posix) == `cp "--to=a b"|`
}

test "it writes a ! outside POSIX double quotes" {
  expect completed(`cat "Hel|`, "Hello!World.txt", :posix) == `cat "Hello"\!"World.txt"|`
  expect completed(`cat "|`, "!", :posix) == `cat ""\!""|`
  expect completed(`cat "|`, "a!!b", each(:windows, :doubled)) == `cat "a!!b"|`
}

test "a control character is quoted, but stays in the line as it is" {
  expect completed("cat a|", "a\u{1b}b", :posix) == "cat 'a\u{1b}b'|"
}

test "its edit replaces the word even if the text comes out the same" {
  same = complete("cp a x", 4, "a", :posix)
  expect (same.replaced, same.inserted) == (Span { start: 3, end: 4 }, "a")
}

test "between words, it adds one" {
  expect completed("|", "a", :posix) == "a|"
  expect completed("cp | y", "a b", :posix) == "cp 'a b'| y"
  expect completed("cp |\\\ny", "a", :posix) == "cp a| \\\ny"
  expect completed("cp \\|\ny", "a", :posix) == "cp a| \\\ny"
}

test "with an unclosed quote, a closed word with no blank after the cursor is replaced whole" {
  expect completed(`cp fi|xx "a b`, "file", :posix) == `cp file| "a b`
  expect completed(`cp "my f|ile" a "other`, "my fig", :posix) == `cp "my fig"| a "other`
}

test "a word with a quoted or escaped blank after the cursor loses nothing after the cursor" {
  expect completed(`cp "my| old file" "other`, "my fig", :posix) == `cp "my fig"| old file" "other`
  expect completed(`cp "my f| "old files"`, "my fig", :posix) == `cp "my fig"| "old files"`
  expect completed(`cp "my fi| backup/`, "my file", :posix) == `cp "my file"| backup/`
  expect completed(`cp "my fi| "old files"`, "my file", :posix) == `cp "my file"| "old files"`
  expect completed(`cp "a| --to="b c"`, "x", :posix) == `cp "x"| --to="b c"`
  expect completed(`cp "a| "b c"/d "e f"`, "x", :posix) == `cp "x"| "b c"/d "e f"`
  expect completed(`cp "a| 'b"c d' e`, "x", :posix) == `cp "x"| 'b"c d' e`
  expect completed(`cp "a| b"/c d "e`, "x", :posix) == `cp "x"| b"/c d "e`
  expect completed(`cp "a| b"/c d it's`, "x", :posix) == `cp "x"| b"/c d it's`
  expect completed(`git "fi| -m "\"hi\" there"`, "x", :posix) == `git "x"| -m "\"hi\" there"`
  expect completed(`cut "fi| my\ file -d " "`, "x", :posix) == `cut "x"| my\ file -d " "`
  expect completed(`git "fi| --m="fix: "`, "file", :posix) == `git "file"| --m="fix: "`
  expect completed(`cut "fi| -d" "`, "file", :posix) == `cut "file"| -d" "`
  expect completed(`cp "fi| "a"" b"`, "x", :doubled) == `cp "x"| "a"" b"`
  expect completed(`awk 'pr| -F' ' data`, "print", :doubled) == `awk 'print'| -F' ' data`
  expect completed(`cp a|b\ c "d`, "x", :posix) == `cp x| b\ c "d`
  expect completed(`cp |"my fi "old files"`, "new", :posix) == `cp "new"| "my fi "old files"`
}

test "nor does a word whose own quote is the unclosed one" {
  expect completed(`cp "my fi|backup/`, "my file", :posix) == `cp "my file"| backup/`
  expect completed(`cp fi|"a b c`, "file", :posix) == `cp file| "a b c`
}

test "those words do lose a closing mark that's right at the cursor" {
  expect completed(`cp "a|"b" c" "d`, "x", :posix) == `cp "x"| b" c" "d`
  expect completed(`cd "C:\|" /q`, `C:\my dir`, :windows) == `cd "C:\my dir"| /q`
  expect completed(`cd "C:\|" "a b"`, "x", :windows) == `cd "x"| "a b"`
  expect completed(`cd "C:\|" -d " "`, "x", :windows) == `cd "x"| -d " "`
}

test "the rule is the same under each convention, wherever a later word leaves its quote open" {
  convention = each(Convention.all)
  later = each(`a b "other`, `a --to="other`, `a "`, `"a b" c" d`)
  first = each(`"my f|ile"`, `"my d|ir"/file`, `"my f|"ile`)
  expect completed("cp {first} {later}", "my file", convention) == `cp "my file"| ` + later
  expect completed(`cp "my| old file" ` + later, "my file", convention)
    == `cp "my file"| old file" ` + later
}

test "and it's the same however the later words are quoted" {
  convention = each(Convention.all)
  later = each(`-m "fix: "`, `-d " "`, `a b "  c"`, `-c "echo 'hi"`, `--a="b" -d " "`)
  expect completed(`run "fi| ` + later, "file", convention) == `run "file"| ` + later
}

test "a blank is one of the convention's own" {
  expect completed("cp \"a|\rb\" \"c", "x", :doubled) == "cp \"x\"|\rb\" \"c"
  expect completed("cp \"a|\rb\" \"c", "x", each(:posix, :windows)) == "cp \"x\"| \"c"
}

test "with no unclosed quote, the whole word is replaced, even if its marks paired up by accident" {
  expect completed(`cp "my| old file" dest`, "my fig", :posix) == `cp "my fig"| dest`
  expect completed(`cp "my| old file" dest\`, "my fig", :posix) == `cp "my fig"| dest\`
  expect completed(`cp "my fi| "other`, "my file", :posix) == `cp "my file"|`
}

test "a cursor outside the line or inside a character is refused" {
  expect complete("é", each(-1, 1, 3), "a", :posix) fails BadCursor { .. }
}

fn first_blank(text: Str, convention: Convention) -> Int? {
  match convention {
    :posix => text.find_in(ascii_set(" \t\n"))
    :windows => text.find_in(ascii_set(" \t"))
    :doubled => text.find_in(ascii_set(" \t\n\r"))
  }
}

fn word_has_blank_after(line: Str, cursor: Int, convention: Convention) -> Bool {
  word = locate(line, cursor, convention).word else return false
  first_blank(line[cursor..word.span.end], convention) is not none
}

fn expect_completes(line: Str, word: Str, convention: Convention) {
  was = parse_partial(line, convention)
  for cursor in cursors(line) {
    here = locate(line, cursor, convention)
    now = complete(line, cursor, word, convention)
    expect now.line == "{line[..now.replaced.start]}{now.inserted}{line[now.replaced.end..]}"

    parsed = parse_partial(now.line, convention)
    expect parsed.words[..here.index] == was.words[..here.index]
    expect parsed.words[here.index].text == word and parsed.words[here.index].span.end == now.cursor
    expect parse_partial(now.line[..now.cursor], convention).incomplete is none

    now_later = parsed.words[here.index + 1..].map(each => each.text)
    later = was.words[here.index + Int(here.word is not none)..].map(each => each.text)
    expect now.replaced.end <= (here.word?.span.end else cursor)
    if now.replaced.end < (here.word?.span.end else 0) {
      // The rest of the word is taken for other words, so only a closing mark may be removed.
      is_mark = now.replaced.end == cursor + 1 and line[cursor] == here.quote?.mark.byte
      expect was.incomplete is some(:quote(_)) and (now.replaced.end == cursor or is_mark)
      expect later.is_empty() or word_has_blank_after(line, cursor, convention)
    } else {
      expect now_later == later
      expect parsed.incomplete is none or was.incomplete is not none
    }

    if was.incomplete is some(:quote(_)) and here.word?.span.end == line.size {
      expect now.replaced.end <= cursor + Int(here.quote is not none)
    }
  }
}

test "at each cursor of every short line, a completion reads back and spares the other words" {
  convention = each(Convention.all)
  word = each("b", "", `'é \"\`)
  for line in short_texts(5) { expect_completes(line, word, convention) }
}

test "every short word reads back, in each kind of quote" {
  convention = each(Convention.all)
  line = each("a", "'a", `"a`)
  for word in short_texts(5) { expect_completes(line, word, convention) }
}

test "the same holds for generated ones" (
  convention: Convention,
  line: List<Key>,
  word: List<Key>,
) {
  expect_completes(text_of(line), text_of(word), convention)
}

test "beginning a quoted word at the end of a line only matters to a word with a blank ahead" (
  convention: Convention,
  keys: List<Key>,
) {
  line = text_of(keys)
  if parse_partial(line, convention).incomplete is not none { return }
  for cursor in cursors(line) {
    finished = complete(line, cursor, "b", convention)
    now = complete(line + ` "z`, cursor, "b", convention)
    if word_has_blank_after(line, cursor, convention) {
      is_mark = line[cursor] == locate(line, cursor, convention).quote?.mark.byte
      expect now.line[..now.cursor] == finished.line[..finished.cursor]
      expect now.replaced.end == cursor + Int(is_mark)
    } else {
      expect now.line == finished.line + ` "z`
    }
  }
}

// This doesn't ask where the cursor's word ends, since a stray quote makes that unreliable.
fn expect_keeps_from_a_blank_on(line: Str, convention: Convention) {
  if parse_partial(line, convention).incomplete is not some(:quote(_)) { return }
  for cursor in cursors(line) {
    blank = first_blank(line[cursor..], convention) else continue
    now = complete(line, cursor, "b", convention)
    expect now.line[now.cursor..].ends_with(line[cursor + blank..])
  }
}

test "in every short line with an unclosed quote, all is kept from the next blank on" {
  convention = each(Convention.all)
  for line in short_texts(5) { expect_keeps_from_a_blank_on(line, convention) }
}

test "it's kept in a generated line too" (convention: Convention, keys: List<Key>) {
  expect_keeps_from_a_blank_on(text_of(keys), convention)
}

// Writes a word as `quote` does, or else in the quotes that a user chose, where they exist.
fn written(word: Str, mark: Mark?, convention: Convention) -> Text {
  chosen = mark else return quote(word, convention)
  opening = if chosen is :single and convention is not :windows { "'" } else { `"` }
  complete(opening, 1, word, convention).line
}

// The user goes back into a good line, and types `begun`, which leaves a quote open. The answer is
// known from how the line was built, and not from how it now splits.
fn expect_keeps(earlier: Str, begun: Str, later: Str, convention: Convention) {
  line = "{earlier} {begun} {later}"

  // A POSIX backslash can make the marks pair up after all, and a finished line is believed.
  is_open = parse_partial(line, convention).incomplete is some(:quote(_))
  if convention is :posix and later.contains(`\`) and not is_open { return }

  now = complete(line, earlier.size + 1 + begun.size, "new", convention)
  expect now.line == "{earlier} {begun[..1]}new{begun[..1]} {later}"
}

test "beginning a quoted word before any short word, and completing it, keeps that word" {
  convention = each(Convention.all)
  begun = written("fi", each(Mark.all), convention)[..3]
  mark: Mark? = each(none, :single, :double)
  for word in short_texts(5) {
    expect_keeps("cp", begun, written(word, mark, convention), convention)
  }
}

test "beginning one among generated words keeps them all" (
  convention: Convention,
  earlier: List<List<Key>>,
  prefix: List<Key>,
  mark: Mark,
  later: List<(List<Key>, Mark?)>,
) {
  earlier_words = earlier.map(text_of)
  closed = written(text_of(prefix), mark, convention)
  rest = later.map(((keys, chosen)) => written(text_of(keys), chosen, convention)).join(" ")
  expect_keeps(join(earlier_words, convention), closed[..closed.size - 1], rest, convention)
}
