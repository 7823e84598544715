import wordsplit { BadCursor, Convention, OpenQuote, complete, locate, parse_partial }
import ./lines { Key, cursors, short_texts, text_of, with_cursor }

// The index, the whole word, the prefix, and where the open quote is.
fn found(drawn: Str, convention: Convention) -> (Int, Text?, Text, Int?) {
  (line, cursor) = with_cursor(drawn)
  here = locate(line, cursor, convention)
  (here.index, here.word?.text, here.prefix, here.quote?.at)
}

test "a cursor that touches a word is in it" {
  expect found("cp |file x", :posix) == (1, "file", "", none)
  expect found("cp fi|le x", :posix) == (1, "file", "fi", none)
  expect found("cp file| x", :posix) == (1, "file", "file", none)
}

test "between words, the index is a new word's" {
  expect found("|", :posix) == (0, none, "", none)
  expect found("| cp", :posix) == (0, none, "", none)
  expect found("cp | x", :posix) == (1, none, "", none)
  expect found("cp x |", :posix) == (2, none, "", none)
  expect found("cp \\|\n x", :posix) == (1, none, "", none)
}

test "a cursor is in a quote from its opening mark to its closing one" {
  expect found(`cp |"a b"`, :posix) == (1, "a b", "", none)
  expect found(`cp "|a b"`, :posix) == (1, "a b", "", 3)
  expect found(`cp "a b|"`, :posix) == (1, "a b", "a b", 3)
  expect found(`cp "a b"|`, :posix) == (1, "a b", "a b", none)
  expect found(`cp 'it''s |`, :doubled) == (1, "it's ", "it's ", 3)
  expect locate(`é a"b"'c`, 9, :posix).quote == OpenQuote { mark: :single, at: 7 }
}

test "no quote is reported between the halves of a doubled mark" {
  expect found(`"a"|"b"`, each(:windows, :doubled)) == (0, `a"b`, "a", none)
}

test "half an escape isn't in the prefix, but a Windows backslash is" {
  expect found(`cp a\| b`, :posix) == (1, "a b", "a", none)
  expect found(`cp \|`, :posix) == (1, "", "", none)
  expect found(`cd "C:\|"`, :windows) == (1, `C:"`, `C:\`, 3)
}

test "on Windows, an even run of backslashes before a mark is halved in the prefix" {
  expect found(`dir "C:\my dir\\|"`, :windows) == (1, `C:\my dir\`, `C:\my dir\`, 4)
  expect locate(`dir "C:\my dir\\"`, 16, :windows).quote == OpenQuote { mark: :double, at: 4 }
  expect found(`a\\|"b c"`, :windows) == (0, `a\b c`, `a\`, none)
  expect found(`é\\""\\\\|"`, :windows) == (0, `é\\\`, `é\\\`, none)
}

test "any other run is left as it was typed" {
  expect found(`dir "C:\|"`, :windows) == (1, `C:"`, `C:\`, 4)
  expect found(`dir "C:\my dir\\|`, :windows) == (1, `C:\my dir\\`, `C:\my dir\\`, 4)
  expect found(`"a\\\|"`, :windows) == (0, `a\"`, `a\\\`, 0)
  expect found(`"a\\|\\"`, :windows) == (0, `a\\`, `a\\`, 0)
  expect found(`a\\|'`, :windows) == (0, `a\\'`, `a\\`, none)
  expect found(`"a\\|"`, :doubled) == (0, `a\\`, `a\\`, 0)
  expect found(`'a\\|"'`, :posix) == (0, `a\\"`, `a\\`, 0)
}

test "a cursor outside the line or inside a character is refused" {
  at = each(Int.min_value(), -1, 1, 3, Int.max_value())
  expect locate("é", at, :posix) fails BadCursor { .. }
  expect "{BadCursor { at: 1 }}" == "byte 1 isn't the start of a character or the end of the line"
}

// Types an X at each cursor, and sees where splitting finds it. Just after a backslash, the X could
// change what that backslash means, so the examples above cover those cursors.
fn expect_typing_agrees(line: Str, convention: Convention) {
  for cursor in cursors(line) {
    here = locate(line, cursor, convention)
    touched = parse_partial(line, convention).words
      .filter(word => { word.span.start <= cursor <= word.span.end })

    expect touched.size <= 1 and here.word == touched.first()
    if line[..cursor].ends_with(`\`) { continue }

    words = parse_partial("{line[..cursor]}X{line[cursor..]}", convention).words
    expect words[here.index].text.starts_with("{here.prefix}X")

    // A space stays in the word exactly when the cursor is in a quote.
    spaced = parse_partial("{line[..cursor]}X X", convention).words
    expect spaced[here.index].text.ends_with("X X") == (here.quote is not none)
  }
}

test "in every short line, typing at the cursor lands where it was said to be" {
  convention = each(Convention.all)
  for line in short_texts(5) { expect_typing_agrees(line, convention) }
}

test "the same holds in a generated line" (convention: Convention, keys: List<Key>) {
  expect_typing_agrees(text_of(keys), convention)
}

// The user completes a quoted word, and steps back over its closing mark to go on with it.
fn expect_can_go_on(word: Str, convention: Convention) {
  for begun in [`cd "`, `cd '`] {
    open = locate(begun, begun.size, convention).quote else continue
    now = complete(begun + " x", begun.size, word, convention)
    here = locate(now.line, now.cursor - 1, convention)
    expect (here.prefix, here.quote?.mark) == (word, open.mark)
  }
}

test "just inside the closing mark of any short completed word, the prefix is that word" {
  convention = each(Convention.all)
  for word in short_texts(5) { expect_can_go_on(word, convention) }
}

test "it is for a generated word too" (convention: Convention, keys: List<Key>) {
  expect_can_go_on(text_of(keys), convention)
}
