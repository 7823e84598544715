import wordsplit { OpenQuote, Span, Word, parse, parse_partial }

fn word(text: Str, start: Size, end: Size, sources: List<Size>) -> Word {
  Word { text, span: Span { start, end }, sources }
}

test "a word's span has its quotes, and its sources skip them" {
  expect parse(` a"b c"\d ''`, :posix)
    == [word("ab cd", 1, 9, [1, 3, 4, 5, 8]), word("", 10, 12, [])]
}

test "positions count bytes" {
  expect parse(`é 'é'`, :posix) == [word("é", 0, 2, [0, 1]), word("é", 3, 7, [4, 5])]
}

test "a word begins at its first escape, but not at a joined line" {
  expect parse("\\a \\\nb\\\nc", :posix) == [word("a", 0, 2, [1]), word("bc", 5, 9, [5, 8])]
}

test "halved backslashes map to the first half, and a doubled quote to its second mark" {
  expect parse(`\\\\\"a\`, :windows) == [word(`\\"a\`, 0, 8, [0, 1, 5, 6, 7])]
  expect parse(`'a''b'`, :doubled) == [word("a'b", 0, 6, [1, 3, 4])]
}

test "an unfinished line's last word is what has been typed of it" {
  in_quote = parse_partial(`a "b c`, :posix)
  expect in_quote.words == [word("a", 0, 1, [0]), word("b c", 2, 6, [3, 4, 5])]
  expect in_quote.incomplete == :quote(OpenQuote { mark: :double, at: 2 })

  in_escape = parse_partial(`a \`, :posix)
  expect in_escape.words == [word("a", 0, 1, [0]), word("", 2, 3, [])]
  expect in_escape.incomplete == :escape(2)
}
