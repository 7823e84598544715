import wordsplit { OpenQuote, split }

fn posix(line: Str) -> List<Text> { split(line, :posix) }
fn windows(line: Str) -> List<Text> { split(line, :windows) }
fn doubled(line: Str) -> List<Text> { split(line, :doubled) }

test "posix: blanks separate words" {
  expect posix("").is_empty() and posix(" \t\n").is_empty()
  expect posix("  cp\ta \n b ") == ["cp", "a", "b"]
  expect posix("a\rb c\u{a0}d") == ["a\rb", "c\u{a0}d"]
}

test "posix: pieces that touch are one word" {
  expect posix(`a"b c"'d e'\ f g`) == ["ab cd e f", "g"]
  expect posix(`'' "" a'' ''""`) == ["", "", "a", ""]
  expect posix(`é"日 本"\🙂`) == ["é日 本🙂"]
}

test "posix: what a backslash escapes depends on the quote" {
  expect posix(`\a \\ \' \"`) == ["a", `\`, "'", `"`]
  expect posix(`'\a\\' '\' '"'`) == [`\a\\`, `\`, `"`]
  expect posix(`"\a\'" "\\" "\"" "\$"`) == [`\a\'`, `\`, `"`, "$"]
  expect posix("\"\\`\"") == ["`"]
}

test "posix: a backslash joins two lines, except in single quotes" {
  expect posix("a\\\nb \\\n \"c\\\nd\" 'e\\\nf' \\\n") == ["ab", "cd", "e\\\nf"]
}

test "posix: nothing is expanded" {
  expect posix(`$HOME ~ *.c $(a b) $'\n' #x;y|z`)
    == ["$HOME", "~", "*.c", "$(a", "b)", `$\n`, "#x;y|z"]
}

test "posix: a # doesn't begin a comment, and $'…' isn't a kind of quote" {
  expect posix("rm old.txt # keep") == ["rm", "old.txt", "#", "keep"]
  expect posix(`echo $'it\'s'`) fails :quote(OpenQuote { mark: :single, at: 12 })
}

test "posix: an unfinished line says where the trouble starts" {
  expect posix(`a 'b' c'd "e`) fails :quote(OpenQuote { mark: :single, at: 7 })
  expect posix(`é "b\"`) fails :quote(OpenQuote { mark: :double, at: 3 })
  expect posix("\"a\\\nb\\") fails :quote(OpenQuote { mark: :double, at: 0 })
  expect posix(`a \\\`) fails :escape(4)
}

test "windows: the examples in Microsoft's documentation" {
  expect windows(`"a b c" d e`) == ["a b c", "d", "e"]
  expect windows(`"ab\"c" "\\" d`) == [`ab"c`, `\`, "d"]
  expect windows(`a\\\b d"e f"g h`) == [`a\\\b`, "de fg", "h"]
  expect windows(`a\\\"b c d`) == [`a\"b`, "c", "d"]
  expect windows(`a\\\\"b c" d e`) == [`a\\b c`, "d", "e"]

  // The last example there leaves its quote open.
  expect windows(`a"b"" c d"`) == [`ab" c d`]
  expect windows(`a"b"" c d`) fails :quote(OpenQuote { mark: :double, at: 1 })
}

test "windows: backslashes count only before a quote" {
  expect windows(`\\host\dir\ \ C:\`) == [`\\host\dir\`, `\`, `C:\`]
  expect windows(`copy "C:\my dir\"`) fails :quote(OpenQuote { mark: :double, at: 5 })
}

test "windows: a program's name is read like any other word" {
  expect windows(`"C:\dir\"p.exe a`) fails :quote(OpenQuote { mark: :double, at: 0 })
}

test "windows: single quotes and line breaks are ordinary" {
  expect windows("'a\tb' c\nd \"\" %PATH%") == ["'a", "b'", "c\nd", "", "%PATH%"]
}

test "doubled: a quote is written twice, and a backslash is ordinary" {
  expect doubled(`'it''s' "a ""b""" '""' "C:\my dir\"`) == ["it's", `a "b"`, `""`, `C:\my dir\`]
  expect doubled("''\r\n'''' a'b'\"c\" \\") == ["", "'", "abc", `\`]
  expect doubled(`a 'it''s`) fails :quote(OpenQuote { mark: :single, at: 2 })
}

test "a line's CR LF stays in its last word, apart from what the convention takes for a blank" {
  expect doubled("del a.txt\r\n") == ["del", "a.txt"]
  expect posix("del a.txt\r\n") == ["del", "a.txt\r"]
  expect windows("del a.txt\r\n") == ["del", "a.txt\r\n"]
}

test "an incomplete line explains itself" {
  _ = posix(`a "b`) catch e { expect "{e}" == "the double quote at byte 2 isn't closed" }
  _ = posix(`a \`) catch e {
    expect "{e}" == "the backslash at byte 2 has nothing to escape"
  }
}
