import wordsplit { Convention, join, quote, split }
import ./lines { Key, short_texts, text_of }

test quote {
  "src/é-1.txt", :posix  => "src/é-1.txt"
  "--level=3", :posix    => "--level=3"
  "A=b", :posix          => "'A=b'"
  "", :posix             => "''"
  "it's", :posix         => `'it'\''s'`
  "$HOME", :posix        => "'$HOME'"
  "~", :posix            => "'~'"
  `C:\it's\`, :windows   => `C:\it's\`
  "", :windows           => `""`
  `C:\my dir\`, :windows => `"C:\my dir\\"`
  `a\"b"`, :windows      => `"a\\\"b\""`
  `C:\my dir\`, :doubled => `"C:\my dir\"`
  `it's "x"`, :doubled   => `"it's ""x"""`
}

test "a shell's keywords are left bare" { expect join(["done", "x"], :posix) == "done x" }

test "words are joined by one space, and an empty one isn't lost" {
  expect join([], :posix) == ""
  expect join(["cp", "", "a b"], :posix) == "cp '' 'a b'"
  expect join(["", ""], :windows) == `"" ""`
}

test "every short word reads back" {
  convention = each(Convention.all)
  for word in short_texts(5) {
    expect split(join([word, "", word], convention), convention) == [word, "", word]
  }
}

test "generated words read back" (
  convention: Convention,
  keys: List<List<Key>>,
  texts: List<Text>,
) {
  words = keys.map(text_of) + texts
  expect split(join(words, convention), convention) == words
}
