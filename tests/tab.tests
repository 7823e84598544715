import wordsplit { BadCursor, Candidate, Convention, tab }
import ./lines { with_cursor }

fn file(word: Str) -> Candidate { Candidate { word, kind: :final } }
fn folder(word: Str) -> Candidate { Candidate { word, kind: :continuing } }

fn matches(drawn: Str, candidates: [Candidate]) -> List<Candidate> {
  (line, cursor) = with_cursor(drawn)
  tab(line, cursor, :posix, candidates).matches
}

test "the matches begin with the prefix, byte for byte, and come in order, each once" {
  cafes = [file("my café"), file("notes"), file("my cafè"), file("my café")]
  expect matches(`cp "my|`, cafes) == [file("my café"), file("my cafè")]
  expect matches("ls a|", [file("ab"), file("Ab"), file("ba"), file("a")])
    == [file("ab"), file("a")]
  expect matches("ls |", [file("b"), file("")]) == [file("b"), file("")]
  expect matches("ls z|", [file("a")]) == []
  expect matches("ls |", []) == []
}

test "a candidate that's given both ways is continuing" {
  expect matches("|", [file("a"), file("b"), folder("a")]) == [folder("a"), file("b")]
  expect matches("|", [folder("a"), file("b"), file("a")]) == [folder("a"), file("b")]
}

test "if nothing else matches, what follows the first = does" {
  expect matches("tar --file=ba|", [file("backup 1.tar"), file("notes")]) == [file("backup 1.tar")]
  expect matches("a=b|", [file("bc"), file("a=bd")]) == [file("a=bd")]
  expect matches("a=b=c|", [file("cd"), file("b=ce")]) == [file("b=ce")]
  expect matches("a=b=c|", [file("cd")]) == []
  expect matches("a|=b", [file("bc")]) == []
}

test "a cursor outside the line or inside a character is refused" {
  at = each(Int.min_value(), -1, 1, 3, Int.max_value())
  expect tab("é", at, each(Convention.all), [file("é")]) fails BadCursor { .. }
}
