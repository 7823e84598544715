// Inputs that the other tests share.

import wordsplit { Candidate }

// One character of each kind that some convention treats in its own way.
pub table Key | text: Str {
  letter      | "a"
  space       | " "
  single      | "'"
  double      | "\""
  backslash   | "\\"
  newline     | "\n"
  dollar      | "$"
  accent      | "é"
  tab         | "\t"
  enter       | "\r"
  backtick    | "`"
  bang        | "!"
  star        | "*"
  hash        | "#"
}

pub fn text_of(keys: [Key]) -> Text { keys.map(key => key.text).join("") }

// Every text of up to `longest` characters, drawn from `keys`.
pub fn short_texts(longest: Size, keys: [Key] = Key.all[..6]) -> List<Text> {
  var all: List<Text> = [""], latest: List<Text> = [""]
  for _ in 0..longest {
    latest = latest.flat_map(text => keys.map(key => "{text}{key.text}"))
    all.extend(latest)
  }

  all
}

// Takes the cursor out of a line in which it's drawn as |.
pub fn with_cursor(drawn: Str) -> (Text, Int) {
  (before, after) = drawn.cut('|')
  (before + (after else panic("no cursor is drawn")), before.size)
}

pub fn cursors(line: Str) -> List<Int> {
  List.filled_by(line.size + 1, at => at).filter(at => line.is_boundary(at))
}

pub fn file(word: Str) -> Candidate { Candidate { word, kind: :final } }
pub fn folder(word: Str) -> Candidate { Candidate { word, kind: :continuing } }
