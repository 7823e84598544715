// The inputs and the drawing of a cursor that the other tests share.

import wordsplit { Candidate, Completion }

// One character of each kind that some convention treats in its own way.
pub table Key | text: Str {
  letter      | "a"
  space       | " "
  single      | "'"
  double      | "\""
  backslash   | "\\"
  newline     | "\n"
  dollar      | "$"
  accent      | "é"
  tab         | "\t"
  enter       | "\r"
  backtick    | "`"
  bang        | "!"
  star        | "*"
  hash        | "#"
}

pub fn text_of(keys: [Key]) -> Text { keys.map(key => key.text).join("") }

// The keys that splitting turns on. There are few enough to try every short text of them.
const splitting_keys: List<Key> = [:letter, :space, :single, :double, :backslash, :newline]

// Every text of up to `longest` characters, drawn from `keys`.
pub fn short_texts(longest: Size, keys: [Key] = splitting_keys) -> List<Text> {
  var all: List<Text> = [""], latest: List<Text> = [""]
  for _ in 0..longest {
    latest = latest.flat_map(text => keys.map(key => "{text}{key.text}"))
    all.extend(latest)
  }

  all
}

// Takes the cursor out of a line in which it's drawn as |.
pub fn with_cursor(drawn: Str) -> (Text, Int) {
  (before, after) = drawn.cut('|')
  (before + (after else panic("no cursor is drawn")), before.size)
}

// The new line, with its cursor drawn as |.
pub fn draw(now: Completion) -> Text { "{now.line[..now.cursor]}|{now.line[now.cursor..]}" }

pub fn cursors(line: Str) -> List<Int> {
  List.filled_by(line.size + 1, at => at).filter(at => line.is_boundary(at))
}

pub fn file(word: Str) -> Candidate { Candidate { word, kind: :final } }
pub fn folder(word: Str) -> Candidate { Candidate { word, kind: :continuing } }
