// Compares the package with a plain splitter, which looks ahead where the real one holds back.

import shlex
import wordsplit { Convention, Incomplete, Mark, OpenQuote, Partial, Span, Word }
import ./lines { Key, short_texts, text_of }

// What comes next in a line: `size` bytes, of which those at `offsets` are text.
type Token = text(Size, List<Size>) | mark(Mark) | blank | joined_line | half_escape

fn plain_byte() -> Token { :text(1, [0]) }

// A quote's mark, unless it's inside the other kind of quote.
fn mark_token(byte: u8, open: Mark?) -> Token? {
  if byte == '\'' and open != :double { return :mark(:single) }
  if byte == '"' and open != :single { :mark(:double) } else { none }
}

fn posix_token(rest: [u8], open: Mark?) -> Token {
  if rest[0] == '\\' and open != :single {
    next = rest.get(1) else return :half_escape
    if next == '\n' { return :joined_line }
    return if open is none or "$`\"\\".has(next) { :text(2, [1]) } else { plain_byte() }
  }

  if open is none and " \t\n".has(rest[0]) { return :blank }
  mark_token(rest[0], open) else plain_byte()
}

fn windows_token(rest: [u8], open: Mark?) -> Token {
  run = rest.skip(0, `\`)
  if run > 0 and rest.get(run) == '"' {
    half = List<Size>.filled_by(run / 2, index => index)
    return if run % 2 == 0 { :text(run, half) } else { :text(run + 1, half + [run]) }
  }

  if open is not none and rest.starts_with(`""`) { return :text(2, [1]) }
  if open is none and " \t".has(rest[0]) { return :blank }
  if rest[0] == '"' { :mark(:double) } else { plain_byte() }
}

fn doubled_token(rest: [u8], open: Mark?) -> Token {
  if open == :single and rest.starts_with("''") { return :text(2, [1]) }
  if open == :double and rest.starts_with(`""`) { return :text(2, [1]) }
  if open is none and " \t\n\r".has(rest[0]) { return :blank }
  mark_token(rest[0], open) else plain_byte()
}

// Reads the word that begins at `start`, which is where `token` finds something that isn't a gap.
fn plain_word(line: Str, start: Size, token: fn([u8], Mark?) -> Token) -> (Word, Incomplete?) {
  var at = start, sources = List<Size>(), open: OpenQuote? = none, incomplete: Incomplete? = none
  while at < line.size {
    match token(line.bytes[at..], open?.mark) {
      :blank => break
      :joined_line => at += 2
      :text(size, offsets) => {
        for offset in offsets { sources.push(at + offset) }
        at += size
      }
      :mark(mark) => {
        open = if open is none { OpenQuote { mark, at } } else { none }
        at += 1
      }
      :half_escape => {
        incomplete = :escape(at)
        at += 1
      }
    }
  }

  if open is some(quote) { incomplete = :quote(quote) }
  text = sources.map(source => line[source]).into_text() else panic("a character was cut")
  (Word { text, span: Span { start, end: at }, sources }, incomplete)
}

fn plain_parse(line: Str, token: fn([u8], Mark?) -> Token) -> Partial {
  var partial = Partial { words: [], incomplete: none }, at = 0
  while at < line.size {
    match token(line.bytes[at..], none) {
      :blank => at += 1
      :joined_line => at += 2
      else => {
        (word, incomplete) = plain_word(line, at, token)
        at = word.span.end
        partial.words.push(word)
        partial.incomplete = incomplete
      }
    }
  }

  partial
}

fn expect_as_model(line: Str) {
  expect (line, wordsplit.parse_partial(line, :posix)) == (line, plain_parse(line, posix_token))
  expect (line, wordsplit.parse_partial(line, :windows)) == (line, plain_parse(line, windows_token))
  expect (line, wordsplit.parse_partial(line, :doubled)) == (line, plain_parse(line, doubled_token))
}

test "every short line is read as the model reads it" {
  for line in short_texts(6) { expect_as_model(line) }
}

test "a generated line is read as the model reads it" (keys: List<Key>, any_text: Text) {
  expect_as_model(text_of(keys))
  expect_as_model(any_text)
}

// The model shares its author's beliefs, and shlex doesn't. These lines have no $'…', which it
// would expand.
test "every short line is split as Stet's shlex splits it" {
  for line in short_texts(6) {
    ours = some(wordsplit.split(line, :posix)) catch _ { none }
    expect (line, ours) == (line, shlex.split(line))
  }
}
