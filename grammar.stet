// The conventions as README.md describes them, a token at a time. The reader is proved to agree
// with this on every line. It shares nothing with conventions.stet but two types, and has to stay
// that way, so that a slip in a table there can't change both. Nothing here is compiled.

part specs/grammar, proofs/grammar

import ./conventions { Convention, Mark }

// What comes next in a line.
spec data Token { kind: Kind, size: Int }

spec type Kind = text(List<u8>) | mark(Mark) | blank | joined_line | half_escape

spec fn text(size: Int, bytes: [u8]) -> Token { Token { kind: :text(bytes), size } }

spec fn posix_token(line: [u8], at: Int, open: Mark?) -> Token {
  require 0 <= at < line.size

  if line[at] == '\\' and open != :single {
    next = line.get(at + 1) else return Token { kind: :half_escape, size: 1 }
    if next == '\n' { return Token { kind: :joined_line, size: 2 } }
    if open is none or next is '$' | '`' | '"' | '\\' { return text(2, [next]) }
    return text(2, ['\\', next])
  }

  if open is none and line[at] is ' ' | '\t' | '\n' { return Token { kind: :blank, size: 1 } }
  mark_or_text(line[at], open)
}

spec fn windows_token(line: [u8], at: Int, open: Mark?) -> Token {
  require 0 <= at < line.size

  run = backslashes_from(line, at)
  if run > 0 {
    if line.get(at + run) != '"' { return text(run, repeated_byte('\\', run)) }
    half = repeated_byte('\\', run / 2)
    return if run % 2 == 0 { text(run, half) } else { text(run + 1, half + ['"']) }
  }

  if open is not none and line[at] == '"' and line.get(at + 1) == '"' { return text(2, ['"']) }
  if open is none and line[at] is ' ' | '\t' { return Token { kind: :blank, size: 1 } }
  if line[at] == '"' { Token { kind: :mark(:double), size: 1 } } else { text(1, [line[at]]) }
}

spec fn doubled_token(line: [u8], at: Int, open: Mark?) -> Token {
  require 0 <= at < line.size

  if open == :single and line[at] == '\'' and line.get(at + 1) == '\'' { return text(2, ['\'']) }
  if open == :double and line[at] == '"' and line.get(at + 1) == '"' { return text(2, ['"']) }
  if open is none and line[at] is ' ' | '\t' | '\n' | '\r' {
    return Token { kind: :blank, size: 1 }
  }

  mark_or_text(line[at], open)
}

// Each kind of mark is ordinary inside the other kind of quote.
spec fn mark_or_text(byte: u8, open: Mark?) -> Token {
  if byte == '\'' and open != :double { return Token { kind: :mark(:single), size: 1 } }
  if byte == '"' and open != :single { return Token { kind: :mark(:double), size: 1 } }
  text(1, [byte])
}

spec fn backslashes_from(line: [u8], at: Int) -> Int {
  require 0 <= at <= line.size
  decreases line.size - at
  claim 0 <= result <= line.size - at and line.get(at + result) != '\\'
  claim every i in at..at + result { line[i] == '\\' }

  if line.get(at) == '\\' { 1 + backslashes_from(line, at + 1) } else { 0 }
}

spec fn token_at(line: [u8], at: Int, open: Mark?, convention: Convention) -> Token {
  require 0 <= at < line.size
  claim 0 < result.size <= line.size - at

  match convention {
    :posix => posix_token(line, at, open)
    :windows => windows_token(line, at, open)
    :doubled => doubled_token(line, at, open)
  }
}

// What the tokens so far come to.
pub spec data Scan {
  words: List<List<u8>>,
  spans: List<(Int, Int)>,
  // The word that the next piece would join, and where it began if it has.
  word: List<u8>,
  start: Int?,
  // The quote that's open, and where the latest one opened.
  open: Mark?,
  opened_at: Int,
  ends_in_escape: Bool,
}

// Every piece joins the word before it, and only a blank ends one.
spec fn after_token(before: Scan, kind: Kind, at: Int) -> Scan {
  begun = Scan { ..before, start: before.start else at }
  match kind {
    :text(bytes) => Scan { ..begun, word: before.word + bytes }
    :mark(mark) if before.open is none => Scan { ..begun, open: mark, opened_at: at }
    :mark(_) => Scan { ..before, open: none }
    :half_escape => Scan { ..begun, ends_in_escape: true }
    :joined_line => before
    :blank => with_word_ended(before, at)
  }
}

spec fn with_word_ended(before: Scan, at: Int) -> Scan {
  start = before.start else return before
  Scan {
    ..before,
    words: before.words + [before.word],
    spans: before.spans + [(start, at)],
    word: [],
    start: none,
  }
}

spec fn scan_from(line: [u8], at: Int, before: Scan, convention: Convention) -> Scan {
  require 0 <= at <= line.size
  decreases line.size - at

  if at == line.size { return with_word_ended(before, at) }
  token = token_at(line, at, before.open, convention)
  scan_from(line, at + token.size, after_token(before, token.kind, at), convention)
}

spec fn nothing_yet() -> Scan {
  Scan {
    words: [],
    spans: [],
    word: [],
    start: none,
    open: none,
    opened_at: 0,
    ends_in_escape: false,
  }
}

pub spec fn scan(line: [u8], convention: Convention) -> Scan {
  scan_from(line, 0, nothing_yet(), convention)
}
