// Reads a line a byte at a time, and collects its words.

import ./conventions { Convention, Mark, Place }

// The bytes from `start` up to, but not including, `end`.
pub data Span { start: Size, end: Size }

pub data Word {
  // The word without its quotes and escapes.
  text: Text,
  // Where the word is written in the line, with its quotes and escapes.
  span: Span,
  // For each byte of `text`, the position in the line that it was copied from.
  sources: List<Size>,
}

// A quote that hasn't been closed. `at` is the position of its opening mark.
pub data OpenQuote { mark: Mark, at: Size }

// Why a line needs more input. `escape` has the position of the backslash that ends the line.
pub type Incomplete = quote(OpenQuote) | escape(Size)

pub Incomplete is Shown {
  fn text(self) -> Text {
    match self {
      :quote(open) => "the {open.mark.name} quote at byte {open.at} isn't closed"
      :escape(at) => "the backslash at byte {at} has nothing to escape"
    }
  }
}

// The words of a line that may not be finished. If it isn't, the last word is the unfinished one.
pub data Partial { words: List<Word>, incomplete: Incomplete? }

type Reader {
  convention: Convention,
  at: Size = 0,
  place: Place = :between_words,
  // The backslashes just before `at`, whose meaning isn't known yet.
  held: Size = 0,
  // Where the latest quote opened.
  opened_at: Size = 0,
  // The word that's being read. Between words, `start` is where the next one could begin.
  start: Size = 0,
  bytes: List<u8> = [],
  sources: List<Size> = [],
  words: List<Word> = [],
}

pub fn read(line: Str, convention: Convention) -> Partial {
  var reader = Reader { convention }
  for byte in line.bytes { reader.push(byte) }
  reader.finish()
}

fn Reader.push(edit self, byte: u8) {
  (action, next) = conventions.interpret(@convention, @place, @held % 2 == 1, byte)
  match action {
    :hold => {}
    :literal | :separator => @keep_backslashes(@held)
    :escaped | :syntax => @keep_backslashes(@held / 2)
  }

  if action is :literal | :escaped { @keep(byte, @at) }
  if action is :syntax and @place is not :quoted(_) and next is :quoted(_) { @opened_at = @at }
  if action is :separator and @place is not :between_words { @end_word() }
  if next is :between_words and action is not :hold { @start = @at + 1 }
  @held = if action is :hold { @held + 1 } else { 0 }
  @place = next
  @at += 1
}

fn Reader.keep(edit self, byte: u8, source: Size) {
  @bytes.push(byte)
  @sources.push(source)
}

// Adds the first `count` of the held backslashes to the word.
fn Reader.keep_backslashes(edit self, count: Size) {
  for index in 0..count { @keep('\\', @at - @held + index) }
}

fn Reader.end_word(edit self) {
  text = @bytes.utf8() else panic("dropping ASCII from UTF-8 leaves it valid")
  @words.push(Word { text, span: Span { start: @start, end: @at }, sources: @sources })
  @bytes.clear()
  @sources.clear()
}

fn Reader.incomplete(self) -> Incomplete? {
  if @place is :quoted(mark) { return :quote(OpenQuote { mark, at: @opened_at }) }
  if @held > 0 and @convention is :posix { :escape(@at - @held) } else { none }
}

fn Reader.finish(take self) -> Partial {
  incomplete = @incomplete()

  // On Windows, backslashes that come before no quote are text. A POSIX one is half an escape.
  if @convention is :windows { @keep_backslashes(@held) }
  if @place is not :between_words or @held > 0 { @end_word() }
  Partial { words: @words, incomplete }
}
