// Reads a line a byte at a time, and collects its words.

part specs/reader

import ./conventions { Convention, Mark, Place }
import ./meaning { Reading }
import ./positions { Layout }
import ./utf8_lemmas { cut_before_ascii, join_around_ascii }

// The bytes from `start` up to, but not including, `end`.
pub data Span { start: Size, end: Size }

pub data Word {
  // The word without its quotes and escapes.
  text: Text,
  // Where the word is written in the line, with its quotes and escapes.
  span: Span,
  // For each byte of `text`, the position in the line that it was copied from.
  sources: List<Size>,
}

// A quote that hasn't been closed. `at` is the position of its opening mark.
pub data OpenQuote { mark: Mark, at: Size }

// Why a line needs more input. `escape` has the position of the backslash that ends the line.
pub type Incomplete = quote(OpenQuote) | escape(Size)

pub Incomplete is Shown {
  fn text(self) -> Text {
    match self {
      :quote(open) => "the {open.mark.name} quote at byte {open.at} isn't closed"
      :escape(at) => "the backslash at byte {at} has nothing to escape"
    }
  }
}

// The words of a line that may not be finished. If it isn't, the last word is the unfinished one.
pub data Partial { words: List<Word>, incomplete: Incomplete? }

// What's known partway through a line, before the rest has been seen.
pub data Pause {
  // The word so far, without the held backslashes.
  word: Text,
  quote: OpenQuote?,
  // The backslashes that came last, whose meaning isn't known yet.
  held: Size,
}

type Reader {
  line: Str,
  convention: Convention,
  at: Size = 0,
  place: Place = :between_words,
  // The backslashes just before `at`, whose meaning isn't known yet.
  held: Size = 0,
  // Where the latest quote opened.
  opened_at: Size = 0,
  // The word that's being read. Between words, `start` is where the next one could begin.
  start: Size = 0,
  bytes: List<u8> = [],
  sources: List<Size> = [],
  words: List<Word> = [],
}

pub fn read(line: Str, convention: Convention) -> Partial {
  claim every word in result.words { is_copied_from(word, line) }
  claim are_apart(result.words)
  claim if result.incomplete is some(reason) { points_into(reason, line) }
  claim if result.incomplete is some(:quote(open)) { conventions.has_mark(convention, open.mark) }
  claim is_ending(result, meaning.reading(line, convention), convention)
  claim spans(result.words) == positions.spans_of(line, convention)
  claim if result.incomplete is some(:quote(open)) {
    open.at == positions.layout(line, convention).opened_at
  }

  read_bytes(line, convention).finish()
}

// Reads the start of a line, and decides nothing that the rest could change.
pub fn pause_after(front: Str, convention: Convention) -> Pause {
  spec end = meaning.reading(front, convention)
  claim result.word.bytes == end.word and result.held == end.held and result.held <= front.size
  claim every at in front.size - result.held..front.size { front[at] == '\\' }
  claim match result.quote {
    some(open) => {
      end.place == :quoted(open.mark) and open.at == positions.layout(front, convention).opened_at
    }
    none => end.place is not :quoted(_)
  }

  reader = read_bytes(front, convention)
  quote = if reader.incomplete() is some(:quote(open)) { some(open) } else { none }
  Pause { word: (take reader.bytes).into_text() else never, quote, held: reader.held }
}

// With two callers, this loop is slower unless both it and `advance` are inline.
inline fn read_bytes(line: Str, convention: Convention) -> Reader {
  claim result.line == line and result.convention == convention
  claim result.at == line.size and result.is_sound()
  claim result.reading() == meaning.reading(line, convention)
  claim result.layout() == positions.layout(line, convention)

  var reader = Reader { line, convention }
  for at in 0..line.size {
    // The reader's positions match the line, and its words match the line's meaning so far.
    invariant reader.line == line and reader.at == at and reader.is_sound()
    invariant reader.reading() == meaning.reading(line.bytes[..at], convention)
    invariant reader.layout() == positions.layout(line.bytes[..at], convention)

    reader.advance()
  }

  reader
}

inline fn Reader.advance(edit self) {
  proved require @is_sound() and @at < @line.size
  claim @is_sound() and @at == old @at + 1
  claim @line == old @line and @convention == old @convention
  claim @reading() == meaning.step((old self).reading(), @line[old @at], @convention)
  claim @layout() == positions.step(
    (old self).layout(),
    (old self).reading(),
    old @at,
    @line[old @at],
    @convention,
  )

  byte = @line[@at]
  (action, next) = conventions.interpret(@convention, @place, @held % 2 == 1, byte)

  // Bytes are only dropped at an ASCII byte or after a backslash, so no character is cut.
  spec rest = @line.bytes[@at..]
  proof {
    if byte < 128 or @held > 0 {
      join_around_ascii(@bytes, repeated_byte('\\', @held), rest)
      join_around_ascii(@bytes, repeated_byte('\\', @held / 2), rest)
    }

    if byte < 128 {
      join_around_ascii(@bytes, repeated_byte('\\', @held / 2), rest[1..])
    }
  }

  match action {
    :hold => {}
    :literal | :separator => @keep_backslashes(@held)
    :escaped | :syntax => @keep_backslashes(@held / 2)
  }

  if action is :literal | :escaped { @keep(byte, @at) }
  if action is :syntax and @place is not :quoted(_) and next is :quoted(_) { @opened_at = @at }
  if action is :separator and @place is not :between_words { @end_word() }
  if next is :between_words and action is not :hold { @start = @at + 1 }
  @held = if action is :hold { @held + 1 } else { 0 }
  @place = next
  @at += 1
}

fn Reader.keep(edit self, byte: u8, source: Size) {
  @bytes.push(byte)
  @sources.push(source)
}

// Adds the first `count` of the held backslashes to the word.
fn Reader.keep_backslashes(edit self, count: Size) {
  proved require count <= @held <= @at
  claim @bytes == old @bytes + repeated_byte('\\', count)
  claim @sources == old @sources + range_list(@at - @held, @at - @held + count)

  for index in 0..count { @keep('\\', @at - @held + index) }
}

fn Reader.end_word(edit self) {
  proved require is_utf8(@bytes)

  text = @bytes.utf8() else never
  @words.push(Word { text, span: Span { start: @start, end: @at }, sources: @sources })
  @bytes.clear()
  @sources.clear()
}

fn Reader.incomplete(self) -> Incomplete? {
  proved require @held <= @at

  if @place is :quoted(mark) { return :quote(OpenQuote { mark, at: @opened_at }) }
  if @held > 0 and @convention is :posix { :escape(@at - @held) } else { none }
}

fn Reader.finish(take self) -> Partial {
  proved require @is_sound() and @at == @line.size
  claim every word in result.words { is_copied_from(word, old @line) }
  claim are_apart(result.words)
  claim if result.incomplete is some(reason) { points_into(reason, old @line) }
  claim if result.incomplete is some(:quote(open)) {
    conventions.has_mark(old @convention, open.mark)
  }

  claim is_ending(result, (old self).reading(), old @convention)
  claim if result.incomplete is some(:quote(open)) { open.at == old @opened_at }
  claim spans(result.words)
    == if meaning.is_in_word((old self).reading()) {
      spans(old @words) + [(Int(old @start), Int(old @at))]
    } else {
      spans(old @words)
    }

  incomplete = @incomplete()

  // On Windows, backslashes that come before no quote are text. A POSIX one is half an escape.
  proof join_around_ascii(@bytes, repeated_byte('\\', @held), [])
  if @convention is :windows { @keep_backslashes(@held) }
  if @place is not :between_words or @held > 0 { @end_word() }
  Partial { words: @words, incomplete }
}
