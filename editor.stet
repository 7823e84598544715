// What a line editor asks about its cursor.

part proofs/editor

import ./conventions { Convention, Mark }
import ./edits { Completion, Edit }
import ./meaning
import ./positions
import ./reader { OpenQuote, Partial, Pause, Span, Word }
import ./writer

// The cursor was outside the line, or inside a character.
pub data BadCursor { at: Int }

pub BadCursor is Shown {
  fn text(self) -> Text {
    "byte {@at} isn't the start of a character or the end of the line"
  }
}

pub data Location {
  // The number of the cursor's word, from 0. Between words, it's the number that a new one would
  // get.
  index: Size,
  // The whole word that the cursor is in or touches, or none between words.
  word: Word?,
  // What that word would be if the line ended at the cursor. Match candidates against this. On
  // Windows, an even run of backslashes is halved if a double quote mark is right at the cursor.
  prefix: Text,
  // The quote that the text before the cursor leaves open, even if the rest of the line closes it.
  quote: OpenQuote?,
}

// A cursor in a line, with all that an edit there has to know. Only `survey` works that out, so
// locating, completing, Tab and choosing can't disagree about it.
pub type Site {
  pub readonly line: Str,
  pub readonly cursor: Size,
  pub readonly convention: Convention,
  pub readonly here: Location,
  // Whether the line has an unclosed quote anywhere.
  pub readonly has_open_quote: Bool,
  // How many backslashes just before the cursor depend for their meaning on what follows them.
  pub readonly held: Size,
  // How many backslashes those come to in the prefix.
  pub readonly held_in_prefix: Size,
}
  claim is_cursor(@line, @cursor) and is_location(@here, @line, @cursor, @convention)
  claim if @here.word is some(word) { reader.is_copied_from(word, @line) }
  claim @has_open_quote == meaning.has_open_quote(@line, @convention)
  claim @held == meaning.reading(@line.bytes[..@cursor], @convention).held
  claim @held_in_prefix <= @held <= @cursor
  claim every at in @cursor - @held..@cursor { @line[at] == '\\' }
  claim @here.prefix.bytes
    == meaning.reading(@line.bytes[..@cursor], @convention).word
      + repeated_byte('\\', @held_in_prefix)

pub spec fn is_cursor(line: Str, cursor: Int) -> Bool {
  0 <= cursor <= line.size and line.is_boundary(cursor)
}

// `words` are the whole line's. The index counts those that end before the cursor, and the word is
// the one that touches it.
pub spec fn finds_word(here: Location, words: [Word], cursor: Int) -> Bool {
  here.index <= words.size
    and (every i, word in words { (i < here.index) == (word.span.end < cursor) })
    and match here.word {
      some(word) => {
        here.index < words.size and words[here.index] == word and word.span.start <= cursor
      }
      none => every word in words { word.span.end < cursor or cursor < word.span.start }
    }
}

// The word at the end of the text before the cursor, except that a Windows mark at the cursor
// halves an even run of backslashes.
pub spec fn prefix_at(line: [u8], cursor: Int, convention: Convention) -> [u8] {
  require 0 <= cursor <= line.size

  end = meaning.reading(line[..cursor], convention)
  if convention is :windows and line.get(cursor) == '"' and end.held % 2 == 0 {
    end.word + repeated_byte('\\', end.held / 2)
  } else {
    meaning.words_of(end, convention).get(end.words.size) else []
  }
}

// The index, the prefix and the quote are those at the end of the text before the cursor.
pub spec fn finds_typed(here: Location, line: [u8], cursor: Int, convention: Convention) -> Bool {
  if not 0 <= cursor <= line.size { return false }

  typed = line[..cursor]
  end = meaning.reading(typed, convention)
  prefix = prefix_at(line, cursor, convention)
  here.index == end.words.size and here.prefix.bytes == prefix and match here.quote {
    some(open) => {
      end.place == :quoted(open.mark) and open.at == positions.layout(typed, convention).opened_at
    }
    none => end.place is not :quoted(_)
  }
}

pub fn survey(line: Str, cursor: Int, convention: Convention) -> Site fails BadCursor {
  claim succeeds == is_cursor(line, cursor)
  claim if succeeds { result.line == line and result.cursor == cursor }
  claim if succeeds { result.convention == convention }
  claim if succeeds {
    finds_word(result.here, reader.read(line, convention).words, cursor)
  }

  front = line.slice(0, cursor) else fail BadCursor { at: cursor }
  Pause { word: begun, quote, held } = reader.pause_after(front, convention)
  held_in_prefix = backslashes_in_prefix(held, line.get(cursor), convention)
  var prefix = begun
  if held_in_prefix > 0 { prefix.add(front[cursor - held_in_prefix..]) }

  whole = reader.read(line, convention)
  (index, word) = word_at(whole.words, cursor)
  here = Location { index, word, prefix, quote }
  proof passed_words_come_first(whole.words, cursor)
  proof index_is_typed(whole.words, line, cursor, convention)
  proof located(here, line, cursor, whole, convention)
  has_open_quote = whole.incomplete is some(:quote(_))
  Site { line, cursor, convention, here, has_open_quote, held, held_in_prefix }
}

// How many backslashes the held ones come to in the prefix, if `next` follows them. Half a POSIX
// escape is left out. An odd Windows run is left whole, since its mark was probably meant to close
// a quote, as in "C:\|".
fn backslashes_in_prefix(held: Size, next: u8?, convention: Convention) -> Size {
  if convention is not :windows { return 0 }
  if next == '"' and held % 2 == 0 { held / 2 } else { held }
}

// The number of words that end before the cursor, and the word that touches it.
fn word_at(words: [Word], cursor: Int) -> (Size, Word?) {
  index = words.count(word => word.span.end < cursor)
  if words.get(index) is some(word) and word.span.start <= cursor { return (index, word) }
  (index, none)
}

// The cursor, or the far side of its quote's mark if that's right at it. Such a mark was meant to
// close the quote, even where splitting finds it escaped, as in "C:\|" on Windows.
pub fn Site.past_closing_mark(self) -> Size {
  is_at_mark = @here.quote is some(open) and @line.get(@cursor) == open.mark.byte
  @cursor + Int(is_at_mark)
}

// Whether `front` has just these words, and ends at the end of the last, with no quote open.
pub spec fn ends_with_word(front: [u8], words: [List<u8>], convention: Convention) -> Bool {
  end = meaning.reading(front, convention)
  meaning.is_finished(end, convention)
    and end.place is not :between_words
    and meaning.words_of(end, convention) == words
}

// The new line has the words `first`, and the cursor is at the end of the last of them, with no
// quote open. What's left after that is read as it would be on its own.
pub spec fn reads_back(
  now: Completion,
  first: [List<u8>],
  line: [u8],
  convention: Convention,
) -> Bool {
  edits.is_edit_of(now, line)
    and ends_with_word(now.line.bytes[..now.cursor], first, convention)
    and meaning.continues_with(now.line, first, line[now.replaced.end..], convention)
}

// Whether an edit puts `word` in place of the cursor's word, or between words, and spares the rest.
spec fn replaces_word(change: Edit, site: Site, word: [u8]) -> Bool {
  if not change.fits(site.line) { return false }

  line = site.line
  words = meaning.reading(line.bytes[..site.cursor], site.convention).words + [word]
  ends_with_word(change.front(line), words, site.convention)
    and change.keeps_words_apart(line, site.convention)
    and change.replaced.start == (site.here.word?.span.start else site.cursor - site.held)
    and spares_later_words(change.replaced.end, line, site.cursor, site.here, site.convention)
}

// Whether a completion keeps the rest of the cursor's word, by the rule in README.md. An unclosed
// quote is always in the word that runs to the end of the line.
pub spec fn keeps_rest(line: Str, cursor: Int, word: Word, convention: Convention) -> Bool {
  meaning.has_open_quote(line, convention)
    and (word.span.end == line.size or any at, byte in line.bytes {
      cursor <= at < word.span.end and conventions.is_blank(convention, byte)
    })
}

// The cursor, or the far side of a closing mark that's right at it.
pub spec fn past_mark(line: [u8], cursor: Int, quote: OpenQuote?) -> Int {
  if quote is some(open) and line.get(cursor) == open.mark.byte { cursor + 1 } else { cursor }
}

// Whether the line's first `count` words are all that it has before `at`, and what's after that has
// the others, and whatever is unfinished.
pub spec fn splits_at(line: [u8], at: Int, count: Int, convention: Convention) -> Bool {
  words = meaning.words(line, convention)
  if at == line.size { return count == words.size }
  0 <= at < line.size
    and 0 <= count <= words.size
    and meaning.continues_with(line, words[..count], line[at..], convention)
}

// What's kept after `end` has exactly the words after the cursor's, unless that word is cut short.
pub spec fn spares_later_words(
  end: Int,
  line: Str,
  cursor: Int,
  here: Location,
  convention: Convention,
) -> Bool {
  word = here.word else return splits_at(line, end, here.index, convention)
  if keeps_rest(line, cursor, word, convention) {
    end == past_mark(line, cursor, here.quote)
  } else {
    end == word.span.end and splits_at(line, end, here.index + 1, convention)
  }
}

// The edit that a completion makes.
pub fn replace_word(site: Site, word: Str) -> Edit {
  claim replaces_word(result, site, word)

  replaced = if site.here.word is some(old_word) {
    Span { start: old_word.span.start, end: replaced_end(site, old_word) }
  } else {
    // A word that split a backslash from its line break would be escaped by it.
    at = site.cursor - site.held
    Span { start: at, end: at }
  }

  quoted = match typed_mark(site) {
    some(mark) => writer.quote_with(word, site.convention, mark)
    none => writer.quote(word, site.convention)
  }

  proof meaning.starts_afresh(site.line.bytes[..replaced.start], quoted, site.convention)
  edits.ending_word(site.line, replaced, quoted, site.convention)
}

// A completion replaces the whole of the cursor's word. But an unclosed quote makes that word seem
// to run on into the next ones, as in `cp "my fi| "other file"`, and those mustn't be deleted.
fn replaced_end(site: Site, word: Word) -> Size {
  proved require site.here.word == word
  claim result
    == if keeps_rest(site.line, site.cursor, word, site.convention) {
      past_mark(site.line, site.cursor, site.here.quote)
    } else {
      word.span.end
    }

  if not site.has_open_quote { return word.span.end }

  // Only the word that runs to the end of the line can have the unclosed quote.
  is_closed = word.span.end < site.line.size
  rest = site.line.bytes[site.cursor..word.span.end]
  has_blank = rest.any(byte => conventions.is_blank(site.convention, byte))
  if is_closed and not has_blank { word.span.end } else { site.past_closing_mark() }
}

// The kind of quote that the user chose: the one that the cursor is in, or that begins the word.
fn typed_mark(site: Site) -> Mark? {
  if site.here.quote is some(open) { return open.mark }
  word = try site.here.word
  conventions.opened_by(site.convention, site.line[word.span.start])
}
