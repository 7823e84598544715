// What a line editor asks about its cursor.

part specs/editor, proofs/editor

import ./conventions { Convention, Mark }
import ./edits { Completion, Edit }
import ./meaning
import ./positions
import ./reader { OpenQuote, Partial, Pause, Span, Word }
import ./writer

// The cursor was outside the line, or inside a character.
pub data BadCursor { at: Int }

pub BadCursor is Shown {
  fn text(self) -> Text {
    "byte {@at} isn't the start of a character or the end of the line"
  }
}

pub data Location {
  // The number of the cursor's word, from 0. Between words, it's the number that a new one would
  // get.
  index: Size,
  // The whole word that the cursor is in or touches, or none between words.
  word: Word?,
  // What that word would be if the line ended at the cursor. Match candidates against this. On
  // Windows, an even run of backslashes is halved if a double quote mark is right at the cursor.
  prefix: Text,
  // The quote that the text before the cursor leaves open, even if the rest of the line closes it.
  quote: OpenQuote?,
}

// A cursor in a line, with all that an edit there has to know. Only `survey` works that out, so
// locating, completing, Tab and choosing can't disagree about it.
pub type Site {
  pub readonly line: Str,
  pub readonly cursor: Size,
  pub readonly convention: Convention,
  pub readonly here: Location,
  // Whether the line has an unclosed quote anywhere.
  pub readonly has_open_quote: Bool,
  // How many backslashes just before the cursor depend for their meaning on what follows them.
  pub readonly held: Size,
  // How many backslashes those come to in the prefix.
  pub readonly held_in_prefix: Size,
}
  claim is_cursor(@line, @cursor) and is_location(@here, @line, @cursor, @convention)
  claim if @here.word is some(word) { reader.is_copied_from(word, @line) }
  claim @has_open_quote == meaning.has_open_quote(@line, @convention)
  claim counts_held(@held, @held_in_prefix, @here.prefix, @line.bytes[..@cursor], @convention)

pub fn survey(line: Str, cursor: Int, convention: Convention) -> Site fails BadCursor {
  claim succeeds == is_cursor(line, cursor)
  claim if succeeds { result.line == line and result.cursor == cursor }
  claim if succeeds { result.convention == convention }
  claim if succeeds {
    finds_word(result.here, reader.read(line, convention).words, cursor)
  }

  front = line.slice(0, cursor) else fail BadCursor { at: cursor }
  Pause { word: begun, quote, held } = reader.pause_after(front, convention)
  held_in_prefix = backslashes_in_prefix(held, line.get(cursor), convention)
  var prefix = begun
  if held_in_prefix > 0 { prefix.add(front[cursor - held_in_prefix..]) }

  whole = reader.read(line, convention)
  (index, word) = word_at(whole.words, cursor)
  here = Location { index, word, prefix, quote }
  proof passed_words_come_first(whole.words, cursor)
  proof index_counts_ended_words(whole.words, line, cursor, convention)
  proof readers_words_give_the_location(here, line, cursor, whole, convention)
  has_open_quote = whole.incomplete is some(:quote(_))
  Site { line, cursor, convention, here, has_open_quote, held, held_in_prefix }
}

// How many backslashes the held ones come to in the prefix, if `next` follows them. Half a POSIX
// escape is left out. An odd Windows run is left whole, since its mark was probably meant to close
// a quote, as in "C:\|".
fn backslashes_in_prefix(held: Size, next: u8?, convention: Convention) -> Size {
  if convention is not :windows { return 0 }
  if next == '"' and held % 2 == 0 { held / 2 } else { held }
}

// The number of words that end before the cursor, and the word that touches it.
fn word_at(words: [Word], cursor: Int) -> (Size, Word?) {
  index = words.count(word => word.span.end < cursor)
  if words.get(index) is some(word) and word.span.start <= cursor { return (index, word) }
  (index, none)
}

// The cursor, or the far side of its quote's mark if that's right at it. Such a mark was meant to
// close the quote, even where splitting finds it escaped, as in "C:\|" on Windows.
pub fn Site.past_closing_mark(self) -> Size {
  is_at_mark = @here.quote is some(open) and @line.get(@cursor) == open.mark.byte
  @cursor + Int(is_at_mark)
}

// The edit that a completion makes.
pub inline fn replace_word(site: Site, word: Str) -> Edit {
  claim replaces_word(result, site, word)

  replaced = if site.here.word is some(old_word) {
    Span { start: old_word.span.start, end: replaced_end(site, old_word) }
  } else {
    // A word that split a backslash from its line break would be escaped by it.
    at = site.cursor - site.held
    Span { start: at, end: at }
  }

  quoted = match users_mark(site) {
    some(mark) => writer.quote_with(word, site.convention, mark)
    none => writer.quote(word, site.convention)
  }

  proof meaning.starts_afresh(site.line.bytes[..replaced.start], quoted, site.convention)
  edits.ending_word(site.line, replaced, quoted, site.convention)
}

// A completion replaces the whole of the cursor's word. But an unclosed quote makes that word seem
// to run on into the next ones, as in `cp "my fi| "other file"`, and those mustn't be deleted.
fn replaced_end(site: Site, word: Word) -> Size {
  proved require site.here.word == word
  claim result == end_to_replace(site, word)

  if not site.has_open_quote { return word.span.end }

  // Only the word that runs to the end of the line can have the unclosed quote.
  is_closed = word.span.end < site.line.size
  rest = site.line.bytes[site.cursor..word.span.end]
  has_blank = rest.any(byte => conventions.is_blank(site.convention, byte))
  if is_closed and not has_blank { word.span.end } else { site.past_closing_mark() }
}

// The kind of quote that the user chose: the one that the cursor is in, or that begins the word.
fn users_mark(site: Site) -> Mark? {
  if site.here.quote is some(open) { return open.mark }
  word = try site.here.word
  conventions.opened_by(site.convention, site.line[word.span.start])
}
