// Where a line's words and its open quote are. The reader is proved to report these positions.
// Nothing here is compiled.

import ./conventions { Convention, Mark }
import ./meaning { Reading, reading }

// The positions that go with a `Reading`.
pub spec data Layout {
  // The start and the end of each word that a blank has ended.
  spans: List<(Int, Int)>,
  // Where the latest word began. Between words, it's where the next one could begin.
  start: Int,
  // Where the latest quote opened.
  opened_at: Int,
}

pub spec fn layout(line: [u8], convention: Convention) -> Layout {
  spec read = reading(line, convention)
  claim result.spans.size == read.words.size
  claim every span in result.spans { span.1 < result.start }
  claim 0 <= result.start <= line.size
  claim if read.place is :between_words {
    result.start == line.size - read.held
  } else {
    result.start < line.size
  }

  claim if is_in_any_quote(read) { result.start <= result.opened_at < line.size }

  last = line.last() else return Layout { spans: [], start: 0, opened_at: 0 }
  at = line.size - 1
  step(layout(line[..at], convention), reading(line[..at], convention), at, last, convention)
}

pub spec fn step(
  before: Layout,
  read: Reading,
  at: Int,
  byte: u8,
  convention: Convention,
) -> Layout {
  (action, place) = conventions.interpret(convention, read.place, read.held % 2 == 1, byte)
  ends_word = action is :separator and read.place is not :between_words
  opens = action is :syntax and read.place is not :quoted(_) and place is :quoted(_)
  Layout {
    spans: if ends_word { before.spans + [(before.start, at)] } else { before.spans },
    start: if place is :between_words and action is not :hold { at + 1 } else { before.start },
    opened_at: if opens { at } else { before.opened_at },
  }
}

// The start and the end of each word of a line, including an unfinished one.
pub spec fn spans_of(line: [u8], convention: Convention) -> List<(Int, Int)> {
  end = layout(line, convention)
  if not meaning.is_in_word(reading(line, convention)) { return end.spans }
  end.spans + [(end.start, line.size)]
}

// Whether the mark at `at` opens a quote that nothing after it closes. Only one position can pass,
// since every earlier mark has been closed there, and every later one is inside this quote.
pub spec fn stays_open_from(line: [u8], at: Int, mark: Mark, convention: Convention) -> Bool {
  0 <= at < line.size
    and line[at] == mark.byte
    and reading(line[..at], convention).place is :between_words | :bare | :just_closed(_)
    and reading(line[..at], convention).place != :just_closed(mark)
    and every size in at + 1..=line.size { is_inside(reading(line[..size], convention), mark) }
}

// A reader is still inside a quote when it's between the two halves of a doubled mark.
pub spec fn is_inside(read: Reading, mark: Mark) -> Bool {
  read.place == :quoted(mark) or read.place == :just_closed(mark)
}

spec fn is_in_any_quote(read: Reading) -> Bool { read.place is :quoted(_) | :just_closed(_) }

pub proof fn quote_stays_open(line: [u8], mark: Mark, convention: Convention) {
  require is_inside(reading(line, convention), mark)
  claim stays_open_from(line, layout(line, convention).opened_at, mark, convention)

  shorter = line[..line.size - 1]
  prove every size in 0..line.size { shorter[..size] == line[..size] }
  if is_inside(reading(shorter, convention), mark) { quote_stays_open(shorter, mark, convention) }
}

pub proof fn one_more_byte(line: [u8], at: Int, convention: Convention) {
  require 0 <= at < line.size

  spec before = reading(line[..at], convention)

  claim reading(line[..at + 1], convention) == meaning.step(before, line[at], convention)
  claim layout(line[..at + 1], convention)
    == step(layout(line[..at], convention), before, at, line[at], convention)
}

// What comes after a cursor can't change the words that have ended before it, or move the start of
// the word that it's in. It can only add to that word.
pub proof fn later_text_only_adds(line: [u8], cursor: Int, convention: Convention) {
  require 0 <= cursor <= line.size
  decreases line.size

  spec at_cursor = reading(line[..cursor], convention)
  spec laid = layout(line[..cursor], convention)
  spec whole = reading(line, convention)
  spec end = layout(line, convention)
  spec index = at_cursor.words.size

  claim index <= whole.words.size
  claim whole.words[..index] == at_cursor.words and end.spans[..index] == laid.spans
  claim if index < whole.words.size { cursor <= end.spans[index].1 }
  claim if at_cursor.place is not :between_words {
    if index < whole.words.size {
      end.spans[index].0 == laid.start and at_cursor.word.is_prefix_of(whole.words[index])
    } else {
      whole.place is not :between_words
        and end.start == laid.start
        and at_cursor.word.is_prefix_of(whole.word)
    }
  }

  if cursor < line.size {
    shorter = line[..line.size - 1]
    prove shorter[..cursor] == line[..cursor]
    later_text_only_adds(shorter, cursor, convention)
  } else {
    prove line[..cursor] == line
  }
}

pub proof fn latest_word_starts_afresh(line: [u8], convention: Convention) {
  spec start = layout(line, convention).start

  claim meaning.ends_between_words(line[..start], reading(line, convention).words, convention)

  if start < line.size {
    shorter = line[..line.size - 1]
    latest_word_starts_afresh(shorter, convention)
  }
}

// A line can be cut at either edge of a word that a blank has ended.
pub proof fn ended_word_has_edges(line: [u8], index: Int, convention: Convention) {
  spec words = reading(line, convention).words

  require 0 <= index < words.size

  spec span = layout(line, convention).spans[index]

  claim 0 <= span.0 <= span.1 < line.size and conventions.is_blank(convention, line[span.1])
  claim meaning.ends_between_words(line[..span.0], words[..index], convention)
  claim meaning.is_finished(reading(line[..span.1], convention), convention)
  claim meaning.words(line[..span.1], convention) == words[..index + 1]

  shorter = line[..line.size - 1]
  if index < reading(shorter, convention).words.size {
    ended_word_has_edges(shorter, index, convention)
    prove span == layout(shorter, convention).spans[index]
    prove shorter[..span.0] == line[..span.0] and shorter[..span.1] == line[..span.1]
  } else {
    latest_word_starts_afresh(shorter, convention)
    prove span == (layout(shorter, convention).start, shorter.size)
    prove shorter[..span.0] == line[..span.0]
  }
}
