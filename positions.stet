// Where a line's words and its open quote are. The reader is proved to report these positions.
// Nothing here is compiled.

import ./conventions { Convention, Mark }
import ./meaning { Reading, reading }

// The positions that go with a `Reading`.
pub spec data Layout {
  // The start and the end of each word that a blank has ended.
  spans: List<(Int, Int)>,
  // Where the latest word began. Between words, it's where the next one could begin.
  start: Int,
  // Where the latest quote opened.
  opened_at: Int,
}

pub spec fn layout(line: [u8], convention: Convention) -> Layout {
  last = line.last() else return Layout { spans: [], start: 0, opened_at: 0 }
  at = line.size - 1
  step(layout(line[..at], convention), reading(line[..at], convention), at, last, convention)
}

pub spec fn step(
  before: Layout,
  read: Reading,
  at: Int,
  byte: u8,
  convention: Convention,
) -> Layout {
  (action, place) = conventions.interpret(convention, read.place, read.held % 2 == 1, byte)
  ends_word = action is :separator and read.place is not :between_words
  opens = action is :syntax and read.place is not :quoted(_) and place is :quoted(_)
  Layout {
    spans: if ends_word { before.spans + [(before.start, at)] } else { before.spans },
    start: if place is :between_words and action is not :hold { at + 1 } else { before.start },
    opened_at: if opens { at } else { before.opened_at },
  }
}

// The start and the end of each word of a line, including an unfinished one.
pub spec fn spans_of(line: [u8], convention: Convention) -> List<(Int, Int)> {
  end = layout(line, convention)
  if not meaning.is_in_word(reading(line, convention)) { return end.spans }
  end.spans + [(end.start, line.size)]
}

// Whether the mark at `at` opens a quote that nothing after it closes. Only one position can pass,
// since every earlier mark has been closed there, and every later one is inside this quote.
pub spec fn stays_open_from(line: [u8], at: Int, mark: Mark, convention: Convention) -> Bool {
  0 <= at < line.size
    and line[at] == mark.byte
    and reading(line[..at], convention).place is :between_words | :bare | :just_closed(_)
    and reading(line[..at], convention).place != :just_closed(mark)
    and every size in at + 1..=line.size { is_inside(reading(line[..size], convention), mark) }
}

// A reader is still inside a quote when it's between the two halves of a doubled mark.
pub spec fn is_inside(read: Reading, mark: Mark) -> Bool {
  read.place == :quoted(mark) or read.place == :just_closed(mark)
}

pub proof fn quote_stays_open(line: [u8], mark: Mark, convention: Convention) {
  require is_inside(reading(line, convention), mark)
  claim stays_open_from(line, layout(line, convention).opened_at, mark, convention)

  shorter = line[..line.size - 1]
  prove every size in 0..line.size { shorter[..size] == line[..size] }
  if is_inside(reading(shorter, convention), mark) { quote_stays_open(shorter, mark, convention) }
}

pub proof fn one_more_byte(line: [u8], at: Int, convention: Convention) {
  require 0 <= at < line.size

  spec before = reading(line[..at], convention)

  claim reading(line[..at + 1], convention) == meaning.step(before, line[at], convention)
  claim layout(line[..at + 1], convention)
    == step(layout(line[..at], convention), before, at, line[at], convention)

  prove line[..at + 1][..at] == line[..at]
}
