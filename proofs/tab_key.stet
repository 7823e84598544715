// The lemmas behind the claims about Tab.

part of tab_key

// Backslashes that are held in a quote have changed nothing else yet.
proof fn before_held(line: [u8], cursor: Int, count: Int, convention: Convention) {
  require 0 <= count <= cursor <= line.size

  spec typed = reading(line[..cursor], convention)

  require typed.place is :quoted(_), count <= typed.held

  claim reading(line[..cursor - count], convention)
    == meaning.Reading { ..typed, held: typed.held - count }

  if count > 0 { before_held(line, cursor - 1, count - 1, convention) }
}

// Outside single quotes, POSIX backslashes escape each other in pairs.
proof fn posix_holds_an_odd_run(line: [u8], run: Int) {
  spec end = reading(line, :posix)

  require 0 <= run <= line.size, line.get(line.size - run - 1) != '\\'
  require every at in line.size - run..line.size { line[at] == '\\' }

  claim end.held == if end.place == :quoted(:single) { 0 } else { run % 2 }

  if run > 0 { posix_holds_an_odd_run(line[..line.size - 1], run - 1) }
}

// A word ends at a blank or with the line, and only in the second case can it be unfinished.
proof fn word_ends_plainly(line: [u8], index: Int, convention: Convention) {
  require 0 <= index < meaning.words(line, convention).size

  spec end = positions.spans_of(line, convention)[index].1

  claim is_blank_or_end(line, end, convention)
  claim meaning.words(line[..end], convention) == meaning.words(line, convention)[..index + 1]
  claim end == line.size or meaning.is_finished(reading(line[..end], convention), convention)

  if index < reading(line, convention).words.size {
    positions.ended_word_has_edges(line, index, convention)
  }
}

// What `locate` finds, in words that don't call the reader.
spec fn is_location(here: Location, line: [u8], cursor: Int, convention: Convention) -> Bool {
  if not editor.finds_typed(here, line, cursor, convention) { return false }

  typed = reading(line[..cursor], convention)
  spans = positions.spans_of(line, convention)
  match here.word {
    some(word) => {
      spans.get(here.index) == (Int(word.span.start), Int(word.span.end))
        and meaning.words(line, convention).get(here.index) == word.text.bytes
        and word.span.start <= cursor <= word.span.end
        and editor.splits_at(line, word.span.end, here.index + 1, convention)
    }
    none => {
      (every span in spans { span.1 < cursor or cursor < span.0 })
        and typed.place is :between_words
        and editor.splits_at(line, cursor - typed.held, here.index, convention)
    }
  }
}

proof fn located(
  here: Location,
  line: [u8],
  cursor: Int,
  whole: reader.Partial,
  convention: Convention,
) {
  require editor.finds_typed(here, line, cursor, convention)
  require editor.finds_word(here, whole.words, cursor)
  require reader.is_ending(whole, reading(line, convention), convention)
  require reader.spans(whole.words) == positions.spans_of(line, convention)

  claim is_location(here, line, cursor, convention)

  if here.word is none {
    editor.gap_has_edges(line, cursor, whole.words, convention)
  } else {
    editor.word_has_edges(line, cursor, here.index, whole.words, convention)
  }
}

// The three kinds of place where Tab edits.
proof fn edges(here: Location, line: [u8], cursor: Int, convention: Convention) {
  require is_location(here, line, cursor, convention)

  spec typed = reading(line[..cursor], convention)
  spec end = editor.past_mark(line, cursor, here.quote)

  require typed.held == 0 or convention is :windows

  claim if here.word is none { is_edge(here, line, cursor, convention) }
  claim if here.word is some(word) and word.span.end == end {
    is_edge(here, line, cursor, convention)
  }

  claim if here.quote is not none
      and meaning.has_open_quote(line, convention)
      and is_blank_or_end(line, end, convention) {
    is_edge(here, line, cursor, convention)
  }

  positions.later_text_only_adds(line, cursor, convention)
  if here.word is some(word) {
    word_ends_plainly(line, here.index, convention)
    held_is_in_word(line[..cursor], convention)
    if word.span.end == end {
      prove meaning.words(line[..end], convention).size == here.index + 1
      prove meaning.words(line[..end], convention)[here.index] == word.text.bytes
      if end > cursor { positions.one_more_byte(line, cursor, convention) }
      prove typed.place is not :between_words
      if meaning.is_finished(reading(line, convention), convention) {
        prove line[..line.size] == line
        prove meaning.is_finished(reading(line[..end], convention), convention)
        prove here.prefix.bytes == word.text.bytes
      }
    }
  }
}

proof fn held_is_in_word(line: [u8], convention: Convention) {
  claim positions.layout(line, convention).start + reading(line, convention).held <= line.size
}
