// The lemmas behind the claims about Tab.

part of tab_key

// Backslashes that are held in a quote have changed nothing else yet.
proof fn before_held(line: [u8], cursor: Int, count: Int, convention: Convention) {
  require 0 <= count <= cursor <= line.size

  spec typed = reading(line[..cursor], convention)

  require typed.place is :quoted(_), count <= typed.held

  claim reading(line[..cursor - count], convention)
    == meaning.Reading { ..typed, held: typed.held - count }

  if count > 0 { before_held(line, cursor - 1, count - 1, convention) }
}

// A word ends at a blank or with the line, and only in the second case can it be unfinished.
proof fn word_ends_plainly(line: [u8], index: Int, convention: Convention) {
  require 0 <= index < meaning.words(line, convention).size

  spec end = positions.spans_of(line, convention)[index].1

  claim is_blank_or_end(line, end, convention)
  claim meaning.words(line[..end], convention) == meaning.words(line, convention)[..index + 1]
  claim end == line.size or meaning.is_finished(reading(line[..end], convention), convention)

  if index < reading(line, convention).words.size {
    positions.ended_word_has_edges(line, index, convention)
  }
}

// The three kinds of place where Tab edits.
proof fn edges(here: Location, line: [u8], cursor: Int, convention: Convention) {
  require editor.is_location(here, line, cursor, convention)

  spec typed = reading(line[..cursor], convention)
  spec end = editor.past_mark(line, cursor, here.quote)

  require typed.held == 0 or convention is :windows

  claim if here.word is none { is_edge(here, line, cursor, convention) }
  claim if here.word is some(word) and word.span.end == end {
    is_edge(here, line, cursor, convention)
  }

  claim if here.quote is not none
      and meaning.has_open_quote(line, convention)
      and is_blank_or_end(line, end, convention) {
    is_edge(here, line, cursor, convention)
  }

  positions.later_text_only_adds(line, cursor, convention)
  if here.word is some(word) {
    word_ends_plainly(line, here.index, convention)
    held_is_in_word(line[..cursor], convention)
    if word.span.end == end {
      prove meaning.words(line[..end], convention).size == here.index + 1
      prove meaning.words(line[..end], convention)[here.index] == word.text.bytes
      if end > cursor { positions.one_more_byte(line, cursor, convention) }
      prove typed.place is not :between_words
      if meaning.is_finished(reading(line, convention), convention) {
        prove line[..line.size] == line
        prove meaning.is_finished(reading(line[..end], convention), convention)
        prove here.prefix.bytes == word.text.bytes
      }
    }
  }
}

proof fn held_is_in_word(line: [u8], convention: Convention) {
  claim positions.layout(line, convention).start + reading(line, convention).held <= line.size
}
