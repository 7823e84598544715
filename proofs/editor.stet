// The lemmas behind the claims about cursors and completions.

part of editor

proof fn passed_words_come_first(words: [Word], cursor: Int) {
  spec passed = words.count(word => word.span.end < cursor)

  require are_in_order(words)

  claim every i, word in words { (i < passed) == (word.span.end < cursor) }

  if words.size > 0 { passed_words_come_first(words[..words.size - 1], cursor) }
}

// The words that end before the cursor are the ones that a blank has ended in the text before it.
proof fn index_counts_ended_words(words: [Word], line: [u8], cursor: Int, convention: Convention) {
  spec index = meaning.reading(line[..cursor], convention).words.size

  require 0 <= cursor <= line.size, are_in_order(words)
  require reader.spans(words) == positions.spans_of(line, convention)

  claim words.count(word => word.span.end < cursor) == index

  positions.later_text_only_adds(line, cursor, convention)
  passed_words_come_first(words, cursor)
  prove if index > 0 { words[index - 1].span.end < cursor }
}

// The text before the cursor's word has just the earlier words, and the text after it the later.
proof fn word_has_edges(
  line: [u8],
  cursor: Int,
  index: Int,
  words: [Word],
  convention: Convention,
) {
  require 0 <= cursor <= line.size, 0 <= index < words.size

  spec earlier = meaning.reading(line[..cursor], convention).words
  spec span = words[index].span

  require index == earlier.size, reader.spans(words) == positions.spans_of(line, convention)

  claim span.start <= line.size
    and meaning.ends_between_words(line[..span.start], earlier, convention)

  claim splits_at(line, span.end, index + 1, convention)

  positions.later_text_only_adds(line, cursor, convention)
  if index < meaning.reading(line, convention).words.size {
    positions.ended_word_has_edges(line, index, convention)
    meaning.blank_separates(line[..span.end], line[span.end..], convention)
  } else {
    positions.latest_word_starts_afresh(line, convention)
  }
}

// A cursor that touches no word is between two, unless it's just after a held backslash.
proof fn gap_has_edges(line: [u8], cursor: Int, words: [Word], convention: Convention) {
  require 0 <= cursor <= line.size, reader.spans(words) == positions.spans_of(line, convention)
  require every word in words { word.span.end < cursor or cursor < word.span.start }

  spec at_cursor = meaning.reading(line[..cursor], convention)

  claim at_cursor.place is :between_words and at_cursor.held <= cursor
  claim meaning.ends_between_words(line[..cursor - at_cursor.held], at_cursor.words, convention)
  claim splits_at(line, cursor - at_cursor.held, at_cursor.words.size, convention)

  positions.later_text_only_adds(line, cursor, convention)
  index = at_cursor.words.size
  if index < words.size {
    prove positions.spans_of(line, convention)[index]
      == (Int(words[index].span.start), Int(words[index].span.end))
  }

  prove at_cursor.place is :between_words
  positions.latest_word_starts_afresh(line[..cursor], convention)
  prove line[..cursor][..cursor - at_cursor.held] == line[..cursor - at_cursor.held]
  at = cursor - at_cursor.held
  meaning.starts_afresh(line[..at], line[at..], convention)
  prove line[..at] + line[at..] == line
}

// A location that's right for the words that the reader found is right for the line's meaning.
proof fn readers_words_give_the_location(
  here: Location,
  line: [u8],
  cursor: Int,
  whole: Partial,
  convention: Convention,
) {
  require finds_prefix_and_quote(here, line, cursor, convention)
  require finds_word(here, whole.words, cursor)
  require reader.is_ending(whole, meaning.reading(line, convention), convention)
  require reader.spans(whole.words) == positions.spans_of(line, convention)

  claim is_location(here, line, cursor, convention)

  if here.word is none {
    gap_has_edges(line, cursor, whole.words, convention)
  } else {
    word_has_edges(line, cursor, here.index, whole.words, convention)
  }
}
