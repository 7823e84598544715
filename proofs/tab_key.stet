// The lemmas behind the claims about Tab.

part of tab_key

// `quoted` is `text` in a quote of its own. Without its opening mark, it carries on the cursor's
// quote in place of the held backslashes.
proof fn quote_goes_on(site: Site, mark: Mark, text: [u8], quoted: [u8], is_closed: Bool) {
  spec line = site.line.bytes
  spec convention = site.convention
  spec at_cursor = reading(line[..site.cursor], convention)
  spec end = editor.past_mark(line, site.cursor, site.here.quote)

  require has_room_to_grow(site) and site.here.quote?.mark == mark
  require quoted.get(0) == mark.byte
  require if is_closed {
    writer.spells(quoted, text, convention)
  } else {
    writer.spells_so_far(quoted, text, convention, mark)
  }

  spec front = line[..site.cursor - site.held] + quoted[1..]
  spec alone = reading(quoted, convention)
  spec words = at_cursor.words + [at_cursor.word + text]

  claim reading(front, convention)
    == meaning.Reading { ..alone, word: at_cursor.word + alone.word, words: at_cursor.words }

  claim meaning.words(front, convention) == words
  claim line[site.cursor - site.held_in_prefix..site.cursor]
    == repeated_byte('\\', site.held_in_prefix)

  claim if is_closed {
    meaning.continues_with(front + line[end..], words, line[end..], convention)
  }

  claim if not is_closed and end > site.cursor and alone.held == 0 {
    meaning.continues_with(front + line[site.cursor..], words, line[end..], convention)
  }

  before_held(line, site.cursor, site.held, convention)
  prove [mark.byte] + quoted[1..] == quoted
  meaning.word_goes_on(line[..site.cursor - site.held], [mark.byte], quoted[1..], convention)
  if is_closed {
    meaning.blank_separates(front, line[end..], convention)
  } else if end > site.cursor and alone.held == 0 {
    prove meaning.words(front + [mark.byte], convention) == words
    meaning.blank_separates(front + [mark.byte], line[end..], convention)
    prove front + line[site.cursor..] == front + [mark.byte] + line[end..]
  }
}

// Outside a quote, `written` adds to the cursor's word, or begins one, just what it would spell
// after an empty quote, or alone.
proof fn bare_word_goes_on(site: Site, written: [u8]) {
  spec front = site.line.bytes[..site.cursor]
  spec at_cursor = reading(front, :posix)
  spec lead = if site.here.word is none { [] } else { "''".bytes }
  spec alone = reading(lead + written, :posix)

  require has_room_to_grow(site) and site.convention is :posix and site.here.quote is none
  require alone.words.is_empty()

  claim reading(front + written, :posix)
    == meaning.Reading { ..alone, word: at_cursor.word + alone.word, words: at_cursor.words }

  meaning.word_goes_on(front, lead, written, :posix)
}

// Backslashes that are held in a quote have changed nothing else yet.
proof fn before_held(line: [u8], cursor: Int, count: Int, convention: Convention) {
  require 0 <= count <= cursor <= line.size

  spec at_cursor = reading(line[..cursor], convention)

  require at_cursor.place is :quoted(_), count <= at_cursor.held

  claim reading(line[..cursor - count], convention)
    == meaning.Reading { ..at_cursor, held: at_cursor.held - count }

  if count > 0 { before_held(line, cursor - 1, count - 1, convention) }
}

// A word ends at a blank or with the line, and only in the second case can it be unfinished.
proof fn word_ends_plainly(line: [u8], index: Int, convention: Convention) {
  require 0 <= index < meaning.words(line, convention).size

  spec end = positions.spans_of(line, convention)[index].1

  claim is_blank_or_end(line, end, convention)
  claim meaning.words(line[..end], convention) == meaning.words(line, convention)[..index + 1]
  claim end == line.size or meaning.is_finished(reading(line[..end], convention), convention)

  if index < reading(line, convention).words.size {
    positions.ended_word_has_edges(line, index, convention)
  }
}

// A word has room to grow at each place where Tab edits.
proof fn places_to_edit_have_room(site: Site) {
  require edits_at(site)
  claim has_room_to_grow(site)

  line = site.line.bytes
  cursor = site.cursor
  here = site.here
  convention = site.convention
  at_cursor = reading(line[..cursor], convention)
  end = editor.past_mark(line, cursor, here.quote)
  positions.later_text_only_adds(line, cursor, convention)
  if here.word is some(word) {
    word_ends_plainly(line, here.index, convention)
    held_is_in_word(line[..cursor], convention)
    if word.span.end == end {
      prove meaning.words(line[..end], convention).size == here.index + 1
      prove meaning.words(line[..end], convention)[here.index] == word.text.bytes
      if end > cursor { positions.one_more_byte(line, cursor, convention) }
      prove at_cursor.place is not :between_words
      if meaning.is_finished(reading(line, convention), convention) {
        prove line[..line.size] == line
        prove meaning.is_finished(reading(line[..end], convention), convention)
        prove here.prefix.bytes == word.text.bytes
      }
    }
  }
}

proof fn held_is_in_word(line: [u8], convention: Convention) {
  claim positions.layout(line, convention).start + reading(line, convention).held <= line.size
}
