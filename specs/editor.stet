// What the claims about the cursor and completions mean.

part of editor

// --- The cursor ---

pub spec fn is_cursor(line: Str, cursor: Int) -> Bool {
  0 <= cursor <= line.size and line.is_boundary(cursor)
}

// `words` are the whole line's. The index counts those that end before the cursor, and the word is
// the one that touches it.
pub spec fn finds_word(here: Location, words: [Word], cursor: Int) -> Bool {
  here.index <= words.size
    and (every i, word in words { (i < here.index) == (word.span.end < cursor) })
    and match here.word {
      some(word) => {
        here.index < words.size and words[here.index] == word and word.span.start <= cursor
      }
      none => every word in words { word.span.end < cursor or cursor < word.span.start }
    }
}

// The word at the end of the text before the cursor, except that a Windows mark at the cursor
// halves an even run of backslashes.
pub spec fn prefix_at(line: [u8], cursor: Int, convention: Convention) -> [u8] {
  require 0 <= cursor <= line.size

  end = meaning.reading(line[..cursor], convention)
  if convention is :windows and line.get(cursor) == '"' and end.held % 2 == 0 {
    end.word + repeated_byte('\\', end.held / 2)
  } else {
    meaning.words_of(end, convention).get(end.words.size) else []
  }
}

// The index, the prefix and the quote are those at the end of the text before the cursor.
pub spec fn finds_prefix_and_quote(
  here: Location,
  line: [u8],
  cursor: Int,
  convention: Convention,
) -> Bool {
  if not 0 <= cursor <= line.size { return false }

  front = line[..cursor]
  end = meaning.reading(front, convention)
  prefix = prefix_at(line, cursor, convention)
  here.index == end.words.size and here.prefix.bytes == prefix and match here.quote {
    some(open) => {
      end.place == :quoted(open.mark) and open.at == positions.layout(front, convention).opened_at
    }
    none => end.place is not :quoted(_)
  }
}

// Whether `here` is where the cursor is, by the line's meaning and without calling the reader. The
// line can be cut at each edge of the cursor's word, or at the cursor if it's between words.
pub spec fn is_location(here: Location, line: [u8], cursor: Int, convention: Convention) -> Bool {
  if not finds_prefix_and_quote(here, line, cursor, convention) { return false }

  at_cursor = meaning.reading(line[..cursor], convention)
  spans = positions.spans_of(line, convention)
  match here.word {
    some(word) => {
      spans.get(here.index) == (Int(word.span.start), Int(word.span.end))
        and meaning.words(line, convention).get(here.index) == word.text.bytes
        and word.span.start <= cursor <= word.span.end
        and meaning.ends_between_words(line[..word.span.start], at_cursor.words, convention)
        and splits_at(line, word.span.end, here.index + 1, convention)
    }
    none => {
      (every span in spans { span.1 < cursor or cursor < span.0 })
        and at_cursor.place is :between_words
        and at_cursor.held <= cursor
        and meaning.ends_between_words(line[..cursor - at_cursor.held], at_cursor.words, convention)
        and splits_at(line, cursor - at_cursor.held, here.index, convention)
    }
  }
}

spec fn are_in_order(words: [Word]) -> Bool {
  reader.are_apart(words) and every word in words { word.span.start < word.span.end }
}

// Whether `held` counts the backslashes that the reading of `front` holds at its end, and the
// prefix has `in_prefix` for them.
spec fn counts_held(
  held: Int,
  in_prefix: Int,
  prefix: [u8],
  front: [u8],
  convention: Convention,
) -> Bool {
  at_cursor = meaning.reading(front, convention)
  held == at_cursor.held
    and 0 <= in_prefix <= held <= front.size
    and (every at in front.size - held..front.size { front[at] == '\\' })
    and prefix == at_cursor.word + repeated_byte('\\', in_prefix)
}

// The cursor, or the far side of a closing mark that's right at it.
pub spec fn past_mark(line: [u8], cursor: Int, quote: OpenQuote?) -> Int {
  if quote is some(open) and line.get(cursor) == open.mark.byte { cursor + 1 } else { cursor }
}

// Whether the line's first `count` words are all that it has before `at`, and what's after that has
// the others, and whatever is unfinished.
pub spec fn splits_at(line: [u8], at: Int, count: Int, convention: Convention) -> Bool {
  words = meaning.words(line, convention)
  if at == line.size { return count == words.size }
  0 <= at < line.size
    and 0 <= count <= words.size
    and meaning.continues_with(line, words[..count], line[at..], convention)
}

// --- Completions ---

// Whether `front` has just these words, and ends at the end of the last, with no quote open.
pub spec fn ends_with_word(front: [u8], words: [List<u8>], convention: Convention) -> Bool {
  end = meaning.reading(front, convention)
  meaning.is_finished(end, convention)
    and end.place is not :between_words
    and meaning.words_of(end, convention) == words
}

// The new line has the words `first`, and the cursor is at the end of the last of them, with no
// quote open. What's left after that is read as it would be on its own.
pub spec fn reads_back(
  now: Completion,
  first: [List<u8>],
  line: [u8],
  convention: Convention,
) -> Bool {
  edits.is_edit_of(now, line)
    and ends_with_word(now.line.bytes[..now.cursor], first, convention)
    and meaning.continues_with(now.line, first, line[now.replaced.end..], convention)
}

// Whether a completion keeps the rest of the cursor's word, by the rule in README.md. An unclosed
// quote is always in the word that runs to the end of the line.
pub spec fn keeps_rest(line: Str, cursor: Int, word: Word, convention: Convention) -> Bool {
  meaning.has_open_quote(line, convention)
    and (word.span.end == line.size or any at, byte in line.bytes {
      cursor <= at < word.span.end and conventions.is_blank(convention, byte)
    })
}

// What's left after `end` has exactly the words after the cursor's, unless that word is cut short.
pub spec fn spares_later_words(
  end: Int,
  line: Str,
  cursor: Int,
  here: Location,
  convention: Convention,
) -> Bool {
  word = here.word else return splits_at(line, end, here.index, convention)
  if keeps_rest(line, cursor, word, convention) {
    end == past_mark(line, cursor, here.quote)
  } else {
    end == word.span.end and splits_at(line, end, here.index + 1, convention)
  }
}

spec fn end_to_replace(site: Site, word: Word) -> Int {
  if keeps_rest(site.line, site.cursor, word, site.convention) {
    past_mark(site.line, site.cursor, site.here.quote)
  } else {
    word.span.end
  }
}

// Whether an edit puts `word` in place of the cursor's word, or between words, and spares the rest.
spec fn replaces_word(change: Edit, site: Site, word: [u8]) -> Bool {
  if not change.fits(site.line) { return false }

  line = site.line
  at_cursor = meaning.reading(line.bytes[..site.cursor], site.convention)
  ends_with_word(change.front(line), at_cursor.words + [word], site.convention)
    and change.keeps_words_apart(line, site.convention)
    and change.replaced.start == (site.here.word?.span.start else site.cursor - at_cursor.held)
    and spares_later_words(change.replaced.end, line, site.cursor, site.here, site.convention)
}
