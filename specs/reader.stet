// What the reader's claims mean.

part of reader

// Each byte of the word is a byte of the line, and they come in order from inside its span.
pub spec fn is_copied_from(word: Word, line: Str) -> Bool {
  word.span.start < word.span.end <= line.size
    and line.is_boundary(word.span.start)
    and line.is_boundary(word.span.end)
    and are_copies(word.text, word.sources, line, word.span.start, word.span.end)
}

spec fn are_copies(bytes: [u8], sources: [Size], line: [u8], start: Int, end: Int) -> Bool {
  sources.size == bytes.size
    and end <= line.size
    and (every i, source in sources { start <= source < end and line[source] == bytes[i] })
    and every i in 1..sources.size { sources[i - 1] < sources[i] }
}

// The words are in the line's order, and no two touch.
pub spec fn are_apart(words: [Word]) -> Bool {
  every i in 1..words.size { words[i - 1].span.end < words[i].span.start }
}

// The line has that quote's mark, or that backslash, where it's said to be.
pub spec fn points_into(reason: Incomplete, line: [u8]) -> Bool {
  match reason {
    :quote(open) => open.at < line.size and line[open.at] == open.mark.byte
    :escape(at) => at == line.size - 1 and line[at] == '\\'
  }
}

pub spec fn texts(words: [Word]) -> List<List<u8>> { words.map(word => word.text.bytes) }

pub spec fn spans(words: [Word]) -> List<(Int, Int)> {
  words.map(word => (Int(word.span.start), Int(word.span.end)))
}

// Whether this is what a line comes to, when its reading ends at `end`.
pub spec fn is_ending(partial: Partial, end: Reading, convention: Convention) -> Bool {
  (partial.incomplete is none) == meaning.is_finished(end, convention)
    and match partial.incomplete {
      some(:quote(open)) => end.place == :quoted(open.mark)
      else => end.place is not :quoted(_)
    }
    and texts(partial.words) == meaning.words_of(end, convention)
}

spec fn Reader.reading(self) -> Reading {
  Reading { place: @place, held: @held, word: @bytes, words: texts(@words) }
}

spec fn Reader.layout(self) -> Layout {
  Layout { spans: spans(@words), start: @start, opened_at: @opened_at }
}

// What holds between any two bytes of the line.
spec fn Reader.is_sound(self) -> Bool {
  @start + @held <= @at <= @line.size
    and @line.is_boundary(@start)
    and (every i in @at - @held..@at { @line[i] == '\\' })
    and match @convention {
      :posix => @held <= Int(@place is not :quoted(:single)) and @place is not :just_closed(_)
      :windows => @held == 0 or @place is :bare | :quoted(_)
      :doubled => @held == 0
    }
    and match @place {
      :between_words => @bytes.is_empty() and @start + @held == @at
      :bare => @start < @at
      :quoted(mark) | :just_closed(mark) => {
        @start <= @opened_at < @at
          and @line[@opened_at] == mark.byte
          and conventions.has_mark(@convention, mark)
      }
    }
    and are_copies(@bytes, @sources, @line, @start, @at - @held)
    and (every word in @words { is_copied_from(word, @line) and word.span.end < @start })
    and are_apart(@words)
    and is_utf8(@bytes + @line.bytes[@at..])
    and (@held == 0 or is_utf8(@bytes) and is_utf8(@line.bytes[@at..]))
}
