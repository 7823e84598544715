// What the writer's claims mean.

part of writer

// Whether `written` is a finished line of just this word, with no blank after it.
pub spec fn spells(written: [u8], word: [u8], convention: Convention) -> Bool {
  end = reading(written, convention)
  meaning.is_finished(end, convention)
    and end.place is not :between_words
    and end.words.is_empty()
    and end.word + repeated_byte('\\', end.held) == word
}

// Whether `written` is a line of just this word, which ends inside a quote.
pub spec fn spells_so_far(written: [u8], word: [u8], convention: Convention, mark: Mark) -> Bool {
  end = reading(written, convention)
  end.place == :quoted(mark)
    and (end.held == 0 or convention is :windows)
    and end.words.is_empty()
    and end.word + repeated_byte('\\', end.held) == word
}

// Whether `written` is an open quote that holds `text`, and then `held` backslashes.
spec fn is_open(written: [u8], text: [u8], held: Int, convention: Convention, mark: Mark) -> Bool {
  reading(written, convention) == Reading { place: :quoted(mark), held, word: text, words: [] }
}

// Whether `written` adds `text` to a POSIX word outside any quote, whether or not that has begun.
spec fn is_bare(written: [u8], text: [u8]) -> Bool {
  end = Reading { place: :bare, held: 0, word: text, words: [] }
  reading("''".bytes + written, :posix) == end
    and if text.is_empty() { written.is_empty() } else { reading(written, :posix) == end }
}
