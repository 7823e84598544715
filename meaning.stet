// What a line means, apart from its positions. The reader is proved to find these words, and the
// writer to write lines that have the words that it was given. Nothing here is compiled.

import ./conventions { Convention, Place }

// What's known after the first bytes of a line.
pub spec data Reading { place: Place, held: Int, word: List<u8>, words: List<List<u8>> }

pub spec fn reading(line: [u8], convention: Convention) -> Reading {
  claim result.held >= 0
  claim result.held == 0 or match convention {
    :posix => result.held == 1 and result.place is not :quoted(:single)
    :windows => result.place is :bare | :quoted(_)
    :doubled => false
  }

  claim if result.place is :between_words { result.word.is_empty() }
  claim match result.place {
    :quoted(mark) => conventions.has_mark(convention, mark)
    :just_closed(mark) => conventions.has_mark(convention, mark) and convention is not :posix
    else => true
  }

  last = line.last() else return Reading { place: :between_words, held: 0, word: [], words: [] }
  step(reading(line[..line.size - 1], convention), last, convention)
}

pub spec fn step(before: Reading, byte: u8, convention: Convention) -> Reading {
  (action, place) = conventions.interpret(convention, before.place, before.held % 2 == 1, byte)
  with_all = before.word + repeated_byte('\\', before.held)
  with_half = before.word + repeated_byte('\\', before.held / 2)
  match action {
    :hold => Reading { place, held: before.held + 1, word: before.word, words: before.words }
    :literal => Reading { place, held: 0, word: with_all + [byte], words: before.words }
    :escaped => Reading { place, held: 0, word: with_half + [byte], words: before.words }
    :syntax => Reading { place, held: 0, word: with_half, words: before.words }
    :separator => {
      words = if before.place is :between_words { before.words } else { before.words + [with_all] }
      Reading { place, held: 0, word: [], words }
    }
  }
}

// Whether a line may end here.
pub spec fn is_finished(end: Reading, convention: Convention) -> Bool {
  end.place is not :quoted(_) and (end.held == 0 or convention is not :posix)
}

// Whether a word has begun, if only with half an escape, and no blank has ended it.
pub spec fn is_in_word(end: Reading) -> Bool { end.place is not :between_words or end.held > 0 }

// The words of a line that ends here. If it's unfinished, the last is what's been typed of it.
pub spec fn words_of(end: Reading, convention: Convention) -> List<List<u8>> {
  if not is_in_word(end) { return end.words }
  end.words + [end.word + repeated_byte('\\', if convention is :windows { end.held } else { 0 })]
}

pub spec fn words(line: [u8], convention: Convention) -> List<List<u8>> {
  words_of(reading(line, convention), convention)
}

// Between words, what came before doesn't change how the rest is read.
pub proof fn starts_afresh(first: [u8], rest: [u8], convention: Convention) {
  spec before = reading(first, convention)
  spec alone = reading(rest, convention)

  require before.place is :between_words, before.held == 0, before.word.is_empty()

  claim reading(first + rest, convention) == Reading { ..alone, words: before.words + alone.words }

  if rest.size > 0 { starts_afresh(first, rest[..rest.size - 1], convention) }
}

// Inside a word, what came before only matters for where it leaves the reader. `lead` is any text
// that leaves it in the same place, with nothing in the word yet.
pub proof fn word_goes_on(first: [u8], lead: [u8], rest: [u8], convention: Convention) {
  spec before = reading(first, convention)
  spec alone = reading(lead + rest, convention)

  require reading(lead, convention) == Reading { ..before, word: [], words: [] }
  require alone.words.is_empty()

  claim reading(first + rest, convention)
    == Reading { ..alone, word: before.word + alone.word, words: before.words }

  if rest.size > 0 { word_goes_on(first, lead, rest[..rest.size - 1], convention) }
}

// Whether a line has these words and nothing of another, so that a new word could begin next.
pub spec fn ends_between_words(line: [u8], so_far: [List<u8>], convention: Convention) -> Bool {
  reading(line, convention) == Reading { place: :between_words, held: 0, word: [], words: so_far }
}

// Whether `line` has the words `first` and then those of `rest`, and leaves open what `rest` does.
pub spec fn continues_with(
  line: [u8],
  first: [List<u8>],
  rest: [u8],
  convention: Convention,
) -> Bool {
  words(line, convention) == first + words(rest, convention)
    and is_finished(reading(line, convention), convention)
      == is_finished(reading(rest, convention), convention)
    and has_open_quote(line, convention) == has_open_quote(rest, convention)
}

pub spec fn has_open_quote(line: [u8], convention: Convention) -> Bool {
  reading(line, convention).place is :quoted(_)
}

// A blank after a finished line keeps what follows it apart.
pub proof fn blank_separates(first: [u8], rest: [u8], convention: Convention) {
  require is_finished(reading(first, convention), convention)
  require rest.is_empty() or conventions.is_blank(convention, rest[0])

  claim continues_with(first + rest, words(first, convention), rest, convention)

  if rest.size > 0 {
    blank = [rest[0]]
    prove ends_between_words(first + blank, words(first, convention), convention)
    prove ends_between_words(blank, [], convention)
    starts_afresh(first + blank, rest[1..], convention)
    starts_afresh(blank, rest[1..], convention)
    prove blank + rest[1..] == rest and first + blank + rest[1..] == first + rest
  }
}
