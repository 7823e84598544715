// The lemmas behind the writer's claims.

part of writer

proof fn bare_word_spells_itself(word: [u8], convention: Convention) {
  require word.size <= 1 << 48, can_be_bare(word, convention)
  claim spells(word, word, convention) and reading(word, convention).place is :bare

  if word.size > 1 { bare_word_spells_itself(word[..word.size - 1], convention) }
}

proof fn backslashes_are_held(written: [u8], count: Int) {
  spec before = reading(written, :windows)

  require count >= 0, before.place is :quoted(_)

  claim reading(written + repeated_byte('\\', count), :windows)
    == Reading { ..before, held: before.held + count }

  if count > 0 { backslashes_are_held(written, count - 1) }
}
