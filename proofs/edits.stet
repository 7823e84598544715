// The lemma behind the claims about edits.

part of edits

// A space is enough to keep any text apart from a finished line.
proof fn gap_separates(first: [u8], rest: [u8], convention: Convention) {
  spec would_touch = rest.get(0) is some(byte) and not conventions.is_blank(convention, byte)
  spec after = if would_touch { [' '] + rest } else { rest }

  claim if meaning.is_finished(meaning.reading(first, convention), convention) {
    meaning.continues_with(first + after, meaning.words(first, convention), rest, convention)
  }

  if meaning.is_finished(meaning.reading(first, convention), convention) {
    meaning.blank_separates(first, after, convention)
    meaning.starts_afresh([' '], rest, convention)
  }
}
