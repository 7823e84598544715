// The lemma behind the claims about edits.

part of edits

// A space is enough to keep any text apart from a finished line.
proof fn gap_separates(line: [u8], replaced: Span, written: [u8], convention: Convention) {
  require replaced.start <= replaced.end <= line.size

  spec first = line[..replaced.start] + written
  spec rest = line[replaced.end..]
  spec would_touch = rest.get(0) is some(byte) and not conventions.is_blank(convention, byte)
  spec after = if would_touch { [' '] + rest } else { rest }

  claim if meaning.is_finished(meaning.reading(first, convention), convention) {
    meaning.continues_with(first + after, meaning.words(first, convention), rest, convention)
  }

  if meaning.is_finished(meaning.reading(first, convention), convention) {
    meaning.blank_separates(first, after, convention)
    meaning.starts_afresh([' '], rest, convention)
  }
}
