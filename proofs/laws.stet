// The longer steps of the laws. Each says something about matching, for the calls that a law makes.

part of proved

// They're the kept text, the matched part of the prefix, and the addition.
proof fn the_grown_word_has_three_parts(
  line: Str,
  cursor: Int,
  convention: Convention,
  candidates: [Candidate],
  ignore_case: Bool,
) {
  claim if locate(line, cursor, convention) returns here
      and matching.find(here.prefix, candidates, ignore_case) returns found
      and not found.matches.is_empty() {
    spec part = matching.matched_part(here.prefix, candidates, ignore_case)
    spec word = here.prefix.bytes + found.addition.bytes
    here.prefix.bytes[..here.prefix.size - part.size] == found.kept.bytes
      and word[found.kept.size..] == part + found.addition.bytes
      and word[here.prefix.size..] == found.addition.bytes
  }
}

proof fn a_second_tab_finds_nothing_more(
  line: Str,
  cursor: Int,
  convention: Convention,
  candidates: [Candidate],
  ignore_case: Bool,
) {
  claim if tab(line, cursor, convention, candidates, ignore_case) returns first
      and not (first.matches.size == 1 and first.matches[0].kind is :final)
      and (first.completion.line != line or first.completion.cursor != cursor)
      and locate(first.completion.line, first.completion.cursor, convention) returns there
      and matching.find(there.prefix, candidates, ignore_case) returns again {
    again.matches == first.matches and again.addition.is_empty()
  }

  if locate(line, cursor, convention) returns here
      and tab(line, cursor, convention, candidates, ignore_case) returns first
      and not (first.matches.size == 1 and first.matches[0].kind is :final)
      and (first.completion.line != line or first.completion.cursor != cursor)
      and locate(first.completion.line, first.completion.cursor, convention) returns there
      and matching.find(there.prefix, candidates, ignore_case) returns again {
    found = matching.find(here.prefix, candidates, ignore_case)
    matching.nothing_more_is_found(here.prefix, found, there.prefix, again, candidates, ignore_case)
  }
}

proof fn choosing_finds_the_same_match(
  line: Str,
  cursor: Int,
  convention: Convention,
  candidates: [Candidate],
  chosen: Candidate,
  ignore_case: Bool,
) {
  claim if locate(line, cursor, convention) returns here
      and tab(line, cursor, convention, candidates, ignore_case) returns pressed
      and pressed.matches.has(chosen)
      and matching.find(here.prefix, [chosen], ignore_case) returns alone {
    spec whole = pressed.kept.bytes + chosen.word.bytes
    alone.matches == [chosen]
      and alone.kept == pressed.kept
      and here.prefix.size <= whole.size
      and alone.addition.bytes == whole[here.prefix.size..]
  }

  if locate(line, cursor, convention) returns here
      and tab(line, cursor, convention, candidates, ignore_case) returns pressed
      and pressed.matches.has(chosen)
      and matching.find(here.prefix, [chosen], ignore_case) returns alone {
    among = matching.find(here.prefix, candidates, ignore_case)
    matching.a_match_is_found_alone(here.prefix, among, chosen, alone, candidates, ignore_case)
  }
}
