// The lemmas behind the claims about matching.

part of matching

// Case only changes ASCII, so a text that begins a word in any case is whole characters of it.
proof fn ends_at_a_boundary(word: Str, any_case: Bool) {
  claim every text: Str {
    if begins_with(word, text, any_case) { word.is_boundary(text.size) }
  } by {
    utf8_match(word.lower_ascii(), text.lower_ascii(), 0)
  }
}

// What one match shares with itself is all of it.
proof fn an_only_match_is_shared_whole(
  found: Found,
  prefix: [u8],
  candidates: [Candidate],
  ignore_case: Bool,
) {
  require found.is_for_prefix(prefix, candidates, ignore_case)
  claim found.adds_all_of_an_only_match(prefix)

  part = matched_part(prefix, candidates, ignore_case)
  any_case = is_any_case(part, candidates, ignore_case)
  if found.matches is [only] {
    is_no_longer(only.word, part + found.addition.bytes, found.matches, any_case)
  }
}

// Once the addition has been made, the same candidates match, and they share nothing more.
pub proof fn nothing_more_is_found(
  prefix: Str,
  first: Found,
  longer: Str,
  second: Found,
  candidates: [Candidate],
  ignore_case: Bool,
) {
  spec part = matched_part(prefix, candidates, ignore_case)
  spec longer_part = matched_part(longer, candidates, ignore_case)
  spec any_case = is_any_case(part, candidates, ignore_case)

  require first.is_for_prefix(prefix, candidates, ignore_case)
  require second.is_for_prefix(longer, candidates, ignore_case)
  require longer.bytes == prefix.bytes + first.addition.bytes

  claim second.matches == first.matches and second.addition.is_empty()

  // The prefix and the longer one are cut at the same =, or neither is.
  prove longer_part == part + first.addition.bytes
  prove is_any_case(longer_part, candidates, ignore_case) == any_case
  same_candidates_begin(part, longer_part, candidates, any_case)
  if not first.matches.is_empty() {
    shared = longer_part + second.addition.bytes
    prove second.matches == first.matches
    is_no_longer(shared, longer_part, first.matches, any_case)
  }
}

// With the other candidates gone, a match still matches the same part of the prefix.
pub proof fn a_match_is_found_alone(
  prefix: Str,
  among: Found,
  chosen: Candidate,
  alone: Found,
  candidates: [Candidate],
  ignore_case: Bool,
) {
  spec part = matched_part(prefix, candidates, ignore_case)
  spec part_alone = matched_part(prefix, [chosen], ignore_case)
  spec any_case = is_any_case(part_alone, [chosen], ignore_case)

  require among.is_for_prefix(prefix, candidates, ignore_case) and among.matches.has(chosen)
  require alone.is_for_prefix(prefix, [chosen], ignore_case)

  claim alone.matches == [chosen] and alone.kept == among.kept
  claim prefix.size <= among.kept.size + chosen.word.size
    and alone.addition.bytes == (among.kept.bytes + chosen.word.bytes)[prefix.size..]

  prove has_word(candidates, chosen.word)
  prove begins_with(chosen.word, part, ignore_case)
  prove part_alone == part
  prove begins_with(chosen.word, part, any_case)
  is_no_longer(chosen.word, part + alone.addition.bytes, alone.matches, any_case)
  prove alone.addition.bytes == chosen.word.bytes[part.size..]
}

proof fn same_candidates_begin(
  part: [u8],
  longer_part: [u8],
  candidates: [Candidate],
  any_case: Bool,
) {
  require every given in candidates {
    begins_with(given.word, part, any_case) == begins_with(given.word, longer_part, any_case)
  }

  claim beginning_with(part, candidates, any_case)
    == beginning_with(longer_part, candidates, any_case)

  if candidates.size > 0 {
    same_candidates_begin(part, longer_part, candidates[..candidates.size - 1], any_case)
  }
}

proof fn is_no_longer(other: Str, text: [u8], matches: [Candidate], any_case: Bool) {
  require is_shared_beginning(text, matches, any_case), all_begin_with(matches, other, any_case)
  claim other.size <= text.size
}
