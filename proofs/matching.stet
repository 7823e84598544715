// The lemmas behind the claims about matching.

part of matching

// Case only changes ASCII, so a text that begins a word in any case is whole characters of it.
proof fn ends_at_a_boundary(word: Str, any_case: Bool) {
  claim every text: Str {
    if begins_with(word, text, any_case) { word.is_boundary(text.size) }
  } by {
    utf8_match(word.lower_ascii(), text.lower_ascii(), 0)
  }
}

// Once the addition has been made, the same candidates match, and they share nothing more.
pub proof fn nothing_more_is_found(
  prefix: Str,
  first: Found,
  longer: Str,
  second: Found,
  candidates: [Candidate],
  ignore_case: Bool,
) {
  spec typed = matched_part(prefix, candidates, ignore_case)
  spec retyped = matched_part(longer, candidates, ignore_case)
  spec any_case = is_any_case(typed, candidates, ignore_case)

  require first.is_for(typed, candidates, any_case)
  require second.is_for(retyped, candidates, is_any_case(retyped, candidates, ignore_case))
  require longer.bytes == prefix.bytes + first.addition.bytes

  claim second.matches == first.matches and second.addition.is_empty()

  // The prefix and the longer one are cut at the same =, or neither is.
  prove retyped == typed + first.addition.bytes
  prove is_any_case(retyped, candidates, ignore_case) == any_case
  same_candidates_begin(typed, retyped, candidates, any_case)
  if not first.matches.is_empty() {
    shared = retyped + second.addition.bytes
    prove second.matches == first.matches
    is_no_longer(shared, retyped, first.matches, any_case)
  }
}

// With the other candidates gone, a match still matches the same part of the prefix.
pub proof fn a_match_is_found_alone(
  prefix: Str,
  matches: [Candidate],
  chosen: Candidate,
  alone: Found,
  candidates: [Candidate],
  ignore_case: Bool,
) {
  spec typed = matched_part(prefix, candidates, ignore_case)
  spec part = matched_part(prefix, [chosen], ignore_case)
  spec any_case = is_any_case(part, [chosen], ignore_case)

  require are_matches(matches, typed, candidates, is_any_case(typed, candidates, ignore_case))
  require matches.has(chosen), alone.is_for(part, [chosen], any_case)

  claim part == typed and alone.matches == [chosen]
  claim typed.size <= chosen.word.size and alone.addition.bytes == chosen.word.bytes[typed.size..]

  prove has_word(candidates, chosen.word)
  prove begins_with(chosen.word, typed, ignore_case)
  prove part == typed
  prove begins_with(chosen.word, typed, any_case)
  is_no_longer(chosen.word, typed + alone.addition.bytes, alone.matches, any_case)
}

proof fn same_candidates_begin(
  typed: [u8],
  retyped: [u8],
  candidates: [Candidate],
  any_case: Bool,
) {
  require every given in candidates {
    begins_with(given.word, typed, any_case) == begins_with(given.word, retyped, any_case)
  }

  claim beginning_with(typed, candidates, any_case) == beginning_with(retyped, candidates, any_case)

  if candidates.size > 0 {
    same_candidates_begin(typed, retyped, candidates[..candidates.size - 1], any_case)
  }
}

pub proof fn is_no_longer(other: Str, text: [u8], matches: [Candidate], any_case: Bool) {
  require is_shared_beginning(text, matches, any_case), all_begin_with(matches, other, any_case)
  claim other.size <= text.size
}
