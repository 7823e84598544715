// The lemmas behind the claim that a second Tab changes nothing.

part of matching

// Once the addition has been made, the same candidates match, and they share nothing more.
pub proof fn nothing_more_is_found(
  prefix: Str,
  first: Found,
  longer: Str,
  second: Found,
  candidates: [Candidate],
) {
  spec typed = matched_part(prefix, candidates)
  spec retyped = matched_part(longer, candidates)

  require first.is_for(typed, candidates), second.is_for(retyped, candidates)
  require longer.bytes == prefix.bytes + first.addition.bytes

  claim second.matches == first.matches and second.addition.is_empty()

  if first.addition.is_empty() {
    prove retyped == typed
  } else {
    if any given in candidates { prefix.bytes.is_prefix_of(given.word.bytes) } {
      prove has_word(candidates, first.matches[0].word)
      prove longer.bytes.is_prefix_of(first.matches[0].word.bytes)
      prove retyped == typed + first.addition.bytes
    } else {
      prove every given in candidates { not longer.bytes.is_prefix_of(given.word.bytes) }
      prove prefix.bytes.find('=') is not none
      prove longer.bytes.find('=') == prefix.bytes.find('=')
      prove retyped == typed + first.addition.bytes
    }
  }

  prove every given in candidates {
    typed.is_prefix_of(given.word.bytes) == retyped.is_prefix_of(given.word.bytes)
  }

  prove beginning_with(typed, candidates) == beginning_with(retyped, candidates)
  prove second.matches.size == first.matches.size
  prove every i, kept in first.matches { second.matches[i].word == kept.word }
  prove every i, kept in first.matches { second.matches[i].kind == kept.kind }
  prove second.matches == first.matches
  if not first.matches.is_empty() {
    shared = retyped + second.addition.bytes
    prove is_utf8(retyped)
    prove is_utf8(shared) and shared.size <= first.matches[0].word.size
    is_no_longer(shared, typed + first.addition.bytes, first.matches)
  }
}

pub proof fn is_no_longer(other: Str, text: [u8], matches: [Candidate]) {
  require is_shared_beginning(text, matches), all_begin_with(matches, other)
  claim other.size <= text.size
}
