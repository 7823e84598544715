// What the claims about matching mean.

part of matching

// Whether these are the prefix's matches, with what they share and the text that's kept.
pub spec fn Found.is_for_prefix(
  self,
  prefix: [u8],
  candidates: [Candidate],
  ignore_case: Bool,
) -> Bool {
  part = matched_part(prefix, candidates, ignore_case)
  are_matches_and_kept_text(@matches, @kept, prefix, candidates, ignore_case)
    and @is_for(part, candidates, is_any_case(part, candidates, ignore_case))
}

// The same, without what they share.
pub spec fn are_matches_and_kept_text(
  matches: [Candidate],
  kept: [u8],
  prefix: [u8],
  candidates: [Candidate],
  ignore_case: Bool,
) -> Bool {
  part = matched_part(prefix, candidates, ignore_case)
  are_matches(matches, part, candidates, is_any_case(part, candidates, ignore_case))
    and if matches.is_empty() { kept.is_empty() } else { kept + part == prefix }
}

pub spec fn Found.adds_all_of_an_only_match(self, prefix: [u8]) -> Bool {
  [only] = @matches else return true
  size = prefix.size - @kept.size
  0 <= size <= only.word.size and @addition.bytes == only.word.bytes[size..]
}

// What the matches have to begin with.
pub spec fn matched_part(prefix: [u8], candidates: [Candidate], ignore_case: Bool) -> [u8] {
  if any given in candidates { begins_with(given.word, prefix, ignore_case) } { return prefix }
  at = prefix.find('=') else return prefix
  prefix[at + 1..]
}

// Whether the matches are compared without regard to case. The right case wins.
pub spec fn is_any_case(part: [u8], candidates: [Candidate], ignore_case: Bool) -> Bool {
  ignore_case and not any given in candidates { part.is_prefix_of(given.word.bytes) }
}

// Whether `matches` has each candidate that begins with `part`, once, in order, and nothing else.
pub spec fn are_matches(
  matches: [Candidate],
  part: [u8],
  candidates: [Candidate],
  any_case: Bool,
) -> Bool {
  all_begin_with(matches, part, any_case)
    and are_distinct(matches)
    and matches.map(offered => offered.word.bytes)
      == words_in_order(beginning_with(part, candidates, any_case))
    and (every offered in matches { is_merged_from(offered, candidates) })
    and every given in candidates {
      if begins_with(given.word, part, any_case) { has_word(matches, given.word) }
    }
}

// Whether `text` is the longest beginning that the matches share, in whole characters.
pub spec fn is_shared_beginning(text: [u8], matches: [Candidate], any_case: Bool) -> Bool {
  all_begin_with(matches, text, any_case) and every other: Str {
    if all_begin_with(matches, other, any_case) { other.size <= text.size }
  }
}

pub spec fn Found.is_for(self, part: [u8], candidates: [Candidate], any_case: Bool) -> Bool {
  are_matches(@matches, part, candidates, any_case)
    and if @matches.is_empty() {
      @addition.is_empty()
    } else {
      is_shared_beginning(part + @addition.bytes, @matches, any_case)
        and @addition.bytes.is_prefix_of(@matches[0].word.bytes[part.size..])
    }
}

spec fn begins_with(word: [u8], text: [u8], any_case: Bool) -> Bool {
  if any_case { word.starts_with_no_case_ascii(text) } else { text.is_prefix_of(word) }
}

spec fn all_begin_with(matches: [Candidate], text: [u8], any_case: Bool) -> Bool {
  every each in matches { begins_with(each.word, text, any_case) }
}

spec fn beginning_with(part: [u8], candidates: [Candidate], any_case: Bool) -> [Candidate] {
  candidates.filter(given => begins_with(given.word, part, any_case))
}

// Each word once, where it was first given.
spec fn words_in_order(candidates: [Candidate]) -> [List<u8>] {
  last = candidates.last() else return []
  earlier = words_in_order(candidates[..candidates.size - 1])
  if earlier.has(last.word.bytes) { earlier } else { earlier + [last.word.bytes] }
}

spec fn has_word(candidates: [Candidate], word: [u8]) -> Bool {
  any each in candidates { each.word.bytes == word }
}

spec fn are_distinct(matches: [Candidate]) -> Bool {
  every i, later in matches {
    every j in 0..i { matches[j].word != later.word }
  }
}

// Whether the word was given, and is continuing just if it was ever given that way.
spec fn is_merged_from(offered: Candidate, candidates: [Candidate]) -> Bool {
  has_word(candidates, offered.word)
    and (offered.kind is :continuing)
      == any given in candidates { given.word == offered.word and given.kind is :continuing }
}
