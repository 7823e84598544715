// Which candidates a prefix matches, and how much they let Tab add to it.

part specs/matching, proofs/matching

// A final candidate is a whole word, like a file. A continuing one may go on, like a folder.
pub type Kind = final | continuing

// The word is unquoted.
pub data Candidate { word: Text, kind: Kind = :final }

pub data Found {
  matches: List<Candidate>,
  // What all the matches have after the prefix, as the first of them spells it.
  addition: Text,
  // What the prefix has before the part that they match.
  kept: Text = "",
}

pub fn Found.is_done(self) -> Bool { @matches.size == 1 and @matches[0].kind is :final }

pub fn find(prefix: Str, candidates: [Candidate], ignore_case: Bool) -> Found {
  claim result.is_for_prefix(prefix, candidates, ignore_case)
  claim result.adds_all_of_an_only_match(prefix)

  var found = find_right_case_first(prefix, candidates, ignore_case)
  if found.matches.is_empty() and prefix.find('=') is some(at) {
    found = find_right_case_first(prefix[at + 1..], candidates, ignore_case)
    if not found.matches.is_empty() { found.kept = prefix[..at + 1] }
  }

  proof an_only_match_is_shared_whole(found, prefix, candidates, ignore_case)
  found
}

// Matches in the right case are also extended byte for byte. If `R` became `README` though `Readme`
// matched too, a second Tab would find only the first, and so Tab would have chosen.
fn find_right_case_first(part: Str, candidates: [Candidate], ignore_case: Bool) -> Found {
  claim result.is_for(part, candidates, is_any_case(part, candidates, ignore_case))

  found = find_beginning(part, candidates, any_case: false)
  if ignore_case and found.matches.is_empty() {
    find_beginning(part, candidates, any_case: true)
  } else {
    found
  }
}

fn find_beginning(part: Str, candidates: [Candidate], any_case: Bool) -> Found {
  claim result.is_for(part, candidates, any_case)

  matches = without_repeats(candidates.filter(given => starts_with(given.word, part, any_case)))
  if matches.is_empty() { return Found { matches, addition: "" } }

  shared = shared_beginning(matches, any_case)
  prove all_begin_with(matches, part, any_case)
  prove begins_with(shared, part, any_case)
  Found { matches, addition: shared[part.size..] }
}

fn starts_with(word: Str, part: Str, any_case: Bool) -> Bool {
  if any_case { word.bytes.starts_with_no_case_ascii(part) } else { word.starts_with(part) }
}

// Each word stays where it was first given, and is continuing if it ever is.
fn without_repeats(candidates: [Candidate]) -> List<Candidate> {
  claim are_distinct(result)
    and result.map(offered => offered.word.bytes) == words_in_order(candidates)
  claim every offered in result { is_merged_from(offered, candidates) }
  claim every given in candidates { has_word(result, given.word) }

  var kinds = Map<Text, Kind>()
  for at, candidate in candidates {
    invariant every word, kind in kinds {
      is_merged_from(Candidate { word, kind }, candidates[..at])
    }

    invariant kinds.entry_list().map(entry => entry.key.bytes) == words_in_order(candidates[..at])
    invariant every given in candidates[..at] { kinds.has(given.word) }

    if candidate.kind is :continuing or not kinds.has(candidate.word) {
      kinds[candidate.word] = candidate.kind
    }
  }

  kinds.map((word, kind) => Candidate { word, kind })
}

// The longest beginning, in whole characters. `Str.common_prefix` doesn't claim to find the
// longest, so this compares bytes, and then steps back to the start of a character.
fn shared_beginning(matches: [Candidate], any_case: Bool) -> Str {
  proved require not matches.is_empty()
  claim is_shared_beginning(result, matches, any_case)
    and result.bytes.is_prefix_of(matches[0].word.bytes)

  first: Str = matches[0].word
  var size = first.size
  for each in matches { size = shared_size(first.bytes[..size], each.word, any_case) }

  proof ends_at_a_boundary(first, any_case)
  while not first.is_boundary(size) { size -= 1 }
  first[..size]
}

fn shared_size(a: [u8], b: [u8], any_case: Bool) -> Size {
  claim result <= a.size and begins_with(b, a[..result], any_case)
  claim result == a.size or not begins_with(b, a[..result + 1], any_case)

  if not any_case { return a.common_prefix(b).size }

  var size = 0
  while size < min(a.size, b.size) and a[size].lower_ascii() == b[size].lower_ascii() { size += 1 }
  size
}
