// Which candidates a prefix matches, and how much they let Tab add to it.

part proofs/matching

// A final candidate is a whole word, like a file. A continuing one may go on, like a folder.
pub type Kind = final | continuing

// The word is unquoted.
pub data Candidate { word: Text, kind: Kind = :final }

pub data Found {
  matches: List<Candidate>,
  // What all the matches have after the prefix.
  addition: Text,
}

pub fn Found.is_done(self) -> Bool { @matches.size == 1 and @matches[0].kind is :final }

// What the matches have to begin with.
pub spec fn matched_part(prefix: [u8], candidates: [Candidate]) -> [u8] {
  if any given in candidates { prefix.is_prefix_of(given.word.bytes) } { return prefix }
  at = prefix.find('=') else return prefix
  prefix[at + 1..]
}

pub fn find(prefix: Str, candidates: [Candidate]) -> Found {
  claim result.is_for(matched_part(prefix, candidates), candidates)

  found = find_beginning(prefix, candidates)
  (_, value) = prefix.cut('=')
  if found.matches.is_empty() and value is some(typed) {
    find_beginning(typed, candidates)
  } else {
    found
  }
}

// Whether `matches` has each candidate that begins with `typed`, once, in order, and nothing else.
pub spec fn are_matches(matches: [Candidate], typed: [u8], candidates: [Candidate]) -> Bool {
  all_begin_with(matches, typed)
    and are_distinct(matches)
    and matches.map(kept => kept.word.bytes) == words_in_order(beginning_with(typed, candidates))
    and (every kept in matches { is_merged_from(kept, candidates) })
    and every given in candidates {
      if typed.is_prefix_of(given.word.bytes) { has_word(matches, given.word) }
    }
}

// Whether `text` is the longest beginning that the matches share, in whole characters.
pub spec fn is_shared_beginning(text: [u8], matches: [Candidate]) -> Bool {
  all_begin_with(matches, text) and every other: Str {
    if all_begin_with(matches, other) { other.size <= text.size }
  }
}

pub spec fn Found.is_for(self, typed: [u8], candidates: [Candidate]) -> Bool {
  are_matches(@matches, typed, candidates)
    and if @matches.is_empty() {
      @addition.is_empty()
    } else {
      is_shared_beginning(typed + @addition.bytes, @matches)
    }
}

fn find_beginning(typed: Str, candidates: [Candidate]) -> Found {
  claim result.is_for(typed, candidates)

  matches = without_repeats(candidates.filter(candidate => candidate.word.starts_with(typed)))
  if matches.is_empty() { return Found { matches, addition: "" } }

  shared = shared_beginning(matches)
  prove all_begin_with(matches, typed)
  prove typed.bytes.is_prefix_of(shared.bytes)
  proof utf8_match(shared, typed, 0)
  Found { matches, addition: shared[typed.size..] }
}

// Each word stays where it was first given, and is continuing if it ever is.
fn without_repeats(candidates: [Candidate]) -> List<Candidate> {
  claim are_distinct(result) and result.map(kept => kept.word.bytes) == words_in_order(candidates)
  claim every kept in result { is_merged_from(kept, candidates) }
  claim every given in candidates { has_word(result, given.word) }

  var kinds = Map<Text, Kind>()
  for at, candidate in candidates {
    invariant every word, kind in kinds {
      is_merged_from(Candidate { word, kind }, candidates[..at])
    }

    invariant kinds.entry_list().map(entry => entry.key.bytes) == words_in_order(candidates[..at])
    invariant every given in candidates[..at] { kinds.has(given.word) }

    if candidate.kind is :continuing or not kinds.has(candidate.word) {
      kinds[candidate.word] = candidate.kind
    }
  }

  kinds.map((word, kind) => Candidate { word, kind })
}

// The longest beginning, in whole characters. `Str.common_prefix` doesn't claim to find the
// longest, so this compares bytes, and then steps back to the start of a character.
fn shared_beginning(matches: [Candidate]) -> Str {
  proved require not matches.is_empty()
  claim is_shared_beginning(result, matches)

  first: Str = matches[0].word
  var size = first.size
  for each in matches { size = first.bytes[..size].common_prefix(each.word).size }
  while not first.is_boundary(size) { size -= 1 }
  first[..size]
}

spec fn all_begin_with(matches: [Candidate], text: [u8]) -> Bool {
  every each in matches { text.is_prefix_of(each.word.bytes) }
}

spec fn beginning_with(typed: [u8], candidates: [Candidate]) -> [Candidate] {
  candidates.filter(given => typed.is_prefix_of(given.word.bytes))
}

// Each word once, where it was first given.
spec fn words_in_order(candidates: [Candidate]) -> [List<u8>] {
  last = candidates.last() else return []
  earlier = words_in_order(candidates[..candidates.size - 1])
  if earlier.has(last.word.bytes) { earlier } else { earlier + [last.word.bytes] }
}

spec fn has_word(candidates: [Candidate], word: [u8]) -> Bool {
  any each in candidates { each.word.bytes == word }
}

spec fn are_distinct(matches: [Candidate]) -> Bool {
  every i, later in matches {
    every j in 0..i { matches[j].word != later.word }
  }
}

// Whether the word was given, and is continuing just if it was ever given that way.
spec fn is_merged_from(kept: Candidate, candidates: [Candidate]) -> Bool {
  has_word(candidates, kept.word)
    and (kept.kind is :continuing)
      == any given in candidates { given.word == kept.word and given.kind is :continuing }
}
