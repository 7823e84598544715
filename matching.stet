// Which candidates a prefix matches, and how much they let Tab add to it.

// A final candidate is a whole word, like a file. A continuing one may go on, like a folder.
pub type Kind = final | continuing

// The word is unquoted.
pub data Candidate { word: Text, kind: Kind = :final }

pub data Found {
  matches: List<Candidate>,
  // What all the matches have after the prefix.
  addition: Text,
}

pub fn Found.is_done(self) -> Bool { @matches.size == 1 and @matches[0].kind is :final }

pub fn find(prefix: Str, candidates: [Candidate]) -> Found {
  found = find_beginning(prefix, candidates)
  (_, value) = prefix.cut('=')
  if found.matches.is_empty() and value is some(typed) {
    find_beginning(typed, candidates)
  } else {
    found
  }
}

fn find_beginning(typed: Str, candidates: [Candidate]) -> Found {
  matches = without_repeats(candidates.filter(candidate => candidate.word.starts_with(typed)))
  if matches.is_empty() { return Found { matches, addition: "" } }

  shared = shared_beginning(matches)
  prove all_begin_with(matches, typed)
  prove typed.bytes.is_prefix_of(shared.bytes)
  proof utf8_match(shared, typed, 0)
  Found { matches, addition: shared[typed.size..] }
}

// Each word stays where it was first given, and is continuing if it ever is.
fn without_repeats(candidates: [Candidate]) -> List<Candidate> {
  claim every kept in result {
    any given in candidates { given.word == kept.word }
  }

  var kinds = Map<Text, Kind>()
  for candidate in candidates {
    if candidate.kind is :continuing or not kinds.has(candidate.word) {
      kinds[candidate.word] = candidate.kind
    }
  }

  kinds.map((word, kind) => Candidate { word, kind })
}

// The longest beginning, in whole characters. `Str.common_prefix` doesn't claim to find the
// longest, so this compares bytes, and then steps back to the start of a character.
fn shared_beginning(matches: [Candidate]) -> Str {
  proved require not matches.is_empty()
  claim all_begin_with(matches, result)
  claim every text: Str {
    if all_begin_with(matches, text) { text.size <= result.size }
  }

  first: Str = matches[0].word
  var size = first.size
  for at, each in matches {
    invariant size <= first.size and all_begin_with(matches[..at], first.bytes[..size])
    invariant every text: Str {
      if all_begin_with(matches, text) { text.size <= size }
    }

    size = first.bytes[..size].common_prefix(each.word).size
  }

  prove every text: Str {
    if first.starts_with(text) { first.is_boundary(text.size) }
  } by {
    utf8_match(first, text, 0)
  }

  while not first.is_boundary(size) {
    invariant size <= first.size and all_begin_with(matches, first.bytes[..size])
    invariant every text: Str {
      if all_begin_with(matches, text) { text.size <= size }
    }

    size -= 1
  }

  first[..size]
}

spec fn all_begin_with(matches: [Candidate], text: [u8]) -> Bool {
  every each in matches { text.is_prefix_of(each.word.bytes) }
}
