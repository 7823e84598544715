// Which candidates a prefix matches, and how much they let Tab add to it.

// A final candidate is a whole word, like a file. A continuing one may go on, like a folder.
pub type Kind = final | continuing

// The word is unquoted.
pub data Candidate { word: Text, kind: Kind = :final }

pub data Found {
  matches: List<Candidate>,
  // What all the matches have after the prefix.
  addition: Text,
}

pub fn Found.is_done(self) -> Bool { @matches.size == 1 and @matches[0].kind is :final }

pub fn find(prefix: Str, candidates: [Candidate]) -> Found {
  found = find_beginning(prefix, candidates)
  (_, value) = prefix.cut('=')
  if found.matches.is_empty() and value is some(typed) {
    find_beginning(typed, candidates)
  } else {
    found
  }
}

fn find_beginning(typed: Str, candidates: [Candidate]) -> Found {
  matches = without_repeats(candidates.filter(candidate => candidate.word.starts_with(typed)))
  addition = if matches.is_empty() { "" } else { shared_beginning(matches)[typed.size..] }
  Found { matches, addition }
}

// Each word stays where it was first given, and is continuing if it ever is.
fn without_repeats(candidates: [Candidate]) -> List<Candidate> {
  var kinds = Map<Text, Kind>()
  for candidate in candidates {
    if candidate.kind is :continuing or not kinds.has(candidate.word) {
      kinds[candidate.word] = candidate.kind
    }
  }

  kinds.map((word, kind) => Candidate { word, kind })
}

fn shared_beginning(matches: [Candidate]) -> Str {
  proved require not matches.is_empty()

  var shared: Str = matches[0].word
  for each in matches { shared = shared.common_prefix(each.word) }
  shared
}
