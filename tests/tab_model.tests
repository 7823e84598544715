// A plain model of what Tab matches and where it edits, written from README.md. It has to stay
// apart from the code and the claims, so that one slip can't change them all.

import wordsplit { Candidate, Convention, locate, parse_partial }
import ./lines { cursors }

fn plain_matches(begun: Str, candidates: [Candidate], any_case: Bool) -> List<Candidate> {
  var matches = List<Candidate>()
  for given in candidates {
    continuing = Candidate { word: given.word, kind: :continuing }
    if compared(given.word, any_case).starts_with(compared(begun, any_case)) {
      matches.push_unique(if candidates.has(continuing) { continuing } else { given })
    }
  }

  matches
}

pub fn compared(text: Str, any_case: Bool) -> Text {
  if any_case { text.lower_ascii() } else { text }
}

// Returns the matches, and how many bytes of the prefix come before what they matched.
pub fn plain_search(
  prefix: Str,
  candidates: [Candidate],
  ignore_case: Bool,
) -> (List<Candidate>, Int) {
  for start in [0, (prefix.find('=') else -1) + 1] {
    for any_case in [false, ignore_case] {
      matches = plain_matches(prefix[start..], candidates, any_case)
      if not matches.is_empty() { return (matches, start) }
    }
  }

  ([], 0)
}

// Returns the matches, and the word that they extend the prefix to. That's as far as they're all
// alike, so long as a second Tab would still find them all.
pub fn plain_find(
  prefix: Str,
  candidates: [Candidate],
  ignore_case: Bool,
) -> (List<Candidate>, Text) {
  (matches, start) = plain_search(prefix, candidates, ignore_case)
  first = matches.first() else return ([], prefix)
  begun = prefix.size - start
  for size in cursors(first.word).filter(size => size > begun).reversed() {
    word = prefix + first.word[begun..size]
    shared = compared(first.word[..size], ignore_case)
    if matches.all(other => compared(other.word, ignore_case).starts_with(shared))
        and plain_search(word, candidates, ignore_case).0 == matches {
      return (matches, word)
    }
  }

  (matches, prefix)
}

// Outside single quotes, one more backslash only adds to the word if it finishes an escape.
fn is_after_half_escape(before: Str) -> Bool {
  here = locate(before, before.size, :posix)
  here.quote?.mark != :single
    and locate(before + `\`, before.size + 1, :posix).prefix != here.prefix
}

// Whether a shell would obey any of what's been typed of a POSIX word.
fn shell_would_obey(begun: Str) -> Bool {
  begun.starts_with("#") or cursors(begun).any(at => {
    byte = begun.get(at) else return false
    mark = locate(begun, at, :posix).quote?.mark
    is_escaped = is_after_half_escape(begun[..at]) and (mark is none or byte != '!')
    is_name = begun.get(at + 1) is some(next) and (next.is_letter() or next == '_')
    not is_escaped
      and (mark is none and `*?[{()<>&;|`.has(byte)
        or mark != :single and ("`!".has(byte) or byte == '$' and not is_name))
  })
}

pub fn is_place_to_edit(line: Str, cursor: Int, convention: Convention) -> Bool {
  if convention is :posix and is_after_half_escape(line[..cursor]) { return false }

  here = locate(line, cursor, convention)
  word = here.word else return true
  if convention is :posix and shell_would_obey(line[word.span.start..cursor]) { return false }

  tail = line[cursor..word.span.end]
  open = here.quote else return tail.is_empty()
  rest = tail.trim_prefix(line[open.at..open.at + 1])
  next = rest.char_list().first() else return true
  parse_partial("{next}", convention).words.is_empty()
    and parse_partial(line, convention).incomplete is some(:quote(_))
}

// What's added after a done word, which is a space if nothing but its closing mark is left.
pub fn final_space(line: Str, cursor: Int, convention: Convention) -> Text {
  mark = locate(line, cursor, convention).quote?.mark.byte
  if cursor == line.size or (cursor == line.size - 1 and line[cursor] == mark) { " " } else { "" }
}
