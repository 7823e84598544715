// What a real POSIX shell would obey in a word, though this package reads it as ordinary text.

part specs/shell

import ./conventions { Place }
import ./meaning { reading }

// `typed` is the start of one word, with its quotes and escapes.
pub fn would_obey(typed: [u8]) -> Bool {
  claim result == has_syntax(typed)

  var place: Place = :between_words, is_escaped = false
  for at, byte in typed {
    invariant place == reading(typed[..at], :posix).place
    invariant is_escaped == (reading(typed[..at], :posix).held > 0)
    invariant every earlier in 0..at { not is_syntax_at(typed, earlier) }

    (action, next) = conventions.interpret(:posix, place, is_escaped, byte)
    if action is :literal and is_special(place, byte, at == 0, typed.get(at + 1)) { return true }
    place = next
    is_escaped = action is :hold
  }

  false
}

// Whether a byte that isn't escaped means something to a shell.
fn is_special(place: Place, byte: u8, is_first: Bool, next: u8?) -> Bool {
  if place is :quoted(:single) { return false }

  match byte {
    '`' | '!' => true
    '$' => not (next is some(name) and (name.is_letter() or name == '_'))
    '*' | '?' | '[' | '{' | '(' | ')' | '<' | '>' | '&' | ';' | '|' => place is not :quoted(_)
    '#' => is_first
    else => false
  }
}
