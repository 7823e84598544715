// What a real POSIX shell would obey in a word, though this package reads it as ordinary text.

part specs/shell

import ./conventions { Place }
import ./meaning { reading }

// `begun` is the start of one word, with its quotes and escapes.
pub fn would_obey_any_byte(begun: [u8]) -> Bool {
  claim result == has_obeyed_byte(begun)

  var place: Place = :between_words, is_escaped = false
  for at, byte in begun {
    invariant place == reading(begun[..at], :posix).place
    invariant is_escaped == (reading(begun[..at], :posix).held > 0)
    invariant every earlier in 0..at { not is_obeyed_at(begun, earlier) }

    (action, next) = conventions.interpret(:posix, place, is_escaped, byte)
    if action is :literal and would_obey_byte(place, byte, at == 0, begun.get(at + 1)) {
      return true
    }

    place = next
    is_escaped = action is :hold
  }

  false
}

// Whether a shell would obey a byte that isn't escaped.
fn would_obey_byte(place: Place, byte: u8, is_first: Bool, next: u8?) -> Bool {
  if place is :quoted(:single) { return false }

  match byte {
    '`' | '!' => true
    '$' => not (next is some(name) and (name.is_letter() or name == '_'))
    '*' | '?' | '[' | '{' | '(' | ')' | '<' | '>' | '&' | ';' | '|' => place is not :quoted(_)
    '#' => is_first
    else => false
  }
}
