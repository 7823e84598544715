// What each byte of a line means under each convention. Every character with a meaning is ASCII, so
// the bytes of any other character pass through one at a time.

pub type Convention =
  | posix    // Single and double quotes with backslash escapes, as in a POSIX shell.
  | windows  // Double quotes, and backslashes count only before one, as in Microsoft's C runtime.
  | doubled  // Single and double quotes, written twice to stand for themselves. No other escapes.

pub table Mark | byte: u8 {
  single       | '\''
  double       | '"'
}

pub spec fn has_mark(convention: Convention, mark: Mark) -> Bool {
  convention is not :windows or mark is :double
}

// Where a reader is, between two bytes of a line. `just_closed` is for conventions in which the
// same mark again would stand for itself, and leave the quote open after all.
pub type Place = between_words | bare | quoted(Mark) | just_closed(Mark)

// What a backslash means depends on what follows it, so a reader holds it back until then. An
// action says what becomes of a byte, and of the backslashes that were held before it.
pub type Action =
  | hold       // The byte is one more backslash to hold.
  | literal    // The backslashes and the byte are all text.
  | escaped    // The byte is text, and so is one backslash for each pair.
  | syntax     // The byte is dropped, and one backslash for each pair is text.
  | separator  // The backslashes are text, and the byte ends the word.

// Returns what to do with a byte, and where that leaves the reader. A byte is escaped if an odd
// number of backslashes are held before it.
pub fn interpret(
  convention: Convention,
  place: Place,
  is_escaped: Bool,
  byte: u8,
) -> (Action, Place) {
  match convention {
    :posix => read_posix(place, is_escaped, byte)
    :windows => read_windows(place, is_escaped, byte)
    :doubled => read_doubled(place, byte)
  }
}

// Whether a byte ends a word, when it isn't quoted or escaped.
pub fn is_blank(convention: Convention, byte: u8) -> Bool {
  interpret(convention, :bare, false, byte).0 is :separator
}

// The quote that a byte opens, when it isn't quoted or escaped.
pub fn opened_by(convention: Convention, byte: u8) -> Mark? {
  if interpret(convention, :bare, false, byte).1 is :quoted(mark) { mark } else { none }
}

table read_posix(place: Place, is_escaped: Bool, byte: u8) -> (Action, Place) {
  :quoted(:single) | _     | '\''                      => (:syntax, :bare)
  :quoted(:single) | _     | _                         => (:literal, place)
  _                | true  | '\n'                      => (:syntax, place)
  _                | false | '\\'                      => (:hold, place)
  :quoted(:double) | true  | '$' or '`' or '"' or '\\' => (:escaped, place)
  :quoted(:double) | false | '"'                       => (:syntax, :bare)
  :quoted(:double) | _     | _                         => (:literal, place)
  _                | true  | _                         => (:escaped, :bare)
  _                | false | '\''                      => (:syntax, :quoted(:single))
  _                | false | '"'                       => (:syntax, :quoted(:double))
  _                | false | ' ' or '\t' or '\n'       => (:separator, :between_words)
  _                | false | _                         => (:literal, :bare)
}

table read_windows(place: Place, is_escaped: Bool, byte: u8) -> (Action, Place) {
  :quoted(_)      | _     | '\\'        => (:hold, place)
  :quoted(_)      | true  | '"'         => (:escaped, place)
  :quoted(_)      | false | '"'         => (:syntax, :just_closed(:double))
  :quoted(_)      | _     | _           => (:literal, place)
  :just_closed(_) | _     | '"'         => (:escaped, :quoted(:double))
  _               | _     | '\\'        => (:hold, :bare)
  _               | true  | '"'         => (:escaped, :bare)
  _               | false | '"'         => (:syntax, :quoted(:double))
  _               | _     | ' ' or '\t' => (:separator, :between_words)
  _               | _     | _           => (:literal, :bare)
}

table read_doubled(place: Place, byte: u8) -> (Action, Place) {
  :quoted(:single)      | '\''                        => (:syntax, :just_closed(:single))
  :quoted(:double)      | '"'                         => (:syntax, :just_closed(:double))
  :quoted(_)            | _                           => (:literal, place)
  :just_closed(:single) | '\''                        => (:escaped, :quoted(:single))
  :just_closed(:double) | '"'                         => (:escaped, :quoted(:double))
  _                     | '\''                        => (:syntax, :quoted(:single))
  _                     | '"'                         => (:syntax, :quoted(:double))
  _                     | ' ' or '\t' or '\n' or '\r' => (:separator, :between_words)
  _                     | _                           => (:literal, :bare)
}
