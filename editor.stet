// What a line editor asks about its cursor.

import ./conventions { Convention }
import ./reader { OpenQuote, Partial, Word }

// The cursor was outside the line, or inside a character.
pub data BadCursor { at: Int }

pub BadCursor is Shown {
  fn text(self) -> Text {
    "byte {@at} isn't the start of a character or the end of the line"
  }
}

pub data Location {
  // The number of the cursor's word, from 0. Between words, it's the number that a new one would
  // get.
  index: Size,
  // The whole word that the cursor is in or touches, or none between words.
  word: Word?,
  // What that word would be if the line ended at the cursor. Match candidates against this.
  prefix: Text,
  // The quote that the text before the cursor leaves open, even if the rest of the line closes it.
  quote: OpenQuote?,
}

pub fn locate(line: Str, cursor: Int, convention: Convention) -> Location fails BadCursor {
  before = read_before(line, cursor, convention)
  location_in(reader.read(line, convention), before, cursor)
}

fn read_before(line: Str, cursor: Int, convention: Convention) -> Partial fails BadCursor {
  reader.read(line.slice(0, cursor) else fail BadCursor { at: cursor }, convention)
}

// `whole` is the line, and `before` is the part of it that's before the cursor.
fn location_in(whole: Partial, before: Partial, cursor: Int) -> Location {
  index = whole.words.count(word => word.span.end < cursor)
  Location {
    index,
    word: if whole.words.get(index) is some(word) and word.span.start <= cursor {
      word
    } else {
      none
    },
    prefix: before.words.get(index)?.text else "",
    quote: if before.incomplete is some(:quote(open)) { open } else { none },
  }
}
