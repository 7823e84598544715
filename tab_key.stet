// What an editor does for the Tab key. Unlike a completion, it only adds to what was typed.

import ./conventions { Convention }
import ./editor { BadCursor, Completion }
import ./matching { Candidate }
import ./reader { Span }

pub data Tab {
  // The candidates that match, in the order that they were given, with each word once.
  matches: List<Candidate>,
  // The new line and cursor, and the edit. If nothing changes, it's an empty edit at the cursor.
  completion: Completion,
}

pub fn press(line: Str, cursor: Int, convention: Convention, candidates: [Candidate]) -> Tab
    fails BadCursor {
  here = editor.locate(line, cursor, convention)
  found = matching.find(here.prefix, candidates)
  Tab { matches: found.matches, completion: unchanged(line, cursor) }
}

fn unchanged(line: Str, cursor: Size) -> Completion {
  Completion { line, cursor, replaced: Span { start: cursor, end: cursor }, inserted: "" }
}
