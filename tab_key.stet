// What an editor does for the Tab key. Unlike a completion, it only adds to what was typed.

import ./conventions { Convention }
import ./editor { BadCursor, Completion, Location }
import ./matching { Candidate }
import ./reader { Span }
import ./writer

pub data Tab {
  // The candidates that match, in the order that they were given, with each word once.
  matches: List<Candidate>,
  // The new line and cursor, and the edit. If nothing changes, it's an empty edit at the cursor.
  completion: Completion,
}

pub fn press(line: Str, cursor: Int, convention: Convention, candidates: [Candidate]) -> Tab
    fails BadCursor {
  here = editor.locate(line, cursor, convention)
  found = matching.find(here.prefix, candidates)
  has_work = found.is_done() or not found.addition.is_empty()
  if not (has_work and can_edit(line, cursor, here, convention)) {
    return Tab { matches: found.matches, completion: edited(line, cursor, cursor, "") }
  }

  var completion = if convention is :posix {
    add_escaped(line, cursor, here, found.addition)
  } else {
    editor.complete(line, cursor, here.prefix + found.addition, convention)
  }

  if found.is_done() and completion.cursor == completion.line.size {
    completion.line.push(' ')
    completion.inserted.push(' ')
    completion.cursor += 1
  }

  Tab { matches: found.matches, completion }
}

// Tab edits between words and at the end of one.
fn can_edit(line: Str, cursor: Size, here: Location, convention: Convention) -> Bool {
  if here.quote is not none { return false }

  // Half an escape would take the first character that was added.
  if convention is :posix and editor.final_backslashes(line[..cursor]) % 2 == 1 { return false }

  word = here.word else return true
  word.span.end == cursor
}

// Adds to a POSIX word outside any quote, or begins one.
fn add_escaped(line: Str, cursor: Size, here: Location, addition: Str) -> Completion {
  is_empty_word = here.word is none and addition.is_empty()
  written: Text = if is_empty_word { "''" } else { writer.escape_after(here.prefix, addition) }

  // A backslash and a line feed would join a new word to the next line's.
  would_touch = line.get(cursor) is some(byte) and not conventions.is_blank(:posix, byte)
  edited(line, cursor, cursor, written, if would_touch { " " } else { "" })
}

// Replaces the bytes from `start` to `end`, and leaves the cursor between `written` and `gap`.
fn edited(line: Str, start: Size, end: Size, written: Str, gap: Str = "") -> Completion {
  Completion {
    line: "{line[..start]}{written}{gap}{line[end..]}",
    cursor: start + written.size,
    replaced: Span { start, end },
    inserted: written + gap,
  }
}
