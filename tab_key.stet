// What an editor does for the Tab key. Unlike a completion, it only adds to what was typed.

import ./conventions { Convention, Mark }
import ./editor { BadCursor, Completion, Location }
import ./matching { Candidate, Found }
import ./reader { Span }
import ./writer

pub data Tab {
  // The candidates that match, in the order that they were given, with each word once.
  matches: List<Candidate>,
  // The new line and cursor, and the edit. If nothing changes, it's an empty edit at the cursor.
  completion: Completion,
}

pub fn press(line: Str, cursor: Int, convention: Convention, candidates: [Candidate]) -> Tab
    fails BadCursor {
  claim succeeds == editor.is_cursor(line, cursor)
  claim if succeeds { editor.is_edit_of(result.completion, line) }
  claim if succeeds {
    result.matches
      == matching.find(editor.locate(line, cursor, convention).prefix, candidates).matches
  }

  here = editor.locate(line, cursor, convention)
  found = matching.find(here.prefix, candidates)
  has_work = found.is_done() or not found.addition.is_empty()
  if not (has_work and can_edit(line, cursor, here, convention)) {
    return Tab { matches: found.matches, completion: edited(line, cursor, cursor, "") }
  }

  var completion = if here.quote is some(open) {
    add_in_quote(line, cursor, open.mark, found, convention)
  } else if convention is :posix {
    add_escaped(line, cursor, here, found.addition)
  } else {
    editor.complete(line, cursor, here.prefix + found.addition, convention)
  }

  if found.is_done() and completion.cursor == completion.line.size {
    completion.line.push(' ')
    completion.inserted.push(' ')
    completion.cursor += 1
  }

  Tab { matches: found.matches, completion }
}

// Tab edits between words and at the end of one, which includes just inside its closing mark.
fn can_edit(line: Str, cursor: Size, here: Location, convention: Convention) -> Bool {
  proved require editor.is_cursor(line, cursor)

  // Half an escape would take the first character that was added.
  has_escapes = convention is :posix and here.quote?.mark != :single
  if has_escapes and editor.final_backslashes(line[..cursor]) % 2 == 1 { return false }

  word = here.word else return true
  open = here.quote else return word.span.end == cursor
  end = cursor + Int(line.get(cursor) == open.mark.byte)
  if word.span.end == end { return true }

  // An unclosed quote makes a word seem to run on into the next, as in `cp "my fi| "other file"`.
  line.get(end) is some(byte)
    and conventions.is_blank(convention, byte)
    and reader.read(line, convention).incomplete is some(:quote(_))
}

fn add_in_quote(
  line: Str,
  cursor: Size,
  mark: Mark,
  found: Found,
  convention: Convention,
) -> Completion {
  proved require editor.is_cursor(line, cursor) and conventions.has_mark(convention, mark)

  is_at_mark = line.get(cursor) == mark.byte

  // What Windows backslashes mean depends on what follows them, so the prefix's are written again.
  run = if convention is :windows { editor.final_backslashes(line[..cursor]) } else { 0 }
  meant = if is_at_mark and run % 2 == 0 { run / 2 } else { run }
  text = line[cursor - meant..cursor] + found.addition

  // Typing between a doubled backslash and its mark would turn it into two.
  is_doubled = convention is :windows and is_at_mark and text.ends_with(`\`)
  leaves_quote = found.is_done() or is_doubled
  quoted = writer.quote_with(text, convention, mark, is_closed: leaves_quote)
  edited(line, cursor - run, cursor + Int(leaves_quote and is_at_mark), quoted[1..])
}

// Adds to a POSIX word outside any quote, or begins one.
fn add_escaped(line: Str, cursor: Size, here: Location, addition: Str) -> Completion {
  proved require editor.is_cursor(line, cursor)

  is_empty_word = here.word is none and addition.is_empty()
  written: Text = if is_empty_word { "''" } else { writer.escape_after(here.prefix, addition) }

  // A backslash and a line feed would join a new word to the next line's.
  would_touch = line.get(cursor) is some(byte) and not conventions.is_blank(:posix, byte)
  edited(line, cursor, cursor, written, if would_touch { " " } else { "" })
}

// Replaces the bytes from `start` to `end`, and leaves the cursor between `written` and `gap`.
fn edited(line: Str, start: Size, end: Size, written: Str, gap: Str = "") -> Completion {
  proved require start <= end and editor.is_cursor(line, start) and editor.is_cursor(line, end)

  Completion {
    line: "{line[..start]}{written}{gap}{line[end..]}",
    cursor: start + written.size,
    replaced: Span { start, end },
    inserted: written + gap,
  }
}
