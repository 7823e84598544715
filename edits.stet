// The one way to change a line. Completing and Tab each decide on an `Edit`, and then apply it.
// The steps of a completion are inline, or passing the edit along would slow one in a short line.

part specs/edits, proofs/edits

import ./conventions { Convention }
import ./meaning
import ./reader { Span }

pub data Completion {
  // The new line, and where its cursor goes. That's after what was written, and so after the space
  // that follows a done word at the end of the line. If nothing changes, the cursor stays.
  line: Text,
  cursor: Size,
  // The same change as an edit to the old line, for an editor that has its own buffer.
  replaced: Span,
  inserted: Text,
}

pub data Edit {
  replaced: Span,
  // What goes in its place. The new cursor is just after this.
  written: Text,
  // What goes after the new cursor. It's a space if two words have to be kept apart.
  gap: Text = "",
}

pub fn empty_at(cursor: Size) -> Edit {
  Edit { replaced: Span { start: cursor, end: cursor }, written: "" }
}

// An edit that ends a word, and keeps it from touching what comes next.
pub inline fn ending_word(
  line: Str,
  replaced: Span,
  take written: Text,
  convention: Convention,
) -> Edit {
  proved require replaced.start <= replaced.end <= line.size
  claim result.replaced == replaced and result.written == written
  claim result.keeps_words_apart(line, convention)

  proof gap_separates(line, replaced, written, convention)
  would_touch = line.get(replaced.end) is some(byte) and not conventions.is_blank(convention, byte)
  Edit { replaced, written, gap: if would_touch { " " } else { "" } }
}

// Whether this edit would leave the line and the cursor as they are.
pub fn Edit.is_idle(self, line: Str, cursor: Size) -> Bool {
  proved require @fits(line)
  claim result == @changes_nothing(line, cursor)

  @replaced.start + @written.size == cursor
    and line[@replaced.start..@replaced.end].strip_prefix(@written) == @gap
}

pub inline fn Edit.apply(take self, line: Str) -> Completion {
  proved require @fits(line)
  claim result.line.bytes == @new_line(line) and result.cursor == @front(line).size
  claim result.line.bytes[..result.cursor] == @front(line)
  claim result.replaced == @replaced and is_edit_of(result, line)

  cursor = @replaced.start + @written.size
  var inserted = take @written
  if not @gap.is_empty() { inserted.add(@gap) }
  Completion {
    line: "{line[..@replaced.start]}{inserted}{line[@replaced.end..]}",
    cursor,
    replaced: @replaced,
    inserted,
  }
}
