// The one way to change a line. Completing and Tab each decide on an `Edit`, and then apply it.

import ./conventions { Convention }
import ./meaning
import ./reader { Span }

pub data Completion {
  // The new line, and where its cursor goes. That's after what was written, and so after the space
  // that follows a done word at the end of the line. If nothing changes, the cursor stays.
  line: Text,
  cursor: Size,
  // The same change as an edit to the old line, for an editor that has its own buffer.
  replaced: Span,
  inserted: Text,
}

pub data Edit {
  replaced: Span,
  // What goes in its place. The new cursor is just after this.
  written: Text,
  // What goes after the new cursor. It's a space if two words have to be kept apart.
  gap: Text = "",
}

pub fn empty_at(cursor: Size) -> Edit {
  Edit { replaced: Span { start: cursor, end: cursor }, written: "" }
}

// An edit that ends a word, and keeps it from touching what comes next.
pub fn ending_word(line: Str, replaced: Span, take written: Text, convention: Convention) -> Edit {
  proved require replaced.start <= replaced.end <= line.size
  claim result.replaced == replaced and result.written == written
  claim result.keeps_words_apart(line, convention)

  would_touch = line.get(replaced.end) is some(byte) and not conventions.is_blank(convention, byte)
  proof gap_separates(
    line.bytes[..replaced.start] + written.bytes,
    line.bytes[replaced.end..],
    convention,
  )
  Edit { replaced, written, gap: if would_touch { " " } else { "" } }
}

// Whether this edit would leave the line and the cursor as they are.
pub fn Edit.is_idle(self, line: Str, cursor: Size) -> Bool {
  proved require @fits(line)
  claim result == (@new_line(line) == line.bytes and @front(line).size == cursor)

  @replaced.start + @written.size == cursor
    and line[@replaced.start..@replaced.end].strip_prefix(@written) == @gap
}

pub fn Edit.apply(take self, line: Str) -> Completion {
  proved require @fits(line)
  claim result.line.bytes == @new_line(line) and result.cursor == @front(line).size
  claim result.line.bytes[..result.cursor] == @front(line)
  claim result.replaced == @replaced and is_edit_of(result, line)

  cursor = @replaced.start + @written.size
  var inserted = take @written
  inserted.add(@gap)
  Completion {
    line: "{line[..@replaced.start]}{inserted}{line[@replaced.end..]}",
    cursor,
    replaced: @replaced,
    inserted,
  }
}

// The new line is the old one with that edit, and the cursor is in what was inserted.
pub spec fn is_edit_of(now: Completion, line: [u8]) -> Bool {
  now.replaced.start <= now.replaced.end <= line.size
    and now.line.bytes == line[..now.replaced.start] + now.inserted.bytes + line[now.replaced.end..]
    and now.replaced.start <= now.cursor <= now.replaced.start + now.inserted.size
}

// Whether the edit replaces whole characters of this line.
pub spec fn Edit.fits(self, line: Str) -> Bool {
  @replaced.start <= @replaced.end <= line.size
    and line.is_boundary(@replaced.start)
    and line.is_boundary(@replaced.end)
}

// The new line up to its cursor.
pub spec fn Edit.front(self, line: [u8]) -> [u8] {
  require @replaced.start <= line.size

  line[..@replaced.start] + @written.bytes
}

pub spec fn Edit.new_line(self, line: [u8]) -> [u8] {
  require @replaced.start <= @replaced.end <= line.size

  @front(line) + @gap.bytes + line[@replaced.end..]
}

// If the new line is finished at its cursor, then the rest is read as it would be on its own.
pub spec fn Edit.keeps_words_apart(self, line: [u8], convention: Convention) -> Bool {
  require @replaced.start <= @replaced.end <= line.size

  front = @front(line)
  if meaning.is_finished(meaning.reading(front, convention), convention) {
    meaning.continues_with(
      @new_line(line),
      meaning.words(front, convention),
      line[@replaced.end..],
      convention,
    )
  }
}

// A space is enough to keep any text apart from a finished line.
proof fn gap_separates(first: [u8], rest: [u8], convention: Convention) {
  spec would_touch = rest.get(0) is some(byte) and not conventions.is_blank(convention, byte)
  spec after = if would_touch { [' '] + rest } else { rest }

  claim if meaning.is_finished(meaning.reading(first, convention), convention) {
    meaning.continues_with(first + after, meaning.words(first, convention), rest, convention)
  }

  if meaning.is_finished(meaning.reading(first, convention), convention) {
    meaning.blank_separates(first, after, convention)
    meaning.starts_afresh([' '], rest, convention)
  }
}
