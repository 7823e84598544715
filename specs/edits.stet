// What the claims about edits mean.

part of edits

// The new line is the old one with that edit, and the cursor is in what was inserted.
pub spec fn is_edit_of(now: Completion, line: [u8]) -> Bool {
  now.replaced.start <= now.replaced.end <= line.size
    and now.line.bytes == line[..now.replaced.start] + now.inserted.bytes + line[now.replaced.end..]
    and now.replaced.start <= now.cursor <= now.replaced.start + now.inserted.size
}

// Whether the edit replaces whole characters of this line.
pub spec fn Edit.fits(self, line: Str) -> Bool {
  @replaced.start <= @replaced.end <= line.size
    and line.is_boundary(@replaced.start)
    and line.is_boundary(@replaced.end)
}

// The new line up to its cursor.
pub spec fn Edit.front(self, line: [u8]) -> [u8] {
  require @replaced.start <= line.size

  line[..@replaced.start] + @written.bytes
}

pub spec fn Edit.new_line(self, line: [u8]) -> [u8] {
  require @replaced.start <= @replaced.end <= line.size

  @front(line) + @gap.bytes + line[@replaced.end..]
}

pub spec fn Edit.changes_nothing(self, line: [u8], cursor: Int) -> Bool {
  require @replaced.start <= @replaced.end <= line.size

  @new_line(line) == line and @front(line).size == cursor
}

// If the new line is finished at its cursor, then the rest is read as it would be on its own.
pub spec fn Edit.keeps_words_apart(self, line: [u8], convention: Convention) -> Bool {
  require @replaced.start <= @replaced.end <= line.size

  front = @front(line)
  if meaning.is_finished(meaning.reading(front, convention), convention) {
    meaning.continues_with(
      @new_line(line),
      meaning.words(front, convention),
      line[@replaced.end..],
      convention,
    )
  }
}
