// What the claims about Tab and choosing mean.

part of tab_key

// --- Where Tab edits ---

// Whether the cursor is between words or at the end of one, and not after half an escape or what a
// shell would obey. In a line with an unclosed quote, a quoted blank counts as the end too.
pub spec fn is_place_to_edit(
  here: Location,
  line: [u8],
  cursor: Int,
  convention: Convention,
) -> Bool {
  end = editor.past_mark(line, cursor, here.quote)
  is_at_quoted_blank = here.quote is not none
    and line.get(end) is some(byte)
    and conventions.is_blank(convention, byte)
  0 <= cursor <= line.size
    and not follows_obeyed_byte(here, line, cursor, convention)
    and (convention is not :posix or reading(line[..cursor], convention).held == 0)
    and if here.word is some(word) {
      word.span.end == end or is_at_quoted_blank and meaning.has_open_quote(line, convention)
    }
}

spec fn edits_at(site: Site) -> Bool {
  is_place_to_edit(site.here, site.line, site.cursor, site.convention)
}

// Whether the cursor's word has something before the cursor that a real shell would obey.
spec fn follows_obeyed_byte(
  here: Location,
  line: [u8],
  cursor: Int,
  convention: Convention,
) -> Bool {
  convention is :posix
    and here.word is some(word)
    and word.span.start <= cursor <= line.size
    and shell.has_obeyed_byte(line[word.span.start..cursor])
}

// Whether text can be added at the cursor without harming what's around it:
// - No half escape would take the text's first character.
// - Nothing of the word comes after the cursor but a closing mark, or a quoted blank and the rest.
// - In a finished line, the prefix is the whole word, and just the later words come after it.
spec fn has_room_to_grow(site: Site) -> Bool {
  line = site.line.bytes
  cursor = site.cursor
  here = site.here
  convention = site.convention
  at_cursor = reading(line[..cursor], convention)
  end = editor.past_mark(line, cursor, here.quote)
  (at_cursor.held == 0 or convention is :windows)
    and (here.word is none) == (at_cursor.place is :between_words)
    and (if here.word is some(word) {
      is_blank_or_end(line, end, convention)
        and word.span.start + at_cursor.held <= cursor
        and (here.quote is not none or word.span.end == cursor)
    })
    and if meaning.is_finished(reading(line, convention), convention) {
      (here.quote is none or end > cursor)
        and here.prefix.bytes == (here.word?.text.bytes else [])
        and editor.splits_at(line, end, here.index + Int(here.word is not none), convention)
    }
}

spec fn is_blank_or_end(line: [u8], at: Int, convention: Convention) -> Bool {
  at == line.size or 0 <= at < line.size and conventions.is_blank(convention, line[at])
}

// --- What Tab and choosing answer ---

// Where Tab edits, the word grows. Anywhere else, or with nothing to add, nothing changes.
spec fn is_tabs_result(now: Completion, site: Site, found: Found) -> Bool {
  is_place = edits_at(site)
  (if is_place { has_grown(now, site, found) })
    and if not is_place or not found.is_done() and found.addition.is_empty() {
      now.line == site.line and now.cursor == site.cursor
    }
}

// Whether the cursor's word in the new line is the old prefix and what was found. A done word is
// whole, and has its quote closed.
spec fn has_grown(now: Completion, site: Site, found: Found) -> Bool {
  if now.cursor > now.line.size { return false }

  word = site.here.prefix.bytes + found.addition.bytes
  front = now.line.bytes[..now.cursor]
  if not found.is_done() {
    return editor.prefix_at(now.line, now.cursor, site.convention) == word
  }

  meaning.words(front, site.convention).get(site.here.index) == word
    and meaning.words(now.line, site.convention).get(site.here.index) == word
    and meaning.is_finished(reading(front, site.convention), site.convention)
}

// An editor takes any other edit for a change to its buffer.
pub spec fn is_empty_if_idle(now: Completion, line: [u8], cursor: Int) -> Bool {
  if now.line.bytes == line and now.cursor == cursor {
    now.replaced.start == cursor and now.replaced.end == cursor and now.inserted.is_empty()
  }
}

// Where Tab doesn't edit, choosing writes the kept text and the match as the cursor's word.
spec fn is_choice(now: Completion, site: Site, found: Found, chosen: Candidate) -> Bool {
  if found.matches.is_empty() or edits_at(site) { return is_tabs_result(now, site, found) }

  now.cursor <= now.line.size
    and meaning.words(now.line.bytes[..now.cursor], site.convention).get(site.here.index)
      == found.kept.bytes + chosen.word.bytes
}

// --- The edit behind that answer ---

// Where Tab edits, its edit extends the word, and a space may follow a done one. Any edit that
// would change nothing is the empty one.
spec fn is_tabs_edit(change: Edit, site: Site, found: Found) -> Bool {
  if not change.fits(site.line) { return false }

  is_wanted = found.is_done() or not found.addition.is_empty()
  is_empty = change == edits.empty_at(site.cursor)
  is_spaced =
    found.is_done() and writes_found(change, site, found) and keeps_text(change, site, [' '])
  (if change.changes_nothing(site.line, site.cursor) { is_empty })
    and if is_wanted and edits_at(site) {
      has_room_to_grow(site) and (extends_word(change, site, found) or is_spaced)
    } else {
      is_empty
    }
}

// Whether an edit makes the cursor's word longer by what was found, and does nothing more.
spec fn extends_word(change: Edit, site: Site, found: Found) -> Bool {
  writes_found(change, site, found) and keeps_text(change, site, []) and ends_in_word(change, site)
}

// Whether an edit writes what was found, and closes the quote of a done word. Unless that leaves a
// quote open, the rest of the line is read as it would be on its own.
spec fn writes_found(change: Edit, site: Site, found: Found) -> Bool {
  if not change.fits(site.line) { return false }

  line = site.line.bytes
  convention = site.convention
  front = change.front(line)
  earlier = reading(line[..site.cursor], convention).words
  words = earlier + [site.here.prefix.bytes + found.addition.bytes]
  end = editor.past_mark(line, site.cursor, site.here.quote)
  is_outside = found.is_done() or site.here.quote is none
  meaning.words(front, convention) == words
    and (if is_outside { meaning.is_finished(reading(front, convention), convention) })
    and if is_outside or end > site.cursor {
      meaning.continues_with(change.new_line(line), words, line[end..], convention)
    }
}

// Whether an edit leaves the text before the cursor, and the new line ends with all that was after
// it, and then `ending`. Held backslashes may be written again, and so may a word that's outside
// any quote, except under :posix.
spec fn keeps_text(change: Edit, site: Site, ending: [u8]) -> Bool {
  held = reading(site.line.bytes[..site.cursor], site.convention).held
  is_afresh = site.convention is not :posix and site.here.quote is none
  start = if is_afresh { site.here.word?.span.start else site.cursor } else { site.cursor - held }
  change.fits(site.line)
    and start <= change.replaced.start
    and change.new_line(site.line)[change.replaced.start..]
      .ends_with(site.line.bytes[site.cursor..] + ending)
}

// Whether the new cursor is still in the same word, and no backslash there waits on what follows.
spec fn ends_in_word(change: Edit, site: Site) -> Bool {
  if not change.fits(site.line) { return false }

  front = change.front(site.line)
  end = reading(front, site.convention)
  end.words == reading(site.line.bytes[..site.cursor], site.convention).words
    and end.place is not :between_words
    and (end.held == 0
      or site.convention is :windows and change.new_line(site.line).get(front.size) != '"')
}
