// What the claims about Tab and choosing mean.

part of tab_key

// An editor takes any other edit for a change to its buffer.
pub spec fn is_empty_if_idle(now: Completion, line: [u8], cursor: Int) -> Bool {
  if now.line.bytes == line and now.cursor == cursor {
    now.replaced.start == cursor and now.replaced.end == cursor and now.inserted.is_empty()
  }
}

// Whether an edit leaves the text before the cursor's word, and the new line ends with all that was
// after the cursor, and then `ending`. Only under :posix does the word stay as it was typed.
spec fn keeps_text(change: Edit, site: Site, ending: [u8]) -> Bool {
  is_respelled = site.convention is not :posix and site.here.word is not none
  start = if is_respelled { site.here.word?.span.start else 0 } else { site.cursor }
  change.fits(site.line)
    and start <= change.replaced.start
    and change.new_line(site.line)[change.replaced.start..]
      .ends_with(site.line.bytes[site.cursor..] + ending)
}

// The words up to the cursor, once what was found has been added to the last of them.
spec fn grown_words(site: Site, found: Found) -> List<List<u8>> {
  reading(site.line.bytes[..site.cursor], site.convention).words
    + [site.here.prefix.bytes + found.addition.bytes]
}

// Whether the new cursor is at the end of the grown word, and no backslash there waits on what
// follows.
spec fn ends_in_word(change: Edit, site: Site) -> Bool {
  if not change.fits(site.line) { return false }

  front = change.front(site.line)
  end = reading(front, site.convention)
  end.words == reading(site.line.bytes[..site.cursor], site.convention).words
    and end.place is not :between_words
    and (end.held == 0
      or site.convention is :windows and change.new_line(site.line).get(front.size) != '"')
}

// Whether an edit writes what was found, and closes the quote of a done word. Unless that leaves a
// quote open, the rest of the line is read as it would be on its own.
spec fn writes_found(change: Edit, site: Site, found: Found) -> Bool {
  if not change.fits(site.line) { return false }

  line = site.line.bytes
  convention = site.convention
  front = change.front(line)
  words = grown_words(site, found)
  end = editor.past_mark(line, site.cursor, site.here.quote)
  meaning.words(front, convention) == words
    and (if found.is_done() { meaning.is_finished(reading(front, convention), convention) })
    and if found.is_done() or site.here.quote is none or end > site.cursor {
      meaning.continues_with(change.new_line(line), words, line[end..], convention)
    }
}

// Whether an edit makes the cursor's word longer by what was found, and does nothing more.
spec fn extends_word(change: Edit, site: Site, found: Found) -> Bool {
  writes_found(change, site, found) and keeps_text(change, site, []) and ends_in_word(change, site)
}

spec fn is_blank_or_end(line: [u8], at: Int, convention: Convention) -> Bool {
  at == line.size or 0 <= at < line.size and conventions.is_blank(convention, line[at])
}

// Whether the cursor's word has something before the cursor that a real shell would obey.
spec fn follows_syntax(here: Location, line: [u8], cursor: Int, convention: Convention) -> Bool {
  convention is :posix
    and here.word is some(word)
    and word.span.start <= cursor <= line.size
    and shell.has_syntax(line[word.span.start..cursor])
}

// Whether the cursor is between words or at the end of one, and not after half an escape or a
// shell's syntax. In a line with an unclosed quote, a quoted blank counts as the end too.
pub spec fn is_place_to_edit(
  here: Location,
  line: [u8],
  cursor: Int,
  convention: Convention,
) -> Bool {
  end = editor.past_mark(line, cursor, here.quote)
  is_at_quoted_blank = here.quote is not none
    and line.get(end) is some(byte)
    and conventions.is_blank(convention, byte)
  0 <= cursor <= line.size
    and not follows_syntax(here, line, cursor, convention)
    and (convention is not :posix or reading(line[..cursor], convention).held == 0)
    and if here.word is some(word) {
      word.span.end == end or is_at_quoted_blank and meaning.has_open_quote(line, convention)
    }
}

// What's known of a place where Tab edits.
spec fn is_edge(here: Location, line: [u8], cursor: Int, convention: Convention) -> Bool {
  if not 0 <= cursor <= line.size { return false }

  typed = reading(line[..cursor], convention)
  end = editor.past_mark(line, cursor, here.quote)
  (typed.held == 0 or convention is :windows)
    and (here.word is none) == (typed.place is :between_words)
    and (if here.word is some(word) {
      is_blank_or_end(line, end, convention)
        and word.span.start + typed.held <= cursor
        and (here.quote is not none or word.span.end == cursor)
    })
    and if meaning.is_finished(reading(line, convention), convention) {
      (here.quote is none or end > cursor)
        and here.prefix.bytes == (here.word?.text.bytes else [])
        and editor.splits_at(line, end, here.index + Int(here.word is not none), convention)
    }
}

// What Tab's edit does. Where it edits, it extends the word, and a space may follow a done one.
spec fn is_tabs_edit(change: Edit, site: Site, found: Found) -> Bool {
  is_wanted = found.is_done() or not found.addition.is_empty()
  if is_wanted and is_place_to_edit(site.here, site.line, site.cursor, site.convention) {
    is_edge(site.here, site.line, site.cursor, site.convention)
      and (extends_word(change, site, found)
        or found.is_done()
          and writes_found(change, site, found)
          and keeps_text(change, site, [' ']))
  } else {
    change == edits.empty_at(site.cursor)
  }
}

// Whether the cursor's word in the new line is the old prefix and what was found. A done word is
// whole, and has its quote closed.
spec fn has_grown(now: Completion, site: Site, found: Found) -> Bool {
  if now.cursor > now.line.size { return false }

  word = site.here.prefix.bytes + found.addition.bytes
  front = now.line.bytes[..now.cursor]
  if not found.is_done() {
    return editor.prefix_at(now.line, now.cursor, site.convention) == word
  }

  meaning.words(front, site.convention).get(site.here.index) == word
    and meaning.words(now.line, site.convention).get(site.here.index) == word
    and meaning.is_finished(reading(front, site.convention), site.convention)
}

// Where Tab edits, the word grows. Anywhere else, or with nothing to add, nothing changes.
spec fn is_tabs_result(now: Completion, site: Site, found: Found) -> Bool {
  is_place = is_place_to_edit(site.here, site.line, site.cursor, site.convention)
  (if is_place { has_grown(now, site, found) })
    and if not is_place or not found.is_done() and found.addition.is_empty() {
      now.line == site.line and now.cursor == site.cursor
    }
}

// Where Tab doesn't edit, choosing writes the kept text and the match as the cursor's word.
spec fn is_choice(now: Completion, site: Site, found: Found, chosen: Candidate) -> Bool {
  if found.matches.is_empty()
      or is_place_to_edit(site.here, site.line, site.cursor, site.convention) {
    return is_tabs_result(now, site, found)
  }

  now.cursor <= now.line.size
    and meaning.words(now.line.bytes[..now.cursor], site.convention).get(site.here.index)
      == found.kept.bytes + chosen.word.bytes
}
