// What an editor does for the Tab key. Unlike a completion, it only adds to what was typed.

part proofs/tab_key

import ./conventions { Convention, Mark }
import ./editor { Location, Site }
import ./edits { Completion, Edit }
import ./matching { Candidate, Found }
import ./meaning { reading }
import ./positions
import ./reader { Span }
import ./shell
import ./writer

pub data Tab {
  // The candidates that match, in the order that they were given, with each word once.
  matches: List<Candidate>,
  // The new line and cursor, and the edit. If nothing changes, it's an empty edit at the cursor.
  completion: Completion,
  // The prefix up to and including its first =, if the matches were found after that. A match then
  // stands for only the rest of the word.
  kept: Text = "",
}

// An editor takes any other edit for a change to its buffer.
pub spec fn is_empty_if_idle(now: Completion, line: [u8], cursor: Int) -> Bool {
  if now.line.bytes == line and now.cursor == cursor {
    now.replaced.start == cursor and now.replaced.end == cursor and now.inserted.is_empty()
  }
}

// Whether an edit leaves the text before the cursor's word, and the new line ends with all that was
// after the cursor, and then `ending`. Only under :posix does the word stay as it was typed.
spec fn keeps_text(change: Edit, site: Site, ending: [u8]) -> Bool {
  is_respelled = site.convention is not :posix and site.here.word is not none
  start = if is_respelled { site.here.word?.span.start else 0 } else { site.cursor }
  change.fits(site.line)
    and start <= change.replaced.start
    and change.new_line(site.line)[change.replaced.start..]
      .ends_with(site.line.bytes[site.cursor..] + ending)
}

// The words up to the cursor, once what was found has been added to the last of them.
spec fn grown_words(site: Site, found: Found) -> List<List<u8>> {
  reading(site.line.bytes[..site.cursor], site.convention).words
    + [site.here.prefix.bytes + found.addition.bytes]
}

// Whether the new cursor is at the end of the grown word, and no backslash there waits on what
// follows.
spec fn ends_in_word(change: Edit, site: Site) -> Bool {
  if not change.fits(site.line) { return false }

  front = change.front(site.line)
  end = reading(front, site.convention)
  end.words == reading(site.line.bytes[..site.cursor], site.convention).words
    and end.place is not :between_words
    and (end.held == 0
      or site.convention is :windows and change.new_line(site.line).get(front.size) != '"')
}

// Whether an edit writes what was found, and closes the quote of a done word. Unless that leaves a
// quote open, the rest of the line is read as it would be on its own.
spec fn writes_found(change: Edit, site: Site, found: Found) -> Bool {
  if not change.fits(site.line) { return false }

  line = site.line.bytes
  convention = site.convention
  front = change.front(line)
  words = grown_words(site, found)
  end = editor.past_mark(line, site.cursor, site.here.quote)
  meaning.words(front, convention) == words
    and (if found.is_done() { meaning.is_finished(reading(front, convention), convention) })
    and if found.is_done() or site.here.quote is none or end > site.cursor {
      meaning.continues_with(change.new_line(line), words, line[end..], convention)
    }
}

// Whether an edit makes the cursor's word longer by what was found, and does nothing more.
spec fn extends_word(change: Edit, site: Site, found: Found) -> Bool {
  writes_found(change, site, found) and keeps_text(change, site, []) and ends_in_word(change, site)
}

spec fn is_blank_or_end(line: [u8], at: Int, convention: Convention) -> Bool {
  at == line.size or 0 <= at < line.size and conventions.is_blank(convention, line[at])
}

// Whether the cursor's word has something before the cursor that a real shell would obey.
spec fn follows_syntax(here: Location, line: [u8], cursor: Int, convention: Convention) -> Bool {
  convention is :posix
    and here.word is some(word)
    and word.span.start <= cursor <= line.size
    and shell.has_syntax(line[word.span.start..cursor])
}

// Whether the cursor is between words or at the end of one, and not after half an escape or a
// shell's syntax. In a line with an unclosed quote, a quoted blank counts as the end too.
pub spec fn is_place_to_edit(
  here: Location,
  line: [u8],
  cursor: Int,
  convention: Convention,
) -> Bool {
  end = editor.past_mark(line, cursor, here.quote)
  is_at_quoted_blank = here.quote is not none
    and line.get(end) is some(byte)
    and conventions.is_blank(convention, byte)
  0 <= cursor <= line.size
    and not follows_syntax(here, line, cursor, convention)
    and (convention is not :posix or reading(line[..cursor], convention).held == 0)
    and if here.word is some(word) {
      word.span.end == end or is_at_quoted_blank and meaning.has_open_quote(line, convention)
    }
}

// What's known of a place where Tab edits.
spec fn is_edge(here: Location, line: [u8], cursor: Int, convention: Convention) -> Bool {
  if not 0 <= cursor <= line.size { return false }

  typed = reading(line[..cursor], convention)
  end = editor.past_mark(line, cursor, here.quote)
  (typed.held == 0 or convention is :windows)
    and (here.word is none) == (typed.place is :between_words)
    and (if here.word is some(word) {
      is_blank_or_end(line, end, convention)
        and word.span.start + typed.held <= cursor
        and (here.quote is not none or word.span.end == cursor)
    })
    and if meaning.is_finished(reading(line, convention), convention) {
      (here.quote is none or end > cursor)
        and here.prefix.bytes == (here.word?.text.bytes else [])
        and editor.splits_at(line, end, here.index + Int(here.word is not none), convention)
    }
}

// What Tab's edit does. Where it edits, it extends the word, and a space may follow a done one.
spec fn is_tabs_edit(change: Edit, site: Site, found: Found) -> Bool {
  is_wanted = found.is_done() or not found.addition.is_empty()
  if is_wanted and is_place_to_edit(site.here, site.line, site.cursor, site.convention) {
    is_edge(site.here, site.line, site.cursor, site.convention)
      and (extends_word(change, site, found)
        or found.is_done()
          and writes_found(change, site, found)
          and keeps_text(change, site, [' ']))
  } else {
    change == edits.empty_at(site.cursor)
  }
}

// Whether the cursor's word in the new line is the old prefix and what was found. A done word is
// whole, and has its quote closed.
spec fn has_grown(now: Completion, site: Site, found: Found) -> Bool {
  if now.cursor > now.line.size { return false }

  word = site.here.prefix.bytes + found.addition.bytes
  front = now.line.bytes[..now.cursor]
  if not found.is_done() {
    return editor.prefix_at(now.line, now.cursor, site.convention) == word
  }

  meaning.words(front, site.convention).get(site.here.index) == word
    and meaning.words(now.line, site.convention).get(site.here.index) == word
    and meaning.is_finished(reading(front, site.convention), site.convention)
}

// Where Tab edits, the word grows. Anywhere else, or with nothing to add, nothing changes.
spec fn is_tabs_result(now: Completion, site: Site, found: Found) -> Bool {
  is_place = is_place_to_edit(site.here, site.line, site.cursor, site.convention)
  (if is_place { has_grown(now, site, found) })
    and if not is_place or not found.is_done() and found.addition.is_empty() {
      now.line == site.line and now.cursor == site.cursor
    }
}

// Where Tab doesn't edit, choosing writes the kept text and the match as the cursor's word.
spec fn is_choice(now: Completion, site: Site, found: Found, chosen: Candidate) -> Bool {
  if found.matches.is_empty()
      or is_place_to_edit(site.here, site.line, site.cursor, site.convention) {
    return is_tabs_result(now, site, found)
  }

  now.cursor <= now.line.size
    and meaning.words(now.line.bytes[..now.cursor], site.convention).get(site.here.index)
      == found.kept.bytes + chosen.word.bytes
}

pub fn press(site: Site, candidates: [Candidate], ignore_case: Bool) -> Tab {
  spec wanted = matching.find(site.here.prefix, candidates, ignore_case)
  claim result.matches == wanted.matches and result.kept == wanted.kept
  claim is_tabs_result(result.completion, site, wanted)

  found = matching.find(site.here.prefix, candidates, ignore_case)
  completion = tab_edit(site, found).apply(site.line)
  Tab { matches: found.matches, completion, kept: found.kept }
}

pub fn choose(site: Site, chosen: Candidate, ignore_case: Bool) -> Completion {
  claim is_choice(result, site, matching.find(site.here.prefix, [chosen], ignore_case), chosen)

  found = matching.find(site.here.prefix, [chosen], ignore_case)
  if found.matches.is_empty() or can_edit(site) {
    tab_edit(site, found).apply(site.line)
  } else {
    editor.replace_word(site, found.kept + chosen.word).apply(site.line)
  }
}

fn tab_edit(site: Site, found: Found) -> Edit {
  claim result.fits(site.line) and is_tabs_edit(result, site, found)
  claim if result.new_line(site.line) == site.line.bytes
      and result.front(site.line).size == site.cursor {
    result == edits.empty_at(site.cursor)
  }

  has_work = found.is_done() or not found.addition.is_empty()
  if not (has_work and can_edit(site)) { return edits.empty_at(site.cursor) }

  var change = extend_word(site, found)
  if found.is_done() and change.replaced.end == site.line.size { change.written.push(' ') }

  // A word that's written afresh may come out as it was.
  if change.is_idle(site.line, site.cursor) { edits.empty_at(site.cursor) } else { change }
}

fn extend_word(site: Site, found: Found) -> Edit {
  proved require is_edge(site.here, site.line, site.cursor, site.convention)
  proved require found.is_done() or not found.addition.is_empty()
  claim extends_word(result, site, found)

  if site.here.quote is some(open) {
    add_in_quote(site, open.mark, found)
  } else if site.convention is :posix {
    add_escaped(site, found)
  } else {
    editor.replace_word(site, site.here.prefix + found.addition)
  }
}

// Tab edits between words and at the end of one, which includes just inside its closing mark.
fn can_edit(site: Site) -> Bool {
  claim if result { is_edge(site.here, site.line, site.cursor, site.convention) }
  claim result == is_place_to_edit(site.here, site.line, site.cursor, site.convention)

  // Half an escape would take the first character that was added.
  if site.convention is :posix and site.held > 0 { return false }

  proof edges(site.here, site.line, site.cursor, site.convention)
  word = site.here.word else return true

  // A shell would take what was added as more of a pattern, a command or an expansion.
  begun = site.line.bytes[word.span.start..site.cursor]
  if site.convention is :posix and shell.would_obey(begun) { return false }

  end = site.past_closing_mark()
  if word.span.end == end { return true }

  // An unclosed quote makes a word seem to run on into the next, as in `cp "my fi| "other file"`.
  is_at_blank = site.line.get(end) is some(byte) and conventions.is_blank(site.convention, byte)
  is_at_blank and site.here.quote is not none and site.has_open_quote
}

fn add_in_quote(site: Site, mark: Mark, found: Found) -> Edit {
  proved require is_edge(site.here, site.line, site.cursor, site.convention)
  proved require site.here.quote?.mark == mark
  claim extends_word(result, site, found)

  // What Windows backslashes mean depends on what follows them, so the prefix's are written again.
  text = site.line[site.cursor - site.held_in_prefix..site.cursor] + found.addition

  // Typing between a doubled backslash and its mark would turn it into two.
  is_at_mark = site.past_closing_mark() > site.cursor
  is_doubled = site.convention is :windows and is_at_mark and text.ends_with(`\`)
  leaves_quote = found.is_done() or is_doubled
  quoted = writer.quote_with(text, site.convention, mark, is_closed: leaves_quote)
  end = if leaves_quote { site.past_closing_mark() } else { site.cursor }
  prove text.bytes == repeated_byte('\\', site.held_in_prefix) + found.addition.bytes
  proof quote_goes_on(site, mark, text, quoted, leaves_quote)
  Edit { replaced: Span { start: site.cursor - site.held, end }, written: quoted[1..] }
}

// Adds to a POSIX word outside any quote, or begins one.
fn add_escaped(site: Site, found: Found) -> Edit {
  proved require is_edge(site.here, site.line, site.cursor, :posix)
  proved require site.convention is :posix and site.here.quote is none
  claim extends_word(result, site, found)

  is_empty_word = site.here.word is none and found.addition.is_empty()
  written: Text = if is_empty_word {
    "''"
  } else {
    writer.escape_after(site.here.prefix, found.addition)
  }

  spec lead = if site.here.word is none { [] } else { "''".bytes }
  proof meaning.word_goes_on(site.line.bytes[..site.cursor], lead, written, :posix)

  // A backslash and a line feed would join a new word to the next line's.
  edits.ending_word(site.line, Span { start: site.cursor, end: site.cursor }, written, :posix)
}
