// What an editor does for the Tab key. Unlike a completion, it only adds to what was typed.
// laws/tab.stet has what it promises.

part specs/tab_key, proofs/tab_key

import ./conventions { Convention, Mark }
import ./editor { Location, Site }
import ./edits { Completion, Edit }
import ./matching { Candidate, Found }
import ./meaning { reading }
import ./positions
import ./reader { Span }
import ./shell
import ./writer

pub data Tab {
  // The candidates that match, in the order that they were given, with each word once.
  matches: List<Candidate>,
  // The new line and cursor, and the edit. If nothing changes, it's an empty edit at the cursor.
  completion: Completion,
  // The prefix up to and including its first =, if the matches were found after that. A match then
  // stands for only the rest of the word.
  kept: Text = "",
}

pub fn press(site: Site, candidates: [Candidate], ignore_case: Bool) -> Tab {
  spec wanted = matching.find(site.here.prefix, candidates, ignore_case)
  claim result.matches == wanted.matches and result.kept == wanted.kept
  claim is_tabs_result(result.completion, site, wanted)

  found = matching.find(site.here.prefix, candidates, ignore_case)
  completion = tab_edit(site, found).apply(site.line)
  Tab { matches: found.matches, completion, kept: found.kept }
}

pub fn choose(site: Site, chosen: Candidate, ignore_case: Bool) -> Completion {
  claim is_choice(result, site, matching.find(site.here.prefix, [chosen], ignore_case), chosen)

  found = matching.find(site.here.prefix, [chosen], ignore_case)
  if found.matches.is_empty() or can_edit(site) {
    tab_edit(site, found).apply(site.line)
  } else {
    editor.replace_word(site, found.kept + chosen.word).apply(site.line)
  }
}

// Adds what was found to the word, and ends the line with a space after a done one.
fn tab_edit(site: Site, found: Found) -> Edit {
  claim is_tabs_edit(result, site, found)

  has_work = found.is_done() or not found.addition.is_empty()
  if not (has_work and can_edit(site)) { return edits.empty_at(site.cursor) }

  var change = extend_word(site, found)
  if found.is_done() and change.replaced.end == site.line.size { change.written.push(' ') }

  // A word that's written afresh may come out as it was.
  if change.is_idle(site.line, site.cursor) { edits.empty_at(site.cursor) } else { change }
}

// Tab edits between words and at the end of one, which includes just inside its closing mark.
fn can_edit(site: Site) -> Bool {
  claim result == edits_at(site)
  claim if result { has_room_to_grow(site) } by { places_to_edit_have_room(site) }

  // Half an escape would take the first character that was added.
  if site.convention is :posix and site.held > 0 { return false }

  word = site.here.word else return true

  // A shell would take what was added as more of a pattern, a command or an expansion.
  begun = site.line.bytes[word.span.start..site.cursor]
  if site.convention is :posix and shell.would_obey_any_byte(begun) { return false }

  end = site.past_closing_mark()
  if word.span.end == end { return true }

  // An unclosed quote makes a word seem to run on into the next, as in `cp "my fi| "other file"`.
  is_at_blank = site.line.get(end) is some(byte) and conventions.is_blank(site.convention, byte)
  is_at_blank and site.here.quote is not none and site.has_open_quote
}

// Outside a quote, only :posix can escape a blank, so the others write the word afresh.
fn extend_word(site: Site, found: Found) -> Edit {
  proved require has_room_to_grow(site) and (found.is_done() or not found.addition.is_empty())
  claim extends_word(result, site, found)

  if site.here.quote is some(open) {
    add_in_quote(site, open.mark, found)
  } else if site.convention is :posix {
    add_escaped(site, found)
  } else {
    editor.replace_word(site, site.here.prefix + found.addition)
  }
}

// Adds to a word inside its quote, which is closed if the word is done.
fn add_in_quote(site: Site, mark: Mark, found: Found) -> Edit {
  proved require has_room_to_grow(site) and site.here.quote?.mark == mark
  claim extends_word(result, site, found)

  // What Windows backslashes mean depends on what follows them, so the prefix's are written again.
  text = site.line[site.cursor - site.held_in_prefix..site.cursor] + found.addition

  // Typing between a doubled backslash and its mark would turn it into two.
  is_at_mark = site.past_closing_mark() > site.cursor
  is_doubled = site.convention is :windows and is_at_mark and text.ends_with(`\`)
  leaves_quote = found.is_done() or is_doubled
  quoted = writer.quote_with(text, site.convention, mark, is_closed: leaves_quote)
  end = if leaves_quote { site.past_closing_mark() } else { site.cursor }
  proof quote_goes_on(site, mark, text, quoted, leaves_quote)
  Edit { replaced: Span { start: site.cursor - site.held, end }, written: quoted[1..] }
}

// Adds to a POSIX word outside any quote, or begins one.
fn add_escaped(site: Site, found: Found) -> Edit {
  proved require has_room_to_grow(site) and site.convention is :posix and site.here.quote is none
  claim extends_word(result, site, found) and result.replaced.end == site.cursor

  is_empty_word = site.here.word is none and found.addition.is_empty()
  written: Text = if is_empty_word {
    "''"
  } else {
    writer.escape_after(site.here.prefix, found.addition)
  }

  proof bare_word_goes_on(site, written)

  // A backslash and a line feed would join a new word to the next line's.
  edits.ending_word(site.line, Span { start: site.cursor, end: site.cursor }, written, :posix)
}
