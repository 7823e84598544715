// What an editor does for the Tab key. Unlike a completion, it only adds to what was typed.

part proofs/tab_key

import ./conventions { Convention, Mark }
import ./editor { Completion, Location, Site }
import ./matching { Candidate, Found }
import ./meaning { reading }
import ./positions
import ./reader { Span }
import ./shell
import ./writer

pub data Tab {
  // The candidates that match, in the order that they were given, with each word once.
  matches: List<Candidate>,
  // The new line and cursor, and the edit. If nothing changes, it's an empty edit at the cursor.
  completion: Completion,
  // The prefix up to and including its first =, if the matches were found after that. A match then
  // stands for only the rest of the word.
  kept: Text = "",
}

// Whether the new line has the text before `start`, and later on it ends with `rest`.
pub spec fn keeps_text(now: Completion, line: [u8], start: Int, rest: [u8]) -> Bool {
  editor.is_edit_of(now, line)
    and 0 <= start <= now.replaced.start
    and now.line.bytes[now.replaced.start..].ends_with(rest)
}

// An editor takes any other edit for a change to its buffer.
pub spec fn is_empty_if_idle(now: Completion, line: [u8], cursor: Int) -> Bool {
  if now.line.bytes == line and now.cursor == cursor {
    now.replaced.start == cursor and now.replaced.end == cursor and now.inserted.is_empty()
  }
}

// Where Tab's edit may begin. Only under :posix does the word stay as it was typed.
pub spec fn edit_start(here: Location, cursor: Int, convention: Convention) -> Int {
  if convention is not :posix and here.word is some(word) { word.span.start } else { cursor }
}

// Whether the cursor is now at the end of `word`, after the words `earlier`, and no backslash
// there waits on what follows.
pub spec fn reaches(
  now: Completion,
  earlier: [List<u8>],
  word: [u8],
  convention: Convention,
) -> Bool {
  if now.cursor > now.line.size { return false }

  typed = reading(now.line.bytes[..now.cursor], convention)
  typed.words == earlier
    and typed.place is not :between_words
    and meaning.words_of(typed, convention) == earlier + [word]
    and (typed.held == 0 or convention is :windows and now.line.bytes.get(now.cursor) != '"')
}

spec fn is_blank_or_end(line: [u8], at: Int, convention: Convention) -> Bool {
  at == line.size or 0 <= at < line.size and conventions.is_blank(convention, line[at])
}

// Whether the cursor's word has something before the cursor that a real shell would obey.
spec fn follows_syntax(here: Location, line: [u8], cursor: Int, convention: Convention) -> Bool {
  convention is :posix
    and here.word is some(word)
    and word.span.start <= cursor <= line.size
    and shell.has_syntax(line[word.span.start..cursor])
}

// Whether the cursor is between words or at the end of one, and not after half an escape or a
// shell's syntax. In a line with an unclosed quote, a quoted blank counts as the end too.
pub spec fn is_place_to_edit(
  here: Location,
  line: [u8],
  cursor: Int,
  convention: Convention,
) -> Bool {
  end = editor.past_mark(line, cursor, here.quote)
  is_at_quoted_blank = here.quote is not none
    and line.get(end) is some(byte)
    and conventions.is_blank(convention, byte)
  0 <= cursor <= line.size
    and not follows_syntax(here, line, cursor, convention)
    and (convention is not :posix or reading(line[..cursor], convention).held == 0)
    and if here.word is some(word) {
      word.span.end == end or is_at_quoted_blank and meaning.has_open_quote(line, convention)
    }
}

// What's known of a place where Tab edits.
spec fn is_edge(here: Location, line: [u8], cursor: Int, convention: Convention) -> Bool {
  if not 0 <= cursor <= line.size { return false }

  typed = reading(line[..cursor], convention)
  end = editor.past_mark(line, cursor, here.quote)
  (typed.held == 0 or convention is :windows)
    and (here.word is none) == (typed.place is :between_words)
    and (if here.word is some(word) {
      is_blank_or_end(line, end, convention)
        and word.span.start + typed.held <= cursor
        and (here.quote is not none or word.span.end == cursor)
    })
    and if meaning.is_finished(reading(line, convention), convention) {
      (here.quote is none or end > cursor)
        and here.prefix.bytes == (here.word?.text.bytes else [])
        and editor.splits_at(line, end, here.index + Int(here.word is not none), convention)
    }
}

// What's known of the line after Tab has edited it.
spec fn is_extended(
  now: Completion,
  line: [u8],
  cursor: Int,
  here: Location,
  found: Found,
  convention: Convention,
) -> Bool {
  if not (0 <= cursor <= line.size and editor.is_edit_of(now, line)) { return false }

  earlier = reading(line[..cursor], convention).words
  word = here.prefix.bytes + found.addition.bytes
  start = edit_start(here, cursor, convention)
  end = editor.past_mark(line, cursor, here.quote)
  typed = now.line.bytes[..now.cursor]
  meaning.words(typed, convention) == earlier + [word]
    and (keeps_text(now, line, start, line[cursor..])
      or found.is_done() and keeps_text(now, line, start, line[cursor..] + [' ']))
    and (if found.is_done() {
      meaning.is_finished(reading(typed, convention), convention)
    } else {
      reaches(now, earlier, word, convention)
    })
    and if found.is_done() or here.quote is none or end > cursor {
      meaning.continues_with(now.line, earlier + [word], line[end..], convention)
    }
}

pub fn press(site: Site, candidates: [Candidate], ignore_case: Bool) -> Tab {
  found = matching.find(site.here.prefix, candidates, ignore_case)
  Tab { completion: add_found(site, found), matches: found.matches, kept: found.kept }
}

pub fn choose(site: Site, chosen: Candidate, ignore_case: Bool) -> Completion {
  spec here = site.here
  spec alone = matching.find(here.prefix, [chosen], ignore_case)
  spec words = meaning.words(result.line.bytes[..result.cursor], site.convention)
  spec extended = here.prefix.bytes + alone.addition.bytes
  claim if not is_place_to_edit(here, site.line, site.cursor, site.convention) {
    alone.matches.is_empty() or words.get(here.index) == alone.kept.bytes + chosen.word.bytes
  } else if alone.is_done() {
    words.get(here.index) == extended
  } else {
    editor.prefix_at(result.line, result.cursor, site.convention) == extended
  }

  found = matching.find(site.here.prefix, [chosen], ignore_case)
  if found.matches.is_empty() or can_edit(site) {
    add_found(site, found)
  } else {
    editor.complete(site, found.kept + chosen.word)
  }
}

fn add_found(site: Site, found: Found) -> Completion {
  spec is_wanted = found.is_done() or not found.addition.is_empty()
  claim editor.is_edit_of(result, site.line) and is_empty_if_idle(result, site.line, site.cursor)
  claim if is_wanted and is_place_to_edit(site.here, site.line, site.cursor, site.convention) {
    is_edge(site.here, site.line, site.cursor, site.convention)
      and is_extended(result, site.line, site.cursor, site.here, found, site.convention)
  } else {
    result == edited(site.line, site.cursor, site.cursor, "")
  }

  has_work = found.is_done() or not found.addition.is_empty()
  if not (has_work and can_edit(site)) { return edited(site.line, site.cursor, site.cursor, "") }

  var completion = extend_word(site, found)
  if found.is_done() and completion.cursor == completion.line.size {
    completion.line.push(' ')
    completion.inserted.push(' ')
    completion.cursor += 1
  }

  // A word that's written afresh may come out as it was.
  if completion.cursor == site.cursor and completion.line == site.line {
    completion = edited(site.line, site.cursor, site.cursor, "")
  }

  completion
}

fn extend_word(site: Site, found: Found) -> Completion {
  spec line = site.line
  spec cursor = site.cursor
  spec here = site.here
  spec convention = site.convention

  proved require is_edge(here, line, cursor, convention)
  proved require found.is_done() or not found.addition.is_empty()

  spec earlier = reading(line.bytes[..cursor], convention).words
  spec word = here.prefix.bytes + found.addition.bytes
  spec end = editor.past_mark(line, cursor, here.quote)

  claim keeps_text(result, line, edit_start(here, cursor, convention), line.bytes[cursor..])
  claim reaches(result, earlier, word, convention)
  claim if found.is_done() {
    meaning.is_finished(reading(result.line.bytes[..result.cursor], convention), convention)
  }

  claim if found.is_done() or here.quote is none or end > cursor {
    meaning.continues_with(result.line, earlier + [word], line.bytes[end..], convention)
  }

  if site.here.quote is some(open) {
    add_in_quote(site, open.mark, found)
  } else if site.convention is :posix {
    add_escaped(site.line, site.cursor, site.here, found.addition)
  } else {
    editor.complete(site, site.here.prefix + found.addition)
  }
}

// Tab edits between words and at the end of one, which includes just inside its closing mark.
fn can_edit(site: Site) -> Bool {
  claim if result { is_edge(site.here, site.line, site.cursor, site.convention) }
  claim result == is_place_to_edit(site.here, site.line, site.cursor, site.convention)

  // Half an escape would take the first character that was added.
  if site.convention is :posix and site.held > 0 { return false }

  proof edges(site.here, site.line, site.cursor, site.convention)
  word = site.here.word else return true

  // A shell would take what was added as more of a pattern, a command or an expansion.
  begun = site.line.bytes[word.span.start..site.cursor]
  if site.convention is :posix and shell.would_obey(begun) { return false }

  end = site.past_closing_mark()
  if word.span.end == end { return true }

  // An unclosed quote makes a word seem to run on into the next, as in `cp "my fi| "other file"`.
  is_at_blank = site.line.get(end) is some(byte) and conventions.is_blank(site.convention, byte)
  is_at_blank and site.here.quote is not none and site.has_open_quote
}

fn add_in_quote(site: Site, mark: Mark, found: Found) -> Completion {
  spec line = site.line
  spec cursor = site.cursor
  spec convention = site.convention
  spec typed = reading(line.bytes[..cursor], convention)
  spec word = site.here.prefix.bytes + found.addition.bytes
  spec past = editor.past_mark(line, cursor, site.here.quote)

  proved require site.here.quote?.mark == mark and is_edge(site.here, line, cursor, convention)
  claim keeps_text(result, line, cursor - typed.held, line.bytes[cursor..])
  claim reaches(result, typed.words, word, convention)
  claim if found.is_done() {
    meaning.is_finished(reading(result.line.bytes[..result.cursor], convention), convention)
  }

  claim if found.is_done() or past > cursor {
    meaning.continues_with(result.line, typed.words + [word], line.bytes[past..], convention)
  }

  // What Windows backslashes mean depends on what follows them, so the prefix's are written again.
  text = site.line[site.cursor - site.held_in_prefix..site.cursor] + found.addition

  // Typing between a doubled backslash and its mark would turn it into two.
  is_at_mark = site.past_closing_mark() > site.cursor
  is_doubled = site.convention is :windows and is_at_mark and text.ends_with(`\`)
  leaves_quote = found.is_done() or is_doubled
  quoted = writer.quote_with(text, site.convention, mark, is_closed: leaves_quote)
  end = if leaves_quote { site.past_closing_mark() } else { site.cursor }
  done = edited(site.line, site.cursor - site.held, end, quoted[1..])
  proof {
    front = line.bytes[..cursor - site.held]
    written = front + quoted.bytes[1..]
    before_held(line, cursor, site.held, convention)
    prove word == typed.word + text.bytes
    prove [mark.byte] + quoted.bytes[1..] == quoted.bytes
    meaning.word_goes_on(front, [mark.byte], quoted.bytes[1..], convention)
    prove done.line.bytes[..done.cursor] == written
    prove meaning.words(written, convention) == typed.words + [word]
    if leaves_quote {
      meaning.blank_separates(written, line.bytes[past..], convention)
      prove done.line.bytes == written + line.bytes[past..]
    } else if is_at_mark {
      prove reading(written, convention).held == 0
      prove meaning.words(written + [mark.byte], convention) == typed.words + [word]
      meaning.blank_separates(written + [mark.byte], line.bytes[past..], convention)
      prove done.line.bytes == written + [mark.byte] + line.bytes[past..]
    }
  }

  done
}

// Adds to a POSIX word outside any quote, or begins one.
fn add_escaped(line: Str, cursor: Size, here: Location, addition: Str) -> Completion {
  proved require editor.is_cursor(line, cursor)

  spec typed = reading(line.bytes[..cursor], :posix)

  proved require typed.held == 0
  proved require typed.place == if here.word is none { :between_words } else { :bare }
  claim result.replaced == Span { start: cursor, end: cursor }
  claim editor.reads_back(result, typed.words + [typed.word + addition.bytes], line, :posix)

  is_empty_word = here.word is none and addition.is_empty()
  written: Text = if is_empty_word { "''" } else { writer.escape_after(here.prefix, addition) }

  // A backslash and a line feed would join a new word to the next line's.
  would_touch = line.get(cursor) is some(byte) and not conventions.is_blank(:posix, byte)
  proof {
    front = line.bytes[..cursor]
    rest = line.bytes[cursor..]
    meaning.word_goes_on(front, if here.word is none { [] } else { "''".bytes }, written, :posix)
    prove meaning.words(front + written.bytes, :posix)
      == typed.words + [typed.word + addition.bytes]
    editor.gap_separates(front + written.bytes, rest, :posix)
  }

  edited(line, cursor, cursor, written, if would_touch { " " } else { "" })
}

// Replaces the bytes from `start` to `end`, and leaves the cursor between `written` and `gap`.
fn edited(line: Str, start: Size, end: Size, written: Str, gap: Str = "") -> Completion {
  proved require start <= end and editor.is_cursor(line, start) and editor.is_cursor(line, end)

  Completion {
    line: "{line[..start]}{written}{gap}{line[end..]}",
    cursor: start + written.size,
    replaced: Span { start, end },
    inserted: written + gap,
  }
}
