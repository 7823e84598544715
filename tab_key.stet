// What an editor does for the Tab key. Unlike a completion, it only adds to what was typed.

part proofs/tab_key

import ./conventions { Convention, Mark }
import ./editor { BadCursor, Completion, Location }
import ./matching { Candidate, Found }
import ./meaning { reading }
import ./positions
import ./reader { Span }
import ./shell
import ./writer

pub data Tab {
  // The candidates that match, in the order that they were given, with each word once.
  matches: List<Candidate>,
  // The new line and cursor, and the edit. If nothing changes, it's an empty edit at the cursor.
  completion: Completion,
  // The prefix up to and including its first =, if the matches were found after that. A match then
  // stands for only the rest of the word.
  kept: Text = "",
}

// Whether the new line has the text before `start`, and later on it ends with `rest`.
pub spec fn keeps_text(now: Completion, line: [u8], start: Int, rest: [u8]) -> Bool {
  editor.is_edit_of(now, line)
    and 0 <= start <= now.replaced.start
    and now.line.bytes[now.replaced.start..].ends_with(rest)
}

// An editor takes any other edit for a change to its buffer.
pub spec fn is_empty_if_idle(now: Completion, line: [u8], cursor: Int) -> Bool {
  if now.line.bytes == line and now.cursor == cursor {
    now.replaced.start == cursor and now.replaced.end == cursor and now.inserted.is_empty()
  }
}

// Where Tab's edit may begin. Only under :posix does the word stay as it was typed.
pub spec fn edit_start(here: Location, cursor: Int, convention: Convention) -> Int {
  if convention is not :posix and here.word is some(word) { word.span.start } else { cursor }
}

// Whether the cursor is now at the end of `word`, after the words `earlier`, and no backslash
// there waits on what follows.
pub spec fn reaches(
  now: Completion,
  earlier: [List<u8>],
  word: [u8],
  convention: Convention,
) -> Bool {
  if now.cursor > now.line.size { return false }

  typed = reading(now.line.bytes[..now.cursor], convention)
  typed.words == earlier
    and typed.place is not :between_words
    and meaning.words_of(typed, convention) == earlier + [word]
    and (typed.held == 0 or convention is :windows and now.line.bytes.get(now.cursor) != '"')
}

spec fn is_blank_or_end(line: [u8], at: Int, convention: Convention) -> Bool {
  at == line.size or 0 <= at < line.size and conventions.is_blank(convention, line[at])
}

// Whether the cursor's word has something before the cursor that a real shell would obey.
spec fn follows_syntax(here: Location, line: [u8], cursor: Int, convention: Convention) -> Bool {
  convention is :posix
    and here.word is some(word)
    and word.span.start <= cursor <= line.size
    and shell.has_syntax(line[word.span.start..cursor])
}

// Whether the cursor is between words or at the end of one, and not after half an escape or a
// shell's syntax. In a line with an unclosed quote, a quoted blank counts as the end too.
pub spec fn is_place_to_edit(
  here: Location,
  line: [u8],
  cursor: Int,
  convention: Convention,
) -> Bool {
  end = editor.past_mark(line, cursor, here.quote)
  is_at_quoted_blank = here.quote is not none
    and line.get(end) is some(byte)
    and conventions.is_blank(convention, byte)
  0 <= cursor <= line.size
    and not follows_syntax(here, line, cursor, convention)
    and (convention is not :posix or reading(line[..cursor], convention).held == 0)
    and if here.word is some(word) {
      word.span.end == end or is_at_quoted_blank and meaning.has_open_quote(line, convention)
    }
}

// What's known of a place where Tab edits.
spec fn is_edge(here: Location, line: [u8], cursor: Int, convention: Convention) -> Bool {
  if not 0 <= cursor <= line.size { return false }

  typed = reading(line[..cursor], convention)
  end = editor.past_mark(line, cursor, here.quote)
  (typed.held == 0 or convention is :windows)
    and (here.word is none) == (typed.place is :between_words)
    and (if here.word is some(word) {
      is_blank_or_end(line, end, convention)
        and word.span.start + typed.held <= cursor
        and (here.quote is not none or word.span.end == cursor)
    })
    and if meaning.is_finished(reading(line, convention), convention) {
      (here.quote is none or end > cursor)
        and here.prefix.bytes == (here.word?.text.bytes else [])
        and editor.splits_at(line, end, here.index + Int(here.word is not none), convention)
    }
}

// What's known of the line after Tab has edited it.
spec fn is_extended(
  now: Completion,
  line: [u8],
  cursor: Int,
  here: Location,
  found: Found,
  convention: Convention,
) -> Bool {
  if not (0 <= cursor <= line.size and editor.is_edit_of(now, line)) { return false }

  earlier = reading(line[..cursor], convention).words
  word = here.prefix.bytes + found.addition.bytes
  start = edit_start(here, cursor, convention)
  end = editor.past_mark(line, cursor, here.quote)
  typed = now.line.bytes[..now.cursor]
  meaning.words(typed, convention) == earlier + [word]
    and (keeps_text(now, line, start, line[cursor..])
      or found.is_done() and keeps_text(now, line, start, line[cursor..] + [' ']))
    and (if found.is_done() {
      meaning.is_finished(reading(typed, convention), convention)
    } else {
      reaches(now, earlier, word, convention)
    })
    and if found.is_done() or here.quote is none or end > cursor {
      meaning.continues_with(now.line, earlier + [word], line[end..], convention)
    }
}

pub fn press(
  line: Str,
  cursor: Int,
  convention: Convention,
  candidates: [Candidate],
  ignore_case: Bool,
) -> Tab fails BadCursor {
  claim succeeds == editor.is_cursor(line, cursor)
  claim if succeeds { editor.is_edit_of(result.completion, line) }
  claim if succeeds { is_empty_if_idle(result.completion, line, cursor) }
  claim if succeeds and editor.locate(line, cursor, convention) returns here {
    spec found = matching.find(here.prefix, candidates, ignore_case)
    spec is_wanted = found.is_done() or not found.addition.is_empty()
    result.matches == found.matches
      and result.kept == found.kept
      and if is_wanted and is_place_to_edit(here, line, cursor, convention) {
        is_edge(here, line, cursor, convention)
          and is_extended(result.completion, line, cursor, here, found, convention)
      } else {
        result.completion == edited(line, cursor, cursor, "")
      }
  }

  here = editor.locate(line, cursor, convention)
  proof located(here, line, cursor, reader.read(line, convention), convention)
  found = matching.find(here.prefix, candidates, ignore_case)
  has_work = found.is_done() or not found.addition.is_empty()
  if not (has_work and can_edit(line, cursor, here, convention)) {
    return Tab {
      matches: found.matches,
      completion: edited(line, cursor, cursor, ""),
      kept: found.kept,
    }
  }

  var completion = extend_word(line, cursor, here, found, convention)
  if found.is_done() and completion.cursor == completion.line.size {
    completion.line.push(' ')
    completion.inserted.push(' ')
    completion.cursor += 1
  }

  prove is_extended(completion, line, cursor, here, found, convention)

  // A word that's written afresh may come out as it was.
  if completion.cursor == cursor and completion.line == line {
    completion = edited(line, cursor, cursor, "")
    prove completion.line == line
    prove is_extended(completion, line, cursor, here, found, convention)
  }

  Tab { matches: found.matches, completion, kept: found.kept }
}

pub fn choose(
  line: Str,
  cursor: Int,
  convention: Convention,
  chosen: Candidate,
  ignore_case: Bool,
) -> Completion fails BadCursor {
  claim if succeeds and editor.locate(line, cursor, convention) returns here {
    spec found = matching.find(here.prefix, [chosen], ignore_case)
    spec words = meaning.words(result.line.bytes[..result.cursor], convention)
    spec extended = here.prefix.bytes + found.addition.bytes
    if not is_place_to_edit(here, line, cursor, convention) {
      found.matches.is_empty() or words.get(here.index) == found.kept.bytes + chosen.word.bytes
    } else if found.is_done() {
      words.get(here.index) == extended
    } else {
      editor.prefix_at(result.line, result.cursor, convention) == extended
    }
  }

  pressed = press(line, cursor, convention, [chosen], ignore_case)
  here = editor.locate(line, cursor, convention)
  proof located(here, line, cursor, reader.read(line, convention), convention)
  if pressed.matches.is_empty() or can_edit(line, cursor, here, convention) {
    return pressed.completion
  }

  editor.complete(line, cursor, pressed.kept + chosen.word, convention)
}

fn extend_word(
  line: Str,
  cursor: Size,
  here: Location,
  found: Found,
  convention: Convention,
) -> Completion fails BadCursor {
  proved require editor.is_cursor(line, cursor) and is_location(here, line, cursor, convention)
  proved require is_edge(here, line, cursor, convention)
  proved require found.is_done() or not found.addition.is_empty()

  spec earlier = reading(line.bytes[..cursor], convention).words
  spec word = here.prefix.bytes + found.addition.bytes
  spec end = editor.past_mark(line, cursor, here.quote)

  claim succeeds
  claim if succeeds {
    keeps_text(result, line, edit_start(here, cursor, convention), line.bytes[cursor..])
  }

  claim if succeeds { reaches(result, earlier, word, convention) }
  claim if succeeds and found.is_done() {
    meaning.is_finished(reading(result.line.bytes[..result.cursor], convention), convention)
  }

  claim if succeeds and (found.is_done() or here.quote is none or end > cursor) {
    meaning.continues_with(result.line, earlier + [word], line.bytes[end..], convention)
  }

  if here.quote is some(open) {
    add_in_quote(line, cursor, open.mark, found, convention)
  } else if convention is :posix {
    add_escaped(line, cursor, here, found.addition)
  } else {
    editor.complete(line, cursor, here.prefix + found.addition, convention)
  }
}

// Tab edits between words and at the end of one, which includes just inside its closing mark.
fn can_edit(line: Str, cursor: Size, here: Location, convention: Convention) -> Bool {
  proved require editor.is_cursor(line, cursor) and is_location(here, line, cursor, convention)
  claim if result { is_edge(here, line, cursor, convention) }
  claim result == is_place_to_edit(here, line, cursor, convention)

  proof posix_holds_an_odd_run(line.bytes[..cursor], editor.final_backslashes(line[..cursor]))

  // Half an escape would take the first character that was added.
  has_escapes = convention is :posix and here.quote?.mark != :single
  if has_escapes and editor.final_backslashes(line[..cursor]) % 2 == 1 { return false }

  proof edges(here, line, cursor, convention)
  word = here.word else return true

  // A shell would take what was added as more of a pattern, a command or an expansion.
  if convention is :posix and shell.would_obey(line.bytes[word.span.start..cursor]) { return false }

  open = here.quote else return word.span.end == cursor
  end = cursor + Int(line.get(cursor) == open.mark.byte)
  if word.span.end == end { return true }

  // An unclosed quote makes a word seem to run on into the next, as in `cp "my fi| "other file"`.
  line.get(end) is some(byte)
    and conventions.is_blank(convention, byte)
    and reader.read(line, convention).incomplete is some(:quote(_))
}

fn add_in_quote(
  line: Str,
  cursor: Size,
  mark: Mark,
  found: Found,
  convention: Convention,
) -> Completion {
  proved require editor.is_cursor(line, cursor) and conventions.has_mark(convention, mark)

  spec typed = reading(line.bytes[..cursor], convention)
  spec end = cursor + Int(line.get(cursor) == mark.byte)
  spec word = editor.prefix_at(line, cursor, convention) + found.addition.bytes

  proved require typed.place == :quoted(mark) and (typed.held == 0 or convention is :windows)
  proved require is_blank_or_end(line, end, convention)
  claim keeps_text(result, line, cursor - typed.held, line.bytes[cursor..])
  claim reaches(result, typed.words, word, convention)
  claim if found.is_done() {
    meaning.is_finished(reading(result.line.bytes[..result.cursor], convention), convention)
  }

  claim if found.is_done() or end > cursor {
    meaning.continues_with(result.line, typed.words + [word], line.bytes[end..], convention)
  }

  is_at_mark = line.get(cursor) == mark.byte

  // What Windows backslashes mean depends on what follows them, so the prefix's are written again.
  run = if convention is :windows { editor.final_backslashes(line[..cursor]) } else { 0 }
  meant = if is_at_mark and run % 2 == 0 { run / 2 } else { run }
  text = line[cursor - meant..cursor] + found.addition

  // Typing between a doubled backslash and its mark would turn it into two.
  is_doubled = convention is :windows and is_at_mark and text.ends_with(`\`)
  leaves_quote = found.is_done() or is_doubled
  quoted = writer.quote_with(text, convention, mark, is_closed: leaves_quote)
  done = edited(line, cursor - run, cursor + Int(leaves_quote and is_at_mark), quoted[1..])
  proof {
    front = line.bytes[..cursor - run]
    written = front + quoted.bytes[1..]
    if convention is :windows { editor.windows_holds_the_whole_run(line.bytes[..cursor]) }
    prove run == typed.held
    before_held(line, cursor, run, convention)
    prove line.bytes[cursor - meant..cursor] == repeated_byte('\\', meant)
    prove word == typed.word + text.bytes
    prove [mark.byte] + quoted.bytes[1..] == quoted.bytes
    meaning.word_goes_on(front, [mark.byte], quoted.bytes[1..], convention)
    prove done.line.bytes[..done.cursor] == written
    prove meaning.words(written, convention) == typed.words + [word]
    if leaves_quote {
      meaning.blank_separates(written, line.bytes[end..], convention)
      prove done.line.bytes == written + line.bytes[end..]
    } else if is_at_mark {
      prove reading(written, convention).held == 0
      prove meaning.words(written + [mark.byte], convention) == typed.words + [word]
      meaning.blank_separates(written + [mark.byte], line.bytes[end..], convention)
      prove done.line.bytes == written + [mark.byte] + line.bytes[end..]
    }
  }

  done
}

// Adds to a POSIX word outside any quote, or begins one.
fn add_escaped(line: Str, cursor: Size, here: Location, addition: Str) -> Completion {
  proved require editor.is_cursor(line, cursor)

  spec typed = reading(line.bytes[..cursor], :posix)

  proved require typed.held == 0
  proved require typed.place == if here.word is none { :between_words } else { :bare }
  claim result.replaced == Span { start: cursor, end: cursor }
  claim editor.reads_back(result, typed.words + [typed.word + addition.bytes], line, :posix)

  is_empty_word = here.word is none and addition.is_empty()
  written: Text = if is_empty_word { "''" } else { writer.escape_after(here.prefix, addition) }

  // A backslash and a line feed would join a new word to the next line's.
  would_touch = line.get(cursor) is some(byte) and not conventions.is_blank(:posix, byte)
  proof {
    front = line.bytes[..cursor]
    rest = line.bytes[cursor..]
    meaning.word_goes_on(front, if here.word is none { [] } else { "''".bytes }, written, :posix)
    prove meaning.words(front + written.bytes, :posix)
      == typed.words + [typed.word + addition.bytes]
    editor.gap_separates(front + written.bytes, rest, :posix)
  }

  edited(line, cursor, cursor, written, if would_touch { " " } else { "" })
}

// Replaces the bytes from `start` to `end`, and leaves the cursor between `written` and `gap`.
fn edited(line: Str, start: Size, end: Size, written: Str, gap: Str = "") -> Completion {
  proved require start <= end and editor.is_cursor(line, start) and editor.is_cursor(line, end)

  Completion {
    line: "{line[..start]}{written}{gap}{line[end..]}",
    cursor: start + written.size,
    replaced: Span { start, end },
    inserted: written + gap,
  }
}
