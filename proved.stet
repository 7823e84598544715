// Laws about several calls. This file is only here for its proofs, and users can't import it.

import ./editor
import ./grammar { Scan }
import ./matching
import ./meaning
import ./positions
import ./reader
import ./shell
import ./tab_key
import ./wordsplit {
  Candidate, Convention, Incomplete, Location, Partial, choose, complete, join, locate,
  parse_partial, split, tab,
}

pub proof fn joined_words_split_back(words: [Str], convention: Convention) {
  // A call in a claim has to succeed, so this also says that a joined line is never incomplete.
  claim split(join(words, convention), convention) == words
}

// Whether this is what the grammar finds unfinished in a line. An open quote comes first.
spec fn is_reason(incomplete: Incomplete?, scanned: Scan) -> Bool {
  match incomplete {
    some(:quote(open)) => scanned.open == open.mark and scanned.opened_at == open.at
    some(:escape(_)) => scanned.open is none and scanned.ends_in_escape
    none => scanned.open is none and not scanned.ends_in_escape
  }
}

pub proof fn any_line_is_read_by_the_grammar(line: Str, convention: Convention) {
  spec scanned = grammar.scan(line, convention)
  claim reader.texts(parse_partial(line, convention).words) == scanned.words
  claim reader.spans(parse_partial(line, convention).words) == scanned.spans
  claim is_reason(parse_partial(line, convention).incomplete, scanned)

  grammar.tables_agree(line, convention)
}

pub proof fn the_cursors_quote_is_open_in_its_word(line: Str, cursor: Int, convention: Convention) {
  require editor.is_cursor(line, cursor)

  spec here = locate(line, cursor, convention)

  claim match parse_partial(line[..cursor], convention).incomplete {
    some(:quote(open)) => here.quote == open
    else => here.quote is none
  }

  claim if here.quote is some(open) {
    here.word is some(word) and word.span.start <= open.at < cursor
  }

  positions.later_text_only_adds(line, cursor, convention)
}

// Whether the cursor is inside a run of Windows backslashes, or between one and the mark that it
// escapes. The user may not have meant those to be read together.
spec fn is_in_windows_escape(line: [u8], cursor: Int, convention: Convention) -> Bool {
  require 0 <= cursor <= line.size

  held = meaning.reading(line[..cursor], convention).held
  convention is :windows
    and held > 0
    and (line.get(cursor) == '\\' or (line.get(cursor) == '"' and held % 2 == 1))
}

// An editor matches candidates against the prefix, so the word that's there has to be a match.
pub proof fn the_prefix_begins_the_word(line: Str, cursor: Int, convention: Convention) {
  require editor.is_cursor(line, cursor)
  require not is_in_windows_escape(line, cursor, convention)

  spec here = locate(line, cursor, convention)

  claim here.prefix.bytes.is_prefix_of(here.word?.text.bytes else [])

  positions.later_text_only_adds(line, cursor, convention)
  if cursor < line.size {
    positions.one_more_byte(line, cursor, convention)
    positions.later_text_only_adds(line, cursor + 1, convention)
  }
}

spec fn has_open_quote(partial: Partial) -> Bool { partial.incomplete is some(:quote(_)) }

// The blanks that README.md lists, written apart from the tables that the code uses.
spec fn is_listed_blank(byte: u8, convention: Convention) -> Bool {
  match convention {
    :posix => byte is ' ' | '\t' | '\n'
    :windows => byte is ' ' | '\t'
    :doubled => byte is ' ' | '\t' | '\n' | '\r'
  }
}

// Whether there's no doubt about where the cursor's word ends. This leaves out `keeps_rest`, so
// that a slip in that rule can't excuse damage to one of these lines.
spec fn ends_plainly(
  here: Location,
  was: Partial,
  line: Str,
  cursor: Int,
  convention: Convention,
) -> Bool {
  word = here.word else return true
  some(:quote(unclosed)) = was.incomplete else return true
  word.span.end <= unclosed.at and every at, byte in line.bytes {
    if cursor <= at < word.span.end { not is_listed_blank(byte, convention) }
  }
}

pub proof fn a_completion_changes_just_one_word(
  line: Str,
  cursor: Int,
  word: Str,
  convention: Convention,
) {
  require editor.is_cursor(line, cursor)

  spec was = parse_partial(line, convention)
  spec here = locate(line, cursor, convention)
  spec now = parse_partial(complete(line, cursor, word, convention).line, convention)
  spec words = reader.texts(was.words)
  spec next = here.index + Int(here.word is not none)

  claim (words[..here.index] + [word.bytes]).is_prefix_of(reader.texts(now.words))
  claim if ends_plainly(here, was, line, cursor, convention) {
    reader.texts(now.words) == words[..here.index] + [word.bytes] + words[next..]
  }

  claim if was.incomplete is none { now.incomplete is none }

  positions.later_text_only_adds(line, cursor, convention)
}

// The same words can be spelled in other ways, and a shell tells $HOME from '$HOME'. So the text
// before the cursor's word has to stay as it was typed, and between words nothing is deleted.
pub proof fn a_completion_leaves_earlier_text_alone(
  line: Str,
  cursor: Int,
  word: Str,
  convention: Convention,
) {
  require editor.is_cursor(line, cursor)

  spec replaced = complete(line, cursor, word, convention).replaced

  claim match locate(line, cursor, convention).word {
    some(old_word) => replaced.start == old_word.span.start
    none => replaced.start == replaced.end and cursor - 1 <= replaced.start <= cursor
  }
}

// While a quote is unclosed, any blank may be where the user's next argument begins. So the new
// line has each one that was after the cursor, and all that followed it, after the completed word.
pub proof fn nothing_is_deleted_from_a_blank_on(
  line: Str,
  cursor: Int,
  at: Int,
  word: Str,
  convention: Convention,
) {
  require editor.is_cursor(line, cursor), has_open_quote(parse_partial(line, convention))
  require cursor <= at < line.size, is_listed_blank(line[at], convention)

  spec now = complete(line, cursor, word, convention)

  claim now.replaced.end <= at
  claim now.line.bytes[now.cursor..].ends_with(line.bytes[at..])
}

// Where the word's end is in doubt, the user loses no text after the cursor but a closing mark.
// That's the only case in which the later words aren't the ones that splitting found.
pub proof fn a_word_in_doubt_is_cut_at_the_cursor(
  line: Str,
  cursor: Int,
  word: Str,
  convention: Convention,
) {
  require editor.is_cursor(line, cursor)

  spec here = locate(line, cursor, convention)

  require not ends_plainly(here, parse_partial(line, convention), line, cursor, convention)

  claim complete(line, cursor, word, convention).replaced.end
    == editor.past_mark(line, cursor, here.quote)
}

// A user who begins a quoted word before other words keeps every one of them, however they're
// quoted. No quote is left open unless they have one of their own.
pub proof fn later_words_survive_an_open_quote(
  line: Str,
  cursor: Int,
  word: Str,
  convention: Convention,
) {
  require editor.is_cursor(line, cursor)
  require cursor < line.size, is_listed_blank(line[cursor], convention)
  require has_open_quote(parse_partial(line, convention))
  require has_open_quote(parse_partial(line[..cursor], convention))

  spec index = locate(line, cursor, convention).index
  spec later = parse_partial(line[cursor..], convention)
  spec now = parse_partial(complete(line, cursor, word, convention).line, convention)

  claim reader.texts(now.words)[index..] == [word.bytes] + reader.texts(later.words)
  claim has_open_quote(now) == has_open_quote(later)

  positions.later_text_only_adds(line, cursor, convention)
}

// Under :posix, the new line is the old one with text added at the cursor, and perhaps a space at
// its end. The other conventions may also respell what's before the cursor in its word.
pub proof fn tab_keeps_what_was_typed(
  line: Str,
  cursor: Int,
  convention: Convention,
  candidates: [Candidate],
  ignore_case: Bool,
) {
  claim if locate(line, cursor, convention) returns here
      and tab(line, cursor, convention, candidates, ignore_case) returns pressed {
    spec now = pressed.completion
    spec start = if convention is :posix { cursor } else { here.word?.span.start else cursor }
    spec rest = line.bytes[cursor..]
    line.bytes[..start].is_prefix_of(now.line.bytes)
      and (now.line.bytes[start..].ends_with(rest)
        or now.line.bytes[start..].ends_with(rest + [' ']))
      and here.prefix.bytes.is_prefix_of(
        meaning.words(now.line.bytes[..now.cursor], convention).get(here.index) else []
      )
  }
}

pub proof fn tab_only_grows_one_word_of_a_finished_line(
  line: Str,
  cursor: Int,
  convention: Convention,
  candidates: [Candidate],
  ignore_case: Bool,
) {
  require editor.is_cursor(line, cursor),
    meaning.is_finished(meaning.reading(line, convention), convention)

  spec was = meaning.words(line, convention)

  claim if locate(line, cursor, convention) returns here
      and tab(line, cursor, convention, candidates, ignore_case) returns pressed {
    spec now = pressed.completion.line
    spec words = meaning.words(now, convention)
    meaning.is_finished(meaning.reading(now, convention), convention)
      and (now == line
        or here.index < words.size
          and words
            == was[..here.index]
              + [words[here.index]]
              + was[here.index + Int(here.word is not none)..]
          and (here.word?.text.bytes else []).is_prefix_of(words[here.index]))
  }

  positions.later_text_only_adds(line, cursor, convention)
}

pub proof fn a_second_tab_changes_nothing(
  line: Str,
  cursor: Int,
  convention: Convention,
  candidates: [Candidate],
  ignore_case: Bool,
) {
  claim if tab(line, cursor, convention, candidates, ignore_case) returns first
      and not (first.matches.size == 1 and first.matches[0].kind is :final)
      and tab(
        first.completion.line, first.completion.cursor, convention, candidates, ignore_case,
      ) returns second {
    second.matches == first.matches
      and second.completion.line == first.completion.line
      and second.completion.cursor == first.completion.cursor
  }

  if locate(line, cursor, convention) returns here
      and tab(line, cursor, convention, candidates, ignore_case) returns first {
    now = first.completion
    if locate(now.line, now.cursor, convention) returns there {
      if not (first.matches.size == 1 and first.matches[0].kind is :final)
          and (now.line != line or now.cursor != cursor)
          and tab(now.line, now.cursor, convention, candidates, ignore_case) returns _ {
        matching.nothing_more_is_found(
          here.prefix,
          matching.find(here.prefix, candidates, ignore_case),
          there.prefix,
          matching.find(there.prefix, candidates, ignore_case),
          candidates,
          ignore_case,
        )
      }
    }
  }
}

// Whatever Tab added to a pattern, a command or an expansion would become part of it, and whoever
// named the file would choose what a shell does.
pub proof fn tab_never_adds_to_what_a_shell_would_obey(
  line: Str,
  cursor: Int,
  candidates: [Candidate],
  ignore_case: Bool,
) {
  claim if locate(line, cursor, :posix) returns here
      and tab(line, cursor, :posix, candidates, ignore_case) returns pressed
      and here.word is some(word)
      and shell.has_obeyed_byte(line.bytes[word.span.start..cursor]) {
    pressed.completion.line == line and pressed.completion.cursor == cursor
  }
}

// A Tab that never edited would keep the four laws above, so this says that it does its job.
pub proof fn tab_writes_what_the_matches_share(
  line: Str,
  cursor: Int,
  convention: Convention,
  candidates: [Candidate],
  ignore_case: Bool,
) {
  claim if locate(line, cursor, convention) returns here
      and tab(line, cursor, convention, candidates, ignore_case) returns pressed
      and tab_key.is_place_to_edit(here, line, cursor, convention)
      and not pressed.matches.is_empty() {
    spec now = pressed.completion
    spec part = matching.matched_part(here.prefix, candidates, ignore_case)
    spec any_case = matching.is_any_case(part, candidates, ignore_case)
    spec kept = here.prefix.bytes[..here.prefix.size - part.size]
    spec first = pressed.matches[0].word.bytes
    if pressed.matches.size == 1 and pressed.matches[0].kind is :final {
      meaning.words(now.line, convention).get(here.index)
          == kept + (if any_case { part + first[part.size..] } else { first })
        and meaning.is_finished(
          meaning.reading(now.line.bytes[..now.cursor], convention),
          convention,
        )
    } else {
      spec word = editor.prefix_at(now.line, now.cursor, convention)
      (kept + part).is_prefix_of(word)
        and matching.is_shared_beginning(word[kept.size..], pressed.matches, any_case)
        and word[here.prefix.size..].is_prefix_of(first[part.size..])
    }
  }

  if locate(line, cursor, convention) returns here
      and tab(line, cursor, convention, candidates, ignore_case) returns pressed
      and tab_key.is_place_to_edit(here, line, cursor, convention)
      and not pressed.matches.is_empty() {
    now = pressed.completion
    found = matching.find(here.prefix, candidates, ignore_case)
    part = matching.matched_part(here.prefix, candidates, ignore_case)
    any_case = matching.is_any_case(part, candidates, ignore_case)
    kept = here.prefix.bytes[..here.prefix.size - part.size]
    first = pressed.matches[0].word
    prove here.prefix.bytes == kept + part
    prove matching.is_shared_beginning(part + found.addition.bytes, pressed.matches, any_case)
    if found.is_done() {
      matching.is_no_longer(first, part + found.addition.bytes, pressed.matches, any_case)
      prove found.addition.bytes == first.bytes[part.size..]
      prove any_case or part + found.addition.bytes == first.bytes
      prove meaning.words(now.line, convention).get(here.index)
        == here.prefix.bytes + found.addition.bytes
    } else {
      word = editor.prefix_at(now.line, now.cursor, convention)
      prove word == here.prefix.bytes + found.addition.bytes
      prove word[kept.size..] == part + found.addition.bytes
      prove word[here.prefix.size..] == found.addition.bytes
    }
  }
}

// Whether `word` is `name`, apart from the case of what was typed and anything kept up to an =.
// This doesn't use the rules for matching, so that a slip in them can't excuse the wrong name.
spec fn is_name_as_typed(word: [u8], name: [u8], prefix: [u8]) -> Bool {
  name_start = word.size - name.size
  0 <= name_start <= prefix.size
    and (name_start == 0 or prefix.find('=') == name_start - 1)
    and prefix.is_prefix_of(word)
    and name.starts_with_no_case_ascii(prefix[name_start..])
    and word[prefix.size..] == name[prefix.size - name_start..]
}

pub proof fn a_done_word_names_its_match(
  line: Str,
  cursor: Int,
  convention: Convention,
  candidates: [Candidate],
) {
  claim if locate(line, cursor, convention) returns here
      and tab(line, cursor, convention, candidates, ignore_case: true) returns pressed
      and (pressed.completion.line != line
        or tab_key.is_place_to_edit(here, line, cursor, convention))
      and pressed.matches is [only]
      and only.kind is :final {
    meaning.words(pressed.completion.line, convention).get(here.index) is some(word)
      and is_name_as_typed(word, only.word, here.prefix)
  }

  if locate(line, cursor, convention) returns here
      and tab(line, cursor, convention, candidates, ignore_case: true) returns pressed
      and (pressed.completion.line != line
        or tab_key.is_place_to_edit(here, line, cursor, convention))
      and pressed.matches is [only]
      and only.kind is :final {
    found = matching.find(here.prefix, candidates, true)
    part = matching.matched_part(here.prefix, candidates, true)
    any_case = matching.is_any_case(part, candidates, true)
    prove pressed.matches == found.matches and found.is_done()
    prove matching.is_shared_beginning(part + found.addition.bytes, pressed.matches, any_case)
    matching.is_no_longer(only.word, part + found.addition.bytes, pressed.matches, any_case)
    prove found.addition.bytes == only.word.bytes[part.size..]
    prove meaning.words(pressed.completion.line, convention).get(here.index)
      == here.prefix.bytes + found.addition.bytes
    prove is_name_as_typed(here.prefix.bytes + found.addition.bytes, only.word, here.prefix)
  }
}

// An editor puts the kept text and a match in place of the word, so together they have to hold all
// that was typed of it. This doesn't use the rules for matching either.
pub proof fn the_kept_text_and_a_match_begin_with_the_prefix(
  line: Str,
  cursor: Int,
  convention: Convention,
  candidates: [Candidate],
  ignore_case: Bool,
) {
  claim if locate(line, cursor, convention) returns here
      and tab(line, cursor, convention, candidates, ignore_case) returns pressed {
    pressed.kept.bytes.is_prefix_of(here.prefix.bytes) and every offered in pressed.matches {
      spec rest = here.prefix.bytes[pressed.kept.size..]
      if ignore_case {
        offered.word.bytes.starts_with_no_case_ascii(rest)
      } else {
        rest.is_prefix_of(offered.word.bytes)
      }
    }
  }
}

// A shell tells ~ from '~', so where Tab edits a POSIX line, choosing mustn't respell what was
// typed.
pub proof fn choosing_keeps_what_was_typed(
  line: Str,
  cursor: Int,
  chosen: Candidate,
  ignore_case: Bool,
) {
  claim if locate(line, cursor, :posix) returns here
      and tab_key.is_place_to_edit(here, line, cursor, :posix)
      and choose(line, cursor, :posix, chosen, ignore_case) returns now {
    line.bytes[..cursor].is_prefix_of(now.line.bytes)
  }
}

// The match was found among other candidates, and choosing sees only that one.
pub proof fn the_chosen_word_is_the_kept_text_and_the_match(
  line: Str,
  cursor: Int,
  convention: Convention,
  candidates: [Candidate],
  chosen: Candidate,
  ignore_case: Bool,
) {
  claim if locate(line, cursor, convention) returns here
      and tab(line, cursor, convention, candidates, ignore_case) returns pressed
      and pressed.matches.has(chosen)
      and choose(line, cursor, convention, chosen, ignore_case) returns now {
    spec whole = pressed.kept.bytes + chosen.word.bytes
    spec in_users_case = here.prefix.bytes + whole[here.prefix.size..]
    spec words = meaning.words(now.line.bytes[..now.cursor], convention)
    if not tab_key.is_place_to_edit(here, line, cursor, convention) {
      words.get(here.index) == whole
    } else if chosen.kind is :final {
      words.get(here.index) == in_users_case
    } else {
      editor.prefix_at(now.line, now.cursor, convention) == in_users_case
    }
  }

  if locate(line, cursor, convention) returns here
      and tab(line, cursor, convention, candidates, ignore_case) returns pressed
      and pressed.matches.has(chosen)
      and choose(line, cursor, convention, chosen, ignore_case) returns _ {
    found = matching.find(here.prefix, [chosen], ignore_case)
    matching.a_match_is_found_alone(
      here.prefix, pressed.matches, chosen, found, candidates, ignore_case,
    )
    prove found.kept.bytes == pressed.kept.bytes
    prove found.addition.bytes == (pressed.kept.bytes + chosen.word.bytes)[here.prefix.size..]
    prove found.matches == [chosen] and found.is_done() == (chosen.kind is :final)
  }
}

pub proof fn choosing_changes_one_word_of_a_finished_line(
  line: Str,
  cursor: Int,
  convention: Convention,
  chosen: Candidate,
  ignore_case: Bool,
) {
  require editor.is_cursor(line, cursor),
    meaning.is_finished(meaning.reading(line, convention), convention)

  spec was = meaning.words(line, convention)

  claim if locate(line, cursor, convention) returns here
      and choose(line, cursor, convention, chosen, ignore_case) returns now {
    spec words = meaning.words(now.line, convention)
    meaning.is_finished(meaning.reading(now.line, convention), convention)
      and (now.line == line
        or here.index < words.size
          and words
            == was[..here.index]
              + [words[here.index]]
              + was[here.index + Int(here.word is not none)..])
  }

  positions.later_text_only_adds(line, cursor, convention)
  if locate(line, cursor, convention) returns here
      and choose(line, cursor, convention, chosen, ignore_case) returns now
      and tab(line, cursor, convention, [chosen], ignore_case) returns alone {
    if now == alone.completion {
      tab_only_grows_one_word_of_a_finished_line(line, cursor, convention, [chosen], ignore_case)
    } else {
      earlier = meaning.reading(line.bytes[..cursor], convention).words
      next = here.index + Int(here.word is not none)
      prove earlier == was[..here.index]
      prove editor.splits_at(line, now.replaced.end, next, convention)
      prove meaning.words(now.line, convention)
        == earlier + [alone.kept.bytes + chosen.word.bytes] + was[next..]
    }
  }
}
