// All that Tab promises of its answer. `tab` makes the first two promises itself too, so that a
// caller's proofs can use them.

part of proved

pub proof fn tab_reports_its_edit(
  line: Str,
  cursor: Int,
  convention: Convention,
  candidates: [Candidate],
  ignore_case: Bool,
) {
  claim if tab(line, cursor, convention, candidates, ignore_case) returns pressed {
    edits.is_edit_of(pressed.completion, line)
      and tab_key.is_empty_if_idle(pressed.completion, line, cursor)
  }
}

pub proof fn tab_finds_exactly_the_matches(
  line: Str,
  cursor: Int,
  convention: Convention,
  candidates: [Candidate],
  ignore_case: Bool,
) {
  claim if locate(line, cursor, convention) returns here
      and tab(line, cursor, convention, candidates, ignore_case) returns pressed {
    matching.are_matches_and_kept_text(
      pressed.matches, pressed.kept, here.prefix, candidates, ignore_case,
    )
  }
}

// An editor puts the kept text and a match in place of the word, so together they have to hold all
// that was typed of it. This doesn't use the rules for matching, so a slip there can't excuse it.
pub proof fn the_kept_text_and_a_match_begin_with_the_prefix(
  line: Str,
  cursor: Int,
  convention: Convention,
  candidates: [Candidate],
  ignore_case: Bool,
) {
  claim if locate(line, cursor, convention) returns here
      and tab(line, cursor, convention, candidates, ignore_case) returns pressed {
    pressed.kept.bytes.is_prefix_of(here.prefix.bytes) and every offered in pressed.matches {
      spec rest = here.prefix.bytes[pressed.kept.size..]
      if ignore_case {
        offered.word.bytes.starts_with_no_case_ascii(rest)
      } else {
        rest.is_prefix_of(offered.word.bytes)
      }
    }
  }
}

// A Tab that never edited would keep most of these laws, so this says that it does its job.
pub proof fn tab_writes_what_the_matches_share(
  line: Str,
  cursor: Int,
  convention: Convention,
  candidates: [Candidate],
  ignore_case: Bool,
) {
  claim if locate(line, cursor, convention) returns here
      and tab(line, cursor, convention, candidates, ignore_case) returns pressed
      and tab_key.is_place_to_edit(here, line, cursor, convention)
      and not pressed.matches.is_empty() {
    spec now = pressed.completion
    spec part = matching.matched_part(here.prefix, candidates, ignore_case)
    spec any_case = matching.is_any_case(part, candidates, ignore_case)
    spec kept = here.prefix.bytes[..here.prefix.size - part.size]
    spec first = pressed.matches[0].word.bytes
    if pressed.matches.size == 1 and pressed.matches[0].kind is :final {
      meaning.words(now.line, convention).get(here.index)
          == kept + (if any_case { part + first[part.size..] } else { first })
        and meaning.is_finished(
          meaning.reading(now.line.bytes[..now.cursor], convention),
          convention,
        )
    } else {
      spec word = editor.prefix_at(now.line, now.cursor, convention)
      (kept + part).is_prefix_of(word)
        and matching.is_shared_beginning(word[kept.size..], pressed.matches, any_case)
        and word[here.prefix.size..].is_prefix_of(first[part.size..])
    }
  }

  the_grown_word_has_three_parts(line, cursor, convention, candidates, ignore_case)
}

pub proof fn tab_changes_nothing_elsewhere(
  line: Str,
  cursor: Int,
  convention: Convention,
  candidates: [Candidate],
  ignore_case: Bool,
) {
  claim if locate(line, cursor, convention) returns here
      and tab(line, cursor, convention, candidates, ignore_case) returns pressed
      and (pressed.matches.is_empty()
        or not tab_key.is_place_to_edit(here, line, cursor, convention)) {
    pressed.completion.line == line and pressed.completion.cursor == cursor
  }
}

pub proof fn a_done_word_names_its_match(
  line: Str,
  cursor: Int,
  convention: Convention,
  candidates: [Candidate],
) {
  claim if locate(line, cursor, convention) returns here
      and tab(line, cursor, convention, candidates, ignore_case: true) returns pressed
      and (pressed.completion.line != line
        or tab_key.is_place_to_edit(here, line, cursor, convention))
      and pressed.matches is [only]
      and only.kind is :final {
    meaning.words(pressed.completion.line, convention).get(here.index) is some(word)
      and is_name_as_typed(word, only.word, here.prefix)
  }
}

// Whether `word` is `name`, apart from the case of what was typed and anything kept up to an =.
// This doesn't use the rules for matching, so that a slip in them can't excuse the wrong name.
spec fn is_name_as_typed(word: [u8], name: [u8], prefix: [u8]) -> Bool {
  name_start = word.size - name.size
  0 <= name_start <= prefix.size
    and (name_start == 0 or prefix.find('=') == name_start - 1)
    and prefix.is_prefix_of(word)
    and name.starts_with_no_case_ascii(prefix[name_start..])
    and word[prefix.size..] == name[prefix.size - name_start..]
}

// Whatever Tab added to a pattern, a command or an expansion would become part of it, and whoever
// named the file would choose what a shell does.
pub proof fn tab_never_adds_to_what_a_shell_would_obey(
  line: Str,
  cursor: Int,
  candidates: [Candidate],
  ignore_case: Bool,
) {
  claim if locate(line, cursor, :posix) returns here
      and tab(line, cursor, :posix, candidates, ignore_case) returns pressed
      and here.word is some(word)
      and shell.has_obeyed_byte(line.bytes[word.span.start..cursor]) {
    pressed.completion.line == line and pressed.completion.cursor == cursor
  }
}

// Under :posix, the new line is the old one with text added at the cursor, and perhaps a space at
// its end. The other conventions may also respell what's before the cursor in its word.
pub proof fn tab_keeps_what_was_typed(
  line: Str,
  cursor: Int,
  convention: Convention,
  candidates: [Candidate],
  ignore_case: Bool,
) {
  claim if locate(line, cursor, convention) returns here
      and tab(line, cursor, convention, candidates, ignore_case) returns pressed {
    spec now = pressed.completion
    spec start = if convention is :posix { cursor } else { here.word?.span.start else cursor }
    spec rest = line.bytes[cursor..]
    line.bytes[..start].is_prefix_of(now.line.bytes)
      and (now.line.bytes[start..].ends_with(rest)
        or now.line.bytes[start..].ends_with(rest + [' ']))
      and here.prefix.bytes.is_prefix_of(
        meaning.words(now.line.bytes[..now.cursor], convention).get(here.index) else []
      )
  }
}

pub proof fn a_second_tab_changes_nothing(
  line: Str,
  cursor: Int,
  convention: Convention,
  candidates: [Candidate],
  ignore_case: Bool,
) {
  claim if tab(line, cursor, convention, candidates, ignore_case) returns first
      and not (first.matches.size == 1 and first.matches[0].kind is :final)
      and tab(
        first.completion.line, first.completion.cursor, convention, candidates, ignore_case,
      ) returns second {
    second.matches == first.matches
      and second.completion.line == first.completion.line
      and second.completion.cursor == first.completion.cursor
  }

  a_second_tab_finds_nothing_more(line, cursor, convention, candidates, ignore_case)
}

pub proof fn tab_only_grows_one_word_of_a_finished_line(
  line: Str,
  cursor: Int,
  convention: Convention,
  candidates: [Candidate],
  ignore_case: Bool,
) {
  require editor.is_cursor(line, cursor),
    meaning.is_finished(meaning.reading(line, convention), convention)

  spec was = meaning.words(line, convention)

  claim if locate(line, cursor, convention) returns here
      and tab(line, cursor, convention, candidates, ignore_case) returns pressed {
    spec now = pressed.completion.line
    spec words = meaning.words(now, convention)
    meaning.is_finished(meaning.reading(now, convention), convention)
      and (now == line
        or here.index < words.size
          and words
            == was[..here.index]
              + [words[here.index]]
              + was[here.index + Int(here.word is not none)..]
          and (here.word?.text.bytes else []).is_prefix_of(words[here.index]))
  }

  positions.later_text_only_adds(line, cursor, convention)
}
