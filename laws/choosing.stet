// What `choose` promises, beside its claims in wordsplit.stet.

part of proved

// A shell tells ~ from '~', so where Tab edits a POSIX line, choosing mustn't respell what was
// typed.
pub proof fn choosing_keeps_what_was_typed(
  line: Str,
  cursor: Int,
  chosen: Candidate,
  ignore_case: Bool,
) {
  claim if locate(line, cursor, :posix) returns here
      and tab_key.is_place_to_edit(here, line, cursor, :posix)
      and choose(line, cursor, :posix, chosen, ignore_case) returns now {
    line.bytes[..cursor].is_prefix_of(now.line.bytes)
  }
}

// The match was found among other candidates, and choosing sees only that one.
pub proof fn the_chosen_word_is_the_kept_text_and_the_match(
  line: Str,
  cursor: Int,
  convention: Convention,
  candidates: [Candidate],
  chosen: Candidate,
  ignore_case: Bool,
) {
  claim if locate(line, cursor, convention) returns here
      and tab(line, cursor, convention, candidates, ignore_case) returns pressed
      and pressed.matches.has(chosen)
      and choose(line, cursor, convention, chosen, ignore_case) returns now {
    spec whole = pressed.kept.bytes + chosen.word.bytes
    spec in_users_case = here.prefix.bytes + whole[here.prefix.size..]
    spec words = meaning.words(now.line.bytes[..now.cursor], convention)
    if not tab_key.is_place_to_edit(here, line, cursor, convention) {
      words.get(here.index) == whole
    } else if chosen.kind is :final {
      words.get(here.index) == in_users_case
    } else {
      editor.prefix_at(now.line, now.cursor, convention) == in_users_case
    }
  }

  choosing_finds_the_same_match(line, cursor, convention, candidates, chosen, ignore_case)
}

pub proof fn choosing_changes_one_word_of_a_finished_line(
  line: Str,
  cursor: Int,
  convention: Convention,
  chosen: Candidate,
  ignore_case: Bool,
) {
  require editor.is_cursor(line, cursor),
    meaning.is_finished(meaning.reading(line, convention), convention)

  spec was = meaning.words(line, convention)

  claim if locate(line, cursor, convention) returns here
      and choose(line, cursor, convention, chosen, ignore_case) returns now {
    spec words = meaning.words(now.line, convention)
    meaning.is_finished(meaning.reading(now.line, convention), convention)
      and (now.line == line
        or here.index < words.size
          and words
            == was[..here.index]
              + [words[here.index]]
              + was[here.index + Int(here.word is not none)..])
  }

  positions.later_text_only_adds(line, cursor, convention)
}
