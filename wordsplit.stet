// Splits a line into words under several quoting conventions. Nothing is expanded.
//
// Every position is an offset in bytes of UTF-8, from 0.

pub module

// An editor calls this on every keystroke, with whatever has been typed.
must not panic

import ./conventions
import ./editor
import ./edits
import ./grammar
import ./matching
import ./meaning
import ./positions
import ./reader
import ./tab_key
import ./writer

pub type Convention = conventions.Convention
pub type Mark = conventions.Mark
pub type Span = reader.Span
pub type Word = reader.Word
pub type Partial = reader.Partial
pub type OpenQuote = reader.OpenQuote
pub type Incomplete = reader.Incomplete
pub type Location = editor.Location
pub type Completion = edits.Completion
pub type BadCursor = editor.BadCursor
pub type Candidate = matching.Candidate
pub type Kind = matching.Kind
pub type Tab = tab_key.Tab

// Returns the words of a line, without their quotes and escapes.
pub fn split(line: Str, convention: Convention) -> List<Text> fails Incomplete {
  spec end = meaning.reading(line, convention)
  claim never panics
  claim terminates
  claim if fails reason { parse_partial(line, convention).incomplete == reason }
  claim if fails reason { reader.points_into(reason, line) }
  claim if fails :quote(open) {
    positions.stays_open_from(line, open.at, open.mark, convention)
  }

  claim succeeds == meaning.is_finished(end, convention)
  claim if succeeds {
    result.map(word => word.bytes) == meaning.words_of(end, convention)
  }

  spec scanned = grammar.scan(line, convention)
  claim succeeds == (scanned.open is none and not scanned.ends_in_escape)
  claim if succeeds { result.map(word => word.bytes) == scanned.words }

  proof grammar.tables_agree(line, convention)
  parse(line, convention).map(word => word.text)
}

// Returns the same words as `split`, each with a map back to the line.
pub fn parse(line: Str, convention: Convention) -> List<Word> fails Incomplete {
  claim succeeds == (parse_partial(line, convention).incomplete is none)
  claim if succeeds { result == parse_partial(line, convention).words }
  claim if succeeds {
    every word in result { reader.is_copied_from(word, line) }
  }

  claim if succeeds { reader.are_apart(result) }
  claim if fails reason { reader.points_into(reason, line) }
  claim if fails :quote(open) {
    positions.stays_open_from(line, open.at, open.mark, convention)
  }

  partial = parse_partial(line, convention)
  if partial.incomplete is some(reason) { fail reason }
  partial.words
}

// Like `parse`, but also returns the words of an unfinished line, as a highlighter needs.
pub fn parse_partial(line: Str, convention: Convention) -> Partial {
  claim reader.is_ending(result, meaning.reading(line, convention), convention)
  claim every word in result.words { reader.is_copied_from(word, line) }
  claim reader.are_apart(result.words)
  claim if result.incomplete is some(reason) { reader.points_into(reason, line) }
  claim if result.incomplete is some(:quote(open)) {
    positions.stays_open_from(line, open.at, open.mark, convention)
  }

  proof if meaning.reading(line, convention).place is :quoted(mark) {
    positions.quote_stays_open(line, mark, convention)
  }

  reader.read(line, convention)
}

// Writes a word so that `split` reads it back as that one word. It's quoted only if it needs to be.
pub fn quote(word: Str, convention: Convention) -> Text {
  claim writer.spells(result, word, convention)

  writer.quote(word, convention)
}

// Writes a line that `split` reads back as these words.
pub fn join(words: [Str], convention: Convention) -> Text {
  claim never panics
  claim terminates
  claim meaning.is_finished(meaning.reading(result, convention), convention)
  claim meaning.words_of(meaning.reading(result, convention), convention)
    == words.map(word => word.bytes)

  var line = ""
  for index, word in words {
    spec end = meaning.reading(line, convention)

    invariant meaning.is_finished(end, convention)
    invariant if index == 0 { line.is_empty() } else { end.place is not :between_words }
    invariant meaning.words_of(end, convention) == words[..index].map(each => each.bytes)

    if index > 0 { line.push(' ') }
    quoted = quote(word, convention)
    proof meaning.starts_afresh(line, quoted, convention)
    line.add(quoted)
  }

  line
}

// Says which word and which open quote a cursor is in. The line needn't be finished. A cursor at 0
// is before the first character, and one at `line.size` is after the last.
pub fn locate(line: Str, cursor: Int, convention: Convention) -> Location fails BadCursor {
  claim succeeds == editor.is_cursor(line, cursor)
  claim if succeeds {
    editor.finds_word(result, parse_partial(line, convention).words, cursor)
  }

  claim if succeeds {
    editor.finds_prefix_and_quote(result, line, cursor, convention)
  }

  editor.survey(line, cursor, convention).here
}

// Puts `word` in place of the cursor's word, or inserts it if the cursor is between words. Pass the
// whole word, unquoted. It's written in the kind of quote that the user began, which is then
// closed. In a line with an unclosed quote, the text after the cursor is kept if that quote is the
// word's own, or if the word has a blank after the cursor. README.md has the rule and its limits.
pub fn complete(line: Str, cursor: Int, word: Str, convention: Convention) -> Completion
    fails BadCursor {
  claim succeeds == editor.is_cursor(line, cursor)
  claim if succeeds {
    editor.reads_back(
      result,
      meaning.reading(line.bytes[..cursor], convention).words + [word.bytes],
      line,
      convention,
    )
  }

  claim if succeeds and meaning.is_finished(meaning.reading(line, convention), convention) {
    meaning.is_finished(meaning.reading(result.line, convention), convention)
  }

  claim if succeeds {
    editor.spares_later_words(
      result.replaced.end,
      line,
      cursor,
      locate(line, cursor, convention),
      convention,
    )
  }

  editor.replace_word(editor.survey(line, cursor, convention), word).apply(line)
}

// Does what a Tab key does. It finds the candidates that match the cursor's prefix, and extends the
// word by as much as they all share. If the only match is final, it also ends the word. README.md
// says where it edits, and how it writes. With `ignore_case`, if no candidate has the case that was
// typed, A to Z count as a to z. What was typed keeps its case.
pub fn tab(
  line: Str,
  cursor: Int,
  convention: Convention,
  candidates: [Candidate],
  ignore_case: Bool = false,
) -> Tab fails BadCursor {
  claim succeeds == editor.is_cursor(line, cursor)
  claim if succeeds { edits.is_edit_of(result.completion, line) }
  claim if succeeds { tab_key.is_empty_if_idle(result.completion, line, cursor) }
  claim if succeeds {
    spec prefix = locate(line, cursor, convention).prefix
    matching.are_matches_and_kept_text(result.matches, result.kept, prefix, candidates, ignore_case)
  }

  tab_key.press(editor.survey(line, cursor, convention), candidates, ignore_case)
}

// Writes one of the matches that `tab` found, as a menu needs. Pass the same `ignore_case`. Where
// Tab edits, this does what Tab would with that match alone. Anywhere else it calls `complete` with
// the kept text and the match together. A candidate that doesn't match changes nothing.
pub fn choose(
  line: Str,
  cursor: Int,
  convention: Convention,
  chosen: Candidate,
  ignore_case: Bool = false,
) -> Completion fails BadCursor {
  claim succeeds == editor.is_cursor(line, cursor)
  claim if succeeds { edits.is_edit_of(result, line) }
  claim if succeeds
      and locate(line, cursor, convention) returns here
      and tab(line, cursor, convention, [chosen], ignore_case) returns alone {
    if alone.matches.is_empty() or tab_key.is_place_to_edit(here, line, cursor, convention) {
      result == alone.completion
    } else {
      result == complete(line, cursor, alone.kept + chosen.word, convention)
    }
  }

  tab_key.choose(editor.survey(line, cursor, convention), chosen, ignore_case)
}
