// Checks one Tab or one choice against the plain model, and by how the new line splits.

import wordsplit {
  Candidate, Completion, Convention, choose, complete, locate, parse_partial, split, tab,
}
import ./tab_model { compared, final_space, is_place_to_edit, plain_find, plain_search }

// Checks Tab, and choosing each of its matches.
pub fn expect_rules(
  line: Str,
  cursor: Int,
  convention: Convention,
  candidates: [Candidate],
  ignore_case: Bool = false,
) {
  expect_tab_rules(line, cursor, convention, candidates, ignore_case)
  pressed = tab(line, cursor, convention, candidates, ignore_case)
  for chosen in pressed.matches {
    expect_chooses(line, cursor, convention, pressed.kept, chosen, ignore_case)
  }
}

pub fn expect_tab_rules(
  line: Str,
  cursor: Int,
  convention: Convention,
  candidates: [Candidate],
  ignore_case: Bool = false,
) {
  prefix = locate(line, cursor, convention).prefix
  (matches, word) = plain_find(prefix, candidates, ignore_case)
  is_done = matches.map(only => only.kind) == [:final]
  first = tab(line, cursor, convention, candidates, ignore_case)
  now = first.completion
  expect first.matches == matches
  expect first.kept == prefix[..plain_search(prefix, candidates, ignore_case).1]
  expect_true_edit(line, cursor, now)

  if not is_place_to_edit(line, cursor, convention) or (word == prefix and not is_done) {
    expect now.line == line and now.cursor == cursor
    return
  }

  expect_takes_nothing(line, cursor, convention, now, is_done)
  if is_done { return expect_done(line, cursor, convention, now, word) }

  expect_not_done(line, cursor, convention, now, word)
  second = tab(now.line, now.cursor, convention, candidates, ignore_case)
  expect second.matches == matches and second.kept == first.kept
  expect second.completion.line == now.line and second.completion.cursor == now.cursor
}

// `kept` is the text that Tab kept when it offered this match among others.
fn expect_chooses(
  line: Str,
  cursor: Int,
  convention: Convention,
  kept: Str,
  chosen: Candidate,
  ignore_case: Bool,
) {
  now = choose(line, cursor, convention, chosen, ignore_case)
  expect_true_edit(line, cursor, now)

  here = locate(line, cursor, convention)
  var word = kept + chosen.word
  if is_place_to_edit(line, cursor, convention) {
    expect now == tab(line, cursor, convention, [chosen], ignore_case).completion
    expect compared(word, ignore_case).starts_with(compared(here.prefix, ignore_case))
    word = here.prefix + word[here.prefix.size..]
  } else {
    expect now == complete(line, cursor, word, convention)
  }

  // A done word may have a space after it.
  there = locate(now.line, now.cursor, convention)
  cursor_in_word = now.cursor - Int(there.index > here.index)
  expect locate(now.line, cursor_in_word, convention).prefix == word
  if now.line != line { expect_spares_other_words(line, cursor, convention, now) }
}

fn expect_takes_nothing(
  line: Str,
  cursor: Int,
  convention: Convention,
  now: Completion,
  is_done: Bool,
) {
  here = locate(line, cursor, convention)
  start = if convention is :posix { cursor } else { here.word?.span.start else cursor }
  space: Text = if is_done { final_space(line, cursor, convention) } else { "" }
  expect now.line.starts_with(line[..start]) and now.line[start..].ends_with(line[cursor..] + space)

  expect_spares_other_words(line, cursor, convention, now)
  if parse_partial(line, convention).incomplete is none {
    expect split(now.line, convention)[here.index].starts_with(here.word?.text else "")
  }
}

// A finished line stays finished, and only the cursor's word changes or is new.
fn expect_spares_other_words(line: Str, cursor: Int, convention: Convention, now: Completion) {
  was = split(line, convention) catch _ { return }
  words = split(now.line, convention)
  here = locate(line, cursor, convention)
  expect words[..here.index] == was[..here.index]
  expect words[here.index + 1..] == was[here.index + Int(here.word is not none)..]
}

fn expect_done(line: Str, cursor: Int, convention: Convention, now: Completion, word: Str) {
  here = locate(line, cursor, convention)
  written = parse_partial(now.line, convention).words[here.index]
  expect written.text == word
  expect now.line[written.span.end..now.cursor] == final_space(line, cursor, convention)
  expect parse_partial(now.line[..now.cursor], convention).incomplete is none
}

fn expect_not_done(line: Str, cursor: Int, convention: Convention, now: Completion, word: Str) {
  here = locate(line, cursor, convention)
  there = locate(now.line, now.cursor, convention)
  expect there.index == here.index and there.prefix == word

  passes_mark = convention is :windows and word.ends_with(`\`) and line.get(cursor) == '"'
  expect there.quote?.mark == if passes_mark { none } else { here.quote?.mark }
  if here.word is not none {
    expect now.line[now.cursor..] == line[cursor + Int(passes_mark)..]
  }
}

fn expect_true_edit(line: Str, cursor: Int, now: Completion) {
  expect now.line == "{line[..now.replaced.start]}{now.inserted}{line[now.replaced.end..]}"
  if now.line == line and now.cursor == cursor {
    expect (now.replaced.start, now.replaced.end, now.inserted) == (cursor, cursor, "")
  }
}
