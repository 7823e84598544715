// Tries the rules for Tab and for choosing on many lines, and judges each by how the new line
// splits.

import wordsplit {
  Candidate, Completion, Convention, Kind, choose, complete, locate, parse_partial, tab,
}
import ./lines { Key, cursors, short_texts, text_of }

fn plain_matches(begun: Str, candidates: [Candidate], any_case: Bool) -> List<Candidate> {
  var matches = List<Candidate>()
  for given in candidates {
    continuing = Candidate { word: given.word, kind: :continuing }
    if compared(given.word, any_case).starts_with(compared(begun, any_case)) {
      matches.push_unique(if candidates.has(continuing) { continuing } else { given })
    }
  }

  matches
}

fn compared(text: Str, any_case: Bool) -> Text {
  if any_case { text.lower_ascii() } else { text }
}

// Returns the matches, and how many bytes of the prefix come before what they matched.
fn plain_search(prefix: Str, candidates: [Candidate], ignore_case: Bool) -> (List<Candidate>, Int) {
  for start in [0, (prefix.find('=') else -1) + 1] {
    for any_case in [false, ignore_case] {
      matches = plain_matches(prefix[start..], candidates, any_case)
      if not matches.is_empty() { return (matches, start) }
    }
  }

  ([], 0)
}

// Returns the matches, and the word that they extend the prefix to. That's as far as they're all
// alike, so long as a second Tab would still find them all.
fn plain_find(prefix: Str, candidates: [Candidate], ignore_case: Bool) -> (List<Candidate>, Text) {
  (matches, start) = plain_search(prefix, candidates, ignore_case)
  first = matches.first() else return ([], prefix)
  begun = prefix.size - start
  for size in cursors(first.word).filter(size => size > begun).reversed() {
    word = prefix + first.word[begun..size]
    shared = compared(first.word[..size], ignore_case)
    if matches.all(other => compared(other.word, ignore_case).starts_with(shared))
        and plain_search(word, candidates, ignore_case).0 == matches {
      return (matches, word)
    }
  }

  (matches, prefix)
}

// Outside single quotes, one more backslash only adds to the word if it finishes an escape.
fn is_after_half_escape(before: Str) -> Bool {
  here = locate(before, before.size, :posix)
  here.quote?.mark != :single
    and locate(before + `\`, before.size + 1, :posix).prefix != here.prefix
}

// Whether a shell would obey any of what's been typed of a POSIX word.
fn shell_would_obey(begun: Str) -> Bool {
  begun.starts_with("#") or cursors(begun).any(at => {
    byte = begun.get(at) else return false
    mark = locate(begun, at, :posix).quote?.mark
    is_escaped = is_after_half_escape(begun[..at]) and (mark is none or byte != '!')
    is_name = begun.get(at + 1) is some(next) and (next.is_letter() or next == '_')
    not is_escaped
      and (mark is none and `*?[{()<>&;|`.has(byte)
        or mark != :single and ("`!".has(byte) or byte == '$' and not is_name))
  })
}

fn is_place_to_edit(line: Str, cursor: Int, convention: Convention) -> Bool {
  if convention is :posix and is_after_half_escape(line[..cursor]) { return false }

  here = locate(line, cursor, convention)
  word = here.word else return true
  if convention is :posix and shell_would_obey(line[word.span.start..cursor]) { return false }

  tail = line[cursor..word.span.end]
  open = here.quote else return tail.is_empty()
  rest = tail.trim_prefix(line[open.at..open.at + 1])
  next = rest.char_list().first() else return true
  parse_partial("{next}", convention).words.is_empty()
    and parse_partial(line, convention).incomplete is some(:quote(_))
}

// What's added after a done word, which is a space if nothing but its closing mark is left.
fn final_space(line: Str, cursor: Int, convention: Convention) -> Text {
  mark = locate(line, cursor, convention).quote?.mark.byte
  if cursor == line.size or (cursor == line.size - 1 and line[cursor] == mark) { " " } else { "" }
}

fn expect_takes_nothing(
  line: Str,
  cursor: Int,
  convention: Convention,
  now: Completion,
  is_done: Bool,
) {
  here = locate(line, cursor, convention)
  start = if convention is :posix { cursor } else { here.word?.span.start else cursor }
  space: Text = if is_done { final_space(line, cursor, convention) } else { "" }
  expect now.line.starts_with(line[..start]) and now.line[start..].ends_with(line[cursor..] + space)

  was = wordsplit.split(line, convention) catch _ { return }
  words = wordsplit.split(now.line, convention)
  expect words[..here.index] == was[..here.index]
  expect words[here.index].starts_with(here.word?.text else "")
  expect words[here.index + 1..] == was[here.index + Int(here.word is not none)..]
}

fn expect_done(line: Str, cursor: Int, convention: Convention, now: Completion, word: Str) {
  here = locate(line, cursor, convention)
  written = parse_partial(now.line, convention).words[here.index]
  expect written.text == word
  expect now.line[written.span.end..now.cursor] == final_space(line, cursor, convention)
  expect parse_partial(now.line[..now.cursor], convention).incomplete is none
}

fn expect_not_done(line: Str, cursor: Int, convention: Convention, now: Completion, word: Str) {
  here = locate(line, cursor, convention)
  there = locate(now.line, now.cursor, convention)
  expect there.index == here.index and there.prefix == word

  passes_mark = convention is :windows and word.ends_with(`\`) and line.get(cursor) == '"'
  expect there.quote?.mark == if passes_mark { none } else { here.quote?.mark }
  if here.word is not none {
    expect now.line[now.cursor..] == line[cursor + Int(passes_mark)..]
  }
}

fn expect_true_edit(line: Str, cursor: Int, now: Completion) {
  expect now.line == "{line[..now.replaced.start]}{now.inserted}{line[now.replaced.end..]}"
  if now.line == line and now.cursor == cursor {
    expect (now.replaced.start, now.replaced.end, now.inserted) == (cursor, cursor, "")
  }
}

// `kept` is the text that Tab kept when it offered this match among others.
fn expect_chooses(
  line: Str,
  cursor: Int,
  convention: Convention,
  kept: Str,
  chosen: Candidate,
  ignore_case: Bool,
) {
  now = choose(line, cursor, convention, chosen, ignore_case)
  expect_true_edit(line, cursor, now)

  here = locate(line, cursor, convention)
  var word = kept + chosen.word
  if is_place_to_edit(line, cursor, convention) {
    expect now == tab(line, cursor, convention, [chosen], ignore_case).completion
    expect compared(word, ignore_case).starts_with(compared(here.prefix, ignore_case))
    word = here.prefix + word[here.prefix.size..]
  } else {
    expect now == complete(line, cursor, word, convention)
  }

  // A done word may have a space after it.
  there = locate(now.line, now.cursor, convention)
  cursor_in_word = now.cursor - Int(there.index > here.index)
  expect locate(now.line, cursor_in_word, convention).prefix == word

  was = wordsplit.split(line, convention) catch _ { return }
  words = wordsplit.split(now.line, convention)
  expect words[..here.index] == was[..here.index]
  expect now.line == line
    or words[here.index + 1..] == was[here.index + Int(here.word is not none)..]
}

fn expect_rules(
  line: Str,
  cursor: Int,
  convention: Convention,
  candidates: [Candidate],
  ignore_case: Bool = false,
) {
  prefix = locate(line, cursor, convention).prefix
  (matches, word) = plain_find(prefix, candidates, ignore_case)
  is_done = matches.map(only => only.kind) == [:final]
  first = tab(line, cursor, convention, candidates, ignore_case)
  now = first.completion
  expect first.matches == matches
  expect first.kept == prefix[..plain_search(prefix, candidates, ignore_case).1]
  expect_true_edit(line, cursor, now)
  for chosen in matches {
    expect_chooses(line, cursor, convention, first.kept, chosen, ignore_case)
  }

  if not is_place_to_edit(line, cursor, convention) or (word == prefix and not is_done) {
    expect now.line == line and now.cursor == cursor
    return
  }

  expect_takes_nothing(line, cursor, convention, now, is_done)
  if is_done { return expect_done(line, cursor, convention, now, word) }

  expect_not_done(line, cursor, convention, now, word)
  second = tab(now.line, now.cursor, convention, candidates, ignore_case)
  expect second.matches == matches and second.kept == first.kept
  expect second.completion.line == now.line and second.completion.cursor == now.cursor
}

// Each candidate is the cursor's prefix and then one of `endings`. To try `ignore_case`, that
// prefix is in capitals.
fn expect_rules_throughout(
  line: Str,
  convention: Convention,
  endings: [Candidate],
  ignore_case: Bool = false,
) {
  for cursor in cursors(line) {
    prefix = locate(line, cursor, convention).prefix
    begun = if ignore_case { prefix.upper_ascii() } else { prefix }
    candidates = endings.map(ending => Candidate { ..ending, word: begun + ending.word })
    expect_rules(line, cursor, convention, candidates, ignore_case)
  }
}

test "the rules hold at each cursor of every short line" {
  convention = each(Convention.all)
  ending = Candidate { word: each("b", "", `"é '\`), kind: each(Kind.all) }
  for line in short_texts(4) { expect_rules_throughout(line, convention, [ending]) }
}

test "they hold in every short line of what a shell obeys, quoted and escaped in each way" {
  ending = Candidate { word: each("b", ""), kind: each(Kind.all) }
  keys: List<Key> = [:letter, :space, :single, :double, :backslash, :dollar, :bang, :star, :hash]
  for line in short_texts(4, keys) { expect_rules_throughout(line, :posix, [ending]) }
}

test "they hold after each ASCII character" {
  convention = each(Convention.all)
  begun = each("", "a", "$", `\`, "'", `"`, `"$`, `"\`, "\\\n")
  for code in 0..128 {
    expect_rules_throughout("{begun}{Char(u8(code))}", convention, [Candidate { word: "b" }])
  }
}

test "they hold for every short addition, in each kind of quote" {
  convention = each(Convention.all)
  kind = each(Kind.all)
  line = each("a", "'a' b", `"a\\"`, `"a\" b`)
  for word in short_texts(4) {
    expect_rules_throughout(line, convention, [Candidate { word, kind }])
  }
}

// Each match is chosen at each cursor, so longer lines would be slow.
type Line = List<Key> where it.size <= 128

test "they hold for generated lines and additions" (
  convention: Convention,
  line: Line,
  shared: List<Key>,
  endings: List<(Key?, Kind)>,
) {
  candidates =
    endings.map(((key, kind)) => Candidate { word: text_of(shared) + (key?.text else ""), kind })
  expect_rules_throughout(text_of(line), convention, candidates)
  expect_rules_throughout(text_of(line), convention, candidates.first_items(1))
}

test "they hold for every three candidates that are easy to confuse" {
  convention = each(Convention.all)
  line = each("", "a", "a=", "a=é", "a==", `"=`)
  words: List<Text> = ["", "a", "é", "è", "=é", "a=é", "a=è"]
  all = words.flat_map(word => Kind.all.map(kind => Candidate { word, kind }))
  for first in all {
    for second in all {
      for third in all {
        expect_rules(line, line.size, convention, [first, second, third])
      }
    }
  }
}

test "ignoring case, they hold at each cursor of every short line" {
  convention = each(Convention.all)
  endings = [Candidate { word: each("B", "", `"É '\`), kind: each(Kind.all) }]
  for line in short_texts(4) {
    expect_rules_throughout(line, convention, endings, ignore_case: true)
  }
}

type Keys = List<Key> where it.size <= 32

test "ignoring case, they hold for generated lines and additions" (
  convention: Convention,
  line: Keys,
  shared: Keys,
  other: Keys,
  kind: Kind,
) {
  words = [text_of(shared), text_of(shared).upper_ascii() + text_of(other)]
  endings = words.map(word => Candidate { word, kind })
  expect_rules_throughout(text_of(line), convention, endings, ignore_case: true)
  expect_rules_throughout(text_of(line), convention, endings[1..], ignore_case: true)
}

test "they hold for every three candidates that differ in case, with the option on or off" {
  ignore_case = each(false, true)
  line = each("", "a", "A", "ab", "a=", "A=b", "x=a")
  words: List<Text> = ["a", "A", "abé", "aBé", "Abè", "ABÉ", "a=b", "A=B", "a=Bc", "B"]
  for first in words {
    for second in words {
      for third in words {
        candidates = [first, second, third].map(word => Candidate { word })
        expect_rules(line, line.size, :posix, candidates, ignore_case)
      }
    }
  }
}

test "any two ASCII characters match only if they're the same letter, or the same character" {
  letters = "abcdefghijklmnopqrstuvwxyz"
  capitals = "ABCDEFGHIJKLMNOPQRSTUVWXYZ"
  for a in 0..128 {
    for b in 0..128 {
      place = letters.find(u8(a)) else capitals.find(u8(a))
      is_alike = a == b or (place is some(at) and [letters[at], capitals[at]].has(u8(b)))

      // The dot keeps an = from ending the prefix, where every candidate would match.
      words = [a, b].map(code => Candidate { word: "X{Char(u8(code))}." })
      line = wordsplit.quote("x{Char(u8(a))}.", :posix)
      matches = tab(line, line.size, :posix, words[1..], ignore_case: true).matches
      expect matches.size == Int(is_alike)
      expect (tab("x", 1, :posix, words, ignore_case: true).completion.line != "x") == is_alike
    }
  }
}
