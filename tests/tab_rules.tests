// Tries the rules for Tab and for choosing on many lines.

import wordsplit { Candidate, Convention, Kind, locate, tab }
import ./lines { Key, cursors, short_texts, text_of }
import ./tab_checks { expect_rules, expect_tab_rules }

// Each candidate is the cursor's prefix and then one of `endings`. To try `ignore_case`, that
// prefix is in capitals.
fn candidates_at(
  line: Str,
  cursor: Int,
  convention: Convention,
  endings: [Candidate],
  ignore_case: Bool = false,
) -> List<Candidate> {
  prefix = locate(line, cursor, convention).prefix
  begun = if ignore_case { prefix.upper_ascii() } else { prefix }
  endings.map(ending => Candidate { ..ending, word: begun + ending.word })
}

fn expect_rules_throughout(
  line: Str,
  convention: Convention,
  endings: [Candidate],
  ignore_case: Bool = false,
) {
  for cursor in cursors(line) {
    candidates = candidates_at(line, cursor, convention, endings, ignore_case)
    expect_rules(line, cursor, convention, candidates, ignore_case)
  }
}

test "the rules hold at each cursor of every short line" {
  convention = each(Convention.all)
  ending = Candidate { word: each("b", "", `"é '\`), kind: each(Kind.all) }
  for line in short_texts(4) { expect_rules_throughout(line, convention, [ending]) }
}

test "they hold in every short line of what a shell obeys, quoted and escaped in each way" {
  ending = Candidate { word: each("b", ""), kind: each(Kind.all) }
  keys: List<Key> = [:letter, :space, :single, :double, :backslash, :dollar, :bang, :star, :hash]
  for line in short_texts(4, keys) { expect_rules_throughout(line, :posix, [ending]) }
}

test "they hold after each ASCII character" {
  convention = each(Convention.all)
  begun = each("", "a", "$", `\`, "'", `"`, `"$`, `"\`, "\\\n")
  for code in 0..128 {
    expect_rules_throughout("{begun}{Char(u8(code))}", convention, [Candidate { word: "b" }])
  }
}

test "they hold for every short addition, in each kind of quote" {
  convention = each(Convention.all)
  kind = each(Kind.all)
  line = each("a", "'a' b", `"a\\"`, `"a\" b`)
  for word in short_texts(4) {
    expect_rules_throughout(line, convention, [Candidate { word, kind }])
  }
}

// Endings that all begin with `shared`, and have at most one key after it.
fn endings_after(shared: [Key], tails: [(Key?, Kind)]) -> List<Candidate> {
  tails.map(((key, kind)) => Candidate { word: text_of(shared) + (key?.text else ""), kind })
}

// Each match is chosen at each cursor, so longer lines would be slow.
type Line = List<Key> where it.size <= 128

test "they hold for generated lines and additions" (
  convention: Convention,
  line: Line,
  shared: List<Key>,
  tails: List<(Key?, Kind)>,
) {
  endings = endings_after(shared, tails)
  expect_rules_throughout(text_of(line), convention, endings)
  expect_rules_throughout(text_of(line), convention, endings.first_items(1))
}

type LongLine = List<Key> where it.size <= 512

test "Tab's rules hold for long generated lines, at the end and at every eighth cursor before it" (
  convention: Convention,
  keys: LongLine,
  shared: List<Key>,
  tails: List<(Key?, Kind)>,
) {
  line = text_of(keys)
  endings = endings_after(shared, tails)
  for group in cursors(line).reversed().chunks(8) {
    cursor = group[0]
    candidates = candidates_at(line, cursor, convention, endings)
    expect_tab_rules(line, cursor, convention, candidates)
    expect_tab_rules(line, cursor, convention, candidates.first_items(1))
  }
}

test "they hold for every three candidates that are easy to confuse" {
  convention = each(Convention.all)
  line = each("", "a", "a=", "a=é", "a==", `"=`)
  words: List<Text> = ["", "a", "é", "è", "=é", "a=é", "a=è"]
  all = words.flat_map(word => Kind.all.map(kind => Candidate { word, kind }))
  for first in all {
    for second in all {
      for third in all {
        expect_rules(line, line.size, convention, [first, second, third])
      }
    }
  }
}

test "ignoring case, they hold at each cursor of every short line" {
  convention = each(Convention.all)
  endings = [Candidate { word: each("B", "", `"É '\`), kind: each(Kind.all) }]
  for line in short_texts(4) {
    expect_rules_throughout(line, convention, endings, ignore_case: true)
  }
}

type Keys = List<Key> where it.size <= 32

test "ignoring case, they hold for generated lines and additions" (
  convention: Convention,
  line: Keys,
  shared: Keys,
  other: Keys,
  kind: Kind,
) {
  words = [text_of(shared), text_of(shared).upper_ascii() + text_of(other)]
  endings = words.map(word => Candidate { word, kind })
  expect_rules_throughout(text_of(line), convention, endings, ignore_case: true)
  expect_rules_throughout(text_of(line), convention, endings[1..], ignore_case: true)
}

test "they hold for every three candidates that differ in case, with the option on or off" {
  ignore_case = each(false, true)
  line = each("", "a", "A", "ab", "a=", "A=b", "x=a")
  words: List<Text> = ["a", "A", "abé", "aBé", "Abè", "ABÉ", "a=b", "A=B", "a=Bc", "B"]
  for first in words {
    for second in words {
      for third in words {
        candidates = [first, second, third].map(word => Candidate { word })
        expect_rules(line, line.size, :posix, candidates, ignore_case)
      }
    }
  }
}

test "any two ASCII characters match only if they're the same letter, or the same character" {
  letters = "abcdefghijklmnopqrstuvwxyz"
  capitals = "ABCDEFGHIJKLMNOPQRSTUVWXYZ"
  for a in 0..128 {
    for b in 0..128 {
      place = letters.find(u8(a)) else capitals.find(u8(a))
      is_alike = a == b or (place is some(at) and [letters[at], capitals[at]].has(u8(b)))

      // The dot keeps an = from ending the prefix, where every candidate would match.
      words = [a, b].map(code => Candidate { word: "X{Char(u8(code))}." })
      line = wordsplit.quote("x{Char(u8(a))}.", :posix)
      matches = tab(line, line.size, :posix, words[1..], ignore_case: true).matches
      expect matches.size == Int(is_alike)
      expect (tab("x", 1, :posix, words, ignore_case: true).completion.line != "x") == is_alike
    }
  }
}
