// Runs lines of several megabytes through each call. Work that grew with the square of a line's
// size would never finish.

import wordsplit { Convention }

const count = 1_000_000

fn survives(words: [Str], convention: Convention) -> Bool {
  line = wordsplit.join(words, convention)
  last = words.size - 1
  completed = wordsplit.complete(line, line.size, "the end", convention).line
  wordsplit.split(line, convention).map(word => word[..]) == words
    and wordsplit.locate(line, line.size, convention).index == last
    and wordsplit.split(completed, convention)[last] == "the end"
}

fn main() -> u8 {
  backslashes = `\`.repeat(count) + `"` + `\`.repeat(count)
  quotes = `'"`.repeat(count)
  for convention in Convention.all {
    many = List.filled(count, "é 'b")
    if not (survives(many, convention) and survives([backslashes, quotes], convention)) {
      Log.line("a large line didn't read back under {convention.name}")
      return 1
    }
  }

  0
}
