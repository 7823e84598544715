// Runs lines of several megabytes through each call. Work that grew with the square of a line's
// size would never finish.

import wordsplit { Candidate, Convention }

const count = 1_000_000

fn survives(words: [Str], convention: Convention) -> Bool {
  line = wordsplit.join(words, convention)
  last = words.size - 1
  completed = wordsplit.complete(line, line.size, "the end", convention).line
  wordsplit.split(line, convention).map(word => word[..]) == words
    and wordsplit.locate(line, line.size, convention).index == last
    and wordsplit.split(completed, convention)[last] == "the end"
}

// The first quote is a stray one, so all the later marks pair up wrongly.
fn keeps_a_long_rest(word: Str, convention: Convention) -> Bool {
  rest = " {word}".repeat(count)
  wordsplit.complete(`"f` + rest, 2, "file", convention).line == `"file"` + rest
}

fn halves_a_long_run() -> Bool {
  run = `\`.repeat(count)
  wordsplit.locate(run + run + `"`, 2 * count, :windows).prefix == run
}

// Each word is given twice, and only matches what follows the =.
fn tabs_among_many(convention: Convention) -> Bool {
  candidates = List.filled_by(count, n => Candidate { word: "my file {n / 2}" })
  pressed = wordsplit.tab(`--to="my`, 8, convention, candidates)
  pressed.matches.size == count / 2 and pressed.completion.line == `--to="my file `
}

// Only the last of the four tries finds these, and the two spellings are separate matches.
fn tabs_among_many_in_any_case(convention: Convention) -> Bool {
  names = ["My File", "MY FILE"]
  candidates = List.filled_by(count, n => Candidate { word: "{names[n % 2]} {n / 2}" })
  pressed = wordsplit.tab(`--to="my`, 8, convention, candidates, ignore_case: true)
  pressed.matches == candidates and pressed.completion.line == `--to="my File `
}

fn tabs_long_words_in_any_case(convention: Convention) -> Bool {
  line = "aé".repeat(count)
  candidates =
    ["AéBé", "Aébé"].map(part => Candidate { word: "Aé".repeat(count) + part.repeat(count) })
  pressed = wordsplit.tab(line, line.size, convention, candidates, ignore_case: true)
  pressed.matches == candidates and pressed.completion.line == line + "AéBé".repeat(count)
}

fn tabs_in_a_long_line(opening: Str, convention: Convention) -> Bool {
  line = "a ".repeat(count) + opening + `\`.repeat(count)
  word = wordsplit.locate(line, line.size, convention).prefix + `"' \`.repeat(count)
  pressed = wordsplit.tab(line, line.size, convention, [Candidate { word }])
  wordsplit.split(pressed.completion.line, convention)[count] == word
    and wordsplit.choose(line, line.size, convention, pressed.matches[0]) == pressed.completion
}

// Only the last of the dollars isn't a variable's.
fn stops_after_a_long_word() -> Bool {
  line = "$a".repeat(count) + "$"
  pressed = wordsplit.tab(line, line.size, :posix, [Candidate { word: line + "(a)" }])
  pressed.completion.line == line
    and wordsplit.choose(line, line.size, :posix, pressed.matches[0]).line == "'{line}(a)'"
}

// Each check's name, and whether it passed.
fn results(convention: Convention) -> List<(Text, Bool)> {
  backslashes = `\`.repeat(count) + `"` + `\`.repeat(count)
  [
    ("reading back many words", survives(List.filled(count, "é 'b"), convention)),
    ("reading back long words", survives([backslashes, `'"`.repeat(count)], convention)),
    ("keeping a rest of quoted words", keeps_a_long_rest(`"a b"`, convention)),
    ("keeping a rest of quoted values", keeps_a_long_rest(`a="b c"`, convention)),
    ("Tab among many candidates", tabs_among_many(convention)),
    ("Tab among many candidates in any case", tabs_among_many_in_any_case(convention)),
    ("Tab on long words in any case", tabs_long_words_in_any_case(convention)),
    ("Tab in a long line", tabs_in_a_long_line("", convention)),
    ("Tab in a long line's quote", tabs_in_a_long_line(`"`, convention)),
    ("stopping at what a shell would obey", convention is not :posix or stops_after_a_long_word()),
    ("halving a long run of backslashes", convention is not :windows or halves_a_long_run()),
  ]
}

fn main() -> u8 {
  for convention in Convention.all {
    for (name, has_passed) in results(convention) {
      if not has_passed {
        Log.line("{name} went wrong under {convention.name}")
        return 1
      }
    }
  }

  0
}
