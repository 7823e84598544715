// Checks that real shells read the words that the package writes under the POSIX convention.

import exec
import io
import wordsplit { Candidate }

// A line, and the words that a shell has to read in it.
data Case { line: Text, words: List<Text> }

// Every ASCII character but NUL, alone and around the characters that quoting treats specially.
fn awkward_words() -> List<Text> {
  var words: List<Text> = ["", "é 日本", "$(echo a)", "\{a,b}", "~root", "--a=~", "a\\\nb"]
  for code in 1..128 {
    char = Char(u8(code))
    words.extend(["{char}", "a{char}b", "\\{char}", "{char}\\", "'{char}\""])
  }

  words
}

// Each word is typed as `opening` and a Tab, which puts a space after it.
fn tabbed(opening: Str, words: [Text]) -> Text {
  words
    .map(word => wordsplit.tab(opening, opening.size, :posix, [Candidate { word }]).completion.line)
    .join("")
}

// All of the awkward words on one line, from each call that writes them.
fn awkward_lines() -> List<Case> {
  words = awkward_words()
  joined = wordsplit.join(words.map(word => word[..]), :posix)
  completed = words.map(word => wordsplit.complete(`"`, 1, word, :posix).line).join(" ")
  [joined, completed, tabbed("", words), tabbed("'", words), tabbed(`"`, words)].map(line => Case {
    line,
    words,
  })
}

// Every two printable characters, in each kind of quote and outside one. A shell is meant to expand
// a ~ or a variable that the user began, so those are left out. So is /, or a line that went wrong
// could write outside the test's folder.
fn beginnings() -> List<Text> {
  keys = [""] + List.filled_by(94, n => "{Char(u8('!' + n))}").filter(key => key is not "~" | "/")
  pairs = keys
    .flat_map(first => keys.map(second => first + second))
    .filter(pair => not (pair.get(0) == '$' and pair.get(1) is some('a'..='z' | 'A'..='Z' | '_')))
  ["", "'", `"`].flat_map(opening => pairs.map(pair => opening + pair))
}

// Each word that Tab finishes from one of those beginnings, as it's written.
fn finished_words() -> List<Text> {
  var written = List<Text>()
  for begun in beginnings() {
    prefix = wordsplit.locate(begun, begun.size, :posix).prefix
    for ending in ["", "a", "(echo a)", "\{a,b}]"] {
      candidates = [Candidate { word: prefix + ending }]
      line = wordsplit.tab(begun, begun.size, :posix, candidates).completion.line
      if line != begun { written.push(line) }
    }
  }

  written
}

// Every two printable characters as a word, from each call that writes one, in each kind of quote.
fn whole_words() -> List<Text> {
  keys = List.filled_by(95, n => "{Char(u8(' ' + n))}")
  var written = List<Text>()
  for word in keys.flat_map(first => keys.map(second => first + second)) {
    for opening in ["", "'", `"`] {
      written.push(tabbed(opening, [word]))
      written.push(wordsplit.complete(opening, opening.size, word, :posix).line)
    }
  }

  written
}

// Returns what went wrong, if the shell doesn't read each line as its words.
fn first_fault(shell: exec.Command, cases: [Case]) -> Text? {
  script = cases.map(case => `printf '%s\0' ` + case.line + "\n").join("")
  ran = io.with_temp_folder(folder => {
    // A pattern only shows if a file matches it.
    for name in ["a", "aa"] { io.save("{folder}/{name}", "") }
    options = exec.Start {
      folder,
      group: :new_session,  // An interactive shell would take over the terminal.
      settings: [exec.EnvVar { name: "HISTFILE", value: "history" }],
      input_permit: exec.any_input(),
    }

    exec.run(shell, options, timeout: 120s, input: script.bytes)
  })

  var unread = ran.unchecked_output[..]
  for case in cases {
    printed = case.words.map(word => "{word}\u{0}").join("")
    unread = unread.strip_prefix(printed) else return "it read other words from {case.line}"
  }

  if not unread.is_empty() { return "it read too many words" }
  if ran.output_if_ok() is none { "it failed" } else { none }
}

fn main() -> u8 {
  written = finished_words() + whole_words()
  printable = written.map(line => Case { line, words: wordsplit.split(line, :posix) })
  if first_fault("sh", awkward_lines() + printable) is some(fault) {
    Log.line("sh: {fault}")
    return 1
  }

  // Only an interactive shell expands its history. It isn't given control characters.
  if first_fault("bash --norc --noediting -i", printable) is some(fault) {
    Log.line("an interactive bash: {fault}")
    return 1
  }

  0
}
