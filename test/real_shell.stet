// Checks that real shells read the words that the package writes under the POSIX convention.

import exec { any_argument }
import io
import wordsplit { Candidate }

// Every ASCII character but NUL, alone and around the characters that quoting treats specially.
fn awkward_words() -> List<Text> {
  var words: List<Text> = ["", "é 日本", "$(echo a)", "\{a,b}", "~root", "--a=~", "a\\\nb"]
  for code in 1..128 {
    char = Char(u8(code))
    words.extend(["{char}", "a{char}b", "\\{char}", "{char}\\", "'{char}\""])
  }

  words
}

fn shell_reads(line: Str, words: [Text]) -> Bool {
  script = `printf '%s\0' ` + line
  printed = exec.output("sh -c {any_argument(script)}", timeout: 30s)
  printed == words.map(word => "{word}\u{0}").join("")
}

// Each word is typed as `opening` and a Tab, which puts a space after it.
fn tabbed(opening: Str, words: [Text]) -> Text {
  words
    .map(word => wordsplit.tab(opening, opening.size, :posix, [Candidate { word }]).completion.line)
    .join("")
}

// Every two printable characters, in each kind of quote and outside one. A shell is meant to expand
// a ~ or a variable that the user began, so those are left out. So is /, or a line that went wrong
// could write outside the test's folder.
fn beginnings() -> List<Text> {
  keys = [""] + List.filled_by(94, n => "{Char(u8('!' + n))}").filter(key => key is not "~" | "/")
  pairs = keys
    .flat_map(first => keys.map(second => first + second))
    .filter(pair => not (pair.get(0) == '$' and pair.get(1) is some('a'..='z' | 'A'..='Z' | '_')))
  ["", "'", `"`].flat_map(opening => pairs.map(pair => opening + pair))
}

// Each word that Tab finishes from one of those beginnings, as it's written.
fn finished_words() -> List<Text> {
  var written = List<Text>()
  for begun in beginnings() {
    prefix = wordsplit.locate(begun, begun.size, :posix).prefix
    for ending in ["", "a", "(echo a)", "\{a,b}]"] {
      candidates = [Candidate { word: prefix + ending }]
      line = wordsplit.tab(begun, begun.size, :posix, candidates).completion.line
      if line != begun { written.push(line) }
    }
  }

  written
}

// Every two printable characters as a word, from each call that writes one, in each kind of quote.
fn whole_words() -> List<Text> {
  keys = List.filled_by(95, n => "{Char(u8(' ' + n))}")
  var written = List<Text>()
  for word in keys.flat_map(first => keys.map(second => first + second)) {
    for opening in ["", "'", `"`] {
      written.push(tabbed(opening, [word]))
      written.push(wordsplit.complete(opening, opening.size, word, :posix).line)
    }
  }

  written
}

// Returns the first written word that the shell reads in another way than the package does.
fn first_misread(shell: exec.Command, written: [Text]) -> Text? {
  script = written.map(word => `printf '%s\0' ` + word + "\n").join("")
  printed = io.with_temp_folder(folder => {
    // A pattern only shows if a file matches it.
    for name in ["a", "aa"] { io.save("{folder}/{name}", "") }
    options = exec.Start {
      folder,
      group: :new_session,  // An interactive shell would take over the terminal.
      settings: [exec.EnvVar { name: "HISTFILE", value: "history" }],
      input_permit: exec.any_input(),
    }

    exec.run(shell, options, timeout: 120s, input: script.bytes).unchecked_output.utf8_lossy()
  })

  read = printed.split('\u{0}').list()
  for at, word in written {
    if read.get(at) != wordsplit.split(word, :posix)[0] { return word }
  }

  none
}

fn main() -> u8 {
  words = awkward_words()
  joined = wordsplit.join(words.map(word => word[..]), :posix)
  completed = words.map(word => wordsplit.complete(`"`, 1, word, :posix).line).join(" ")
  for line in [joined, completed, tabbed("", words), tabbed("'", words), tabbed(`"`, words)] {
    if not shell_reads(line, words) {
      Log.line("the shell read other words from {line}")
      return 1
    }
  }

  written = finished_words() + whole_words()
  if first_misread("sh", written) is some(word) {
    Log.line("sh read another word from {word}")
    return 1
  }

  // Only an interactive shell expands its history.
  if first_misread("bash --norc --noediting -i", written) is some(word) {
    Log.line("an interactive bash read another word from {word}")
    return 1
  }

  0
}
