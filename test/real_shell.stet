// Checks that a real shell reads the words that the package writes under the POSIX convention.

import exec { any_argument }
import wordsplit { Candidate }

// Every ASCII character but NUL, alone and around the characters that quoting treats specially.
fn awkward_words() -> List<Text> {
  var words: List<Text> = ["", "é 日本", "$(echo a)", "\{a,b}", "~root", "--a=~", "a\\\nb"]
  for code in 1..128 {
    char = Char(u8(code))
    words.extend(["{char}", "a{char}b", "\\{char}", "{char}\\", "'{char}\""])
  }

  words
}

fn shell_reads(line: Str, words: [Text]) -> Bool {
  script = `printf '%s\0' ` + line
  printed = exec.output("sh -c {any_argument(script)}", timeout: 30s)
  printed == words.map(word => "{word}\u{0}").join("")
}

// Each word is typed as `opening` and a Tab, which puts a space after it.
fn tabbed(opening: Str, words: [Text]) -> Text {
  words
    .map(word => wordsplit.tab(opening, opening.size, :posix, [Candidate { word }]).completion.line)
    .join("")
}

fn main() -> u8 {
  words = awkward_words()
  joined = wordsplit.join(words.map(word => word[..]), :posix)
  completed = words.map(word => wordsplit.complete(`"`, 1, word, :posix).line).join(" ")
  for line in [joined, completed, tabbed("", words), tabbed("'", words), tabbed(`"`, words)] {
    if not shell_reads(line, words) {
      Log.line("the shell read other words from {line}")
      return 1
    }
  }

  0
}
