// A task runner's two jobs: turning a stored command into arguments, and completing a file's name.

import wordsplit

const files: List<Text> = ["notes.txt", "my report.pdf", "my résumé.pdf"]

fn show_words(line: Str, convention: wordsplit.Convention) {
  Console.print(line)
  words = wordsplit.parse(line, convention) catch reason {
    Console.print("  incomplete: {reason}")
    return
  }

  for word in words {
    Console.print("  bytes {word.span.start}..{word.span.end}: [{word.text}]")
  }
}

fn show_completions(line: Str, cursor: Int) {
  Console.print("{line[..cursor]}<Tab>{line[cursor..]}")
  here = wordsplit.locate(line, cursor, :posix)
  for file in files {
    if file.starts_with(here.prefix) {
      Console.print("  {wordsplit.complete(line, cursor, file, :posix).line}")
    }
  }
}

fn main() {
  show_words(`git commit -m "it's done" --author=A\ B ''`, :posix)
  show_words(`copy "C:\my dir\\" \\host\share`, :windows)
  show_words(`echo 'unfinished`, :posix)
  show_completions(`cp "my r backup/`, 8)
  for convention in wordsplit.Convention.all {
    Console.print("{convention.name}: {wordsplit.join(["say", "", `it's "C:\"`], convention)}")
  }
}
