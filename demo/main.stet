// A task runner's two jobs: turning a stored command into arguments, and completing a file's name.

import wordsplit { Candidate }

const files: List<Candidate> = [
  Candidate { word: "notes (old).txt" },
  Candidate { word: "my report.pdf" },
  Candidate { word: "my résumé.pdf" },
  Candidate { word: "Q&A.txt" },
  Candidate { word: "~/Documents/", kind: :continuing },
  Candidate { word: "~/Downloads/", kind: :continuing },
  Candidate { word: "~/Shared files/", kind: :continuing },
]

fn show_words(line: Str, convention: wordsplit.Convention) {
  Console.print(line)
  words = wordsplit.parse(line, convention) catch reason {
    Console.print("  incomplete: {reason}")
    return
  }

  for word in words {
    Console.print("  bytes {word.span.start}..{word.span.end}: [{word.text}]")
  }
}

fn show_tab(line: Str, cursor: Int) {
  Console.print("{line[..cursor]}<Tab>{line[cursor..]}")
  pressed = wordsplit.tab(line, cursor, :posix, files)
  now = pressed.completion
  Console.print("  {now.line[..now.cursor]}|{now.line[now.cursor..]}")
  if pressed.matches.size == 1 and now.line != line { return }

  // Tab doesn't choose among several matches, or edit everywhere, so an editor would offer a menu.
  for each in pressed.matches {
    Console.print("  or choose: {wordsplit.choose(line, cursor, :posix, each).line}")
  }
}

fn main() {
  show_words(`git commit -m "it's done" --author=A\ B ''`, :posix)
  show_words(`copy "C:\my dir\\" \\host\share`, :windows)
  show_words(`echo 'unfinished`, :posix)
  show_tab("cat no", 6)
  show_tab("cd ~/Sh", 7)
  show_tab(`cp "my backup/`, 6)
  show_tab("cat Q&", 6)
  for convention in wordsplit.Convention.all {
    Console.print("{convention.name}: {wordsplit.join(["say", "", `it's "C:\"`], convention)}")
  }
}
