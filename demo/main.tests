import system { FakeLog, FakeStdout }

test "the demo prints its words, completions and joined lines" {
  var stdout = FakeStdout.new()
  code = with Console = edit stdout, Log = FakeLog.new() { main() }
  expect code == 0
  expect stdout.out.utf8_lossy().lines() == [
    `git commit -m "it's done" --author=A\ B ''`,
    `  bytes 0..3: [git]`,
    `  bytes 4..10: [commit]`,
    `  bytes 11..13: [-m]`,
    `  bytes 14..25: [it's done]`,
    `  bytes 26..39: [--author=A B]`,
    `  bytes 40..42: []`,
    `copy "C:\my dir\\" \\host\share`,
    `  bytes 0..4: [copy]`,
    `  bytes 5..18: [C:\my dir\]`,
    `  bytes 19..31: [\\host\share]`,
    `echo 'unfinished`,
    `  incomplete: the single quote at byte 5 isn't closed`,
    `cat no<Tab>`,
    `  cat notes\ \(old\).txt |`,
    `cd ~/Sh<Tab>`,
    `  cd ~/Shared\ files/|`,
    `cp "my<Tab> backup/`,
    `  cp "my r| backup/`,
    `  or choose: cp "my report.pdf" backup/`,
    `  or choose: cp "my résumé.pdf" backup/`,
    `cat Q&<Tab>`,
    `  cat Q&|`,
    `  or choose: cat 'Q&A.txt'`,
    `posix: say '' 'it'\''s "C:\"'`,
    `windows: say "" "it's \"C:\\\""`,
    `doubled: say "" "it's ""C:\"""`,
  ]
}

fn shown_for_tab(line: Str, cursor: Int) -> List<Text> {
  var stdout = FakeStdout.new()
  with Console = edit stdout { show_tab(line, cursor) }
  stdout.out.utf8_lossy().lines().map(shown => "{shown}")
}

test "the menu keeps the option before an =" {
  expect shown_for_tab("sort --output=my data.txt", 15) == [
    `sort --output=m<Tab>y data.txt`,
    `  sort --output=m|y data.txt`,
    `  or choose: sort '--output=my report.pdf' data.txt`,
    `  or choose: sort '--output=my résumé.pdf' data.txt`,
  ]
}

test "the menu leaves a typed ~ for the shell to expand" {
  expect shown_for_tab("mkdir -p ~/Do", 13) == [
    `mkdir -p ~/Do<Tab>`,
    `  mkdir -p ~/Do|`,
    `  or choose: mkdir -p ~/Documents/`,
    `  or choose: mkdir -p ~/Downloads/`,
  ]
}
