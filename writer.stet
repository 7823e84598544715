// Writes words so that a reader gets them back.

import ./conventions { Convention, Mark }

// Writes a word as it is if that's safe, and otherwise in the convention's usual quotes.
pub fn quote(word: Str, convention: Convention) -> Text {
  if can_be_bare(word, convention) { return word }
  quote_with(word, convention, if convention is :posix { :single } else { :double })
}

// A POSIX line may well be pasted into a real shell, so this also quotes what a shell would expand
// or obey. A word such as a=b could be an assignment there, but an option such as --a=b couldn't.
fn can_be_bare(word: [u8], convention: Convention) -> Bool {
  first = word.first() else return false
  match convention {
    :posix => word.all(byte => is_plain_in_shell(byte) or (byte == '=' and first == '-'))
    :windows => word.all(byte => byte > ' ' and byte != '"')
    :doubled => word.all(byte => byte > ' ' and byte != '"' and byte != '\'')
  }
}

fn is_plain_in_shell(byte: u8) -> Bool {
  byte is 'a'..='z' | 'A'..='Z' | '0'..='9' | '_' | '-' | '+' | '.' | ',' | '/' | ':' | '@'
    or byte >= 128
}

// Writes a word between two of `mark`.
pub fn quote_with(word: Str, convention: Convention, mark: Mark) -> Text {
  require convention is not :windows or mark is :double

  var out: List<u8> = [mark.byte]
  match convention {
    :posix => add_posix(edit out, word, mark)
    :windows => add_windows(edit out, word)
    :doubled => add_doubled(edit out, word, mark)
  }

  out.push(mark.byte)
  out.utf8() else panic("adding ASCII beside ASCII leaves UTF-8 valid")
}

fn add_posix(edit out: List<u8>, word: [u8], mark: Mark) {
  for byte in word {
    // Nothing can be escaped in single quotes, so they're closed around an escaped one.
    if mark is :single and byte == '\'' { out.extend(`'\'`) }
    if mark is :double and byte is '$' | '`' | '"' | '\\' { out.push('\\') }
    out.push(byte)
  }
}

// Backslashes are doubled only where a quote follows them, and that includes the closing one.
fn add_windows(edit out: List<u8>, word: [u8]) {
  var backslashes: Size = 0
  for byte in word {
    if byte == '"' { out.grow_by(backslashes + 1, '\\') }
    out.push(byte)
    backslashes = if byte == '\\' { backslashes + 1 } else { 0 }
  }

  out.grow_by(backslashes, '\\')
}

fn add_doubled(edit out: List<u8>, word: [u8], mark: Mark) {
  for byte in word {
    if byte == mark.byte { out.push(byte) }
    out.push(byte)
  }
}
