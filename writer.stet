// Writes words so that a reader gets them back.

part specs/writer, proofs/writer

import ./conventions { Convention, Mark }
import ./meaning { Reading, reading }
import ./utf8_lemmas { cut_before_ascii, join_around_ascii }

// Writes a word as it is if that's safe, and otherwise in the convention's usual quotes.
pub fn quote(word: Str, convention: Convention) -> Text {
  claim spells(result, word, convention)

  if can_be_bare(word, convention) {
    proof bare_word_spells_itself(word, convention)
    return word
  }

  quote_with(word, convention, if convention is :posix { :single } else { :double })
}

// A POSIX line may well be pasted into a real shell, so this also quotes what a shell would expand
// or obey. A word such as a=b could be an assignment there, but an option such as --a=b couldn't.
fn can_be_bare(word: [u8], convention: Convention) -> Bool {
  first = word.first() else return false
  match convention {
    :posix => word.all(byte => is_plain_in_shell(byte, first == '-'))
    :windows => word.all(byte => byte > ' ' and byte != '"')
    :doubled => word.all(byte => byte > ' ' and byte != '"' and byte != '\'')
  }
}

fn is_plain_in_shell(byte: u8, is_option: Bool) -> Bool {
  byte is 'a'..='z' | 'A'..='Z' | '0'..='9' | '_' | '-' | '+' | '.' | ',' | '/' | ':' | '@'
    or byte >= 128
    or (byte == '=' and is_option)
}

// Writes more of a POSIX word that begins with `prefix`, for a place that's outside any quote.
pub fn escape_after(prefix: Str, text: Str) -> Text {
  claim is_bare(result, text)

  is_option = (prefix.get(0) else text.get(0)) == '-'
  var out = List<u8>()
  for at, byte in text.bytes {
    invariant is_bare(out, text.bytes[..at]) and is_utf8(out + text.bytes[at..])

    proof if byte < 128 {
      cut_before_ascii(out, text.bytes[at..])
      join_around_ascii(out, "'\n'", text.bytes[at + 1..])
      join_around_ascii(out, ['\\'], text.bytes[at..])
    }

    if byte == '\n' {
      out.extend("'\n'")  // A backslash would join the lines.
    } else {
      if not is_plain_in_shell(byte, is_option) { out.push('\\') }
      out.push(byte)
    }
  }

  out.utf8() else never
}

// Writes a word between two of `mark`, or after one if the quote is to be left open.
pub fn quote_with(word: Str, convention: Convention, mark: Mark, is_closed: Bool = true) -> Text {
  proved require conventions.has_mark(convention, mark)
  claim result.get(0) == mark.byte
  claim if is_closed {
    spells(result, word, convention)
  } else {
    spells_so_far(result, word, convention, mark)
  }

  var out: List<u8> = [mark.byte]
  match convention {
    :posix => add_posix(edit out, word, mark)
    :windows => add_windows(edit out, word, is_closed)
    :doubled => add_doubled(edit out, word, mark)
  }

  if is_closed { out.push(mark.byte) }
  out.utf8() else never
}

fn add_posix(edit out: List<u8>, word: [u8], mark: Mark) {
  proved require is_open(out, [], 0, :posix, mark)
  proved require is_utf8(out + word)
  claim is_open(out, word, 0, :posix, mark) and is_utf8(out)

  for at, byte in word {
    invariant is_open(out, word[..at], 0, :posix, mark) and is_utf8(out + word[at..])

    proof if byte < 128 {
      cut_before_ascii(out, word[at..])
      join_around_ascii(out, `'\'`, word[at..])
      join_around_ascii(out, ['\\'], word[at..])
      join_around_ascii(out, `"\!"`, word[at + 1..])
    }

    // An interactive bash obeys a ! in double quotes, and a backslash there would stay in the word.
    if mark is :double and byte == '!' {
      out.extend(`"\!"`)
      continue
    }

    // Nothing can be escaped in single quotes, so they're closed around an escaped one.
    if mark is :single and byte == '\'' { out.extend(`'\'`) }
    if mark is :double and byte is '$' | '`' | '"' | '\\' { out.push('\\') }
    out.push(byte)
  }
}

// Backslashes are doubled only where a quote follows them, and that includes the closing one.
fn add_windows(edit out: List<u8>, word: [u8], is_closed: Bool) {
  proved require is_open(out, [], 0, :windows, :double)
  proved require is_utf8(out + word)
  claim is_utf8(out)
  claim if is_closed {
    spells(out + ['"'], word, :windows)
  } else {
    spells_so_far(out, word, :windows, :double)
  }

  var backslashes: Size = 0
  for at, byte in word {
    invariant backslashes <= at and word[at - backslashes..at] == repeated_byte('\\', backslashes)
    invariant is_open(out, word[..at - backslashes], backslashes, :windows, :double)
    invariant is_utf8(out + word[at..])

    proof if byte < 128 { cut_before_ascii(out, word[at..]) }

    proof backslashes_are_held(out, backslashes + 1)
    if byte == '"' { out.grow_by(backslashes + 1, '\\') }
    out.push(byte)
    backslashes = if byte == '\\' { backslashes + 1 } else { 0 }
  }

  if not is_closed { return }

  proof backslashes_are_held(out, backslashes)
  out.grow_by(backslashes, '\\')
}

fn add_doubled(edit out: List<u8>, word: [u8], mark: Mark) {
  proved require is_open(out, [], 0, :doubled, mark)
  proved require is_utf8(out + word)
  claim is_open(out, word, 0, :doubled, mark) and is_utf8(out)

  for at, byte in word {
    invariant is_open(out, word[..at], 0, :doubled, mark) and is_utf8(out + word[at..])

    proof if byte < 128 {
      cut_before_ascii(out, word[at..])
      join_around_ascii(out, [byte], word[at..])
    }

    if byte == mark.byte { out.push(byte) }
    out.push(byte)
  }
}
