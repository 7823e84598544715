// What it means for the tables and the grammar to agree.

part of grammar

pub spec fn is_same_ending(scanned: Scan, line: [u8], convention: Convention) -> Bool {
  end = reading(line, convention)
  scanned.words == meaning.words_of(end, convention)
    and scanned.spans == positions.spans_of(line, convention)
    and has_same_quote(scanned, end, layout(line, convention))
    and scanned.ends_in_escape == (convention is :posix and end.held > 0)
}

spec fn has_same_quote(scanned: Scan, read: Reading, laid: Layout) -> Bool {
  match read.place {
    :quoted(mark) => scanned.open == mark and scanned.opened_at == laid.opened_at
    else => scanned.open is none
  }
}

// Between tokens, the grammar has already decided what the tables are still holding back.
spec fn is_in_step(scanned: Scan, line: [u8], at: Int, convention: Convention) -> Bool {
  require 0 <= at <= line.size

  read = reading(line[..at], convention)
  laid = layout(line[..at], convention)
  next = line.get(at)
  backslashes = if convention is not :windows {
    0
  } else if next == '"' {
    read.held / 2
  } else {
    read.held
  }

  scanned.words == read.words
    and scanned.spans == laid.spans
    and scanned.word == read.word + repeated_byte('\\', backslashes)
    and (scanned.start is not none) == meaning.is_in_word(read)
    and (scanned.start else at) == laid.start
    and has_same_quote(scanned, read, laid)
    and scanned.ends_in_escape == (convention is :posix and read.held > 0)
    and (if read.place is :just_closed(mark) { next != mark.byte })
    and if read.held > 0 {
      next is none
        or (convention is :windows and next != '\\' and (next != '"' or read.held % 2 == 0))
    }
}

spec fn stays_in_step(scanned: Scan, line: [u8], at: Int, convention: Convention) -> Bool {
  require 0 <= at < line.size

  token = token_at(line, at, scanned.open, convention)
  is_in_step(after_token(scanned, token.kind, at), line, at + token.size, convention)
}
