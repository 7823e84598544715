// What `locate` promises, beside its claims in wordsplit.stet.

part of proved

pub proof fn the_cursors_quote_is_open_in_its_word(line: Str, cursor: Int, convention: Convention) {
  require editor.is_cursor(line, cursor)

  spec here = locate(line, cursor, convention)

  claim match parse_partial(line[..cursor], convention).incomplete {
    some(:quote(open)) => here.quote == open
    else => here.quote is none
  }

  claim if here.quote is some(open) {
    here.word is some(word) and word.span.start <= open.at < cursor
  }

  positions.later_text_only_adds(line, cursor, convention)
}

// An editor matches candidates against the prefix, so the word that's there has to be a match.
pub proof fn the_prefix_begins_the_word(line: Str, cursor: Int, convention: Convention) {
  require editor.is_cursor(line, cursor)
  require not is_in_windows_escape(line, cursor, convention)

  spec here = locate(line, cursor, convention)

  claim here.prefix.bytes.is_prefix_of(here.word?.text.bytes else [])

  positions.later_text_only_adds(line, cursor, convention)
  if cursor < line.size {
    positions.one_more_byte(line, cursor, convention)
    positions.later_text_only_adds(line, cursor + 1, convention)
  }
}

// Whether the cursor is inside a run of Windows backslashes, or between one and the mark that it
// escapes. The user may not have meant those to be read together.
spec fn is_in_windows_escape(line: [u8], cursor: Int, convention: Convention) -> Bool {
  require 0 <= cursor <= line.size

  held = meaning.reading(line[..cursor], convention).held
  convention is :windows
    and held > 0
    and (line.get(cursor) == '\\' or (line.get(cursor) == '"' and held % 2 == 1))
}
