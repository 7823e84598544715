// Laws about several calls. This file is only here for its proofs, and users can't import it.

import ./editor
import ./grammar { Scan }
import ./positions
import ./reader
import ./wordsplit { Convention, Incomplete, join, locate, parse_partial, split }

pub proof fn joined_words_split_back(words: [Str], convention: Convention) {
  // A call in a claim has to succeed, so this also says that a joined line is never incomplete.
  claim split(join(words, convention), convention) == words
}

// Whether this is what the grammar finds unfinished in a line. An open quote comes first.
spec fn is_reason(incomplete: Incomplete?, scanned: Scan) -> Bool {
  match incomplete {
    some(:quote(open)) => scanned.open == open.mark and scanned.opened_at == open.at
    some(:escape(_)) => scanned.open is none and scanned.ends_in_escape
    none => scanned.open is none and not scanned.ends_in_escape
  }
}

pub proof fn any_line_is_read_by_the_grammar(line: Str, convention: Convention) {
  spec scanned = grammar.scan(line, convention)
  claim reader.texts(parse_partial(line, convention).words) == scanned.words
  claim reader.spans(parse_partial(line, convention).words) == scanned.spans
  claim is_reason(parse_partial(line, convention).incomplete, scanned)

  grammar.tables_agree(line, convention)
}

pub proof fn the_cursors_quote_is_open_in_its_word(line: Str, cursor: Int, convention: Convention) {
  require editor.is_cursor(line, cursor)

  spec here = locate(line, cursor, convention)

  claim match parse_partial(line[..cursor], convention).incomplete {
    some(:quote(open)) => here.quote == open
    else => here.quote is none
  }

  claim if here.quote is some(open) {
    here.word is some(word) and word.span.start <= open.at < cursor
  }

  positions.later_text_only_adds(line, cursor, convention)
}

// An editor matches candidates against the prefix, so the word that's there has to be a match. On
// Windows, a backslash just before the cursor may turn out to be an escape.
pub proof fn the_prefix_begins_the_word(line: Str, cursor: Int, convention: Convention) {
  require editor.is_cursor(line, cursor)
  require convention is not :windows or line.get(cursor - 1) != '\\'

  spec here = locate(line, cursor, convention)

  claim here.prefix.bytes.is_prefix_of(here.word?.text.bytes else [])

  positions.later_text_only_adds(line, cursor, convention)
}
