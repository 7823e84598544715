// What splitting and joining promise, beside their claims in wordsplit.stet.

part of proved

pub proof fn joined_words_split_back(words: [Str], convention: Convention) {
  // A call in a claim has to succeed, so this also says that a joined line is never incomplete.
  claim split(join(words, convention), convention) == words
}

pub proof fn any_line_is_read_by_the_grammar(line: Str, convention: Convention) {
  spec scanned = grammar.scan(line, convention)
  claim reader.texts(parse_partial(line, convention).words) == scanned.words
  claim reader.spans(parse_partial(line, convention).words) == scanned.spans
  claim is_reason(parse_partial(line, convention).incomplete, scanned)

  grammar.tables_agree(line, convention)
}

// Whether this is what the grammar finds unfinished in a line. An open quote comes first.
spec fn is_reason(incomplete: Incomplete?, scanned: Scan) -> Bool {
  match incomplete {
    some(:quote(open)) => scanned.open == open.mark and scanned.opened_at == open.at
    some(:escape(_)) => scanned.open is none and scanned.ends_in_escape
    none => scanned.open is none and not scanned.ends_in_escape
  }
}
