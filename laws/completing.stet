// What `complete` promises, beside its claims in wordsplit.stet.

part of proved

// The same words can be spelled in other ways, and a shell tells $HOME from '$HOME'. So the text
// before the cursor's word has to stay as it was typed, and between words nothing is deleted.
pub proof fn a_completion_leaves_earlier_text_alone(
  line: Str,
  cursor: Int,
  word: Str,
  convention: Convention,
) {
  require editor.is_cursor(line, cursor)

  spec replaced = complete(line, cursor, word, convention).replaced

  claim match locate(line, cursor, convention).word {
    some(old_word) => replaced.start == old_word.span.start
    none => replaced.start == replaced.end and cursor - 1 <= replaced.start <= cursor
  }
}

pub proof fn a_completion_changes_just_one_word(
  line: Str,
  cursor: Int,
  word: Str,
  convention: Convention,
) {
  require editor.is_cursor(line, cursor)

  spec was = parse_partial(line, convention)
  spec here = locate(line, cursor, convention)
  spec now = parse_partial(complete(line, cursor, word, convention).line, convention)
  spec words = reader.texts(was.words)
  spec next = here.index + Int(here.word is not none)

  claim (words[..here.index] + [word.bytes]).is_prefix_of(reader.texts(now.words))
  claim if ends_plainly(here, was, line, cursor, convention) {
    reader.texts(now.words) == words[..here.index] + [word.bytes] + words[next..]
  }

  claim if was.incomplete is none { now.incomplete is none }

  positions.later_text_only_adds(line, cursor, convention)
}

// Where the word's end is in doubt, the user loses no text after the cursor but a closing mark.
// That's the only case in which the later words aren't the ones that splitting found.
pub proof fn a_word_in_doubt_is_cut_at_the_cursor(
  line: Str,
  cursor: Int,
  word: Str,
  convention: Convention,
) {
  require editor.is_cursor(line, cursor)

  spec here = locate(line, cursor, convention)

  require not ends_plainly(here, parse_partial(line, convention), line, cursor, convention)

  claim complete(line, cursor, word, convention).replaced.end
    == editor.past_mark(line, cursor, here.quote)
}

// While a quote is unclosed, any blank may be where the user's next argument begins. So the new
// line has each one that was after the cursor, and all that followed it, after the completed word.
pub proof fn nothing_is_deleted_from_a_blank_on(
  line: Str,
  cursor: Int,
  at: Int,
  word: Str,
  convention: Convention,
) {
  require editor.is_cursor(line, cursor), has_open_quote(parse_partial(line, convention))
  require cursor <= at < line.size, is_listed_blank(line[at], convention)

  spec now = complete(line, cursor, word, convention)

  claim now.replaced.end <= at
  claim now.line.bytes[now.cursor..].ends_with(line.bytes[at..])
}

// A user who begins a quoted word before other words keeps every one of them, however they're
// quoted. No quote is left open unless they have one of their own.
pub proof fn later_words_survive_an_open_quote(
  line: Str,
  cursor: Int,
  word: Str,
  convention: Convention,
) {
  require editor.is_cursor(line, cursor)
  require cursor < line.size, is_listed_blank(line[cursor], convention)
  require has_open_quote(parse_partial(line, convention))
  require has_open_quote(parse_partial(line[..cursor], convention))

  spec index = locate(line, cursor, convention).index
  spec later = parse_partial(line[cursor..], convention)
  spec now = parse_partial(complete(line, cursor, word, convention).line, convention)

  claim reader.texts(now.words)[index..] == [word.bytes] + reader.texts(later.words)
  claim has_open_quote(now) == has_open_quote(later)

  positions.later_text_only_adds(line, cursor, convention)
  prove complete(line, cursor, word, convention).replaced.end == cursor
}

// Whether there's no doubt about where the cursor's word ends. This leaves out `keeps_rest`, so
// that a slip in that rule can't excuse damage to one of these lines.
spec fn ends_plainly(
  here: Location,
  was: Partial,
  line: Str,
  cursor: Int,
  convention: Convention,
) -> Bool {
  word = here.word else return true
  some(:quote(unclosed)) = was.incomplete else return true
  word.span.end <= unclosed.at and every at, byte in line.bytes {
    if cursor <= at < word.span.end { not is_listed_blank(byte, convention) }
  }
}

spec fn has_open_quote(partial: Partial) -> Bool { partial.incomplete is some(:quote(_)) }

// The blanks that README.md lists, written apart from the tables that the code uses.
spec fn is_listed_blank(byte: u8, convention: Convention) -> Bool {
  match convention {
    :posix => byte is ' ' | '\t' | '\n'
    :windows => byte is ' ' | '\t'
    :doubled => byte is ' ' | '\t' | '\n' | '\r'
  }
}
