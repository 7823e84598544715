// What a shell would obey, as the claims put it. The code in shell.stet is proved to agree.

part of shell

// Whether a shell would obey the byte at `at`, in what's been typed of a word. README.md has the
// rule. A `~` and a `$` that begins a variable's name are left out, since the user means those.
spec fn is_syntax_at(typed: [u8], at: Int) -> Bool {
  require 0 <= at < typed.size

  before = reading(typed[..at], :posix)
  is_escaped = before.held > 0
  is_expansion = typed[at] == '`'
    or typed[at] == '$' and typed.get(at + 1) is not some('a'..='z' | 'A'..='Z' | '_')
  match before.place {
    :quoted(:single) => false

    // Here a backslash doesn't escape a `!`.
    :quoted(:double) => typed[at] == '!' or is_expansion and not is_escaped
    else => {
      not is_escaped
        and (is_expansion
          or typed[at] is '!' | '*' | '?' | '[' | '{' | '(' | ')' | '<' | '>' | '&' | ';' | '|'
          or typed[at] == '#' and at == 0)
    }
  }
}

pub spec fn has_syntax(typed: [u8]) -> Bool {
  any at in 0..typed.size { is_syntax_at(typed, at) }
}
