// What a shell would obey, as the claims put it. The code in shell.stet is proved to agree.

part of shell

// Whether a shell would obey the byte at `at`, in what's been typed of a word. README.md has the
// rule. A `~` and a `$` that begins a variable's name are left out, since the user means those.
spec fn is_obeyed_at(begun: [u8], at: Int) -> Bool {
  require 0 <= at < begun.size

  before = reading(begun[..at], :posix)
  is_escaped = before.held > 0
  is_expansion = begun[at] == '`'
    or begun[at] == '$' and begun.get(at + 1) is not some('a'..='z' | 'A'..='Z' | '_')
  match before.place {
    :quoted(:single) => false

    // Here a backslash doesn't escape a `!`.
    :quoted(:double) => begun[at] == '!' or is_expansion and not is_escaped
    else => {
      not is_escaped
        and (is_expansion
          or begun[at] is '!' | '*' | '?' | '[' | '{' | '(' | ')' | '<' | '>' | '&' | ';' | '|'
          or begun[at] == '#' and at == 0)
    }
  }
}

pub spec fn has_obeyed_byte(begun: [u8]) -> Bool {
  any at in 0..begun.size { is_obeyed_at(begun, at) }
}
