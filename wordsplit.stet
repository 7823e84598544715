// Splits a line into words under several quoting conventions. Nothing is expanded.
//
// Every position is an offset in bytes of UTF-8, from 0.

pub module

import ./conventions
import ./reader

pub type Convention = conventions.Convention
pub type Mark = conventions.Mark
pub type OpenQuote = reader.OpenQuote
pub type Incomplete = reader.Incomplete

// Returns the words of a line, without their quotes and escapes.
pub fn split(line: Str, convention: Convention) -> List<Text> fails Incomplete {
  partial = reader.read(line, convention)
  if partial.incomplete is some(reason) { fail reason }
  partial.words
}
