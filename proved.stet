// The package's laws, with a part for each section of "What's proved" in README.md. This module is
// only here for its proofs, and users can't import it.

part laws/splitting, laws/cursor, laws/completing, laws/tab, laws/choosing, proofs/laws

import ./editor
import ./edits
import ./grammar { Scan }
import ./matching
import ./meaning
import ./positions
import ./reader
import ./shell
import ./tab_key
import ./wordsplit {
  Candidate, Convention, Incomplete, Location, Partial, choose, complete, join, locate,
  parse_partial, split, tab,
}
