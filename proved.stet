// Laws about several calls. This file is only here for its proofs, and users can't import it.

import ./wordsplit { Convention, join, split }

pub proof fn joined_words_split_back(words: [Str], convention: Convention) {
  // A call in a claim has to succeed, so this also says that a joined line is never incomplete.
  claim split(join(words, convention), convention) == words
}
