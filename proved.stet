// Laws about several calls. This file is only here for its proofs, and users can't import it.

import ./wordsplit { Convention, join, split }

pub proof fn joined_words_split_back(words: [Str], convention: Convention) {
  claim if join(words, convention) returns line {
    if split(line, convention) returns again { again == words }
  }
}
