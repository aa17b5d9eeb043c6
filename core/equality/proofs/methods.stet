part of methods

proof fn one_more(terms: Terms, laws: Laws, pairs: [OutputPair], pair: OutputPair) {
  spec earlier = wrong_among(terms, laws, pairs)
  claim wrong_among(terms, laws, pairs + [pair])
    == if pair.matches(terms, word_laws(laws)) { earlier } else { earlier + [pair.output] }
}

proof fn one_fewer(terms: Terms, laws: Laws, pairs: [OutputPair], at: Size) {
  require at < pairs.size

  spec later = wrong_among(terms, laws, pairs[at + 1..])
  claim wrong_among(terms, laws, pairs[at..])
    == if pairs[at].matches(terms, word_laws(laws)) { later } else { [pairs[at].output] + later }
}
