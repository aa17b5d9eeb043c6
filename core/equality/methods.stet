// Runs the methods that compare terms, cheapest first. Each settles only the pairs that it's sure
// of, and leaves the rest to the next. This is the whole order:
//
// 1. trees.stet applies every declared law but associativity, as outputs.stet prepares the pairs.
//    Without associativity, that settles them all. With it, each term is a word from here on, and
//    the identity law has been dealt with.
// 2. spans.stet settles two ranges of the inputs, and words that plainly differ.
// 3. If more than a few pairs are left, they're compared together, so that they share the work.
// 4. Any that are still left are compared one at a time.
//
// The other two laws say which module does steps 3 and 4, and what it tries in turn:
//
// - With neither, words.stet does both alike. Fingerprints tell words apart, stand-ins match those
//   that were built from the same parts, and recompression settles the rest.
// - With commutativity, whether or not there's idempotence, it's bags.stet. Step 3 builds tries,
//   and gives up if they grow too large. Step 4 counts the symbols.
// - With idempotence but not commutativity, it's bands.stet. Step 3 builds tries to see which
//   symbols the terms have, and may give up too. Then once.stet, which calls words.stet, settles
//   the pairs that differ in their symbols, spell one word or take each input once. Step 4 tries
//   the order of first appearances, then spans in that order, then once.stet, and last the normal
//   forms of Green and Rees.
//
// There are two hashes, and either can only show that terms differ. `Span.checksum` is a sum, which
// ignores order, so step 2 can use it under commutativity too. That leaves it blind to a wrong
// order, which a `Fingerprint` sees. But that one takes a pass of its own, and only holds for plain
// words, so it waits for words.stet.
part proofs/methods

import ../laws { Laws }
import ../terms { Id, Terms }
import ./bags
import ./bands
import ./pairing { Pair, are_verdicts }
import ./proofs/spellings { word_laws }
import ./rewriting { equal }
import ./spans
import ./words

// Up to this many pairs are quicker to compare one at a time.
const few_pairs = 4

// An output that's still in doubt, and its two terms.
pub data OutputPair { output: Size, found: Id, intended: Id }

pub spec fn OutputPair.matches(self, terms: Terms, laws: Laws) -> Bool {
  equal(laws, terms.expression_of(@found), terms.expression_of(@intended))
}

pub spec fn wrong_among(terms: Terms, laws: Laws, pairs: [OutputPair]) -> [Size] {
  pairs.filter(pair => not pair.matches(terms, word_laws(laws))).map(pair => pair.output)
}

// Returns the outputs whose words differ, by steps 2 to 4. It may stop once it has found `enough`.
pub fn unequal(terms: Terms, take given: List<OutputPair>, laws: Laws, enough: Size) -> List<Size> {
  spec wrong = wrong_among(terms, laws, old given)

  claim every output in result { wrong.has(output) }
  claim result.size >= enough or is_permutation(result, wrong)

  var pairs = given, different = List<Size>()
  by_spans = spans.compare(terms, ids_of(pairs), laws)
  pairs = settle(pairs, by_spans, edit different, proof_only(terms), proof_only(laws))
  if different.size >= enough or pairs.is_empty() { return different }

  if pairs.size > few_pairs and compare_together(terms, ids_of(pairs), laws) is some(verdicts) {
    pairs = settle(pairs, verdicts, edit different, proof_only(terms), proof_only(laws))
  }

  for at, pair in pairs {
    invariant is_permutation(different + wrong_among(terms, laws, pairs[at..]), wrong)

    if different.size >= enough { break }
    proof one_fewer(terms, laws, pairs, at)
    if not are_equal(terms, pair, laws) { different.push(pair.output) }
  }

  different
}

// Shares the work among the pairs, so that a scan isn't quadratic. It returns none if it can't.
fn compare_together(terms: Terms, pairs: [Pair], laws: Laws) -> List<Bool?>? {
  claim if result is some(verdicts) { are_verdicts(word_laws(laws), terms, pairs, verdicts) }

  if laws.commutative { return bags.compare(terms, pairs, laws.idempotent) }
  if laws.idempotent { return bands.compare(terms, pairs) }
  words.compare(terms, pairs).map(are_alike => some(are_alike))
}

// Always has an answer, however long that takes.
fn are_equal(terms: Terms, pair: OutputPair, laws: Laws) -> Bool {
  claim result == pair.matches(terms, word_laws(laws))

  // Any number of pairs may get this far, so one mustn't take a pass over all of the terms.
  (own_terms, roots) = terms.extract([pair.found, pair.intended])
  (a, b) = (roots[0], roots[1])
  if laws.commutative { return bags.are_equal(own_terms, a, b, laws.idempotent) }
  if laws.idempotent { return bands.are_equal(own_terms, a, b) }
  words.are_equal(own_terms, a, b)
}

fn ids_of(pairs: [OutputPair]) -> List<Pair> { pairs.map(pair => (pair.found, pair.intended)) }

// Adds the outputs that were found to differ, and returns the pairs that are still in doubt.
fn settle(
  pairs: [OutputPair],
  verdicts: [Bool?],
  edit different: List<Size>,
  terms: ProofOnly<Terms>,
  laws: ProofOnly<Laws>,
) -> List<OutputPair> {
  proved require verdicts.size == pairs.size and every at, pair in pairs {
    if verdicts[at] is some(verdict) { verdict == pair.matches(terms, word_laws(laws)) }
  }

  claim is_permutation(
    different + wrong_among(terms, laws, result),
    old different + wrong_among(terms, laws, pairs),
  )

  var undecided = List<OutputPair>()
  for at, pair in pairs {
    invariant is_permutation(
      different + wrong_among(terms, laws, undecided),
      old different + wrong_among(terms, laws, pairs[..at]),
    )

    prove pairs[..at + 1] == pairs[..at] + [pair]
    proof one_more(terms, laws, pairs[..at], pair)
    proof one_more(terms, laws, undecided, pair)
    match verdicts[at] {
      some(true) => {}
      some(false) => different.push(pair.output)
      none => undecided.push(pair)
    }
  }

  undecided
}
