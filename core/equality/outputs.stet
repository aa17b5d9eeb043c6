// Decides which outputs of two circuits are equal under any set of laws, and which sets are enough.
part proofs/outputs

import ../context { Circuit }
import ../laws { Laws }
import ../terms { Id, Terms }
import ./algebra
import ./bags
import ./bands
import ./pairing { Pair, are_verdicts }
import ./proofs/identities
import ./proofs/spellings { word_laws }
import ./rewriting { equal }
import ./spans
import ./trees { Trees }
import ./words

// Up to this many pairs are quicker to compare one at a time.
const few_pairs = 4

// An output that's still in doubt, and its two terms.
data OutputPair { output: Size, found: Id, intended: Id }

// Whether the laws make an output equal to the intended one.
pub spec fn is_right(found: Circuit, intended: Circuit, laws: Laws, output: Int) -> Bool {
  found.expressions().get(output) is some(a)
    and intended.expressions().get(output) is some(b)
    and equal(laws, a, b)
}

pub spec fn are_right(found: Circuit, intended: Circuit, laws: Laws, outputs: [Size]) -> Bool {
  every output in outputs { is_right(found, intended, laws, output) }
}

// Returns those of `outputs` that differ under the laws, in rising order.
pub fn unequal(found: Circuit, intended: Circuit, outputs: [Size], laws: Laws) -> List<Size> {
  claim is_permutation(
    result,
    outputs.filter(output => not is_right(found, intended, laws, output)),
  )
  claim result.is_sorted()

  search(found, intended, outputs, laws, enough: Size.largest()).sorted()
}

// Returns every set of laws under which all of `outputs` are equal.
pub fn sufficient_laws(found: Circuit, intended: Circuit, outputs: [Size]) -> List<Laws> {
  claim every candidate: Laws {
    result.has(candidate) == are_right(found, intended, candidate, outputs)
  }

  has_identity = reaches_identity(found, outputs) or reaches_identity(intended, outputs)
  var sufficient = List<Laws>(), suspects = List<Size>()
  candidates = laws.all_sets()
  for at, candidate in candidates {
    invariant every suspect in suspects { outputs.has(suspect) }
    invariant every enough in sufficient { are_right(found, intended, enough, outputs) }
    invariant every tried in candidates[..at] {
      sufficient.has(tried) or not are_right(found, intended, tried, outputs)
    }

    // Adding a law never makes equal terms unequal.
    prove every fewer in sufficient {
      if candidate.includes(fewer) { are_right(found, intended, candidate, outputs) }
    } by {
      stay_right(found, intended, fewer, candidate, outputs)
    }

    if not sufficient.any(fewer => candidate.includes(fewer)) {
      // The same set without the identity law came earlier, and wasn't enough.
      if candidate.identity and not has_identity {
        proof need_no_identity(found, intended, candidate, outputs)
        continue
      }

      // An output that ruled out one set often rules out the next, at a fraction of the cost.
      if search(found, intended, suspects, candidate, enough: 1).first() is not none { continue }
      if search(found, intended, outputs, candidate, enough: 1).first() is some(output) {
        if outputs.size > 1 { suspects = [output] }
        continue
      }
    }

    sufficient.push(candidate)
  }

  sufficient
}

fn reaches_identity(circuit: Circuit, outputs: [Size]) -> Bool {
  claim result or has_no_identity(circuit, outputs)

  is_reached = circuit.terms.reached_from(outputs.map(at => circuit.outputs[at]))
  for id, term in circuit.terms.items {
    if term is :identity and is_reached[id] { return true }
  }

  prove has_no_identity(circuit, outputs) by { reach_no_identity(circuit, outputs, is_reached) }
  false
}

// Finds outputs that differ, by cheaper methods first. It may stop once it has found `enough`.
fn search(
  found: Circuit,
  intended: Circuit,
  outputs: [Size],
  laws: Laws,
  enough: Size,
) -> List<Size> {
  spec wrong = outputs.filter(output => not is_right(found, intended, laws, output))

  claim every output in result {
    outputs.has(output) and not is_right(found, intended, laws, output)
  }

  claim result.size >= enough or is_permutation(result, wrong)

  var trees = Trees(laws)
  found_ids = algebra.evaluate(edit trees, found.terms, outputs.map(at => found.outputs[at]))
  intended_ids =
    algebra.evaluate(edit trees, intended.terms, outputs.map(at => intended.outputs[at]))
  var pairs = List.filled_by(outputs.size, at => OutputPair {
    output: outputs[at],
    found: found_ids[at],
    intended: intended_ids[at],
  })

  proof trees_decide(found, intended, trees, outputs, pairs)
  pairs.retain(pair => pair.found != pair.intended)
  if not laws.associative { return pairs.map(pair => pair.output) }

  terms = trees.terms
  prove wrong_among(terms, laws, pairs) == wrong
  var different = List<Size>()
  pairs = settle(
    pairs,
    spans.compare(terms, ids_of(pairs), laws),
    edit different,
    proof_only(terms),
    proof_only(laws),
  )
  if different.size >= enough or pairs.is_empty() { return different }

  if pairs.size > few_pairs and compare_together(terms, ids_of(pairs), laws) is some(verdicts) {
    pairs = settle(pairs, verdicts, edit different, proof_only(terms), proof_only(laws))
  }

  for at, pair in pairs {
    invariant is_permutation(different + wrong_among(terms, laws, pairs[at..]), wrong)

    if different.size >= enough { break }
    proof one_fewer(terms, laws, pairs, at)
    if not are_equal(terms, pair, laws) { different.push(pair.output) }
  }

  different
}

fn are_equal(terms: Terms, pair: OutputPair, laws: Laws) -> Bool {
  claim result == pair.matches(terms, word_laws(laws))

  // Any number of pairs may get this far, so one mustn't take a pass over all of the terms.
  (own_terms, roots) = terms.extract([pair.found, pair.intended])
  (a, b) = (roots[0], roots[1])
  if laws.commutative { return bags.are_equal(own_terms, a, b, laws.idempotent) }
  if laws.idempotent { return bands.are_equal(own_terms, a, b) }
  words.are_equal(own_terms, a, b)
}

// Shares the work among the pairs, so that a scan isn't quadratic. It returns none if it can't.
fn compare_together(terms: Terms, pairs: [Pair], laws: Laws) -> List<Bool?>? {
  claim if result is some(verdicts) { are_verdicts(word_laws(laws), terms, pairs, verdicts) }

  if laws.commutative { return bags.compare(terms, pairs, laws.idempotent) }
  if laws.idempotent { return bands.compare(terms, pairs) }
  words.compare(terms, pairs).map(are_alike => some(are_alike))
}

fn ids_of(pairs: [OutputPair]) -> List<Pair> { pairs.map(pair => (pair.found, pair.intended)) }

// Adds the outputs that were found to differ, and returns the pairs that are still in doubt.
fn settle(
  pairs: [OutputPair],
  verdicts: [Bool?],
  edit different: List<Size>,
  terms: ProofOnly<Terms>,
  laws: ProofOnly<Laws>,
) -> List<OutputPair> {
  proved require verdicts.size == pairs.size and every at, pair in pairs {
    if verdicts[at] is some(verdict) { verdict == pair.matches(terms, word_laws(laws)) }
  }

  claim is_permutation(
    different + wrong_among(terms, laws, result),
    old different + wrong_among(terms, laws, pairs),
  )

  var undecided = List<OutputPair>()
  for at, pair in pairs {
    invariant is_permutation(
      different + wrong_among(terms, laws, undecided),
      old different + wrong_among(terms, laws, pairs[..at]),
    )

    prove pairs[..at + 1] == pairs[..at] + [pair]
    proof one_more(terms, laws, pairs[..at], pair)
    proof one_more(terms, laws, undecided, pair)
    match verdicts[at] {
      some(true) => {}
      some(false) => different.push(pair.output)
      none => undecided.push(pair)
    }
  }

  undecided
}
