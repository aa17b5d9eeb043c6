// Decides which outputs of two circuits are equal under any set of laws, and which sets are enough.
// methods.stet says how two terms are compared.
part proofs/outputs

import ../context { Circuit }
import ../laws { Laws }
import ../terms { Id, Terms }
import ./algebra
import ./methods { OutputPair, wrong_among }
import ./proofs/identities
import ./proofs/spellings { word_laws }
import ./rewriting { equal }
import ./trees { Trees }

// Whether the laws make an output equal to the intended one.
pub spec fn is_right(found: Circuit, intended: Circuit, laws: Laws, output: Int) -> Bool {
  found.expressions().get(output) is some(a)
    and intended.expressions().get(output) is some(b)
    and equal(laws, a, b)
}

pub spec fn are_right(found: Circuit, intended: Circuit, laws: Laws, outputs: [Size]) -> Bool {
  every output in outputs { is_right(found, intended, laws, output) }
}

// Returns those of `outputs` that differ under the laws, in rising order.
pub fn unequal(found: Circuit, intended: Circuit, outputs: [Size], laws: Laws) -> List<Size> {
  claim is_permutation(
    result,
    outputs.filter(output => not is_right(found, intended, laws, output)),
  )
  claim result.is_sorted()

  search(found, intended, outputs, laws, enough: Size.largest()).sorted()
}

// Returns every set of laws under which all of `outputs` are equal.
pub fn sufficient_laws(found: Circuit, intended: Circuit, outputs: [Size]) -> List<Laws> {
  claim every candidate: Laws {
    result.has(candidate) == are_right(found, intended, candidate, outputs)
  }

  has_identity = reaches_identity(found, outputs) or reaches_identity(intended, outputs)
  var sufficient = List<Laws>(), suspects = List<Size>()
  candidates = laws.all_sets()
  for at, candidate in candidates {
    invariant every suspect in suspects { outputs.has(suspect) }
    invariant every enough in sufficient { are_right(found, intended, enough, outputs) }
    invariant every tried in candidates[..at] {
      sufficient.has(tried) or not are_right(found, intended, tried, outputs)
    }

    // Adding a law never makes equal terms unequal.
    prove every fewer in sufficient {
      if candidate.includes(fewer) { are_right(found, intended, candidate, outputs) }
    } by {
      stay_right(found, intended, fewer, candidate, outputs)
    }

    if not sufficient.any(fewer => candidate.includes(fewer)) {
      // The same set without the identity law came earlier, and wasn't enough.
      if candidate.identity and not has_identity {
        proof need_no_identity(found, intended, candidate, outputs)
        continue
      }

      // An output that ruled out one set often rules out the next, at a fraction of the cost.
      if search(found, intended, suspects, candidate, enough: 1).first() is not none { continue }
      if search(found, intended, outputs, candidate, enough: 1).first() is some(output) {
        if outputs.size > 1 { suspects = [output] }
        continue
      }
    }

    sufficient.push(candidate)
  }

  sufficient
}

fn reaches_identity(circuit: Circuit, outputs: [Size]) -> Bool {
  claim result or has_no_identity(circuit, outputs)

  is_reached = circuit.terms.reached_from(outputs.map(at => circuit.outputs[at]))
  for id, term in circuit.terms.items {
    if term is :identity and is_reached[id] { return true }
  }

  prove has_no_identity(circuit, outputs) by { reach_no_identity(circuit, outputs, is_reached) }
  false
}

// Finds outputs that differ. It may stop once it has found `enough`.
fn search(
  found: Circuit,
  intended: Circuit,
  outputs: [Size],
  laws: Laws,
  enough: Size,
) -> List<Size> {
  spec wrong = outputs.filter(output => not is_right(found, intended, laws, output))

  claim every output in result {
    outputs.has(output) and not is_right(found, intended, laws, output)
  }

  claim result.size >= enough or is_permutation(result, wrong)

  (trees, pairs) = simplified(found, intended, outputs, laws)
  if not laws.associative { return pairs.map(pair => pair.output) }
  methods.unequal(trees.terms, pairs, laws, enough)
}

// Puts both circuits' outputs in one store, and applies every declared law but associativity. It
// returns a pair for each output whose two terms aren't the same by then.
fn simplified(
  found: Circuit,
  intended: Circuit,
  outputs: [Size],
  laws: Laws,
) -> (Trees, List<OutputPair>) {
  claim outputs.filter(output => not is_right(found, intended, laws, output))
    == if laws.associative {
      wrong_among(result.0.terms, laws, result.1)
    } else {
      result.1.map(pair => pair.output)
    }

  var trees = Trees(laws)
  found_ids = algebra.evaluate(edit trees, found.terms, outputs.map(at => found.outputs[at]))
  intended_ids =
    algebra.evaluate(edit trees, intended.terms, outputs.map(at => intended.outputs[at]))
  var pairs = List.filled_by(outputs.size, at => OutputPair {
    output: outputs[at],
    found: found_ids[at],
    intended: intended_ids[at],
  })

  proof trees_decide(found, intended, trees, outputs, pairs)
  pairs.retain(pair => pair.found != pair.intended)
  (trees, pairs)
}
