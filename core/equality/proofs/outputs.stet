part of outputs

spec fn stands_for(found: Circuit, intended: Circuit, reduced: Trees, pair: OutputPair) -> Bool {
  found.expressions().get(pair.output) is some(a)
    and intended.expressions().get(pair.output) is some(b)
    and reduced.describes(pair.found, a)
    and reduced.describes(pair.intended, b)
}

// The outputs that are wrong are among the pairs whose trees differ.
proof fn trees_decide(
  found: Circuit,
  intended: Circuit,
  reduced: Trees,
  outputs: [Size],
  pairs: [OutputPair],
) {
  require pairs.size == outputs.size
  require every at, pair in pairs {
    pair.output == outputs[at] and stands_for(found, intended, reduced, pair)
  }

  decreases pairs.size

  spec laws = reduced.laws
  spec left = pairs.filter(pair => pair.found != pair.intended)
  claim outputs.filter(output => not is_right(found, intended, laws, output))
    == if laws.associative {
      wrong_among(reduced.terms, laws, left)
    } else {
      left.map(pair => pair.output)
    }

  if pairs.last() is some(pair) {
    trees_decide(found, intended, reduced, outputs[..pairs.size - 1], pairs[..pairs.size - 1])
    tree_decides(found, intended, reduced, pair)
  }
}

proof fn tree_decides(found: Circuit, intended: Circuit, reduced: Trees, pair: OutputPair) {
  require stands_for(found, intended, reduced, pair)

  spec (terms, laws) = (reduced.terms, reduced.laws)
  claim is_right(found, intended, laws, pair.output)
    == (pair.found == pair.intended or (laws.associative and pair.matches(terms, word_laws(laws))))

  (a, b) = (found.expressions()[pair.output], intended.expressions()[pair.output])
  (x, y) = (terms.expression_of(pair.found), terms.expression_of(pair.intended))
  rewriting.stand_in(laws, a, b, x, y)
  trees.need_no_identity(terms, laws, pair.found, pair.intended)
  if not laws.associative { trees.are_distinct(terms, laws, pair.found, pair.intended) }
}

proof fn stay_right(found: Circuit, intended: Circuit, fewer: Laws, more: Laws, outputs: [Size]) {
  require more.includes(fewer), are_right(found, intended, fewer, outputs)

  claim are_right(found, intended, more, outputs)

  prove every output in outputs { is_right(found, intended, more, output) } by {
    rewriting.more_laws_keep_equality(
      fewer,
      more,
      found.expressions()[output],
      intended.expressions()[output],
    )
  }
}

spec fn has_no_identity(circuit: Circuit, outputs: [Size]) -> Bool {
  every output in outputs {
    circuit.expressions().get(output) is some(a) and identities.stripped(a) == a
  }
}

proof fn need_no_identity(found: Circuit, intended: Circuit, laws: Laws, outputs: [Size]) {
  require has_no_identity(found, outputs), has_no_identity(intended, outputs)

  spec others = Laws { ..laws, identity: false }
  claim if are_right(found, intended, laws, outputs) { are_right(found, intended, others, outputs) }

  prove every output in outputs {
    is_right(found, intended, laws, output) == is_right(found, intended, others, output)
  } by {
    identities.are_not_needed(laws, found.expressions()[output], intended.expressions()[output])
  }
}

proof fn reach_no_identity(circuit: Circuit, outputs: [Size], is_reached: [Bool]) {
  require circuit.terms.has_operands_of(is_reached)
  require every id, term in circuit.terms.items { not (term is :identity and is_reached[id]) }
  require every output in outputs {
    circuit.outputs.get(output) is some(root) and is_reached.get(root) == true
  }

  claim has_no_identity(circuit, outputs)

  prove every output in outputs {
    identities.stripped(circuit.expressions()[output]) == circuit.expressions()[output]
  } by {
    is_stripped(circuit.terms, is_reached, circuit.outputs[output])
  }
}

proof fn is_stripped(terms: Terms, is_reached: [Bool], root: Id) {
  require terms.has_operands_of(is_reached), is_reached.get(root) == true
  require every id, term in terms.items { not (term is :identity and is_reached[id]) }
  decreases root

  spec expression = terms.expression_of(root)
  claim identities.stripped(expression) == expression and expression is not :identity

  if terms.items[root] is :combined(left, right) {
    is_stripped(terms, is_reached, left)
    is_stripped(terms, is_reached, right)
  }
}
