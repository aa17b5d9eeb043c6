part of bags

proof fn classes_decide(terms: Terms, roots: [Id], is_idempotent: Bool, numbers: [Size]) {
  require tries.are_classes(terms, roots, is_idempotent, numbers)

  spec laws = laws_of(is_idempotent)
  claim algebra.are_classes(laws, terms, roots, numbers)

  prove every i, a in roots {
    every j, b in roots {
      (numbers[i] == numbers[j]) == equal(laws, terms.expression_of(a), terms.expression_of(b))
    }
  } by {
    spellings.decide_equality(laws, terms.expression_of(a), terms.expression_of(b))
    spellings.order_is_free(laws, word_of(terms, a), word_of(terms, b))
  }
}

proof fn counts_input(terms: Terms, id: Id, input: Int) {
  require input >= 0
  decreases id

  claim leaves.times_in(terms, id, input) == word_of(terms, id).count_of(input + 1)

  if terms.items.get(id) is some(:combined(left, right)) {
    counts_input(terms, left, input)
    counts_input(terms, right, input)
  }
}

proof fn are_the_symbols(expression: Expression, sorted: [Symbol]) {
  require is_permutation<Int>(sorted, noted([], reading(:front, expression)))

  claim every symbol in sorted { spelling(expression).has(symbol) }
  claim every symbol in spelling(expression) { sorted.has(symbol) }
  claim sorted.all_distinct(symbol => symbol)

  sides.reads_all(:front, expression)
  sides.notes_all([], spelling(expression))
}

proof fn counts_decide(terms: Terms, a: Id, b: Id, counts: [Nat], others: [Nat]) {
  spec (u, v) = (word_of(terms, a), word_of(terms, b))

  require counts.size == others.size, u.count_of(symbols.identity) == v.count_of(symbols.identity)
  require every symbol in u + v { symbol <= counts.size }
  require every input, count in counts { count.value() == leaves.times_in(terms, a, input) }
  require every input, count in others { count.value() == leaves.times_in(terms, b, input) }

  claim (counts == others) == is_permutation(u, v)

  symbols.has_real_symbols(terms, a)
  symbols.has_real_symbols(terms, b)
  if is_permutation(u, v) {
    prove every input, count in counts { count == others[input] } by {
      compares_input(terms, a, b, input, count, others[input])
    }
  }

  if counts == others {
    prove every symbol in u + v { u.count_of(symbol) == v.count_of(symbol) } by {
      if symbol > 0 {
        compares_input(terms, a, b, symbol - 1, counts[symbol - 1], others[symbol - 1])
      }
    }
  }
}

proof fn compares_input(terms: Terms, a: Id, b: Id, input: Int, count: Nat, other: Nat) {
  require input >= 0
  require count.value() == leaves.times_in(terms, a, input),
    other.value() == leaves.times_in(terms, b, input)

  spec (u, v) = (word_of(terms, a), word_of(terms, b))
  claim (count == other) == (u.count_of(input + 1) == v.count_of(input + 1))
  claim if is_permutation(u, v) { count == other }

  counts_input(terms, a, input)
  counts_input(terms, b, input)
  count.equals_by_value(other)
  if is_permutation(u, v) { permutation_count_of(u, v, input + 1) }
}
