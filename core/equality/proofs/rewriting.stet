// The steps that other proofs build an equality from.
part of rewriting

pub proof fn is_shown(laws: Laws, rewrite: Rewrite) {
  require rewrite.is_allowed(laws)

  claim equal(laws, rewrite.start(), rewrite.end())
}

pub proof fn reflexive(laws: Laws, a: Expression) {
  about equal(laws, a, a)

  claim equal(laws, a, a)

  is_shown(laws, :keep(a))
}

pub proof fn symmetric(laws: Laws, a: Expression, b: Expression) {
  claim if equal(laws, a, b) { equal(laws, b, a) }

  prove every rewrite: Rewrite {
    if rewrite.shows(laws, a, b) { equal(laws, b, a) }
  } by {
    is_shown(laws, :backward(rewrite))
  }

  unfold equal(laws, a, b)
}

pub proof fn transitive(laws: Laws, a: Expression, b: Expression, c: Expression) {
  claim if equal(laws, a, b) and equal(laws, b, c) { equal(laws, a, c) }

  prove every first: Rewrite {
    every second: Rewrite {
      if first.shows(laws, a, b) and second.shows(laws, b, c) { equal(laws, a, c) }
    }
  } by {
    is_shown(laws, :in_turn(first, second))
  }

  unfold equal(laws, a, b)
  unfold equal(laws, b, c)
}

pub proof fn equal_operands(
  laws: Laws,
  a: Expression,
  b: Expression,
  c: Expression,
  d: Expression,
) {
  claim if equal(laws, a, c) and equal(laws, b, d) { equal(laws, :times(a, b), :times(c, d)) }

  prove every left: Rewrite {
    every right: Rewrite {
      if left.shows(laws, a, c) and right.shows(laws, b, d) {
        equal(laws, :times(a, b), :times(c, d))
      }
    }
  } by {
    is_shown(laws, :in_operands(left, right))
  }

  unfold equal(laws, a, c)
  unfold equal(laws, b, d)
}

proof fn keeps_value<T: Equal + Copy>(
  laws: Laws,
  rewrite: Rewrite,
  times: fn(T, T) -> T,
  identity: T,
  inputs: fn(Int) -> T,
) {
  require rewrite.is_allowed(laws), obeys(laws, times, identity)

  claim value_of(rewrite.start(), times, identity, inputs)
    == value_of(rewrite.end(), times, identity, inputs)
}

pub proof fn more_laws_keep_equality(fewer: Laws, more: Laws, a: Expression, b: Expression) {
  claim if more.includes(fewer) and equal(fewer, a, b) { equal(more, a, b) }

  prove every rewrite: Rewrite {
    if more.includes(fewer) and rewrite.shows(fewer, a, b) { equal(more, a, b) }
  } by {
    stays_allowed(fewer, more, rewrite)
  }
}

proof fn stays_allowed(fewer: Laws, more: Laws, rewrite: Rewrite) {
  require more.includes(fewer), rewrite.is_allowed(fewer)

  claim rewrite.is_allowed(more)
}

// Equal expressions can stand in for each other in a comparison.
pub proof fn stand_in(
  laws: Laws,
  a: Expression,
  b: Expression,
  for_a: Expression,
  for_b: Expression,
) {
  require equal(laws, for_a, a), equal(laws, for_b, b)

  claim equal(laws, a, b) == equal(laws, for_a, for_b)

  symmetric(laws, for_a, a)
  symmetric(laws, for_b, b)
  transitive(laws, for_a, a, b)
}

pub proof fn more_laws_keep_all_equal(found: [Expression], intended: [Expression]) {
  claim every fewer: Laws {
    every more: Laws {
      if more.includes(fewer) and all_equal(fewer, found, intended) {
        all_equal(more, found, intended)
      }
    }
  } by {
    prove every at, output in found { equal(more, output, intended[at]) } by {
      more_laws_keep_equality(fewer, more, output, intended[at])
    }
  }
}
