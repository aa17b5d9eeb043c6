// The steps that other proofs build an equality from.
part of rewriting

pub proof fn is_shown(laws: Laws, rewrite: Rewrite) {
  require rewrite.is_allowed(laws)

  claim equal(laws, rewrite.start(), rewrite.end())
}

pub proof fn reflexive(laws: Laws, a: Expression) {
  about equal(laws, a, a)

  claim equal(laws, a, a)

  is_shown(laws, :keep(a))
}

pub proof fn symmetric(laws: Laws, a: Expression, b: Expression) {
  claim if equal(laws, a, b) { equal(laws, b, a) }

  prove every rewrite: Rewrite {
    if rewrite.shows(laws, a, b) { equal(laws, b, a) }
  } by {
    is_shown(laws, :backward(rewrite))
  }

  unfold equal(laws, a, b)
}

pub proof fn transitive(laws: Laws, a: Expression, b: Expression, c: Expression) {
  claim if equal(laws, a, b) and equal(laws, b, c) { equal(laws, a, c) }

  prove every first: Rewrite {
    every second: Rewrite {
      if first.shows(laws, a, b) and second.shows(laws, b, c) { equal(laws, a, c) }
    }
  } by {
    is_shown(laws, :in_turn(first, second))
  }

  unfold equal(laws, a, b)
  unfold equal(laws, b, c)
}

pub proof fn equal_operands(
  laws: Laws,
  a: Expression,
  b: Expression,
  c: Expression,
  d: Expression,
) {
  claim if equal(laws, a, c) and equal(laws, b, d) { equal(laws, :times(a, b), :times(c, d)) }

  prove every left: Rewrite {
    every right: Rewrite {
      if left.shows(laws, a, c) and right.shows(laws, b, d) {
        equal(laws, :times(a, b), :times(c, d))
      }
    }
  } by {
    is_shown(laws, :in_operands(left, right))
  }

  unfold equal(laws, a, c)
  unfold equal(laws, b, d)
}

proof fn keeps_value<T: Equal + Copy>(
  laws: Laws,
  rewrite: Rewrite,
  times: fn(T, T) -> T,
  identity: T,
  inputs: fn(Int) -> T,
) {
  require rewrite.is_allowed(laws), obeys(laws, times, identity)

  claim value_of(rewrite.start(), times, identity, inputs)
    == value_of(rewrite.end(), times, identity, inputs)
}

pub proof fn more_laws_keep_equality(fewer: Laws, more: Laws, a: Expression, b: Expression) {
  claim if more.includes(fewer) and equal(fewer, a, b) { equal(more, a, b) }

  prove every rewrite: Rewrite {
    if more.includes(fewer) and rewrite.shows(fewer, a, b) { equal(more, a, b) }
  } by {
    stays_allowed(fewer, more, rewrite)
  }
}

proof fn stays_allowed(fewer: Laws, more: Laws, rewrite: Rewrite) {
  require more.includes(fewer), rewrite.is_allowed(fewer)

  claim rewrite.is_allowed(more)
}

// Equal expressions can stand in for each other in a comparison.
pub proof fn stand_in(
  laws: Laws,
  a: Expression,
  b: Expression,
  for_a: Expression,
  for_b: Expression,
) {
  require equal(laws, for_a, a), equal(laws, for_b, b)

  claim equal(laws, a, b) == equal(laws, for_a, for_b)

  symmetric(laws, for_a, a)
  symmetric(laws, for_b, b)
  transitive(laws, for_a, a, b)
}

pub proof fn more_laws_keep_all_equal(found: [Expression], intended: [Expression]) {
  claim every fewer: Laws {
    every more: Laws {
      if more.includes(fewer) and all_equal(fewer, found, intended) {
        all_equal(more, found, intended)
      }
    }
  } by {
    prove every at, output in found { equal(more, output, intended[at]) } by {
      more_laws_keep_equality(fewer, more, output, intended[at])
    }
  }
}

pub proof fn is_repaired_by(laws: Laws, made: Expression, whole: Expression, intended: Expression) {
  require is_part_of(made, whole), equal(laws, whole, intended)

  claim is_repairable(laws, made, intended)
}

// Equal expressions can stand in for each other in a repair.
pub proof fn are_repaired_alike(
  laws: Laws,
  made: Expression,
  intended: Expression,
  for_made: Expression,
  for_intended: Expression,
) {
  require equal(laws, for_made, made), equal(laws, for_intended, intended)

  claim is_repairable(laws, made, intended) == is_repairable(laws, for_made, for_intended)

  symmetric(laws, for_made, made)
  stays_repairable(laws, made, intended, for_made, for_intended)

  // The other direction is the same.
  stays_repairable(laws, for_made, for_intended, made, intended)
}

proof fn stays_repairable(
  laws: Laws,
  made: Expression,
  intended: Expression,
  for_made: Expression,
  for_intended: Expression,
) {
  require equal(laws, for_made, made), equal(laws, intended, for_intended)

  claim if is_repairable(laws, made, intended) { is_repairable(laws, for_made, for_intended) }

  prove every whole: Expression {
    if is_part_of(made, whole) and equal(laws, whole, intended) {
      is_repairable(laws, for_made, for_intended)
    }
  } by {
    other = replaced(whole, made, for_made)
    is_replaced(laws, whole, made, for_made)
    transitive(laws, other, whole, intended)

    // The same repair works, with one part swapped for the other.
    is_repaired_by(laws, for_made, other, for_intended)
  }
}

spec fn replaced(whole: Expression, part: Expression, other: Expression) -> Expression {
  if whole == part { return other }
  :times(left, right) = whole else return whole
  :times(replaced(left, part, other), replaced(right, part, other))
}

proof fn is_replaced(laws: Laws, whole: Expression, part: Expression, other: Expression) {
  require equal(laws, other, part)

  claim equal(laws, replaced(whole, part, other), whole)
  claim if is_part_of(part, whole) { is_part_of(other, replaced(whole, part, other)) }

  if whole is :times(left, right) {
    is_replaced(laws, left, part, other)
    is_replaced(laws, right, part, other)
    equal_operands(laws, replaced(left, part, other), replaced(right, part, other), left, right)
  }
}
