part of trees

// What a product equals, for each way that `combine` may simplify it.
proof fn combines(laws: Laws, left: Expression, right: Expression) {
  claim every a: Expression {
    every b: Expression {
      if equal(laws, left, a) and equal(laws, right, b) {
        equal(laws, :times(left, right), :times(a, b))
          and (if laws.identity and left is :identity { equal(laws, right, :times(a, b)) })
          and (if laws.identity and right is :identity { equal(laws, left, :times(a, b)) })
          and (if laws.idempotent and left == right { equal(laws, left, :times(a, b)) })
          and (if laws.commutative { equal(laws, :times(right, left), :times(a, b)) })
      }
    }
  } by {
    rewriting.equal_operands(laws, left, right, a, b)
    if laws.identity {
      rewriting.is_shown(laws, :backward(:drop_left_identity(right)))
      rewriting.is_shown(laws, :backward(:drop_right_identity(left)))
    }

    if laws.idempotent { rewriting.is_shown(laws, :backward(:merge(left))) }
    if laws.commutative { rewriting.is_shown(laws, :swap(right, left)) }
    rewriting.transitive(laws, left, :times(left, right), :times(a, b))
    rewriting.transitive(laws, right, :times(left, right), :times(a, b))
  }
}

// Without associativity, two reduced terms are never equal.
pub proof fn are_distinct(terms: Terms, laws: Laws, a: Id, b: Id) {
  require are_reduced(terms, laws), not laws.associative, a < terms.items.size, b < terms.items.size

  claim equal(laws, terms.expression_of(a), terms.expression_of(b)) == (a == b)

  has_own_place(terms, laws, a)
  prove every rewrite: Rewrite {
    if rewrite.shows(laws, terms.expression_of(a), terms.expression_of(b)) { a == b }
  } by {
    keeps_place(terms, laws, rewrite)
  }
}

// The id of the term that an expression reduces to. It's negative if there's no such term.
spec fn place_of(terms: Terms, laws: Laws, expression: Expression) -> Int {
  match expression {
    :identity => place_of_identity(terms)
    :input(input) =>
      terms.items.find_where(term => term is :input(other) and other == input) else -1
    :times(a, b) =>
      place_of_product(terms, laws, place_of(terms, laws, a), place_of(terms, laws, b))
  }
}

spec fn place_of_identity(terms: Terms) -> Int {
  terms.items.find_where(term => term is :identity) else -2
}

spec fn place_of_product(terms: Terms, laws: Laws, left: Int, right: Int) -> Int {
  if laws.identity and left == place_of_identity(terms) { return right }
  if laws.identity and right == place_of_identity(terms) { return left }
  if laws.idempotent and left == right { return left }
  if laws.commutative and right < left {
    place_of_pair(terms, right, left)
  } else {
    place_of_pair(terms, left, right)
  }
}

spec fn place_of_pair(terms: Terms, left: Int, right: Int) -> Int {
  terms.items.find_where(term => term is :combined(a, b) and a == left and b == right) else -1
}

proof fn keeps_place(terms: Terms, laws: Laws, rewrite: Rewrite) {
  require rewrite.is_allowed(laws), not laws.associative

  claim place_of(terms, laws, rewrite.start()) == place_of(terms, laws, rewrite.end())
}

proof fn has_own_place(terms: Terms, laws: Laws, id: Id) {
  require are_reduced(terms, laws), id < terms.items.size
  decreases id

  claim place_of(terms, laws, terms.expression_of(id)) == id

  if terms.items[id] is :combined(left, right) {
    has_own_place(terms, laws, left)
    has_own_place(terms, laws, right)
  }
}

// Once terms are reduced, the identity law has nothing left to do.
pub proof fn need_no_identity(terms: Terms, laws: Laws, a: Id, b: Id) {
  require are_reduced(terms, laws), a < terms.items.size, b < terms.items.size

  claim equal(laws, terms.expression_of(a), terms.expression_of(b))
    == equal(Laws { ..laws, identity: false }, terms.expression_of(a), terms.expression_of(b))

  if laws.identity {
    is_stripped(terms, laws, a)
    identities.are_not_needed(laws, terms.expression_of(a), terms.expression_of(b))
  }
}

proof fn is_stripped(terms: Terms, laws: Laws, id: Id) {
  require are_reduced(terms, laws), laws.identity, id < terms.items.size
  decreases id

  claim identities.stripped(terms.expression_of(id)) == terms.expression_of(id)

  if terms.items[id] is :combined(left, right) {
    is_stripped(terms, laws, left)
    is_stripped(terms, laws, right)
  }
}

// Without associativity, all that can be repaired is a part of the goal, or an identity that drops.
pub proof fn only_parts_are_repairable(terms: Terms, laws: Laws, id: Id, goal: Id) {
  require are_reduced(terms, laws), not laws.associative
  require id < terms.items.size, goal < terms.items.size

  spec (made, intended) = (terms.expression_of(id), terms.expression_of(goal))
  spec is_kept = terms.is_part_of(id, goal) or (laws.identity and terms.items[id] is :identity)
  claim is_repairable(laws, made, intended) == is_kept

  if terms.is_part_of(id, goal) {
    is_a_written_part(terms, id, goal)
    rewriting.is_repaired_by(laws, made, intended, intended)
  } else if is_kept {
    rewriting.is_shown(laws, :drop_left_identity(intended))
    rewriting.is_repaired_by(laws, made, :times(made, intended), intended)
  }

  has_own_place(terms, laws, id)
  has_own_place(terms, laws, goal)
  prove every whole: Expression {
    if is_part_of(made, whole) and equal(laws, whole, intended) { is_kept }
  } by {
    equals_share_a_place(terms, laws, whole, intended)
    parts_have_places(terms, laws, made, whole)
  }

  unfold is_repairable(laws, made, intended)
}

proof fn is_a_written_part(terms: Terms, part: Int, whole: Int) {
  decreases whole

  claim if terms.is_part_of(part, whole) {
    is_part_of(terms.expression_of(part), terms.expression_of(whole))
  }

  if terms.items.get(whole) is some(:combined(left, right)) {
    is_a_written_part(terms, part, left)
    is_a_written_part(terms, part, right)
  }
}

proof fn equals_share_a_place(terms: Terms, laws: Laws, a: Expression, b: Expression) {
  require not laws.associative, equal(laws, a, b)

  claim place_of(terms, laws, a) == place_of(terms, laws, b)

  prove every rewrite: Rewrite {
    if rewrite.shows(laws, a, b) { place_of(terms, laws, a) == place_of(terms, laws, b) }
  } by {
    keeps_place(terms, laws, rewrite)
  }
}

proof fn parts_have_places(terms: Terms, laws: Laws, part: Expression, whole: Expression) {
  require is_part_of(part, whole), place_of(terms, laws, whole) != -1

  spec place = place_of(terms, laws, part)
  claim terms.is_part_of(place, place_of(terms, laws, whole))
    or (laws.identity and place == place_of_identity(terms))

  if part != whole and whole is :times(left, right) {
    if is_part_of(part, left) {
      parts_have_places(terms, laws, part, left)
    } else {
      parts_have_places(terms, laws, part, right)
    }
  }
}
