// For an associative operation, all that matters about an expression is the word that it spells.
import ../../expressions { Expression }
import ../../laws { Laws }
import ../../symbols { leaf_of, spelling }
import ../rewriting { Rewrite, equal }

// The laws that words are compared under. Trees has dealt with the identity law by then.
pub spec fn word_laws(declared: Laws) -> Laws {
  Laws { ..declared, associative: true, identity: false }
}

// Whether the laws turn one word into the other.
pub spec fn alike(laws: Laws, u: [Int], v: [Int]) -> Bool {
  opaque

  claim if result { u.is_empty() == v.is_empty() }

  if u.is_empty() or v.is_empty() { u == v } else { equal(laws, product(u), product(v)) }
}

pub spec fn product(word: [Int]) -> Expression {
  last = word.last() else return :identity
  if word.size == 1 { leaf_of(last) } else { :times(product(word[..word.size - 1]), leaf_of(last)) }
}

pub proof fn decide_equality(laws: Laws, a: Expression, b: Expression) {
  require laws.associative

  claim equal(laws, a, b) == alike(laws, spelling(a), spelling(b))

  (u, v) = (product(spelling(a)), product(spelling(b)))
  equals_its_product(laws, a)
  equals_its_product(laws, b)
  rewriting.symmetric(laws, a, u)
  rewriting.symmetric(laws, b, v)
  rewriting.transitive(laws, u, b, v)
}

proof fn equals_its_product(laws: Laws, expression: Expression) {
  require laws.associative

  claim equal(laws, expression, product(spelling(expression)))

  rewriting.reflexive(laws, expression)
  if expression is :times(a, b) {
    (u, v) = (spelling(a), spelling(b))
    equals_its_product(laws, a)
    equals_its_product(laws, b)
    rewriting.equal_operands(laws, a, b, product(u), product(v))
    products_join(laws, u, v)
    rewriting.transitive(laws, expression, :times(product(u), product(v)), product(u + v))
  }
}

proof fn products_join(laws: Laws, u: [Int], v: [Int]) {
  require laws.associative, u.size > 0, v.size > 0
  decreases v.size

  claim equal(laws, :times(product(u), product(v)), product(u + v))

  (rest, last) = (v[..v.size - 1], leaf_of(v[v.size - 1]))
  prove (u + v)[..u.size + v.size - 1] == u + rest
  prove product(u + v) == :times(product(u + rest), last)
  if v.size == 1 {
    rewriting.reflexive(laws, product(u + v))
  } else {
    products_join(laws, u, rest)
    rewriting.is_shown(laws, :backward(:regroup(product(u), product(rest), last)))
    rewriting.reflexive(laws, last)
    rewriting.equal_operands(laws, :times(product(u), product(rest)), last, product(u + rest), last)
    rewriting.transitive(
      laws,
      :times(product(u), product(v)),
      :times(:times(product(u), product(rest)), last),
      product(u + v),
    )
  }
}

pub proof fn product_spells(word: [Int]) {
  require word.size > 0
  decreases word.size

  claim spelling(product(word)) == word

  if word.size > 1 { product_spells(word[..word.size - 1]) }
}

pub proof fn reflexive(laws: Laws, u: [Int]) {
  claim alike(laws, u, u)

  rewriting.reflexive(laws, product(u))
}

pub proof fn symmetric(laws: Laws, u: [Int], v: [Int]) {
  claim alike(laws, u, v) == alike(laws, v, u)

  rewriting.symmetric(laws, product(u), product(v))
  rewriting.symmetric(laws, product(v), product(u))
}

pub proof fn transitive(laws: Laws, u: [Int], v: [Int], w: [Int]) {
  claim if alike(laws, u, v) and alike(laws, v, w) { alike(laws, u, w) }

  rewriting.transitive(laws, product(u), product(v), product(w))
}

// Alike words can stand in for each other in a comparison.
pub proof fn stand_in(laws: Laws, u: [Int], v: [Int], for_u: [Int], for_v: [Int]) {
  require alike(laws, for_u, u), alike(laws, for_v, v)

  claim alike(laws, u, v) == alike(laws, for_u, for_v)

  symmetric(laws, for_u, u)
  symmetric(laws, for_v, v)
  transitive(laws, for_u, u, v)
}

pub proof fn join(laws: Laws, u: [Int], v: [Int], other_u: [Int], other_v: [Int]) {
  require laws.associative, alike(laws, u, other_u), alike(laws, v, other_v)

  claim alike(laws, u + v, other_u + other_v)

  if u.size > 0 and v.size > 0 {
    rewriting.equal_operands(laws, product(u), product(v), product(other_u), product(other_v))
    decide_equality(
      laws,
      :times(product(u), product(v)),
      :times(product(other_u), product(other_v)),
    )
    product_spells(u)
  }
}

pub proof fn inside(laws: Laws, before: [Int], u: [Int], v: [Int], after: [Int]) {
  require laws.associative, alike(laws, u, v)

  claim alike(laws, before + u + after, before + v + after)

  reflexive(laws, after)
  join(laws, before, u, before, v)
}

pub proof fn swap_parts(laws: Laws, u: [Int], v: [Int]) {
  require laws.associative, laws.commutative

  claim alike(laws, u + v, v + u)

  if u.size > 0 and v.size > 0 {
    rewriting.is_shown(laws, :swap(product(u), product(v)))
    decide_equality(laws, :times(product(u), product(v)), :times(product(v), product(u)))
    product_spells(u)
  }
}

pub proof fn merge_parts(laws: Laws, u: [Int]) {
  require laws.associative, laws.idempotent

  claim alike(laws, u + u, u)

  reflexive(laws, u)
  if u.size > 0 {
    rewriting.is_shown(laws, :merge(product(u)))
    decide_equality(laws, :times(product(u), product(u)), product(u))
    product_spells(u)
  }
}

pub spec fn has_all(word: [Int], part: [Int]) -> Bool {
  every symbol in part { word.has(symbol) }
}

pub spec fn have_same_symbols(u: [Int], v: [Int]) -> Bool { has_all(u, v) and has_all(v, u) }

// What no rewriting can change, if there's no identity law.
pub spec fn agree(laws: Laws, u: [Int], v: [Int]) -> Bool {
  have_same_symbols(u, v)
    and (laws.idempotent or is_permutation(u, v))
    and (laws.commutative or (u.first() == v.first() and u.last() == v.last()))
    and (laws.commutative or laws.idempotent or u == v)
}

pub proof fn alike_words_agree(laws: Laws, u: [Int], v: [Int]) {
  require not laws.identity

  claim if alike(laws, u, v) { agree(laws, u, v) }

  if u.size > 0 and v.size > 0 {
    product_spells(u)
    prove every rewrite: Rewrite {
      if rewrite.shows(laws, product(u), product(v)) { agree(laws, u, v) }
    } by {
      ends_agree(laws, rewrite)
    }
  }
}

proof fn ends_agree(laws: Laws, rewrite: Rewrite) {
  require not laws.identity, rewrite.is_allowed(laws)

  claim agree(laws, spelling(rewrite.start()), spelling(rewrite.end()))

  if rewrite is :backward(other) { ends_agree(laws, other) }
  if rewrite is :in_turn(first, second) {
    ends_agree(laws, first)
    ends_agree(laws, second)
  }

  if rewrite is :in_operands(left, right) {
    ends_agree(laws, left)
    ends_agree(laws, right)
  }
}

// With the commutative law, words that agree are alike.
pub proof fn order_is_free(laws: Laws, u: [Int], v: [Int]) {
  require laws.associative, laws.commutative, not laws.identity

  claim alike(laws, u, v)
    == if laws.idempotent { have_same_symbols(u, v) } else { is_permutation(u, v) }

  alike_words_agree(laws, u, v)
  if is_permutation(u, v) { reorder(laws, u, v) }
  if laws.idempotent and have_same_symbols(u, v) {
    absorb(laws, u, v)
    swap_parts(laws, u, v)
    stand_in(laws, u, v, u + v, v + u)
  }
}

proof fn reorder(laws: Laws, u: [Int], v: [Int]) {
  require laws.associative, laws.commutative, is_permutation(u, v)
  decreases u.size

  claim alike(laws, u, v)

  if u.last() is some(last) {
    if v.find(last) is some(at) {
      (rest, before, after) = (u[..u.size - 1], v[..at], v[at + 1..])
      reorder(laws, rest, before + after)
      inside(laws, [], rest, before + after, [last])
      swap_parts(laws, after, [last])
      inside(laws, before, after + [last], [last] + after, [])
      transitive(laws, u, before + after + [last], v)
    }
  }
}

proof fn absorb(laws: Laws, word: [Int], part: [Int]) {
  require laws.associative, laws.commutative, laws.idempotent, has_all(word, part)
  decreases part.size

  claim alike(laws, word + part, word)

  if part.last() is some(last) and word.find(last) is some(at) {
    (rest, before, after) = (part[..part.size - 1], word[..at], word[at + 1..])
    absorb(laws, word, rest)
    inside(laws, [], word + rest, word, [last])
    reorder(laws, word + [last], before + ([last] + [last]) + after)
    merge_parts(laws, [last])
    inside(laws, before, [last] + [last], [last], after)
    transitive(laws, word + [last], before + ([last] + [last]) + after, word)
    transitive(laws, word + part, word + [last], word)
  }
}
