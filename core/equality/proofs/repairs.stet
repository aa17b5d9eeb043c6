// Which results can be repaired, for an operation that's associative.
import ../../expressions { Expression, is_part_of }
import ../../laws { Laws, band_laws }
import ../../symbols { identity, spelling, symbols_in }
import ../rewriting { Rewrite, equal, is_repairable }
import ./absorption
import ./identities
import ./spellings { alike, has_all, have_same_symbols, product, word_laws }

// Whether symbols can be added on either side of a word to make it like a goal that has no repeats.
pub spec fn fits(laws: Laws, word: [Int], goal: [Int]) -> Bool {
  has_all(goal, word)
    and if not laws.idempotent {
      if laws.commutative { word.all_distinct(symbol => symbol) } else { is_stretch(word, goal) }
    }
}

pub spec fn is_stretch(word: [Int], goal: [Int]) -> Bool {
  opaque

  any start in 0..goal.size + 1 { starts_at(word, goal, start) }
}

pub spec fn starts_at(word: [Int], goal: [Int], start: Int) -> Bool {
  0 <= start and start + word.size <= goal.size and goal[start..start + word.size] == word
}

pub proof fn is_found(word: [Int], goal: [Int], start: Int) {
  require starts_at(word, goal, start)

  claim is_stretch(word, goal) and has_all(goal, word)
}

pub proof fn are_those_that_fit(laws: Laws, made: Expression, intended: Expression) {
  spec (word, goal) = (symbols_in(laws, made), symbols_in(laws, intended))

  require laws.associative, goal.all_distinct(symbol => symbol)

  claim is_repairable(laws, made, intended) == fits(laws, word, goal)

  if fits(laws, word, goal) { can_be_repaired(laws, made, intended) }
  prove every whole: Expression {
    if is_part_of(made, whole) and equal(laws, whole, intended) { fits(laws, word, goal) }
  } by {
    equals_fit(laws, whole, intended)
    parts_fit(laws, made, whole, goal)
  }
}

// What no rewriting can change.
spec fn agree(laws: Laws, u: [Int], v: [Int]) -> Bool {
  have_same_symbols(u, v)
    and (laws.idempotent or is_permutation(u, v))
    and (laws.commutative or laws.idempotent or u == v)
}

proof fn ends_agree(laws: Laws, rewrite: Rewrite) {
  require rewrite.is_allowed(laws)

  claim agree(laws, symbols_in(laws, rewrite.start()), symbols_in(laws, rewrite.end()))

  if rewrite is :backward(other) { ends_agree(laws, other) }
  if rewrite is :in_turn(first, second) {
    ends_agree(laws, first)
    ends_agree(laws, second)
  }

  if rewrite is :in_operands(left, right) {
    ends_agree(laws, left)
    ends_agree(laws, right)
  }
}

proof fn equals_fit(laws: Laws, whole: Expression, intended: Expression) {
  spec (word, goal) = (symbols_in(laws, whole), symbols_in(laws, intended))

  require equal(laws, whole, intended), goal.all_distinct(symbol => symbol)

  claim fits(laws, word, goal)

  prove every rewrite: Rewrite {
    if rewrite.shows(laws, whole, intended) { agree(laws, word, goal) }
  } by {
    ends_agree(laws, rewrite)
  }

  unfold equal(laws, whole, intended)
  prove agree(laws, word, goal)
  permutation_distinct(word, goal, symbol => symbol)
}

proof fn parts_fit(laws: Laws, part: Expression, whole: Expression, goal: [Int]) {
  require is_part_of(part, whole), fits(laws, symbols_in(laws, whole), goal)

  claim fits(laws, symbols_in(laws, part), goal)

  if part != whole and whole is :times(left, right) {
    halves_fit(laws, symbols_in(laws, left), symbols_in(laws, right), goal)
    if is_part_of(part, left) {
      parts_fit(laws, part, left, goal)
    } else {
      parts_fit(laws, part, right, goal)
    }
  }
}

pub proof fn halves_fit(laws: Laws, u: [Int], v: [Int], goal: [Int]) {
  claim if fits(laws, u + v, goal) { fits(laws, u, goal) and fits(laws, v, goal) }

  prove every start in 0..goal.size + 1 {
    if starts_at(u + v, goal, start) { is_stretch(u, goal) and is_stretch(v, goal) }
  } by {
    halves_start(u, v, goal, start)

    // The second half starts where the first one ends.
    is_found(v, goal, start + u.size)
  }
}

pub proof fn halves_start(u: [Int], v: [Int], goal: [Int], start: Int) {
  claim starts_at(u + v, goal, start)
    == (starts_at(u, goal, start) and starts_at(v, goal, start + u.size))
}

proof fn can_be_repaired(laws: Laws, made: Expression, intended: Expression) {
  spec (word, goal) = (symbols_in(laws, made), symbols_in(laws, intended))

  require laws.associative, goal.all_distinct(symbol => symbol), fits(laws, word, goal)

  claim is_repairable(laws, made, intended)

  if laws.idempotent {
    absorption.is_absorbed(goal, word)
    stay_alike(band_laws, word_laws(laws), goal + word + goal, goal)

    // The repair is to put the whole goal on each side.
    is_completed(laws, goal, made, goal, intended)
  } else if laws.commutative {
    rest = goal.filter(symbol => not word.has(symbol))
    makes_up_the_rest(word, goal)
    spellings.order_is_free(word_laws(laws), word + rest, goal)
    is_completed(laws, [], made, rest, intended)
  } else {
    prove every start in 0..goal.size + 1 {
      if starts_at(word, goal, start) { is_repairable(laws, made, intended) }
    } by {
      is_completed(laws, goal[..start], made, goal[start + word.size..], intended)
    }
  }
}

proof fn stay_alike(fewer: Laws, more: Laws, u: [Int], v: [Int]) {
  require more.includes(fewer), alike(fewer, u, v)

  claim alike(more, u, v)

  rewriting.more_laws_keep_equality(fewer, more, product(u), product(v))
}

proof fn makes_up_the_rest(word: [Int], goal: [Int]) {
  require has_all(goal, word)
  require word.all_distinct(symbol => symbol), goal.all_distinct(symbol => symbol)

  spec rest = goal.filter(symbol => not word.has(symbol))
  claim is_permutation(word + rest, goal)

  prove every symbol in word + rest + goal {
    (word + rest).count_of(symbol) == goal.count_of(symbol)
  } by {
    appears_once(word, symbol)
  }
}

proof fn appears_once(word: [Int], symbol: Int) {
  require word.all_distinct(each => each)
  decreases word.size

  claim word.count_of(symbol) == if word.has(symbol) { 1 } else { 0 }

  if word.size > 0 { appears_once(word[..word.size - 1], symbol) }
}

// Builds the expression that has some of the goal's symbols on each side of `made`.
proof fn is_completed(
  laws: Laws,
  before: [Int],
  made: Expression,
  after: [Int],
  intended: Expression,
) {
  spec (word, goal) = (symbols_in(laws, made), symbols_in(laws, intended))

  require laws.associative, has_all(goal, before), has_all(goal, after)
  require alike(word_laws(laws), before + word + after, goal)

  claim is_repairable(laws, made, intended)

  start: Expression = if before.is_empty() { made } else { :times(product(before), made) }
  whole: Expression = if after.is_empty() { start } else { :times(start, product(after)) }
  has_no_identity(laws, intended)
  if not before.is_empty() { product_has_them(laws, before) }
  if not after.is_empty() { product_has_them(laws, after) }
  alike_symbols_are_equal(laws, whole, intended)

  // So `whole` is the expression that a repair calls for.
  rewriting.is_repaired_by(laws, made, whole, intended)
}

proof fn has_no_identity(laws: Laws, expression: Expression) {
  claim if laws.identity { not symbols_in(laws, expression).has(identity) }
}

proof fn product_has_them(laws: Laws, word: [Int]) {
  require word.size > 0, if laws.identity { not word.has(identity) }
  decreases word.size

  claim symbols_in(laws, product(word)) == word

  if word.size > 1 { product_has_them(laws, word[..word.size - 1]) }
}

proof fn alike_symbols_are_equal(laws: Laws, a: Expression, b: Expression) {
  require laws.associative, alike(word_laws(laws), symbols_in(laws, a), symbols_in(laws, b))

  claim equal(laws, a, b)

  (x, y) = (simplified(laws, a), simplified(laws, b))
  is_simplified(laws, a)
  is_simplified(laws, b)
  rewriting.stand_in(laws, x, y, a, b)
  spellings.decide_equality(word_laws(laws), x, y)
  rewriting.more_laws_keep_equality(word_laws(laws), laws, x, y)
}

spec fn simplified(laws: Laws, expression: Expression) -> Expression {
  if laws.identity { identities.stripped(expression) } else { expression }
}

proof fn is_simplified(laws: Laws, expression: Expression) {
  spec (rest, word) = (simplified(laws, expression), symbols_in(laws, expression))
  claim equal(laws, expression, rest)
  claim if laws.identity and rest is :identity { word.is_empty() } else { word == spelling(rest) }

  if expression is :times(a, b) {
    (x, y) = (simplified(laws, a), simplified(laws, b))
    is_simplified(laws, a)
    is_simplified(laws, b)
    rewriting.equal_operands(laws, a, b, x, y)
    if laws.identity {
      rewriting.is_shown(laws, :drop_left_identity(y))
      rewriting.is_shown(laws, :drop_right_identity(x))
    }

    rewriting.transitive(laws, expression, :times(x, y), rest)
  }
}
