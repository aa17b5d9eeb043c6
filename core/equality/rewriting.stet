// What it means for two expressions to be equal under a set of laws. This is the definition that
// the rest of this folder is proved against, and it knows nothing of how they decide it.
part proofs/rewriting

import ../expressions { Expression, is_part_of }
import ../laws { Laws }

// A way to turn one expression into another. The cases before `keep` are the laws.
pub spec type Rewrite =
  | regroup(Expression, Expression, Expression)
  | swap(Expression, Expression)
  | merge(Expression)
  | drop_left_identity(Expression)
  | drop_right_identity(Expression)
  | keep(Expression)
  | backward(Rewrite)
  | in_turn(Rewrite, Rewrite)
  | in_operands(Rewrite, Rewrite)

pub spec fn Rewrite.start(self) -> Expression {
  match self {
    :regroup(a, b, c) => :times(:times(a, b), c)
    :swap(a, b) => :times(a, b)
    :merge(a) => :times(a, a)
    :drop_left_identity(a) => :times(:identity, a)
    :drop_right_identity(a) => :times(a, :identity)
    :keep(a) => a
    :backward(other) => other.end()
    :in_turn(first, _) => first.start()
    :in_operands(left, right) => :times(left.start(), right.start())
  }
}

pub spec fn Rewrite.end(self) -> Expression {
  match self {
    :regroup(a, b, c) => :times(a, :times(b, c))
    :swap(a, b) => :times(b, a)
    :merge(a) | :drop_left_identity(a) | :drop_right_identity(a) | :keep(a) => a
    :backward(other) => other.start()
    :in_turn(_, second) => second.end()
    :in_operands(left, right) => :times(left.end(), right.end())
  }
}

pub spec fn Rewrite.is_allowed(self, laws: Laws) -> Bool {
  match self {
    :regroup(_, _, _) => laws.associative
    :swap(_, _) => laws.commutative
    :merge(_) => laws.idempotent
    :drop_left_identity(_) | :drop_right_identity(_) => laws.identity
    :keep(_) => true
    :backward(other) => other.is_allowed(laws)
    :in_turn(first, second) =>
      first.is_allowed(laws) and second.is_allowed(laws) and first.end() == second.start()
    :in_operands(left, right) => left.is_allowed(laws) and right.is_allowed(laws)
  }
}

pub spec fn Rewrite.shows(self, laws: Laws, a: Expression, b: Expression) -> Bool {
  @is_allowed(laws) and @start() == a and @end() == b
}

// Whether the laws, used any number of times and in either direction, turn a into b.
pub spec fn equal(laws: Laws, a: Expression, b: Expression) -> Bool {
  opaque

  any rewrite: Rewrite { rewrite.shows(laws, a, b) }
}

// Whether a routine has as many outputs as intended, and each is equal to the intended one.
pub spec fn all_equal(laws: Laws, found: [Expression], intended: [Expression]) -> Bool {
  found.size == intended.size and every at, output in found { equal(laws, output, intended[at]) }
}

// Whether `sets` has all of the smallest sets of laws that make the outputs equal, and no others.
pub spec fn are_required(sets: [Laws], found: [Expression], intended: [Expression]) -> Bool {
  (every laws: Laws {
    all_equal(laws, found, intended) == any needed in sets { laws.includes(needed) }
  })
    and every needed in sets {
      every fewer: Laws {
        if needed.includes(fewer) and fewer != needed { not all_equal(fewer, found, intended) }
      }
    }
}

// Whether some further steps could turn `made` into an expression that equals the intended one.
pub spec fn is_repairable(laws: Laws, made: Expression, intended: Expression) -> Bool {
  opaque

  any whole: Expression { is_part_of(made, whole) and equal(laws, whole, intended) }
}

// An expression's value, for a real operation and real inputs.
pub spec fn value_of<T: Equal + Copy>(
  expression: Expression,
  times: fn(T, T) -> T,
  identity: T,
  inputs: fn(Int) -> T,
) -> T {
  match expression {
    :identity => identity
    :input(input) => inputs(input)
    :times(left, right) =>
      times(value_of(left, times, identity, inputs), value_of(right, times, identity, inputs))
  }
}

pub spec fn obeys<T: Equal + Copy>(laws: Laws, times: fn(T, T) -> T, identity: T) -> Bool {
  (if laws.associative {
    every a: T {
      every b: T {
        every c: T { times(times(a, b), c) == times(a, times(b, c)) }
      }
    }
  })
    and (if laws.commutative {
      every a: T {
        every b: T { times(a, b) == times(b, a) }
      }
    })
    and (if laws.idempotent {
      every a: T { times(a, a) == a }
    })
    and (if laws.identity {
      every a: T { times(identity, a) == a and times(a, identity) == a }
    })
}

// The harm that a pass mustn't hide: a wrong answer from an operation that obeys the laws.
pub proof fn equal_expressions_have_equal_values<T: Equal + Copy>(
  laws: Laws,
  a: Expression,
  b: Expression,
  times: fn(T, T) -> T,
  identity: T,
  inputs: fn(Int) -> T,
) {
  require equal(laws, a, b), obeys(laws, times, identity)

  claim value_of(a, times, identity, inputs) == value_of(b, times, identity, inputs)

  prove every rewrite: Rewrite {
    if rewrite.shows(laws, a, b) {
      value_of(a, times, identity, inputs) == value_of(b, times, identity, inputs)
    }
  } by {
    keeps_value(laws, rewrite, times, identity, inputs)
  }
}
