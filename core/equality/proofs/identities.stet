// The identity law can only be needed where an identity is combined with something.
import ../../expressions { Expression, inputs_in }
import ../../laws { Laws }
import ../../symbols { spelling }
import ../rewriting { Rewrite, equal }
import ./spellings

// What's left once every identity that's combined is taken out.
pub spec fn stripped(expression: Expression) -> Expression {
  :times(left, right) = expression else return expression
  product(stripped(left), stripped(right))
}

spec fn product(a: Expression, b: Expression) -> Expression {
  if a is :identity { b } else if b is :identity { a } else { :times(a, b) }
}

pub proof fn are_not_needed(laws: Laws, a: Expression, b: Expression) {
  require stripped(a) == a, stripped(b) == b

  claim equal(laws, a, b) == equal(Laws { ..laws, identity: false }, a, b)

  rewriting.more_laws_keep_equality(Laws { ..laws, identity: false }, laws, a, b)
  prove every rewrite: Rewrite {
    if rewrite.shows(laws, a, b) { equal(Laws { ..laws, identity: false }, a, b) }
  } by {
    can_be_stripped(laws, rewrite)
  }
}

proof fn can_be_stripped(laws: Laws, rewrite: Rewrite) {
  require rewrite.is_allowed(laws)

  spec others = Laws { ..laws, identity: false }
  spec start = stripped(rewrite.start())
  spec end = stripped(rewrite.end())
  claim equal(others, start, end) and (start is :identity) == (end is :identity)

  if rewrite is :regroup(a, b, c) {
    rewriting.is_shown(others, :regroup(stripped(a), stripped(b), stripped(c)))
  }

  if rewrite is :swap(a, b) { rewriting.is_shown(others, :swap(stripped(a), stripped(b))) }
  if rewrite is :merge(a) { rewriting.is_shown(others, :merge(stripped(a))) }
  if rewrite is :backward(other) {
    can_be_stripped(laws, other)
    rewriting.symmetric(others, end, start)
  }

  if rewrite is :in_turn(first, second) {
    can_be_stripped(laws, first)
    can_be_stripped(laws, second)
    rewriting.transitive(others, start, stripped(first.end()), end)
  }

  if rewrite is :in_operands(left, right) {
    can_be_stripped(laws, left)
    can_be_stripped(laws, right)
    rewriting.equal_operands(
      others,
      stripped(left.start()),
      stripped(right.start()),
      stripped(left.end()),
      stripped(right.end()),
    )
  }
}

const monoid = Laws { associative: true, identity: true }

// With regrouping and an identity, all that matters is the list of inputs.
pub proof fn leave_only_the_inputs(a: Expression, b: Expression) {
  claim equal(monoid, a, b) == (inputs_in(a) == inputs_in(b))

  prove every rewrite: Rewrite {
    if rewrite.shows(monoid, a, b) { inputs_in(a) == inputs_in(b) }
  } by {
    keeps_inputs(rewrite)
  }

  is_its_inputs(a)
  is_its_inputs(b)
  rewriting.stand_in(monoid, stripped(a), stripped(b), a, b)
  spellings.decide_equality(monoid, stripped(a), stripped(b))
}

proof fn keeps_inputs(rewrite: Rewrite) {
  require rewrite.is_allowed(monoid)

  claim inputs_in(rewrite.start()) == inputs_in(rewrite.end())
}

proof fn is_its_inputs(expression: Expression) {
  spec rest = stripped(expression)
  claim equal(monoid, expression, rest)
  claim (rest is :identity) == inputs_in(expression).is_empty()
  claim rest is :identity
    or spelling(rest) == inputs_in(expression).flat_map(input => spelling(:input(input)))

  if expression is :times(a, b) {
    is_its_inputs(a)
    is_its_inputs(b)
    rewriting.equal_operands(monoid, a, b, stripped(a), stripped(b))
    rewriting.is_shown(monoid, :drop_left_identity(stripped(b)))
    rewriting.is_shown(monoid, :drop_right_identity(stripped(a)))
    rewriting.transitive(monoid, expression, :times(stripped(a), stripped(b)), rest)
  }
}
