// The identity law can only be needed where an identity is combined with something.
import ../../expressions { Expression }
import ../../laws { Laws }
import ../rewriting { Rewrite, equal }

// What's left once every identity that's combined is taken out.
pub spec fn stripped(expression: Expression) -> Expression {
  :times(left, right) = expression else return expression
  product(stripped(left), stripped(right))
}

spec fn product(a: Expression, b: Expression) -> Expression {
  if a is :identity { b } else if b is :identity { a } else { :times(a, b) }
}

pub proof fn are_not_needed(laws: Laws, a: Expression, b: Expression) {
  require stripped(a) == a, stripped(b) == b

  claim equal(laws, a, b) == equal(Laws { ..laws, identity: false }, a, b)

  rewriting.more_laws_keep_equality(Laws { ..laws, identity: false }, laws, a, b)
  prove every rewrite: Rewrite {
    if rewrite.shows(laws, a, b) { equal(Laws { ..laws, identity: false }, a, b) }
  } by {
    can_be_stripped(laws, rewrite)
  }

  unfold equal(laws, a, b)
}

proof fn can_be_stripped(laws: Laws, rewrite: Rewrite) {
  require rewrite.is_allowed(laws)

  spec others = Laws { ..laws, identity: false }
  spec start = stripped(rewrite.start())
  spec end = stripped(rewrite.end())
  claim equal(others, start, end) and (start is :identity) == (end is :identity)

  if rewrite is :regroup(a, b, c) {
    rewriting.is_shown(others, :regroup(stripped(a), stripped(b), stripped(c)))
  }

  if rewrite is :swap(a, b) { rewriting.is_shown(others, :swap(stripped(a), stripped(b))) }
  if rewrite is :merge(a) { rewriting.is_shown(others, :merge(stripped(a))) }
  if rewrite is :backward(other) {
    can_be_stripped(laws, other)
    rewriting.symmetric(others, end, start)
  }

  if rewrite is :in_turn(first, second) {
    can_be_stripped(laws, first)
    can_be_stripped(laws, second)
    rewriting.transitive(others, start, stripped(first.end()), end)
  }

  if rewrite is :in_operands(left, right) {
    can_be_stripped(laws, left)
    can_be_stripped(laws, right)
    rewriting.equal_operands(
      others,
      stripped(left.start()),
      stripped(right.start()),
      stripped(left.end()),
      stripped(right.end()),
    )
  }
}
