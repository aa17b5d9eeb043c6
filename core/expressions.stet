// Expressions as if they were written out in full. Only claims and proofs use these.

pub spec type Expression = identity | input(Int) | times(Expression, Expression)

// (a * b) * c and so on. With no operands, it's the identity.
pub spec fn grouped_from_left(operands: [Expression]) -> Expression {
  last = operands.last() else return :identity
  if operands.size == 1 {
    last
  } else {
    :times(grouped_from_left(operands[..operands.size - 1]), last)
  }
}

// a * (b * c) and so on.
pub spec fn grouped_from_right(operands: [Expression]) -> Expression {
  first = operands.first() else return :identity
  if operands.size == 1 { first } else { :times(first, grouped_from_right(operands[1..])) }
}

// An expression's inputs from left to right, with any repeats, and without identities.
pub spec fn inputs_in(expression: Expression) -> [Int] {
  match expression {
    :identity => []
    :input(input) => [input]
    :times(left, right) => inputs_in(left) + inputs_in(right)
  }
}

pub spec fn is_part_of(part: Expression, whole: Expression) -> Bool {
  part == whole
    or (whole is :times(left, right) and (is_part_of(part, left) or is_part_of(part, right)))
}
