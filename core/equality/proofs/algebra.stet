part of algebra

spec fn are_values<A: Algebra>(algebra: A, terms: Terms, values: [A.Value], places: [Int]) -> Bool {
  every id, place in places {
    place == -1
      or (0 <= place < values.size and algebra.describes(values[place], terms.expression_of(id)))
  }
}

proof fn extends_in_turn<A: Algebra>(last: A, middle: A, first: A) {
  require extends(last, middle), extends(middle, first)

  claim extends(last, first)
}

proof fn adds_a_value<A: Algebra>(
  later: A,
  earlier: A,
  terms: Terms,
  values: [A.Value],
  places: [Int],
  id: Id,
  value: A.Value,
) {
  require extends(later, earlier), are_values(earlier, terms, values, places)
  require id < places.size, later.describes(value, terms.expression_of(id))

  claim are_values(later, terms, values + [value], places.with_item_at(id, values.size))
}
