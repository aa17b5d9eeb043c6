part of sides

pub proof fn notes_in_turn(seen: [Int], u: [Int], v: [Int]) {
  decreases v.size

  claim noted(seen, u + v) == noted(noted(seen, u), v)

  if v.size > 0 { notes_in_turn(seen, u, v[..v.size - 1]) }
}

pub proof fn notes_all(seen: [Int], word: [Int]) {
  decreases word.size

  claim every symbol in seen + word { noted(seen, word).has(symbol) }
  claim every symbol in noted(seen, word) { seen.has(symbol) or word.has(symbol) }
  claim if word.all(symbol => seen.has(symbol)) { noted(seen, word) == seen }
  claim if seen.all_distinct(symbol => symbol) { noted(seen, word).all_distinct(symbol => symbol) }

  if word.size > 0 { notes_all(seen, word[..word.size - 1]) }
}

pub proof fn has_at_least(inputs: [Int], word: [Int]) {
  require inputs.all_distinct(symbol => symbol)
  require every symbol in inputs { symbol != symbols.identity and word.has(symbol) }

  claim inputs.size <= different_inputs(word)

  notes_all([], symbols.without_identity(word))
  pigeonhole(inputs, symbol => symbol, noted([], symbols.without_identity(word)))
}

pub proof fn reads_all(side: Side, expression: Expression) {
  claim every symbol in reading(side, expression) { spelling(expression).has(symbol) }
  claim every symbol in spelling(expression) { reading(side, expression).has(symbol) }
  claim reading(:front, expression) == spelling(expression)

  if expression is :times(left, right) {
    reads_all(side, left)
    reads_all(side, right)
  }
}

spec fn unread(terms: Terms, side: Side, stack: [Id]) -> [Int] {
  top = stack.last() else return []
  reading(side, terms.expression_of(top)) + unread(terms, side, stack[..stack.size - 1])
}

// A term that has been visited has no unseen symbols, except in its parts on top of the stack.
spec fn is_covered(terms: Terms, side: Side, seen: [Int], stack: [Id], id: Id) -> Bool {
  every symbol in reading(side, terms.expression_of(id)) {
    seen.has(symbol) or is_in_parts(terms, side, stack, id, symbol)
  }
}

spec fn is_in_parts(terms: Terms, side: Side, stack: [Id], id: Id, symbol: Int) -> Bool {
  top = stack.last() else return false
  top < id
    and (reading(side, terms.expression_of(top)).has(symbol)
      or is_in_parts(terms, side, stack[..stack.size - 1], id, symbol))
}
