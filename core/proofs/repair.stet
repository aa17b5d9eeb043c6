part of repair

spec fn are_rising(ids: [Id]) -> Bool {
  every at, id in ids {
    every earlier in 0..at { ids[earlier] < id }
  }
}

// Whether `first` is the earliest of the steps that isn't sound, or is none if they all are.
spec fn is_first_not(first: Id?, steps: [Id], is_sound: fn(Id) -> Bool) -> Bool {
  (if first is some(id) { steps.has(id) and not is_sound(id) })
    and every step in steps { is_sound(step) or (first is some(id) and id <= step) }
}

proof fn parts_come_first(terms: Terms, whole: Id) {
  decreases whole

  claim every part in whole + 1..terms.items.size { not terms.is_part_of(part, whole) }

  if terms.items.get(whole) is some(:combined(left, right)) {
    parts_come_first(terms, left)
    parts_come_first(terms, right)
  }
}

proof fn trees_decide(simplified: Trees, id: Id, goal: Id, made: Expression, intended: Expression) {
  spec (terms, laws) = (simplified.terms, simplified.laws)

  require not laws.associative, id < terms.items.size, goal < terms.items.size
  require rewriting.equal(laws, terms.expression_of(id), made)
  require rewriting.equal(laws, terms.expression_of(goal), intended)

  claim is_repairable(laws, made, intended)
    == (terms.is_part_of(id, goal) or (laws.identity and terms.items[id] is :identity))

  trees.only_parts_are_repairable(terms, laws, id, goal)
  rewriting.are_repaired_alike(
    laws,
    made,
    intended,
    terms.expression_of(id),
    terms.expression_of(goal),
  )
}

proof fn has_its_places(order: Set<Symbol>) {
  claim listed(order).size == order.size and listed(order).all_distinct(symbol => symbol)
  claim every symbol: Symbol {
    match order.position(symbol) {
      some(place) => listed(order).get(place) == symbol
      none => not listed(order).has(symbol)
    }
  }
}

// Whether these are a word's places in the goal, or there are none because it doesn't fit.
spec fn stands_for(places: Places?, word: [Int], goal: [Int], laws: Laws) -> Bool {
  held = places else return not fits(laws, word, goal)
  fits(laws, word, goal)
    and if not laws.idempotent {
      if laws.commutative { is_set_of(held, word, goal) } else { is_run_of(held, word, goal) }
    }
}

spec fn is_set_of(held: Places, word: [Int], goal: [Int]) -> Bool {
  held.is_within(0, goal.size)
    and every place, symbol in goal { held.has(place) == word.has(symbol) }
}

spec fn is_run_of(held: Places, word: [Int], goal: [Int]) -> Bool {
  held is :run(start, end) and word.size == end - start and repairs.starts_at(word, goal, start)
}

spec fn are_kept(kept: Map<Id, Places>, terms: Terms, goal: [Int], laws: Laws) -> Bool {
  every id, held in kept { stands_for(held, word_under(terms, id, laws), goal, laws) }
}
