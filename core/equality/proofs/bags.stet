part of bags

// Whether a bag is within the range of 2^level symbols whose leading bits are `block`.
spec fn fits(bag: Bag, level: Int, block: Int) -> Bool {
  0 <= bag.level <= level < 63 and bag.start >> level == block
}

spec fn is_aligned(bag: Bag) -> Bool {
  bag.level <= 57 and (bag.start >> bag.level) << bag.level == bag.start
}

spec fn is_inside(part: Bag, whole: Bag) -> Bool {
  every level: Int {
    every block: Int {
      if fits(whole, level, block) { fits(part, level, block) }
    }
  }
}

spec fn has_halves(whole: Bag, low: Bag, high: Bag) -> Bool {
  1 <= whole.level <= 57
    and fits(low, whole.level - 1, 2 * (whole.start >> whole.level))
    and fits(high, whole.level - 1, 2 * (whole.start >> whole.level) + 1)
}

spec fn is_below(low: Bag, high: Bag) -> Bool {
  level = max(low.level, high.level)
  level <= 57 and low.start < high.start and low.start >> level != high.start >> level
}

spec fn are_apart(bags: [Bag], low: Int, high: Int) -> Bool {
  bags.get(low) is some(first) and bags.get(high) is some(second) and is_below(first, second)
}

spec fn is_trie(earlier: [Bag], is_idempotent: Bool, bag: Bag) -> Bool {
  is_aligned(bag) and match bag.contents {
    :count(count) =>
      bag.level == 0 and count.value() >= 1 and (count.value() == 1 or not is_idempotent)
    :halves(low, high) =>
      low < earlier.size and high < earlier.size and has_halves(bag, earlier[low], earlier[high])
  }
}

spec fn are_tries(bags: [Bag], is_idempotent: Bool) -> Bool {
  every id, bag in bags { is_trie(bags[..id], is_idempotent, bag) }
}

spec fn merged(is_idempotent: Bool, a: Int, b: Int) -> Int {
  if is_idempotent { max(a, b) } else { a + b }
}

// How many times a bag has a symbol.
spec fn times(bags: [Bag], is_idempotent: Bool, id: Int, symbol: Int) -> Int {
  decreases id
  claim result >= 0

  bag = bags.get(id) else return 0
  match bag.contents {
    :count(count) => if symbol == bag.start { count.value() } else { 0 }
    :halves(low, high) if low < id and high < id => merged(
      is_idempotent,
      times(bags, is_idempotent, low, symbol),
      times(bags, is_idempotent, high, symbol),
    )
    else => 0
  }
}

spec fn holds(bags: [Bag], is_idempotent: Bool, id: Id, word: [Int]) -> Bool {
  id < bags.size and every symbol: Int {
    times(bags, is_idempotent, id, symbol)
      == if is_idempotent { min(word.count_of(symbol), 1) } else { word.count_of(symbol) }
  }
}

// It has what the two bags have, and is within any range that they're both in.
spec fn is_union(bags: [Bag], is_idempotent: Bool, a: BagId, b: BagId, union: BagId) -> Bool {
  a < bags.size
    and b < bags.size
    and union < bags.size
    and (every symbol: Int {
      times(bags, is_idempotent, union, symbol) == merged(
        is_idempotent,
        times(bags, is_idempotent, a, symbol),
        times(bags, is_idempotent, b, symbol),
      )
    })
    and every level: Int {
      every block: Int {
        if fits(bags[a], level, block) and fits(bags[b], level, block) {
          fits(bags[union], level, block)
        }
      }
    }
}

spec fn keeps(earlier: [Bag], later: [Bag], is_idempotent: Bool) -> Bool {
  earlier.is_prefix_of(later) and every id in 0..earlier.size {
    every symbol: Int {
      times(later, is_idempotent, id, symbol) == times(earlier, is_idempotent, id, symbol)
    }
  }
}

spec fn Bags.follows(self, earlier: Bags) -> Bool {
  @is_idempotent == earlier.is_idempotent
    and @room == earlier.room
    and @unions.size >= earlier.unions.size
    and keeps(earlier.pool.items(), @pool.items(), @is_idempotent)
}

proof fn stay_as_they_were(earlier: [Bag], later: [Bag], is_idempotent: Bool) {
  require earlier.is_prefix_of(later)

  claim keeps(earlier, later, is_idempotent)
}

// Symbols that share a range share every wider one.
proof fn widens(x: Symbol, y: Symbol, narrow: Int, wide: Int) {
  claim if 0 <= narrow <= wide < 63 and x >> narrow == y >> narrow { x >> wide == y >> wide }
}

proof fn shifts_in_turn(x: Symbol, narrow: Int, wide: Int) {
  require 0 <= narrow <= wide < 63

  claim x >> wide == (x >> narrow) >> (wide - narrow)
}

proof fn branches(low: Bag, high: Bag, whole: Bag) {
  require is_below(low, high)
  require whole.level == 64 - u64(low.start ^ high.start).leading_zeros()
  require whole.start == (low.start >> whole.level) << whole.level

  claim is_aligned(whole) and has_halves(whole, low, high)
  claim every level: Int {
    every block: Int {
      if fits(low, level, block) and fits(high, level, block) { fits(whole, level, block) }
    }
  } by {
    spans_both_halves(whole, low.start, high.start, level)
  }
}

proof fn halves_are_inside(whole: Bag, low: Bag, high: Bag) {
  require has_halves(whole, low, high)

  claim is_below(low, high) and is_inside(low, whole) and is_inside(high, whole)

  shifts_in_turn(low.start, whole.level - 1, whole.level)
  widens(low.start, high.start, max(low.level, high.level), whole.level - 1)
  prove every level: Int {
    every block: Int {
      if fits(whole, level, block) { fits(low, level, block) and fits(high, level, block) }
    }
  } by {
    widens(low.start, whole.start, whole.level, level)
    widens(high.start, whole.start, whole.level, level)
  }
}

proof fn is_in_one_half(whole: Bag, part: Bag) {
  require is_aligned(whole), is_aligned(part), fits(part, whole.level, whole.start >> whole.level)

  claim if part.level == whole.level { part.start == whole.start }
  claim if part.level < whole.level {
    fits(
      part,
      whole.level - 1,
      2 * (whole.start >> whole.level)
        + if part.start < whole.start + (1 << (whole.level - 1)) { 0 } else { 1 },
    )
  }
}

proof fn tell_apart(bags: Bags, terms: Terms, roots: [Id], ids: [BagId]) {
  spec (tries, is_idempotent) = (bags.pool.items(), bags.is_idempotent)

  require ids.size == roots.size
  require every at, root in roots { holds(tries, is_idempotent, ids[at], word_of(terms, root)) }

  claim are_classes(terms, roots, is_idempotent, ids)

  prove every i, a in roots {
    every j, b in roots {
      (ids[i] == ids[j]) == agree(is_idempotent, word_of(terms, a), word_of(terms, b))
    }
  } by {
    (u, v) = (word_of(terms, a), word_of(terms, b))
    symbols.has_real_symbols(terms, a)
    symbols.has_real_symbols(terms, b)
    count_alike(tries, is_idempotent, ids[i], ids[j], u, v)
    if agree(is_idempotent, u, v) { is_stored_once(tries, is_idempotent, ids[i], ids[j]) }
  }
}

proof fn count_alike(bags: [Bag], is_idempotent: Bool, a: BagId, b: BagId, u: [Int], v: [Int]) {
  require holds(bags, is_idempotent, a, u), holds(bags, is_idempotent, b, v)
  require every symbol in u + v { 0 <= symbol <= Size.largest() + 1 }

  claim if agree(is_idempotent, u, v) {
    every symbol: Int {
      times(bags, is_idempotent, a, symbol) == times(bags, is_idempotent, b, symbol)
    }
  }

  claim if a == b { agree(is_idempotent, u, v) }
}

// A trie's shape depends only on its contents.
proof fn is_stored_once(bags: [Bag], is_idempotent: Bool, a: BagId, b: BagId) {
  require are_tries(bags, is_idempotent), a < bags.size, b < bags.size
  require every id, bag in bags {
    every earlier in 0..id { bags[earlier] != bag }
  }

  require every symbol: Int {
    times(bags, is_idempotent, a, symbol) == times(bags, is_idempotent, b, symbol)
  }

  decreases a

  claim a == b

  (first, second) = (bags[a], bags[b])
  is_narrowest(bags, is_idempotent, a, b)
  is_narrowest(bags, is_idempotent, b, a)
  is_in_one_half(first, second)
  if first.contents is :halves(low, high) and second.contents is :halves(other_low, other_high) {
    prove every symbol: Int {
      times(bags, is_idempotent, low, symbol) == times(bags, is_idempotent, other_low, symbol)
        and times(bags, is_idempotent, high, symbol)
          == times(bags, is_idempotent, other_high, symbol)
    } by {
      (level, block) = (first.level - 1, 2 * (first.start >> first.level))
      is_in_range(bags, is_idempotent, low, level, block, symbol)
      is_in_range(bags, is_idempotent, other_low, level, block, symbol)
      is_in_range(bags, is_idempotent, high, level, block + 1, symbol)
      is_in_range(bags, is_idempotent, other_high, level, block + 1, symbol)
    }

    is_stored_once(bags, is_idempotent, low, other_low)
    is_stored_once(bags, is_idempotent, high, other_high)
  } else {
    prove times(bags, is_idempotent, a, first.start) == times(bags, is_idempotent, b, first.start)
    if first.contents is :count(count) and second.contents is :count(other) {
      count.equals_by_value(other)
    }
  }
}

proof fn is_in_range(
  bags: [Bag],
  is_idempotent: Bool,
  id: BagId,
  level: Int,
  block: Int,
  symbol: Int,
) {
  require are_tries(bags, is_idempotent), id < bags.size, fits(bags[id], level, block)
  decreases id

  claim if times(bags, is_idempotent, id, symbol) > 0 {
    0 <= symbol <= Size.largest() and symbol >> level == block
  }

  if bags[id].contents is :halves(low, high) {
    halves_are_inside(bags[id], bags[low], bags[high])
    is_in_range(bags, is_idempotent, low, level, block, symbol)
    is_in_range(bags, is_idempotent, high, level, block, symbol)
  }
}

// A bag's symbols other than the identity, once each.
spec fn inputs_of(bags: [Bag], id: Int) -> [Int] {
  decreases id

  bag = bags.get(id) else return []
  match bag.contents {
    :count(_) if bag.start != symbols.identity => [bag.start]
    :halves(low, high) if low < id and high < id => inputs_of(bags, low) + inputs_of(bags, high)
    else => []
  }
}

proof fn lists_its_inputs(bags: [Bag], id: BagId) {
  require are_tries(bags, true), id < bags.size
  decreases id

  claim inputs_of(bags, id).all_distinct(symbol => symbol)
  claim every symbol in inputs_of(bags, id) {
    symbol != symbols.identity and times(bags, true, id, symbol) > 0
  }

  bag = bags[id]
  if bag.contents is :halves(low, high) {
    lists_its_inputs(bags, low)
    lists_its_inputs(bags, high)
    prove every symbol in inputs_of(bags, low) { not inputs_of(bags, high).has(symbol) } by {
      (level, block) = (bag.level - 1, 2 * (bag.start >> bag.level))
      is_in_range(bags, true, low, level, block, symbol)
      is_in_range(bags, true, high, level, block + 1, symbol)
    }
  }
}

spec fn some_symbol(bags: [Bag], id: Int) -> Symbol {
  decreases id

  bag = bags.get(id) else return 0
  if bag.contents is :halves(low, _) and low < id { some_symbol(bags, low) } else { bag.start }
}

proof fn has_some_symbol(bags: [Bag], is_idempotent: Bool, id: BagId) {
  require are_tries(bags, is_idempotent), id < bags.size
  decreases id

  claim times(bags, is_idempotent, id, some_symbol(bags, id)) > 0

  if bags[id].contents is :halves(low, _) { has_some_symbol(bags, is_idempotent, low) }
}

// A bag is within the range of any other that has the same symbols.
proof fn is_narrowest(bags: [Bag], is_idempotent: Bool, id: BagId, other: BagId) {
  require are_tries(bags, is_idempotent), id < bags.size, other < bags.size
  require every symbol: Int {
    times(bags, is_idempotent, id, symbol) == times(bags, is_idempotent, other, symbol)
  }

  spec (bag, wide) = (bags[id], bags[other])
  claim is_aligned(wide) and fits(bag, wide.level, wide.start >> wide.level)

  has_some_symbol(bags, is_idempotent, id)
  is_in_range(
    bags,
    is_idempotent,
    other,
    wide.level,
    wide.start >> wide.level,
    some_symbol(bags, id),
  )
  if bag.contents is :halves(low, high) {
    (x, y, block) = (some_symbol(bags, low), some_symbol(bags, high), 2 * (bag.start >> bag.level))
    prove times(bags, is_idempotent, id, y) > 0
    is_in_range(bags, is_idempotent, low, bag.level - 1, block, x)
    is_in_range(bags, is_idempotent, high, bag.level - 1, block + 1, y)
    is_in_range(bags, is_idempotent, other, wide.level, wide.start >> wide.level, y)
    spans_both_halves(bag, x, y, wide.level)
  }
}

proof fn spans_both_halves(bag: Bag, x: Symbol, y: Symbol, level: Int) {
  require 1 <= bag.level <= 57
  require x >> (bag.level - 1) == 2 * (bag.start >> bag.level)
  require y >> (bag.level - 1) == 2 * (bag.start >> bag.level) + 1

  claim if 0 <= level < 63 and x >> level == y >> level { fits(bag, level, x >> level) }

  widens(x, y, level, bag.level - 1)
  widens(x, bag.start, bag.level, level)
}

proof fn classes_decide(terms: Terms, roots: [Id], is_idempotent: Bool, numbers: [Size]) {
  require are_classes(terms, roots, is_idempotent, numbers)

  spec laws = laws_of(is_idempotent)
  claim algebra.are_classes(laws, terms, roots, numbers)

  prove every i, a in roots {
    every j, b in roots {
      (numbers[i] == numbers[j]) == equal(laws, terms.expression_of(a), terms.expression_of(b))
    }
  } by {
    spellings.decide_equality(laws, terms.expression_of(a), terms.expression_of(b))
    spellings.order_is_free(laws, word_of(terms, a), word_of(terms, b))
  }
}

proof fn counts_input(terms: Terms, id: Id, input: Int) {
  require input >= 0
  decreases id

  claim leaves.times_in(terms, id, input) == word_of(terms, id).count_of(input + 1)

  if terms.items.get(id) is some(:combined(left, right)) {
    counts_input(terms, left, input)
    counts_input(terms, right, input)
  }
}

proof fn are_the_symbols(expression: Expression, sorted: [Symbol]) {
  require is_permutation<Int>(sorted, noted([], reading(:front, expression)))

  claim every symbol in sorted { spelling(expression).has(symbol) }
  claim every symbol in spelling(expression) { sorted.has(symbol) }
  claim sorted.all_distinct(symbol => symbol)

  sides.reads_all(:front, expression)
  sides.notes_all([], spelling(expression))
}

proof fn counts_decide(terms: Terms, a: Id, b: Id, counts: [Nat], others: [Nat]) {
  spec (u, v) = (word_of(terms, a), word_of(terms, b))

  require counts.size == others.size, u.count_of(symbols.identity) == v.count_of(symbols.identity)
  require every symbol in u + v { symbol <= counts.size }
  require every input, count in counts { count.value() == leaves.times_in(terms, a, input) }
  require every input, count in others { count.value() == leaves.times_in(terms, b, input) }

  claim (counts == others) == is_permutation(u, v)

  symbols.has_real_symbols(terms, a)
  symbols.has_real_symbols(terms, b)
  if is_permutation(u, v) {
    prove every input, count in counts { count == others[input] } by {
      compares_input(terms, a, b, input, count, others[input])
    }
  }

  if counts == others {
    prove every symbol in u + v { u.count_of(symbol) == v.count_of(symbol) } by {
      if symbol > 0 {
        compares_input(terms, a, b, symbol - 1, counts[symbol - 1], others[symbol - 1])
      }
    }
  }
}

proof fn compares_input(terms: Terms, a: Id, b: Id, input: Int, count: Nat, other: Nat) {
  require input >= 0
  require count.value() == leaves.times_in(terms, a, input),
    other.value() == leaves.times_in(terms, b, input)

  spec (u, v) = (word_of(terms, a), word_of(terms, b))
  claim (count == other) == (u.count_of(input + 1) == v.count_of(input + 1))
  claim if is_permutation(u, v) { count == other }

  counts_input(terms, a, input)
  counts_input(terms, b, input)
  count.equals_by_value(other)
  if is_permutation(u, v) { permutation_count_of(u, v, input + 1) }
}
