part of tries

// Whether a trie is within the range of 2^level symbols whose leading bits are `block`.
spec fn fits(trie: Trie, level: Int, block: Int) -> Bool {
  0 <= trie.level <= level < 63 and trie.start >> level == block
}

spec fn is_aligned(trie: Trie) -> Bool {
  trie.level <= 57 and (trie.start >> trie.level) << trie.level == trie.start
}

spec fn is_inside(part: Trie, whole: Trie) -> Bool {
  every level: Int {
    every block: Int {
      if fits(whole, level, block) { fits(part, level, block) }
    }
  }
}

spec fn has_halves(whole: Trie, low: Trie, high: Trie) -> Bool {
  1 <= whole.level <= 57
    and fits(low, whole.level - 1, 2 * (whole.start >> whole.level))
    and fits(high, whole.level - 1, 2 * (whole.start >> whole.level) + 1)
}

spec fn is_below(low: Trie, high: Trie) -> Bool {
  level = max(low.level, high.level)
  level <= 57 and low.start < high.start and low.start >> level != high.start >> level
}

spec fn are_apart(tries: [Trie], low: Int, high: Int) -> Bool {
  tries.get(low) is some(first) and tries.get(high) is some(second) and is_below(first, second)
}

spec fn is_trie(earlier: [Trie], is_idempotent: Bool, trie: Trie) -> Bool {
  is_aligned(trie) and match trie.node {
    :count(count) =>
      trie.level == 0 and count.value() >= 1 and (count.value() == 1 or not is_idempotent)
    :halves(low, high) =>
      low < earlier.size and high < earlier.size and has_halves(trie, earlier[low], earlier[high])
  }
}

spec fn are_tries(tries: [Trie], is_idempotent: Bool) -> Bool {
  every id, trie in tries { is_trie(tries[..id], is_idempotent, trie) }
}

spec fn merged(is_idempotent: Bool, a: Int, b: Int) -> Int {
  if is_idempotent { max(a, b) } else { a + b }
}

// How many times a trie has a symbol.
spec fn times(tries: [Trie], is_idempotent: Bool, id: Int, symbol: Int) -> Int {
  decreases id
  claim result >= 0

  trie = tries.get(id) else return 0
  match trie.node {
    :count(count) => if symbol == trie.start { count.value() } else { 0 }
    :halves(low, high) if low < id and high < id => merged(
      is_idempotent,
      times(tries, is_idempotent, low, symbol),
      times(tries, is_idempotent, high, symbol),
    )
    else => 0
  }
}

spec fn holds(tries: [Trie], is_idempotent: Bool, id: Id, word: [Int]) -> Bool {
  id < tries.size and every symbol: Int {
    times(tries, is_idempotent, id, symbol)
      == if is_idempotent { min(word.count_of(symbol), 1) } else { word.count_of(symbol) }
  }
}

// It has what the two tries have, and is within any range that they're both in.
spec fn is_union(tries: [Trie], is_idempotent: Bool, a: TrieId, b: TrieId, union: TrieId) -> Bool {
  a < tries.size
    and b < tries.size
    and union < tries.size
    and (every symbol: Int {
      times(tries, is_idempotent, union, symbol) == merged(
        is_idempotent,
        times(tries, is_idempotent, a, symbol),
        times(tries, is_idempotent, b, symbol),
      )
    })
    and every level: Int {
      every block: Int {
        if fits(tries[a], level, block) and fits(tries[b], level, block) {
          fits(tries[union], level, block)
        }
      }
    }
}

spec fn keeps(earlier: [Trie], later: [Trie], is_idempotent: Bool) -> Bool {
  earlier.is_prefix_of(later) and every id in 0..earlier.size {
    every symbol: Int {
      times(later, is_idempotent, id, symbol) == times(earlier, is_idempotent, id, symbol)
    }
  }
}

spec fn Tries.follows(self, earlier: Tries) -> Bool {
  @is_idempotent == earlier.is_idempotent
    and @room == earlier.room
    and @unions.size >= earlier.unions.size
    and keeps(earlier.pool.items(), @pool.items(), @is_idempotent)
}

proof fn stay_as_they_were(earlier: [Trie], later: [Trie], is_idempotent: Bool) {
  require earlier.is_prefix_of(later)

  claim keeps(earlier, later, is_idempotent)
}

// Symbols that share a range share every wider one.
proof fn widens(x: Symbol, y: Symbol, narrow: Int, wide: Int) {
  claim if 0 <= narrow <= wide < 63 and x >> narrow == y >> narrow { x >> wide == y >> wide }
}

proof fn shifts_in_turn(x: Symbol, narrow: Int, wide: Int) {
  require 0 <= narrow <= wide < 63

  claim x >> wide == (x >> narrow) >> (wide - narrow)
}

proof fn branches(low: Trie, high: Trie, whole: Trie) {
  require is_below(low, high)
  require whole.level == 64 - u64(low.start ^ high.start).leading_zeros()
  require whole.start == (low.start >> whole.level) << whole.level

  claim is_aligned(whole) and has_halves(whole, low, high)
  claim every level: Int {
    every block: Int {
      if fits(low, level, block) and fits(high, level, block) { fits(whole, level, block) }
    }
  } by {
    spans_both_halves(whole, low.start, high.start, level)
  }
}

proof fn halves_are_inside(whole: Trie, low: Trie, high: Trie) {
  require has_halves(whole, low, high)

  claim is_below(low, high) and is_inside(low, whole) and is_inside(high, whole)

  shifts_in_turn(low.start, whole.level - 1, whole.level)
  widens(low.start, high.start, max(low.level, high.level), whole.level - 1)
  prove every level: Int {
    every block: Int {
      if fits(whole, level, block) { fits(low, level, block) and fits(high, level, block) }
    }
  } by {
    widens(low.start, whole.start, whole.level, level)
    widens(high.start, whole.start, whole.level, level)
  }
}

proof fn is_in_one_half(whole: Trie, part: Trie) {
  require is_aligned(whole), is_aligned(part), fits(part, whole.level, whole.start >> whole.level)

  claim if part.level == whole.level { part.start == whole.start }
  claim if part.level < whole.level {
    fits(
      part,
      whole.level - 1,
      2 * (whole.start >> whole.level)
        + if part.start < whole.start + (1 << (whole.level - 1)) { 0 } else { 1 },
    )
  }
}

proof fn tell_apart(tries: Tries, terms: Terms, roots: [Id], ids: [TrieId]) {
  spec (items, is_idempotent) = (tries.pool.items(), tries.is_idempotent)

  require ids.size == roots.size
  require every at, root in roots { holds(items, is_idempotent, ids[at], word_of(terms, root)) }

  claim are_classes(terms, roots, is_idempotent, ids)

  prove every i, a in roots {
    every j, b in roots {
      (ids[i] == ids[j]) == agree(is_idempotent, word_of(terms, a), word_of(terms, b))
    }
  } by {
    (u, v) = (word_of(terms, a), word_of(terms, b))
    symbols.has_real_symbols(terms, a)
    symbols.has_real_symbols(terms, b)
    count_alike(items, is_idempotent, ids[i], ids[j], u, v)
    if agree(is_idempotent, u, v) { is_stored_once(items, is_idempotent, ids[i], ids[j]) }
  }
}

proof fn count_alike(tries: [Trie], is_idempotent: Bool, a: TrieId, b: TrieId, u: [Int], v: [Int]) {
  require holds(tries, is_idempotent, a, u), holds(tries, is_idempotent, b, v)
  require every symbol in u + v { 0 <= symbol <= Size.largest() + 1 }

  claim if agree(is_idempotent, u, v) {
    every symbol: Int {
      times(tries, is_idempotent, a, symbol) == times(tries, is_idempotent, b, symbol)
    }
  }

  claim if a == b { agree(is_idempotent, u, v) }
}

// A trie's shape depends only on its contents.
proof fn is_stored_once(tries: [Trie], is_idempotent: Bool, a: TrieId, b: TrieId) {
  require are_tries(tries, is_idempotent), a < tries.size, b < tries.size
  require every id, trie in tries {
    every earlier in 0..id { tries[earlier] != trie }
  }

  require every symbol: Int {
    times(tries, is_idempotent, a, symbol) == times(tries, is_idempotent, b, symbol)
  }

  decreases a

  claim a == b

  (first, second) = (tries[a], tries[b])
  is_narrowest(tries, is_idempotent, a, b)
  is_narrowest(tries, is_idempotent, b, a)
  is_in_one_half(first, second)
  if first.node is :halves(low, high) and second.node is :halves(other_low, other_high) {
    prove every symbol: Int {
      times(tries, is_idempotent, low, symbol) == times(tries, is_idempotent, other_low, symbol)
        and times(tries, is_idempotent, high, symbol)
          == times(tries, is_idempotent, other_high, symbol)
    } by {
      (level, block) = (first.level - 1, 2 * (first.start >> first.level))
      is_in_range(tries, is_idempotent, low, level, block, symbol)
      is_in_range(tries, is_idempotent, other_low, level, block, symbol)
      is_in_range(tries, is_idempotent, high, level, block + 1, symbol)
      is_in_range(tries, is_idempotent, other_high, level, block + 1, symbol)
    }

    is_stored_once(tries, is_idempotent, low, other_low)
    is_stored_once(tries, is_idempotent, high, other_high)
  } else {
    prove times(tries, is_idempotent, a, first.start) == times(tries, is_idempotent, b, first.start)
    if first.node is :count(count) and second.node is :count(other) { count.equals_by_value(other) }
  }
}

proof fn is_in_range(
  tries: [Trie],
  is_idempotent: Bool,
  id: TrieId,
  level: Int,
  block: Int,
  symbol: Int,
) {
  require are_tries(tries, is_idempotent), id < tries.size, fits(tries[id], level, block)
  decreases id

  claim if times(tries, is_idempotent, id, symbol) > 0 {
    0 <= symbol <= Size.largest() and symbol >> level == block
  }

  if tries[id].node is :halves(low, high) {
    halves_are_inside(tries[id], tries[low], tries[high])
    is_in_range(tries, is_idempotent, low, level, block, symbol)
    is_in_range(tries, is_idempotent, high, level, block, symbol)
  }
}

// A trie's symbols other than the identity, once each.
spec fn input_symbols(tries: [Trie], id: Int) -> [Int] {
  decreases id

  trie = tries.get(id) else return []
  match trie.node {
    :count(_) if trie.start != symbols.identity => [trie.start]
    :halves(low, high) if low < id and high < id =>
      input_symbols(tries, low) + input_symbols(tries, high)
    else => []
  }
}

proof fn lists_its_inputs(tries: [Trie], id: TrieId) {
  require are_tries(tries, true), id < tries.size
  decreases id

  claim input_symbols(tries, id).all_distinct(symbol => symbol)
  claim every symbol in input_symbols(tries, id) {
    symbol != symbols.identity and times(tries, true, id, symbol) > 0
  }

  trie = tries[id]
  if trie.node is :halves(low, high) {
    lists_its_inputs(tries, low)
    lists_its_inputs(tries, high)
    prove every symbol in input_symbols(tries, low) {
      not input_symbols(tries, high).has(symbol)
    } by {
      (level, block) = (trie.level - 1, 2 * (trie.start >> trie.level))
      is_in_range(tries, true, low, level, block, symbol)
      is_in_range(tries, true, high, level, block + 1, symbol)
    }
  }
}

spec fn some_symbol(tries: [Trie], id: Int) -> Symbol {
  decreases id

  trie = tries.get(id) else return 0
  if trie.node is :halves(low, _) and low < id { some_symbol(tries, low) } else { trie.start }
}

proof fn has_some_symbol(tries: [Trie], is_idempotent: Bool, id: TrieId) {
  require are_tries(tries, is_idempotent), id < tries.size
  decreases id

  claim times(tries, is_idempotent, id, some_symbol(tries, id)) > 0

  if tries[id].node is :halves(low, _) { has_some_symbol(tries, is_idempotent, low) }
}

// A trie is within the range of any other that has the same symbols.
proof fn is_narrowest(tries: [Trie], is_idempotent: Bool, id: TrieId, other: TrieId) {
  require are_tries(tries, is_idempotent), id < tries.size, other < tries.size
  require every symbol: Int {
    times(tries, is_idempotent, id, symbol) == times(tries, is_idempotent, other, symbol)
  }

  spec (trie, wide) = (tries[id], tries[other])
  claim is_aligned(wide) and fits(trie, wide.level, wide.start >> wide.level)

  has_some_symbol(tries, is_idempotent, id)
  is_in_range(
    tries,
    is_idempotent,
    other,
    wide.level,
    wide.start >> wide.level,
    some_symbol(tries, id),
  )
  if trie.node is :halves(low, high) {
    (x, y, block) =
      (some_symbol(tries, low), some_symbol(tries, high), 2 * (trie.start >> trie.level))
    prove times(tries, is_idempotent, id, y) > 0
    is_in_range(tries, is_idempotent, low, trie.level - 1, block, x)
    is_in_range(tries, is_idempotent, high, trie.level - 1, block + 1, y)
    is_in_range(tries, is_idempotent, other, wide.level, wide.start >> wide.level, y)
    spans_both_halves(trie, x, y, wide.level)
  }
}

proof fn spans_both_halves(trie: Trie, x: Symbol, y: Symbol, level: Int) {
  require 1 <= trie.level <= 57
  require x >> (trie.level - 1) == 2 * (trie.start >> trie.level)
  require y >> (trie.level - 1) == 2 * (trie.start >> trie.level) + 1

  claim if 0 <= level < 63 and x >> level == y >> level { fits(trie, level, x >> level) }

  widens(x, y, level, trie.level - 1)
  widens(x, trie.start, trie.level, level)
}
