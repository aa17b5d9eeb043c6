// The theorem of Green and Rees, for an operation that's associative and idempotent.
import ../../expressions { Expression }
import ../../laws { band_laws }
import ../../symbols { spelling }
import ../rewriting { Rewrite, equal }
import ../sides { Side, noted, reading }
import ./spellings { alike, has_all, have_same_symbols }

pub spec fn same(u: [Int], v: [Int]) -> Bool { alike(band_laws, u, v) }

// Replaces a part of a word, at the end of a chain of such steps from `start`.
proof fn step(start: [Int], before: [Int], u: [Int], v: [Int], after: [Int]) {
  require same(start, before + u + after), same(u, v) or same(v, u)

  claim same(start, before + v + after) and same(before + v + after, start)

  spellings.inside(band_laws, before, u, v, after)
  spellings.transitive(band_laws, start, before + u + after, before + v + after)
}

// x y x is x, if x has all of y's symbols.
pub proof fn is_absorbed(x: [Int], y: [Int]) {
  require has_all(x, y)
  decreases y.size

  claim same(x + y + x, x)

  spellings.merge_parts(band_laws, x)
  if y.last() is some(last) and x.find(last) is some(at) {
    (rest, before, after) = (y[..y.size - 1], x[..at], x[at + 1..])
    is_absorbed(x, rest)
    spellings.symmetric(band_laws, x + rest + x, x)

    // Doubling all that's between two of `last` shows that x is x y followed by something.
    spellings.merge_parts(band_laws, [last] + after + rest)
    tail = after + rest + x
    step(x, before, [last] + after + rest, [last] + after + rest + ([last] + after + rest), x)
    is_prefix(x + y, tail, x)
  }
}

proof fn is_prefix(start: [Int], tail: [Int], word: [Int]) {
  require same(start + tail, word)

  claim same(start + word, word)

  spellings.symmetric(band_laws, start + tail, word)
  spellings.merge_parts(band_laws, start)
  step(word, [], start, start + start, tail)
  step(word, start, start + tail, word, [])
}

// x y z is x z, if x and z each have all of the symbols.
pub proof fn middle_is_dropped(x: [Int], y: [Int], z: [Int]) {
  require have_same_symbols(x, z), has_all(x, y)

  claim same(x + y + z, x + z)

  is_absorbed(x + z, x + y + z)

  // That gave x z x y z x z, whose ends shrink to x and z.
  is_absorbed(x, z)
  step(x + z, [], x + z + x, x, y + z + x + z)
  is_absorbed(z, x)
  step(x + z, x + y, z + x + z, z, [])
}

// Joins two words in the order that they're read from one side.
pub spec fn in_turn(side: Side, near: [Int], far: [Int]) -> [Int] {
  if side is :front { near + far } else { far + near }
}

// Whether the word equals one that starts with `part`, reading from one side.
pub spec fn leads(side: Side, part: [Int], word: [Int]) -> Bool {
  same(in_turn(side, part, word), word)
}

// A word is settled by a start and an end that each have all of its symbols.
pub proof fn is_its_ends(word: [Int], start: [Int], end: [Int]) {
  require leads(:front, start, word), leads(:back, end, word)
  require have_same_symbols(start, word), have_same_symbols(end, word)

  claim same(start + end, word)

  step(word, [], word, start + word, end)
  middle_is_dropped(start, word, end)
  step(word, [], start + word + end, start + end, [])
}

// Whatever a word starts with leads it.
pub proof fn start_leads(side: Side, start: [Int], rest: [Int], word: [Int]) {
  require same(in_turn(side, start, rest), word)

  claim leads(side, start, word)

  if side is :front {
    is_prefix(start, rest, word)
  } else {
    spellings.symmetric(band_laws, rest + start, word)
    spellings.merge_parts(band_laws, start)
    step(word, rest, start, start + start, [])
    step(word, [], rest + start, word, start)
  }
}

pub proof fn join_in_turn(
  side: Side,
  near: [Int],
  far: [Int],
  other_near: [Int],
  other_far: [Int],
) {
  require same(near, other_near), same(far, other_far)

  claim same(in_turn(side, near, far), in_turn(side, other_near, other_far))

  spellings.join(band_laws, near, far, other_near, other_far)
}

// All that's read before a symbol first appears. That's the whole word, if it never does.
pub spec fn before_first(side: Side, word: [Int], symbol: Int) -> [Int] {
  decreases word.size
  claim not result.has(symbol) and has_all(word, result)
  claim word.has(symbol) or result == word

  if word.is_empty() { return [] }
  (near, far) = if side is :front {
    (word[0], word[1..])
  } else {
    (word[word.size - 1], word[..word.size - 1])
  }

  if near == symbol { [] } else { in_turn(side, [near], before_first(side, far, symbol)) }
}

pub proof fn before_first_of_both(side: Side, near: [Int], far: [Int], symbol: Int) {
  decreases near.size

  claim before_first(side, in_turn(side, near, far), symbol)
    == if near.has(symbol) {
      before_first(side, near, symbol)
    } else {
      in_turn(side, near, before_first(side, far, symbol))
    }

  if near.size > 0 {
    if side is :front {
      before_first_of_both(side, near[1..], far, symbol)
    } else {
      before_first_of_both(side, near[..near.size - 1], far, symbol)
    }
  }
}

// The converse: words that are the same are also the same up to where a symbol first appears.
pub proof fn same_before_first(side: Side, u: [Int], v: [Int], symbol: Int) {
  require same(u, v)

  claim same(before_first(side, u, symbol), before_first(side, v, symbol))

  if u.size > 0 {
    (a, b) = (spellings.product(u), spellings.product(v))
    spellings.product_spells(u)
    spellings.product_spells(v)
    prove every rewrite: Rewrite {
      if rewrite.shows(band_laws, a, b) {
        same(before_first(side, u, symbol), before_first(side, v, symbol))
      }
    } by {
      keeps_before_first(side, rewrite, symbol)
    }
  }
}

proof fn keeps_before_first(side: Side, rewrite: Rewrite, symbol: Int) {
  require rewrite.is_allowed(band_laws)

  spec start = before_first(side, spelling(rewrite.start()), symbol)
  spec end = before_first(side, spelling(rewrite.end()), symbol)
  claim same(start, end)

  spellings.reflexive(band_laws, start)
  if rewrite is :regroup(_, _, _) { prove spelling(rewrite.start()) == spelling(rewrite.end()) }
  if rewrite is :merge(a) {
    before_first_of_both(side, spelling(a), spelling(a), symbol)
    spellings.merge_parts(band_laws, spelling(a))
  }

  if rewrite is :backward(other) {
    keeps_before_first(side, other, symbol)
    spellings.symmetric(band_laws, end, start)
  }

  if rewrite is :in_turn(first, second) {
    keeps_before_first(side, first, symbol)
    keeps_before_first(side, second, symbol)
    spellings.transitive(band_laws, start, before_first(side, spelling(first.end()), symbol), end)
  }

  if rewrite is :in_operands(left, right) {
    keeps_before_first(side, left, symbol)
    keeps_before_first(side, right, symbol)
    (near, far) = if side is :front { (left, right) } else { (right, left) }
    (near_start, near_end) = (spelling(near.start()), spelling(near.end()))
    (far_start, far_end) = (spelling(far.start()), spelling(far.end()))
    rewriting.is_shown(band_laws, near)
    spellings.decide_equality(band_laws, near.start(), near.end())
    spellings.alike_words_agree(band_laws, near_start, near_end)
    before_first_of_both(side, near_start, far_start, symbol)
    before_first_of_both(side, near_end, far_end, symbol)
    join_in_turn(
      side,
      near_start,
      before_first(side, far_start, symbol),
      near_end,
      before_first(side, far_end, symbol),
    )
  }
}

// Equal expressions have the same order of first appearances, from either side.
pub proof fn same_order(side: Side, a: Expression, b: Expression) {
  spec is_same_order = noted([], reading(side, a)) == noted([], reading(side, b))
  claim if equal(band_laws, a, b) { is_same_order }

  prove every rewrite: Rewrite {
    if rewrite.shows(band_laws, a, b) { is_same_order }
  } by {
    keeps_order(side, rewrite, [])
  }
}

proof fn keeps_order(side: Side, rewrite: Rewrite, seen: [Int]) {
  require rewrite.is_allowed(band_laws)

  spec (start, end) = (reading(side, rewrite.start()), reading(side, rewrite.end()))
  claim noted(seen, start) == noted(seen, end)

  if rewrite is :merge(_) {
    sides.notes_all(seen, end)
    sides.notes_all(noted(seen, end), end)
  }

  if rewrite is :backward(other) { keeps_order(side, other, seen) }
  if rewrite is :in_turn(first, second) {
    keeps_order(side, first, seen)
    keeps_order(side, second, seen)
  }

  if rewrite is :in_operands(left, right) {
    (near, far) = if side is :front { (left, right) } else { (right, left) }
    keeps_order(
      side,
      left,
      if side is :front { seen } else { noted(seen, reading(side, near.start())) },
    )
    keeps_order(
      side,
      right,
      if side is :back { seen } else { noted(seen, reading(side, near.start())) },
    )
    sides.notes_in_turn(seen, reading(side, near.start()), reading(side, far.start()))
    sides.notes_in_turn(seen, reading(side, near.end()), reading(side, far.end()))
  }
}
